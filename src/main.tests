// Tests of the server as a whole, most of which find each route by themselves.
import server/access_test { Customer }
import server/request_search
import server/scenarios { becomes_true, day, wait }
import ./scenes {
  add_episode, add_playlist, add_show, log_in, playlist_source, recipe_json, sign_up, with_server,
}

// Generated requests seldom find an op that suits a field, so the set-up gives them a start.
const steps: List<Text> = [
  `{"filter":{"all_of":[{"field":"my.rating","op":"equals","value":5}]}}`,
  `{"filter":{"any_of":[{"field":"my.note","op":"contains","value":"note"}]}}`,
  `{"filter":{"none_of":[{"field":"my.kids","op":"equals","value":true}]}}`,
  `{"sort":{"by":"title","descending":true}}`,
  `{"cap":{"seconds":2400}}`,
  `{"cap":{"seconds":200,"min_part_seconds":60}}`,
]

fn set_up_customer(name: Str) -> Customer {
  (owner, spare) = (sign_up(name), log_in(name))
  show = add_show(owner, "{name}'s saga", serial: true)
  episode = add_episode(owner, show, "{name}'s first", 1, 600)
  expect owner.put("/me/progress/{episode}", `{"position_seconds":60}`).status() == 200
  expect owner.put("/me/following/{show}", `{"speed":2}`).status() == 200
  fields = `{"fields":{"rating":5,"note":"NAME's note"}}`.replace("NAME", name)
  expect owner.put("/me/fields/{episode}", fields).status() == 200
  inner = add_playlist(owner, "{name}'s picks", [`"following"`], steps)
  outer = add_playlist(owner, "{name}'s commute", [playlist_source(inner)])
  edited = recipe_json("{name}'s walk", [playlist_source(inner)], steps)
  expect owner.put("/playlists/{outer}", edited).status() == 200
  Customer { people: [owner], leavers: [(spare, spare.new_request("POST", "/logout", ""))] }
}

// Every member may see any show or episode, listen to it and put it in a playlist. They may use
// another's playlist once it's shared.
const open_to_all: List<access_test.Exception> = [
  :grants_access("PUT /playlists/:id/sharing"),
  :shared("GET /shows/*"),
  :shared("GET /episodes/:id"),
  :shared_input("PUT /me/progress/:episode", "episode"),
  :shared_input("PUT /me/following/:show", "show"),
  :shared_input("PUT /me/fields/:subject", "subject"),
  :shared_input("GET /playlists/:id/explain/:episode", "episode"),
  :shared_input("GET /playlists/:id/queue", "first"),
  :shared_input("GET /playlists/:id/explain/:episode", "first"),
  :shared_input("POST PUT /playlists/*", "show"),
]

test "each route keeps members apart" with scenarios {
  set_time_limit(5m)
  access_test.run(with_server, set_up_customer, open_to_all)
}

test "no sequence of requests breaks a rule" (seed: request_search.Seed) with scenarios {
  set_time_limit(120s)
  request_search.run(with_server, seed, set_up_customer)
}

test "an old session needs the password to delete the account, whose shows then go" with scenarios {
  with_server(() => {
    (ann, bo) = (sign_up("ann"), sign_up("bo"))
    episode = add_episode(ann, add_show(ann, "Saga"), "One", 1, 600)
    wait(day)
    expect ann.delete("/me").status() == 403
    expect ann.call("DELETE", "/me", `{"password":"ann password"}`).status() == 204
    expect becomes_true(1m, () => bo.get("/episodes/{episode}").status() == 404)
  })
}
