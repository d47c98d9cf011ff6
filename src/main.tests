// Tests of the server as a whole, most of which find each route by themselves.
import server/access_test { Customer }
import server/request_search
import server/scenarios { becomes_true, day, wait }
import ./scenes { add_episode, add_playlist, add_show, log_in, sign_up, with_server }

fn set_up_customer(name: Str) -> Customer {
  (owner, spare) = (sign_up(name), log_in(name))
  show = add_show(owner, "{name}'s saga", serial: true)
  episode = add_episode(owner, show, "{name}'s first", 1, 600)
  expect owner.put("/me/progress/{episode}", `{"position_seconds":60}`).status() == 200
  expect owner.put("/me/following/{show}", `{"speed":2}`).status() == 200
  fields = `{"fields":{"note":"NAME's note"}}`.replace("NAME", name)
  expect owner.put("/me/fields/{episode}", fields).status() == 200
  started = `[{"field":"started","op":"equals","value":true}]`
  long = `[{"field":"seconds_left","op":"above","value":900}]`
  filter = "\{\"filter\":\{\"all_of\":{started},\"any_of\":{started},\"none_of\":{long}}}"
  _ = add_playlist(owner, "{name}'s commute", [`"following"`], [filter, `{"cap":{"seconds":2400}}`])
  Customer { people: [owner], leavers: [(spare, spare.new_request("POST", "/logout", ""))] }
}

// Every member may see any show or episode, listen to it and put it in a playlist.
const public_catalog: List<access_test.Exception> = [
  :shared("GET /shows/*"),
  :shared("GET /episodes/:id"),
  :shared_input("PUT /me/progress/:episode", "episode"),
  :shared_input("PUT /me/following/:show", "show"),
  :shared_input("PUT /me/fields/:subject", "subject"),
  :shared_input("POST PUT /playlists/*", "show"),
]

test "each route keeps members apart" with scenarios {
  set_time_limit(5m)
  access_test.run(with_server, set_up_customer, public_catalog)
}

test "no sequence of requests breaks a rule" (seed: request_search.Seed) with scenarios {
  request_search.run(with_server, seed, set_up_customer)
}

test "an old session needs the password to delete the account, whose shows then go" with scenarios {
  with_server(() => {
    (ann, bo) = (sign_up("ann"), sign_up("bo"))
    episode = add_episode(ann, add_show(ann, "Saga"), "One", 1, 600)
    wait(day)
    expect ann.delete("/me").status() == 403
    expect ann.call("DELETE", "/me", `{"password":"ann password"}`).status() == 204
    expect becomes_true(1m, () => bo.get("/episodes/{episode}").status() == 404)
  })
}
