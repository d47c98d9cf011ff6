// Tests of playlists that are used by someone other than their author.
import json
import server/scenarios { TestClient, anonymous }
import server/two_worlds
import ./scenes {
  add_playlist, add_series, finish, playlist_source, played, recipe_json, sign_up, with_server,
}

with scenarios

fn share(author: TestClient, id: Str) -> Int { author.put("/playlists/{id}/sharing", "").status() }

fn stop_sharing(author: TestClient, id: Str) {
  expect author.delete("/playlists/{id}/sharing").status() == 204
}

test "a shared playlist runs on each listener's own progress, and only its author can change it" {
  with_server(() => {
    (ann, bo) = (sign_up("ann"), sign_up("bo"))
    saga = add_series(ann, "S", [600, 600, 600], serial: true)
    id = add_playlist(ann, "Saga", [saga.source()], [`{"cap":{"seconds":600}}`])
    _ = finish(ann, saga.episodes[0])
    expect bo.get("/playlists/{id}/queue").status() == 404 and share(bo, id) == 404

    expect share(ann, id) == 204
    _ = bo.put("/me/speed", `{"speed":2}`)
    expect played(ann, id) == "S2 in 600" and played(bo, id) == "S1, S2 in 600"
    expect anonymous().get("/playlists/{id}/queue").status() == 401

    edited = recipe_json("Mine", [saga.source()])
    expect bo.put("/playlists/{id}", edited).status() == 403
    expect bo.delete("/playlists/{id}").status() == 403
    expect bo.delete("/playlists/{id}/sharing").status() == 403
    expect ann.put("/playlists/{id}", edited).json_at("shared") == "true"
  })
}

test "asking to share with a body is refused, and changes nothing" {
  with_server(() => {
    (fay, gus) = (sign_up("fay"), sign_up("gus"))
    id = add_playlist(fay, "Commute", [`"following"`])
    (playlist, sharing) = ("/playlists/{id}", "/playlists/{id}/sharing")
    for body in [`{"shared":false}`, `{"shared":true}`] {
      refused = fay.put(sharing, body)
      expect refused.status() == 400 and refused.text_at("message").contains("shared")
      expect gus.get(playlist).status() == 404
    }

    expect share(fay, id) == 204 and gus.get(playlist).status() == 200
    expect fay.put(sharing, `{"shared":false}`).status() == 400
    expect gus.get(playlist).status() == 200

    stop_sharing(fay, id)
    expect gus.get(playlist).status() == 404
    expect fay.put(sharing, `{}`).status() == 204 and gus.get(playlist).status() == 200
  })
}

test "a playlist is shared only by an empty body or an empty object" (
  value: json.Sample,
  text: Text,
) {
  with_server(() => {
    ann = sign_up("ann")
    for body in [json.encode(value.tree()), text, "", " ", `{ }`, `{}{}`, "null", "shared=false"] {
      path = "/playlists/{add_playlist(ann, "Private", [`"following"`])}"
      is_blank = body == "" or body.bytes.filter(byte => not " \t\r\n".has(byte)) == `{}`.bytes
      expect ann.put("{path}/sharing", body).status() == if is_blank { 204 } else { 400 }
      expect ann.get(path).json_at("shared") == "{is_blank}"
    }
  })
}

test "a playlist that's taken back stops feeding other people's" {
  with_server(() => {
    (ann, bo) = (sign_up("ann"), sign_up("bo"))
    inner = add_playlist(ann, "Inner", [add_series(ann, "A", [60]).source()])
    outer = add_playlist(ann, "Outer", [playlist_source(inner)])
    expect share(ann, outer) == 409 and share(ann, inner) == 204 and share(ann, outer) == 204
    own = add_playlist(bo, "Bo's", [playlist_source(outer)])
    expect played(bo, own) == "A1 in 60"

    stop_sharing(ann, inner)
    expect played(bo, own) == " in 0" and played(ann, outer) == "A1 in 60"
    expect bo.get("/playlists/{own}/queue").json_at("unavailable.0") == playlist_source(inner)
  })
}

test "a cycle that neither author could see is refused when it's played" {
  with_server(() => {
    (ann, bo) = (sign_up("ann"), sign_up("bo"))
    var ids = List<Text>(), source = `"following"`
    for author in [ann, bo, bo, ann] {
      id = add_playlist(author, "Link", [source])
      expect share(author, id) == 204
      source = playlist_source(id)
      ids.push(id)
    }

    // Ann closes the ring while one of Bo's links is hidden from her, and then hides one from him.
    stop_sharing(bo, ids[2])
    expect ann.put("/playlists/{ids[0]}", recipe_json("Ring", [source])).status() == 200
    stop_sharing(ann, ids[0])
    expect share(bo, ids[2]) == 204
    expect ann.get("/playlists/{ids[0]}/queue").text_at("error") == "cycle"
  })
}

// This runs in two worlds, and Ann listens in only one. Then Bo and a guest try every route, and
// the test fails if they're sent anything different.
test "nobody can tell how the author of a shared playlist listens" {
  set_time_limit(5m)
  secret = each("progress", "fields", "following", "playlist", "speed")
  two_worlds.run(with_server, worlds => {
    (ann, bo) = (sign_up("ann"), sign_up("bo"))
    saga = add_series(bo, "S", [600, 600], serial: true)
    unrated = `{"filter":{"none_of":[{"field":"my.rating","op":"equals","value":1}]}}`
    id = add_playlist(ann, "Saga", [`"following"`, saga.source()], [unrated, `"rotate_shows"`])
    expect share(ann, id) == 204

    _ = worlds.secretly(owner: ann, outsiders: [bo, anonymous()], () => match secret {
      "progress" => finish(ann, saga.episodes[0])
      "fields" => ann.put("/me/fields/{saga.show}", `{"fields":{"rating":1}}`)
      "following" => ann.put("/me/following/{saga.show}", `{"speed":2}`)
      "playlist" => ann.post("/playlists", recipe_json("Private", [playlist_source(id)]))
      else => ann.put("/me/speed", `{"speed":2}`)
    })

    expect played(bo, id) == "S1, S2 in 1200"
    expect bo.delete("/me/fields/{saga.show}").status() == 404
    expect bo.put("/me/fields/{saga.show}", `{"fields":{"rating":2}}`).status() == 200
    _ = add_playlist(bo, "Copy", [playlist_source(id)])
  })
}

test "a member who leaves takes their shows and playlists, and other listeners keep their rows" {
  with_server(() => {
    (ann, bo) = (sign_up("ann"), sign_up("bo"))
    (gone, kept) = (add_series(ann, "A", [60, 60]), add_series(bo, "B", [60]))
    picks = add_playlist(ann, "Picks", [kept.source()])
    expect share(ann, picks) == 204
    own = add_playlist(bo, "Bo's", [`"following"`, playlist_source(picks)])
    rows = [
      ("/me/progress/{gone.episodes[0]}", `{"finished":true}`),
      ("/me/fields/{gone.show}", `{"fields":{"rating":5}}`),
      ("/me/following/{gone.show}", `{}`),
    ]

    for (path, body) in rows { expect bo.put(path, body).status() == 200 }
    expect played(bo, own) == "A2, B1 in 120"

    expect ann.delete("/me").status() == 204
    expect scenarios.becomes_true(1m, () => bo.get("/shows/{gone.show}").status() == 404)
    expect played(bo, own) == " in 0"
    expect bo.get("/playlists/{own}/queue").json_at("unavailable") == "[{playlist_source(picks)}]"
    for (path, _) in rows { expect bo.delete(path).status() == 204 }
  })
}
