import server/scenarios { kill, start }
import ./scenes { add_playlist, played, publish, recipe_json, show_source, sign_up, with_server }

with scenarios

test "a playlist is saved once for each idempotency key, and survives a crash" {
  with_server(() => {
    ann = sign_up("ann")
    recipe = recipe_json("All", [`"following"`], [`{"cap":{"seconds":2400}}`])
    for _ in 0..2 {
      expect ann.with_header("idempotency-key", "k").post("/playlists", recipe).status() == 201
    }

    kill()
    start([])
    saved = ann.get("/playlists")
    expect saved.int_at("items.size") == 1
    expect saved.json_at("items.0.sources") == `["following"]`
    expect saved.json_at("items.0.steps") == `[{"cap":{"seconds":2400}}]`
  })
}

test "a playlist is only for its author" {
  with_server(() => {
    (ann, bo) = (sign_up("ann"), sign_up("bo"))
    path = "/playlists/{add_playlist(ann, "All", [`"following"`])}"
    edited = recipe_json("Everything", [`"following"`])
    expect bo.get(path).status() == 404 and bo.get("/playlists").int_at("items.size") == 0
    expect bo.put(path, edited).status() == 404 and bo.delete(path).status() == 404
    expect ann.put(path, edited).status() == 200 and ann.get(path).text_at("name") == "Everything"
    expect ann.delete(path).status() == 204 and ann.get(path).status() == 404
  })
}

test "a playlist that makes no sense is refused" {
  with_server(() => {
    ann = sign_up("ann")
    for recipe in [
      recipe_json("Empty", []),
      recipe_json("Lost", [show_source("nothing")]),
      recipe_json("Negative", [`"following"`], [`{"cap":{"seconds":-1}}`]),
      recipe_json("Misspelled", [`"following"`], [`{"cap":{"second":60}}`]),
    ] {
      expect ann.post("/playlists", recipe).status() == 400
    }

    expect ann.get("/playlists").int_at("items.size") == 0
  })
}

test "a null in a cap means no limit" {
  with_server(() => {
    (news, hal) = (publish().news, sign_up("hal"))
    id = add_playlist(hal, "Open", [news.source()], [`{"cap":{"seconds":null}}`])
    expect hal.get("/playlists/{id}").json_at("steps") == `[{"cap":{}}]`
    expect played(hal, id) == "N1, N2, N3, N4 in 2400"
    expect hal.get("/playlists/{id}/queue").json_at("budget_seconds") == "null"
  })
}
