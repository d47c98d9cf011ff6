import tasks
import server/scenarios
import ./scenes {
  add_playlist, add_series, playlist_source, played, recipe_json, sign_up, with_server,
}

with scenarios

test "a commute has the latest news, and then a rotation of longer shows" {
  with_server(() => {
    ann = sign_up("ann")
    news = add_series(ann, "N", [300, 300, 300])
    (saga, talk) = (add_series(ann, "S", [900, 900], serial: true), add_series(ann, "T", [900, 60]))
    fresh = add_playlist(
      ann,
      "Fresh",
      [news.source()],
      [`{"sort":{"by":"age_seconds"}}`, `{"cap":{"episodes":2}}`],
    )
    long = add_playlist(ann, "Long", [saga.source(), talk.source()], mix: "take_turns")
    commute = add_playlist(
      ann,
      "Commute",
      [playlist_source(fresh), playlist_source(long)],
      [`{"cap":{"seconds":2400}}`],
    )
    expect played(ann, commute) == "N3, N2, S1, T1 in 2400"

    expect ann.delete("/playlists/{fresh}").status() == 204
    expect played(ann, commute) == "S1, T1, T2 in 1860"
    expect ann.get("/playlists/{commute}/queue").json_at("unavailable.0") == playlist_source(fresh)
  })
}

test "a playlist that's reached in many ways is filled once" {
  with_server(() => {
    ann = sign_up("ann")
    var id = add_playlist(ann, "Base", [add_series(ann, "A", [60, 60]).source()])
    for _ in 1..100 {
      id = add_playlist(ann, "Twice", [playlist_source(id), playlist_source(id)])
    }

    expect played(ann, id) == "A1, A2 in 120"
    expect ann.post("/playlists", recipe_json("More", [playlist_source(id)])).text_at("error")
      == "too_large"
  })
}

test "a playlist can't draw on itself, or on someone else's" {
  with_server(() => {
    (ann, bo) = (sign_up("ann"), sign_up("bo"))
    inner = add_playlist(ann, "Inner", [`"following"`])
    outer = add_playlist(ann, "Outer", [playlist_source(inner)])
    for source in [inner, outer] {
      recipe = recipe_json("Loop", [playlist_source(source)])
      expect ann.put("/playlists/{inner}", recipe).text_at("error") == "cycle"
      expect bo.post("/playlists", recipe).text_at("error") == "unknown_source"
    }
  })
}

test "two edits at once can't make a cycle between them" {
  with_server(() => {
    ann = sign_up("ann")
    ids = ["A", "B"].map(name => add_playlist(ann, name, [`"following"`]))
    statuses = simulate(only: [], () => tasks.map_index(2, at => {
      ann.put("/playlists/{ids[at]}", recipe_json("Loop", [playlist_source(ids[1 - at])])).status()
    }))

    expect statuses.sorted() == [200, 409]
  })
}
