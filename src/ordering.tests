import server/scenarios
import ./scenes { add_episode, add_playlist, add_series, finish, played, sign_up, with_server }

test "a sort gives a serial its places, but not its order" with scenarios {
  with_server(() => {
    ann = sign_up("ann")
    (saga, talk) =
      (add_series(ann, "S", [60, 60, 60], serial: true), add_series(ann, "T", [60, 60]))
    sources = [talk.source(), saga.source()]
    newest = `{"sort":{"by":"age_seconds"}}`
    expect played(ann, add_playlist(ann, "Newest", sources, [newest]))
      == "S1, T2, S2, T1, S3 in 300"
    one_each = `{"cap":{"per_show":1}}`
    expect played(ann, add_playlist(ann, "Next", sources, [newest, one_each])) == "S1, T2 in 120"
  })
}

test "in either direction, ties keep their order and missing values come last" with scenarios {
  with_server(() => {
    ann = sign_up("ann")
    talk = add_series(ann, "T", [60, 60, 60, 60, 60])
    for (at, rating) in [(1, "2"), (2, `"good"`), (3, "10"), (4, "2")] {
      _ = ann.put("/me/fields/{talk.episodes[at]}", `{"fields":{"rating":N}}`.replace("N", rating))
    }

    (up, down) = (`{"sort":{"by":"my.rating"}}`, `{"sort":{"by":"my.rating","descending":true}}`)
    expect played(ann, add_playlist(ann, "Up", [talk.source()], [up]))
      == "T2, T5, T4, T3, T1 in 300"
    expect played(ann, add_playlist(ann, "Down", [talk.source()], [down]))
      == "T3, T4, T2, T5, T1 in 300"
  })
}

test "a rotation goes on from one commute to the next" with scenarios {
  with_server(() => {
    ann = sign_up("ann")
    shows = ["A", "B", "C"].map(title => add_series(ann, title, [1800, 1800], serial: true))
    id = add_playlist(ann, "Long", shows.map(show => show.source()), [`"rotate_shows"`])
    expect played(ann, id) == "A1, B1, C1, A2, B2, C2 in 10800"

    // There's only time for one each day, and starting one doesn't use up the show's turn.
    for title in ["A1", "B1", "C1", "A2", "B2", "C2"] {
      episode = ann.get("/playlists/{id}/queue?seconds=2400").text_at("items.0.id")
      _ = ann.put("/me/progress/{episode}", `{"position_seconds":60}`)
      expect ann.get("/playlists/{id}/queue?seconds=2400").text_at("items.0.title") == title
      _ = finish(ann, episode)
      scenarios.wait(scenarios.day)
    }
  })
}

test "a show that keeps only its latest episode still waits for its turn" with scenarios {
  with_server(() => {
    (pat, ann) = (sign_up("pat"), sign_up("ann"))
    (daily, saga) = (add_series(pat, "D", [1800]), add_series(pat, "S", [1800]))
    id = add_playlist(ann, "Long", [daily.source(), saga.source()], [`"rotate_shows"`])
    _ = finish(ann, daily.episodes[0])
    _ = add_episode(pat, daily.show, "D2", 2, 1800)
    expect pat.delete("/episodes/{daily.episodes[0]}").status() == 204
    expect played(ann, id) == "S1, D2 in 3600"

    // Only the listener can give the turn back.
    expect ann.delete("/me/progress/{daily.episodes[0]}").status() == 204
    expect played(ann, id) == "D2, S1 in 3600"
  })
}
