// Tests of whose turn it is in a `take_turns` mix or a rotation. aside.tests has those of what
// takes no turn.
import server/scenarios { day, kill, start, wait }
import ./scenes {
  add_episode, add_playlist, add_series, describe, finish, finish_later, keep_if, played,
  playlist_source, sign_up, with_server,
}

with scenarios

test "sources' turns go on from one commute to the next, for each listener" {
  with_server(() => {
    (ann, bob) = (sign_up("ann"), sign_up("bob"))
    shows = ["A", "B", "C"].map(title => add_series(ann, title, [1800; 10]))
    sources = shows.map(show => show.source())
    commute = add_playlist(ann, "Commute", sources, [`{"cap":{"seconds":2400}}`], "take_turns")
    for title in ["A1", "B1", "C1", "A2", "B2", "C2"] {
      queue = ann.get("/playlists/{commute}/queue")
      expect describe(queue) == "{title} in 1800"
      finish_later(ann, queue.text_at("items.0.id"))
    }

    finish_later(ann, shows[0].episodes[2])
    kill()
    start([])
    open = add_playlist(ann, "Open", sources, mix: "take_turns")
    first_six = "?episodes=6"
    expect played(ann, open, first_six) == "B3, C3, A4, B4, C4, A5 in 10800"

    // Starting an episode uses up no turn, and `in_order` has none.
    wait(1s)
    expect ann.put("/me/progress/{shows[1].episodes[2]}", `{"position_seconds":100}`).status()
      == 200
    expect played(ann, open, first_six) == "B3 100-1800, C3, A4, B4, C4, A5 in 10700"
    expect played(ann, add_playlist(ann, "Joined", sources)).starts_with("A4, A5, ")

    expect ann.put("/playlists/{open}/sharing", "").status() == 204
    expect played(bob, open, first_six) == "A1, B1, C1, A2, B2, C2 in 10800"
  })
}

test "a source's last turn is the latest of its shows', also in a playlist that's a source" {
  with_server(() => {
    ann = sign_up("ann")
    (d, e) = (add_series(ann, "D", [1800; 3]), add_series(ann, "E", [1800; 3]))
    h = add_series(ann, "H", [1800; 3], serial: true)
    comedy = add_playlist(ann, "Comedy", [d.source(), e.source()])
    evening = add_playlist(ann, "Evening", [playlist_source(comedy), h.source()], mix: "take_turns")
    outer = add_playlist(ann, "Outer", [playlist_source(evening)])
    expect played(ann, evening) == "D1, H1, D2, H2, D3, H3, E1, E2, E3 in 16200"

    finish_later(ann, h.episodes[0])
    finish_later(ann, e.episodes[0])
    for id in [evening, outer] {
      expect played(ann, id) == "H2, D1, H3, D2, D3, E2, E3 in 12600"
      expect ann.get("/playlists/{id}/explain/{d.episodes[0]}").int_at("index") == 1
    }

    // Comedy can give no more of E, so E's turn no longer counts against it.
    for episode in e.episodes[1..] { finish_later(ann, episode) }
    expect played(ann, evening) == "D1, H2, D2, H3, D3 in 9000"
  })
}

test "two sources that draw on one show tie, and the first leads" {
  with_server(() => {
    ann = sign_up("ann")
    f = add_series(ann, "F", [1800; 4])
    from_three = keep_if("number", "at_least", "3")
    up_to_two = keep_if("number", "at_most", "2")
    late = playlist_source(add_playlist(ann, "Late", [f.source()], [from_three]))
    early = playlist_source(add_playlist(ann, "Early", [f.source()], [up_to_two]))
    finish_later(ann, f.episodes[2])
    expect played(ann, add_playlist(ann, "Both", [late, early], mix: "take_turns"))
      == "F4, F1, F2 in 5400"
  })
}

test "sources follow each other or take turns, and no episode comes twice" {
  with_server(() => {
    ann = sign_up("ann")
    (a, b) = (add_series(ann, "A", [60, 60, 60]).source(), add_series(ann, "B", [60]).source())
    expect played(ann, add_playlist(ann, "Joined", [a, b, a])) == "A1, A2, A3, B1 in 240"
    expect played(ann, add_playlist(ann, "Mixed", [a, b, a], mix: "take_turns"))
      == "A1, B1, A2, A3 in 240"
  })
}

test "a show keeps its turns however much of it has been heard" {
  with_server(() => {
    ann = sign_up("ann")
    (a, b) = (add_series(ann, "A", [600; 7]), add_series(ann, "B", [600; 7]))
    for episode in a.episodes[..5] { _ = finish(ann, episode) }
    id = add_playlist(ann, "Mixed", [a.source(), b.source()], mix: "take_turns")
    expect played(ann, id, "?seconds=2400") == "B1, A6, B2, A7 in 2400"
  })
}

test "a rotation goes on from one commute to the next" {
  with_server(() => {
    ann = sign_up("ann")
    shows = ["A", "B", "C"].map(title => add_series(ann, title, [1800, 1800], serial: true))
    id = add_playlist(ann, "Long", shows.map(show => show.source()), [`"rotate_shows"`])
    expect played(ann, id) == "A1, B1, C1, A2, B2, C2 in 10800"

    // There's only time for one each day, and starting one doesn't use up the show's turn.
    for title in ["A1", "B1", "C1", "A2", "B2", "C2"] {
      episode = ann.get("/playlists/{id}/queue?seconds=2400").text_at("items.0.id")
      _ = ann.put("/me/progress/{episode}", `{"position_seconds":60}`)
      expect ann.get("/playlists/{id}/queue?seconds=2400").text_at("items.0.title") == title
      _ = finish(ann, episode)
      wait(day)
    }
  })
}

test "a show that keeps only its latest episode still waits for its turn" {
  with_server(() => {
    (pat, ann) = (sign_up("pat"), sign_up("ann"))
    (daily, saga) = (add_series(pat, "D", [1800]), add_series(pat, "S", [1800]))
    id = add_playlist(ann, "Long", [daily.source(), saga.source()], [`"rotate_shows"`])
    _ = finish(ann, daily.episodes[0])
    _ = add_episode(pat, daily.show, "D2", 2, 1800)
    expect pat.delete("/episodes/{daily.episodes[0]}").status() == 204
    expect played(ann, id) == "S1, D2 in 3600"

    // Only the listener can give the turn back.
    expect ann.delete("/me/progress/{daily.episodes[0]}").status() == 204
    expect played(ann, id) == "D2, S1 in 3600"
  })
}
