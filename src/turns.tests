// Tests of whose turn it is in a `take_turns` mix.
import json
import tasks
import server/scenarios { TestClient, kill, start, wait }
import ./scenes {
  add_playlist, add_series, describe, finish, keep_if, played, playlist_source, sign_up,
  with_server,
}

with scenarios

// Without the wait, two reports could be saved in the same millisecond, and their turns would tie.
fn finish_later(listener: TestClient, episode: Str) {
  wait(1s)
  expect finish(listener, episode).status() == 200
}

test "sources' turns go on from one commute to the next, for each listener" {
  with_server(() => {
    (ann, bob) = (sign_up("ann"), sign_up("bob"))
    shows = ["A", "B", "C"].map(title => add_series(ann, title, [1800; 10]))
    sources = shows.map(show => show.source())
    commute = add_playlist(ann, "Commute", sources, [`{"cap":{"seconds":2400}}`], "take_turns")
    for title in ["A1", "B1", "C1", "A2", "B2", "C2"] {
      queue = ann.get("/playlists/{commute}/queue")
      expect describe(queue) == "{title} in 1800"
      finish_later(ann, queue.text_at("items.0.id"))
    }

    finish_later(ann, shows[0].episodes[2])
    kill()
    start([])
    open = add_playlist(ann, "Open", sources, mix: "take_turns")
    first_six = "?episodes=6"
    expect played(ann, open, first_six) == "B3, C3, A4, B4, C4, A5 in 10800"

    // Starting an episode uses up no turn, and `in_order` has none.
    wait(1s)
    expect ann.put("/me/progress/{shows[1].episodes[2]}", `{"position_seconds":100}`).status()
      == 200
    expect played(ann, open, first_six) == "B3 100-1800, C3, A4, B4, C4, A5 in 10700"
    expect played(ann, add_playlist(ann, "Joined", sources)).starts_with("A4, A5, ")

    expect ann.put("/playlists/{open}/sharing", "").status() == 204
    expect played(bob, open, first_six) == "A1, B1, C1, A2, B2, C2 in 10800"
  })
}

test "a source's last turn is the latest of its shows', also in a playlist that's a source" {
  with_server(() => {
    ann = sign_up("ann")
    (d, e) = (add_series(ann, "D", [1800; 3]), add_series(ann, "E", [1800; 3]))
    h = add_series(ann, "H", [1800; 3], serial: true)
    comedy = add_playlist(ann, "Comedy", [d.source(), e.source()])
    evening = add_playlist(ann, "Evening", [playlist_source(comedy), h.source()], mix: "take_turns")
    outer = add_playlist(ann, "Outer", [playlist_source(evening)])
    expect played(ann, evening) == "D1, H1, D2, H2, D3, H3, E1, E2, E3 in 16200"

    finish_later(ann, h.episodes[0])
    finish_later(ann, e.episodes[0])
    for id in [evening, outer] {
      expect played(ann, id) == "H2, D1, H3, D2, D3, E2, E3 in 12600"
      expect ann.get("/playlists/{id}/explain/{d.episodes[0]}").int_at("index") == 1
    }

    // Comedy can give no more of E, so E's turn no longer counts against it.
    for episode in e.episodes[1..] { finish_later(ann, episode) }
    expect played(ann, evening) == "D1, H2, D2, H3, D3 in 9000"
  })
}

test "two sources that draw on one show tie, and the first leads" {
  with_server(() => {
    ann = sign_up("ann")
    f = add_series(ann, "F", [1800; 4])
    from_three = keep_if("number", "at_least", "3")
    up_to_two = keep_if("number", "at_most", "2")
    late = playlist_source(add_playlist(ann, "Late", [f.source()], [from_three]))
    early = playlist_source(add_playlist(ann, "Early", [f.source()], [up_to_two]))
    finish_later(ann, f.episodes[2])
    expect played(ann, add_playlist(ann, "Both", [late, early], mix: "take_turns"))
      == "F4, F1, F2 in 5400"
  })
}

test "a finish that's sent again changes nothing, until a report has undone it" {
  with_server(() => {
    (pat, gus) = (sign_up("pat"), sign_up("gus"))
    (a, c) = (add_series(pat, "A", [1800; 10]), add_series(pat, "C", [1800; 10]))
    id = add_playlist(gus, "Mix", [a.source(), c.source()], mix: "take_turns")
    first_reply = finish(gus, a.episodes[0]).body
    finish_later(gus, c.episodes[0])
    expect played(gus, id, "?episodes=2") == "A2, C2 in 3600"

    kill()
    start([])
    path = "/me/progress/{a.episodes[0]}"
    for report in [`{"finished":true}`, `{"position_seconds":1800}`] {
      wait(1s)
      again = gus.put(path, report)
      expect played(gus, id, "?episodes=2") == "A2, C2 in 3600"
      expect again.status() == 200 and again.body == first_reply
    }

    expect gus.put(path, `{"position_seconds":300}`).status() == 200
    expect played(gus, id, "?episodes=2") == "A1 300-1800, C2 in 3300"
    finish_later(gus, a.episodes[0])
    expect played(gus, id, "?episodes=2") == "C2, A2 in 3600"
  })
}

test "finishes of one episode that arrive together all get the one that was saved" {
  with_server(() => {
    gus = sign_up("gus")
    path = "/me/progress/{add_series(gus, "A", [1800]).episodes[0]}"
    replies = simulate(only: [], () => tasks.map_index(3, at => {
      gus.put(path, json.object().put("position_seconds", at).put("finished", true).finish())
    }))

    saved = gus.get(path).body
    expect replies.all(reply => reply.status() == 200 and reply.body == saved)
  })
}
