// Tests of what mixes and rotations set aside, because a later step would leave it out.
import server/scenarios { TestClient, wait }
import ./scenes {
  add_playlist, add_series, cutting_cap, describe, explain, finish, keep_if, log_in, only_reason,
  played, playlist_source, Series, publish, sign_up, with_server,
}

with scenarios

const capped = `{"cap":{"seconds":2400}}`

// Returns A, B and C. Only B1 is too long for a commute.
fn publish_long_b1(publisher: TestClient) -> List<Series> {
  ["A", "B", "C"].map(title => {
    add_series(publisher, title, List.filled_by(10, at => {
      if title == "B" and at == 0 { 2700 } else { 1800 }
    }))
  })
}

test "an episode that's too long doesn't cost its show its turns" {
  with_server(() => {
    (shows, fay) = (publish_long_b1(sign_up("pat")), sign_up("fay"))
    sources = shows.map(show => show.source())
    commute = add_playlist(fay, "Commute", sources, [capped], "take_turns")
    open = add_playlist(fay, "Open", sources, mix: "take_turns")
    fits = keep_if("length_seconds", "at_most", "2400")
    short = add_playlist(fay, "Short", sources, [fits, capped], "take_turns")
    round = add_playlist(fay, "Round", sources, [`"rotate_shows"`, capped])
    for (id, query, reason) in [
      (commute, "", "step 0: does_not_fit"),
      (open, "?seconds=2400", "request: does_not_fit"),
      (short, "", "step 0: filtered_out"),
      (round, "", "step 1: does_not_fit"),
    ] {
      expect only_reason(explain(fay, id, shows[1].episodes[0], query)) == "{id} {reason}"
      var heard = List<Text>()
      for title in ["A1", "B2", "C1", "A2", "B3", "C2"] {
        queue = fay.get("/playlists/{id}/queue{query}")
        expect describe(queue) == "{title} in 1800"
        heard.push(queue.text_at("items.0.id"))
        wait(1s)
        expect finish(fay, queue.text_at("items.0.id")).status() == 200
      }

      for episode in heard { expect fay.delete("/me/progress/{episode}").status() == 204 }
    }
  })
}

test "what's set aside goes by the request's cap, its parts and the listener's speed" {
  with_server(() => {
    (shows, fay) = (publish_long_b1(sign_up("pat")), sign_up("fay"))
    sources = shows.map(show => show.source())
    commute = add_playlist(fay, "Commute", sources, [capped], "take_turns")
    open = add_playlist(fay, "Open", sources, mix: "take_turns")
    expect played(fay, open, "?episodes=4") == "A1, B1, C1, A2 in 8100"

    _ = finish(fay, shows[0].episodes[0])
    expect played(fay, open, "?seconds=2400") == "B2 in 1800"
    expect played(fay, open, "?seconds=2700") == "B1 in 2700"
    expect played(fay, open, "?seconds=2400&min_part_seconds=300") == "B1 0-2400 in 2400"
    _ = fay.put("/me/speed", `{"speed":1.5}`)
    expect played(fay, commute) == "B1 in 1800"
    _ = fay.put("/me/speed", `{"speed":1}`)

    // A source goes by its own steps, and knows nothing of those outside it.
    expect played(fay, add_playlist(fay, "Outer", [playlist_source(commute)])) == "B2 in 1800"
    expect played(fay, add_playlist(fay, "Blind", [playlist_source(open)], [capped]))
      == "C1 in 1800"
  })
}

test "the rest of a serial is set aside with the episode that doesn't fit" {
  with_server(() => {
    (pat, fay) = (sign_up("pat"), sign_up("fay"))
    saga = add_series(pat, "S", [2700, 300], serial: true)
    (quick, c) = (add_series(pat, "Q", [200; 2]), add_series(pat, "C", [1800; 10]))
    pair = playlist_source(add_playlist(fay, "Pair", [saga.source(), quick.source()]))
    mixed =
      add_playlist(fay, "Mixed", [pair, c.source()], [`{"cap":{"seconds":2600}}`], "take_turns")
    expect played(fay, mixed) == "Q1, C1, Q2 in 2200"
    expect only_reason(explain(fay, mixed, saga.episodes[0])) == "{mixed} step 0: does_not_fit"

    held = explain(fay, mixed, saga.episodes[1])
    expect only_reason(held) == "{mixed} step 0: waits_for_earlier_episode"
    expect held.text_at("left_out.0.waits_for") == saga.episodes[0]
  })
}

test "each cap judges what the one before it would leave, and a source's part counts as it's given" {
  with_server(() => {
    (shows, fay) = (publish_long_b1(sign_up("pat")), sign_up("fay"))
    (b, c) = (shows[1].source(), shows[2].source())
    expect played(
      fay,
      add_playlist(fay, "Cut", [b, c], [cutting_cap(2400, 300), capped], "take_turns"),
    ) == "B1 0-2400 in 2400"
    expect played(
      fay,
      add_playlist(fay, "Lost", [b, c], [cutting_cap(2500, 300), capped], "take_turns"),
    ) == "B2 in 1800"

    sample = playlist_source(add_playlist(fay, "Sample", [b], [cutting_cap(600, 1)]))
    expect played(fay, add_playlist(fay, "Both", [sample, c], [capped], "take_turns"))
      == "B1 0-600, C1 in 2400"
  })
}

test "filters keep a pick, so they set aside neither it nor its serial" {
  with_server(() => {
    (pat, fay) = (sign_up("pat"), sign_up("fay"))
    saga = add_series(pat, "S", [2700, 300, 300], serial: true)
    sources = [saga.source(), add_series(pat, "Q", [200; 3]).source()]
    drops_s1 = keep_if("length_seconds", "at_most", "2400")
    mixed = add_playlist(fay, "Mixed", sources, [drops_s1], "take_turns")
    round = add_playlist(fay, "Round", sources, [`"rotate_shows"`, drops_s1])
    expect played(fay, mixed) == "Q1, Q2, Q3 in 600"

    pick = "?first={saga.episodes[0]}"
    expect played(fay, mixed, pick) == "S1, Q1, S2, Q2, S3, Q3 in 3900"
    expect played(fay, round, pick) == "S1, S2, Q1, S3, Q2, Q3 in 3900"
  })
}

test "an episode that fits alone, but not after others, uses up its turn" {
  with_server(() => {
    (news, hal) = (publish().news, sign_up("hal"))
    u = add_series(log_in("pat"), "U", [900, 100])
    (sources, cap) = ([news.source(), u.source()], `{"cap":{"seconds":1300}}`)
    mixed = add_playlist(hal, "Mixed", sources, [cap], "take_turns")
    expect played(hal, mixed) == "N1, N2, U2 in 1300"
    expect only_reason(explain(hal, mixed, u.episodes[0])) == "{mixed} step 0: does_not_fit"

    brief = keep_if("seconds_left", "at_most", "700")
    expect played(hal, add_playlist(hal, "Brief", sources, [brief, cap], "take_turns"))
      == "N1, U2, N2 in 1300"
  })
}

test "a pick that's too long for a cap doesn't use up its source's turn" {
  with_server(() => {
    (pat, hal) = (sign_up("pat"), sign_up("hal"))
    (talk, news) = (add_series(pat, "T", [4000, 600, 600]), add_series(pat, "N", [600; 4]))
    mixed = add_playlist(hal, "Mixed", [talk.source(), news.source()], [capped], "take_turns")
    pick = "?first={talk.episodes[0]}"
    expect played(hal, mixed, pick) == "T2, N1, T3, N2 in 2400"
    expect only_reason(explain(hal, mixed, talk.episodes[0], pick))
      == "{mixed} step 0: does_not_fit"
  })
}

test "a rotation sets aside the rest of a serial whose pick is too long" {
  with_server(() => {
    (pat, fay) = (sign_up("pat"), sign_up("fay"))
    saga = add_series(pat, "S", [2700, 300], serial: true)
    sources = [saga.source(), add_series(pat, "Q", [200]).source()]
    round = add_playlist(fay, "Round", sources, [`"rotate_shows"`])
    query = "?first={saga.episodes[0]}&seconds=2400&episodes=1"
    expect played(fay, round, query) == "Q1 in 200"

    // Had S2 taken a turn ahead of Q1, its reason would be that it waits for S1.
    expect only_reason(explain(fay, round, saga.episodes[1], query))
      == "{round} request: episode_limit"
  })
}
