// Tests of starting a queue with an episode that the listener picks.
import tasks
import server/scenarios { checkpoint, wait }
import ./scenes {
  add_drive, add_episode, add_playlist, cut_at, cutting_cap, explain, finish, keep_if, log_in,
  only_reason, played, playlist_source, publish, Series, Shows, sign_up, with_server,
}

with scenarios

// Returns the query that picks the episode with that number.
fn first(series: Series, number: Int) -> Text { "?first={series.episodes[number - 1]}" }

// Returns the id of a Drive that Cara has shared.
fn share_drive(shows: Shows) -> Text {
  cara = sign_up("cara")
  drive = add_drive(cara, shows)
  drive.share(cara)
  drive.id
}

test "a pick of any show goes in front of what the sources give, and isn't remembered" {
  with_server(() => {
    shows = publish()
    Shows { news, quick, .. } = shows
    (drive, eve) = (share_drive(shows), sign_up("eve"))
    expect played(eve, drive, first(quick, 2)) == "Q2, N1, T1 0-1600 in 2400"
    expect explain(eve, drive, quick.episodes[1], first(quick, 2)).int_at("index") == 0
    expect only_reason(explain(eve, drive, quick.episodes[0], first(quick, 2)))
      == "{drive} sources: not_in_sources"
    expect played(eve, drive, first(news, 3)) == "N3, N1, T1 0-1200 in 2400"
    expect played(eve, drive, first(news, 1)) == "N1, T1 0-1800 in 2400"
    expect played(eve, drive) == "N1, T1 0-1800 in 2400"

    turns = add_playlist(eve, "Turns", [news.source(), quick.source()], mix: "take_turns")
    expect played(eve, turns, first(news, 2)) == "N2, N1, Q1, Q2, N3, N4 in 2800"
    expect played(eve, turns) == "N1, Q1, N2, Q2, N3, N4 in 2800"
  })
}

test "caps count a pick, and may cut it or pass it over" {
  with_server(() => {
    shows = publish()
    Shows { news, talk, quick, .. } = shows
    (drive, eve) = (share_drive(shows), sign_up("eve"))
    expect played(eve, drive, first(talk, 2)) == "T2 0-2400 in 2400"
    expect cut_at(explain(eve, drive, talk.episodes[1], first(talk, 2))) == "{drive} step 0"
    expect only_reason(explain(eve, drive, news.episodes[0], first(talk, 2)))
      == "{drive} step 0: does_not_fit"
    expect played(eve, drive, "{first(quick, 2)}&seconds=800") == "Q2, N1 in 800"

    too_long = "{first(news, 3)}&seconds=500"
    expect played(eve, drive, too_long) == " in 0"
    expect only_reason(explain(eve, drive, news.episodes[2], too_long))
      == "{drive} request: does_not_fit"
    expect played(eve, drive, "{too_long}&min_part_seconds=60") == "N3 0-500 in 500"

    brief = add_playlist(eve, "Brief", [quick.source()], [`{"cap":{"seconds":500}}`])
    expect played(eve, brief, first(news, 1)) == "Q1, Q2 in 400"
    expect only_reason(explain(eve, brief, news.episodes[0], first(news, 1)))
      == "{brief} step 0: does_not_fit"
    _ = eve.put("/me/progress/{news.episodes[0]}", `{"position_seconds":300}`)
    expect played(eve, brief, first(news, 1)) == "N1 300-600, Q1 in 500"
  })
}

const by_length = `{"sort":{"by":"length_seconds"}}`

test "filters keep a pick, and sorts and rotations arrange the others as if it weren't there" {
  with_server(() => {
    Shows { news, talk, quick, .. } = publish()
    eve = sign_up("eve")
    sources = [news.source(), quick.source(), talk.source()]
    drops_talk = keep_if("length_seconds", "at_most", "600")
    shorts = add_playlist(eve, "Shorts", sources, [drops_talk, by_length])
    expect played(eve, shorts, first(talk, 2)) == "T2, Q1, Q2, N1, N2, N3, N4 in 6800"
    expect only_reason(explain(eve, shorts, talk.episodes[0], first(talk, 2)))
      == "{shorts} step 0: filtered_out"
    expect played(eve, shorts, "{first(news, 4)}&episodes=3") == "N4, Q1, Q2 in 1000"

    round = add_playlist(eve, "Round", sources[..2], [`"rotate_shows"`, `{"cap":{"per_show":2}}`])
    expect played(eve, round, first(news, 3)) == "N3, N1, Q1, Q2 in 1600"
    expect only_reason(explain(eve, round, news.episodes[1], first(news, 3)))
      == "{round} step 1: show_limit"
  })
}

test "once a cap has passed over a pick, later steps spare no episode" {
  with_server(() => {
    Shows { news, talk, quick, .. } = publish()
    eve = sign_up("eve")
    steps: List<Text> = [`{"cap":{"seconds":2800}}`, by_length]
    id = add_playlist(eve, "Sorted", [news.source(), quick.source()], steps)
    expect played(eve, id, first(talk, 1)) == "Q1, Q2, N1, N2, N3, N4 in 2800"
  })
}

test "a pick replaces a source's part with the whole episode, which frees its serial" {
  with_server(() => {
    Shows { saga, .. } = publish()
    eve = sign_up("eve")
    sample = playlist_source(add_playlist(eve, "Sample", [saga.source()], [cutting_cap(1000, 1)]))
    expect played(eve, add_playlist(eve, "Just", [sample]), first(saga, 1)) == "S1 in 2520"

    both = add_playlist(eve, "Both", [sample, saga.source()])
    expect played(eve, both) == "S1 0-1000 in 1000"
    expect played(eve, both, first(saga, 1)) == "S1, S2, S3 in 3720"
    expect cut_at(explain(eve, both, saga.episodes[0], first(saga, 1))) is none
  })
}

test "a pick that's heard or not released changes nothing, and its explanation says which" {
  with_server(() => {
    shows = publish()
    Shows { news, quick, .. } = shows
    (drive, eve) = (share_drive(shows), sign_up("eve"))
    _ = eve.put("/me/progress/{news.episodes[0]}", `{"position_seconds":300}`)
    _ = finish(eve, quick.episodes[1])
    _ = finish(eve, news.episodes[3])
    coming = add_episode(log_in("pat"), quick.show, "Q3", 3, 200, "2099-01-01T00:00:00Z")
    expect played(eve, drive) == "N1 300-600, T1 0-2100 in 2400"

    usual = eve.get("/playlists/{drive}/queue").body
    for (pick, reason) in [
      (quick.episodes[1], "heard"),
      (coming, "not_released"),
      (news.episodes[3], "heard"),  // Without `first`, Fresh would be named.
    ] {
      expect eve.get("/playlists/{drive}/queue?first={pick}").body == usual
      expect only_reason(explain(eve, drive, pick, "?first={pick}")) == "{drive} sources: {reason}"
    }
  })
}

test "a serial's episode can't be picked ahead of an earlier one that's unheard" {
  with_server(() => {
    shows = publish()
    Shows { quick, saga, .. } = shows
    (drive, eve) = (share_drive(shows), sign_up("eve"))
    expect played(eve, drive, first(saga, 3)) == "N1, T1 0-1800 in 2400"

    short = add_playlist(eve, "Short", [quick.source()])
    opening = add_playlist(eve, "Opening", [saga.source()], [`{"cap":{"episodes":1}}`])
    expect played(eve, opening, first(saga, 3)) == "S1 in 2520"

    // It waits for S1 even where that's in the queue.
    for id in [drive, short, opening] {
      held = explain(eve, id, saga.episodes[2], first(saga, 3))
      expect only_reason(held) == "{id} sources: waits_for_earlier_episode"
      expect held.text_at("left_out.0.waits_for") == saga.episodes[0]
    }

    // It keeps the place that the playlist gives it.
    both = add_playlist(eve, "Both", [quick.source(), saga.source()])
    expect played(eve, both, first(saga, 2)) == "Q1, Q2, S1, S2, S3 in 4120"
    expect explain(eve, both, saga.episodes[1], first(saga, 2)).int_at("index") == 3

    _ = finish(eve, saga.episodes[0])
    expect played(eve, both, first(saga, 2)) == "S2, Q1, Q2, S3 in 1600"
    expect played(eve, short, first(saga, 2)) == "S2, Q1, Q2 in 700"
  })
}

test "listeners who play one playlist at the same time each get their own pick" {
  with_server(() => {
    shows = publish()
    (drive, eve, dan) = (share_drive(shows), sign_up("eve"), sign_up("dan"))
    queues = simulate(only: [], () => tasks.map_index(3, at => match at {
      0 => played(eve, drive, first(shows.quick, 2))
      1 => played(dan, drive, first(shows.news, 3))
      else => played(eve, drive)
    }))

    expect queues
      == ["Q2, N1, T1 0-1600 in 2400", "N3, N1, T1 0-1200 in 2400", "N1, T1 0-1800 in 2400"]
  })
}

test "a pick that's no episode gets 404, and an empty one is refused by name" {
  with_server(() => {
    shows = publish()
    (drive, eve) = (share_drive(shows), sign_up("eve"))
    for route in ["queue", "explain/{shows.news.episodes[0]}"] {
      path = "/playlists/{drive}/{route}"
      for unknown in ["nope", shows.news.show, "%20", "a".repeat(10_000)] {
        expect eve.get("{path}?first={unknown}").status() == 404
      }

      empty = eve.get("{path}?first=")
      expect empty.status() == 400 and empty.text_at("message").contains("first")
    }
  })
}

test "the log doesn't say what a listener has picked" {
  with_server(() => {
    Shows { news, quick, .. } = publish()
    eve = sign_up("eve")
    id = add_playlist(eve, "Quick", [quick.source()])
    wait(10s)
    since = checkpoint()
    for (route, options, status) in [
      ("{id}/queue", "", 200),
      ("{id}/explain/{quick.episodes[0]}", "", 200),
      ("{id}/queue", "&seconds=", 400),
      ("{id}/queue", "&first:{news.episodes[0]}", 400),
      ("nope/queue", "", 404),
    ] {
      expect eve.get("/playlists/{route}{first(news, 1)}{options}").status() == status
    }

    wait(10s)
    expect since.places_reached(news.episodes[0]).is_empty()
  })
}

test "a pick that a cap passes over is gone, even if a source's part of it would fit" {
  with_server(() => {
    Shows { quick, saga, .. } = publish()
    hal = sign_up("hal")
    sample = playlist_source(add_playlist(hal, "Sample", [saga.source()], [cutting_cap(1000, 1)]))
    walk = add_playlist(hal, "Walk", [sample, quick.source()], [`{"cap":{"seconds":1400}}`])
    expect played(hal, walk) == "S1 0-1000, Q1, Q2 in 1400"
    expect played(hal, walk, first(saga, 1)) == "Q1, Q2 in 400"
  })
}
