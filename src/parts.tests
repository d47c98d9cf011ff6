// Tests of hearing a long episode in parts.
import server/scenarios { Reply, TestClient, kill, start, wait }
import ./scenes {
  add_drive, add_playlist, add_series, cut_at, cutting_cap, explain, keep_if, only_reason, played,
  playlist_source, publish, recipe_json, Shows, sign_up, with_server,
}

with scenarios

fn report_stops(listener: TestClient, queue: Reply) {
  for at in 0..queue.int_at("items.size") {
    wait(1s)
    report = `{"position_seconds":STOP}`.replace("STOP", queue.json_at("items.{at}.stop_seconds"))
    expect listener.put("/me/progress/{queue.text_at("items.{at}.id")}", report).status() == 200
  }
}

test "each commute resumes the part that ended the last, for each listener" {
  with_server(() => {
    shows = publish()
    Shows { talk, saga, .. } = shows
    (cara, dan) = (sign_up("cara"), sign_up("dan"))
    drive = add_drive(cara, shows)

    first = cara.get("/playlists/{drive.id}/queue")
    expect first.int_at("items.0.play_seconds") == 600
    expect first.int_at("items.1.play_seconds") == 1800
    expect first.int_at("items.1.seconds_left") == 4000

    for day, expected in [
      "N1, T1 0-1800 in 2400",
      "N2, T1 1800-3600 in 2400",
      "N3, T1 3600-4000, S1 0-1400 in 2400",
      "N4, S1 1400-2520, T2 0-680 in 2400",
    ] {
      if day == 2 {
        kill()
        start([])
        expect cut_at(explain(cara, drive.id, talk.episodes[0])) is none
        part = explain(cara, drive.id, saga.episodes[0])
        expect cut_at(part) == "{drive.id} step 0"
        expect part.int_at("index") == 2 and part.int_at("left_out.size") == 0
      }

      queue = cara.get("/playlists/{drive.id}/queue")
      expect cara.get("/playlists/{drive.id}/queue").body == queue.body
      expect played(cara, drive.id) == expected
      report_stops(cara, queue)
    }

    drive.share(cara)
    expect played(dan, drive.id) == "N1, T1 0-1800 in 2400"
    expect only_reason(explain(dan, drive.id, saga.episodes[0]))
      == "{drive.id} step 0: does_not_fit"
    expect explain(dan, drive.id, talk.episodes[0]).json_at("cut_at")
      == explain(dan, drive.id, saga.episodes[0]).json_at("left_out.0.at")
  })
}

test "a cap ends with a part that's long enough, and otherwise goes on" {
  with_server(() => {
    Shows { news, talk, quick, .. } = publish()
    dan = sign_up("dan")
    fresh = add_playlist(dan, "Fresh", [news.source()], [`{"cap":{"episodes":1}}`])
    errand = add_playlist(dan, "Errand", [playlist_source(fresh), talk.source(), quick.source()])
    enough = "?seconds=900&min_part_seconds=300"
    expect played(dan, errand, enough) == "N1, T1 0-300 in 900"
    expect only_reason(explain(dan, errand, quick.episodes[0], enough))
      == "{errand} request: does_not_fit"
    expect explain(dan, errand, talk.episodes[0], enough).json_at("cut_at")
      == explain(dan, errand, quick.episodes[0], enough).json_at("left_out.0.at")

    just_one = "{enough}&episodes=1"
    expect played(dan, errand, just_one) == "N1 in 600"
    expect only_reason(explain(dan, errand, talk.episodes[0], just_one))
      == "{errand} request: episode_limit"

    expect played(dan, errand, "?seconds=899&min_part_seconds=300") == "N1, Q1 in 800"
    expect played(dan, errand, "?seconds=900") == "N1, Q1 in 800"
  })
}

test "a source's part never grows, and a later cap counts it, shortens it or passes it over" {
  with_server(() => {
    Shows { quick, saga, .. } = publish()
    dan = sign_up("dan")
    sample = add_playlist(dan, "Sample", [saga.source()], [cutting_cap(1000, 1)])
    walk = add_playlist(dan, "Walk", [playlist_source(sample), quick.source()])
    for (query, expected) in [
      ("", "S1 0-1000, Q1, Q2 in 1400"),
      ("?seconds=5000&min_part_seconds=60", "S1 0-1000, Q1, Q2 in 1400"),
      ("?seconds=5000&min_part_seconds=2000", "S1 0-1000, Q1, Q2 in 1400"),
      ("?seconds=1100&min_part_seconds=60", "S1 0-1000, Q1 0-100 in 1100"),
      ("?seconds=700&min_part_seconds=60", "S1 0-700 in 700"),
      ("?seconds=700", "Q1, Q2 in 400"),
    ] {
      expect played(dan, walk, query) == expected
    }

    for (query, expected) in [
      ("", "{sample} step 0"),
      ("?seconds=5000&min_part_seconds=60", "{sample} step 0"),
      ("?seconds=1000&min_part_seconds=60", "{sample} step 0"),
      ("?seconds=700&min_part_seconds=60", "{walk} request"),
    ] {
      expect cut_at(explain(dan, walk, saga.episodes[0], query)) == expected
    }

    short = keep_if("seconds_left", "at_most", "1500")
    expect played(dan, add_playlist(dan, "Short", [playlist_source(walk)], [short]))
      == "Q1, Q2 in 400"
  })
}

test "the first copy of an episode is kept, and a part holds back its serial in every source" {
  with_server(() => {
    Shows { news, saga, .. } = publish()
    dan = sign_up("dan")
    sample = playlist_source(add_playlist(dan, "Sample", [saga.source()], [cutting_cap(1000, 1)]))
    part_first = add_playlist(dan, "Part first", [sample, saga.source()])
    expect played(dan, part_first) == "S1 0-1000 in 1000"
    for later in saga.episodes[1..] {
      held = explain(dan, part_first, later)
      expect only_reason(held) == "{part_first} sources: waits_for_earlier_episode"
      expect held.text_at("left_out.0.waits_for") == saga.episodes[0]
    }

    whole_first = add_playlist(dan, "Whole first", [saga.source(), sample])
    expect played(dan, whole_first) == "S1, S2, S3 in 3720"
    expect cut_at(explain(dan, whole_first, saga.episodes[0])) is none

    // The second source spends three turns on S1, S2 and S3 before it gets to O1.
    both = add_playlist(dan, "Both", [saga.source(), add_series(dan, "O", [100]).source()])
    sources = [sample, playlist_source(both), news.source()]
    turns = add_playlist(dan, "Turns", sources, mix: "take_turns")
    expect played(dan, turns) == "S1 0-1000, N1, N2, N3, O1, N4 in 3500"
  })
}

test "of two equal parts, the one that the mix reaches first says where it was cut" {
  with_server(() => {
    Shows { talk, quick, .. } = publish()
    dan = sign_up("dan")
    late = add_playlist(dan, "Late", [quick.source(), talk.source()], [cutting_cap(900, 1)])
    early = add_playlist(dan, "Early", [talk.source()], [cutting_cap(500, 1)])
    for (mix, first) in [("in_order", late), ("take_turns", early)] {
      id = add_playlist(dan, "Both", [playlist_source(late), playlist_source(early)], mix: mix)
      expect cut_at(explain(dan, id, talk.episodes[0])) == "{first} step 0"
    }
  })
}

test "a sort leaves a cut with its own episode" {
  with_server(() => {
    Shows { quick, saga, .. } = publish()
    dan = sign_up("dan")
    steps = [cutting_cap(2920, 1), `{"sort":{"by":"length_seconds"}}`]
    id = add_playlist(dan, "Sorted", [saga.source(), quick.source()], steps, "take_turns")
    expect played(dan, id) == "Q1, S1, S2 0-200 in 2920"
    expect cut_at(explain(dan, id, saga.episodes[1])) == "{id} step 0"
  })
}

test "a part is cut at the listener's speed, and its minimum is playing time" {
  with_server(() => {
    Shows { talk, .. } = publish()
    dan = sign_up("dan")
    _ = dan.put("/me/progress/{talk.episodes[0]}", `{"position_seconds":100}`)
    _ = dan.put("/me/speed", `{"speed":1.5}`)
    id = add_playlist(dan, "Talk", [talk.source()])
    expect played(dan, id, "?seconds=1001&min_part_seconds=1") == "T1 100-1601 in 1001"
    fast = dan.get("/playlists/{id}/queue?seconds=1001&min_part_seconds=1")
    expect fast.int_at("items.0.play_seconds") == 1001
    expect fast.int_at("items.0.seconds_left") == 2600

    _ = dan.put("/me/following/{talk.show}", `{"speed":0.25}`)
    expect played(dan, id, "?seconds=1003&min_part_seconds=1000") == "T1 100-350 in 1000"
    expect played(dan, id, "?seconds=1003&min_part_seconds=1001") == " in 0"
    expect played(dan, id, "?seconds=3&min_part_seconds=1") == " in 0"

    // J1 would fit in the three seconds that the part leaves over.
    more = add_playlist(dan, "More", [talk.source(), add_series(dan, "J", [1]).source()])
    expect played(dan, more, "?seconds=1003&min_part_seconds=1") == "T1 100-350 in 1000"
  })
}

fn expect_bad_minimum(reply: Reply) {
  expect reply.status() == 400
  expect reply.text_at("message").contains("min_part_seconds")
}

test "a minimum that's bad, or has no seconds beside it, is refused by name" {
  with_server(() => {
    dan = sign_up("dan")
    saga = add_series(dan, "S", [2520, 300, 900], serial: true)
    sample = "/playlists/{add_playlist(dan, "Sample", [saga.source()], [cutting_cap(1000, 1)])}"
    for cap in [
      `{"cap":{"min_part_seconds":60}}`,
      `{"cap":{"episodes":2,"min_part_seconds":60}}`,
      `{"cap":{"seconds":null,"min_part_seconds":60}}`,
      `{"cap":{"seconds":600,"min_part_seconds":0}}`,
      `{"cap":{"seconds":600,"min_part_seconds":1.5}}`,
      `{"cap":{"seconds":600,"min_part_seconds":"60"}}`,
      `{"cap":{"seconds":600,"min_part_seconds":1000000001}}`,
    ] {
      recipe = recipe_json("Bad", [saga.source()], [cap])
      expect_bad_minimum(dan.post("/playlists", recipe))
      expect_bad_minimum(dan.put(sample, recipe))
    }

    expect dan.get("/playlists").int_at("items.size") == 1
    expect dan.get(sample).json_at("steps") == "[{cutting_cap(1000, 1)}]"

    for path in ["{sample}/queue", "{sample}/explain/{saga.episodes[0]}"] {
      for query in [
        "min_part_seconds=60",
        "seconds=600&min_part_seconds=",
        "seconds=600&min_part_seconds=1.5",
        "seconds=600&min_part_seconds=0",
        "seconds=600&min_part_seconds=1000000001",
      ] {
        expect_bad_minimum(dan.get("{path}?{query}"))
      }

      expect dan.get("{path}?seconds=0&min_part_seconds=1000000000").status() == 200
    }
  })
}
