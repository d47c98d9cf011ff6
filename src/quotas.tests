// Tries the limits on a request and on a queue from both sides. state.tests has those on rows.
import error
import tasks
import server/private_rows { Private }
import server/scenarios { set_disk_fault }
import ./catalog { Episode, EpisodeDetails, Show }
import ./filters { Condition, Filter }
import ./nesting
import ./playback
import ./queue { Limits }
import ./recipe { Mix, Playlist, Recipe, Source, Step }
import ./scenes {
  add_episode, add_playlist, add_show, explain, only_reason, recipe_json, show_source, sign_up,
  with_server,
}
import ./state { State }
import ./worlds { ann }

test "a playlist has at most 100 sources, 20 steps, and 20 conditions in a list" with scenarios {
  with_server(() => {
    bo = sign_up("bo")
    for (extra, status) in [(0, 201), (1, 400)] {
      conditions = List<Text>.filled(20 + extra, `{"field":"serial","op":"equals","value":true}`)
      filter = `{"filter":{"any_of":[ALL]}}`.replace("ALL", conditions.join(","))
      for recipe in [
        recipe_json("Wide", List<Text>.filled(100 + extra, `"following"`)),
        recipe_json("Long", [`"following"`], List<Text>.filled(20 + extra, `"rotate_shows"`)),
        recipe_json("Picky", [`"following"`], [filter]),
      ] {
        expect bo.post("/playlists", recipe).status() == status
      }
    }
  })
}

test "a subject has at most 20 fields of 200 bytes, and a body 64 KiB" with scenarios {
  with_server(() => {
    bo = sign_up("bo")
    path = "/me/fields/{add_show(bo, "Saga")}"
    for (extra, status, body_status) in [(0, 200, 200), (1, 400, 413)] {
      many = List.filled_by(20 + extra, at => "\"f{at}\":1").join(",")
      long = "\"note\":\"{"é".repeat(100)}{"a".repeat(extra)}\""
      for fields in [many, long] {
        expect bo.put(path, `{"fields":{ALL}}`.replace("ALL", fields)).status() == status
      }

      expect bo.put(path, `{"fields":{}}`.pad_end(65_536 + extra)).status() == body_status
    }
  })
}

test "a member has at most 16 requests open, which doesn't hold up another" with scenarios {
  with_server(() => {
    callers = List.filled(17, sign_up("ann")) + [sign_up("bo")]
    set_disk_fault(:slow(2s))
    statuses = tasks.map_index(18, at => callers[at].put("/me/speed", `{"speed":2}`).status())
    expect statuses[..17].sorted() == List.filled(16, 200) + [429] and statuses[17] == 200
  })
}

fn store_serial(edit state: State, show: Str, count: Int) -> Source {
  state.shows.put(show, Show { publisher: "pat", title: show, category: "", is_serial: true })
  for number in 0..count {
    details = EpisodeDetails {
      number,
      title: "Chapter",
      length_seconds: 60,
      published_at: Moment.epoch(),
      audio_url: "https://a.example",
    }

    state.episodes.put("{show}-{number}", Episode { show, details })
  }

  :show(show)
}

fn expect_commute(
  edit state: State,
  sources: [Source],
  steps: [Step] = [],
  pick: Text? = none,
  mix: Mix = :in_order,
) {
  recipe = Recipe { name: "Large", sources: copy sources, mix, steps: copy steps }
  state.playlists.put("large", Private("ann", Playlist { recipe }))
  reply =
    playback.queue_reply(state, ann(), "large", Limits { seconds: 2400 }, Moment.epoch(), pick)
  expect reply.items.size == 40
  expect pick is none or reply.items[0].episode.value.id == pick
}

test "a queue draws on at most 200,000 episodes, besides a pick's show" {
  set_time_limit(120s)
  var state = State {}
  shows = List.filled_by(20, at => store_serial(edit state, "{at}", 10_000))
  extra = store_serial(edit state, "extra", 1)
  expect_commute(edit state, shows + [shows[0]])
  expect_commute(edit state, shows, pick: "extra-0")
  expect expect_commute(edit state, shows + [extra]) fails error.Error { status: 422, .. }
  expect expect_commute(edit state, shows + [extra], pick: "extra-0") fails error.Error {
    status: 422,
    ..,
  }
}

test "a queue's sources, steps and conditions are handed at most ten million episodes" {
  set_time_limit(120s)
  var state = State {}
  (show, extra) = (store_serial(edit state, "saga", 10_000), store_serial(edit state, "extra", 1))
  serial = Condition { field: :built_in(:serial), op: :equals, value: :flag(true) }
  filter = Filter { all_of: List.filled(20, serial), any_of: List.filled(20, serial) }
  standalone = Condition { ..serial, value: :flag(false) }
  steps = List.filled(20, Step.filter(Filter { ..filter, none_of: List.filled(5, standalone) }))

  // 80 sources, 20 steps and 900 conditions are each handed all 10,000 episodes. Finding what a mix
  // sets aside isn't counted.
  expect_commute(edit state, List.filled(80, show), steps, mix: each(Mix.all))
  expect expect_commute(edit state, List.filled(80, show) + [extra], steps) fails error.Error {
    status: 422,
    ..,
  }
}

// A save can meet 10,000 such sources while other writers wait, so it mustn't copy each one.
test "finding that a source is private takes less memory than its recipe" {
  condition = Condition { field: :own("note"), op: :equals, value: :text("a".repeat(10)) }
  conditions = List.filled(20, condition)
  filter = Filter { all_of: conditions, any_of: conditions, none_of: conditions }
  large = Recipe {
    name: "Large",
    sources: [:following],
    steps: List.filled(20, Step.filter(filter)),
  }

  var state = State {}
  state.playlists.put("large", Private("bo", Playlist { recipe: large }))

  own = Recipe { name: "Own", sources: [:playlist("large")] }
  found = tasks.isolated(limits: tasks.Limits { memory: 32_768 }, () => {
    nesting.source_playlists(state.playlists, ann(), "own", own)
  })

  expect found.is_empty()
}

test "a queue has 1,000 episodes, unless the request asks for 1 to 10,000" with scenarios {
  set_time_limit(120s)
  with_server(() => {
    (pat, hal) = (sign_up("pat"), sign_up("hal"))
    show = add_show(pat, "M")
    episodes = List.filled_by(1_001, at => add_episode(pat, show, "M{at + 1}", at + 1, 1))
    id = add_playlist(hal, "Many", [show_source(show)])
    queue = "/playlists/{id}/queue"
    expect hal.get(queue).int_at("items.size") == 1_000
    expect only_reason(explain(hal, id, episodes[1_000])) == "{id} request: episode_limit"
    for count in [1_001, 10_000] {
      expect hal.get("{queue}?episodes={count}").int_at("items.size") == 1_001
    }

    for count in [0, 10_001] { expect hal.get("{queue}?episodes={count}").status() == 400 }
  })
}
