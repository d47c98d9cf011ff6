import json
import tasks
import server/scenarios { checkpoint, kill, start, wait }
import ./scenes {
  add_episode, add_playlist, add_series, add_show, episode_json, finish, finish_later, played,
  sign_up, with_server,
}

with scenarios

test "each listener has their own progress, which they can forget" {
  with_server(() => {
    (ann, bo) = (sign_up("ann"), sign_up("bo"))
    path = "/me/progress/{add_episode(ann, add_show(ann, "Saga"), "One", 1, 600)}"
    expect bo.put(path, `{"position_seconds":599}`).json_at("finished") == "false"
    expect bo.get("/me/progress").int_at("items.0.position_seconds") == 599
    expect ann.get(path).status() == 404 and ann.get("/me/progress").int_at("items.size") == 0

    expect bo.put(path, `{"position_seconds":600}`).json_at("finished") == "true"
    expect bo.put(path, `{"position_seconds":601}`).text_at("error") == "past_the_end"
    expect bo.put("/me/progress/nothing", `{"finished":true}`).status() == 404
    expect bo.delete(path).status() == 204 and bo.get(path).status() == 404
  })
}

test "whatever fails, progress that was acknowledged is kept" {
  with_server(() => {
    ann = sign_up("ann")
    show = add_show(ann, "Saga")
    episodes = List.filled_by(3, number => add_episode(ann, show, "Chapter", number, 600))
    replies = simulate(() => tasks.map_index(3, at => finish(ann, episodes[at])))
    for at, reply in replies {
      if reply.end is :status(200) {
        expect ann.get("/me/progress/{episodes[at]}").json_at("finished") == "true"
      }
    }
  })
}

test "the latest report replaces the one before, even if it's further back" {
  with_server(() => {
    ann = sign_up("ann")
    saga = add_series(ann, "S", [600, 600], serial: true)
    id = add_playlist(ann, "Saga", [saga.source()])
    for (report, expected) in [
      (`{"finished":true}`, "S2 in 600"),
      (`{"position_seconds":500}`, "S1 500-600, S2 in 700"),
      (`{"position_seconds":100}`, "S1 100-600, S2 in 1100"),
      (`{}`, "S1, S2 in 1200"),
    ] {
      expect ann.put("/me/progress/{saga.episodes[0]}", report).status() == 200
      expect played(ann, id) == expected
    }
  })
}

test "an episode that has been trimmed can be finished past its new end" {
  with_server(() => {
    (pat, gus) = (sign_up("pat"), sign_up("gus"))
    d = add_series(pat, "D", [600, 600], serial: true)
    (id, path) = (add_playlist(gus, "Drama", [d.source()]), "/me/progress/{d.episodes[0]}")
    expect pat.put("/episodes/{d.episodes[0]}", episode_json("D1", 1, 590)).status() == 200
    for report in [
      `{"position_seconds":600}`,
      `{"position_seconds":600,"finished":false}`,
      `{"position_seconds":1000001,"finished":true}`,
    ] {
      expect gus.put(path, report).status() == 400 and played(gus, id) == "D1, D2 in 1190"
    }

    saved = gus.put(path, `{"position_seconds":600,"finished":true}`)
    expect saved.status() == 200
    expect saved.int_at("position_seconds") == 590 and saved.json_at("finished") == "true"
    expect played(gus, id) == "D2 in 600"
  })
}

test "the log doesn't say what a listener has heard, rated or followed" {
  with_server(() => {
    (pat, ann) = (sign_up("pat"), sign_up("ann"))
    saga = add_series(pat, "S", [600])
    episode = saga.episodes[0]
    wait(10s)
    since = checkpoint()
    expect finish(ann, episode).status() == 200
    expect ann.put("/me/fields/{episode}", `{"fields":{"rating":5}}`).status() == 200
    expect ann.put("/me/following/{saga.show}", `{}`).status() == 200
    wait(10s)
    expect since.places_reached(episode).is_empty() and since.places_reached(saga.show).is_empty()

    // A publisher's change is logged, so this test would have seen an id.
    expect pat.delete("/episodes/{episode}").status() == 204
    wait(10s)
    expect since.places_reached(episode) == [:log]
  })
}

test "a position finishes an episode only if it's the end as that now stands" {
  with_server(() => {
    (pat, hal) = (sign_up("pat"), sign_up("hal"))
    e = add_series(pat, "E", [600; 3])
    id = add_playlist(hal, "All", [e.source()])
    paths = e.episodes.map(episode => "/me/progress/{episode}")
    reports = [
      `{"position_seconds":600}`,
      `{"position_seconds":600,"finished":true}`,
      `{"position_seconds":500}`,
    ]

    for at, report in reports { expect hal.put(paths[at], report).status() == 200 }
    for at, seconds in [900, 900, 500] {
      resized = episode_json("E{at + 1}", at + 1, seconds)
      expect pat.put("/episodes/{e.episodes[at]}", resized).status() == 200
    }

    expect played(hal, id) == " in 0"
    expect hal.put(paths[0], reports[0]).json_at("finished") == "false"
    expect hal.put(paths[1], reports[1]).json_at("finished") == "true"
    expect pat.put("/episodes/{e.episodes[2]}", episode_json("E3", 3, 600)).status() == 200
    expect played(hal, id) == "E1 600-900, E3 500-600 in 400"
  })
}

test "a finish that's sent again changes nothing, until a report has undone it" {
  with_server(() => {
    (pat, gus) = (sign_up("pat"), sign_up("gus"))
    (a, c) = (add_series(pat, "A", [1800; 10]), add_series(pat, "C", [1800; 10]))
    id = add_playlist(gus, "Mix", [a.source(), c.source()], mix: "take_turns")
    first_reply = finish(gus, a.episodes[0]).body
    finish_later(gus, c.episodes[0])
    expect played(gus, id, "?episodes=2") == "A2, C2 in 3600"

    kill()
    start([])
    path = "/me/progress/{a.episodes[0]}"
    for report in [`{"finished":true}`, `{"position_seconds":1800}`] {
      wait(1s)
      again = gus.put(path, report)
      expect played(gus, id, "?episodes=2") == "A2, C2 in 3600"
      expect again.status() == 200 and again.body == first_reply
    }

    expect gus.put(path, `{"position_seconds":300}`).status() == 200
    expect played(gus, id, "?episodes=2") == "A1 300-1800, C2 in 3300"
    finish_later(gus, a.episodes[0])
    expect played(gus, id, "?episodes=2") == "C2, A2 in 3600"
  })
}

test "finishes of one episode that arrive together all get the one that was saved" {
  with_server(() => {
    gus = sign_up("gus")
    path = "/me/progress/{add_series(gus, "A", [1800]).episodes[0]}"
    replies = simulate(only: [], () => tasks.map_index(3, at => {
      gus.put(path, json.object().put("position_seconds", at).put("finished", true).finish())
    }))

    saved = gus.get(path).body
    expect replies.all(reply => reply.status() == 200 and reply.body == saved)
  })
}
