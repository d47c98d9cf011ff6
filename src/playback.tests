import tasks
import server/scenarios { day, wait }
import ./scenes {
  add_episode, add_playlist, add_series, add_show, describe, episode_json, finish, played,
  show_source, sign_up, with_server,
}

with scenarios

test "a cap passes over what doesn't fit, along with the rest of its serial" {
  with_server(() => {
    ann = sign_up("ann")
    saga = add_series(ann, "S", [300, 900, 60], serial: true)
    talk = add_series(ann, "T", [900, 200, 100, 1])
    id = add_playlist(ann, "Ten", [saga.source(), talk.source()], [`{"cap":{"seconds":600}}`])
    expect played(ann, id) == "S1, T2, T3 in 600"

    // A request can tighten the budget, but not loosen it.
    tighter = ann.get("/playlists/{id}/queue?seconds=450")
    expect describe(tighter) == "S1, T3 in 400" and tighter.int_at("budget_seconds") == 450
    expect ann.get("/playlists/{id}/queue?seconds=9000").int_at("budget_seconds") == 600
    expect played(ann, id, "?episodes=1") == "S1 in 300"
    expect played(ann, id, "?seconds=0") == " in 0"
    expect ann.get("/playlists/{id}/queue?seconds=").status() == 400
  })
}

test "the time left counts progress and speed, rounded up for each episode" {
  with_server(() => {
    ann = sign_up("ann")
    (a, b) = (add_series(ann, "A", [600, 1000]), add_series(ann, "B", [100]))
    id = add_playlist(ann, "All", [a.source(), b.source()])
    _ = finish(ann, a.episodes[0])
    _ = ann.put("/me/progress/{a.episodes[1]}", `{"position_seconds":399}`)
    _ = ann.put("/me/speed", `{"speed":1.5}`)
    _ = ann.put("/me/following/{b.show}", `{"speed":0.5}`)

    queue = ann.get("/playlists/{id}/queue")
    expect describe(queue) == "A2 399-1000, B1 in 601"
    expect queue.int_at("items.0.seconds_left") == 401
    expect played(ann, id, "?seconds=400") == "B1 in 200"
  })
}

test "an episode waits for its release, and holds its serial back till then" {
  with_server(() => {
    ann = sign_up("ann")
    show = add_show(ann, "Saga", serial: true)
    _ = add_episode(ann, show, "One", 1, 60, "2027-03-02T00:00:00Z")
    _ = add_episode(ann, show, "Two", 2, 60)
    id = add_playlist(ann, "Saga", [show_source(show)])
    expect played(ann, id) == " in 0"
    wait(day)
    expect played(ann, id) == "One, Two in 120"
  })
}

test "a queue follows the publisher's edits" {
  with_server(() => {
    ann = sign_up("ann")
    (b, a) = (add_series(ann, "B", [60]), add_series(ann, "A", [60, 60, 60], serial: true))
    for show in [b.show, a.show] { _ = ann.put("/me/following/{show}", `{}`) }
    id = add_playlist(ann, "All", [`"following"`, b.source()])
    _ = ann.put("/me/progress/{a.episodes[0]}", `{"position_seconds":60}`)
    _ = ann.put("/me/progress/{a.episodes[1]}", `{"position_seconds":50}`)
    expect played(ann, id) == "A2 50-60, A3, B1 in 130"

    // One that was heard gets longer, and one that was started is cut short of the position.
    _ = ann.put("/episodes/{a.episodes[0]}", episode_json("A1", 1, 90))
    _ = ann.put("/episodes/{a.episodes[1]}", episode_json("A2", 2, 40))
    _ = ann.delete("/shows/{b.show}")
    queue = ann.get("/playlists/{id}/queue")
    expect describe(queue) == "A3 in 60" and queue.json_at("unavailable.0") == b.source()
  })
}

test "what holds a serial back changes as its publisher edits it" {
  with_server(() => {
    (pat, ann) = (sign_up("pat"), sign_up("ann"))
    saga = add_series(pat, "S", [900, 60, 60])
    id = add_playlist(ann, "Ten", [saga.source()], [`{"cap":{"seconds":600}}`])
    expect played(ann, id) == "S2, S3 in 120"
    _ = pat.put("/shows/{saga.show}", `{"title":"S","serial":true}`)
    expect played(ann, id) == " in 0"
    _ = pat.put("/episodes/{saga.episodes[2]}", episode_json("S3", 0, 60))
    expect played(ann, id) == "S3 in 60"
    _ = pat.delete("/episodes/{saga.episodes[0]}")
    expect played(ann, id) == "S3, S2 in 120"
  })
}

test "a queue that's asked for during a renumbering and a report sees each whole or not at all" {
  with_server(() => {
    (pat, ann) = (sign_up("pat"), sign_up("ann"))
    saga = add_series(pat, "S", [100, 200, 400], serial: true)
    id = add_playlist(ann, "Ten", [saga.source()], [`{"cap":{"seconds":600}}`])
    replies = simulate(only: [], () => tasks.map_index(4, at => match at {
      0 => pat.put("/episodes/{saga.episodes[0]}", episode_json("S1", 9, 100))
      1 => finish(ann, saga.episodes[1])
      else => ann.get("/playlists/{id}/queue")
    }))

    expect replies.all(reply => reply.status() == 200)
    possible = ["S1, S2 in 300", "S2, S3 in 600", "S1, S3 in 500", "S3, S1 in 500"]
    for reply in replies[2..] { expect possible.has(describe(reply)) }
    expect played(ann, id) == "S3, S1 in 500"
  })
}
