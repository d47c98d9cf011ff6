import server/scenarios { Reply, TestClient }
import ./scenes {
  add_episode, add_playlist, add_series, finish, playlist_source, sign_up, with_server,
}

with scenarios

const short_only = `{"filter":{"all_of":[{"field":"length_seconds","op":"below","value":1000}]}}`

fn explain(listener: TestClient, playlist: Str, episode: Str, query: Str = "") -> Reply {
  listener.get("/playlists/{playlist}/explain/{episode}{query}")
}

// Returns the only reason, as in "step 1: does_not_fit".
fn summary(reply: Reply) -> Text {
  expect reply.int_at("left_out.size") == 1 and reply.json_at("in_queue") == "false"
  stage = reply.text_at("left_out.0.at.stage")
  index = if stage == "step" { " {reply.int_at("left_out.0.at.step_index")}" } else { "" }
  "{stage}{index}: {reply.text_at("left_out.0.reason")}"
}

test "each way of being left out names its step" {
  with_server(() => {
    ann = sign_up("ann")
    talk = add_series(ann, "T", [60, 2000, 900, 60, 60, 60, 60, 60])
    other = add_series(ann, "O", [60])
    coming = add_episode(ann, talk.show, "Soon", 99, 60, "9999-01-01T00:00:00Z")
    _ = finish(ann, talk.episodes[0])
    steps = [short_only, `{"cap":{"seconds":600,"per_show":4}}`, `{"cap":{"episodes":3}}`]
    id = add_playlist(ann, "Talk", [talk.source()], steps.map(step => step))

    for (episode, expected) in [
      (other.episodes[0], "sources: not_in_sources"),
      (coming, "sources: not_released"),
      (talk.episodes[0], "sources: heard"),
      (talk.episodes[1], "step 0: filtered_out"),
      (talk.episodes[2], "step 1: does_not_fit"),
      (talk.episodes[5], "request: does_not_fit"),
      (talk.episodes[6], "step 2: episode_limit"),
      (talk.episodes[7], "step 1: show_limit"),
    ] {
      expect summary(explain(ann, id, episode, "?seconds=120")) == expected
    }

    queued = explain(ann, id, talk.episodes[4])
    expect queued.int_at("index") == 1 and queued.int_at("left_out.size") == 0
    expect explain(ann, id, "nothing").status() == 404
  })
}

test "a serial's episode names the one that holds it back" {
  with_server(() => {
    ann = sign_up("ann")
    saga = add_series(ann, "S", [60, 2000, 60, 60], serial: true)
    reply =
      explain(ann, add_playlist(ann, "Short", [saga.source()], [short_only]), saga.episodes[3])
    expect summary(reply) == "step 0: waits_for_earlier_episode"
    expect reply.text_at("left_out.0.waits_for") == saga.episodes[1]
  })
}

test "a step in another playlist is to blame only if the episode never got further" {
  with_server(() => {
    ann = sign_up("ann")
    talk = add_series(ann, "T", [2000])
    no_time = `{"cap":{"seconds":1}}`
    short = add_playlist(ann, "Short", [talk.source()], [short_only])
    brief = add_playlist(ann, "Brief", [talk.source()], [no_time])
    both = add_playlist(ann, "Both", [short, brief, short].map(id => playlist_source(id)))
    reply = explain(ann, both, talk.episodes[0])
    expect reply.int_at("left_out.size") == 2
    expect reply.text_at("left_out.0.at.playlist") == short
      and reply.text_at("left_out.1.at.playlist") == brief

    direct = add_playlist(ann, "Direct", [playlist_source(short), talk.source()], [no_time])
    blamed = explain(ann, direct, talk.episodes[0])
    expect summary(blamed) == "step 0: does_not_fit"
      and blamed.text_at("left_out.0.at.playlist") == direct
  })
}
