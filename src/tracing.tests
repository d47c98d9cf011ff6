import server/scenarios
import ./scenes {
  add_episode, add_playlist, add_series, explain, finish, keep_if, only_reason, playlist_source,
  sign_up, with_server,
}

with scenarios

test "each way of being left out names its step" {
  with_server(() => {
    ann = sign_up("ann")
    talk = add_series(ann, "T", [60, 2000, 900, 60, 60, 60, 60, 60])
    other = add_series(ann, "O", [60])
    coming = add_episode(ann, talk.show, "Soon", 99, 60, "9999-01-01T00:00:00Z")
    _ = finish(ann, talk.episodes[0])
    caps: List<Text> = [`{"cap":{"seconds":600,"per_show":4}}`, `{"cap":{"episodes":3}}`]
    id = add_playlist(
      ann,
      "Talk",
      [talk.source()],
      [keep_if("length_seconds", "below", "1000")] + caps,
    )

    for (episode, expected) in [
      (other.episodes[0], "sources: not_in_sources"),
      (coming, "sources: not_released"),
      (talk.episodes[0], "sources: heard"),
      (talk.episodes[1], "step 0: filtered_out"),
      (talk.episodes[2], "step 1: does_not_fit"),
      (talk.episodes[5], "request: does_not_fit"),
      (talk.episodes[6], "step 2: episode_limit"),
      (talk.episodes[7], "step 1: show_limit"),
    ] {
      expect only_reason(explain(ann, id, episode, "?seconds=120")) == "{id} {expected}"
    }

    queued = explain(ann, id, talk.episodes[4])
    expect queued.int_at("index") == 1 and queued.int_at("left_out.size") == 0
    expect explain(ann, id, "nothing").status() == 404
  })
}

test "a serial's episode names the one that holds it back" {
  with_server(() => {
    ann = sign_up("ann")
    saga = add_series(ann, "S", [60, 2000, 60, 60], serial: true)
    id = add_playlist(ann, "Short", [saga.source()], [keep_if("length_seconds", "below", "1000")])
    reply = explain(ann, id, saga.episodes[3])
    expect only_reason(reply) == "{id} step 0: waits_for_earlier_episode"
    expect reply.text_at("left_out.0.waits_for") == saga.episodes[1]
  })
}

test "a step in another playlist is to blame only if the episode never got further" {
  with_server(() => {
    ann = sign_up("ann")
    talk = add_series(ann, "T", [2000])
    no_time = `{"cap":{"seconds":1}}`
    short =
      add_playlist(ann, "Short", [talk.source()], [keep_if("length_seconds", "below", "1000")])
    brief = add_playlist(ann, "Brief", [talk.source()], [no_time])
    both = add_playlist(ann, "Both", [short, brief, short].map(id => playlist_source(id)))
    reply = explain(ann, both, talk.episodes[0])
    expect reply.int_at("left_out.size") == 2
    expect reply.text_at("left_out.0.at.playlist") == short
      and reply.text_at("left_out.1.at.playlist") == brief

    direct = add_playlist(ann, "Direct", [playlist_source(short), talk.source()], [no_time])
    blamed = explain(ann, direct, talk.episodes[0])
    expect only_reason(blamed) == "{direct} step 0: does_not_fit"
  })
}
