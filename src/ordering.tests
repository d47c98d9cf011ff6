import server/scenarios
import ./scenes { add_playlist, add_series, played, sign_up, with_server }

test "a sort gives a serial its places, but not its order" with scenarios {
  with_server(() => {
    ann = sign_up("ann")
    (saga, talk) =
      (add_series(ann, "S", [60, 60, 60], serial: true), add_series(ann, "T", [60, 60]))
    sources = [talk.source(), saga.source()]
    newest = `{"sort":{"by":"age_seconds"}}`
    expect played(ann, add_playlist(ann, "Newest", sources, [newest]))
      == "S1, T2, S2, T1, S3 in 300"
    one_each = `{"cap":{"per_show":1}}`
    expect played(ann, add_playlist(ann, "Next", sources, [newest, one_each])) == "S1, T2 in 120"
  })
}

test "in either direction, ties keep their order and missing values come last" with scenarios {
  with_server(() => {
    ann = sign_up("ann")
    talk = add_series(ann, "T", [60, 60, 60, 60, 60])
    for (at, rating) in [(1, "2"), (2, `"good"`), (3, "10"), (4, "2")] {
      _ = ann.put("/me/fields/{talk.episodes[at]}", `{"fields":{"rating":N}}`.replace("N", rating))
    }

    (up, down) = (`{"sort":{"by":"my.rating"}}`, `{"sort":{"by":"my.rating","descending":true}}`)
    expect played(ann, add_playlist(ann, "Up", [talk.source()], [up]))
      == "T2, T5, T4, T3, T1 in 300"
    expect played(ann, add_playlist(ann, "Down", [talk.source()], [down]))
      == "T3, T4, T2, T5, T1 in 300"
  })
}
