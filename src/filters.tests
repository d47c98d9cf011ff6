import server/scenarios { TestClient, day, wait }
import ./scenes {
  add_episode, add_playlist, add_series, add_show, condition, filter_step, finish, keep_if, played,
  recipe_json, show_source, sign_up, with_server,
}

with scenarios

fn kept(listener: TestClient, sources: [Text], list: Str, conditions: [Text]) -> Text {
  played(listener, add_playlist(listener, "Some", sources, [filter_step(list, conditions)]))
}

test "each property can be tested" {
  with_server(() => {
    ann = sign_up("ann")
    (a, b) = (add_series(ann, "Éa", [100, 200, 300]), add_series(ann, "B", [50], serial: true))
    _ = ann.put("/shows/{a.show}", `{"title":"Talk","category":"News","serial":false}`)
    _ = ann.put("/me/progress/{a.episodes[2]}", `{"position_seconds":290}`)
    for (field, op, value, expected) in [
      ("title", "contains", `"éA2"`, "Éa2 in 200"),
      ("title", "contains", `" éa"`, " in 0"),
      ("show_title", "equals", `"b"`, "B1 in 50"),
      ("category", "equals", `"NEWS"`, "Éa1, Éa2, Éa3 290-300 in 310"),
      ("serial", "equals", "true", "B1 in 50"),
      ("started", "equals", "true", "Éa3 290-300 in 10"),
      ("number", "above", "2", "Éa3 290-300 in 10"),
      ("length_seconds", "at_least", "200", "Éa2, Éa3 290-300 in 210"),
      ("length_seconds", "below", "100", "B1 in 50"),
      ("seconds_left", "at_most", "50", "Éa3 290-300, B1 in 60"),
    ] {
      expect kept(ann, [a.source(), b.source()], "all_of", [condition(field, op, value)])
        == expected
    }
  })
}

test "an episode's own field overrides its show's, and a missing one matches nothing" {
  with_server(() => {
    ann = sign_up("ann")
    (a, b) = (add_series(ann, "A", [60, 60, 60]), add_series(ann, "B", [60]))
    _ = ann.put("/me/fields/{a.show}", `{"fields":{"rating":4,"mood":"Calm"}}`)
    _ = ann.put("/me/fields/{a.episodes[1]}", `{"fields":{"rating":1}}`)
    _ = ann.put("/me/fields/{a.episodes[2]}", `{"fields":{"rating":"good","mood":"loud"}}`)
    sources = [a.source(), b.source()]
    (liked, calm) =
      (condition("my.rating", "at_least", "4"), condition("my.mood", "equals", `"calm"`))
    expect kept(ann, sources, "all_of", [liked, calm]) == "A1 in 60"
    expect kept(ann, sources, "any_of", [liked, calm]) == "A1, A2 in 120"
    expect kept(ann, sources, "none_of", [liked, calm]) == "A3, B1 in 120"
  })
}

test "fresh news goes stale" {
  with_server(() => {
    ann = sign_up("ann")
    show = add_show(ann, "News")
    _ = add_episode(ann, show, "Monday", 1, 300, "2027-03-01T06:00:00Z")
    fresh = keep_if("age_seconds", "at_most", "86400")
    id = add_playlist(ann, "Fresh", [show_source(show)], [fresh])
    expect played(ann, id) == "Monday in 300"
    wait(day)
    expect played(ann, id) == " in 0"
  })
}

test "a filter can't skip ahead in a serial" {
  with_server(() => {
    ann = sign_up("ann")
    saga = add_series(ann, "S", [60, 900, 60], serial: true)
    short = [condition("length_seconds", "below", "100")]
    expect kept(ann, [saga.source()], "all_of", short) == "S1 in 60"
    _ = finish(ann, saga.episodes[1])
    expect kept(ann, [saga.source()], "all_of", short) == "S1, S3 in 120"
  })
}

test "a condition that could never match is refused" {
  with_server(() => {
    ann = sign_up("ann")
    for bad in [
      condition("titel", "equals", `"a"`),
      condition("my.", "equals", "1"),
      condition("title", "equals", "1"),
      condition("number", "contains", "1"),
      condition("my.mood", "above", `"calm"`),
      condition("title", "equals", "\"{"a".repeat(201)}\""),
    ] {
      recipe = recipe_json("Bad", [`"following"`], [filter_step("all_of", [bad])])
      expect ann.post("/playlists", recipe).status() == 400
    }
  })
}
