// Tests of the options in a queue's or an explanation's query.
import server/scenarios
import ./scenes { add_playlist, add_series, played, publish, sign_up, with_server }

with scenarios

test "a queue or an explanation with an unknown option is refused, by that option's name" {
  with_server(() => {
    fay = sign_up("fay")
    a = add_series(fay, "A", [1800; 10])
    id = add_playlist(fay, "Open", [a.source()], mix: "take_turns")
    for route in ["queue", "explain/{a.episodes[1]}"] {
      path = "/playlists/{id}/{route}"
      for (query, unknown) in [
        ("second=2400", "second"),
        ("Seconds=2400", "Seconds"),
        ("seconds=2400&min_part=300", "min_part"),
        ("per_show=1", "per_show"),
        ("seconds=2400&frist=", "frist"),
        ("budget=2400&min_part_seconds=300", "budget"),  // That's also a minimum with no seconds.
      ] {
        refused = fay.get("{path}?{query}")
        expect refused.status() == 400 and refused.text_at("message").starts_with("{unknown}: ")
      }

      for query in ["", "seconds=2400&episodes=2&min_part_seconds=300&first={a.episodes[0]}"] {
        expect fay.get("{path}?{query}").status() == 200
      }
    }

    expect fay.get("/playlists?second=2400").status() == 200
  })
}

test "an option's name may be escaped but not repeated, and the first unknown one is named" {
  with_server(() => {
    (news, hal) = (publish().news, sign_up("hal"))
    id = add_playlist(hal, "Open", [news.source()], [`{"cap":{"seconds":null}}`])
    expect played(hal, id, "?%73econds=1200") == "N1, N2 in 1200"
    for route in ["queue", "explain/{news.episodes[0]}"] {
      for (query, field) in [("seconds=600&seconds=1200", "seconds"), ("seconds=x&b=1&a=1", "b")] {
        refused = hal.get("/playlists/{id}/{route}?{query}")
        expect refused.status() == 400 and refused.text_at("field") == field
      }
    }
  })
}

const known_options: List<(Text, Text)> = [
  ("seconds", "2400"),
  ("episodes", "2"),
  ("min_part_seconds", "300"),
  ("first", "EPISODE"),
]

// The ways in which a listener might get an option's name wrong.
fn misspellings(name: Str, at: Size) -> List<Text> {
  (head, tail) = (name[..at % name.size], name[at % name.size..])
  [head, head + tail[1..], head + tail.upper_ascii(), "{head} {tail}", "{name}[]", "?{name}"]
}

test "no queue or explanation is sent for a query with an unknown name, wherever that stands" (
  name: Text,
  value: Text?,
  is_sent: [Bool; 4],
  at: u8,
) {
  with_server(() => {
    ann = sign_up("ann")
    saga = add_series(ann, "S", [600])
    (id, episode) = (add_playlist(ann, "Saga", [saga.source()]), saga.episodes[0])
    var known = List<Text>(), names: List<Text> = [name]
    for index, (option, good) in known_options {
      if is_sent[index] { known.push("{option}={good.replace("EPISODE", episode)}") }
      names.append(misspellings(option, at))
    }

    for unknown in names.filter(it => not known_options.any(((option, _)) => option == it)) {
      pair = unknown.percent_encode() + (value.map(it => "={it.percent_encode()}") else "")
      if pair.is_empty() { continue }  // Then there's no option at all.

      var pairs = copy known
      pairs.insert(at % (known.size + 1), pair)
      for route in ["queue", "explain/{episode}"] {
        refused = ann.get("/playlists/{id}/{route}?{pairs.join("&")}")
        expect refused.status() == 400 and refused.text_at("message").starts_with(unknown)
      }
    }
  })
}
