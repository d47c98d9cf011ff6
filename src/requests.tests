// Tests that a request is refused if it says anything that the server doesn't understand, since
// acting on the rest of it could do what the sender didn't mean.
import json
import server/scenarios
import ./scenes { add_playlist, add_series, episode_json, recipe_json, sign_up, with_server }

with scenarios

test "no PUT or POST saves anything if its body has an unknown name" (value: json.Sample) {
  with_server(() => {
    ann = sign_up("ann")
    saga = add_series(ann, "S", [600])
    (show, episode) = (saga.show, saga.episodes[0])
    playlist = add_playlist(ann, "Saga", [saga.source()])
    recipe = recipe_json("New", [saga.source()])
    for (method, path, good, saved_at) in [
      ("POST", "/shows", `{"title":"New","serial":true}`, "/shows"),
      ("PUT", "/shows/{show}", `{"title":"New","serial":true}`, "/shows"),
      ("POST", "/shows/{show}/episodes", episode_json("New", 2, 60), "/shows/{show}/episodes"),
      ("PUT", "/episodes/{episode}", episode_json("New", 1, 60), "/shows/{show}/episodes"),
      ("PUT", "/me/speed", `{"speed":2}`, "/me/speed"),
      ("PUT", "/me/following/{show}", `{}`, "/me/following"),
      ("PUT", "/me/progress/{episode}", `{}`, "/me/progress"),
      ("PUT", "/me/fields/{show}", `{"fields":{"rating":5}}`, "/me/fields"),
      ("POST", "/playlists", recipe, "/playlists"),
      ("PUT", "/playlists/{playlist}", recipe, "/playlists"),
      ("PUT", "/playlists/{playlist}/sharing", `{}`, "/playlists"),
    ] {
      before = ann.get(saved_at).body
      rest = if good == `{}` { "\}" } else { ",{good[1..]}" }
      refused = ann.call(method, path, "\{\"surplus\":{json.encode(value.tree())}{rest}")
      expect refused.status() == 400 and refused.text_at("message").contains("surplus")
      expect ann.get(saved_at).body == before

      // Without that name, it's saved.
      expect ann.call(method, path, good).status() < 300 and ann.get(saved_at).body != before
    }
  })
}

test "a playlist is shared only by an empty body or an empty object" (
  value: json.Sample,
  text: Text,
) {
  with_server(() => {
    ann = sign_up("ann")
    for body in [json.encode(value.tree()), text, "", " ", `{ }`, `{}{}`, "null", "shared=false"] {
      path = "/playlists/{add_playlist(ann, "Private", [`"following"`])}"
      is_blank = body == "" or body.bytes.filter(byte => not " \t\r\n".has(byte)) == `{}`.bytes
      expect ann.put("{path}/sharing", body).status() == if is_blank { 204 } else { 400 }
      expect ann.get(path).json_at("shared") == "{is_blank}"
    }
  })
}

const options: List<(Text, Text)> = [
  ("seconds", "2400"),
  ("episodes", "2"),
  ("min_part_seconds", "300"),
  ("first", "EPISODE"),
]

// The ways in which a listener might get an option's name wrong.
fn misspellings(name: Str, at: Size) -> List<Text> {
  (head, tail) = (name[..at % name.size], name[at % name.size..])
  [head, head + tail[1..], head + tail.upper_ascii(), "{head} {tail}", "{name}[]", "?{name}"]
}

test "no queue or explanation is sent for a query with an unknown name, wherever that stands" (
  name: Text,
  value: Text?,
  is_sent: [Bool; 4],
  at: u8,
) {
  with_server(() => {
    ann = sign_up("ann")
    saga = add_series(ann, "S", [600])
    (id, episode) = (add_playlist(ann, "Saga", [saga.source()]), saga.episodes[0])
    var known = List<Text>(), names: List<Text> = [name]
    for index, (option, good) in options {
      if is_sent[index] { known.push("{option}={good.replace("EPISODE", episode)}") }
      names.append(misspellings(option, at))
    }

    for unknown in names.filter(it => not options.any(((option, _)) => option == it)) {
      pair = unknown.percent_encode() + (value.map(it => "={it.percent_encode()}") else "")
      if pair.is_empty() { continue }  // Then there's no option at all.

      var pairs = copy known
      pairs.insert(at % (known.size + 1), pair)
      for route in ["queue", "explain/{episode}"] {
        refused = ann.get("/playlists/{id}/{route}?{pairs.join("&")}")
        expect refused.status() == 400 and refused.text_at("message").starts_with(unknown)
      }
    }
  })
}
