// Helpers for the tests that run the real server on a simulated network, disk and clock.
import json
import server/scenarios { Reply, TestClient, anonymous, as_user, wait }
import ./main

pub fn with_server(scene: fn()) { scenarios.run(main.main, scene) }

pub fn sign_up(name: Str) -> TestClient {
  as_user(name).with_login(anonymous().post("/join", "name={name}&password={name}+password", :form))
}

pub fn log_in(name: Str) -> TestClient {
  as_user(name)
    .with_login(anonymous().post("/login", "name={name}&password={name}+password", :form))
}

pub fn add_show(publisher: TestClient, title: Str, serial: Bool = false) -> Text {
  publisher.post("/shows", json.object().put("title", title).put("serial", serial).finish())
    .text_at("id")
}

// A scene begins on 1 March 2027, so by default the episode is a month old.
pub fn episode_json(
  title: Str,
  number: Int,
  seconds: Int,
  published_at: Str = "2027-02-01T09:00:00Z",
  audio_url: Str = "https://audio.example/episode.mp3",
) -> Text {
  json.object()
    .put("number", number)
    .put("title", title)
    .put("length_seconds", seconds)
    .put("published_at", published_at)
    .put("audio_url", audio_url)
    .finish()
}

pub fn add_episode(
  publisher: TestClient,
  show: Str,
  title: Str,
  number: Int,
  seconds: Int,
  published_at: Str = "2027-02-01T09:00:00Z",
) -> Text {
  publisher.post("/shows/{show}/episodes", episode_json(title, number, seconds, published_at))
    .text_at("id")
}

pub fn show_source(id: Str) -> Text { json.object().put("show", id).finish() }

pub fn playlist_source(id: Str) -> Text { json.object().put("playlist", id).finish() }

pub data Series { show: Text, episodes: List<Text> }

pub fn Series.source(self) -> Text { show_source(@show) }

// Publishes a show with an episode of each length. For the title "A", they're called A1, A2 and so
// on, and each is a day newer than the last.
pub fn add_series(
  publisher: TestClient,
  title: Str,
  lengths: [Int],
  serial: Bool = false,
) -> Series {
  show = add_show(publisher, title, serial)
  episodes = List.filled_by(lengths.size, at => {
    number = at + 1
    published_at = "2027-02-{number.zero_pad(2)}T09:00:00Z"
    add_episode(publisher, show, "{title}{number}", number, lengths[at], published_at)
  })

  Series { show, episodes }
}

pub fn finish(listener: TestClient, episode: Str) -> Reply {
  listener.put("/me/progress/{episode}", `{"finished":true}`)
}

// Without the wait, two reports could be saved in the same millisecond, and their turns would tie.
pub fn finish_later(listener: TestClient, episode: Str) {
  wait(1s)
  expect finish(listener, episode).status() == 200
}

// Each source and each step is JSON.
pub fn recipe_json(name: Str, sources: [Text], steps: [Text] = [], mix: Str = "in_order") -> Text {
  `{"name":"NAME","sources":[SOURCES],"mix":"MIX","steps":[STEPS]}`
    .replace("NAME", name)
    .replace("SOURCES", sources.join(","))
    .replace("MIX", mix)
    .replace("STEPS", steps.join(","))
}

pub fn add_playlist(
  author: TestClient,
  name: Str,
  sources: [Text],
  steps: [Text] = [],
  mix: Str = "in_order",
) -> Text {
  author.post("/playlists", recipe_json(name, sources, steps, mix)).text_at("id")
}

// Returns the titles in a list of shows or episodes, separated by spaces.
pub fn titles(reply: Reply) -> Text {
  List.filled_by(reply.int_at("items.size"), at => reply.text_at("items.{at}.title")).join(" ")
}

// `value` is JSON.
pub fn condition(field: Str, op: Str, value: Str) -> Text {
  `{"field":"FIELD","op":"OP","value":VALUE}`
    .replace("FIELD", field)
    .replace("OP", op)
    .replace("VALUE", value)
}

pub fn filter_step(list: Str, conditions: [Text]) -> Text {
  "\{\"filter\":\{\"{list}\":[{conditions.join(",")}]}}"
}

// Returns a filter with just that condition.
pub fn keep_if(field: Str, op: Str, value: Str) -> Text {
  filter_step("all_of", [condition(field, op, value)])
}

pub fn cutting_cap(seconds: Int, minimum: Int) -> Text {
  `{"cap":{"seconds":TIME,"min_part_seconds":MINIMUM}}`
    .replace("TIME", "{seconds}")
    .replace("MINIMUM", "{minimum}")
}

pub data Shows { news: Series, talk: Series, quick: Series, saga: Series }

pub fn publish() -> Shows {
  pat = sign_up("pat")
  Shows {
    news: add_series(pat, "N", [600; 4]),
    talk: add_series(pat, "T", [4000; 2]),
    quick: add_series(pat, "Q", [200; 2]),
    saga: add_series(pat, "S", [2520, 300, 900], serial: true),
  }
}

pub data Drive { id: Text, sources: List<Text> }

// Drive has 2,400 seconds for one episode of N and then a rotation of T and S. It may end in a
// part.
pub fn add_drive(author: TestClient, shows: Shows) -> Drive {
  Shows { news, talk, saga, .. } = shows
  fresh = add_playlist(author, "Fresh", [news.source()], [`{"cap":{"episodes":1}}`])
  long = add_playlist(author, "Long", [talk.source(), saga.source()], [`"rotate_shows"`])
  sources: List<Text> = [fresh, long]
  id = add_playlist(author, "Drive", sources.map(it => playlist_source(it)), [
    cutting_cap(2400, 300),
  ])
  Drive { id, sources }
}

pub fn Drive.share(self, author: TestClient) {
  for id in @sources + [@id] {
    expect author.put("/playlists/{id}/sharing", "").status() == 204
  }
}

// Describes a queue, as in "N1, T1 0-1800 in 2400". A bare title plays from its start to its end.
pub fn describe(reply: Reply) -> Text {
  items = List.filled_by(reply.int_at("items.size"), at => {
    title = reply.text_at("items.{at}.title")
    from = reply.int_at("items.{at}.position_seconds")
    to = reply.int_at("items.{at}.stop_seconds")
    is_whole = from == 0 and to == reply.int_at("items.{at}.length_seconds")
    if is_whole { title } else { "{title} {from}-{to}" }
  })

  "{items.join(", ")} in {reply.int_at("total_seconds")}"
}

pub fn played(listener: TestClient, playlist: Str, query: Str = "") -> Text {
  describe(listener.get("/playlists/{playlist}/queue{query}"))
}

pub fn explain(listener: TestClient, playlist: Str, episode: Str, query: Str = "") -> Reply {
  listener.get("/playlists/{playlist}/explain/{episode}{query}")
}

// Names a place, as in "ID step 0" or "ID request".
fn place(reply: Reply, path: Str) -> Text {
  stage = reply.text_at("{path}.stage")
  index = if stage == "step" { " {reply.int_at("{path}.step_index")}" } else { "" }
  "{reply.text_at("{path}.playlist")} {stage}{index}"
}

pub fn cut_at(reply: Reply) -> Text? {
  if reply.json_at("cut_at") == "null" { none } else { place(reply, "cut_at") }
}

// Returns why an episode is left out, as in "ID step 1: does_not_fit".
pub fn only_reason(reply: Reply) -> Text {
  expect reply.json_at("in_queue") == "false" and cut_at(reply) is none
  expect reply.int_at("left_out.size") == 1
  "{place(reply, "left_out.0.at")}: {reply.text_at("left_out.0.reason")}"
}
