// Helpers for the tests that run the real server on a simulated network, disk and clock.
import json
import server/scenarios { Reply, TestClient, anonymous, as_user }
import ./main

pub fn with_server(scene: fn()) { scenarios.run(main.main, scene) }

pub fn sign_up(name: Str) -> TestClient {
  as_user(name).with_login(anonymous().post("/join", "name={name}&password={name}+password", :form))
}

pub fn log_in(name: Str) -> TestClient {
  as_user(name)
    .with_login(anonymous().post("/login", "name={name}&password={name}+password", :form))
}

pub fn add_show(publisher: TestClient, title: Str, serial: Bool = false) -> Text {
  publisher.post("/shows", json.object().put("title", title).put("serial", serial).finish())
    .text_at("id")
}

// A scene begins on 1 March 2027, so by default the episode is a month old.
pub fn episode_json(
  title: Str,
  number: Int,
  seconds: Int,
  published_at: Str = "2027-02-01T09:00:00Z",
  audio_url: Str = "https://audio.example/episode.mp3",
) -> Text {
  json.object()
    .put("number", number)
    .put("title", title)
    .put("length_seconds", seconds)
    .put("published_at", published_at)
    .put("audio_url", audio_url)
    .finish()
}

pub fn add_episode(
  publisher: TestClient,
  show: Str,
  title: Str,
  number: Int,
  seconds: Int,
  published_at: Str = "2027-02-01T09:00:00Z",
) -> Text {
  publisher.post("/shows/{show}/episodes", episode_json(title, number, seconds, published_at))
    .text_at("id")
}

pub fn show_source(id: Str) -> Text { json.object().put("show", id).finish() }

pub fn playlist_source(id: Str) -> Text { json.object().put("playlist", id).finish() }

pub data Series { show: Text, episodes: List<Text> }

pub fn Series.source(self) -> Text { show_source(@show) }

// Publishes a show with an episode of each length. For the title "A", they're called A1, A2 and so
// on, and each is a day newer than the last.
pub fn add_series(
  publisher: TestClient,
  title: Str,
  lengths: [Int],
  serial: Bool = false,
) -> Series {
  show = add_show(publisher, title, serial)
  episodes = List.filled_by(lengths.size, at => {
    number = at + 1
    published_at = "2027-02-{number.zero_pad(2)}T09:00:00Z"
    add_episode(publisher, show, "{title}{number}", number, lengths[at], published_at)
  })

  Series { show, episodes }
}

pub fn finish(listener: TestClient, episode: Str) -> Reply {
  listener.put("/me/progress/{episode}", `{"finished":true}`)
}

// Each source and each step is JSON.
pub fn recipe_json(name: Str, sources: [Text], steps: [Text] = [], mix: Str = "in_order") -> Text {
  `{"name":"NAME","sources":[SOURCES],"mix":"MIX","steps":[STEPS]}`
    .replace("NAME", name)
    .replace("SOURCES", sources.join(","))
    .replace("MIX", mix)
    .replace("STEPS", steps.join(","))
}

pub fn add_playlist(
  author: TestClient,
  name: Str,
  sources: [Text],
  steps: [Text] = [],
  mix: Str = "in_order",
) -> Text {
  author.post("/playlists", recipe_json(name, sources, steps, mix)).text_at("id")
}

// Returns the titles of a reply's items, separated by spaces.
pub fn titles(reply: Reply) -> Text {
  List.filled_by(reply.int_at("items.size"), at => reply.text_at("items.{at}.title")).join(" ")
}

pub fn queue_of(listener: TestClient, playlist: Str) -> Text {
  titles(listener.get("/playlists/{playlist}/queue"))
}
