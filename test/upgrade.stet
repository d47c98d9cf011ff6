// Runs the built server on data that earlier releases wrote.
import error
import exec
import io
import json { Json }
import settings
import web
import ./program

data Joined is Json { token: Text }
data Saved is Json { id: Text }
data Listed<T> { items: List<T> }
data Episode is Json { id: Text, published_at: Text, audio_url: Text }
data Item is Json { title: Text, position_seconds: Int, stop_seconds: Int, play_seconds: Int }
Listed<T: Json> is Json

const old_data = embed "old_data/"
const before_parts = embed "before_parts/"
const old_time = "-000001-12-31T19:00:00.000Z"
const old_url = "http://"
const good_time = "2020-01-01T00:00:00.000Z"
const good_url = "https://audio.example/1.mp3"

// Returns the status of a change to the first episode.
fn change(api: web.Client, id: Str, time: Str, url: Str) -> Int {
  episode = json.object()
    .put("number", 1)
    .put("title", "Corrected")
    .put("length_seconds", 1800)
    .put("published_at", time)
    .put("audio_url", url)
  request = web.Request { method: "PUT", body: :json(episode.finish()) }
  api.send("/episodes/{id}", request).status() else panic("the server didn't answer")
}

fn expect_episodes(api: web.Client, show: Str, playlist: Str, wanted: [Episode]) {
  listed = api.get_json<Listed<Episode>>("/shows/{show}/episodes").items
  queued = api.get_json<Listed<Episode>>("/playlists/{playlist}/queue").items
  if listed != wanted or queued != wanted { panic("the list or the queue has the wrong episodes") }
}

// Starts the server on those files, and signs in as Pat.
fn with_data(files: [(Str, [u8])], check: fn(web.Client) fails error.Error) {
  io.make_folders("data")
  for (name, bytes) in files { io.save("data/{name}", bytes) }

  url = settings.url("URL") else panic("URL isn't set")
  var api = web.Client { site: web.site(url) }, server = program.start()
  token = api.post_json<Joined>("/login", `{"name":"pat","password":"pat password"}`).token
  api.auth = web.bearer_from_secret(copy token, url)
  check(api)
  _ = exec.stop(server, :term, 10s)
  io.remove_tree("data")
}

// In old_data/, Pat publishes the show Old, whose two episodes both have the address http:// and
// the time 0000-01-01T00:00:00+05:00. No route can save those now.
fn check_old_episodes(api: web.Client) {
  show = api.get_json<Listed<Saved>>("/me/shows").items[0].id
  recipe = `{"name":"Old","sources":[{"show":"ID"}]}`.replace("ID", show)
  playlist = api.post_json<Saved>("/playlists", recipe).id
  old = api.get_json<Listed<Saved>>("/shows/{show}/episodes").items
    .map(it => Episode { id: it.id, published_at: old_time, audio_url: old_url })
  [first, second] = old else panic("the show should have two episodes")

  if change(api, first.id, old_time, good_url) != 400 { panic("the old time was saved again") }
  if change(api, first.id, good_time, old_url) != 400 { panic("the old address was saved again") }
  expect_episodes(api, show, playlist, old)

  if change(api, first.id, good_time, good_url) != 200 { panic("the correction was refused") }
  corrected = Episode { id: first.id, published_at: good_time, audio_url: good_url }
  expect_episodes(api, show, playlist, [corrected, second])

  _ = api.request("/episodes/{second.id}", web.Request { method: "DELETE" })
  expect_episodes(api, show, playlist, [corrected])
}

// In before_parts/, Pat's one playlist caps a show with episodes of 600, 4,000 and 200 seconds.
// Pat has heard 100 seconds of the first.
fn check_old_cap(api: web.Client) {
  show = api.get_json<Listed<Saved>>("/me/shows").items[0].id
  playlist = api.get_json<Listed<Saved>>("/playlists").items[0].id
  saved = `{"id":"ID","shared":false,"name":"Commute","sources":[{"show":"SHOW"}],`
    + `"mix":"in_order","steps":[{"cap":{"seconds":2400}}]}`
  wanted = saved.replace("ID", playlist).replace("SHOW", show)
  if api.get("/playlists/{playlist}").body != wanted.bytes { panic("the playlist has changed") }

  whole = [
    Item { title: "Old 1", position_seconds: 100, stop_seconds: 600, play_seconds: 500 },
    Item { title: "Old 3", position_seconds: 0, stop_seconds: 200, play_seconds: 200 },
  ]

  if api.get_json<Listed<Item>>("/playlists/{playlist}/queue").items != whole {
    panic("the old cap gives another queue")
  }
}

fn main() {
  with_data(old_data, check_old_episodes)
  with_data(before_parts, check_old_cap)
}
