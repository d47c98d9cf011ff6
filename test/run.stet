// Checks the built server with real sockets and files. It runs in an empty folder, with the
// program's path in PROGRAM, a free port in PORT, and its address in URL.
import exec
import json { Json }
import settings
import tasks
import unix
import web
import ./program

data Login is Json { name: Text, password: Text }
data Joined is Json { token: Text }
data Saved is Json { id: Text }
data Item is Json { number: Int }
data Queue is Json { items: List<Item>, total_seconds: Int }

const most_episodes = 10_000

fn post_episode(api: web.Client, show: Str, number: Int) {
  episode = json.object()
    .put("number", number)
    .put("title", "Chapter {number}")
    .put("length_seconds", 600)
    .put("published_at", "2020-01-01T00:00:00Z")
    .put("audio_url", "https://audio.example/{number}.mp3")
  _ = api.post_json<Saved>("/shows/{show}/episodes", episode.finish())
}

fn main() {
  url = settings.url("URL") else panic("URL isn't set")
  var api = web.Client { site: web.site(url) }, server = program.start()
  login = Login { name: "ann", password: "a long password" }
  token = api.post_json<Joined>("/join", json.encode(login)).token
  api.auth = web.bearer_from_secret(copy token, url)

  // The longest serial there can be, which eight callers publish at once.
  show = api.post_json<Saved>("/shows", `{"title":"Saga","serial":true}`).id
  _ = tasks.map_index(8, first => {
    for number in first..most_episodes by 8 { post_episode(api, show, number) }
  })

  recipe = `{"name":"Latest","sources":[{"show":"ID"}],"steps":[{"sort":{"by":"number","descending":true}}]}`
  playlist = api.post_json<Saved>("/playlists", recipe.replace("ID", show)).id

  // It's all really on the disk.
  _ = exec.stop(server, :kill, 0s)
  server = program.start()
  whole = api.get_json<Queue>("/playlists/{playlist}/queue?episodes={most_episodes}")
  if whole.items != List.filled_by(most_episodes, number => Item { number }) {
    panic("the serial is out of order, or has lost episodes")
  }

  commute = api.get_json<Queue>("/playlists/{playlist}/queue?seconds=2400")
  if commute != Queue { items: copy whole.items[..4], total_seconds: 2400 } {
    panic("the commute isn't the first four episodes")
  }

  // On Windows, :term is a kill.
  stopped = exec.stop(server, :term, 10s)
  if stopped is not :exited(0) and Process.system() is not :windows {
    panic("the server didn't stop cleanly")
  }
}
