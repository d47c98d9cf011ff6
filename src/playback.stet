// The routes that turn a playlist into a queue, and explain it.
import error
import format { Flat }
import json { Json }
import server/http { Request, SignedIn }
import server/verbs { Verbs }
import ./access
import ./episodes { EpisodeReply }
import ./fill
import ./listening { Speed }
import ./plan
import ./queue { Amount, Limits, Queue }
import ./recipe { Source }
import ./state { database, State }
import ./tracing { Omission, Trace }

pub fn add_routes(edit router: http.Router<Text>) {
  router.read("GET /playlists/:id/queue", get_queue)
  router.read("GET /playlists/:id/explain/:episode", explain)
}

type QueueSize = Int where 1 <= it <= 10_000

// An empty `seconds=` is refused, since taking it as no budget would overrun the one that was
// meant.
data Asked { seconds: Amount?, episodes: QueueSize = 1_000 }
Asked is http.Query { null_is_none = false }

fn Asked.limits(self) -> Limits { Limits { seconds: @seconds, episodes: @episodes } }

data Item { episode: Flat<EpisodeReply>, position_seconds: Int, speed: Speed, seconds_left: Int }

data QueueReply {
  items: List<Item>,
  total_seconds: Int,
  budget_seconds: Int?,
  unavailable: List<Source>,
}

QueueReply is Json { writes_null = true }

fn item_for(state: State, queue: Queue, at: Size) -> Item {
  entry = queue.library.entries[at]
  episode = state.episodes.get(entry.id) else panic("the queue was made from this state")
  Item {
    episode: Flat(episodes.reply_for(entry.id, episode)),
    position_seconds: entry.position,
    speed: queue.library.shelves[entry.shelf].speed,
    seconds_left: entry.seconds_left,
  }
}

fn get_queue(caller: SignedIn<Text>, request: Request, id: Str, asked: Asked) -> QueueReply {
  now = Clock.now()
  database.read(request, state => {
    loaded = plan.load(state, access.viewer_for(caller), id, now)
    var unused = Trace(none)
    queue = fill.queue_for(loaded, asked.limits(), edit unused)
    QueueReply {
      items: queue.items.map(at => item_for(state, queue, at)),
      total_seconds: queue.seconds,
      budget_seconds: queue.limits.seconds,
      unavailable: loaded.unavailable,
    }
  })
}

data Explanation {
  in_queue: Bool,
  index: Int?,
  left_out: List<Omission>,
  unavailable: List<Source>,
}

Explanation is Json { writes_null = true }

fn explain(
  caller: SignedIn<Text>,
  request: Request,
  id: Str,
  episode: Str,
  asked: Asked,
) -> Explanation {
  now = Clock.now()
  database.read(request, state => {
    if not state.episodes.has(episode) { fail error.not_found() }
    loaded = plan.load(state, access.viewer_for(caller), id, now)
    watched = loaded.library.entries.find_where(entry => entry.id == episode)
    var trace = Trace(watched)
    queue = fill.queue_for(loaded, asked.limits(), edit trace)
    index = queue.items.find_where(at => at == watched)
    Explanation {
      in_queue: index is not none,
      index,
      left_out: if index is none { trace.reasons(id) } else { [] },
      unavailable: loaded.unavailable,
    }
  })
}
