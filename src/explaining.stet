// The route that says where an episode is in a queue, or which step left it out.
import error
import json { Json }
import server/http { Request, SignedIn }
import server/verbs { Verbs }
import ./access { Viewer }
import ./fill
import ./options
import ./plan
import ./queue { Limits }
import ./recipe { Source }
import ./state { database, State }
import ./tracing { Omission, Place, Trace }

pub fn add_routes(edit router: http.Router<Text>) {
  router.read("GET /playlists/:id/explain/:episode", explain)
}

pub data Explanation {
  in_queue: Bool,
  index: Int?,
  cut_at: Place?,
  left_out: List<Omission>,
  unavailable: List<Source>,
}

pub Explanation is Json { writes_null = true }

fn explain(
  caller: SignedIn<Text>,
  request: Request,
  id: Str,
  episode: Str,
  query: http.Later<options.Query>,
) -> Explanation {
  claim if succeeds {
    any explanation(_, viewer, playlist, watched, limits, moment, pick) returned reply {
      identical(result, reply)
        and viewer.id() == caller.id
        and playlist == id
        and watched == episode
        and any options.read(_, _) returned sent { limits == sent.cap and pick == sent.pick }
        and any Clock.now() returned time { moment == time }
    }
  }

  chosen = options.read(request, query)
  now = Clock.now()
  database.read(request, state => {
    explanation(state, access.viewer_for(caller), id, episode, chosen.cap, now, chosen.pick)
  })
}

pub fn explanation(
  state: State,
  viewer: Viewer,
  id: Str,
  episode: Str,
  asked: Limits,
  now: Moment,
  pick: Text? = none,
) -> Explanation {
  // A listener is told where the episode is or why it's left out, and never both or neither.
  claim if succeeds {
    result.in_queue == (result.index is not none) and result.in_queue == result.left_out.is_empty()
  }

  if not state.episodes.has(episode) { fail error.not_found() }
  loaded = plan.load(state, viewer, id, now, pick)
  watched = loaded.library.find(episode)
  var trace = Trace(watched)
  queue = fill.queue_for(loaded, asked, edit trace)
  index = queue.items.find_where(at => at == watched)
  Explanation {
    in_queue: index is not none,
    index,
    cut_at: if watched is some(at) { queue.cuts.get(at)?.place } else { none },
    left_out: if index is none { trace.reasons(loaded.id) } else { [] },
    unavailable: loaded.scope.unavailable,
  }
}
