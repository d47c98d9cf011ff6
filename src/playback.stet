// The route that turns a playlist into a queue, and sends it.
import format { Flat }
import json { Json }
import server/http { Request, SignedIn }
import server/verbs { Verbs }
import ./access { Viewer }
import ./episodes { EpisodeReply }
import ./fill
import ./library { Library }
import ./listening { Speed }
import ./options
import ./plan
import ./queue { Cut, Limits, play_seconds, Queue }
import ./recipe { Source }
import ./state { database, State }
import ./stored
import ./tracing { Trace }

pub fn add_routes(edit router: http.Router<Text>) {
  router.read("GET /playlists/:id/queue", get_queue)
}

pub data Item {
  episode: Flat<EpisodeReply>,
  position_seconds: Int,
  stop_seconds: Int,
  speed: Speed,
  seconds_left: Int,
  play_seconds: Int,
}

pub data QueueReply {
  items: List<Item>,
  total_seconds: Int,
  budget_seconds: Int?,
  unavailable: List<Source>,
}

pub QueueReply is Json { writes_null = true }

fn get_queue(
  caller: SignedIn<Text>,
  request: Request,
  id: Str,
  query: http.Later<options.Query>,
) -> QueueReply {
  // What's sent is just what `queue_reply` made, for this caller, playlist, limits and pick, at
  // present.
  claim if succeeds {
    any queue_reply(_, viewer, playlist, limits, moment, pick) returned reply {
      identical(result, reply)
        and viewer.id() == caller.id
        and playlist == id
        and any options.read(_, _) returned sent { limits == sent.cap and pick == sent.pick }
        and any Clock.now() returned time { moment == time }
    }
  }

  chosen = options.read(request, query)
  now = Clock.now()
  database.read(request, state => {
    queue_reply(state, access.viewer_for(caller), id, chosen.cap, now, chosen.pick)
  })
}

fn Item.id(self) -> Str { @episode.value.id }

// The item is a stored episode that's ready to play, and its times are this listener's.
spec fn Item.is_true(self, state: State, viewer: Viewer, now: Moment) -> Bool {
  EpisodeReply { id, show, details } = @episode.value
  audio = details.value.length_seconds - @position_seconds
  state.episodes.row(id) is some(episode)
    and show == episode.show
    and details.value == episode.details
    and episode.details.published_at <= now
    and stored.is_unheard(state, viewer, id)
    and @position_seconds == stored.position(state, viewer, id)
    and @speed.units == stored.percent_speed(state, viewer, show)
    and stored.is_time_to_play(@seconds_left, audio, @speed.units)
    and @position_seconds < @stop_seconds <= details.value.length_seconds
    and stored.is_time_to_play(@play_seconds, @stop_seconds - @position_seconds, @speed.units)
}

spec fn Item.is_whole(self) -> Bool { @stop_seconds == @episode.value.details.value.length_seconds }

// Whether all the rest of a stored episode would fit the limits if it were alone.
spec fn has_room_for(limits: Limits, state: State, viewer: Viewer, id: Str) -> Bool {
  episode = state.episodes.row(id) else return false
  audio = episode.details.length_seconds - stored.position(state, viewer, id)
  limits.episodes != 0
    and limits.per_show != 0
    and if limits.seconds is some(budget) {
      audio * 100 <= budget * stored.percent_speed(state, viewer, episode.show)
    }
}

pub fn queue_reply(
  state: State,
  viewer: Viewer,
  id: Str,
  asked: Limits,
  now: Moment,
  pick: Text? = none,
) -> QueueReply {
  // A serial's episode comes after the end of every earlier one in the store that this listener
  // hasn't heard.
  claim if succeeds {
    every index, item in result.items {
      every earlier: Text {
        if stored.spoils(state, viewer, item.id(), earlier) {
          any ahead in 0..index {
            result.items[ahead].id() == earlier and result.items[ahead].is_whole()
          }
        }
      }
    }
  }

  // No episode is sent twice.
  claim if succeeds { result.items.all_distinct(item => item.id()) }

  // Each item goes by this listener's own progress and speed, whoever wrote the playlist.
  claim if succeeds {
    every item in result.items { item.is_true(state, viewer, now) }
  }

  // The times that are sent add up, and fit the budget that's sent, the request's, and each of the
  // stored playlist's caps.
  claim if succeeds {
    result.total_seconds == result.items.sum(item => item.play_seconds)
  }

  claim if succeeds and result.budget_seconds is some(budget) { result.total_seconds <= budget }
  claim if succeeds and asked.seconds is some(budget) { result.total_seconds <= budget }
  claim if succeeds {
    stored.recipe(state, viewer, id) is some(recipe) and every step in recipe.steps {
      if step is :cap(limits) and limits.seconds is some(budget) { result.total_seconds <= budget }
    }
  }

  // A pick that can be played, and that each cap has room for, is sent first and whole.
  claim if succeeds
      and pick is some(picked)
      and stored.can_lead(state, viewer, picked, now)
      and has_room_for(asked, state, viewer, picked)
      and stored.recipe(state, viewer, id) is some(recipe)
      and recipe.steps.all(
        step => step is not :cap(limits) or has_room_for(limits, state, viewer, picked)
      ) {
    result.items.first() is some(item) and item.id() == picked and item.is_whole()
  }

  loaded = plan.load(state, viewer, id, now, pick)
  var unused = Trace(none)
  queue = fill.queue_for(loaded, asked, edit unused)
  proof serials_are_in_order(queue, state, viewer, now)
  reply_for(state, queue, loaded.scope.unavailable)
}

// A Queue keeps serials in order within its library, and this carries that over to the store.
proof fn serials_are_in_order(queue: Queue, state: State, viewer: Viewer, now: Moment) {
  require plan.is_true_library(queue.library, state, viewer, now)
  claim every index, at in queue.items {
    every earlier: Text {
      if stored.spoils(state, viewer, queue.library.entries[at].id, earlier) {
        any ahead in 0..index {
          queue.library.entries[queue.items[ahead]].id == earlier
            and not queue.cuts.has(queue.items[ahead])
        }
      }
    }
  }
}

spec fn Item.is_entry(self, state: State, library: Library, at: Int, cut: Cut?) -> Bool {
  entry = library.entries.get(at) else return false
  episode = state.episodes.row(entry.id) else return false
  @id() == entry.id
    and @episode.value.show == episode.show
    and @episode.value.details.value == episode.details
    and @position_seconds == entry.position
    and @speed == library.shelves[entry.shelf].speed
    and @seconds_left == entry.seconds_left
    and @stop_seconds
      == (if cut is some(kept) {
        entry.position + kept.audio
      } else {
        episode.details.length_seconds
      })
    and @play_seconds == (cut?.play_seconds else entry.seconds_left)
}

fn reply_for(state: State, queue: Queue, unavailable: [Source]) -> QueueReply {
  // What's sent is the queue itself, in its order, so the Queue's rules hold for the listener.
  claim result.items.map(item => item.id()) == queue.items.map(at => queue.library.entries[at].id)
  claim result.items.size == queue.items.size
  claim every index, at in queue.items {
    result.items[index].is_entry(state, queue.library, at, queue.cuts.get(at))
  }

  claim result.total_seconds == result.items.sum(item => item.play_seconds)

  QueueReply {
    items: queue.items.map(at => item_for(state, queue.library, at, queue.cuts.get(at))),
    total_seconds: queue.seconds,
    budget_seconds: queue.limits.seconds,
    unavailable,
  }
}

fn item_for(state: State, library: Library, at: Size, cut: Cut?) -> Item {
  claim result.is_entry(state, library, at, cut)

  entry = library.entries[at]
  episode = state.episodes.get(entry.id) else panic("the library was read from this state")
  Item {
    episode: Flat(episodes.reply_for(entry.id, episode)),
    position_seconds: entry.position,
    stop_seconds: cut.map(kept => entry.position + kept.audio) else episode.details.length_seconds,
    speed: library.shelves[entry.shelf].speed,
    seconds_left: entry.seconds_left,
    play_seconds: play_seconds(library, at, cut),
  }
}
