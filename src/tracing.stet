// Follows one episode while a queue is filled, to say which step left it out. It watches the very
// run that makes the queue, so the two can't disagree.
import json { Json }
import ./queue { Queue }
import ./recipe { Recipe, Step }

// `request` is the limits that the queue was asked for with.
pub type Stage = sources | step | request

pub data Place { playlist: Text, stage: Stage, step_index: Int? = none, step: Step? = none }
pub Place is Json

// `waits_for` is the first of the serial's unheard episodes that was also missing there, or was
// cut. Nothing comes before a pick, so that waits for the first of them all.
pub data Omission { at: Place, reason: Text, waits_for: Text? = none }
pub Omission is Json

pub type Trace {
  episode: Size?,
  omissions: Map<Text, List<Omission>> = Map(),  // for each playlist that has left it out
  as_pick: Omission? = none,                     // if it was picked, but can't be played first
}

// With none, nothing is followed.
pub fn Trace.new(episode: Size?) -> Trace { Trace { episode } }

// `alone` is an empty queue that was offered just the pick.
pub fn Trace.after_refused_pick(edit self, id: Str, alone: Queue) {
  episode = @episode else return
  @as_pick = refused(alone, episode, Place { playlist: id, stage: :sources })
}

// If no source offered the episode, the reasons are those of the playlists among them.
pub fn Trace.after_mix(edit self, id: Str, recipe: Recipe, mixed: Queue) {
  episode = @episode else return
  if mixed.has(episode) { return }

  var found = List<Omission>()
  if refused(mixed, episode, Place { playlist: id, stage: :sources }) is some(omission) {
    found.push(omission)
  } else {
    for source in recipe.sources {
      if source is :playlist(source_id) and @omissions.get(source_id) is some(inherited) {
        for omission in inherited { found.push_unique(omission) }
      }
    }
  }

  @omissions[id] = found
}

pub fn Trace.after_step(edit self, place: Place, before: Queue, after: Queue) {
  episode = @episode else return
  if not before.has(episode) or after.has(episode) { return }

  // Only a filter drops an episode without offering it to the queue.
  omission = refused(after, episode, place) else Omission { at: place, reason: "filtered_out" }
  @omissions[place.playlist] = [omission]
}

fn refused(queue: Queue, episode: Size, place: Place) -> Omission? {
  refusal = try queue.past_refusal(episode)
  waits_for = if refusal is :waits_for_earlier_episode {
    first_missing(queue, episode)
  } else {
    none
  }

  Omission { at: place, reason: refusal.name, waits_for }
}

fn first_missing(queue: Queue, episode: Size) -> Text? {
  entries = queue.library.entries
  serial = queue.library.episodes_on(entries[episode].shelf)
  entries[try serial.first_where(at => not entries[at].is_heard and not queue.has_whole(at))].id
}

// Says why the episode isn't in that playlist's queue. There's one reason for each way by which it
// could have got there, but a pick that was refused has just that reason.
pub fn Trace.reasons(self, id: Str) -> List<Omission> {
  claim result.size > 0

  if @as_pick is some(omission) { return [omission] }
  if @omissions.get(id) is some(found) and not found.is_empty() { return found }
  [Omission { at: Place { playlist: id, stage: :sources }, reason: "not_in_sources" }]
}
