// When each show last had its turn in a listener's rotations and mixes. That's read from their own
// progress, which outlasts an episode that its publisher deletes.
part proofs/turns

import ./access { Viewer }
import ./state { State }
import ./stored

// Returns when the listener last finished an episode of each show, by the show's id.
pub fn last_turns(state: State, viewer: Viewer) -> Map<Text, Moment> {
  keys = state.progress.keys_in(:under(viewer.id()))
  latest_by_show(keys.map(((_, episode)) => turn_used_by(state, viewer, episode)))
}

data Turn { show: Text, at: Moment }

fn turn_used_by(state: State, viewer: Viewer, episode: Str) -> Turn? {
  progress = try viewer.find(state.progress, episode)
  if not progress.is_finished { return none }
  show = progress.show else (try state.episodes.get(episode)).show
  Turn { show, at: progress.updated_at }
}

fn latest_by_show(turns: [Turn?]) -> Map<Text, Moment> {
  var latest = Map<Text, Moment>()
  for turn in turns {
    Turn { show, at } = turn else continue
    latest[show] = max(at, latest.get(show) else at)
  }

  latest
}
