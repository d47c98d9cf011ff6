// Who may do what. Handlers don't test the caller themselves.
import error
import server/saved_state { Tx }
import ./catalog { Episode, Show }
import ./state { State }

// Every member can see a show, so there's nothing to hide by answering 404.
pub fn show_to_edit(state: State, tx: Tx, id: Str) -> Show {
  claim if succeeds { result.publisher == tx.user_id }

  show = error.found(state.shows.get(id))
  if show.publisher != tx.user_id {
    fail error.forbidden("Only its publisher can change a show.", code: "not_publisher")
  }

  show
}

pub fn episode_to_edit(state: State, tx: Tx, id: Str) -> Episode {
  episode = error.found(state.episodes.get(id))
  _ = show_to_edit(state, tx, episode.show)
  episode
}
