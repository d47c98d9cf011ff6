// Who may do what. Handlers look inside private rows only through these functions.
import error
import server/http
import server/private_rows { Private, Reader }
import server/saved_state { Tx }
import ./catalog { Episode, Show }
import ./listening { normal_speed, Speed }
import ./recipe { Playlist }
import ./state { PerListener, Playlists, State }

// Who is asking. The field is private, so that handlers can't read a row themselves.
pub check Viewer { reader: Reader }

pub fn viewer_for(caller: http.SignedIn<Text>) -> Viewer {
  claim result.reader.owner == caller.id

  Viewer { reader: private_rows.read_as(caller.id) }
}

// Who a change is for, which a handler can't set.
pub fn writer_for(tx: Tx) -> Viewer {
  claim result.reader.owner == tx.user_id

  Viewer { reader: private_rows.read_as(tx.user_id) }
}

pub fn Viewer.id(self) -> Str { @reader.owner }

// Returns none if the row is someone else's.
pub fn Viewer.read<T: Copy + Owned>(self, stored: Private<T>) -> T? {
  claim (result is not none) == (stored.owner == @reader.owner)

  stored.read(@reader)
}

// Returns the viewer's own row about a show or an episode.
pub fn Viewer.find<T: Copy + Owned>(self, rows: PerListener<T>, id: Str) -> T? {
  @read(try rows.get((@id(), id)))
}

pub fn Viewer.usual_speed(self, state: State) -> Speed {
  stored = state.speeds.get(@id()) else return normal_speed
  @read(stored) else panic("a speed is stored under its owner's id")
}

// Every member can see a show, so there's nothing to hide by answering 404.
pub fn show_to_edit(state: State, tx: Tx, id: Str) -> Show {
  claim if succeeds { result.publisher == tx.user_id }

  show = error.found(state.shows.get(id))
  if show.publisher != tx.user_id {
    fail error.forbidden("Only its publisher can change a show.", code: "not_publisher")
  }

  show
}

pub fn episode_to_edit(state: State, tx: Tx, id: Str) -> Episode {
  episode = error.found(state.episodes.get(id))
  _ = show_to_edit(state, tx, episode.show)
  episode
}

// This is the only way to read another member's row. A playlist holds just its recipe, so sharing
// one can't give away what its author has heard.
pub fn read_if_shared(stored: Private<Playlist>) -> Playlist? {
  claim if result is some(found) { found.is_shared }

  found = try stored.read(private_rows.read_as(stored.owner))
  if found.is_shared { found } else { none }
}

// Returns none for someone else's private playlist, as if it didn't exist.
pub fn playlist(playlists: Playlists, viewer: Viewer, id: Str) -> Playlist? {
  try playlists.read(id, stored => viewer.read(stored) else read_if_shared(stored))
}

pub fn playlist_to_edit(state: State, viewer: Viewer, id: Str) -> Playlist {
  stored = error.found(state.playlists.get(id))
  if viewer.read(stored) is some(own) { return own }
  if read_if_shared(stored) is none { fail error.not_found() }
  fail error.forbidden("Only its author can change a playlist.", code: "not_author")
}
