// What the store says of one listener, in the terms of NOTES.md. Only claims use these, and they
// read the tables for themselves, so that they don't share a slip with the code that they judge.
import server/private_rows
import ./access { Viewer }
import ./listening { Progress }
import ./recipe { Recipe }
import ./state { State }

spec fn progress(state: State, viewer: Viewer, episode: Str) -> Progress? {
  viewer.read(try state.progress.row((viewer.id(), episode)))
}

pub spec fn position(state: State, viewer: Viewer, episode: Str) -> Int {
  progress(state, viewer, episode)?.position else 0
}

pub spec fn is_unheard(state: State, viewer: Viewer, id: Str) -> Bool {
  state.episodes.row(id) is some(episode)
    and progress(state, viewer, id)?.is_finished != true
    and position(state, viewer, id) < episode.details.length_seconds
}

// Whether hearing the episode `later` now would spoil `earlier`.
pub spec fn spoils(state: State, viewer: Viewer, later: Str, earlier: Str) -> Bool {
  state.episodes.row(earlier) is some(first)
    and state.episodes.row(later) is some(second)
    and first.show == second.show
    and state.shows.row(first.show)?.is_serial == true
    and first.details.number < second.details.number
    and is_unheard(state, viewer, earlier)
}

// Whether the episode could be played now, with nothing before it.
pub spec fn can_lead(state: State, viewer: Viewer, id: Str, now: Moment) -> Bool {
  state.episodes.row(id) is some(episode)
    and episode.details.published_at <= now
    and is_unheard(state, viewer, id)
    and every earlier: Text { not spoils(state, viewer, id, earlier) }
}

pub spec fn percent_speed(state: State, viewer: Viewer, show: Str) -> Int {
  if state.follows.row((viewer.id(), show)) is some(row) and viewer.read(row)?.speed is some(own) {
    return own.units
  }

  if state.speeds.row(viewer.id()) is some(row) and viewer.read(row) is some(usual) {
    return usual.units
  }

  100
}

// Whether that's the least whole number of seconds in which the audio can be played.
pub spec fn is_time_to_play(seconds: Int, audio: Int, percent: Int) -> Bool {
  (seconds - 1) * percent < audio * 100 <= seconds * percent
}

// It's none unless the playlist is the listener's own, or is shared.
pub spec fn recipe(state: State, viewer: Viewer, id: Str) -> Recipe? {
  row = try state.playlists.row(id)
  playlist = try row.read(private_rows.read_as(row.owner))
  if row.owner == viewer.id() or playlist.is_shared { playlist.recipe } else { none }
}

// Whether two states differ only in other members' progress, follows, fields and speeds.
pub spec fn are_alike(a: State, b: State, viewer: Viewer) -> Bool {
  identical(a.shows, b.shows)
    and identical(a.episodes, b.episodes)
    and identical(a.playlists, b.playlists)
    and identical(a.speeds.row(viewer.id()), b.speeds.row(viewer.id()))
    and every id: Text {
      identical(a.progress.row((viewer.id(), id)), b.progress.row((viewer.id(), id)))
        and identical(a.follows.row((viewer.id(), id)), b.follows.row((viewer.id(), id)))
        and identical(a.fields.row((viewer.id(), id)), b.fields.row((viewer.id(), id)))
    }
}
