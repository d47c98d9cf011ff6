// Reads all that a playlist needs from the store, for one listener. It can only see their own
// progress, speed and fields, because it reads through their Viewer.
import error
import unicode
import ./access { Viewer }
import ./fields { fold, Folded }
import ./library { Entry, Library, Shelf }
import ./listening { audio_left, seconds_to_play }
import ./nesting
import ./recipe { Recipe, Source }
import ./state { State }
import ./stored

const max_episodes = 200_000

pub data Plan {
  id: Text,
  recipe: Recipe,
  parts: Map<Text, Recipe>,  // the playlists that it draws on, each after its own sources
  library: Library,
  shelf_of: Map<Text, Size>,  // by show id
  following: List<Size>,      // the shelves of the shows that the listener follows, by title
  unavailable: List<Source>,  // sources that were deleted, or are no longer shared
}

spec fn is_true_shelf(shelf: Shelf, state: State, viewer: Viewer) -> Bool {
  state.shows.row(shelf.id)?.is_serial == shelf.is_serial
    and shelf.speed.units == stored.percent_speed(state, viewer, shelf.id)
}

spec fn is_true_entry(
  entry: Entry,
  shelf: Shelf,
  state: State,
  viewer: Viewer,
  now: Moment,
) -> Bool {
  episode = state.episodes.row(entry.id) else return false
  audio = episode.details.length_seconds - entry.position
  episode.show == shelf.id
    and entry.number == episode.details.number
    and entry.is_released == (episode.details.published_at <= now)
    and entry.is_heard != stored.is_unheard(state, viewer, entry.id)
    and (entry.is_heard or entry.position == stored.position(state, viewer, entry.id))
    and stored.is_time_to_play(entry.seconds_left, audio, shelf.speed.units)
}

spec fn has_every_episode(entries: [Entry], state: State, show: Str) -> Bool {
  every id: Text {
    if state.episodes.row(id) is some(episode) and episode.show == show {
      any entry in entries { entry.id == id }
    }
  }
}

// The library has every episode of each of its shows, once, as it stands for this listener.
pub spec fn is_true_library(library: Library, state: State, viewer: Viewer, now: Moment) -> Bool {
  library.shelves.all_distinct(shelf => shelf.id)
    and library.entries.all_distinct(entry => entry.id)
    and every shelf in library.shelves {
      is_true_shelf(shelf, state, viewer) and has_every_episode(library.entries, state, shelf.id)
    }
    and every entry in library.entries {
      is_true_entry(entry, library.shelves[entry.shelf], state, viewer, now)
    }
}

// Fails with 404 if the viewer may not see the playlist.
pub fn load(state: State, viewer: Viewer, id: Str, now: Moment) -> Plan {
  claim if succeeds { is_true_library(result.library, state, viewer, now) }
  claim if succeeds { stored.recipe(state, viewer, id) == result.recipe }

  recipe = error.found(access.playlist(state, viewer, id)).recipe
  parts = nesting.parts_of(state, viewer, id, recipe)
  var sources = Set.of(recipe.sources)
  for _, part in parts { sources.extend(part.sources) }

  var show_ids = Set<Text>(), unavailable = List<Source>(), followed = List<Text>()
  for source in sources {
    match source {
      :show(show) => if state.shows.has(show) {
        show_ids.add(show)
      } else {
        unavailable.push(source)
      }
      :playlist(part) => if not parts.has(part) { unavailable.push(source) }
      :following => followed = followed_shows(state, viewer)
    }
  }

  show_ids.extend(followed)
  shows = show_ids.keys()
  shelf_of = Map.of_pairs(List.filled_by(shows.size, at => (shows[at], Size(at))))
  following = followed.map(show => shelf_of[show])
  Plan {
    id,
    recipe,
    parts,
    library: load_library(state, viewer, shows, now),
    shelf_of,
    following,
    unavailable,
  }
}

// Leaves out shows that have been deleted.
fn followed_shows(state: State, viewer: Viewer) -> List<Text> {
  keys = state.follows.all().under(viewer.id()).keys()
  titled = keys.filter_map(((_, id)) => (unicode.name_key((try state.shows.get(id)).title), id))
  titled.sorted().map(((_, id)) => id)
}

fn load_library(state: State, viewer: Viewer, shows: [Text], now: Moment) -> Library {
  proved require shows.all_distinct(id => id)
  claim if succeeds { is_true_library(result, state, viewer, now) }

  if shows.sum(id => state.episodes.count_by(it => it.show, id)) > max_episodes {
    fail error.new(422, "A queue can draw on at most {max_episodes} episodes.", code: "too_large")
  }

  shelves = shows.map(id => load_shelf(state, viewer, id))
  entries = List
    .filled_by(shelves.size, at => Size(at))
    .flat_map(at => load_entries(state, viewer, at, shelves[at], now))
  Library(shelves, entries)
}

fn load_shelf(state: State, viewer: Viewer, id: Str) -> Shelf {
  claim result.id == id and is_true_shelf(result, state, viewer)

  show = state.shows.get(id) else panic("only shows that exist are loaded")
  Shelf {
    id,
    is_serial: show.is_serial,
    speed: viewer.find(state.follows, id)?.speed else viewer.usual_speed(state),
    title: fold(show.title),
    category: fold(show.category),
    own_fields: own_fields(state, viewer, id),
  }
}

fn load_entries(state: State, viewer: Viewer, at: Size, shelf: Shelf, now: Moment) -> List<Entry> {
  claim has_every_episode(result, state, shelf.id)
  claim every entry in result {
    entry.shelf == at and is_true_entry(entry, shelf, state, viewer, now)
  }

  rows = state.episodes.all_by(it => it.place).under(shelf.id).to_list()
  rows.map(((id, episode)) => {
    details = episode.details
    progress = viewer.find(state.progress, id)
    left = audio_left(details.length_seconds, progress)
    Entry {
      id,
      shelf: at,
      number: details.number,
      is_heard: left == 0,
      is_released: details.published_at <= now,
      position: details.length_seconds - left,
      finished_at: if progress is some(made) and made.is_finished { made.updated_at } else { none },
      seconds_left: seconds_to_play(left, shelf.speed),
      title: fold(details.title),
      length_seconds: details.length_seconds,
      age_seconds: (now - details.published_at).seconds(),
      own_fields: own_fields(state, viewer, id),
    }
  })
}

fn own_fields(state: State, viewer: Viewer, subject: Str) -> Map<Text, Folded> {
  var folded = Map<Text, Folded>()
  if viewer.find(state.fields, subject) is some(fields) {
    for name, value in fields { folded[name] = value.folded() }
  }

  folded
}
