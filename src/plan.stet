// Reads all that a playlist needs from the store, for one listener. It can only see their own
// progress, speed and fields, because it reads through their Viewer.
part proofs/plan

import error
import unicode
import ./access { Viewer }
import ./catalog { Episode, EpisodeDetails }
import ./fields { Fields, fold, Folded }
import ./library { Entry, Library, Shelf }
import ./listening { audio_left, Progress, seconds_to_play, Speed }
import ./nesting
import ./recipe { Recipe, Source }
import ./state { State }
import ./stored
import ./turns

const max_episodes = 200_000

pub data Plan {
  id: Text,
  recipe: Recipe,
  source_playlists: Map<Text, Recipe>,  // however indirect, and each after its own sources
  scope: Scope,
  library: Library,
  last_turns: Map<Text, Moment>,  // by show id, and only loaded if shows or sources take turns
  pick: Size?,                    // the episode that the listener wants first
}

// The shows that a playlist draws on, and the pick's. Each gets a shelf in the library.
pub data Scope {
  shows: List<Text>,          // their ids, by shelf
  shelf_of: Map<Text, Size>,  // by show id
  following: List<Size>,      // the shelves of the shows that the listener follows, by title
  unavailable: List<Source>,  // sources that were deleted, or are no longer shared
}

spec fn is_true_shelf(shelf: Shelf, state: State, viewer: Viewer) -> Bool {
  state.shows.row(shelf.id)?.is_serial == shelf.is_serial
    and shelf.speed.units == stored.percent_speed(state, viewer, shelf.id)
}

spec fn is_true_entry(
  entry: Entry,
  shelf: Shelf,
  state: State,
  viewer: Viewer,
  now: Moment,
) -> Bool {
  episode = state.episodes.row(entry.id) else return false
  audio = episode.details.length_seconds - entry.position
  episode.show == shelf.id
    and entry.number == episode.details.number
    and entry.is_released == (episode.details.published_at <= now)
    and entry.is_heard != stored.is_unheard(state, viewer, entry.id)
    and (entry.is_heard or entry.position == stored.position(state, viewer, entry.id))
    and stored.is_time_to_play(entry.seconds_left, audio, shelf.speed.units)
}

spec fn has_every_episode(entries: [Entry], state: State, show: Str) -> Bool {
  every id: Text {
    if state.episodes.row(id) is some(episode) and episode.show == show {
      any entry in entries { entry.id == id }
    }
  }
}

// The library has every episode of each of its shows, once, as it stands for this listener.
pub spec fn is_true_library(library: Library, state: State, viewer: Viewer, now: Moment) -> Bool {
  library.shelves.all_distinct(shelf => shelf.id)
    and library.entries.all_distinct(entry => entry.id)
    and every shelf in library.shelves {
      is_true_shelf(shelf, state, viewer) and has_every_episode(library.entries, state, shelf.id)
    }
    and every entry in library.entries {
      is_true_entry(entry, library.shelves[entry.shelf], state, viewer, now)
    }
}

// Fails with 404 if the viewer may not see the playlist, or if no episode has the id in `pick`.
pub fn load(state: State, viewer: Viewer, id: Str, now: Moment, pick: Text?) -> Plan {
  claim if succeeds { is_true_library(result.library, state, viewer, now) }
  claim if succeeds { stored.recipe(state, viewer, id) == result.recipe }
  claim if succeeds and pick is some(picked) {
    result.pick is some(at) and result.library.entries.get(at)?.id == picked
  }

  recipe = error.found(access.playlist(state.playlists, viewer, id)).recipe
  source_playlists = nesting.source_playlists(state.playlists, viewer, id, recipe)
  loaded = assemble(state, viewer, id, recipe, source_playlists, now, pick)
  prove if pick is some(episode) {
    any shelf in loaded.library.shelves { shelf.id == state.episodes.row(episode)?.show }
  }

  loaded
}

// Loops are left to helpers that read no listening data, since proofs/plan.stet compares two runs.
fn assemble(
  state: State,
  viewer: Viewer,
  id: Str,
  take recipe: Recipe,
  take source_playlists: Map<Text, Recipe>,
  now: Moment,
  pick: Text?,
) -> Plan {
  picked_show = pick.map(episode => error.found(state.episodes.get(episode)).show)
  sources = sources_of(recipe, source_playlists)
  follows = if sources.has(:following) { state.follows.keys_in(:under(viewer.id())) } else { [] }
  scope = scope_of(state, sources, source_playlists, follows, picked_show)
  library = load_library(state, viewer, scope.shows, now)
  last_turns = if needs_turns(recipe, source_playlists) {
    turns.last_turns(state, viewer)
  } else {
    Map()
  }

  picked = if pick is some(episode) { library.find(episode) } else { none }
  Plan { id, recipe, source_playlists, scope, library, last_turns, pick: picked }
}

fn needs_turns(recipe: Recipe, source_playlists: Map<Text, Recipe>) -> Bool {
  recipe.has_turns() or source_playlists.any((_, inner) => inner.has_turns())
}

fn sources_of(recipe: Recipe, source_playlists: Map<Text, Recipe>) -> Set<Source> {
  var sources = Set.of(recipe.sources)
  for _, inner in source_playlists { sources.extend(inner.sources) }
  sources
}

fn scope_of(
  state: State,
  sources: Set<Source>,
  source_playlists: Map<Text, Recipe>,
  follows: [(Text, Text)],
  picked_show: Text?,
) -> Scope {
  claim if succeeds { result.shows.all_distinct(id => id) }
  claim if succeeds and picked_show is some(show) { result.shows.has(show) }

  var show_ids = Set<Text>(), unavailable = List<Source>()
  for source in sources {
    match source {
      :show(show) => if state.shows.has(show) {
        show_ids.add(show)
      } else {
        unavailable.push(source)
      }
      :playlist(id) => if not source_playlists.has(id) { unavailable.push(source) }
      :following => {}
    }
  }

  followed = followed_shows(state, follows)
  show_ids.extend(followed)
  if show_ids.keys().sum(id => state.episodes.count_by(it => it.show, id)) > max_episodes {
    fail error.new(422, "A queue can draw on at most {max_episodes} episodes.", code: "too_large")
  }

  // This comes after the quota, so that any episode can be picked, however large the playlist is.
  if picked_show is some(show) { show_ids.add(show) }
  shows = show_ids.keys()
  shelf_of = Map.of_pairs(List.filled_by(shows.size, at => (shows[at], Size(at))))
  following = followed.map(show => shelf_of[show])
  Scope { shows, shelf_of, following, unavailable }
}

// Leaves out shows that have been deleted.
fn followed_shows(state: State, keys: [(Text, Text)]) -> List<Text> {
  titled = keys.filter_map(((_, id)) => (unicode.name_key((try state.shows.get(id)).title), id))
  titled.sorted().map(((_, id)) => id)
}

fn load_library(state: State, viewer: Viewer, shows: [Text], now: Moment) -> Library {
  proved require shows.all_distinct(id => id)
  claim is_true_library(result, state, viewer, now)
  claim every id in shows {
    any shelf in result.shelves { shelf.id == id }
  }

  shelves = shows.map(id => load_shelf(state, viewer, id))
  entries = indexes(shelves.size).flat_map(at => load_entries(state, viewer, at, shelves[at], now))
  prove every entry in entries {
    entry.shelf < shelves.size and is_true_entry(entry, shelves[entry.shelf], state, viewer, now)
  }

  prove every shelf in shelves { has_every_episode(entries, state, shelf.id) }
  Library(shelves, entries)
}

// This is a function so that `same_library` can name the very list that `load_library` goes
// through. With `List.filled_by` written out in both, that lemma isn't proved.
fn indexes(count: Size) -> List<Size> {
  claim result.size == count and every at, index in result { index == at }

  List.filled_by(count, at => at)
}

fn load_shelf(state: State, viewer: Viewer, id: Str) -> Shelf {
  claim result.id == id and is_true_shelf(result, state, viewer)

  show = state.shows.get(id) else panic("only shows that exist are loaded")
  Shelf {
    id,
    is_serial: show.is_serial,
    speed: viewer.find(state.follows, id)?.speed else viewer.usual_speed(state),
    title: fold(show.title),
    category: fold(show.category),
    own_fields: folded(viewer.find(state.fields, id)),
  }
}

// Returns a show's episodes with their ids, by number.
fn episodes_of(state: State, show: Str) -> List<(Text, Episode)> {
  state.episodes.all_by(it => it.place).under(show).to_list()
}

fn load_entries(state: State, viewer: Viewer, at: Size, shelf: Shelf, now: Moment) -> List<Entry> {
  claim has_every_episode(result, state, shelf.id)
  claim every entry in result {
    entry.shelf == at and is_true_entry(entry, shelf, state, viewer, now)
  }

  episodes_of(state, shelf.id).map(((id, episode)) => {
    (progress, own) = (viewer.find(state.progress, id), viewer.find(state.fields, id))
    entry_for(id, episode.details, at, shelf.speed, progress, own, now)
  })
}

fn entry_for(
  id: Str,
  details: EpisodeDetails,
  shelf: Size,
  speed: Speed,
  progress: Progress?,
  own: Fields?,
  now: Moment,
) -> Entry {
  left = audio_left(details.length_seconds, progress)
  Entry {
    id,
    shelf,
    number: details.number,
    is_heard: left == 0,
    is_released: details.published_at <= now,
    position: details.length_seconds - left,
    seconds_left: seconds_to_play(left, speed),
    title: fold(details.title),
    length_seconds: details.length_seconds,
    age_seconds: (now - details.published_at).seconds(),
    own_fields: folded(own),
  }
}

fn folded(own: Fields?) -> Map<Text, Folded> {
  var values = Map<Text, Folded>()
  if own is some(fields) {
    for name, value in fields { values[name] = value.folded() }
  }

  values
}
