// Draws the small random worlds that model.tests and laws.tests run in, and stores them as the
// server would.
import random { Rng }
import server/private_rows { Private }
import server/saved_state
import ./access
import ./catalog { Episode, EpisodeDetails, Show }
import ./fields { Field, Fields, Kind, Name, Property, Value }
import ./filters { Condition, Filter, Operator }
import ./listening { Follow, Progress, Speed }
import ./ordering { Sort }
import ./queue { Limits }
import ./recipe { Mix, Playlist, Recipe, Source, Step }
import ./state { State }

pub const now = 1_000

// The listener whose queues are tested.
pub fn ann() -> access.Viewer {
  access.writer_for(saved_state.fake_tx("ann", Moment.epoch()))
}

// All that's true of a show for Ann.
pub data DrawnShow {
  id: Text,
  title: Text,
  category: Text,
  is_serial: Bool,
  is_followed: Bool,
  is_deleted: Bool,
  own_speed: Int?,    // in percent, and only if she follows it
  usual_speed: Int?,  // in percent, and the same for every show
  fields: Fields,
}

// All that's true of an episode for Ann. Times are in seconds.
pub data Row {
  id: Text,
  show: DrawnShow,
  number: Int,
  title: Text,
  length: Int,
  published: Int,
  position: Int,
  finished: Int?,
  fields: Fields,
}

// Ann wrote her `own` playlists, and Bo wrote the rest.
pub type Standing = own | shared | unshared | deleted

pub data Listing { recipe: Recipe, standing: Standing }

// A playlist's id is its index, and it only draws on those before it.
pub data World { shows: List<DrawnShow>, rows: List<Row>, playlists: List<Listing> }

fn sometimes(edit rng: Rng, one_in: Int, below: Int) -> Int? {
  if rng.below(one_in) == 0 { rng.below(below) } else { none }
}

pub fn random_limits(edit rng: Rng) -> Limits {
  seconds = sometimes(edit rng, 2, 60)
  Limits {
    seconds,
    episodes: sometimes(edit rng, 4, 6),
    per_show: sometimes(edit rng, 4, 3),
    min_part_seconds: if seconds is not none and rng.below(3) > 0 {
      1 + rng.below(8)
    } else {
      none
    },
  }
}

fn one_of<T: Copy>(edit rng: Rng, choices: [T]) -> T { choices[rng.below(choices.size)] }

// Some differ only in case, or in how an accent is typed, and some contain others.
const words: List<Text> = ["a", "B", "ab", "AB", "a b", "é", "É", "E\u{301}b"]
const names: List<Name> = ["rating", "mood"]

fn random_value(edit rng: Rng, kind: Kind) -> Value {
  match kind {
    :flag => :flag(rng.below(2) == 0)
    :number => :number(rng.below(16) - 2)
    :text => :text(one_of(edit rng, words))
  }
}

fn random_fields(edit rng: Rng) -> Fields {
  var drawn = Map<Name, Value>()
  for name in names {
    kind = one_of(edit rng, Kind.all)
    if rng.below(2) == 0 { drawn[name] = random_value(edit rng, kind) }
  }

  drawn
}

fn random_field(edit rng: Rng) -> Field {
  if rng.below(3) == 0 { return :own(one_of(edit rng, names)) }
  :built_in(one_of(edit rng, Property.all))
}

fn random_condition(edit rng: Rng) -> Condition {
  field = random_field(edit rng)
  kind = if field is :built_in(property) { property.kind } else { one_of(edit rng, Kind.all) }
  ops: List<Operator> = match kind {
    :flag => [:equals]
    :number => [:equals, :below, :at_most, :at_least, :above]
    :text => [:equals, :contains]
  }

  Condition { field, op: one_of(edit rng, ops), value: random_value(edit rng, kind) }
}

fn random_conditions(edit rng: Rng) -> List<Condition> {
  count = sometimes(edit rng, 2, 3) else 0
  List.filled_by(count, _ => random_condition(edit rng))
}

fn random_step(edit rng: Rng) -> Step {
  match rng.below(4) {
    0 => :filter(Filter {
      all_of: random_conditions(edit rng),
      any_of: random_conditions(edit rng),
      none_of: random_conditions(edit rng),
    })
    1 => :sort(Sort { by: random_field(edit rng), descending: rng.below(2) == 0 })
    2 => :rotate_shows
    else => :cap(random_limits(edit rng))
  }
}

fn random_speed(edit rng: Rng) -> Int? { 25 + (try sometimes(edit rng, 2, 200)) }

fn random_show(edit rng: Rng, id: Str, usual_speed: Int?) -> DrawnShow {
  is_followed = rng.below(3) > 0
  DrawnShow {
    id,
    title: one_of(edit rng, words),
    category: one_of(edit rng, words),
    is_serial: rng.below(2) == 0,
    is_followed,
    is_deleted: rng.below(10) == 0,
    own_speed: if is_followed { random_speed(edit rng) } else { none },
    usual_speed,
    fields: random_fields(edit rng),
  }
}

fn random_row(edit rng: Rng, show: DrawnShow, at: Int) -> Row {
  Row {
    id: "{rng.below(1_000)}{show.id}{at}",
    show,
    number: 3 * at + rng.below(3),
    title: one_of(edit rng, words),
    length: 1 + rng.below(20),
    published: now + 1 - rng.below(15),
    position: sometimes(edit rng, 3, 12) else 0,
    finished: sometimes(edit rng, 5, 3),
    fields: random_fields(edit rng),
  }
}

fn random_listing(edit rng: Rng, id: Int, shows: [DrawnShow]) -> Listing {
  sources = List.filled_by(1 + rng.below(3), _ => match rng.below(2 + 2 * id) {
    0 => Source.following
    1 | 2 => Source.show(one_of(edit rng, shows).id)
    else => Source.playlist("{rng.below(id)}")
  })

  mix = one_of(edit rng, Mix.all)
  steps = List.filled_by(rng.below(4), _ => random_step(edit rng))
  standing: Standing = match rng.below(12) {
    0 => :deleted
    1 => :unshared
    2..=4 => :own
    else => :shared
  }

  Listing { recipe: Recipe { name: "Any", sources, mix, steps }, standing }
}

pub fn random_world(edit rng: Rng) -> World {
  usual_speed = random_speed(edit rng)

  // One show's id begins with another's, so a search by prefix would mix them up.
  shows = ["a", "ab", "c"].map(id => random_show(edit rng, id, usual_speed))
  var rows = List<Row>()
  for show in shows {
    for at in 0..rng.below(8) { rows.push(random_row(edit rng, show, at)) }
  }

  World { shows, rows, playlists: List.filled_by(4, id => random_listing(edit rng, id, shows)) }
}

// In other worlds, a part seldom meets another source or a later step.
pub fn world_of_parts(edit rng: Rng) -> World {
  var world = random_world(edit rng)
  shows = world.shows
  for edit listing in world.playlists {
    var steps = listing.recipe.steps.filter(step => step is not :filter(_))
    cap = Limits { seconds: 5 + rng.below(50), min_part_seconds: 1 + rng.below(5) }
    if rng.below(3) > 0 { steps.insert(rng.below(steps.size + 1), :cap(cap)) }
    listing.recipe.steps = steps
    listing.recipe.sources += [Source.show(one_of(edit rng, shows).id)]
  }

  world
}

// Returns any episode that's still stored, whether or not Ann can play it.
pub fn World.random_pick(self, edit rng: Rng) -> Row? {
  stored = @rows.filter(row => not row.show.is_deleted)
  if stored.is_empty() { none } else { one_of(edit rng, stored) }
}

fn store_fields(edit state: State, subject: Str, own: Fields) {
  if not own.is_empty() { state.fields.put(("ann", subject), Private("ann", own)) }
  others: Fields = Map.of(names, name => (name, Value.number(5)))
  state.fields.put(("bo", subject), Private("bo", others))
}

fn store_show(edit state: State, show: DrawnShow) {
  DrawnShow { id, title, category, is_serial, .. } = show
  state.shows.put(id, Show { publisher: "pat", title, category, is_serial })
  store_fields(edit state, id, show.fields)

  follow = Follow { speed: show.own_speed.map(percent => Speed.units(percent)) }
  if show.is_followed { state.follows.put(("ann", id), Private("ann", follow)) }
  if show.usual_speed is some(percent) {
    state.speeds.put("ann", Private("ann", Speed.units(percent)))
  }

  state.follows.put(("bo", id), Private("bo", Follow { speed: Speed(4) }))
  state.speeds.put("bo", Private("bo", Speed(5)))
}

fn store_row(edit state: State, row: Row) {
  details = EpisodeDetails {
    number: row.number,
    title: row.title,
    length_seconds: row.length,
    published_at: Moment.from_seconds(row.published),
    audio_url: "https://audio.example",
  }

  state.episodes.put(row.id, Episode { show: row.show.id, details })
  store_fields(edit state, row.id, row.fields)

  updated_at = Moment.from_seconds(row.finished else 9)
  progress = Progress {
    position: row.position,
    is_finished: row.finished is not none,
    updated_at,
    show: row.show.id,
  }

  if progress.position > 0 or progress.is_finished {
    state.progress.put(("ann", row.id), Private("ann", progress))
  }

  state.progress.put(("bo", row.id), Private("bo", Progress { ..progress, is_finished: true }))
}

// Bo follows, has heard and has rated everything, and none of that should show in Ann's queues.
pub fn World.stored(self) -> State {
  var state = State {}
  for show in @shows { store_show(edit state, show) }
  for row in @rows { store_row(edit state, row) }

  // This leaves Ann's progress, fields and follows behind.
  for show in @shows {
    if show.is_deleted { state.remove_show(show.id) }
  }

  for id, listing in @playlists {
    if listing.standing is :deleted { continue }
    author = if listing.standing is :own { "ann" } else { "bo" }
    playlist = Playlist { recipe: listing.recipe, is_shared: listing.standing is :shared }
    state.playlists.put("{id}", Private(author, playlist))
  }

  state
}
