// Finds the episodes that a playlist's mix and rotations set aside, because its filters and caps
// would leave them out even if they were alone. If one of those took a turn, that would be wasted,
// and as it's never heard, it would waste the next turn too.
import ./filters { Matchers }
import ./library { Library }
import ./queue { Cut, Limits, play_seconds }
import ./recipe { Recipe }

// One of these serves all of a playlist's turns, so it has the filters and caps that follow the
// first of them. An episode that gets to a later rotation has passed the steps between, and passes
// them again here.
pub type Sieve {
  library: read Library,
  pub readonly pick: Size?,  // which starts this playlist's queue, so it can be played first
  filters: List<Matchers>,
  caps: List<Limits>,
  passes_filters: List<Bool?>,  // for each entry, so that none is tested twice
}

// `asked` is a last cap, after the recipe's own.
pub fn Sieve.new(library: Library, recipe: Recipe, asked: Limits, pick: Size?) -> Sieve {
  var filters = List<Matchers>(), caps = List<Limits>()
  for step in recipe.steps_after_turns() {
    match step {
      :filter(filter) => filters.push(filter.matchers())
      :cap(limits) => caps.push(limits)
      :sort(_) | :rotate_shows => {}
    }
  }

  caps.push(asked)
  passes_filters = List<Bool?>.filled(library.entries.size, none)
  Sieve { library, pick, filters, caps, passes_filters }
}

// Returns the items that take turns, and those that are set aside, each in the order that they had.
// The items are ready to play, with serials in order.
pub fn Sieve.split<T: Copy>(
  edit self,
  items: [T],
  cuts: Map<Size, Cut>,
  episode_of: fn(T) -> Size,
) -> (List<T>, List<T>) {
  var in_turns = List<T>(), aside = List<T>(), held_serials = Set<Size>()

  // A pick holds back the rest of its serial even if it isn't among the items, as in a rotation.
  if @pick is some(at) and not @keeps_alone(at, none) { @hold_serial(at, edit held_serials) }
  for item in items {
    at = episode_of(item)
    if not held_serials.has(@library.entries[at].shelf) and @keeps_alone(at, cuts.get(at)) {
      in_turns.push(item)
    } else {
      aside.push(item)
      @hold_serial(at, edit held_serials)
    }
  }

  (in_turns, aside)
}

fn Sieve.hold_serial(self, at: Size, edit held_serials: Set<Size>) {
  shelf = @library.entries[at].shelf
  if @library.shelves[shelf].is_serial { held_serials.add(shelf) }
}

fn Sieve.keeps_alone(edit self, at: Size, cut: Cut?) -> Bool {
  // Filters keep a pick, and it starts out whole, whatever a source gave.
  if at == @pick { return @fits_caps(at, none) }
  if not @fits_caps(at, cut) { return false }

  passes = @passes_filters[at] else @filters.all(filter => filter.keeps(@library, at))
  @passes_filters[at] = passes
  passes
}

// Each cap is handed what the one before it has left of the episode.
fn Sieve.fits_caps(self, at: Size, cut: Cut?) -> Bool {
  var seconds = play_seconds(@library, at, cut)
  speed = @library.shelves[@library.entries[at].shelf].speed
  for limits in @caps {
    seconds = limits.time_alone(seconds, speed) else return false
  }

  true
}
