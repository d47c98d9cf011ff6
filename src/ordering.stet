// The ways of putting episodes in order. A lane is the list of what one source or one show has for
// its turns.
import json { Json }
import ./fields { Field, Folded }
import ./library { Library }

// Takes one item from each lane in turn. A lane that runs out loses its turn.
fn interleave<T: Copy>(lanes: [List<T>]) -> List<T> {
  var mixed = List<T>(), open = List.filled_by(lanes.size, at => at), round = 0
  while not open.is_empty() {
    open.retain(at => round < lanes[at].size)
    for at in open { mixed.push(lanes[at][round]) }
    round += 1
  }

  mixed
}

expect interleave([[1, 2, 3], [], [4], [5, 6]]) == [1, 4, 5, 2, 6, 3]

// Lets the lanes take turns, starting with the one that has waited longest. If the first always
// went first, a listener with time for one episode would never get to the others. Ties keep their
// order.
pub fn take_turns<T: Copy>(
  library: Library,
  last_turns: Map<Text, Moment>,
  lanes: [List<T>],
  episode_of: fn(T) -> Size,
) -> List<T> {
  var turns = List.filled_by(
    lanes.size,
    at => (last_turn(library, last_turns, lanes[at].map(episode_of)), at),
  )
  turns.sort_by(((finished_at, _)) => (finished_at is not none, finished_at else Moment.epoch()))
  interleave(turns.map(((_, at)) => lanes[at]))
}

// Returns the latest turn of any show that has an episode in the lane.
fn last_turn(library: Library, last_turns: Map<Text, Moment>, lane: [Size]) -> Moment? {
  shelves = Set.of(lane.map(at => library.entries[at].shelf))
  shelves.filter_map(shelf => last_turns.get(library.shelves[shelf].id)).max()
}

pub fn rotate_shows(library: Library, last_turns: Map<Text, Moment>, items: [Size]) -> List<Size> {
  take_turns(
    library,
    last_turns,
    items.group_by(at => library.entries[at].shelf).values(),
    at => at,
  )
}

pub data Sort is Json { by: Field, descending: Bool = false }

// A listener's own field may hold several kinds of value, which go in the order of these rows.
fn sort_key(value: Folded) -> (Int, Int, Str) {
  match value {
    :flag(is_set) => (0, if is_set { 1 } else { 0 }, "")
    :number(number) => (1, number, "")
    :text(text) => (2, 0, text)
  }
}

// Ties keep their order, and episodes that lack the field come last.
pub fn Sort.arrange(self, library: Library, items: [Size]) -> List<Size> {
  var valued = List<(Folded, Size)>(), lacking = List<Size>()
  for at in items {
    if library.value(at, @by) is some(value) { valued.push((value, at)) } else { lacking.push(at) }
  }

  valued.sort_with((a, b) => {
    if @descending { sort_key(a.0) > sort_key(b.0) } else { sort_key(a.0) < sort_key(b.0) }
  })

  with_serials_in_order(library, valued.map(((_, at)) => at) + lacking)
}

// Each serial keeps the places that its episodes have, and fills them by number. Otherwise a sort
// by "newest first" would leave a Queue no choice but to refuse all but one of them.
fn with_serials_in_order(library: Library, items: [Size]) -> List<Size> {
  var waiting = items.sorted().reversed().group_by(at => library.entries[at].shelf)
  items.map(at => {
    shelf = library.entries[at].shelf
    if not library.shelves[shelf].is_serial { return at }
    waiting[shelf].pop() else panic("a show has as many episodes as places")
  })
}
