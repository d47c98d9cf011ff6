// The episodes that a playlist can draw on, as they stand for one listener at one moment. The rest
// of the program names an episode by its index in `entries`.
import ./fields { Field, Folded }
import ./listening { normal_speed, Position, Speed }

// A show. Apart from ids, the text here and in an Entry is only for comparing, so it's been folded.
pub data Shelf {
  id: Text,
  is_serial: Bool,
  speed: Speed = normal_speed,
  title: Text = "",
  category: Text = "",
  own_fields: Map<Text, Folded> = Map(),
}

pub data Entry {
  id: Text,
  shelf: Size,  // the index of its show in `Library.shelves`
  number: Int,
  is_heard: Bool,
  is_released: Bool,
  seconds_left: Size,  // at the listener's speed
  position: Position = 0,
  title: Text = "",
  length_seconds: Int = 0,
  age_seconds: Int = 0,
  own_fields: Map<Text, Folded> = Map(),
}

fn Entry.is_listed_before(self, other: Entry) -> Bool {
  @shelf < other.shelf or (@shelf == other.shelf and @number < other.number)
}

// It holds every episode of each of its shows, since any of them can hold a serial back.
pub type Library { pub readonly shelves: List<Shelf>, pub readonly entries: List<Entry> }
  claim every entry in @entries { entry.shelf < @shelves.size }
  claim every later in 0..@entries.size {
    every earlier in 0..later { @entries[earlier].is_listed_before(@entries[later]) }
  }

pub fn Library.new(take shelves: List<Shelf>, take entries: List<Entry>) -> Library {
  require every entry in entries { entry.shelf < shelves.size }
  require every at in 1..entries.size { entries[at - 1].is_listed_before(entries[at]) }

  Library { shelves, entries }
}

pub fn Library.find(self, id: Str) -> Size? { @entries.find_where(entry => entry.id == id) }

// Returns a show's episodes, by number.
pub fn Library.episodes_on(self, shelf: Size) -> List<Size> {
  first = @entries.partition_point(entry => entry.shelf < shelf)
  end = @entries.partition_point(entry => entry.shelf <= shelf)
  List.filled_by(end - first, offset => first + offset)
}

// An episode that lacks one of the listener's own fields takes it from its show.
pub fn Library.value(self, at: Size, field: Field) -> Folded? {
  entry = @entries[at]
  shelf = @shelves[entry.shelf]
  match field {
    :own(name) => entry.own_fields.get(name) else shelf.own_fields.get(name)
    :built_in(:title) => :text(entry.title)
    :built_in(:show_title) => :text(shelf.title)
    :built_in(:category) => :text(shelf.category)
    :built_in(:serial) => :flag(shelf.is_serial)
    :built_in(:started) => :flag(entry.position > 0)
    :built_in(:number) => :number(entry.number)
    :built_in(:length_seconds) => :number(entry.length_seconds)
    :built_in(:seconds_left) => :number(entry.seconds_left)
    :built_in(:age_seconds) => :number(entry.age_seconds)
  }
}

// Whether hearing `later` now would spoil `earlier`.
pub spec fn Library.spoils(self, later: Int, earlier: Int) -> Bool {
  0 <= later < @entries.size
    and 0 <= earlier < @entries.size
    and @entries[earlier].shelf == @entries[later].shelf
    and @shelves[@entries[later].shelf].is_serial
    and @entries[earlier].number < @entries[later].number
    and not @entries[earlier].is_heard
}

// Whether the episode could be played now, with nothing before it.
pub spec fn Library.can_lead(self, at: Int) -> Bool {
  entry = @entries.get(at) else return false
  entry.is_released
    and not entry.is_heard
    and every earlier in 0..@entries.size { not @spoils(at, earlier) }
}

// Returns the latest of the episodes that have to be heard before this one.
pub fn Library.prerequisite(self, at: Size) -> Size? {
  require at < @entries.size
  claim if result is some(found) { @spoils(at, found) }
  claim every earlier in 0..@entries.size {
    if @spoils(at, earlier) { result is some(found) and earlier <= found }
  }

  shelf = @entries[at].shelf
  if not @shelves[shelf].is_serial { return none }
  for earlier in reverse 0..at {
    if @entries[earlier].shelf != shelf { return none }
    if not @entries[earlier].is_heard { return earlier }
  }

  none
}
