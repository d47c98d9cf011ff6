// Compares queues and explanations with a slow, plain model, in thousands of small random worlds.
// The model shares some types with the program, but calls none of its code.
import error
import random
import server/saved_state
import ./access
import ./fields { Field, Value }
import ./filters { Condition, Filter }
import ./ordering { Sort }
import ./playback
import ./queue { Limits }
import ./recipe { Recipe, Source, Step }
import ./state { State }
import ./tracing { Omission, Place }
import ./worlds { now, random_limits, random_world, Row, Series, World }

fn Row.is_heard(self) -> Bool { @finished is not none or @position >= @length }

fn Row.percent_speed(self) -> Int { @show.own_speed else @show.usual_speed else 100 }

fn Row.seconds_left(self) -> Int {
  var seconds = 0
  while seconds * @percent_speed() < (@length - @position) * 100 { seconds += 1 }
  seconds
}

// Returns the first episode that `next` would spoil, if it were played after the queue.
fn World.spoiled(self, queue: [Row], next: Row) -> Row? {
  if not next.show.is_serial { return none }
  @rows.first_where(row => {
    row.show == next.show and row.number < next.number and not row.is_heard() and not queue.has(row)
  })
}

fn World.refusal(self, queue: [Row], row: Row, limits: Limits) -> Text? {
  longer = queue + [row]
  for (reason, applies) in [
    ("heard", row.is_heard()),
    ("not_released", row.published > now),
    ("repeated", queue.has(row)),
    ("episode_limit", is_over(longer.size, limits.episodes)),
    ("show_limit", is_over(longer.count(it => it.show == row.show), limits.per_show)),
    ("does_not_fit", is_over(longer.sum(it => it.seconds_left()), limits.seconds)),
    ("waits_for_earlier_episode", @spoiled(queue, row) is not none),
  ] {
    if applies { return reason }
  }

  none
}

fn is_over(amount: Int, limit: Int?) -> Bool { limit is some(most) and amount > most }

fn World.capped(self, rows: [Row], limits: Limits = Limits {}) -> List<Row> {
  var queue = List<Row>()
  for row in rows {
    if @refusal(queue, row, limits) is none { queue.push(row) }
  }

  queue
}

fn interleaved(lanes: [List<Row>]) -> List<Row> {
  List.filled_by(100, round => lanes.filter_map(lane => lane.get(round))).flat_map(round => round)
}

fn World.last_finished(self, show: Series) -> Int {
  @rows.filter(row => row.show == show).filter_map(row => row.finished).max() else -1
}

// This knows just the letters that a world uses.
fn plain(text: Str) -> Text {
  text.lower_ascii().replace("É", "é").replace("e\u{301}", "é")
}

fn Row.value(self, field: Field) -> Value? {
  match field {
    :own(name) => if @fields.has(name) { @fields[name] } else { @show.fields.get(name) }
    :built_in(:title) => :text(@title)
    :built_in(:show_title) => :text(@show.title)
    :built_in(:category) => :text(@show.category)
    :built_in(:serial) => :flag(@show.is_serial)
    :built_in(:started) => :flag(@position != 0)
    :built_in(:number) => :number(@number)
    :built_in(:length_seconds) => :number(@length)
    :built_in(:seconds_left) => :number(@seconds_left())
    :built_in(:age_seconds) => :number(now - @published)
  }
}

fn Row.meets(self, condition: Condition) -> Bool {
  op = condition.op
  match (@value(condition.field), condition.value) {
    (some(:flag(own)), :flag(wanted)) => own == wanted
    (some(:text(own)), :text(wanted)) =>
      plain(own) == plain(wanted) or (op is :contains and plain(own).contains(plain(wanted)))
    (some(:number(own)), :number(wanted)) if own < wanted => op is :below | :at_most
    (some(:number(own)), :number(wanted)) if own > wanted => op is :above | :at_least
    (some(:number(_)), :number(_)) => op is :equals | :at_most | :at_least
    else => false
  }
}

fn Row.passes(self, filter: Filter) -> Bool {
  filter.all_of.count(it => @meets(it)) == filter.all_of.size
    and filter.any_of.count(it => @meets(it)) >= min(filter.any_of.size, 1)
    and filter.none_of.count(it => @meets(it)) == 0
}

fn is_less(first: Value, second: Value) -> Bool {
  match (first, second) {
    (:flag(a), :flag(b)) => b and not a
    (:number(a), :number(b)) => a < b
    (:text(a), :text(b)) => plain(a) < plain(b)
    else => first is :flag(_) or second is :text(_)
  }
}

fn Row.goes_before(self, other: Row, sort: Sort) -> Bool {
  own = @value(sort.by) else return false
  theirs = other.value(sort.by) else return true
  if sort.descending { is_less(theirs, own) } else { is_less(own, theirs) }
}

fn World.after(self, rows: [Row], step: Step) -> List<Row> {
  match step {
    :cap(limits) => @capped(rows, limits)
    :filter(filter) => @capped(rows.filter(row => row.passes(filter)))
    :sort(sort) => {
      var sorted = List<Row>()
      for row in rows {
        sorted.insert(sorted.find_where(it => row.goes_before(it, sort)) else sorted.size, row)
      }

      List.filled_by(sorted.size, at => {
        show = sorted[at].show
        in_order = rows.filter(row => row.show == show).sorted_by(row => row.number)
        if show.is_serial {
          in_order[sorted[..at].count(row => row.show == show)]
        } else {
          sorted[at]
        }
      })
    }
    :rotate_shows => {
      var shows = List<Series>()
      for row in rows { shows.push_unique(row.show) }
      shows.sort_by(show => @last_finished(show))
      interleaved(shows.map(show => rows.filter(row => row.show == show)))
    }
  }
}

// Returns none if Ann can't use the playlist.
fn World.recipe(self, id: Str) -> Recipe? {
  listing = @playlists[id.to_int() else panic("an id is an index")]
  if listing.standing is :own | :shared { listing.recipe } else { none }
}

fn World.offered_by(self, source: Source) -> List<Row> {
  rows = @rows.filter(row => not row.show.is_deleted)
  match source {
    :show(id) => rows.filter(row => row.show.id == id)
    :playlist(id) => @queue(id)
    :following => rows.filter(row => row.show.is_followed).sorted_by(row => plain(row.show.title))
  }
}

fn World.mixed(self, recipe: Recipe) -> List<Row> {
  lanes = recipe.sources.map(source => @capped(@offered_by(source)))
  if recipe.mix is :in_order { return lanes.flat_map(lane => lane) }
  interleaved(lanes.sorted_by(lane => lane.map(row => @last_finished(row.show)).max() else -1))
}

// Returns a playlist's queue after only its first steps.
fn World.queue(self, id: Str, step_count: Int = 99) -> List<Row> {
  recipe = @recipe(id) else return []
  var rows = @capped(@mixed(recipe))
  for step in recipe.steps.first_items(step_count) { rows = @after(rows, step) }
  rows
}

// What's behind a playlist that Ann can't use isn't listed, since that's its author's business.
fn World.unavailable(self, source: Source) -> List<Source> {
  match source {
    :show(id) => if @shows.any(show => show.id == id and show.is_deleted) { [source] } else { [] }
    :playlist(id) => (@recipe(id) else return [source]).sources.flat_map(it => @unavailable(it))
    :following => []
  }
}

// Says why a row that was offered at that place didn't get through.
fn World.omission(self, at: Place, offered: [Row], limits: Limits, row: Row) -> Omission {
  turn = offered.find(row) else panic("the row was offered")
  reason = @refusal(@capped(offered[..turn], limits), row, limits) else panic("it was refused")
  if reason != "waits_for_earlier_episode" { return Omission { at, reason } }
  Omission { at, reason, waits_for: @spoiled(@capped(offered, limits), row)?.id }
}

// Lists every place where a row was lost on its way to a queue that lacks it.
fn World.omissions(self, id: Str, row: Row) -> List<Omission> {
  recipe = @recipe(id) else return []
  for step_index, step in reverse recipe.steps {
    offered = @queue(id, step_index)
    if not offered.has(row) { continue }
    at = Place { playlist: id, stage: :step, step_index, step }
    omission = match step {
      :cap(limits) => @omission(at, offered, limits, row)
      :filter(filter) if not row.passes(filter) => Omission { at, reason: "filtered_out" }
      :filter(filter) => @omission(at, offered.filter(it => it.passes(filter)), Limits {}, row)
      :sort(_) | :rotate_shows => panic("putting rows in order loses none")
    }

    return [omission]
  }

  sourced = recipe.sources.flat_map(source => @offered_by(source))
  if sourced.has(row) {
    return [@omission(Place { playlist: id, stage: :sources }, sourced, Limits {}, row)]
  }

  var found = List<Omission>()
  for source in recipe.sources {
    :playlist(part) = source else continue
    for omission in @omissions(part, row) { found.push_unique(omission) }
  }

  found
}

fn World.left_out(self, id: Str, asked: Limits, row: Row) -> List<Omission> {
  whole = @queue(id)
  if @capped(whole, asked).has(row) { return [] }
  if whole.has(row) {
    return [@omission(Place { playlist: id, stage: :request }, whole, asked, row)]
  }

  found = @omissions(id, row)
  if not found.is_empty() { return found }
  [Omission { at: Place { playlist: id, stage: :sources }, reason: "not_in_sources" }]
}

fn ann() -> access.Viewer {
  access.writer_for(saved_state.fake_tx("ann", Moment.epoch()))
}

fn reply_for_ann(state: State, id: Str, asked: Limits) -> playback.QueueReply {
  playback.queue_reply(state, ann(), id, asked, Moment.from_seconds(now))
}

fn explain_to_ann(state: State, id: Str, row: Row, asked: Limits) -> playback.Explanation {
  playback.explanation(state, ann(), id, row.id, asked, Moment.from_seconds(now))
}

const playlist_ids: List<Text> = ["0", "1", "2", "3"]

test "a queue is the one that the model makes" {
  var long_queues = 0, partial_queues = 0
  for seed in 0..5_000 {
    var rng = random.new(seed)
    (world, asked) = (random_world(edit rng), random_limits(edit rng))
    state = world.stored()
    for id in playlist_ids {
      if world.recipe(id) is none {
        expect reply_for_ann(state, id, asked) fails error.Error { status: 404, .. }
        continue
      }

      reply = reply_for_ann(state, id, asked)
      expect reply.items.map(
        it => (it.episode.value.id, it.position_seconds, it.speed.units, it.seconds_left)
      )
        == world.capped(world.queue(id), asked)
          .map(it => (it.id, it.position, it.percent_speed(), it.seconds_left()))

      missing = Set.of(world.unavailable(:playlist(id)))
      expect Set.of(reply.unavailable) == missing and reply.unavailable.size == missing.size
      if reply.items.size >= 3 { long_queues += 1 }
      if reply.items.size > 0 and missing.size > 0 { partial_queues += 1 }
    }
  }

  // Otherwise the worlds are too empty to show anything.
  expect long_queues > 3_500 and partial_queues > 1_000
}

test "an explanation is the one that the model gives" {
  set_time_limit(8m)
  var reasons = Map<Text, Int>(), lost_twice = 0
  for seed in 0..2_000 {
    var rng = random.new(seed)
    (world, asked) = (random_world(edit rng), random_limits(edit rng))
    state = world.stored()
    for id in playlist_ids.filter(id => world.recipe(id) is not none) {
      for row in world.rows {
        if row.show.is_deleted {
          expect explain_to_ann(state, id, row, asked) fails error.Error { status: 404, .. }
          continue
        }

        told = explain_to_ann(state, id, row, asked)
        expect told.index == world.capped(world.queue(id), asked).find(row)
        expect told.left_out == world.left_out(id, asked, row)
        expect told.in_queue == told.left_out.is_empty()
        expect Set.of(told.unavailable) == Set.of(world.unavailable(:playlist(id)))

        for omission in told.left_out { reasons.increment(omission.reason) }
        if told.left_out.size > 1 { lost_twice += 1 }
      }
    }
  }

  // The worlds reach each of README.md's eight reasons, and episodes that several sources lose.
  expect reasons.size == 8 and reasons.all((_, count) => count > 500) and lost_twice > 500
}
