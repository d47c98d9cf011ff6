// Compares queues and explanations with a slow, plain model, in thousands of small random worlds.
// The model shares some types with the program, but calls none of its code.
import error
import random
import ./explaining
import ./fields { Field, Value }
import ./filters { Condition, Filter }
import ./ordering { Sort }
import ./playback
import ./queue { Limits }
import ./recipe { Recipe, Source, Step }
import ./state { State }
import ./tracing { Omission, Place }
import ./worlds { ann, now, random_limits, random_world, Row, DrawnShow, World, world_of_parts }

fn Row.is_heard(self) -> Bool { @finished is not none or @position >= @length }

fn Row.percent_speed(self) -> Int { @show.own_speed else @show.usual_speed else 100 }

fn Row.seconds_until(self, stop: Int) -> Int {
  var seconds = 0
  while seconds * @percent_speed() < (stop - @position) * 100 { seconds += 1 }
  seconds
}

fn Row.seconds_left(self) -> Int { @seconds_until(@length) }

// An episode as it stands in a queue.
data Play { row: Row, stop: Int, cut_at: Place? = none }

fn Play.seconds(self) -> Int { @row.seconds_until(@stop) }

fn index_of(queue: [Play], row: Row) -> Size? { queue.find_where(play => play.row.id == row.id) }

fn holds(queue: [Play], row: Row) -> Bool { index_of(queue, row) is not none }

// Returns the first episode that `next` would spoil, if it were played after the queue.
fn World.spoiled(self, queue: [Play], next: Row) -> Row? {
  if not next.show.is_serial { return none }
  @rows.first_where(row => {
    row.show == next.show
      and row.number < next.number
      and not row.is_heard()
      and not queue.any(play => play.row.id == row.id and play.stop == row.length)
  })
}

// `at` is the place of the cap that has the limits, if there is one.
fn World.refusal(self, queue: [Play], play: Play, limits: Limits, at: Place?) -> Text? {
  (row, longer) = (play.row, queue + [play])
  has_cut = at is not none and queue.any(it => it.cut_at == at)
  for (reason, applies) in [
    ("heard", row.is_heard()),
    ("not_released", row.published > now),
    ("repeated", holds(queue, row)),
    ("episode_limit", is_over(longer.size, limits.episodes)),
    ("show_limit", is_over(longer.count(it => it.row.show == row.show), limits.per_show)),
    ("does_not_fit", has_cut or is_over(longer.sum(it => it.seconds()), limits.seconds)),
    ("waits_for_earlier_episode", @spoiled(queue, row) is not none),
  ] {
    if applies { return reason }
  }

  none
}

fn is_over(amount: Int, limit: Int?) -> Bool { limit is some(most) and amount > most }

fn World.capped(self, plays: [Play], limits: Limits = Limits {}, at: Place? = none) -> List<Play> {
  var queue = List<Play>()
  for play in plays {
    if @refusal(queue, play, limits, at) is none {
      queue.push(play)
    } else if limits.min_part_seconds is some(minimum) {
      timeless = Limits { episodes: limits.episodes, per_show: limits.per_show }
      if @refusal(queue, play, timeless, at) is not none { continue }

      var part = Play { ..play, cut_at: at }
      used = queue.sum(it => it.seconds())
      while is_over(used + part.seconds(), limits.seconds) { part.stop -= 1 }
      if part.seconds() >= minimum { return queue + [part] }
    }
  }

  queue
}

fn interleaved(lanes: [List<Play>]) -> List<Play> {
  List.filled_by(100, round => lanes.filter_map(lane => lane.get(round))).flat_map(round => round)
}

fn World.last_finished(self, show: DrawnShow) -> Int {
  @rows.filter(row => row.show == show).filter_map(row => row.finished).max() else -1
}

// This knows just the letters that a world uses.
fn plain(text: Str) -> Text {
  text.lower_ascii().replace("É", "é").replace("e\u{301}", "é")
}

fn Row.value(self, field: Field) -> Value? {
  match field {
    :own(name) => if @fields.has(name) { @fields[name] } else { @show.fields.get(name) }
    :built_in(:title) => :text(@title)
    :built_in(:show_title) => :text(@show.title)
    :built_in(:category) => :text(@show.category)
    :built_in(:serial) => :flag(@show.is_serial)
    :built_in(:started) => :flag(@position != 0)
    :built_in(:number) => :number(@number)
    :built_in(:length_seconds) => :number(@length)
    :built_in(:seconds_left) => :number(@seconds_left())
    :built_in(:age_seconds) => :number(now - @published)
  }
}

fn Row.meets(self, condition: Condition) -> Bool {
  op = condition.op
  match (@value(condition.field), condition.value) {
    (some(:flag(own)), :flag(wanted)) => own == wanted
    (some(:text(own)), :text(wanted)) =>
      plain(own) == plain(wanted) or (op is :contains and plain(own).contains(plain(wanted)))
    (some(:number(own)), :number(wanted)) if own < wanted => op is :below | :at_most
    (some(:number(own)), :number(wanted)) if own > wanted => op is :above | :at_least
    (some(:number(_)), :number(_)) => op is :equals | :at_most | :at_least
    else => false
  }
}

fn Row.passes(self, filter: Filter) -> Bool {
  filter.all_of.count(it => @meets(it)) == filter.all_of.size
    and filter.any_of.count(it => @meets(it)) >= min(filter.any_of.size, 1)
    and filter.none_of.count(it => @meets(it)) == 0
}

fn is_less(first: Value, second: Value) -> Bool {
  match (first, second) {
    (:flag(a), :flag(b)) => b and not a
    (:number(a), :number(b)) => a < b
    (:text(a), :text(b)) => plain(a) < plain(b)
    else => first is :flag(_) or second is :text(_)
  }
}

fn Row.goes_before(self, other: Row, sort: Sort) -> Bool {
  own = @value(sort.by) else return false
  theirs = other.value(sort.by) else return true
  if sort.descending { is_less(theirs, own) } else { is_less(own, theirs) }
}

// In a world with no other episodes, no serial's order holds the play back.
fn is_lost_alone(play: Play, later: [Step], pick: Row?) -> Bool {
  empty = World { shows: [], rows: [], playlists: [] }
  var left: List<Play> = [play]
  for step_index, step in later {
    place = Place { playlist: "alone", stage: :step, step_index }
    if step is :filter(_) | :cap(_) { left = empty.after(left, step, place, pick) }
  }

  left.is_empty()
}

fn set_aside(plays: [Play], later: [Step], pick: Row?) -> List<Play> {
  lost = plays.filter(play => is_lost_alone(play, later, pick))
  plays.filter(play => lost.any(it => {
    it == play
      or (it.row.show.is_serial
        and it.row.show == play.row.show
        and it.row.number < play.row.number)
  }))
}

// `aside` only matters to a rotation.
fn World.after(
  self,
  plays: [Play],
  step: Step,
  place: Place,
  pick: Row?,
  aside: [Play] = [],
) -> List<Play> {
  if step is :sort(_) | :rotate_shows and plays.first_where(it => it.row == pick) is some(picked) {
    return [picked] + @after(plays.filter(it => it.row != pick), step, place, none, aside)
  }

  match step {
    :cap(limits) => @capped(plays, limits, place)
    :filter(filter) => @capped(plays.filter(play => play.row == pick or play.row.passes(filter)))
    :sort(sort) => {
      var sorted = List<Play>()
      for play in plays {
        before = sorted.find_where(it => play.row.goes_before(it.row, sort))
        sorted.insert(before else sorted.size, play)
      }

      List.filled_by(sorted.size, at => {
        show = sorted[at].row.show
        in_order = plays.filter(play => play.row.show == show).sorted_by(play => play.row.number)
        if show.is_serial {
          in_order[sorted[..at].count(play => play.row.show == show)]
        } else {
          sorted[at]
        }
      })
    }
    :rotate_shows => {
      in_turns = plays.filter(play => not aside.has(play))
      var shows = List<DrawnShow>()
      for play in in_turns { shows.push_unique(play.row.show) }
      shows.sort_by(show => @last_finished(show))
      interleaved(shows.map(show => in_turns.filter(play => play.row.show == show)))
        + plays.filter(play => aside.has(play))
    }
  }
}

// Returns none if Ann can't use the playlist.
fn World.recipe(self, id: Str) -> Recipe? {
  listing = @playlists[id.to_int() else panic("an id is an index")]
  if listing.standing is :own | :shared { listing.recipe } else { none }
}

fn World.offered_by(self, source: Source) -> List<Play> {
  rows = @rows.filter(row => not row.show.is_deleted)
  offered = match source {
    :show(id) => rows.filter(row => row.show.id == id)
    :playlist(id) => return @queue(id)
    :following => rows.filter(row => row.show.is_followed).sorted_by(row => plain(row.show.title))
  }

  offered.map(row => Play { row, stop: row.length })
}

fn World.mixed(self, recipe: Recipe, asked: Limits, pick: Row?) -> List<Play> {
  lanes = recipe.sources.map(source => @capped(@offered_by(source)))
  offered = lanes.flat_map(lane => lane).map(it => as_picked(it, pick))
  if recipe.mix is :in_order { return offered }

  aside = set_aside(offered, recipe.steps + [Step.cap(asked)], pick)
  in_turns = lanes.map(lane => lane.filter(it => not aside.has(as_picked(it, pick))))
  interleaved(in_turns.sorted_by(lane => lane.map(it => @last_finished(it.row.show)).max() else -1))
    + aside
}

fn as_picked(play: Play, pick: Row?) -> Play {
  if play.row == pick { Play { row: play.row, stop: play.row.length } } else { play }
}

fn in_front(pick: Row?) -> List<Play> {
  if pick is some(row) { [Play { row, stop: row.length }] } else { [] }
}

// A pick that couldn't be played first counts as none.
fn World.usable(self, pick: Row?) -> Row? { @capped(in_front(pick)).first()?.row }

// Returns a playlist's queue after only its first steps, and before the request's cap.
fn World.queue(
  self,
  id: Str,
  asked: Limits = Limits {},
  pick: Row? = none,
  step_count: Int = 99,
) -> List<Play> {
  recipe = @recipe(id) else return []
  var plays = @capped(in_front(pick) + @mixed(recipe, asked, pick))
  for step_index, step in recipe.steps.first_items(step_count) {
    later = recipe.steps[step_index + 1..] + [Step.cap(asked)]
    aside = if step is :rotate_shows { set_aside(plays, later, pick) } else { [] }
    plays = @after(plays, step, Place { playlist: id, stage: :step, step_index, step }, pick, aside)
  }

  plays
}

fn World.sent(self, id: Str, asked: Limits, pick: Row?) -> List<Play> {
  @capped(@queue(id, asked, @usable(pick)), asked, Place { playlist: id, stage: :request })
}

// What's behind a playlist that Ann can't use isn't listed, since that's its author's business.
fn World.unavailable(self, source: Source) -> List<Source> {
  match source {
    :show(id) => if @shows.any(show => show.id == id and show.is_deleted) { [source] } else { [] }
    :playlist(id) => (@recipe(id) else return [source]).sources.flat_map(it => @unavailable(it))
    :following => []
  }
}

// Says why a row that was offered at that place didn't get through.
fn World.omission(self, at: Place, offered: [Play], limits: Limits, row: Row) -> Omission {
  index = index_of(offered, row) else panic("the row was offered")
  ahead = @capped(offered[..index], limits, at)
  reason = @refusal(ahead, offered[index], limits, at) else panic("it was refused")
  if reason != "waits_for_earlier_episode" { return Omission { at, reason } }
  Omission { at, reason, waits_for: @spoiled(@capped(offered, limits, at), row)?.id }
}

// Lists every place where a row was lost on its way to a queue that lacks it.
fn World.omissions(
  self,
  id: Str,
  row: Row,
  asked: Limits = Limits {},
  pick: Row? = none,
) -> List<Omission> {
  recipe = @recipe(id) else return []
  for step_index, step in reverse recipe.steps {
    offered = @queue(id, asked, pick, step_index)
    if not holds(offered, row) { continue }
    at = Place { playlist: id, stage: :step, step_index, step }
    omission = match step {
      :cap(limits) => @omission(at, offered, limits, row)
      :filter(filter) if not row.passes(filter) => Omission { at, reason: "filtered_out" }
      :filter(filter) => {
        kept = offered.filter(it => it.row == pick or it.row.passes(filter))
        @omission(at, kept, Limits {}, row)
      }
      :sort(_) | :rotate_shows => panic("putting rows in order loses none")
    }

    return [omission]
  }

  sourced = recipe.sources.flat_map(source => @offered_by(source))
  if holds(sourced, row) {
    // The mix lacks the rows that can't be played.
    offered = in_front(pick) + @mixed(recipe, asked, pick) + sourced
    return [@omission(Place { playlist: id, stage: :sources }, offered, Limits {}, row)]
  }

  var found = List<Omission>()
  for source in recipe.sources {
    :playlist(source_id) = source else continue
    for omission in @omissions(source_id, row) { found.push_unique(omission) }
  }

  found
}

fn World.left_out(self, id: Str, asked: Limits, pick: Row?, row: Row) -> List<Omission> {
  if holds(@sent(id, asked, pick), row) { return [] }
  if row == pick and @usable(pick) is none {
    return [@omission(Place { playlist: id, stage: :sources }, in_front(pick), Limits {}, row)]
  }

  after_steps = @queue(id, asked, @usable(pick))
  if holds(after_steps, row) {
    return [@omission(Place { playlist: id, stage: :request }, after_steps, asked, row)]
  }

  found = @omissions(id, row, asked, @usable(pick))
  if not found.is_empty() { return found }
  [Omission { at: Place { playlist: id, stage: :sources }, reason: "not_in_sources" }]
}

fn reply_for_ann(state: State, id: Str, asked: Limits, pick: Row?) -> playback.QueueReply {
  playback.queue_reply(state, ann(), id, asked, Moment.from_seconds(now), pick?.id)
}

fn explain_to_ann(
  state: State,
  id: Str,
  row: Row,
  asked: Limits,
  pick: Row?,
) -> explaining.Explanation {
  explaining.explanation(state, ann(), id, row.id, asked, Moment.from_seconds(now), pick?.id)
}

const playlist_ids: List<Text> = ["0", "1", "2", "3"]

// Each seed is run with no pick, and every third one again with a pick.
fn runs(seeds: Size) -> List<(Int, Bool)> {
  List.filled_by(seeds, seed => (seed, false)) + List.filled_by(seeds / 3, at => (3 * at, true))
}

test "a queue is the one that the model makes" {
  set_time_limit(4m)
  var long_queues = 0, partial_queues = 0, parts = 0, inner_parts = 0
  var led = 0, cut_picks = 0, lost_picks = 0
  for (seed, has_pick) in runs(7_000) {
    var rng = random.new(seed)
    world = if seed < 5_000 { random_world(edit rng) } else { world_of_parts(edit rng) }
    (state, asked) = (world.stored(), random_limits(edit rng))
    pick = if has_pick { world.random_pick(edit rng) } else { none }
    for id in playlist_ids {
      if world.recipe(id) is none {
        expect reply_for_ann(state, id, asked, pick) fails error.Error { status: 404, .. }
        continue
      }

      reply = reply_for_ann(state, id, asked, pick)
      wanted = world.sent(id, asked, pick)
      expect reply.items.map(it => it.episode.value.id) == wanted.map(it => it.row.id)
      expect reply.total_seconds == wanted.sum(it => it.seconds())
      for at, item in reply.items {
        Play { row, stop, .. } = wanted[at]
        expect item.position_seconds == row.position and item.stop_seconds == stop
        expect item.speed.units == row.percent_speed() and item.seconds_left == row.seconds_left()
        expect item.play_seconds == row.seconds_until(stop)
        if stop < row.length { parts += 1 }
        if stop < row.length and at + 1 < wanted.size { inner_parts += 1 }
      }

      if world.usable(pick) is some(row) {
        if not holds(wanted, row) {
          lost_picks += 1
        } else if wanted[0].stop < row.length {
          cut_picks += 1
        } else {
          led += 1
        }
      }

      missing = Set.of(world.unavailable(:playlist(id)))
      expect Set.of(reply.unavailable) == missing and reply.unavailable.size == missing.size
      if reply.items.size >= 3 { long_queues += 1 }
      if reply.items.size > 0 and missing.size > 0 { partial_queues += 1 }
    }
  }

  // Otherwise the worlds are too empty to show anything.
  expect long_queues > 4_700 and partial_queues > 1_400
  expect parts > 3_400 and inner_parts > 270
  expect led > 2_000 and cut_picks > 150 and lost_picks > 500
}

test "an explanation is the one that the model gives" {
  set_time_limit(12m)
  var reasons = Map<Text, Int>(), lost_twice = 0, cut_in_source = 0
  var picks_reasons = Map<Text, Int>()
  for (seed, has_pick) in runs(2_700) {
    var rng = random.new(seed)
    world = if seed < 2_000 { random_world(edit rng) } else { world_of_parts(edit rng) }
    (state, asked) = (world.stored(), random_limits(edit rng))
    pick = if has_pick { world.random_pick(edit rng) } else { none }
    for id in playlist_ids.filter(id => world.recipe(id) is not none) {
      wanted = world.sent(id, asked, pick)
      for row in world.rows {
        if row.show.is_deleted {
          expect explain_to_ann(state, id, row, asked, pick) fails error.Error { status: 404, .. }
          continue
        }

        told = explain_to_ann(state, id, row, asked, pick)
        expect told.index == index_of(wanted, row)
        expect told.cut_at == wanted.first_where(it => it.row == row)?.cut_at
        expect told.left_out == world.left_out(id, asked, pick, row)
        expect told.in_queue == told.left_out.is_empty()
        expect Set.of(told.unavailable) == Set.of(world.unavailable(:playlist(id)))

        for omission in told.left_out { reasons.increment(omission.reason) }
        if row == pick and told.left_out is [omission] { picks_reasons.increment(omission.reason) }
        if told.left_out.size > 1 { lost_twice += 1 }
        if told.cut_at is some(place) and place.playlist != id { cut_in_source += 1 }
      }
    }
  }

  // The worlds reach each of README.md's eight reasons, and episodes that several sources lose.
  expect reasons.size == 8 and reasons.all((_, count) => count > 700) and lost_twice > 700
  expect cut_in_source > 140

  // A pick is never `not_in_sources` or `filtered_out`.
  expect picks_reasons.size == 6 and picks_reasons.all((_, count) => count > 40)
}
