// Compares queues and explanations with a slow, plain model, in thousands of small random worlds.
// The model shares the recipe's types with the program, but calls none of its code.
import random
import server/saved_state
import ./access
import ./plan
import ./playback
import ./queue { Limits }
import ./recipe { Step }
import ./state { State }
import ./worlds { now, random_limits, random_world, Row, World }

fn Row.is_heard(self) -> Bool { @finished is not none or @position >= @length }

fn Row.seconds_left(self) -> Int {
  var seconds = 0
  while seconds * @percent_speed < (@length - @position) * 100 { seconds += 1 }
  seconds
}

fn World.would_spoil(self, queue: [Row], next: Row) -> Bool {
  next.is_serial and @rows.any(row => {
    row.show == next.show and row.number < next.number and not row.is_heard() and not queue.has(row)
  })
}

fn World.capped(self, rows: [Row], limits: Limits = Limits {}) -> List<Row> {
  var queue = List<Row>()
  for row in rows {
    longer = queue + [row]
    is_refused = row.is_heard()
      or row.published > now
      or queue.has(row)
      or @would_spoil(queue, row)
      or (limits.seconds is some(most) and longer.sum(it => it.seconds_left()) > most)
      or (limits.episodes is some(most) and longer.size > most)
      or (limits.per_show is some(most) and longer.count(it => it.show == row.show) > most)
    if not is_refused { queue = longer }
  }

  queue
}

fn interleaved(lanes: [List<Row>]) -> List<Row> {
  List.filled_by(100, round => lanes.filter_map(lane => lane.get(round))).flat_map(round => round)
}

fn World.last_finished(self, show: Str) -> Int {
  @rows.filter(row => row.show == show).filter_map(row => row.finished).max() else -1
}

// A world's filters and sorts are all about the length.
fn World.after(self, rows: [Row], step: Step) -> List<Row> {
  match step {
    :cap(limits) => @capped(rows, limits)
    :filter(filter) => {
      :number(most) = filter.all_of[0].value else panic("a length is a number")
      @capped(rows.filter(row => row.length <= most))
    }
    :sort(sort) => {
      sorted = rows.sorted_by(row => if sort.descending { -row.length } else { row.length })
      List.filled_by(sorted.size, at => {
        show = sorted[at].show
        in_order = rows.filter(row => row.show == show).sorted_by(row => row.number)
        if sorted[at].is_serial {
          in_order[sorted[..at].count(row => row.show == show)]
        } else {
          sorted[at]
        }
      })
    }
    :rotate_shows => {
      shows = Set.of(rows.map(row => row.show)).keys().sorted_by(show => @last_finished(show))
      interleaved(shows.map(show => rows.filter(row => row.show == show)))
    }
  }
}

// Returns a playlist's queue after only its first steps.
fn World.queue(self, id: Str, step_count: Int = 99) -> List<Row> {
  recipe = @recipes[id.to_int() else panic("an id is an index")]
  lanes = recipe.sources.map(source => match source {
    :show(show) => @rows.filter(row => row.show == show)
    :playlist(part) => @queue(part)
    :following => @rows.filter(row => row.is_followed)
  })

  var rows =
    @capped(if recipe.mix is :in_order { lanes.flat_map(lane => lane) } else { interleaved(lanes) })
  for step in recipe.steps.first_items(step_count) { rows = @after(rows, step) }
  rows
}

fn plan_for_ann(state: State) -> plan.Plan {
  viewer = access.writer_for(saved_state.fake_tx("ann", Moment.epoch()))
  plan.load(state, viewer, "3", Moment.from_seconds(now))
}

test "a queue is the one that the model makes" {
  var long_queues = 0
  for seed in 0..3_000 {
    var rng = random.new(seed)
    (world, asked) = (random_world(edit rng), random_limits(edit rng))
    state = world.stored()
    items = playback.queue_reply(state, plan_for_ann(state), asked).items
    expect items.map(item => (item.episode.value.id, item.seconds_left))
      == world.capped(world.queue("3"), asked).map(row => (row.id, row.seconds_left()))
    if items.size >= 3 { long_queues += 1 }
  }

  expect long_queues > 500  // Otherwise the worlds are too empty to show anything.
}

test "the step that's blamed is one that had the episode, and lost it" {
  for seed in 0..500 {
    var rng = random.new(seed)
    (world, asked) = (random_world(edit rng), random_limits(edit rng))
    loaded = plan_for_ann(world.stored())
    for row in world.rows {
      told = playback.explanation(loaded, asked, row.id)
      expect told.index == world.capped(world.queue("3"), asked).find(row)
      expect told.in_queue == told.left_out.is_empty()
      for omission in told.left_out {
        id = omission.at.playlist
        match omission.at.stage {
          :request => expect world.queue("3").has(row)
          :step => {
            index = try omission.at.step_index
            expect world.queue(id, index).has(row) and not world.queue(id, index + 1).has(row)
          }
          :sources => {
            expect not world.queue(id, 0).has(row)
            expect (omission.reason == "not_in_sources") == not world.reaches(id, row)
          }
        }
      }
    }
  }
}

fn World.reaches(self, id: Str, row: Row) -> Bool {
  @recipes[id.to_int() else panic("an id is an index")].sources.any(source => match source {
    :show(show) => row.show == show
    :playlist(part) => @reaches(part, row)
    :following => row.is_followed
  })
}
