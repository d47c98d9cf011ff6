// Runs a playlist: mixes its sources, and passes the result through each step in turn.
import ./admission { admit, Proposal }
import ./aside { Sieve }
import ./fill_terms {
  are_from_sources, fits_caps, is_cut_by, is_cut_by_source, is_led_by, may_lead, may_lead_through,
}
import ./mixing { Supply }
import ./plan { Plan }
import ./queue { Limits, Queue }
import ./recipe { Recipe }
import ./steps
import ./tracing { Place, Trace }
import ./workload { Workload }

// One request's work so far.
type Run { supply: Supply, workload: Workload }

// `asked` has the request's own limits, which apply after the playlist's steps.
pub fn queue_for(plan: Plan, asked: Limits, edit trace: Trace) -> Queue {
  from plan
  claim if succeeds { identical(result.library, plan.library) }

  // The queue fits the time that was asked for, and every cap in the playlist, wherever it stands.
  claim if succeeds and asked.seconds is some(budget) { result.seconds <= budget }
  claim every step in plan.recipe.steps {
    if succeeds and step is :cap(limits) and limits.seconds is some(budget) {
      result.seconds <= budget
    }
  }

  // Each part names a cap that asks for parts, and is no shorter than that cap's minimum.
  claim if succeeds {
    every _, cut in result.cuts {
      is_cut_by_source(plan, cut)
        or (cut.place.playlist == plan.id and is_cut_by(plan.recipe, cut))
        or (cut.place.stage is :request and asked.asks_for(cut))
    }
  }

  // A pick that each cap has room for is first and whole, whatever the other steps are.
  claim if succeeds
      and plan.pick is some(at)
      and may_lead_through(plan.library, at, plan.recipe.steps)
      and may_lead(plan.library, at, asked) {
    is_led_by(result, at)
  }

  var run = Run { supply: Supply(plan), workload: Workload() }
  for id, recipe in plan.source_playlists {
    invariant every _, given in run.supply.filled { are_from_sources(plan, given.cuts) }

    // A playlist that's a source knows nothing of the request's cap or its pick.
    var own_sieve = Sieve(plan.library, recipe, Limits {}, none)
    filled = run.fill(plan, id, recipe, edit own_sieve, edit trace)
    run.supply.filled[id] = Proposal { items: filled.items, cuts: filled.cuts }
  }

  var sieve = Sieve(plan.library, plan.recipe, asked, playable_pick(plan, edit trace))
  after_steps = run.fill(plan, plan.id, plan.recipe, edit sieve, edit trace)
  place = Place { playlist: plan.id, stage: :request }
  queue = steps.apply(plan, after_steps, :cap(asked), place, edit sieve)
  trace.after_step(place, after_steps, queue)
  queue
}

// Returns the listener's pick, unless it's heard, isn't released or would spoil its serial.
fn playable_pick(plan: Plan, edit trace: Trace) -> Size? {
  claim if plan.pick is some(at) and plan.library.can_lead(at) { result == at }

  pick = try plan.pick
  var alone = Queue(plan.library, Limits {})
  if alone.offer(pick) is none { return pick }
  trace.after_refused_pick(plan.id, alone)
  none
}

fn Run.fill(
  edit self,
  plan: Plan,
  id: Str,
  recipe: Recipe,
  edit sieve: Sieve,
  edit trace: Trace,
) -> Queue {
  from plan
  proved require every _, given in @supply.filled { are_from_sources(plan, given.cuts) }
  claim if succeeds {
    identical(result.library, plan.library) and fits_caps(result, recipe.steps)
  }

  claim if succeeds {
    every _, cut in result.cuts {
      is_cut_by_source(plan, cut) or (cut.place.playlist == id and is_cut_by(recipe, cut))
    }
  }

  claim if succeeds
      and old sieve.pick is some(at)
      and may_lead_through(plan.library, at, recipe.steps) {
    is_led_by(result, at)
  }

  var mixed = @supply.mix(plan, recipe, edit sieve, edit @workload)
  if sieve.pick is some(at) { mixed.lead_with(at) }
  start = Place { playlist: id, stage: :sources }
  var queue = admit(plan.library, mixed, Limits {}, start)
  trace.after_mix(id, recipe, queue)
  for done, step in recipe.steps {
    conditions = if step is :filter(filter) { filter.condition_count() } else { 0 }
    @workload.spend(queue.items.size * (1 + conditions))
    place = Place { playlist: id, stage: :step, step_index: done, step }
    next = steps.apply(plan, queue, step, place, edit sieve)
    trace.after_step(place, queue, next)
    queue = next
  }

  queue
}
