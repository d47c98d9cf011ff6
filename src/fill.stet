// Runs a playlist: mixes its sources, and passes the result through each step in turn.
import ./library { Library }
import ./ordering
import ./plan { Plan }
import ./queue { Amount, Limits, Queue }
import ./recipe { Source, Step }

spec fn respects(queue: Queue, budget: Amount?) -> Bool {
  if budget is some(seconds) { queue.limits.seconds is some(kept) and kept <= seconds }
}

// `asked` has the request's own limits, which apply after the playlist's steps.
pub fn queue_for(plan: Plan, asked: Limits) -> Queue {
  // The queue fits the time that was asked for, and every cap in the playlist, wherever it stands.
  claim if asked.seconds is some(budget) { result.seconds <= budget }
  claim every step in plan.recipe.steps {
    if step is :cap(limits) and limits.seconds is some(budget) { result.seconds <= budget }
  }

  lanes = plan.recipe.sources.map(source => episodes_from(plan, source))
  mixed = match plan.recipe.mix {
    :in_order => lanes.flat_map(lane => lane)
    :take_turns => ordering.take_turns(lanes)
  }

  var queue = admit(plan.library, mixed, Limits {})
  for done, step in plan.recipe.steps {
    invariant every earlier in plan.recipe.steps[..done] {
      if earlier is :cap(limits) { respects(queue, limits.seconds) }
    }

    queue = apply(plan.library, queue, step)
  }

  apply(plan.library, queue, :cap(asked))
}

fn episodes_from(plan: Plan, source: Source) -> List<Size> {
  match source {
    :show(id) => plan.library.episodes_on(plan.shelf_of.get(id) else return [])
    :following => plan.following.flat_map(shelf => plan.library.episodes_on(shelf))
  }
}

// A budget is carried from one step to the next, so the last queue knows the tightest.
fn apply(library: Library, queue: Queue, step: Step) -> Queue {
  from library
  claim respects(result, queue.limits.seconds)
  claim if step is :cap(limits) { respects(result, limits.seconds) }

  proposed = match step {
    :filter(filter) => filter.keep(library, queue.items)
    :sort(sort) => sort.arrange(library, queue.items)
    :rotate_shows => ordering.rotate_shows(library, queue.items)
    :cap(_) => queue.items
  }

  own = if step is :cap(limits) { limits } else { Limits {} }
  admit(library, proposed, Limits { ..own, seconds: tighter(own.seconds, queue.limits.seconds) })
}

fn tighter(first: Amount?, second: Amount?) -> Amount? {
  if first is some(a) and second is some(b) { min(a, b) } else { first else second }
}

fn admit(library: Library, proposed: [Size], limits: Limits) -> Queue {
  from library
  claim result.limits == limits

  var queue = Queue(library, limits)
  for at in proposed { _ = queue.offer(at) }
  queue
}
