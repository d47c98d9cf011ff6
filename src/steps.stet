// Passes a queue through one step of a playlist.
import ./admission { admit, Proposal }
import ./aside { Sieve }
import ./fill_terms { is_kept_or_made, is_led_by, may_lead, respects }
import ./ordering
import ./plan { Plan }
import ./queue { Amount, Limits, Queue }
import ./recipe { Step }
import ./tracing { Place }

// A budget is carried from one step to the next, so the last queue knows the tightest.
pub fn apply(plan: Plan, queue: Queue, step: Step, place: Place, edit sieve: Sieve) -> Queue {
  from plan
  proved require identical(queue.library, plan.library)
  claim identical(result.library, plan.library)
  claim respects(result, queue.limits.seconds)
  claim if step is :cap(limits) { respects(result, limits.seconds) }

  // It makes up no limit, so the room that `admit` fills is all that the listener allowed.
  spec allowed = if step is :cap(limits) { limits } else { Limits {} }
  claim result.limits.episodes == allowed.episodes and result.limits.per_show == allowed.per_show
  claim result.limits.seconds == allowed.seconds or result.limits.seconds == queue.limits.seconds
  claim result.limits.min_part_seconds == allowed.min_part_seconds

  // A part stays a part, and is either left alone or shortened here, as this step asks.
  claim every at in result.items {
    if queue.cuts.has(at) { result.cuts.has(at) }
  }

  claim every at, cut in result.cuts { is_kept_or_made(cut, queue.cuts.get(at), allowed, place) }

  claim if old sieve.pick is some(at)
      and is_led_by(queue, at)
      and may_lead(plan.library, at, allowed) {
    is_led_by(result, at)
  }

  // The pick stays in front, unless a cap has passed it over, and the step arranges just the
  // others.
  pinned = if sieve.pick is some(at) and queue.items.first() == at { 1 } else { 0 }
  others = queue.items[pinned..]
  library = plan.library
  arranged = match step {
    :filter(filter) => filter.keep(library, others)
    :sort(sort) => sort.arrange(library, others)
    :rotate_shows => {
      (in_turns, aside) = sieve.split(others, queue.cuts, at => at)
      ordering.rotate_shows(library, plan.last_turns, in_turns) + aside
    }
    :cap(_) => copy others
  }

  proposed = queue.items[..pinned] + arranged
  own = if step is :cap(limits) { limits } else { Limits {} }
  seconds = tighter(own.seconds, queue.limits.seconds)
  admit(library, Proposal { items: proposed, cuts: queue.cuts }, Limits { ..own, seconds }, place)
}

fn tighter(first: Amount?, second: Amount?) -> Amount? {
  if first is some(a) and second is some(b) { min(a, b) } else { first else second }
}
