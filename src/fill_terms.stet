// The terms in which fill, mixing, steps and admission state their claims. Only claims use these.
import ./admission { Proposal }
import ./library { Library }
import ./plan { Plan }
import ./queue { Amount, Cut, Limits, Queue }
import ./recipe { Recipe, Step }
import ./tracing { Place }

// Budgets

pub spec fn respects(queue: Queue, budget: Amount?) -> Bool {
  if budget is some(seconds) { queue.limits.seconds is some(kept) and kept <= seconds }
}

pub spec fn fits_caps(queue: Queue, steps: [Step]) -> Bool {
  every step in steps {
    if step is :cap(limits) { respects(queue, limits.seconds) }
  }
}

// Parts

pub spec fn is_cut_by(recipe: Recipe, cut: Cut) -> Bool {
  cut.place.step_index is some(index)
    and recipe.steps.get(index) is some(:cap(limits))
    and limits.asks_for(cut)
}

pub spec fn is_cut_by_source(plan: Plan, cut: Cut) -> Bool {
  plan.source_playlists.get(cut.place.playlist) is some(recipe) and is_cut_by(recipe, cut)
}

pub spec fn are_from_sources(plan: Plan, cuts: Map<Size, Cut>) -> Bool {
  every at, cut in cuts {
    cut.is_part_of(plan.library, at) and is_cut_by_source(plan, cut)
  }
}

pub spec fn is_kept_or_made(cut: Cut, offered: Cut?, limits: Limits, place: Place) -> Bool {
  if offered is some(earlier) and cut.play_seconds >= earlier.play_seconds {
    identical(cut, earlier)
  } else {
    limits.asks_for(cut) and identical(cut.place, place)
  }
}

pub spec fn ends_with_own_part(queue: Queue, place: Place) -> Bool {
  queue.items.last() is some(last)
    and queue.cuts.get(last) is some(cut)
    and queue.limits.asks_for(cut)
    and identical(cut.place, place)
}

// Picks

// Whether the episode is ready to play, and would fit the limits whole if it were alone.
pub spec fn may_lead(library: Library, at: Size, limits: Limits) -> Bool {
  entry = library.entries.get(at) else return false
  library.can_lead(at)
    and limits.episodes != 0
    and limits.per_show != 0
    and if limits.seconds is some(budget) { entry.seconds_left <= budget }
}

pub spec fn may_lead_through(library: Library, at: Size, steps: [Step]) -> Bool {
  library.can_lead(at) and every step in steps {
    if step is :cap(limits) { may_lead(library, at, limits) }
  }
}

pub spec fn is_led_by(queue: Queue, at: Size) -> Bool {
  queue.items.first() == at and not queue.cuts.has(at) and may_lead(queue.library, at, queue.limits)
}

// What a queue may leave out

// Whether the episode is ready to play, and the queue's limits would let it be added.
spec fn has_room(queue: Queue, at: Size, cut: Cut?) -> Bool {
  entry = queue.library.entries.get(at) else return false
  from_show = queue.items.count(other => queue.library.entries[other].shelf == entry.shelf)
  entry.is_released
    and not entry.is_heard
    and not queue.is_closed
    and (if queue.limits.seconds is some(most) {
      queue.seconds + (cut?.play_seconds else entry.seconds_left) <= most
    })
    and (if queue.limits.episodes is some(most) { queue.items.size < most })
    and (if queue.limits.per_show is some(most) { from_show < most })
}

// Whether the episode at that index of the proposal is in the queue, or has a reason not to be.
pub spec fn is_settled(queue: Queue, proposed: Proposal, index: Int) -> Bool {
  at = proposed.items.get(index) else return false
  queue.items.has(at)
    or not has_room(queue, at, proposed.cuts.get(at))
    or any earlier in 0..queue.library.entries.size {
      queue.library.spoils(at, earlier)
        and (not queue.items.has(earlier)
          or queue.cuts.has(earlier)
          or proposed.items[index..].has(earlier))
    }
}
