// Turns what a mix or a step proposes into a queue, by offering it each episode in order.
import ./fill_terms { ends_with_own_part, is_kept_or_made, is_led_by, is_settled, may_lead }
import ./library { Library }
import ./queue { Cut, Limits, Queue }
import ./tracing { Place }

// Episodes that a source or a step proposes, with a cut for each that it has only a part of.
pub data Proposal { items: List<Size> = [], cuts: Map<Size, Cut> = Map() }

// Puts an episode in front, whole, in place of any copy that's there.
pub fn Proposal.lead_with(edit self, pick: Size) {
  @items = [pick] + @items.filter(at => at != pick)
  _ = @cuts.swap_remove(pick)
}

pub fn admit(library: Library, proposed: Proposal, limits: Limits, place: Place) -> Queue {
  from library
  proved require every at, cut in proposed.cuts { cut.is_part_of(library, at) }
  claim identical(result.library, library) and result.limits == limits

  // An empty queue would keep every other rule. So if there's room left for an episode that was
  // proposed, it's there, unless it would spoil one that's missing, cut or proposed after it.
  claim every index in 0..proposed.items.size { is_settled(result, proposed, index) }
  claim every at in result.items { proposed.items.has(at) }

  // It only stops early at a part that it has cut itself.
  claim if result.is_closed { ends_with_own_part(result, place) }

  claim every at in result.items {
    if proposed.cuts.has(at) { result.cuts.has(at) }
  }

  claim every at, cut in result.cuts { is_kept_or_made(cut, proposed.cuts.get(at), limits, place) }

  spec leader = proposed.items.first()
  claim if leader is some(at) and not proposed.cuts.has(at) and may_lead(library, at, limits) {
    is_led_by(result, at)
  }

  var queue = Queue(library, limits)
  for done, at in proposed.items {
    invariant identical(queue.library, library) and queue.limits == limits
    invariant every index in 0..done { is_settled(queue, proposed, index) }
    invariant if queue.is_closed { ends_with_own_part(queue, place) }
    invariant if done == 0 { queue.items.is_empty() and not queue.is_closed }
    invariant if done > 0
        and leader is some(first)
        and not proposed.cuts.has(first)
        and may_lead(library, first, limits) {
      is_led_by(queue, first)
    }

    invariant every item in queue.items {
      if proposed.cuts.has(item) { queue.cuts.has(item) }
    }

    invariant every item, cut in queue.cuts {
      is_kept_or_made(cut, proposed.cuts.get(item), limits, place)
    }

    if queue.offer(at, proposed.cuts.get(at)) == :does_not_fit { queue.offer_part(at, place) }
  }

  queue
}
