// Runs a playlist: mixes its sources, and passes the result through each step in turn.
import error
import ./aside { Sieve }
import ./library { Library }
import ./ordering
import ./plan { Plan }
import ./queue { Amount, Cut, Limits, Queue }
import ./recipe { Recipe, Source, Step }
import ./tracing { Place, Trace }

// How many episodes one request's sources, steps and conditions may be handed in all. Finding
// what's set aside isn't counted.
const max_handed = 10_000_000

// Episodes that a source or a step proposes, with a cut for each that it has only a part of.
data Proposal { items: List<Size> = [], cuts: Map<Size, Cut> = Map() }

// Puts an episode in front, whole, in place of any copy that's there.
fn Proposal.lead_with(edit self, pick: Size) {
  @items = [pick] + @items.filter(at => at != pick)
  _ = @cuts.swap_remove(pick)
}

// One source's copy of an episode. It's kept small, since a mix may hold ten million.
data Offer { at: u32, source: u32 }

// One request's work so far.
type Run {
  following: List<Size>,                // the episodes of the shows that the listener follows
  is_playable: List<Bool>,              // for each entry of the library
  filled: Map<Text, Proposal> = Map(),  // the queue of each playlist that's done, by its id
  episodes_left: Int = max_handed,
}

fn Run.new(plan: Plan) -> Run {
  every_episode = List.filled_by(plan.library.entries.size, at => Size(at))
  start = Place { playlist: plan.id, stage: :sources }
  playable = admit(plan.library, Proposal { items: every_episode }, Limits {}, start)
  Run {
    following: plan.following.flat_map(shelf => plan.library.episodes_on(shelf)),
    is_playable: every_episode.map(at => playable.has(at)),
  }
}

fn Run.spend(edit self, handed: Int) {
  if handed > @episodes_left {
    fail error.new(422, "The playlist has too many steps for so many episodes.", code: "too_large")
  }

  @episodes_left -= handed
}

spec fn fits_caps(queue: Queue, steps: [Step]) -> Bool {
  every step in steps {
    if step is :cap(limits) { respects(queue, limits.seconds) }
  }
}

spec fn respects(queue: Queue, budget: Amount?) -> Bool {
  if budget is some(seconds) { queue.limits.seconds is some(kept) and kept <= seconds }
}

spec fn is_cut_by(recipe: Recipe, cut: Cut) -> Bool {
  cut.place.step_index is some(index)
    and recipe.steps.get(index) is some(:cap(limits))
    and limits.asks_for(cut)
}

spec fn is_cut_by_source(plan: Plan, cut: Cut) -> Bool {
  plan.source_playlists.get(cut.place.playlist) is some(recipe) and is_cut_by(recipe, cut)
}

spec fn are_from_sources(plan: Plan, cuts: Map<Size, Cut>) -> Bool {
  every at, cut in cuts {
    cut.is_part_of(plan.library, at) and is_cut_by_source(plan, cut)
  }
}

// Whether the episode is ready to play, and would fit the limits whole if it were alone.
spec fn may_lead(library: Library, at: Size, limits: Limits) -> Bool {
  entry = library.entries.get(at) else return false
  library.can_lead(at)
    and limits.episodes != 0
    and limits.per_show != 0
    and if limits.seconds is some(budget) { entry.seconds_left <= budget }
}

spec fn may_lead_through(library: Library, at: Size, steps: [Step]) -> Bool {
  library.can_lead(at) and every step in steps {
    if step is :cap(limits) { may_lead(library, at, limits) }
  }
}

spec fn is_led_by(queue: Queue, at: Size) -> Bool {
  queue.items.first() == at and not queue.cuts.has(at) and may_lead(queue.library, at, queue.limits)
}

// `asked` has the request's own limits, which apply after the playlist's steps.
pub fn queue_for(plan: Plan, asked: Limits, edit trace: Trace) -> Queue {
  from plan
  claim if succeeds { identical(result.library, plan.library) }

  // The queue fits the time that was asked for, and every cap in the playlist, wherever it stands.
  claim if succeeds and asked.seconds is some(budget) { result.seconds <= budget }
  claim every step in plan.recipe.steps {
    if succeeds and step is :cap(limits) and limits.seconds is some(budget) {
      result.seconds <= budget
    }
  }

  // Each part names a cap that asks for parts, and is no shorter than that cap's minimum.
  claim if succeeds {
    every _, cut in result.cuts {
      is_cut_by_source(plan, cut)
        or (cut.place.playlist == plan.id and is_cut_by(plan.recipe, cut))
        or (cut.place.stage is :request and asked.asks_for(cut))
    }
  }

  // A pick that each cap has room for is first and whole, whatever the other steps are.
  claim if succeeds
      and plan.pick is some(at)
      and may_lead_through(plan.library, at, plan.recipe.steps)
      and may_lead(plan.library, at, asked) {
    is_led_by(result, at)
  }

  var run = Run(plan)
  for id, recipe in plan.source_playlists {
    invariant every _, given in run.filled { are_from_sources(plan, given.cuts) }

    var own_sieve = Sieve(plan.library, recipe, Limits {}, none)
    filled = run.fill(plan, id, recipe, none, edit own_sieve, edit trace)
    run.filled[id] = Proposal { items: filled.items, cuts: filled.cuts }
  }

  pick = playable_pick(plan, edit trace)
  var sieve = Sieve(plan.library, plan.recipe, asked, pick)
  after_steps = run.fill(plan, plan.id, plan.recipe, pick, edit sieve, edit trace)
  place = Place { playlist: plan.id, stage: :request }
  queue = apply(plan, after_steps, :cap(asked), place, pick, edit sieve)
  trace.after_step(place, after_steps, queue)
  queue
}

// Returns the listener's pick, unless it's heard, isn't released or would spoil its serial.
fn playable_pick(plan: Plan, edit trace: Trace) -> Size? {
  claim if plan.pick is some(at) and plan.library.can_lead(at) { result == at }

  pick = try plan.pick
  var alone = Queue(plan.library, Limits {})
  if alone.offer(pick) is none { return pick }
  trace.after_refused_pick(plan.id, alone)
  none
}

fn Run.fill(
  edit self,
  plan: Plan,
  id: Str,
  recipe: Recipe,
  pick: Size?,
  edit sieve: Sieve,
  edit trace: Trace,
) -> Queue {
  from plan
  proved require every _, given in @filled { are_from_sources(plan, given.cuts) }
  claim if succeeds {
    identical(result.library, plan.library) and fits_caps(result, recipe.steps)
  }

  claim if succeeds {
    every _, cut in result.cuts {
      is_cut_by_source(plan, cut) or (cut.place.playlist == id and is_cut_by(recipe, cut))
    }
  }

  claim if succeeds and pick is some(at) and may_lead_through(plan.library, at, recipe.steps) {
    is_led_by(result, at)
  }

  var mixed = @mix(plan, recipe, edit sieve)
  if pick is some(at) { mixed.lead_with(at) }
  start = Place { playlist: id, stage: :sources }
  var queue = admit(plan.library, mixed, Limits {}, start)
  trace.after_mix(id, recipe, queue)
  for done, step in recipe.steps {
    conditions = if step is :filter(filter) { filter.condition_count() } else { 0 }
    @spend(queue.items.size * (1 + conditions))
    place = Place { playlist: id, stage: :step, step_index: done, step }
    next = apply(plan, queue, step, place, pick, edit sieve)
    trace.after_step(place, queue, next)
    queue = next
  }

  queue
}

fn Run.mix(edit self, plan: Plan, recipe: Recipe, edit sieve: Sieve) -> Proposal {
  proved require every _, given in @filled { are_from_sources(plan, given.cuts) }
  claim if succeeds { are_from_sources(plan, result.cuts) }

  var lanes = List<List<Offer>>(), cuts = List<Map<Size, Cut>>()
  for index, source in recipe.sources {
    invariant every own in cuts { are_from_sources(plan, own) }

    given = @episodes_from(plan, source)
    @spend(given.items.size)
    lanes.push(given.items.map(at => Offer { at: u32(at), source: u32(index) }))
    cuts.push(given.cuts)
  }

  mixed = match recipe.mix {
    :in_order => lanes.flat_map(lane => lane)
    :take_turns => @take_turns(plan, lanes, cuts, edit sieve)
  }

  first_copies(plan.library, mixed, cuts)
}

// An episode that's set aside, or can't be played, has no part in the turns. It's still offered, at
// the end, so that an explanation can say why it was refused.
fn Run.take_turns(
  self,
  plan: Plan,
  lanes: [List<Offer>],
  cuts: [Map<Size, Cut>],
  edit sieve: Sieve,
) -> List<Offer> {
  var in_turns = List<List<Offer>>(), rest = List<Offer>()
  for source, lane in lanes {
    playable = lane.filter(offer => @is_playable[offer.at])
    (kept, aside) = sieve.split(playable, cuts[source], offer => offer.at)
    in_turns.push(kept)
    rest.extend(aside)
    rest.extend(lane.filter(offer => not @is_playable[offer.at]))
  }

  ordering.take_turns(plan.library, plan.last_turns, in_turns, offer => offer.at) + rest
}

// Returns all but the pick, with what's set aside at the end. The pick is sifted too, since the
// rest of its serial depends on it.
fn rotate_others(plan: Plan, queue: Queue, pick: Size?, edit sieve: Sieve) -> List<Size> {
  (in_turns, aside) = sieve.split(queue.items, queue.cuts, at => at)
  ordering.rotate_shows(plan.library, plan.last_turns, in_turns.filter(at => at != pick))
    + aside.filter(at => at != pick)
}

// Keeps the first copy of each episode, whether it's whole or a part. `cuts` has each source's.
fn first_copies(library: Library, mixed: [Offer], cuts: [Map<Size, Cut>]) -> Proposal {
  claim every at, cut in result.cuts {
    any given in cuts { given.get(at) is some(own) and identical(own, cut) }
  }

  var kept = Proposal {}, is_kept = List.filled(library.entries.size, false)
  for offer in mixed {
    at = Size(offer.at)
    if is_kept[at] { continue }
    is_kept[at] = true
    kept.items.push(at)
    if cuts[offer.source].get(at) is some(cut) { kept.cuts[at] = cut }
  }

  kept
}

// A source that the plan lists as unavailable has none.
fn Run.episodes_from(self, plan: Plan, source: Source) -> Proposal {
  match source {
    :show(id) => Proposal {
      items: plan.library.episodes_on(plan.shelf_of.get(id) else return Proposal {}),
    }
    :playlist(id) => if plan.source_playlists.has(id) { @filled[id] } else { Proposal {} }
    :following => Proposal { items: @following }
  }
}

spec fn is_kept_or_made(cut: Cut, offered: Cut?, limits: Limits, place: Place) -> Bool {
  if offered is some(earlier) and cut.play_seconds >= earlier.play_seconds {
    identical(cut, earlier)
  } else {
    limits.asks_for(cut) and identical(cut.place, place)
  }
}

// A budget is carried from one step to the next, so the last queue knows the tightest.
fn apply(
  plan: Plan,
  queue: Queue,
  step: Step,
  place: Place,
  pick: Size?,
  edit sieve: Sieve,
) -> Queue {
  from plan
  proved require identical(queue.library, plan.library)
  claim identical(result.library, plan.library)
  claim respects(result, queue.limits.seconds)
  claim if step is :cap(limits) { respects(result, limits.seconds) }

  // It makes up no limit, so the room that `admit` fills is all that the listener allowed.
  spec allowed = if step is :cap(limits) { limits } else { Limits {} }
  claim result.limits.episodes == allowed.episodes and result.limits.per_show == allowed.per_show
  claim result.limits.seconds == allowed.seconds or result.limits.seconds == queue.limits.seconds
  claim result.limits.min_part_seconds == allowed.min_part_seconds

  // A part stays a part, and is either left alone or shortened here, as this step asks.
  claim every at in result.items {
    if queue.cuts.has(at) { result.cuts.has(at) }
  }

  claim every at, cut in result.cuts { is_kept_or_made(cut, queue.cuts.get(at), allowed, place) }

  claim if pick is some(at) and is_led_by(queue, at) and may_lead(plan.library, at, allowed) {
    is_led_by(result, at)
  }

  // The pick stays in front, unless a cap has passed it over, and the step arranges just the
  // others.
  pinned = if pick is some(at) and queue.items.first() == at { 1 } else { 0 }
  others = queue.items[pinned..]
  library = plan.library
  arranged = match step {
    :filter(filter) => filter.keep(library, others)
    :sort(sort) => sort.arrange(library, others)
    :rotate_shows => rotate_others(plan, queue, pick, edit sieve)
    :cap(_) => copy others
  }

  proposed = queue.items[..pinned] + arranged
  own = if step is :cap(limits) { limits } else { Limits {} }
  seconds = tighter(own.seconds, queue.limits.seconds)
  admit(library, Proposal { items: proposed, cuts: queue.cuts }, Limits { ..own, seconds }, place)
}

fn tighter(first: Amount?, second: Amount?) -> Amount? {
  if first is some(a) and second is some(b) { min(a, b) } else { first else second }
}

// Whether the episode is ready to play, and the queue's limits would let it be added.
spec fn has_room(queue: Queue, at: Size, cut: Cut?) -> Bool {
  entry = queue.library.entries.get(at) else return false
  from_show = queue.items.count(other => queue.library.entries[other].shelf == entry.shelf)
  entry.is_released
    and not entry.is_heard
    and not queue.is_closed
    and (if queue.limits.seconds is some(most) {
      queue.seconds + (cut?.play_seconds else entry.seconds_left) <= most
    })
    and (if queue.limits.episodes is some(most) { queue.items.size < most })
    and (if queue.limits.per_show is some(most) { from_show < most })
}

spec fn is_settled(queue: Queue, proposed: Proposal, index: Int) -> Bool {
  at = proposed.items.get(index) else return false
  queue.items.has(at)
    or not has_room(queue, at, proposed.cuts.get(at))
    or any earlier in 0..queue.library.entries.size {
      queue.library.spoils(at, earlier)
        and (not queue.items.has(earlier)
          or queue.cuts.has(earlier)
          or proposed.items[index..].has(earlier))
    }
}

spec fn ends_with_own_part(queue: Queue, place: Place) -> Bool {
  queue.items.last() is some(last)
    and queue.cuts.get(last) is some(cut)
    and queue.limits.asks_for(cut)
    and identical(cut.place, place)
}

fn admit(library: Library, proposed: Proposal, limits: Limits, place: Place) -> Queue {
  from library
  proved require every at, cut in proposed.cuts { cut.is_part_of(library, at) }
  claim identical(result.library, library) and result.limits == limits

  // An empty queue would keep every other rule. So if there's room left for an episode that was
  // proposed, it's there, unless it would spoil one that's missing, cut or proposed after it.
  claim every index in 0..proposed.items.size { is_settled(result, proposed, index) }
  claim every at in result.items { proposed.items.has(at) }

  // It only stops early at a part that it has cut itself.
  claim if result.is_closed { ends_with_own_part(result, place) }

  claim every at in result.items {
    if proposed.cuts.has(at) { result.cuts.has(at) }
  }

  claim every at, cut in result.cuts { is_kept_or_made(cut, proposed.cuts.get(at), limits, place) }

  spec leader = proposed.items.first()
  claim if leader is some(at) and not proposed.cuts.has(at) and may_lead(library, at, limits) {
    is_led_by(result, at)
  }

  var queue = Queue(library, limits)
  for done, at in proposed.items {
    invariant identical(queue.library, library) and queue.limits == limits
    invariant every index in 0..done { is_settled(queue, proposed, index) }
    invariant if queue.is_closed { ends_with_own_part(queue, place) }
    invariant if done == 0 { queue.items.is_empty() and not queue.is_closed }
    invariant if done > 0
        and leader is some(first)
        and not proposed.cuts.has(first)
        and may_lead(library, first, limits) {
      is_led_by(queue, first)
    }

    invariant every item in queue.items {
      if proposed.cuts.has(item) { queue.cuts.has(item) }
    }

    invariant every item, cut in queue.cuts {
      is_kept_or_made(cut, proposed.cuts.get(item), limits, place)
    }

    if queue.offer(at, proposed.cuts.get(at)) == :does_not_fit { queue.offer_part(at, place) }
  }

  queue
}
