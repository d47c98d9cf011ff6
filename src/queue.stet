// A queue that can't break the rules. Each step of a playlist only proposes episodes, in the order
// that it would like, and a Queue decides which of them get in.
import ./library { Library }
import ./listening { audio_within, Position, seconds_to_play, Speed }
import ./stored
import ./tracing { Place }

pub type Amount = Int where 0 <= it <= 1_000_000_000

pub type PartSeconds = Int where 1 <= it <= 1_000_000_000

// A limit that's none doesn't apply. Without `min_part_seconds`, no episode is cut.
pub data Limits {
  seconds: Amount? = none,
  episodes: Amount? = none,
  per_show: Amount? = none,
  min_part_seconds: PartSeconds? = none,
} where min_part_seconds is none or seconds is not none, "must have seconds beside min_part_seconds"

pub type Refusal =
  | heard
  | not_released
  | already_queued
  | waits_for_earlier_episode
  | episode_limit
  | show_limit
  | does_not_fit

fn is_within(amount: Int, limit: Amount?) -> Bool { limit is not some(most) or amount <= most }

// Returns the first limit that a queue with those totals would break.
fn Limits.refusal(self, episodes: Int, from_show: Int, seconds: Int) -> Refusal? {
  if not is_within(episodes, @episodes) { return :episode_limit }
  if not is_within(from_show, @per_show) { return :show_limit }
  if not is_within(seconds, @seconds) { return :does_not_fit }
  none
}

// Returns the audio and the playing time of the longest part that fits after `used` seconds, or
// none if the limits ask for no part that short. It's for an episode that doesn't fit whole.
fn Limits.part_after(self, used: Int, speed: Speed) -> (Position, Size)? {
  (budget, minimum) = (try @seconds, try @min_part_seconds)
  audio = audio_within(budget - used, speed)
  seconds = seconds_to_play(audio, speed)
  if seconds >= minimum { (audio, seconds) } else { none }
}

// Returns how much of that playing time an empty queue would take, or none if it would take none.
// A Queue goes by the same two rules, so what's set aside is just what it would leave out.
pub fn Limits.time_alone(self, seconds: Size, speed: Speed) -> Size? {
  refusal = @refusal(episodes: 1, from_show: 1, seconds: seconds) else return seconds
  if refusal is :does_not_fit { (try @part_after(0, speed)).1 } else { none }
}

// What's kept of an episode that plays only in part, starting at the listener's position.
pub data Cut {
  audio: Position,
  play_seconds: Size,
  place: Place,  // where it was last shortened
}

// Whether it keeps some of the episode but not all, and is timed at the listener's speed.
pub spec fn Cut.is_part_of(self, library: Library, at: Int) -> Bool {
  entry = library.entries.get(at) else return false
  0 < @play_seconds < entry.seconds_left
    and stored.is_time_to_play(@play_seconds, @audio, library.shelves[entry.shelf].speed.units)
}

pub spec fn Limits.asks_for(self, cut: Cut) -> Bool {
  @min_part_seconds is some(minimum) and minimum <= cut.play_seconds
}

// With no cut, all the rest of the episode plays.
pub fn play_seconds(library: Library, at: Size, cut: Cut?) -> Size {
  cut?.play_seconds else library.entries[at].seconds_left
}

pub type Queue {
  pub readonly library: read Library,
  pub readonly limits: Limits,
  pub readonly items: List<Size>,     // indexes in the library, in the order of play
  pub readonly cuts: Map<Size, Cut>,  // for each of the items that's a part
  pub readonly seconds: Int,
  pub readonly is_closed: Bool,  // once it has cut an episode itself
  is_queued: List<Bool>,         // for each entry of the library
  refusals: List<Refusal?>,      // for each entry, why it was last refused
  shelf_counts: List<Int>,       // for each shelf
}
  claim every at in @items { at < @library.entries.size }
  claim every at, cut in @cuts { @items.has(at) and cut.is_part_of(@library, at) }

  // A serial's episode comes after the end of every earlier one that's unheard.
  claim every index, at in @items {
    every earlier in 0..@library.entries.size {
      if @library.spoils(at, earlier) { @items[..index].has(earlier) and not @cuts.has(earlier) }
    }
  }

  // No episode appears twice.
  claim @items.all_distinct(at => at)

  // The listening time never exceeds the budget.
  claim @seconds == @items.sum(at => play_seconds(@library, at, @cuts.get(at)))
  claim if @limits.seconds is some(budget) { @seconds <= budget }

  claim if @limits.episodes is some(most) { @items.size <= most }
  claim every shelf, count in @shelf_counts {
    count == @items.count(at => @library.entries[at].shelf == shelf)
      and if @limits.per_show is some(most) { count <= most }
  }

  claim every at in @items {
    @library.entries[at].is_released and not @library.entries[at].is_heard
  }

  claim @is_queued.size == @library.entries.size and @shelf_counts.size == @library.shelves.size
  claim every at, is_queued in @is_queued { is_queued == @items.has(at) }

pub fn Queue.new(library: Library, limits: Limits) -> Queue {
  Queue {
    library,
    limits,
    items: [],
    cuts: Map(),
    seconds: 0,
    is_closed: false,
    is_queued: List.filled(library.entries.size, false),
    refusals: List<Refusal?>.filled(library.entries.size, none),
    shelf_counts: List.filled(library.shelves.size, 0),
  }
}

pub fn Queue.has(self, at: Size) -> Bool { @is_queued[at] }

pub fn Queue.has_whole(self, at: Size) -> Bool { @is_queued[at] and not @cuts.has(at) }

// Returns none if the episode was never offered, or was never refused.
pub fn Queue.past_refusal(self, at: Size) -> Refusal? { @refusals[at] }

fn Queue.refusal(self, at: Size, cut: Cut?) -> Refusal? {
  require at < @library.entries.size

  // Each reason that a listener is given is true, so nothing is refused without one.
  spec offered = @library.entries[at]
  claim match result {
    none => true
    some(:heard) => offered.is_heard
    some(:not_released) => not offered.is_released
    some(:already_queued) => @items.has(at)
    some(:waits_for_earlier_episode) => any earlier in 0..@library.entries.size {
      @library.spoils(at, earlier) and (not @items.has(earlier) or @cuts.has(earlier))
    }
    some(:episode_limit) => @limits.episodes == @items.size
    some(:show_limit) => @limits.per_show == @shelf_counts[offered.shelf]
    some(:does_not_fit) => @is_closed
      or (@limits.seconds is some(budget) and @seconds + play_seconds(@library, at, cut) > budget)
  }

  entry = @library.entries[at]
  if entry.is_heard { return :heard }
  if not entry.is_released { return :not_released }
  if @is_queued[at] { return :already_queued }

  from_show = @shelf_counts[entry.shelf] + 1
  seconds = @seconds + play_seconds(@library, at, cut)
  if @limits.refusal(@items.size + 1, from_show, seconds) is some(refusal) { return refusal }
  if @is_closed { return :does_not_fit }

  // The latest is enough to look for, since it only got in if the ones before it did.
  if @library.prerequisite(at) is some(earlier) and not @has_whole(earlier) {
    return :waits_for_earlier_episode
  }

  none
}

// Adds the episode or that part of it at the end, or returns why it can't.
pub fn Queue.offer(edit self, at: Size, cut: Cut? = none) -> Refusal? {
  require at < @library.entries.size
  proved require if cut is some(kept) { kept.is_part_of(@library, at) }
  claim result == (old self).refusal(at, cut)
  claim @items == if result is none { old @items + [at] } else { old @items }
  claim @is_closed == old @is_closed
  claim @seconds
    == old @seconds + (if result is none { play_seconds(@library, at, cut) } else { 0 })
  claim every other: Size {
    identical(
      @cuts.get(other),
      if result is none and other == at { cut } else { (old @cuts).get(other) },
    )
  }

  claim if result is not none { @past_refusal(at) == result }

  if @refusal(at, cut) is some(refusal) {
    @refusals[at] = refusal
    return refusal
  }

  @items.push(at)
  @is_queued[at] = true
  if cut is some(kept) { @cuts[at] = kept }
  @seconds += play_seconds(@library, at, cut)
  @shelf_counts[@library.entries[at].shelf] += 1
  none
}

// Ends the queue with part of an episode that didn't fit, unless the limits ask for no part that
// short, or something other than the time keeps the episode out.
pub fn Queue.offer_part(edit self, at: Size, place: Place) {
  require at < @library.entries.size
  proved require @is_closed
    or not is_within(@seconds + @library.entries[at].seconds_left, @limits.seconds)

  claim every other: Size {
    if other != at { identical(@cuts.get(other), (old @cuts).get(other)) }
  }

  claim if old @is_closed { @is_closed }
  claim if @is_closed == old @is_closed {
    @items == old @items
      and @seconds == old @seconds
      and identical(@cuts.get(at), (old @cuts).get(at))
  }

  // One more second of audio would run over the budget.
  claim if @is_closed and not old @is_closed {
    @items == old @items + [at]
      and @cuts.get(at) is some(cut)
      and @seconds == old @seconds + cut.play_seconds
      and @limits.asks_for(cut)
      and identical(cut.place, place)
      and @limits.seconds is some(budget)
      and (cut.audio + 1) * 100
        > (budget - old @seconds) * @library.shelves[@library.entries[at].shelf].speed.units
  }

  if @is_closed { return }
  speed = @library.shelves[@library.entries[at].shelf].speed
  (audio, seconds) = @limits.part_after(@seconds, speed) else return
  if @offer(at, Cut { audio, play_seconds: seconds, place }) is none { @is_closed = true }
}
