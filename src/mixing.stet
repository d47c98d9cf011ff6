// Gathers what a playlist's sources give, and mixes it into one list.
import ./admission { admit, Proposal }
import ./aside { Sieve }
import ./fill_terms { are_from_sources }
import ./library { Library }
import ./ordering
import ./plan { Plan }
import ./queue { Cut, Limits }
import ./recipe { Recipe, Source }
import ./tracing { Place }
import ./workload { Workload }

// What sources have to give, for one request.
pub type Supply {
  following: List<Size>,                    // the episodes of the shows that the listener follows
  is_playable: List<Bool>,                  // for each entry of the library
  pub filled: Map<Text, Proposal> = Map(),  // the queue of each playlist that's done, by its id
}

// One source's copy of an episode. It's kept small, since a mix may hold ten million.
data Offer { at: u32, source: u32 }

pub fn Supply.new(plan: Plan) -> Supply {
  every_episode = List.filled_by(plan.library.entries.size, at => Size(at))
  start = Place { playlist: plan.id, stage: :sources }
  playable = admit(plan.library, Proposal { items: every_episode }, Limits {}, start)
  Supply {
    following: plan.scope.following.flat_map(shelf => plan.library.episodes_on(shelf)),
    is_playable: every_episode.map(at => playable.has(at)),
  }
}

pub fn Supply.mix(
  self,
  plan: Plan,
  recipe: Recipe,
  edit sieve: Sieve,
  edit workload: Workload,
) -> Proposal {
  proved require every _, given in @filled { are_from_sources(plan, given.cuts) }
  claim if succeeds { are_from_sources(plan, result.cuts) }

  var lanes = List<List<Offer>>(), cuts = List<Map<Size, Cut>>()
  for index, source in recipe.sources {
    invariant every own in cuts { are_from_sources(plan, own) }

    given = @episodes_from(plan, source)
    workload.spend(given.items.size)
    lanes.push(given.items.map(at => Offer { at: u32(at), source: u32(index) }))
    cuts.push(given.cuts)
  }

  mixed = match recipe.mix {
    :in_order => lanes.flat_map(lane => lane)
    :take_turns => @take_turns(plan, lanes, cuts, edit sieve)
  }

  first_copies(plan.library, mixed, cuts)
}

// A source that the plan lists as unavailable has none.
fn Supply.episodes_from(self, plan: Plan, source: Source) -> Proposal {
  match source {
    :show(id) => Proposal {
      items: plan.library.episodes_on(plan.scope.shelf_of.get(id) else return Proposal {}),
    }
    :playlist(id) => if plan.source_playlists.has(id) { @filled[id] } else { Proposal {} }
    :following => Proposal { items: @following }
  }
}

// An episode that's set aside, or can't be played, has no part in the turns. It's still offered, at
// the end, so that an explanation can say why it was refused.
fn Supply.take_turns(
  self,
  plan: Plan,
  lanes: [List<Offer>],
  cuts: [Map<Size, Cut>],
  edit sieve: Sieve,
) -> List<Offer> {
  var in_turns = List<List<Offer>>(), rest = List<Offer>()
  for source, lane in lanes {
    playable = lane.filter(offer => @is_playable[offer.at])
    (kept, aside) = sieve.split(playable, cuts[source], offer => offer.at)
    in_turns.push(kept)
    rest.extend(aside)
    rest.extend(lane.filter(offer => not @is_playable[offer.at]))
  }

  ordering.take_turns(plan.library, plan.last_turns, in_turns, offer => offer.at) + rest
}

// Keeps the first copy of each episode, whether it's whole or a part. `cuts` has each source's.
fn first_copies(library: Library, mixed: [Offer], cuts: [Map<Size, Cut>]) -> Proposal {
  claim every at, cut in result.cuts {
    any given in cuts { given.get(at) is some(own) and identical(own, cut) }
  }

  var kept = Proposal {}, is_kept = List.filled(library.entries.size, false)
  for offer in mixed {
    at = Size(offer.at)
    if is_kept[at] { continue }
    is_kept[at] = true
    kept.items.push(at)
    if cuts[offer.source].get(at) is some(cut) { kept.cuts[at] = cut }
  }

  kept
}
