// Laws that hold of queues in any random world. They don't use the model, so they catch mistakes
// that model.tests shares with the program.
import random { Rng }
import server/private_rows { Private }
import ./episodes { EpisodeReply }
import ./listening { Progress }
import ./playback
import ./queue { Limits }
import ./recipe { Playlist, Recipe, Source, Step }
import ./state { State }
import ./worlds { ann, now, random_limits, random_world, World, world_of_parts }

fn save(edit state: State, recipe: Recipe) -> Text {
  id = "new {state.playlists.size()}"
  state.playlists.insert(id, Private("ann", Playlist { recipe }))
  id
}

fn items_for(edit state: State, recipe: Recipe, asked: Limits = Limits {}) -> List<playback.Item> {
  id = save(edit state, recipe)
  playback.queue_reply(state, ann(), id, asked, Moment.from_seconds(now)).items
}

// Returns the ids of the episodes in Ann's queue.
fn ids_for(edit state: State, recipe: Recipe, asked: Limits = Limits {}) -> List<Text> {
  items_for(edit state, recipe, asked).map(item => item.episode.value.id)
}

test "a source gives the same as a playlist of just that source" {
  for seed in 0..2_000 {
    var rng = random.new(seed)
    world = random_world(edit rng)
    var state = world.stored()
    for listing in world.playlists {
      recipe = listing.recipe
      wrapped = recipe.sources.map(source => {
        Source.playlist(save(edit state, Recipe { name: "Just one", sources: [source] }))
      })

      expect ids_for(edit state, recipe)
        == ids_for(edit state, Recipe { ..recipe, sources: wrapped })
    }
  }
}

test "deleting the episodes that a listener has heard changes none of their queues" {
  for seed in 0..2_000 {
    var rng = random.new(seed)
    world = random_world(edit rng)
    var intact = world.stored(), pruned = world.stored()
    for row in world.rows {
      if row.finished is not none or row.position >= row.length { pruned.episodes.remove(row.id) }
    }

    for listing in world.playlists {
      expect ids_for(edit pruned, listing.recipe) == ids_for(edit intact, listing.recipe)
    }
  }
}

test "progress that was saved without its show gives the same queues" {
  for seed in 0..2_000 {
    var rng = random.new(seed)
    world = random_world(edit rng)
    var current = world.stored(), older = world.stored()
    for (key, stored) in current.progress.all().under("ann").to_list() {
      progress = ann().read(stored) else panic("the row is Ann's")
      older.progress.put(key, Private("ann", Progress { ..progress, show: none }))
    }

    for listing in world.playlists {
      expect ids_for(edit older, listing.recipe) == ids_for(edit current, listing.recipe)
    }
  }
}

test "a pick is first or absent, unless it can't be played first, and then it changes nothing" {
  var refused = 0, led = 0
  for seed in 0..2_000 {
    var rng = random.new(seed)
    world = random_world(edit rng)
    var state = world.stored()
    pick = world.random_pick(edit rng) else continue
    unheard = world.rows.filter(row => row.finished is none and row.position < row.length)
    can_lead = unheard.has(pick)
      and pick.published <= now
      and not (pick.show.is_serial and unheard.first_where(row => row.show == pick.show) != pick)
    for listing in world.playlists {
      (id, asked) = (save(edit state, listing.recipe), random_limits(edit rng))
      picked = playback.queue_reply(state, ann(), id, asked, Moment.from_seconds(now), pick.id)
      index = picked.items.find_where(item => item.episode.value.id == pick.id)
      if can_lead {
        expect index is none or index == 0
        if index == 0 { led += 1 }
      } else {
        expect picked == playback.queue_reply(state, ann(), id, asked, Moment.from_seconds(now))
        if not picked.items.is_empty() { refused += 1 }
      }
    }
  }

  // Otherwise the worlds are too empty to show anything.
  expect refused > 1_000 and led > 1_000
}

// Deals the shows out to sources, so that no two share one. Each is a show, or a playlist that has
// the mix and the steps of one of the world's.
fn separate_sources(edit state: State, edit rng: Rng, world: World) -> List<Source> {
  var hands = List.filled(world.shows.size, List<Source>())
  for show in world.shows { hands[rng.below(world.shows.size)].push(:show(show.id)) }

  var sources = List<Source>()
  for at, hand in hands {
    if hand.size == 1 and rng.below(2) == 0 {
      sources.push(hand[0])
    } else if not hand.is_empty() {
      recipe = Recipe { ..world.playlists[at].recipe, sources: hand }
      sources.push(:playlist(save(edit state, recipe)))
    }
  }

  sources
}

// Whether the steps and the request would keep any of the item, if its show had no other episode.
fn plays_alone(state: State, item: playback.Item, steps: [Step], asked: Limits) -> Bool {
  EpisodeReply { id, show, .. } = item.episode.value
  var alone = copy state
  for other in state.episodes.all_with_key(it => it.show, show).keys() {
    if other != id { alone.episodes.remove(other) }
  }

  as_given = Step.cap(Limits { seconds: item.play_seconds, min_part_seconds: 1 })
  source = save(edit alone, Recipe { name: "Item", sources: [:show(show)], steps: [as_given] })
  recipe = Recipe { name: "Alone", sources: [:playlist(source)], steps: copy steps }
  not ids_for(edit alone, recipe, asked).is_empty()
}

// Whether one of a source's items could be first after the steps and the request.
fn could_lead(state: State, items: [playback.Item], steps: [Step], asked: Limits) -> Bool {
  for at, item in items {
    show = item.episode.value.show
    is_behind = state.shows.get(show)?.is_serial == true
      and items[..at].any(earlier => earlier.episode.value.show == show)
    if not is_behind and plays_alone(state, item, steps, asked) { return true }
  }

  false
}

// Has Ann finish the first episode of `mix` until it's empty, and expects that no show leads twice
// while another of the sources could. `later` has the steps that follow the turns. Returns how
// often a source led after waiting.
fn expect_fair_turns(
  edit state: State,
  mix: Recipe,
  sources: [Source],
  later: [Step] = [],
  asked: Limits = Limits {},
) -> Int {
  // For each source, the shows that have led since it last did.
  var ahead_of = List.filled(sources.size, Set<Text>()), day = 0, ended_waits = 0
  loop {
    leader = items_for(edit state, mix, asked).first()?.episode.value
    for at, source in sources {
      offered = items_for(edit state, Recipe { name: "Just one", sources: [source] })
      if offered.any(item => item.episode.value.id == leader?.id) {
        if not ahead_of[at].is_empty() { ended_waits += 1 }
        ahead_of[at] = Set()
      } else if could_lead(state, offered, later, asked) {
        expect leader is some(episode) and ahead_of[at].add(episode.show)
      }
    }

    EpisodeReply { id, show, .. } = leader else return ended_waits
    day += 1
    updated_at = Moment.from_seconds(now + day)
    progress = Progress { position: 0, is_finished: true, updated_at, show }
    state.progress.put(("ann", id), Private("ann", progress))
  }
}

test "no show leads a mix twice while another source waits with something to play" {
  var ended_waits = 0
  for seed in 0..2_000 {
    var rng = random.new(seed)
    world = random_world(edit rng)
    var state = world.stored()
    sources = separate_sources(edit state, edit rng, world)
    var mix = Recipe { name: "Mix", sources, mix: :take_turns }
    if rng.below(2) == 0 {
      mix = Recipe { name: "Outer", sources: [:playlist(save(edit state, mix))] }
    }

    ended_waits += expect_fair_turns(edit state, mix, sources)
  }

  // Otherwise the worlds are too empty to show anything.
  expect ended_waits > 3_000
}

test "whatever filters and caps follow the turns, no show leads twice while another could" {
  var ended_waits = 0
  for seed in 0..2_000 {
    var rng = random.new(seed)
    world = if seed % 2 == 0 { random_world(edit rng) } else { world_of_parts(edit rng) }
    later = world.playlists[3].recipe.steps.filter(step => step is :filter(_) | :cap(_))
    asked = random_limits(edit rng)

    var mixed = world.stored(), rotated = world.stored()
    sources = separate_sources(edit mixed, edit rng, world)
    mix = Recipe { name: "Mix", sources, mix: :take_turns, steps: later }
    ended_waits += expect_fair_turns(edit mixed, mix, sources, later, asked)

    shows = world.shows.map(show => Source.show(show.id))
    round = Recipe { name: "Round", sources: shows, steps: [Step.rotate_shows] + later }
    ended_waits += expect_fair_turns(edit rotated, round, shows, later, asked)
  }

  // Otherwise the worlds are too empty to show anything.
  expect ended_waits > 3_000
}

test "commutes that end in parts play every second once, and a serial's seconds in order" {
  var resumed = 0
  for seed in 0..500 {
    var rng = random.new(seed)
    world = random_world(edit rng)
    var state = world.stored()
    sources = world.shows.map(show => Source.show(show.id))
    recipe = Recipe { name: "All", sources, steps: [:rotate_shows] }
    (id, offered) = (save(edit state, recipe), ids_for(edit state, recipe))

    // At the slowest speed, a second of audio takes four.
    budget = 4 + rng.below(30)
    asked = Limits { seconds: budget, min_part_seconds: 1 }
    var unheard = world.rows.filter(row => offered.has(row.id)), reports = 0
    while not unheard.is_empty() {
      commute = playback.queue_reply(state, ann(), id, asked, Moment.from_seconds(now))
      for item in commute.items {
        at = unheard.find_where(row => row.id == item.episode.value.id) else panic("it was heard")
        row = unheard[at]
        expect row.position == item.position_seconds and row.position < item.stop_seconds
        expect not (row.show.is_serial and unheard[..at].any(it => it.show == row.show))

        reports += 1
        progress = Progress {
          position: item.stop_seconds,
          is_finished: item.stop_seconds == row.length,
          updated_at: Moment.from_seconds(now + reports),
          show: row.show.id,
        }

        state.progress.put(("ann", row.id), Private("ann", progress))
        unheard[at].position = progress.position
        if progress.is_finished { _ = unheard.remove(at) } else { resumed += 1 }
      }

      expect commute.total_seconds <= budget
      expect unheard.is_empty() or commute.total_seconds > budget - 4
    }
  }

  // Otherwise the worlds are too empty to show anything.
  expect resumed > 1_000
}
