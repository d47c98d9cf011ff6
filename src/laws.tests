// Changes to a random world that mustn't change a queue. These compare the program with itself, so
// they catch mistakes that model.tests shares with it.
import random
import server/private_rows { Private }
import server/saved_state
import ./access
import ./listening { Progress }
import ./playback
import ./queue { Limits }
import ./recipe { Playlist, Recipe, Source }
import ./state { State }
import ./worlds { now, random_world }

fn ann() -> access.Viewer {
  access.writer_for(saved_state.fake_tx("ann", Moment.epoch()))
}

fn save(edit state: State, recipe: Recipe) -> Text {
  id = "new {state.playlists.size()}"
  state.playlists.insert(id, Private("ann", Playlist { recipe }))
  id
}

// Returns the ids of the episodes in Ann's queue.
fn play(edit state: State, recipe: Recipe) -> List<Text> {
  id = save(edit state, recipe)
  reply = playback.queue_reply(state, ann(), id, Limits {}, Moment.from_seconds(now))
  reply.items.map(item => item.episode.value.id)
}

test "a source gives the same as a playlist of just that source" {
  for seed in 0..2_000 {
    var rng = random.new(seed)
    world = random_world(edit rng)
    var state = world.stored()
    for listing in world.playlists {
      recipe = listing.recipe
      wrapped = recipe.sources.map(source => {
        Source.playlist(save(edit state, Recipe { name: "Just one", sources: [source] }))
      })

      expect play(edit state, recipe) == play(edit state, Recipe { ..recipe, sources: wrapped })
    }
  }
}

test "deleting the episodes that a listener has heard changes none of their queues" {
  for seed in 0..2_000 {
    var rng = random.new(seed)
    world = random_world(edit rng)
    var whole = world.stored(), pruned = world.stored()
    for row in world.rows {
      if row.finished is not none or row.position >= row.length { pruned.episodes.remove(row.id) }
    }

    for listing in world.playlists {
      expect play(edit pruned, listing.recipe) == play(edit whole, listing.recipe)
    }
  }
}

test "progress that was saved without its show gives the same queues" {
  for seed in 0..2_000 {
    var rng = random.new(seed)
    world = random_world(edit rng)
    var current = world.stored(), older = world.stored()
    for (key, stored) in current.progress.all().under("ann").to_list() {
      progress = ann().read(stored) else panic("the row is Ann's")
      older.progress.put(key, Private("ann", Progress { ..progress, show: none }))
    }

    for listing in world.playlists {
      expect play(edit older, listing.recipe) == play(edit current, listing.recipe)
    }
  }
}
