// Draws the small random worlds that model.tests runs in, and stores them as the server would.
import random { Rng }
import server/private_rows { Private }
import ./catalog { Episode, EpisodeDetails, Show }
import ./filters { Condition, Filter }
import ./listening { Follow, Progress, Speed }
import ./ordering { Sort }
import ./queue { Limits }
import ./recipe { Playlist, Recipe, Source, Step }
import ./state { State }

pub const now = 1_000

// All that's true of an episode for Ann. Times are in seconds.
pub data Row {
  id: Text,
  show: Text,
  is_serial: Bool,
  is_followed: Bool,
  percent_speed: Int,
  number: Int,
  length: Int,
  published: Int,
  position: Int,
  finished: Int?,
}

// A playlist's id is its index, and it only draws on those before it.
pub data World { rows: List<Row>, recipes: List<Recipe> }

fn sometimes(edit rng: Rng, one_in: Int, below: Int) -> Int? {
  if rng.below(one_in) == 0 { rng.below(below) } else { none }
}

pub fn random_limits(edit rng: Rng) -> Limits {
  Limits {
    seconds: sometimes(edit rng, 2, 60),
    episodes: sometimes(edit rng, 4, 6),
    per_show: sometimes(edit rng, 4, 3),
  }
}

fn random_step(edit rng: Rng) -> Step {
  length = Condition {
    field: :built_in(:length_seconds),
    op: :at_most,
    value: :number(8 + rng.below(12)),
  }

  match rng.below(4) {
    0 => :filter(Filter { all_of: [length] })
    1 => :sort(Sort { by: length.field, descending: rng.below(2) == 0 })
    2 => :rotate_shows
    else => :cap(random_limits(edit rng))
  }
}

pub fn random_world(edit rng: Rng) -> World {
  var rows = List<Row>(), recipes = List<Recipe>()
  for show in ["a", "b", "c"] {
    (is_serial, is_followed) = (rng.below(2) == 0, rng.below(3) > 0)
    percent_speed = if is_followed { 25 + rng.below(200) } else { 150 }
    for at in 0..=rng.below(6) {
      rows.push(Row {
        id: "{rng.below(1_000)}{show}{at}",
        show,
        is_serial,
        is_followed,
        percent_speed,
        number: 3 * at + rng.below(3),
        length: 1 + rng.below(20),
        published: now + 1 - rng.below(15),
        position: sometimes(edit rng, 3, 12) else 0,
        finished: sometimes(edit rng, 5, 3),
      })
    }
  }

  for id in 0..4 {
    sources = List.filled_by(1 + rng.below(3), _ => match rng.below(2 + 2 * id) {
      0 => Source.following
      1 | 2 => Source.show(rows[rng.below(rows.size)].show)
      else => Source.playlist("{rng.below(id)}")
    })

    mix = if rng.below(2) == 0 { recipe.Mix.in_order } else { recipe.Mix.take_turns }
    steps = List.filled_by(rng.below(4), _ => random_step(edit rng))
    recipes.push(Recipe { name: "Any", sources, mix, steps })
  }

  World { rows, recipes }
}

// Bo wrote the playlists, and has heard everything.
pub fn World.stored(self) -> State {
  var state = State {}
  state.speeds.put("ann", Private("ann", Speed(1.5)))
  for row in @rows {
    state.shows.put(row.show, Show {
      publisher: "pat",
      title: row.show,
      category: "",
      is_serial: row.is_serial,
    })

    details = EpisodeDetails {
      number: row.number,
      title: row.id,
      length_seconds: row.length,
      published_at: Moment.from_seconds(row.published),
      audio_url: "https://audio.example",
    }

    state.episodes.put(row.id, Episode { show: row.show, details })

    updated_at = Moment.from_seconds(row.finished else 9)
    progress = Progress {
      position: row.position,
      is_finished: row.finished is not none,
      updated_at,
    }

    state.progress.put(("ann", row.id), Private("ann", progress))
    state.progress.put(("bo", row.id), Private("bo", Progress { ..progress, is_finished: true }))
    if row.is_followed {
      state.follows.put(("ann", row.show), Private("ann", Follow {
        speed: Speed.units(row.percent_speed),
      }))
    }
  }

  for id, recipe in @recipes {
    state.playlists.put("{id}", Private("bo", Playlist { recipe, is_shared: true }))
  }

  state
}
