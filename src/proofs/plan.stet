// Lemmas for privacy.stet, which show that a plan doesn't depend on how other members listen.
part of plan

proof fn same_follows(a: State, b: State, viewer: Viewer) {
  require stored.are_alike(a, b, viewer)
  claim identical(a.follows.keys_in(:under(viewer.id())), b.follows.keys_in(:under(viewer.id())))

  x = a.follows.keys_in(:under(viewer.id()))
  y = b.follows.keys_in(:under(viewer.id()))
  prove every key in x { key.0 == viewer.id() }
  prove every key in y { key.0 == viewer.id() }
  prove every key in x { y.has(key) }
  prove every key in y { x.has(key) }
  same_members_sorted(x, y, (p, q) => p < q)
}

proof fn same_entries(a: State, b: State, viewer: Viewer, at: Size, shelf: Shelf, now: Moment) {
  require stored.are_alike(a, b, viewer)
  claim if load_entries(a, viewer, at, shelf, now) returns x
      and load_entries(b, viewer, at, shelf, now) returns y {
    identical(x, y)
  }
}

proof fn same_library(a: State, b: State, viewer: Viewer, shows: [Text], now: Moment) {
  require stored.are_alike(a, b, viewer), shows.all_distinct(id => id)
  claim if load_library(a, viewer, shows, now) returns x
      and load_library(b, viewer, shows, now) returns y {
    identical(x, y)
  }

  if load_library(a, viewer, shows, now) returns x
      and load_library(b, viewer, shows, now) returns y {
    prove identical(x.shelves, y.shelves)
    prove every at in 0..x.shelves.size {
      load_entries(a, viewer, at, x.shelves[at], now) returns _
    }

    prove every at in 0..x.shelves.size {
      load_entries(b, viewer, at, x.shelves[at], now) returns _
    }

    prove every at in 0..x.shelves.size {
      identical(
        load_entries(a, viewer, at, x.shelves[at], now),
        load_entries(b, viewer, at, x.shelves[at], now),
      )
    } by {
      same_entries(a, b, viewer, at, x.shelves[at], now)
    }

    shelves = indexes(x.shelves.size)
    flat_map_same(
      shelves,
      at => load_entries(a, viewer, at, x.shelves[at], now),
      shelves,
      at => load_entries(b, viewer, at, x.shelves[at], now),
    )
    prove identical(
      x.entries,
      shelves.flat_map(at => load_entries(a, viewer, at, x.shelves[at], now)),
    )
    prove identical(
      y.entries,
      shelves.flat_map(at => load_entries(b, viewer, at, x.shelves[at], now)),
    )
  }
}

proof fn same_assembly(
  a: State,
  b: State,
  viewer: Viewer,
  id: Str,
  recipe: Recipe,
  source_playlists: Map<Text, Recipe>,
  now: Moment,
  pick: Text?,
) {
  require stored.are_alike(a, b, viewer)

  spec first = assemble(a, viewer, id, recipe, source_playlists, now, pick)
  spec second = assemble(b, viewer, id, recipe, source_playlists, now, pick)
  claim if first returns x and second returns y { identical(x, y) }
  claim if first fails x and second fails y { identical(x, y) }
  claim not (first fails _ and second returns _)
  claim not (first returns _ and second fails _)

  same_follows(a, b, viewer)
  turns.same_turns(a, b, viewer)
  prove every shows: List<Text> {
    if shows.all_distinct(show => show)
        and load_library(a, viewer, shows, now) returns x
        and load_library(b, viewer, shows, now) returns y {
      identical(x, y)
    }
  } by {
    same_library(a, b, viewer, shows, now)
  }
}

pub proof fn same_plan(a: State, b: State, viewer: Viewer, id: Str, now: Moment, pick: Text?) {
  require stored.are_alike(a, b, viewer)

  spec first = load(a, viewer, id, now, pick)
  spec second = load(b, viewer, id, now, pick)
  claim if first returns x and second returns y { identical(x, y) }
  claim if first fails x and second fails y { identical(x, y) }
  claim not (first fails _ and second returns _)
  claim not (first returns _ and second fails _)

  if access.playlist(a.playlists, viewer, id) is some(playlist)
      and nesting.source_playlists(
        a.playlists, viewer, id, playlist.recipe,
      ) returns source_playlists {
    same_assembly(a, b, viewer, id, playlist.recipe, source_playlists, now, pick)
  }
}
