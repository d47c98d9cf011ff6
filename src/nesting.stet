// Finds the playlists that a playlist is built from.
import error
import ./access { Viewer }
import ./recipe { Recipe }
import ./state { Playlists }

const max_playlists = 100

type Search { started: Set<Text> = Set(), finished: Map<Text, Recipe> = Map() }

// Returns each playlist that `id` draws on, however indirectly, after those that it draws on in
// turn. It leaves out any that the viewer can't see, and doesn't look inside them. It takes just
// the one table, so that privacy.stet's proof needn't follow the recursion.
pub fn source_playlists(
  playlists: Playlists,
  viewer: Viewer,
  id: Str,
  recipe: Recipe,
) -> Map<Text, Recipe> {
  var search = Search {}
  search.started.add(id)
  search.visit_sources(playlists, viewer, recipe)
  take search.finished
}

fn Search.visit_sources(edit self, playlists: Playlists, viewer: Viewer, recipe: Recipe) {
  claim @started.size >= (old @started).size
  decreases max_playlists - @started.size

  for source in recipe.sources {
    :playlist(id) = source else continue
    if @finished.has(id) { continue }
    playlist = access.playlist(playlists, viewer, id) else continue
    if not @started.add(id) {
      fail error.conflict("A playlist can't draw on itself.", code: "cycle")
    }

    if @started.size > max_playlists {
      fail error.new(
        422,
        "A queue can draw on at most {max_playlists} playlists.",
        code: "too_large",
      )
    }

    @visit_sources(playlists, viewer, playlist.recipe)
    @finished[id] = playlist.recipe
  }
}
