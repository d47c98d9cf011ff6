// The routes by which listeners define their playlists.
import error
import format { Flat }
import json { Json }
import server/http { Created, Reply, Request, Response, SignedIn }
import server/private_rows { Private }
import server/verbs { Verbs }
import ./access
import ./paging { Page, Wanted }
import ./recipe { Playlist, Recipe }
import ./state { database, random_id, State }

pub fn add_routes(edit router: http.Router<Text>) {
  router.read("GET /playlists", list)
  router.write("POST /playlists", create)
  router.read("GET /playlists/:id", get)
  router.write("PUT /playlists/:id", update)
  router.write("DELETE /playlists/:id", delete)
}

data PlaylistReply is Json { id: Text, recipe: Flat<Recipe> }

fn reply_for(id: Str, playlist: Playlist) -> PlaylistReply {
  PlaylistReply { id, recipe: Flat(playlist.recipe) }
}

fn list(caller: SignedIn<Text>, request: Request, wanted: Wanted) -> Page<PlaylistReply> {
  database.read(request, state => {
    viewer = access.viewer_for(caller)
    rows = state.playlists.all_with_key(it => it.author, viewer.id())
    paging.reply(rows.page(wanted.from, wanted.limit, (id, stored) => {
      reply_for(id, try viewer.read(stored))
    }))
  })
}

fn get(caller: SignedIn<Text>, request: Request, id: Str) -> PlaylistReply {
  database.read(request, state => {
    reply_for(id, error.found(access.playlist(state, access.viewer_for(caller), id)))
  })
}

fn check_sources(state: State, playlist: Playlist) {
  for at, source in playlist.recipe.sources {
    match source {
      :show(id) =>
        error.check(state.shows.has(id), "sources[{at}] isn't a show.", code: "unknown_source")
      :following => {}
    }
  }
}

fn create(caller: SignedIn<Text>, request: Request, recipe: Recipe) -> Response {
  id = random_id()
  database.write(request, caller, (state, tx) => {
    playlist = Playlist { recipe }
    state.playlists.insert(id, Private(tx.user_id, playlist))
    check_sources(state, playlist)
    Created(reply_for(id, playlist)).respond()
  })
}

fn update(caller: SignedIn<Text>, request: Request, id: Str, recipe: Recipe) -> Response {
  database.write(request, caller, (state, tx) => {
    var playlist = access.playlist_to_edit(state, access.writer_for(tx), id)
    playlist.recipe = recipe
    state.playlists.put(id, Private(tx.user_id, playlist))
    check_sources(state, playlist)
    http.json_of(200, reply_for(id, playlist))
  })
}

fn delete(caller: SignedIn<Text>, request: Request, id: Str) -> Response {
  database.write(request, caller, (state, tx) => {
    _ = access.playlist_to_edit(state, access.writer_for(tx), id)
    state.playlists.remove(id)
    http.empty(204)
  })
}
