// The routes by which listeners define and share their playlists.
import error
import format { Flat }
import json { Json }
import server/http { Created, Reply, Request, Response, SignedIn }
import server/private_rows { Private }
import server/verbs { Verbs }
import ./access { Viewer }
import ./nesting
import ./paging { Page, Wanted }
import ./recipe { Playlist, Recipe }
import ./state { database, random_id, State }

pub fn add_routes(edit router: http.Router<Text>) {
  router.read("GET /playlists", list)
  router.write("POST /playlists", create)
  router.read("GET /playlists/:id", get)
  router.write("PUT /playlists/:id", update)
  router.write("DELETE /playlists/:id", delete)
  router.write("PUT /playlists/:id/sharing", share)
  router.write("DELETE /playlists/:id/sharing", stop_sharing)
}

data PlaylistReply is Json { id: Text, shared: Bool, recipe: Flat<Recipe> }

fn reply_for(id: Str, playlist: Playlist) -> PlaylistReply {
  PlaylistReply { id, shared: playlist.is_shared, recipe: Flat(playlist.recipe) }
}

fn list(caller: SignedIn<Text>, request: Request, wanted: Wanted) -> Page<PlaylistReply> {
  database.read(request, state => {
    viewer = access.viewer_for(caller)
    rows = state.playlists.all_with_key(it => it.author, viewer.id())
    paging.reply(rows.page(wanted.from, wanted.limit, (id, stored) => {
      reply_for(id, try viewer.read(stored))
    }))
  })
}

fn get(caller: SignedIn<Text>, request: Request, id: Str) -> PlaylistReply {
  database.read(request, state => {
    reply_for(id, error.found(access.playlist(state.playlists, access.viewer_for(caller), id)))
  })
}

fn save(edit state: State, viewer: Viewer, id: Str, playlist: Playlist) {
  for at, source in playlist.recipe.sources {
    unknown = error.bad_request("sources[{at}] wasn't found.", code: "unknown_source")
    match source {
      :show(show) => if not state.shows.has(show) { fail unknown }
      :playlist(source_id) => {
        found = access.playlist(state.playlists, viewer, source_id) else fail unknown
        if playlist.is_shared and not found.is_shared {
          fail error.conflict("sources[{at}] has to be shared first.", code: "private_source")
        }
      }
      :following => {}
    }
  }

  // This fails if there's a cycle.
  _ = nesting.source_playlists(state.playlists, viewer, id, playlist.recipe)
  state.playlists.put(id, Private(viewer.id(), playlist))
}

fn create(caller: SignedIn<Text>, request: Request, recipe: Recipe) -> Response {
  id = random_id()
  database.write(request, caller, (state, tx) => {
    if state.playlists.has(id) { panic("a random id is never in use") }
    playlist = Playlist { recipe }
    save(edit state, access.writer_for(tx), id, playlist)
    Created(reply_for(id, playlist)).respond()
  })
}

fn update(caller: SignedIn<Text>, request: Request, id: Str, recipe: Recipe) -> Response {
  database.write(request, caller, (state, tx) => {
    viewer = access.writer_for(tx)
    playlist = Playlist { ..access.playlist_to_edit(state, viewer, id), recipe }
    save(edit state, viewer, id, playlist)
    http.json_of(200, reply_for(id, playlist))
  })
}

fn delete(caller: SignedIn<Text>, request: Request, id: Str) -> Response {
  database.write(request, caller, (state, tx) => {
    _ = access.playlist_to_edit(state, access.writer_for(tx), id)
    state.playlists.remove(id)
    http.empty(204)
  })
}

data NoFields is Json {}

fn share(
  caller: SignedIn<Text>,
  request: Request,
  id: Str,
  body: http.Body,
  as_json: http.Later<NoFields>,
) -> Response {
  // A body such as {"shared": false} may ask for the opposite, so it's refused and not ignored.
  if not body.bytes.is_empty() { _ = as_json.read() }

  database.write(request, caller, (state, tx) => {
    viewer = access.writer_for(tx)
    playlist = Playlist { ..access.playlist_to_edit(state, viewer, id), is_shared: true }
    save(edit state, viewer, id, playlist)
    http.empty(204)
  })
}

// This skips the checks in `save`, so that nothing can keep an author from taking a playlist back.
fn stop_sharing(caller: SignedIn<Text>, request: Request, id: Str) -> Response {
  database.write(request, caller, (state, tx) => {
    viewer = access.writer_for(tx)
    playlist = Playlist { ..access.playlist_to_edit(state, viewer, id), is_shared: false }
    state.playlists.put(id, Private(viewer.id(), playlist))
    http.empty(204)
  })
}
