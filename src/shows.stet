// The routes by which publishers maintain their shows, and listeners find them.
import error
import json { Json }
import server/http { Created, Reply, Request, Response, SignedIn }
import server/verbs { Verbs }
import ./access
import ./catalog { Category, Show, Title }
import ./paging { Page, Wanted }
import ./state { database, random_id }

pub fn add_routes(edit router: http.Router<Text>) {
  router.read("GET /shows", list)
  router.read("GET /me/shows", list_own)
  router.write("POST /shows", create)
  router.read("GET /shows/:id", get)
  router.write("PUT /shows/:id", update)
  router.write("DELETE /shows/:id", delete)
}

// `serial` has no default, since leaving it out by mistake would let listeners hear spoilers.
data Draft is Json { title: Title, category: Category = "", serial: Bool }

fn Draft.published_by(self, publisher: Str) -> Show {
  Show { publisher, title: @title, category: @category, is_serial: @serial }
}

data ShowReply is Json { id: Text, title: Text, category: Text, serial: Bool }

fn reply_for(id: Str, show: Show) -> ShowReply {
  ShowReply { id, title: show.title, category: show.category, serial: show.is_serial }
}

fn list(_: SignedIn<Text>, request: Request, wanted: Wanted) -> Page<ShowReply> {
  database.read(request, state => {
    rows = state.shows.all_by(it => it.title)
    paging.reply(rows.page(wanted.from, wanted.limit, reply_for))
  })
}

fn list_own(caller: SignedIn<Text>, request: Request, wanted: Wanted) -> Page<ShowReply> {
  database.read(request, state => {
    rows = state.shows.all_with_key(it => it.publisher, caller.id)
    paging.reply(rows.page(wanted.from, wanted.limit, reply_for))
  })
}

fn get(_: SignedIn<Text>, request: Request, id: Str) -> ShowReply {
  database.read(request, state => reply_for(id, error.found(state.shows.get(id))))
}

fn create(caller: SignedIn<Text>, request: Request, draft: Draft) -> Response {
  id = random_id()
  database.write(request, caller, (state, tx) => {
    show = draft.published_by(tx.user_id)
    state.shows.insert(id, show)
    Created(reply_for(id, show)).respond()
  })
}

fn update(caller: SignedIn<Text>, request: Request, id: Str, draft: Draft) -> Response {
  database.write(request, caller, (state, tx) => {
    show = draft.published_by(access.show_to_edit(state, tx, id).publisher)
    state.shows.put(id, show)
    http.json_of(200, reply_for(id, show))
  })
}

fn delete(caller: SignedIn<Text>, request: Request, id: Str) -> Response {
  database.write(request, caller, (state, tx) => {
    _ = access.show_to_edit(state, tx, id)
    state.remove_show(id)
    http.empty(204)
  })
}
