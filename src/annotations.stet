// The routes for a listener's own fields. A subject is a show or an episode.
import error
import json { Json }
import server/http { Request, Response, SignedIn }
import server/private_rows { Private }
import server/verbs { Verbs }
import ./access
import ./fields { Fields }
import ./paging { Page, Wanted }
import ./state { database }

pub fn add_routes(edit router: http.Router<Text>) {
  router.read("GET /me/fields", list)
  router.read("GET /me/fields/:subject", get)
  router.write("PUT /me/fields/:subject", set)
  router.write("DELETE /me/fields/:subject", delete)
}

data FieldsReply is Json { subject: Text, fields: Fields }

fn list(caller: SignedIn<Text>, request: Request, wanted: Wanted) -> Page<FieldsReply> {
  database.read(request, state => {
    viewer = access.viewer_for(caller)
    rows = state.fields.all().under(viewer.id())
    paging.reply(rows.page(wanted.from, wanted.limit, ((_, subject), stored) => {
      FieldsReply { subject, fields: try viewer.read(stored) }
    }))
  })
}

fn get(caller: SignedIn<Text>, request: Request, subject: Str) -> FieldsReply {
  database.read(request, state => {
    FieldsReply {
      subject,
      fields: error.found(access.viewer_for(caller).find(state.fields, subject)),
    }
  })
}

data NewFields is Json { fields: Fields }

fn set(caller: SignedIn<Text>, request: Request, subject: Str, sent: NewFields) -> Response {
  database.write(request, caller, (state, tx) => {
    if not state.shows.has(subject) and not state.episodes.has(subject) { fail error.not_found() }
    state.fields.put((tx.user_id, subject), Private(tx.user_id, sent.fields))
    http.json_of(200, FieldsReply { subject, fields: sent.fields })
  })
}

fn delete(caller: SignedIn<Text>, request: Request, subject: Str) -> Response {
  database.write(request, caller, (state, tx) => {
    if not state.fields.has((tx.user_id, subject)) { fail error.not_found() }
    state.fields.remove((tx.user_id, subject))
    http.empty(204)
  })
}
