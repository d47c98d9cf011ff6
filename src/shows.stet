// The routes by which publishers maintain their shows.
import json { Json }
import server/http { Created, Reply, Request, Response, SignedIn }
import server/verbs { Verbs }
import ./catalog { Category, Show, Title }
import ./state { database, random_id }

pub fn add_routes(edit router: http.Router<Text>) { router.write("POST /shows", create) }

// `serial` has no default, since leaving it out by mistake would let listeners hear spoilers.
data Draft is Json { title: Title, category: Category = "", serial: Bool }

fn Draft.published_by(self, publisher: Str) -> Show {
  Show { publisher, title: @title, category: @category, is_serial: @serial }
}

data ShowReply is Json { id: Text, title: Text, category: Text, serial: Bool }

fn reply_for(id: Str, show: Show) -> ShowReply {
  ShowReply { id, title: show.title, category: show.category, serial: show.is_serial }
}

fn create(caller: SignedIn<Text>, request: Request, draft: Draft) -> Response {
  id = random_id()
  database.write(request, caller, (state, tx) => {
    show = draft.published_by(tx.user_id)
    state.shows.insert(id, show)
    Created(reply_for(id, show)).respond()
  })
}
