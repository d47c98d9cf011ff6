// The routes by which publishers maintain their episodes, and listeners find them.
import error
import format { Flat }
import json { Json }
import server/http { Created, Reply, Request, Response, SignedIn }
import server/verbs { Verbs }
import ./access
import ./catalog { AudioUrl, Episode, EpisodeDetails, EpisodeNumber, Length, Title }
import ./paging { Page, Wanted }
import ./state { database, random_id, State }

pub fn add_routes(edit router: http.Router<Text>) {
  router.read("GET /shows/:id/episodes", list)
  router.write("POST /shows/:id/episodes", create)
  router.read("GET /episodes/:id", get)
  router.write("PUT /episodes/:id", update)
  router.write("DELETE /episodes/:id", delete)
}

type ReadableUrl = AudioUrl
  where catalog.is_readable_url(it), "must have a host, and no white space or control characters"

type ReadableTime = Moment
  where catalog.is_readable_time(it), "must be in the years 1 to 9999 in UTC"

// This is stricter than EpisodeDetails, which has to hold all that earlier releases saved.
data Draft is Json {
  number: EpisodeNumber,
  title: Title,
  length_seconds: Length,
  published_at: ReadableTime,
  audio_url: ReadableUrl,
}

fn Draft.details(self) -> EpisodeDetails {
  Draft { number, title, length_seconds, published_at, audio_url } = self
  EpisodeDetails { number, title, length_seconds, published_at, audio_url }
}

pub data EpisodeReply is Json { id: Text, show: Text, details: Flat<EpisodeDetails> }

pub fn reply_for(id: Str, episode: Episode) -> EpisodeReply {
  EpisodeReply { id, show: episode.show, details: Flat(episode.details) }
}

fn list(_: SignedIn<Text>, request: Request, id: Str, wanted: Wanted) -> Page<EpisodeReply> {
  database.read(request, state => {
    if not state.shows.has(id) { fail error.not_found() }
    rows = state.episodes.all_by(it => it.place).under(id)
    paging.reply(rows.page(wanted.from, wanted.limit, reply_for))
  })
}

fn get(_: SignedIn<Text>, request: Request, id: Str) -> EpisodeReply {
  database.read(request, state => reply_for(id, error.found(state.episodes.get(id))))
}

fn save(edit state: State, id: Str, episode: Episode) {
  if state.episodes.has_conflict(id, episode) {
    fail error.conflict("Another episode of the show has that number.", code: "number_taken")
  }

  state.episodes.put(id, episode)
}

fn create(caller: SignedIn<Text>, request: Request, id: Str, draft: Draft) -> Response {
  episode_id = random_id()
  database.write(request, caller, (state, tx) => {
    _ = access.show_to_edit(state, tx, id)
    if state.episodes.has(episode_id) { panic("a random id is never in use") }
    episode = Episode { show: id, details: draft.details() }
    save(edit state, episode_id, episode)
    Created(reply_for(episode_id, episode)).respond()
  })
}

fn update(caller: SignedIn<Text>, request: Request, id: Str, draft: Draft) -> Response {
  database.write(request, caller, (state, tx) => {
    episode = Episode { ..access.episode_to_edit(state, tx, id), details: draft.details() }
    save(edit state, id, episode)
    http.json_of(200, reply_for(id, episode))
  })
}

fn delete(caller: SignedIn<Text>, request: Request, id: Str) -> Response {
  database.write(request, caller, (state, tx) => {
    _ = access.episode_to_edit(state, tx, id)
    state.episodes.remove(id)
    http.empty(204)
  })
}
