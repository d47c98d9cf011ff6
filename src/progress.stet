// The routes by which a listener reports how far they've got with each episode.
import error
import json { Json }
import server/http { Request, Response, SignedIn }
import server/private_rows { Private }
import server/verbs { Verbs }
import ./access
import ./catalog { Episode }
import ./listening { Position, Progress }
import ./paging { Page, Wanted }
import ./state { database }

pub fn add_routes(edit router: http.Router<Text>) {
  router.read("GET /me/progress", list)
  router.read("GET /me/progress/:episode", get)
  router.write("PUT /me/progress/:episode", report)
  router.write("DELETE /me/progress/:episode", forget)
}

data ProgressReply is Json {
  episode: Text,
  position_seconds: Int,
  finished: Bool,
  updated_at: Moment,
}

fn reply_for(episode: Str, progress: Progress) -> ProgressReply {
  Progress { position, is_finished, updated_at, .. } = progress
  ProgressReply { episode, position_seconds: position, finished: is_finished, updated_at }
}

fn list(caller: SignedIn<Text>, request: Request, wanted: Wanted) -> Page<ProgressReply> {
  database.read(request, state => {
    viewer = access.viewer_for(caller)
    rows = state.progress.all().under(viewer.id())
    paging.reply(rows.page(wanted.from, wanted.limit, ((_, episode), stored) => {
      reply_for(episode, try viewer.read(stored))
    }))
  })
}

fn get(caller: SignedIn<Text>, request: Request, episode: Str) -> ProgressReply {
  database.read(request, state => {
    reply_for(episode, error.found(access.viewer_for(caller).find(state.progress, episode)))
  })
}

data Report is Json { position_seconds: Position = 0, finished: Bool = false }

fn Report.as_progress(self, episode: Episode, now: Moment) -> Progress {
  spec end = episode.details.length_seconds

  // A listener can always finish an episode, however long its publisher now says that it is.
  claim succeeds == (@finished or @position_seconds <= end)
  claim if succeeds {
    result.is_finished == (@finished or @position_seconds == end)
  }

  // What's saved is the point of the episode that's nearest to the one that was reported.
  claim if succeeds {
    result.position == if @position_seconds > end { end } else { @position_seconds }
  }

  length = episode.details.length_seconds
  error.check(
    @finished or @position_seconds <= length,
    "The episode is only {length} seconds long.",
    code: "past_the_end",
  )

  Progress {
    position: min(@position_seconds, length),
    is_finished: @finished or @position_seconds == length,
    updated_at: now,
    show: episode.show,
  }
}

fn report(caller: SignedIn<Text>, request: Request, episode: Str, sent: Report) -> Response {
  database.write(request, caller, (state, tx) => {
    progress = sent.as_progress(error.found(state.episodes.get(episode)), tx.now)

    // A player may send a finish twice, and saving it again would cost its show another turn.
    if progress.is_finished
        and access.writer_for(tx).find(state.progress, episode) is some(saved)
        and saved.is_finished {
      return http.json_of(200, reply_for(episode, saved))
    }

    state.progress.put((tx.user_id, episode), Private(tx.user_id, progress))
    http.json_of(200, reply_for(episode, progress))
  })
}

fn forget(caller: SignedIn<Text>, request: Request, episode: Str) -> Response {
  database.write(request, caller, (state, tx) => {
    if not state.progress.has((tx.user_id, episode)) { fail error.not_found() }
    state.progress.remove((tx.user_id, episode))
    http.empty(204)
  })
}
