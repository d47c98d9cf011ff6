// The routes for a listener's playback speed, and the shows that they follow.
import error
import json { Json }
import server/http { Request, Response, SignedIn }
import server/private_rows { Private }
import server/verbs { Verbs }
import ./access
import ./listening { Follow, Speed }
import ./paging { Page, Wanted }
import ./state { database }

pub fn add_routes(edit router: http.Router<Text>) {
  router.read("GET /me/speed", get_speed)
  router.write("PUT /me/speed", set_speed)
  router.read("GET /me/following", list_following)
  router.write("PUT /me/following/:show", follow)
  router.write("DELETE /me/following/:show", unfollow)
}

data UsualSpeed is Json { speed: Speed }

fn get_speed(caller: SignedIn<Text>, request: Request) -> UsualSpeed {
  database.read(request, state => UsualSpeed {
    speed: access.viewer_for(caller).usual_speed(state),
  })
}

fn set_speed(caller: SignedIn<Text>, request: Request, sent: UsualSpeed) -> Response {
  database.write(request, caller, (state, tx) => {
    state.speeds.put(tx.user_id, Private(tx.user_id, sent.speed))
    http.json_of(200, sent)
  })
}

data FollowReply is Json { show: Text, speed: Speed? }

fn list_following(caller: SignedIn<Text>, request: Request, wanted: Wanted) -> Page<FollowReply> {
  database.read(request, state => {
    viewer = access.viewer_for(caller)
    rows = state.follows.all().under(viewer.id())
    paging.reply(rows.page(wanted.from, wanted.limit, ((_, show), stored) => {
      FollowReply { show, speed: (try viewer.read(stored)).speed }
    }))
  })
}

data NewFollow is Json { speed: Speed? }

fn follow(caller: SignedIn<Text>, request: Request, show: Str, sent: NewFollow) -> Response {
  database.write(request, caller, (state, tx) => {
    if not state.shows.has(show) { fail error.not_found() }
    state.follows.put((tx.user_id, show), Private(tx.user_id, Follow { speed: sent.speed }))
    http.json_of(200, FollowReply { show, speed: sent.speed })
  })
}

fn unfollow(caller: SignedIn<Text>, request: Request, show: Str) -> Response {
  database.write(request, caller, (state, tx) => {
    if not state.follows.has((tx.user_id, show)) { fail error.not_found() }
    state.follows.remove((tx.user_id, show))
    http.empty(204)
  })
}
