// Tests that a write is refused if its body says anything that the server doesn't understand, since
// acting on the rest of it could do what the sender didn't mean.
import json
import server/scenarios
import ./scenes { add_playlist, add_series, episode_json, recipe_json, sign_up, with_server }

with scenarios

test "no PUT or POST saves anything if its body has an unknown name" (value: json.Sample) {
  with_server(() => {
    ann = sign_up("ann")
    saga = add_series(ann, "S", [600])
    (show, episode) = (saga.show, saga.episodes[0])
    playlist = add_playlist(ann, "Saga", [saga.source()])
    recipe = recipe_json("New", [saga.source()])
    for (method, path, good, saved_at) in [
      ("POST", "/shows", `{"title":"New","serial":true}`, "/shows"),
      ("PUT", "/shows/{show}", `{"title":"New","serial":true}`, "/shows"),
      ("POST", "/shows/{show}/episodes", episode_json("New", 2, 60), "/shows/{show}/episodes"),
      ("PUT", "/episodes/{episode}", episode_json("New", 1, 60), "/shows/{show}/episodes"),
      ("PUT", "/me/speed", `{"speed":2}`, "/me/speed"),
      ("PUT", "/me/following/{show}", `{}`, "/me/following"),
      ("PUT", "/me/progress/{episode}", `{}`, "/me/progress"),
      ("PUT", "/me/fields/{show}", `{"fields":{"rating":5}}`, "/me/fields"),
      ("POST", "/playlists", recipe, "/playlists"),
      ("PUT", "/playlists/{playlist}", recipe, "/playlists"),
      ("PUT", "/playlists/{playlist}/sharing", `{}`, "/playlists"),
    ] {
      before = ann.get(saved_at).body
      rest = if good == `{}` { "\}" } else { ",{good[1..]}" }
      refused = ann.call(method, path, "\{\"surplus\":{json.encode(value.tree())}{rest}")
      expect refused.status() == 400 and refused.text_at("message").contains("surplus")
      expect ann.get(saved_at).body == before

      // Without that name, it's saved.
      expect ann.call(method, path, good).status() < 300 and ann.get(saved_at).body != before
    }
  })
}
