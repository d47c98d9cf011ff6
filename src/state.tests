// These tests break each rule in `State.rules` on purpose. The routes never do, so nothing else
// would notice if a rule were weakened or removed.

import ./catalog { AudioUrl, EpisodeDetails }
import ./recipe { Recipe }

fn show_by(publisher: Str) -> Show {
  Show { publisher, title: "Saga", category: "", is_serial: true }
}

fn episode_of(show: Str, number: Int, audio_url: AudioUrl = "https://a.example") -> Episode {
  details = EpisodeDetails {
    number,
    title: "One",
    length_seconds: 60,
    published_at: Moment.epoch(),
    audio_url,
  }

  Episode { show, details }
}

fn progress_of(listener: Str) -> Private<Progress> {
  Private(listener, Progress { position: 0, is_finished: true, updated_at: Moment.epoch() })
}

fn playlist_by(author: Str) -> Private<Playlist> {
  Private(author, Playlist { recipe: Recipe { name: "All", sources: [:following] } })
}

// Gives a member one row in each table, with their name as its id.
fn add_rows(edit state: State, member: Str) {
  state.shows.put(member, show_by(member))
  state.episodes.put(member, episode_of(member, 0))
  state.playlists.put(member, playlist_by(member))
  state.progress.put((member, member), progress_of(member))
  state.follows.put((member, member), Private(member, Follow { speed: none }))
  state.fields.put((member, member), Private<Fields>(member, Map()))
  state.speeds.put(member, Private(member, Speed(2)))
}

// Returns whether the rules let `user_id` make this edit, once Ann has her rows.
fn is_allowed(user_id: Str, make_edit: fn(edit State)) -> Bool {
  var before = State {}
  add_rows(edit before, "ann")
  var after = copy before, tx = saved_state.fake_tx(user_id, Moment.epoch())
  make_edit(edit after)
  saved_state.run_rules(before, after, edit tx)
  tx.broken_rule is none
}

test "only its publisher can change a show" {
  expect is_allowed("ann", state => state.remove_show("ann"))
  expect not is_allowed("bo", state => state.remove_show("ann"))
  expect not is_allowed("bo", state => state.shows.put("ann", show_by("bo")))
  expect not is_allowed("bo", state => state.shows.put("new", show_by("ann")))
}

test "only its show's publisher can change an episode" {
  user = each("ann", "bo")
  expect is_allowed(user, state => state.episodes.remove("ann")) == (user == "ann")
  expect is_allowed(user, state => state.episodes.put("new", episode_of("ann", 1)))
    == (user == "ann")
}

test "an episode is added or changed only with an address that players can read" {
  (id, url) = (each("ann", "new"), each("http://a", "http://", "http://a b"))
  expect is_allowed("ann", state => state.episodes.put(id, episode_of("ann", 1, url)))
    == (url == "http://a")
}

test "an episode is added or changed only with a time that players can read" {
  (id, seconds) = (each("ann", "new"), each(0, -100_000_000_000, 300_000_000_000))
  var episode = episode_of("ann", 1)
  episode.details.published_at = Moment.from_seconds(seconds)
  expect is_allowed("ann", state => state.episodes.put(id, episode)) == (seconds == 0)
}

test "a show's episodes are deleted with it" {
  expect not is_allowed("ann", state => state.shows.remove("ann"))
}

test "only its author can change a playlist" {
  user = each("ann", "bo")
  expect is_allowed(user, state => state.playlists.remove("ann")) == (user == "ann")
  expect is_allowed(user, state => state.playlists.put("new", playlist_by("ann")))
    == (user == "ann")
}

test "a listener has at most 500 playlists" {
  count = each(500, 501)
  expect (count == 500) == is_allowed(
    "bo",
    state => for i in 0..count { state.playlists.put("{i}", playlist_by("bo")) },
  )
}

test "a listener can change only their own rows" {
  user = each("ann", "bo")
  key = ("ann", "ann")
  expect is_allowed(user, state => state.progress.remove(key)) == (user == "ann")
  expect is_allowed(user, state => state.follows.remove(key)) == (user == "ann")
  expect is_allowed(user, state => state.fields.remove(key)) == (user == "ann")
  expect is_allowed(user, state => state.speeds.remove("ann")) == (user == "ann")
  expect is_allowed(user, state => state.speeds.put(user, Private("ann", Speed(3))))
    == (user == "ann")
  expect is_allowed(user, state => state.progress.put((user, "new"), progress_of("ann")))
    == (user == "ann")
}

test "a finish is never replaced by another" {
  (is_finished, (position, seconds)) = (each(true, false), each((0, 0), (1, 0), (0, 1)))
  later = Progress { position, is_finished, updated_at: Moment.from_seconds(seconds) }
  expect is_allowed("ann", state => state.progress.put(("ann", "ann"), Private("ann", later)))
    == (not is_finished or (position, seconds) == (0, 0))
}

test "a listener has progress in at most 200,000 episodes" {
  count = each(200_000, 200_001)
  expect (count == 200_000) == is_allowed(
    "bo",
    state => for i in 0..count { state.progress.put(("bo", "{i}"), progress_of("bo")) },
  )
}

test "a listener follows at most 2,000 shows" {
  count = each(2_000, 2_001)
  row = Private("bo", Follow { speed: none })
  expect (count == 2_000)
    == is_allowed("bo", state => for i in 0..count { state.follows.put(("bo", "{i}"), row) })
}

test "a listener has fields on at most 20,000 subjects" {
  count = each(20_000, 20_001)
  row = Private<Fields>("bo", Map())
  expect (count == 20_000)
    == is_allowed("bo", state => for i in 0..count { state.fields.put(("bo", "{i}"), row) })
}

test "a show has at most 10,000 episodes" {
  count = each(10_000, 10_001)
  expect (count == 10_000) == is_allowed(
    "ann",
    state => for i in 1..count { state.episodes.put("{i}", episode_of("ann", i)) },
  )
}

test "a publisher has at most 200 shows" {
  count = each(200, 201)
  expect (count == 200)
    == is_allowed("bo", state => for i in 0..count { state.shows.put("{i}", show_by("bo")) })
}

test "a removed member's rows are deleted, and nobody else's are" {
  var state = State {}, tx = saved_state.fake_tx("ann", Moment.epoch())
  for member in ["ann", "bo"] { add_rows(edit state, member) }
  while state.remove_some_of_member(edit tx, "ann") {}
  expect state.shows.all().keys() == ["bo"] and state.episodes.all().keys() == ["bo"]
  expect state.playlists.all().keys() == ["bo"] and state.progress.all().keys() == [("bo", "bo")]
  expect state.follows.all().keys() == [("bo", "bo")] and state.speeds.all().keys() == ["bo"]
  expect state.fields.all().keys() == [("bo", "bo")]
}
