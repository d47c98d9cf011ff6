import tasks
import server/scenarios
import ./scenes { add_episode, add_show, episode_json, sign_up, titles, with_server }

with scenarios

test "episodes are listed by number, and only their publisher can change them" {
  with_server(() => {
    (pat, ann) = (sign_up("pat"), sign_up("ann"))
    show = add_show(pat, "Saga")
    list = "/shows/{show}/episodes"
    ten = "/episodes/{add_episode(pat, show, "Ten", 10, 60)}"
    two = "/episodes/{add_episode(pat, show, "Two", 2, 60)}"
    expect titles(ann.get(list)) == "Two Ten"

    one = episode_json("One", 1, 60)
    expect ann.post(list, one).status() == 403
    expect ann.put(ten, one).status() == 403 and ann.delete(ten).status() == 403
    expect pat.put(ten, one).status() == 200 and titles(ann.get(list)) == "One Two"
    expect pat.put(two, one).text_at("error") == "number_taken"
    expect pat.delete(two).status() == 204 and titles(ann.get(list)) == "One"

    expect pat.delete("/shows/{show}").status() == 204
    expect ann.get(ten).status() == 404 and ann.get(list).status() == 404
  })
}

test "an episode needs a length and a web address" {
  with_server(() => {
    pat = sign_up("pat")
    list = "/shows/{add_show(pat, "Saga")}/episodes"
    expect pat.post(list, episode_json("One", 1, 0)).text_at("field") == "length_seconds"
    script = episode_json("One", 1, 60).replace("https:", "javascript:")
    expect pat.post(list, script).text_at("field") == "audio_url"
  })
}

// Sends the body both as a new episode and as a change to one, and expects neither to be saved.
fn expect_refused(field: Str, body: Str) {
  pat = sign_up("pat")
  show = add_show(pat, "A")
  list = "/shows/{show}/episodes"
  ten = "/episodes/{add_episode(pat, show, "A10", 10, 1800)}"
  before = pat.get(list).body
  for reply in [pat.post(list, body), pat.put(ten, body)] {
    expect reply.status() == 400 and reply.text_at("message").contains(field)
  }

  expect pat.get(list).body == before
}

// Sends the body as a new episode and then as a change to it, and expects it to be listed with that
// value.
fn expect_accepted(field: Str, body: Str, value: Str) {
  pat = sign_up("pat")
  list = "/shows/{add_show(pat, "A")}/episodes"
  created = pat.post(list, body)
  expect created.status() == 201 and created.text_at(field) == value
  expect pat.put("/episodes/{created.text_at("id")}", body).status() == 200
  expect pat.get(list).text_at("items.0.{field}") == value
}

test "an address that a player can't read is refused" {
  audio_url = each(
    "http://",
    "https:///a.mp3",
    "https://?x",
    "https://#x",
    "https://a.example/my file.mp3",
    "https://a.example/1.mp3\r\nhttps://b.example/2.mp3",
    "https://a.example/\u{0}",
  )

  with_server(
    () => expect_refused("audio_url", episode_json("A11", 11, 1800, audio_url: audio_url))
  )
}

test "any other address comes back as it was written" {
  audio_url = each("https://a.example:8443/a%20b.mp3", "https://a.example/é.mp3?x=1#t=3")
  body = episode_json("A11", 11, 1800, audio_url: audio_url)
  with_server(() => expect_accepted("audio_url", body, audio_url))
}

test "a time outside the years 1 to 9999 in UTC is refused" {
  time = each(
    "9999-12-31T23:59:59-05:00",
    "0000-01-01T00:00:00+05:00",
    "0001-01-01T00:00:00+05:00",
    "+010000-01-01T04:59:59.000Z",
    "0000-12-31T23:59:59.999999Z",
    "9999-12-31T23:59:00-00:01",
  )

  with_server(() => expect_refused("published_at", episode_json("A11", 11, 1800, time)))
}

test "a time within those years is accepted, whatever year it's written in" {
  (time, in_utc) = each(
    ("0001-01-01T00:00:00Z", "0001-01-01T00:00:00.000Z"),
    ("0000-12-31T19:00:00-05:00", "0001-01-01T00:00:00.000Z"),
    ("9999-12-31T23:59:59Z", "9999-12-31T23:59:59.000Z"),
    ("9999-12-31T23:59:59.9999999Z", "9999-12-31T23:59:59.999999Z"),
  )

  with_server(() => expect_accepted("published_at", episode_json("A11", 11, 1800, time), in_utc))
}

test "when two requests take the same number, only one succeeds" {
  with_server(() => {
    pat = sign_up("pat")
    list = "/shows/{add_show(pat, "Saga")}/episodes"
    statuses = simulate(only: [], () => {
      tasks.map_index(2, _ => pat.post(list, episode_json("One", 1, 60)).status())
    })

    expect statuses.sorted() == [201, 409]
  })
}
