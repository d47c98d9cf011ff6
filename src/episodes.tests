import tasks
import server/scenarios
import ./scenes { add_episode, add_show, episode_json, sign_up, titles, with_server }

with scenarios

test "episodes are listed by number, and only their publisher can change them" {
  with_server(() => {
    (pat, ann) = (sign_up("pat"), sign_up("ann"))
    show = add_show(pat, "Saga")
    list = "/shows/{show}/episodes"
    ten = "/episodes/{add_episode(pat, show, "Ten", 10, 60)}"
    two = "/episodes/{add_episode(pat, show, "Two", 2, 60)}"
    expect titles(ann.get(list)) == "Two Ten"

    one = episode_json("One", 1, 60)
    expect ann.post(list, one).status() == 403
    expect ann.put(ten, one).status() == 403 and ann.delete(ten).status() == 403
    expect pat.put(ten, one).status() == 200 and titles(ann.get(list)) == "One Two"
    expect pat.put(two, one).text_at("error") == "number_taken"
    expect pat.delete(two).status() == 204 and titles(ann.get(list)) == "One"

    expect pat.delete("/shows/{show}").status() == 204
    expect ann.get(ten).status() == 404 and ann.get(list).status() == 404
  })
}

test "an episode needs a length and a web address" {
  with_server(() => {
    pat = sign_up("pat")
    list = "/shows/{add_show(pat, "Saga")}/episodes"
    expect pat.post(list, episode_json("One", 1, 0)).text_at("field") == "length_seconds"
    script = episode_json("One", 1, 60).replace("https:", "javascript:")
    expect pat.post(list, script).text_at("field") == "audio_url"
  })
}

test "when two requests take the same number, only one succeeds" {
  with_server(() => {
    pat = sign_up("pat")
    list = "/shows/{add_show(pat, "Saga")}/episodes"
    statuses = simulate(only: [], () => {
      tasks.map_index(2, _ => pat.post(list, episode_json("One", 1, 60)).status())
    })

    expect statuses.sorted() == [201, 409]
  })
}
