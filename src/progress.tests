import tasks
import server/scenarios
import ./scenes { add_episode, add_show, finish, sign_up, with_server }

with scenarios

test "each listener has their own progress, which they can forget" {
  with_server(() => {
    (ann, bo) = (sign_up("ann"), sign_up("bo"))
    path = "/me/progress/{add_episode(ann, add_show(ann, "Saga"), "One", 1, 600)}"
    expect bo.put(path, `{"position_seconds":599}`).json_at("finished") == "false"
    expect bo.get("/me/progress").int_at("items.0.position_seconds") == 599
    expect ann.get(path).status() == 404 and ann.get("/me/progress").int_at("items.size") == 0

    expect bo.put(path, `{"position_seconds":600}`).json_at("finished") == "true"
    expect bo.put(path, `{"position_seconds":601}`).text_at("error") == "past_the_end"
    expect bo.put("/me/progress/nothing", `{"finished":true}`).status() == 404
    expect bo.delete(path).status() == 204 and bo.get(path).status() == 404
  })
}

test "whatever fails, progress that was acknowledged is kept" {
  with_server(() => {
    ann = sign_up("ann")
    show = add_show(ann, "Saga")
    episodes = List.filled_by(3, number => add_episode(ann, show, "Part", number, 600))
    replies = simulate(() => tasks.map_index(3, at => finish(ann, episodes[at])))
    for at, reply in replies {
      if reply.end is :status(200) {
        expect ann.get("/me/progress/{episodes[at]}").json_at("finished") == "true"
      }
    }
  })
}
