import server/scenarios
import ./scenes { add_show, sign_up, with_server }

with scenarios

test "a listener's speed starts at 1, and stays between 0.25 and 5" {
  with_server(() => {
    (ann, bo) = (sign_up("ann"), sign_up("bo"))
    expect ann.put("/me/speed", `{"speed":1.5}`).status() == 200
    for speed in ["0", "0.24", "5.01", "1.234"] {
      expect ann.put("/me/speed", "\{\"speed\":{speed}}").status() == 400
    }

    expect ann.get("/me/speed").body == `{"speed":1.50}`
    expect bo.get("/me/speed").body == `{"speed":1.00}`
  })
}

test "a listener follows a show, at a speed of its own if they like" {
  with_server(() => {
    ann = sign_up("ann")
    show = add_show(ann, "Saga")
    expect ann.put("/me/following/{show}", `{}`).status() == 200
    expect ann.put("/me/following/{show}", `{"speed":2}`).status() == 200
    following = ann.get("/me/following")
    expect following.int_at("items.size") == 1 and following.contains(`"speed":2.00`)

    expect ann.put("/me/following/nothing", `{}`).status() == 404
    expect ann.delete("/me/following/{show}").status() == 204
    expect ann.get("/me/following").int_at("items.size") == 0
  })
}
