import server/scenarios { kill, start }
import ./scenes { add_series, sign_up, with_server }

with scenarios

test "a listener's fields on a show or an episode are theirs alone" {
  with_server(() => {
    (ann, bo) = (sign_up("ann"), sign_up("bo"))
    series = add_series(bo, "A", [60])
    path = "/me/fields/{each(series.show, series.episodes[0])}"
    expect ann.put(path, `{"fields":{"rating":5,"mood":"calm","kids":true}}`).status() == 200

    kill()
    start([])
    expect ann.get(path).json_at("fields") == `{"rating":5,"mood":"calm","kids":true}`
    expect ann.get("/me/fields").int_at("items.size") == 1
    expect bo.get(path).status() == 404 and bo.delete(path).status() == 404
    expect ann.delete(path).status() == 204 and ann.get(path).status() == 404
  })
}

test "a field needs a subject, a plain name and a simple value" {
  with_server(() => {
    ann = sign_up("ann")
    path = "/me/fields/{add_series(ann, "A", []).show}"
    expect ann.put("/me/fields/nothing", `{"fields":{}}`).status() == 404
    for fields in [`{"My Rating":5}`, `{"":5}`, `{"a":[1]}`, `{"a":null}`, `{"a":4.5}`] {
      expect ann.put(path, "\{\"fields\":{fields}}").status() == 400
    }
  })
}
