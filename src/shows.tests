import server/scenarios { anonymous }
import ./scenes { add_show, sign_up, titles, with_server }

with scenarios

test "a member publishes a show, and has to say whether it's a serial" {
  with_server(() => {
    pat = sign_up("pat")
    reply = pat.post("/shows", `{"title":"Saga","category":"drama","serial":true}`)
    expect reply.status() == 201 and reply.json_at("serial") == "true"
    expect pat.post("/shows", `{"title":"Saga"}`).status() == 400
    expect pat.post("/shows", `{"title":" ","serial":true}`).status() == 400
    expect anonymous().post("/shows", `{"title":"Saga","serial":true}`).status() == 401
  })
}

test "shows are listed by title, a page at a time" {
  with_server(() => {
    (pat, ann) = (sign_up("pat"), sign_up("ann"))
    for title in ["Crime", "apples", "Bees"] { _ = add_show(pat, title) }
    first = ann.get("/shows?limit=2")
    expect first.text_at("items.0.title") == "apples" and first.text_at("items.1.title") == "Bees"
    second = ann.get("/shows?from={first.text_at("next")}")
    expect second.text_at("items.0.title") == "Crime" and second.json_at("next") == "null"
  })
}

test "a publisher can list just their own shows" {
  with_server(() => {
    (pat, ann) = (sign_up("pat"), sign_up("ann"))
    _ = (add_show(pat, "Saga"), add_show(ann, "Talk"))
    expect titles(pat.get("/me/shows")) == "Saga"
  })
}

test "only its publisher can edit or delete a show" {
  with_server(() => {
    (pat, ann) = (sign_up("pat"), sign_up("ann"))
    path = "/shows/{add_show(pat, "Saga")}"
    edited = `{"title":"Epic","serial":true}`
    expect ann.put(path, edited).status() == 403 and ann.delete(path).status() == 403
    expect pat.put(path, edited).status() == 200 and ann.get(path).text_at("title") == "Epic"
    expect pat.delete(path).status() == 204 and ann.get(path).status() == 404
  })
}
