import server/scenarios { anonymous }
import ./scenes { sign_up, with_server }

with scenarios

test "a member publishes a show, and has to say whether it's a serial" {
  with_server(() => {
    pat = sign_up("pat")
    reply = pat.post("/shows", `{"title":"Saga","category":"drama","serial":true}`)
    expect reply.status() == 201 and reply.json_at("serial") == "true"
    expect pat.post("/shows", `{"title":"Saga"}`).status() == 400
    expect pat.post("/shows", `{"title":" ","serial":true}`).status() == 400
    expect anonymous().post("/shows", `{"title":"Saga","serial":true}`).status() == 401
  })
}
