// Tests of the server as a whole, most of which find each route by themselves.
import server/access_test { Customer }
import server/request_search
import server/scenarios { day, wait }
import ./scenes { add_show, log_in, sign_up, with_server }

fn set_up_customer(name: Str) -> Customer {
  (owner, spare) = (sign_up(name), log_in(name))
  _ = add_show(owner, "{name}'s saga", serial: true)
  Customer { people: [owner], leavers: [(spare, spare.new_request("POST", "/logout", ""))] }
}

test "each route keeps members apart" with scenarios {
  set_time_limit(5m)
  access_test.run(with_server, set_up_customer, [:shared("GET /shows/*")])
}

test "no sequence of requests breaks a rule" (seed: request_search.Seed) with scenarios {
  request_search.run(with_server, seed, set_up_customer)
}

test "an old session needs the password to delete the account" with scenarios {
  with_server(() => {
    ann = sign_up("ann")
    wait(day)
    expect ann.delete("/me").status() == 403
    expect ann.call("DELETE", "/me", `{"password":"ann password"}`).status() == 204
  })
}
