// These tests run the real server on a simulated network, disk and clock.
import server/access_test { Customer }
import server/request_search
import server/scenarios { anonymous }
import ./scenes { log_in, sign_up }

fn with_server(scene: fn()) { scenarios.run(main, scene) }

test "a project needs a title and an account" with scenarios {
  with_server(() => {
    ann = sign_up("ann")
    expect ann.post("/projects", `{"title":"김소월"}`).text_at("title") == "김소월"
    expect ann.post("/projects", `{"title":" "}`).status() == 400
    expect anonymous().post("/projects", `{"title":"김소월"}`).status() == 401
  })
}

fn set_up_customer(name: Str) -> Customer {
  (owner, spare) = (sign_up(name), log_in(name))
  Customer { people: [owner], leavers: [(spare, spare.new_request("POST", "/logout", ""))] }
}

test "each route keeps projects apart" with scenarios {
  set_time_limit(5m)
  access_test.run(with_server, set_up_customer)
}

test "no sequence of requests breaks a rule" (seed: request_search.Seed) with scenarios {
  request_search.run(with_server, seed, set_up_customer)
}
