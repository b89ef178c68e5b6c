// These tests run the real server on a simulated network, disk and clock.
import server/access_test { Customer }
import server/request_search
import server/scenarios { Reply, TestClient, anonymous, as_user }

fn with_server(scenario: fn()) { scenarios.run(main, scenario) }

fn sign_up(name: Str) -> TestClient {
  as_user(name).with_login(anonymous().post("/join", "name={name}&password={name}+password", :form))
}

fn log_in(name: Str) -> TestClient {
  as_user(name)
    .with_login(anonymous().post("/login", "name={name}&password={name}+password", :form))
}

const usual_rules = `{"changes_allowed":2,"countdown_seconds":60,"change_window_seconds":30}`

fn create_meet(organizer: TestClient, name: Str, rules: Str = usual_rules) -> Reply {
  organizer.post("/meets", "\{\"name\":\"{name}\",\"rules\":{rules}}")
}

test "whoever creates a meet organizes it, and sets its rules" with scenarios {
  with_server(() => {
    created = create_meet(sign_up("olga"), "Open")
    expect created.status() == 201
    expect created.text_at("organizer") == "olga" and created.json_at("rules") == usual_rules
    expect create_meet(anonymous(), "Open").status() == 401
  })
}

test "rules that make no sense are refused" with scenarios {
  with_server(() => {
    olga = sign_up("olga")
    for rules in [
      `{"changes_allowed":-1,"countdown_seconds":60,"change_window_seconds":30}`,
      `{"changes_allowed":2,"countdown_seconds":0,"change_window_seconds":0}`,
      `{"changes_allowed":2,"countdown_seconds":60,"change_window_seconds":61}`,
      `{"changes_allowed":2,"countdown_seconds":60}`,
    ] {
      expect create_meet(olga, "Open", rules).status() == 400
    }
  })
}

// The next two tests find each route by themselves. If they can't make one work, send it a request
// here.
fn set_up_customer(name: Str) -> Customer {
  (organizer, spare) = (sign_up(name), log_in(name))
  _ = create_meet(organizer, "{name} open")
  Customer { people: [organizer], leavers: [(spare, spare.new_request("POST", "/logout", ""))] }
}

test "each route keeps one meet's people out of another's" with scenarios {
  set_time_limit(5m)
  access_test.run(with_server, set_up_customer)
}

// This fails if a generated request breaks a rule in state.stet, causes a panic or gets a 500.
test "no sequence of requests breaks a rule" (seed: request_search.Seed) with scenarios {
  request_search.run(with_server, seed, set_up_customer)
}
