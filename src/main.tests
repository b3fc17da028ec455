// These tests run the real server on a simulated network, disk and clock.
import server/access_test { Customer }
import server/request_search
import server/scenarios { TestClient, anonymous, as_user, kill, start }

fn with_server(scenario: fn()) { scenarios.run(main, scenario) }

fn sign_up(name: Str) -> TestClient {
  as_user(name).with_login(anonymous().post("/join", "name={name}&password={name}+password", :form))
}

fn log_in(name: Str) -> TestClient {
  as_user(name)
    .with_login(anonymous().post("/login", "name={name}&password={name}+password", :form))
}

test "a game is made once for each idempotency key, even across a crash" with scenarios {
  with_server(() => {
    ann = sign_up("ann").with_header("idempotency-key", "k")
    id = ann.post("/games", `{"title":"Spring"}`).text_at("id")
    kill()
    start([])
    expect ann.post("/games", `{"title":"Spring"}`).text_at("id") == id
    expect anonymous().post("/games", `{"title":"Spring"}`).status() == 401
  })
}

test "anyone can read the chart" with scenarios {
  with_server(() => {
    chart = anonymous().get("/bay")
    expect chart.int_at("beds.size") == 6
    expect chart.text_at("beds.0.bed") == "outer_bank"
    expect chart.int_at("beds.0.westerly_drift_percent.gull_ledge") == 25
    expect chart.int_at("ages.4.shell_mm") == 102
  })
}

// One customer of the generated tests below, which find each route by themselves.
fn set_up_customer(name: Str) -> Customer {
  (host, spare) = (sign_up(name), log_in(name))
  Customer { people: [host], leavers: [(spare, spare.new_request("POST", "/logout", ""))] }
}

test "each route keeps games apart" with scenarios {
  set_time_limit(5m)
  access_test.run(with_server, set_up_customer)
}

test "no sequence of requests breaks a rule" (seed: request_search.Seed) with scenarios {
  request_search.run(with_server, seed, set_up_customer)
}
