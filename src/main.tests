// These tests run the real server on a simulated network, disk and clock.
import server/access_test { Customer }
import server/request_search
import server/scenarios { anonymous }
import ./helpers { descaler, sign_up }

fn with_server(scenario: fn()) { scenarios.run(main, scenario) }

test "a member creates a contest, and a guest can't" with scenarios {
  with_server(() => {
    created = sign_up("eve").post("/contests", descaler())
    expect created.status() == 201
    expect created.text_at("terms.features.2.name") == "gum"
    expect created.json_at("terms.pot") == "900.00"
    expect anonymous().post("/contests", descaler()).status() == 401
  })
}

test "terms that make no sense are refused" with scenarios {
  with_server(() => {
    eve = sign_up("eve")
    for (good, bad) in [
      ("900", "-1"),
      ("900", "0.001"),
      ("900", "1000000000.01"),
      ("2020-06-01", "2021-02-29"),
      (`"max":5`, `"max":1`),
      (`"gum"`, `"acid"`),
      (`"Descaler"`, `" "`),
    ] {
      expect eve.post("/contests", descaler().replace(good, bad)).status() == 400
    }
  })
}

// A customer is an examiner and their contests.
fn set_up_customer(name: Str) -> Customer {
  examiner = sign_up(name)
  expect examiner.post("/contests", descaler().replace("Descaler", name)).status() == 201
  Customer { people: [examiner] }
}

test "each route keeps customers apart" with scenarios {
  set_time_limit(5m)
  access_test.run(with_server, set_up_customer)
}

// This sends thousands of generated requests, and fails if one breaks a rule in state.stet, causes
// a panic or gets a 500.
test "no sequence of requests breaks a rule" (seed: request_search.Seed) with scenarios {
  request_search.run(with_server, seed, set_up_customer)
}
