// These tests run the real server on a simulated network, disk and clock.
import server/access_test { Customer }
import server/request_search
import server/scenarios { anonymous }
import ./helpers { Cast, descaler, invite, sign_up, start_contest }

fn with_server(scenario: fn()) { scenarios.run(main, scenario) }

test "a member creates a contest, and a guest can't" with scenarios {
  with_server(() => {
    created = sign_up("eve").post("/contests", descaler())
    expect created.status() == 201
    expect created.text_at("terms.features.2.name") == "gum"
    expect created.json_at("terms.pot") == "900.00"
    expect anonymous().post("/contests", descaler()).status() == 401
  })
}

test "terms that make no sense are refused" with scenarios {
  with_server(() => {
    eve = sign_up("eve")
    for (good, bad) in [
      ("900", "-1"),
      ("900", "0.001"),
      ("900", "1000000000.01"),
      ("2020-06-01", "2021-02-29"),
      (`"max":5`, `"max":1`),
      (`"gum"`, `"acid"`),
      (`"Descaler"`, `" "`),
    ] {
      expect eve.post("/contests", descaler().replace(good, bad)).status() == 400
    }
  })
}

test "only those who take part see a contest" with scenarios {
  with_server(() => {
    Cast { path, ann, .. } = start_contest()
    shown = ann.get(path)
    expect shown.text_at("examiner") == "eve" and shown.json_at("searchers") == `["ann","bo"]`
    expect ann.get("/contests").text_at("contests.0.title") == "Descaler"

    stranger = sign_up("sid")
    expect stranger.get(path).status() == 404
    expect stranger.get("/contests").int_at("contests.size") == 0
  })
}

test "only the examiner invites, and only other members" with scenarios {
  with_server(() => {
    Cast { path, eve, ann, .. } = start_contest()
    expect invite(sign_up("sid"), path, "sid").status() == 404
    expect invite(ann, path, "sid").status() == 403
    expect invite(eve, path, "nobody").status() == 400
    expect invite(eve, path, "eve").status() == 400
    expect invite(eve, path, "ann").json_at("searchers") == `["ann","bo"]`
  })
}

// A customer is an examiner, their searcher and their contests.
fn set_up_customer(name: Str) -> Customer {
  (examiner, searcher) = (sign_up(name), sign_up("{name}-searcher"))
  id = examiner.post("/contests", descaler().replace("Descaler", name)).text_at("id")
  path = "/contests/{id}"
  expect invite(examiner, path, "{name}-searcher").status() == 200
  Customer { people: [examiner, searcher] }
}

test "each route keeps customers apart" with scenarios {
  set_time_limit(5m)

  // An examiner may invite any member.
  access_test.run(with_server, set_up_customer, [
    :shared_input("POST /contests/:contest/searchers", "name"),
  ])
}

// This sends thousands of generated requests, and fails if one breaks a rule in state.stet, causes
// a panic or gets a 500.
test "no sequence of requests breaks a rule" (seed: request_search.Seed) with scenarios {
  request_search.run(with_server, seed, set_up_customer)
}
