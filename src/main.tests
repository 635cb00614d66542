// These tests run the real server on a simulated network, disk and clock.
import server/access_test { Customer }
import server/request_search
import server/scenarios { anonymous }
import server/two_worlds
import ./helpers {
  Cast, acid, amount, citation, descaler, find_body, gum, invite, seal, sign_up, start_contest,
}

fn with_server(scenario: fn()) { scenarios.run(main, scenario) }

test "a member creates a contest, and a guest can't" with scenarios {
  with_server(() => {
    created = sign_up("eve").post("/contests", descaler())
    expect created.status() == 201
    expect created.text_at("terms.features.2.name") == "gum"
    expect created.json_at("terms.pot") == "900.00"
    expect anonymous().post("/contests", descaler()).status() == 401
  })
}

test "terms that make no sense are refused" with scenarios {
  with_server(() => {
    eve = sign_up("eve")
    for (good, bad) in [
      ("900", "-1"),
      ("900", "0.001"),
      ("900", "1000000000.01"),
      ("2020-06-01", "2021-02-29"),
      (`"max":5`, `"max":1`),
      (`"gum"`, `"acid"`),
      (`"Descaler"`, `" "`),
    ] {
      expect eve.post("/contests", descaler().replace(good, bad)).status() == 400
    }
  })
}

test "only those who take part see a contest" with scenarios {
  with_server(() => {
    Cast { path, ann, .. } = start_contest()
    shown = ann.get(path)
    expect shown.text_at("examiner") == "eve" and shown.json_at("searchers") == `["ann","bo"]`
    expect ann.get("/contests").text_at("contests.0.title") == "Descaler"

    stranger = sign_up("sid")
    expect stranger.get(path).status() == 404
    expect stranger.get("/contests").int_at("contests.size") == 0
  })
}

test "only the examiner invites, and only other members" with scenarios {
  with_server(() => {
    Cast { path, eve, ann, .. } = start_contest()
    expect invite(sign_up("sid"), path, "sid").status() == 404
    expect invite(ann, path, "sid").status() == 403
    expect invite(eve, path, "nobody").status() == 400
    expect invite(eve, path, "eve").status() == 400
    expect invite(eve, path, "ann").json_at("searchers") == `["ann","bo"]`
  })
}

test "a sealed find shows how each mapping fits" with scenarios {
  with_server(() => {
    Cast { path, ann, .. } = start_contest()
    find = ann.get(seal(ann, path, citation("A"), [acid, amount(3, 4), amount(4, 9), amount(6, 9)]))
    for at, fit in ["stated", "inside", "overlapping", "outside"] {
      expect find.text_at("mappings.{at}.fit") == fit
    }
  })
}

test "a mapping has to suit one of the features" with scenarios {
  with_server(() => {
    Cast { path, ann, .. } = start_contest()
    for (mapping, field) in [
      (acid.replace(`"acid"`, `"salt"`), "feature"),
      (acid.replace(`"acid"`, `"amount"`), "range"),
      (amount(3, 4).replace("amount", "acid"), "range"),
      (amount(3, 4).replace("wt%", "ppm"), "range"),
    ] {
      reply = ann.post("{path}/finds", find_body(citation("A"), [gum, mapping]))
      expect reply.status() == 400 and reply.text_at("field") == "mappings[1].{field}"
    }
  })
}

test "only its searcher sees or withdraws a sealed find" with scenarios {
  with_server(() => {
    Cast { path, eve, ann, bo } = start_contest()
    expect eve.post("{path}/finds", find_body(citation("A"), [acid])).status() == 403
    find = seal(ann, path, citation("A"), [acid])
    for other in [eve, bo] {
      expect other.get(find).status() == 404 and other.delete(find).status() == 404
      expect other.get("{path}/finds").int_at("finds.size") == 0
    }

    expect ann.get("{path}/finds").text_at("finds.0.document.title") == "A"
    expect ann.delete(find).status() == 204 and ann.get(find).status() == 404
  })
}

// This runs in two worlds, and Ann seals a find in only one. Then the others try every route, and
// the test fails if they're sent anything different.
test "nobody else can tell that Ann has sealed a find" with scenarios {
  two_worlds.run(with_server, worlds => {
    Cast { path, eve, ann, bo } = start_contest()
    _ = worlds.secretly(
      owner: ann,
      outsiders: [eve, bo, anonymous()],
      () => ann.post("{path}/finds", find_body(citation("Secret"), [acid])),
    )
  })
}

// A customer is an examiner, their searcher and their contests.
fn set_up_customer(name: Str) -> Customer {
  (examiner, searcher) = (sign_up(name), sign_up("{name}-searcher"))
  id = examiner.post("/contests", descaler().replace("Descaler", name)).text_at("id")
  path = "/contests/{id}"
  expect invite(examiner, path, "{name}-searcher").status() == 200
  _ = seal(searcher, path, citation(name), [acid, amount(3, 9)])
  Customer { people: [examiner, searcher] }
}

test "each route keeps customers apart" with scenarios {
  set_time_limit(5m)

  // An examiner may invite any member.
  access_test.run(with_server, set_up_customer, [
    :shared_input("POST /contests/:contest/searchers", "name"),
  ])
}

// This sends thousands of generated requests, and fails if one breaks a rule in state.stet, causes
// a panic or gets a 500.
test "no sequence of requests breaks a rule" (seed: request_search.Seed) with scenarios {
  request_search.run(with_server, seed, set_up_customer)
}
