// These call every route, so they cover a new one without being changed.
import server/access_test { Customer }
import server/request_search
import server/scenarios
import ../main { with_server }
import ../samples { ContestBody, acid, gum, measured, paper, tied_descaler }
import ../schedule { Phase }
import ./steps { close, create, invite, rule, seal, settle, sign_up }

with scenarios

// A customer is an examiner, their searcher and a contest in each phase.
fn set_up_customer(name: Str) -> Customer {
  (examiner, searcher) = (sign_up(name), sign_up("{name}-searcher"))
  for phase in Phase.all.reversed() {
    body = ContestBody { ..tied_descaler, title: name }
    path = "/contests/{create(examiner, body).text_at("id")}"
    expect invite(examiner, path, "{name}-searcher").status() == 200
    find = seal(searcher, path, paper(name), [acid, measured("amount", `"min":3,"max":9`)])
    if phase is :open {
      expect searcher.delete(seal(searcher, path, paper(name), [gum])).status() == 204
      continue
    }

    close(examiner, path)
    expect rule(examiner, find, [0, 1]).status() == 200
    expect searcher.get("{path}/chart?documents=0").status() == 200
    if phase is :settled { _ = settle(examiner, path) }
  }

  Customer { people: [examiner, searcher] }
}

test "each route keeps customers apart" {
  set_time_limit(5m)

  // An examiner may invite any member.
  access_test.run(with_server, set_up_customer, [
    :shared_input("POST /contests/:contest/searchers", "name"),
  ])
}

// This sends thousands of generated requests, and fails if one breaks a rule in state.stet, causes
// a panic or gets a 500.
test "no sequence of requests breaks a rule" (seed: request_search.Seed) {
  set_time_limit(5m)
  request_search.run(with_server, seed, set_up_customer)
}
