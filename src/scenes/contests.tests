// Opening a contest, inviting searchers to it, and closing it.
import tasks
import server/scenarios { anonymous, day, wait }
import ../main { with_server }
import ../samples {
  ContestBody, acid, descaler, feature, find_body, gum, paper, range_json, tied_descaler,
  two_to_five,
}
import ./steps { Cast, close, create, invite, restart, seal, sign_up, start_contest }

with scenarios

// Opening and inviting

test "a member creates a contest, and a guest can't" {
  with_server(() => {
    created = create(sign_up("eve"), descaler)
    expect created.status() == 201
    expect created.text_at("terms.features.2.name") == "gum"
    expect created.json_at("terms.pot") == "900.00"
    expect create(anonymous(), descaler).status() == 401
  })
}

test "terms that make no sense are refused" {
  with_server(() => {
    eve = sign_up("eve")
    for bad in [
      ContestBody { ..descaler, pot: "-1" },
      ContestBody { ..descaler, pot: "0.001" },
      ContestBody { ..descaler, pot: "1000000000.01" },
      ContestBody { ..descaler, cutoff: "2021-02-29" },
      ContestBody { features: [feature("amount", range_json(`"min":2,"max":1`))] },
      ContestBody { features: [feature("acid"), feature("amount", two_to_five), feature("acid")] },
      ContestBody { ..descaler, title: " " },
    ] {
      expect create(eve, bad).status() == 400
    }
  })
}

test "a claim has at most 64 features" {
  features = List.filled_by(65, at => feature("f{at}"))
  with_server(() => {
    eve = sign_up("eve")
    expect create(eve, ContestBody { features: features[..64] }).status() == 201
    refusal = create(eve, ContestBody { features })
    expect refusal.status() == 400 and refusal.text_at("field") == "features"
  })
}

test "a feature can be tied only to an earlier one, and the terms show it" {
  with_server(() => {
    Cast { path, eve, ann, .. } = start_contest(tied_descaler)
    for parent in ["salt", "amount", "gum", "Acid", ""] {
      features: List<Text> = [
        feature("acid"),
        feature("amount", two_to_five, of: parent),
        feature("gum"),
      ]
      expect create(eve, ContestBody { features }).status() == 400
    }

    restart()
    shown = ann.get(path)
    expect shown.text_at("terms.features.1.of") == "acid"
    expect shown.json_at("terms.features.2") == `{"name":"gum","description":"its gum"}`
  })
}

test "only those who take part see a contest" {
  with_server(() => {
    Cast { path, ann, .. } = start_contest()
    shown = ann.get(path)
    expect shown.text_at("examiner") == "eve" and shown.json_at("searchers") == `["ann","bo"]`
    expect ann.get("/contests").text_at("contests.0.title") == "Descaler"

    stranger = sign_up("sid")
    expect stranger.get(path).status() == 404
    expect stranger.get("/contests").int_at("contests.size") == 0
  })
}

test "only the examiner invites, and only other members" {
  with_server(() => {
    Cast { path, eve, ann, .. } = start_contest()
    expect invite(sign_up("sid"), path, "sid").status() == 404
    expect invite(ann, path, "sid").status() == 403
    expect invite(eve, path, "nobody").status() == 400
    expect invite(eve, path, "eve").status() == 400
    expect invite(eve, path, "ann").json_at("searchers") == `["ann","bo"]`
  })
}

// Closing

test "closing unseals the finds and fixes them" {
  with_server(() => {
    Cast { path, eve, ann, bo, .. } = start_contest()
    find = seal(ann, path, paper("A"), [acid])
    wait(1s)
    _ = seal(bo, path, paper("B"), [gum])
    expect ann.post("{path}/close", "").status() == 403
    for _ in 0..2 {
      expect eve.post("{path}/close", "").text_at("phase") == "closed"
    }

    for member in [eve, ann, bo] { expect member.get(find).text_at("searcher") == "ann" }
    for searcher in [ann, bo] { expect searcher.delete(find).status() == 409 }
    expect eve.delete(find).status() == 403

    first = bo.get("{path}/finds?limit=1")
    second = bo.get("{path}/finds?limit=1&from={first.text_at("next")}")
    expect first.text_at("finds.0.searcher") == "ann" and second.text_at("finds.0.searcher") == "bo"
    expect bo.post("{path}/finds", find_body(paper("A"), [acid])).status() == 409
    expect sign_up("sid").get(find).status() == 404
    expect invite(eve, path, "sid").status() == 409
  })
}

test "a deadline ends the search, and the examiner can't close before it" {
  with_server(() => {
    body = ContestBody { ..descaler, deadline: "2027-03-02T00:00:00Z" }
    Cast { path, eve, ann, .. } = start_contest(body)
    expect create(eve, ContestBody { ..body, deadline: "2027-02-28T00:00:00Z" }).status() == 400
    find = seal(ann, path, paper("A"), [acid])
    expect eve.post("{path}/close", "").text_at("error") == "before_deadline"

    wait(day)
    expect ann.post("{path}/finds", find_body(paper("B"), [gum])).status() == 409
    expect ann.delete(find).status() == 409 and eve.get(find).status() == 404
    close(eve, path)
    expect eve.get(find).status() == 200
  })
}

test "a find that races the closing is unsealed exactly if it was accepted" {
  with_server(() => {
    Cast { path, eve, ann, bo, .. } = start_contest()
    body = find_body(paper("A"), [acid])
    calls = [(ann, "finds", body), (eve, "close", Text()), (bo, "finds", body)]
    statuses = simulate(only: [], () => tasks.map_index(3, i => {
      (client, route, sent) = calls[i]
      client.post("{path}/{route}", sent).status()
    }))

    accepted = statuses.count(status => status == 201)
    expect statuses[1] == 200 and statuses.count(status => status == 409) == 2 - accepted
    expect eve.get("{path}/finds").int_at("finds.size") == accepted
  })
}
