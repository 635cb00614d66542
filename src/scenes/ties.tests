// Features that are tied to a parent, as an amount is to its ingredient.
import server/scenarios
import ../main { with_server }
import ../samples {
  ContestBody, acid, amount_inside, amount_overlapping, descaler, feature, measured, paper,
  range_json, tied_amount,
}
import ./steps {
  amounts_that_miss, by, restart, rule, settle, start_review, two_kettles_and_vinegar,
  vinegar_and_lemonade,
}

with scenarios

test "one document's amount isn't joined to another's ingredient" {
  with_server(() => {
    review = vinegar_and_lemonade()
    report = review.report()
    expect report.json_at("uncovered") == `["amount"]` and report.json_at("covers_claim") == "false"
    expect report.json_at("features")
      == `[{"name":"acid","covered_by":[1],"overlapped_by":[]},`
        + `{"name":"amount","covered_by":[],"overlapped_by":[],"detached_in":[0]},`
        + `{"name":"gum","covered_by":[0],"overlapped_by":[]}]`
    expect report.json_at("covering_sets") == "[[0,1]]"
    expect review.award() == "200.00 200.00 0.00 200.00"

    _ = settle(review.eve, review.path)
    restart()
    expect review.report().body == report.body.replace(`"is_final":false`, `"is_final":true`)
  })
}

test "without a tie, an amount counts in any document" {
  with_server(() => {
    review = vinegar_and_lemonade(ContestBody { ..descaler, pot: "600" })
    expect review.report().json_at("covers_claim") == "true"
    expect not review.report().contains("detached_in")
    expect review.award() == "400.00 200.00 0.00 0.00"
  })
}

test "another searcher's edition meets a tie, for as long as it counts" {
  with_server(() => {
    review = two_kettles_and_vinegar()
    met = review.report()
    expect met.json_at("covers_claim") == "true" and met.json_at("covering_sets") == "[[0,1]]"
    expect met.json_at("features.1.detached_in") == "[1]"
    expect review.award() == "200.00 200.00 200.00 0.00"

    late = paper("Kettle", published: "2020-06-01")
    expect rule(review.eve, review.finds[1], [0], document: late).status() == 200
    unmet = review.report()
    expect unmet.int_at("excluded.size") == 1
    expect review.finds[1].ends_with(unmet.text_at("excluded.0.find"))
    expect unmet.json_at("features.1.detached_in") == "[0,1]"
    expect unmet.json_at("documents.0.reward") == "0.00"
      and unmet.json_at("covering_sets") == "[[1]]"
    expect unmet.json_at("award.payouts.0.shares") == "[]"
    expect review.award() == "0.00 0.00 200.00 400.00"
  })
}

test "a label that parts an amount from its ingredient detaches it" {
  with_server(() => {
    review = two_kettles_and_vinegar()
    expect rule(review.eve, review.finds[1], [0], family: "other").status() == 200
    expect review.documents() == `["ann"] ["bo"] ["cy"] in [[1,2]]`
    expect review.report().json_at("features.1.detached_in") == "[0,2]"
    expect review.award() == "0.00 200.00 200.00 200.00"
  })
}

test "a detached overlap earns nothing and dilutes nobody's share" {
  with_server(() => {
    review = amounts_that_miss()
    expect review.report().json_at("features.1")
      == `{"name":"amount","covered_by":[],"overlapped_by":[0],"detached_in":[2]}`
    expect review.award() == "200.00 100.00 0.00 300.00"
  })
}

test "a parent has to be covered, and to meet its own tie" {
  tied_ph = feature("ph", range_json(`"min":1,"max":3`, "pH"), of: "amount")
  body = ContestBody { features: [feature("acid"), tied_amount, tied_ph] }
  ph = measured("ph", `"min":2,"max":2`, "pH")
  with_server(() => {
    review = start_review(body, [
      by("ann", paper("One"), [acid, amount_overlapping, ph]),
      by("bo", paper("Two"), [amount_inside, ph]),
      by("cy", paper("Three"), [acid, amount_inside, ph]),
    ])

    report = review.report()
    expect report.json_at("features.1.detached_in") == "[1]"
    expect report.json_at("features.2.detached_in") == "[0,1]"
    expect report.json_at("covering_sets") == "[[2]]"
    expect review.award() == "150.00 0.00 450.00 0.00"
  })
}
