// The report and the award, from the draft to the final one.
import tasks
import server/scenarios { wait }
import ../main { with_server }
import ../samples { acid, acid_and_gum, amount_inside, amount_overlapping, descaler, gum, paper }
import ./steps {
  Cast, by, close, create, invite, restart, rule, seal, settle, start_contest, start_review,
}

with scenarios

test "a contest runs from sealing to a final report, which outlasts a crash" {
  with_server(() => {
    Cast { path, eve, ann, bo, .. } = start_contest()
    first = seal(ann, path, paper("Acids"), [acid, amount_overlapping])
    wait(1s)
    edition = seal(bo, path, paper("ACIDS", published: "2010-01-01"), [acid, gum])
    late = seal(bo, path, paper("Gums", published: "2020-06-01"), [gum, amount_inside])
    expect eve.get("{path}/report").status() == 409
      and eve.post("{path}/settle", "").status() == 409
    close(eve, path)
    expect rule(eve, first, [0, 1]).status() == 200 and rule(eve, edition, [0]).status() == 200

    draft = bo.get("{path}/report")
    expect draft.json_at("is_final") == "false" and draft.int_at("unruled") == 1
    expect eve.post("{path}/settle", "").text_at("error") == "unruled_finds"
    expect rule(eve, late, [0, 1]).status() == 200
    expect ann.post("{path}/settle", "").status() == 403
    award = settle(eve, path)
    expect award.json_at("payouts.0.amount") == "300.00"
      and award.json_at("payouts.1.amount") == "150.00"
    expect award.json_at("unawarded") == "450.00"

    restart()
    expect rule(eve, edition, [0, 1]).text_at("error") == "settled"
    expect eve.post("{path}/settle", "").text_at("error") == "settled"
    expect eve.post("{path}/close", "").text_at("phase") == "settled"
    final = ann.get("{path}/report")
    expect final.json_at("is_final") == "true" and final.json_at("award") == award.body
    expect final.json_at("covers_claim") == "false"
      and final.json_at("uncovered") == `["amount","gum"]`
    expect final.json_at("features.1.overlapped_by") == "[0]"
    expect final.json_at("documents.0.finders") == `["ann","bo"]`
      and final.int_at("documents.size") == 1
    expect final.text_at("excluded.0.reason") == "not_before_cutoff"
  })
}

test "a payout is itemized by document, and each document shows what it earned" {
  sealed = [
    by("ann", paper("One"), [acid]),
    by("ann", paper("Two"), [acid, gum]),
    by("bo", paper("Two"), [gum]),
  ]

  with_server(() => {
    review = start_review(acid_and_gum, sealed, invites_cy: false)
    expect review.award() == "450.00 150.00 0.00"

    report = review.report()
    expect report.json_at("award.payouts.0.shares")
      == `[{"document":0,"amount":150.00},{"document":1,"amount":300.00}]`
    expect report.json_at("award.payouts.1.shares") == `[{"document":1,"amount":150.00}]`
    expect [0, 1].map(at => report.json_at("documents.{at}.reward")) == ["150.00", "450.00"]
  })
}

test "a late find is excluded as late even with nothing confirmed, and the contest still settles" {
  sealed = [
    by("ann", paper("One", published: "2020-06-01"), [acid]),
    by("bo", paper("Two"), [acid]),
  ]
  with_server(() => {
    review = start_review(acid_and_gum, sealed, invites_cy: false)
    for find in review.finds { expect rule(review.eve, find, []).status() == 200 }

    report = review.report()
    for at, reason in ["not_before_cutoff", "no_support"] {
      expect review.finds[at].ends_with(report.text_at("excluded.{at}.find"))
      expect report.text_at("excluded.{at}.reason") == reason
    }

    expect settle(review.eve, review.path).json_at("unawarded") == "600.00"
  })
}

test "one contest's finds and rulings don't count in another" {
  with_server(() => {
    Cast { path, eve, ann, bo, .. } = start_contest()
    other = "/contests/{create(eve, descaler).text_at("id")}"
    expect invite(eve, other, "bo").status() == 200
    (ours, theirs) = (seal(ann, path, paper("A"), [acid]), seal(bo, other, paper("A"), [acid, gum]))
    for contest in [path, other] { close(eve, contest) }
    expect rule(eve, theirs.replace(other, path), [0]).status() == 404
    expect rule(eve, ours, [0]).status() == 200 and rule(eve, theirs, [0, 1]).status() == 200
    award = settle(eve, path)
    expect award.json_at("payouts.0.amount") == "300.00"
      and award.json_at("payouts.1.amount") == "0.00"
    expect settle(eve, other).json_at("payouts.0.amount") == "600.00"
  })
}

test "a ruling that races the settling is paid for exactly if it was accepted" {
  with_server(() => {
    Cast { path, eve, ann, .. } = start_contest()
    find = seal(ann, path, paper("A"), [acid, gum])
    close(eve, path)
    expect rule(eve, find, [0]).status() == 200
    statuses = simulate(only: [], () => tasks.map_index(3, i => {
      if i == 1 { rule(eve, find, [0, 1]).status() } else { eve.post("{path}/settle", "").status() }
    }))

    expect [statuses[0], statuses[2]].sorted() == [200, 409]
    paid = ann.get("{path}/report").json_at("award.payouts.0.amount")
    expect (statuses[1], paid) == (200, "600.00") or (statuses[1], paid) == (409, "300.00")
  })
}
