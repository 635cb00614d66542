// The examiner's rulings: what's confirmed, corrected and labelled, and how long that lasts.
import tasks
import server/scenarios
import ../main { with_server }
import ../samples { acid, acid_and_gum, amount_inside, gum, identifier, measured, paper }
import ./steps { Cast, by, close, restart, rule, seal, settle, start_contest, start_review }

with scenarios

// Confirming

test "only the examiner confirms mappings, and only after closing" {
  with_server(() => {
    Cast { path, eve, ann, bo, .. } = start_contest()
    find = seal(ann, path, paper("A"), [acid, gum])
    expect rule(eve, find, [0]).status() == 409
    close(eve, path)
    expect rule(ann, find, [0]).status() == 403
    expect rule(eve, "{path}/finds/none", [0]).status() == 404
    for wrong in [-1, 2] { expect rule(eve, find, [wrong]).status() == 400 }
    for positions in [0, 1] { expect rule(eve, find, [positions]).status() == 200 }
    expect bo.get(find).json_at("ruling.confirmed") == "[1]"
  })
}

test "a claim isn't covered while a range only overlaps, or a mapping is unconfirmed" {
  with_server(() => {
    Cast { path, eve, ann, .. } = start_contest()
    find = seal(ann, path, paper("A"), [
      acid,
      gum,
      measured("amount", `"min":1,"max":4`),
      measured("amount", `"min":3,"max":9`),
      amount_inside,
    ])
    close(eve, path)
    cases: List<(List<Int>, Str)> = [
      ([0, 1, 2, 3], `["amount"]`),
      ([0, 4], `["gum"]`),
      ([0, 1, 4], "[]"),
    ]
    for (confirmed, uncovered) in cases {
      expect rule(eve, find, confirmed).status() == 200
      report = ann.get("{path}/report")
      expect report.json_at("uncovered") == uncovered
      expect report.json_at("covers_claim") == "{uncovered == "[]"}"
    }
  })
}

test "a mapping that's confirmed twice is shown so, and earns once" {
  with_server(() => {
    review = start_review(acid_and_gum, [by("ann", paper("One"), [acid, gum])], invites_cy: false)
    ruled = rule(review.eve, review.finds[0], [1, 1])
    expect ruled.status() == 200 and ruled.json_at("ruling.confirmed") == "[1,1]"
    expect review.award() == "300.00 0.00 300.00"
  })
}

// Corrections

test "the examiner can correct a date, and the searcher's is kept beside it" {
  with_server(() => {
    Cast { path, eve, ann, .. } = start_contest()
    find = seal(ann, path, paper("A", published: "2020-05-31"), [acid])
    expect ann.get(find).json_at("is_before_cutoff") == "true"
    close(eve, path)
    ruled = rule(eve, find, [0], document: paper("A", published: "2020-06-01"), note: "Misdated.")
    expect ruled.json_at("is_before_cutoff") == "false"
    expect ruled.text_at("document.published") == "2020-05-31"
    expect ruled.text_at("ruling.note") == "Misdated."
  })
}

test "the date that counts is the latest correction, or else the searcher's" {
  (early, late) = ("2020-05-31", each("2020-06-01", "9999-12-31"))
  own = each(early, late)
  with_server(() => {
    Cast { path, eve, ann, .. } = start_contest()
    find = seal(ann, path, paper("A", published: own), [acid, amount_inside, gum])
    close(eve, path)
    var latest = own
    for correction in [none, some(early), none, some(late), none] {
      document = correction.map(date => paper("A", published: date))
      ruled = rule(eve, find, [0, 1, 2], document)
      latest = correction else latest
      counts = latest == early
      report = ann.get("{path}/report")
      expect ruled.json_at("is_before_cutoff") == "{counts}"
      expect report.json_at("covers_claim") == "{counts}"
      expect report.json_at("covering_sets") == if counts { "[[0]]" } else { "[]" }
      expect report.json_at("award.payouts.0.amount") == if counts { "900.00" } else { "0.00" }
    }
  })
}

test "a duplicate under another title earns nothing once the examiner corrects it" {
  with_server(() => {
    Cast { path, eve, ann, bo, .. } = start_contest()
    disguised = seal(ann, path, paper("Kettles", published: "2019-06-01"), [acid])
    finds = [disguised, seal(ann, path, paper("A"), [acid]), seal(bo, path, paper("B"), [acid])]
    close(eve, path)
    for find in finds { expect rule(eve, find, [0]).status() == 200 }
    expect eve.get("{path}/report").json_at("award.payouts.0.amount") == "200.00"

    expect rule(eve, disguised, [0], document: paper("A", published: "2019-06-01")).status() == 200
    award = settle(eve, path)
    expect award.json_at("payouts.0.amount") == "150.00"
      and award.json_at("payouts.1.amount") == "150.00"
  })
}

test "correcting an edition's date doesn't make it a new document" {
  with_server(() => {
    Cast { path, eve, ann, bo, .. } = start_contest()
    german = seal(ann, path, paper("Entkalker", [identifier("patent", "EP1B1")]), [acid])
    english = seal(ann, path, paper("Descaler", [identifier("patent", "EP1A1")]), [acid])
    rival = seal(bo, path, paper("B"), [acid])
    close(eve, path)
    for find in [english, rival] { expect rule(eve, find, [0]).status() == 200 }

    redated = paper("Entkalker", published: "2019-02-02")
    expect rule(eve, german, [0], document: redated).status() == 200
    expect eve.get("{path}/report").json_at("award.payouts.0.amount") == "150.00"

    // The examiner can still part them, by saying so.
    lists: List<List<Text>> = [[identifier("patent", "EP2")], []]
    for identifiers in lists {
      parted = paper("Entkalker", identifiers, published: "2019-02-02")
      expect rule(eve, german, [0], document: parted).status() == 200
      expect eve.get("{path}/report").json_at("award.payouts.0.amount") == "200.00"
    }
  })
}

test "a find that was corrected to a late date stays late when a note is added" {
  with_server(() => {
    review = start_review(acid_and_gum, [by("ann", paper("One"), [acid])])
    Cast { eve, finds, .. } = review
    expect rule(eve, finds[0], [0], document: paper("One", published: "2021-03-02")).status() == 200
    restart()
    ruled = rule(eve, finds[0], [0], note: "See the imprint.")
    expect ruled.text_at("ruling.document.published") == "2021-03-02"
    expect review.report().text_at("excluded.0.reason") == "not_before_cutoff"
    expect review.report().json_at("award.unawarded") == "600.00"

    expect rule(eve, finds[0], [0], document: paper("One")).status() == 200
    expect review.award() == "300.00 0.00 0.00 300.00"
  })
}

test "identifiers that the examiner added outlast a correction of the date" {
  with_server(() => {
    review = start_review(acid_and_gum, [
      by("ann", paper("One"), [acid]),
      by("ann", paper("Two"), [acid]),
      by("bo", paper("Three"), [acid]),
    ])
    expect review.award() == "200.00 100.00 0.00 300.00"

    Cast { eve, finds, .. } = review
    doi = identifier("doi", "10.1021/ja01")
    expect rule(eve, finds[0], [0], document: paper("One", [doi])).status() == 200
    expect rule(eve, finds[1], [0], document: paper("Two", [doi])).status() == 200
    expect review.award() == "150.00 150.00 0.00 300.00"

    expect rule(eve, finds[1], [0], document: paper("Two", published: "2012-01-01")).status() == 200
    expect review.award() == "150.00 150.00 0.00 300.00"

    struck = paper("Two", [], published: "2012-01-01")
    expect rule(eve, finds[1], [0], document: struck).status() == 200
    expect review.award() == "200.00 100.00 0.00 300.00"
  })
}

// Labels

test "a label parts two inventions with one title, but not finds that share a number" {
  with_server(() => {
    title = "Detergent composition"
    review = start_review(acid_and_gum, [
      by("ann", paper(title, [identifier("patent", "EP 0 111 111 A1")]), [acid]),
      by("bo", paper(title, [identifier("patent", "EP 0 222 222 A1")]), [gum]),
      by("cy", paper(title, [identifier("patent", "EP111111B1")]), [acid]),
    ])

    (merged, parted) = (`["ann","bo","cy"] in [[0]]`, `["ann","cy"] ["bo"] in [[0,1]]`)
    award = "150.00 300.00 150.00 0.00"
    expect review.documents() == merged and review.award() == award
    for (at, family) in [(1, "two"), (0, "one"), (2, "three")] {
      ruled = rule(review.eve, review.finds[at], [0], family: family)
      expect ruled.text_at("ruling.family") == family
      expect review.documents() == parted and review.award() == award
    }

    restart()
    expect rule(review.eve, review.finds[1], [0]).text_at("ruling.family") == "two"
    expect review.documents() == parted and review.award() == award

    for at in 0..3 {
      expect not rule(review.eve, review.finds[at], [0], family: "").contains("family")
    }

    expect review.documents() == merged and review.award() == award
  })
}

test "a label joins finds without changing a citation, unless they're excluded" {
  with_server(() => {
    doi = identifier("doi", "10.1021/ja01")
    review = start_review(acid_and_gum, [
      by("ann", paper("Kettle cleaner", []), [acid]),
      by("ann", paper("Wasserkocherreiniger", []), [acid]),
      by("bo", paper("Descaler", [doi]), [acid]),
      by("cy", paper("Late", [doi], published: "2020-06-01"), [acid]),
    ])

    for at in [0, 1, 3] {
      sealed = review.eve.get(review.finds[at]).json_at("document")
      ruled = rule(review.eve, review.finds[at], [0], family: "kettle")
      expect ruled.json_at("document") == sealed and ruled.json_at("ruling.document") == sealed
    }

    report = review.report()
    expect review.award() == "150.00 150.00 0.00 300.00"
    expect report.int_at("documents.size") == 2
    expect report.json_at("documents.0.citation") == paper("Kettle cleaner", [])
    expect report.text_at("excluded.0.reason") == "not_before_cutoff"
  })
}

test "a label that's too long or only spaces is refused, and the ruling stays" {
  with_server(() => {
    review = start_review(acid_and_gum, [by("ann", paper("One"), [acid])])
    ruling = rule(review.eve, review.finds[0], [0], family: "k".repeat(200)).json_at("ruling")
    for family in ["k".repeat(201), "é".repeat(101), " ", "\t\u{3000}"] {
      refusal = rule(review.eve, review.finds[0], [0], family: family)
      expect refusal.status() == 400 and refusal.text_at("field") == "family"
      expect review.eve.get(review.finds[0]).json_at("ruling") == ruling
    }
  })
}

test "a correction, a label and a note that race each other lose neither of the first two" {
  with_server(() => {
    review = start_review(acid_and_gum, [by("ann", paper("One"), [acid])])
    (eve, find) = (review.eve, review.finds[0])
    replies = simulate(only: [], () => tasks.map_index(3, i => match i {
      0 => rule(eve, find, [0], document: paper("Two"))
      1 => rule(eve, find, [0], family: "kettle")
      else => rule(eve, find, [0], note: "Checked.")
    }))

    expect replies.map(reply => reply.status()) == [200, 200, 200]

    shown = eve.get(find)
    expect shown.text_at("ruling.document.title") == "Two"
    expect shown.text_at("ruling.family") == "kettle"
    expect not rule(eve, find, [0]).contains("Checked.")
  })
}
