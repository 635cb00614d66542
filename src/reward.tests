// Returns Ann's, Bo's and Cy's payouts, and then what's unawarded.
fn amounts(pot: Pot, finds: [(Str, Size, List<Support>)]) -> Text {
  var pool = Pool(finds[0].2.size)
  for (searcher, document, support) in finds { pool.add(searcher, document, support) }
  award = divide(pot, ["ann", "bo", "cy"], pool)
  "{award.payouts.map(payout => "{payout.amount}").join(" ")} {award.unawarded}"
}

test "a feature that nobody found is unawarded" {
  expect amounts(100, [("ann", 0, [:full, :nothing])]) == "50.00 0.00 0.00 50.00"
  expect divide(100, [], Pool(3)).unawarded == 100
}

test "a document that few people found pays more" {
  finds: List<(Str, Size, List<Support>)> = [
    ("ann", 0, [:full]),
    ("bo", 0, [:full]),
    ("cy", 1, [:full]),
  ]
  expect amounts(100, finds) == "25.00 25.00 50.00 0.00"
}

test "a feature that few documents describe pays more" {
  expect amounts(100, [
    ("ann", 0, [:full, :nothing]),
    ("bo", 1, [:full, :nothing]),
    ("cy", 2, [:nothing, :full]),
  ]) == "25.00 25.00 50.00 0.00"
}

test "an overlapping range competes for only half of its feature" {
  expect amounts(100, [("ann", 0, [:partial])]) == "50.00 0.00 0.00 50.00"
  expect amounts(100, [("ann", 0, [:partial]), ("bo", each(0, 1), [:full])])
    == "25.00 75.00 0.00 0.00"
}

test "a second edition earns only for what the first lacked" {
  expect amounts(100, [
    ("ann", 0, [:full]),
    ("ann", 0, [:full]),
    ("ann", 0, [:partial]),
    ("bo", 1, [:full]),
  ]) == "50.00 50.00 0.00 0.00"
  expect amounts(100, [("ann", 0, [:full, :nothing]), ("ann", 0, [:nothing, :full])])
    == "100.00 0.00 0.00 0.00"
}

test "a spare cent goes by the searchers' order, and not by who was first" {
  expect amounts(1, [("cy", 0, [:full]), ("bo", 0, [:full]), ("ann", 0, [:full])])
    == "0.34 0.33 0.33 0.00"
}

test "shares of less than a cent add up" {
  var pool = Pool(1)
  for document in 0..1_000 {
    pool.add(if document < 300 { "ann" } else { "bo" }, document, [:full])
  }

  award = divide(1, ["ann", "bo"], pool)
  expect award.payouts[0].amount == 0.30 and award.payouts[1].amount == 0.70
}

type Few = Int where 0 <= it < 4

// What the evidence is worth in halves, if it has only these documents.
fn worth(supports: [[Support; 3]], documents: [Int]) -> Int {
  [0, 1, 2].sum(feature => documents.map(at => supports[at][feature].halves).max() else 0)
}

// This goes by the definition, and tries all 24 orders of four documents.
test "a document earns what it adds, averaged over every order" (
  supports: [[Support; 3]; 4],
  document: Few,
) {
  var added = 0
  for code in 0..256 {
    order = [code % 4, code / 4 % 4, code / 16 % 4, code / 64]
    if Set.of(order).size < 4 { continue }
    at = order.find(document) else panic("an order has every document")
    added += worth(supports, order[..at + 1]) - worth(supports, order[..at])
  }

  var pool = Pool(3)
  for at, support in supports {
    if support.any(it => it is not :nothing) { pool.add("{at}", at, support) }
  }

  // At this pot, each of the 6 halves is worth a unit in each of the 24 orders.
  expect divide(144, ["0", "1", "2", "3"], pool).payouts[document].amount.units == 100 * added
}
