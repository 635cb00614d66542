// Returns Ann's, Bo's and Cy's payouts, and then what's unawarded.
fn amounts(pot: Pot, finds: [(Str, Size, List<Support>)]) -> Text {
  var pool = Pool(finds[0].2.size)
  for (searcher, document, support) in finds { pool.add(searcher, document, support) }
  award = divide(pot, ["ann", "bo", "cy"], pool)
  "{award.payouts.map(payout => "{payout.amount}").join(" ")} {award.unawarded}"
}

test "a feature that nobody found is unawarded" {
  expect amounts(100, [("ann", 0, [:full, :nothing])]) == "50.00 0.00 0.00 50.00"
  expect divide(100, [], Pool(3)).unawarded == 100
}

test "a document that few people found pays more" {
  finds: List<(Str, Size, List<Support>)> = [
    ("ann", 0, [:full]),
    ("bo", 0, [:full]),
    ("cy", 1, [:full]),
  ]
  expect amounts(100, finds) == "25.00 25.00 50.00 0.00"
}

test "a feature that few documents describe pays more" {
  expect amounts(100, [
    ("ann", 0, [:full, :nothing]),
    ("bo", 1, [:full, :nothing]),
    ("cy", 2, [:nothing, :full]),
  ]) == "25.00 25.00 50.00 0.00"
}

test "an overlapping range competes for only half of its feature" {
  expect amounts(100, [("ann", 0, [:partial])]) == "50.00 0.00 0.00 50.00"
  expect amounts(100, [("ann", 0, [:partial]), ("bo", each(0, 1), [:full])])
    == "25.00 75.00 0.00 0.00"
}

test "a second edition earns only for what the first lacked" {
  expect amounts(100, [
    ("ann", 0, [:full]),
    ("ann", 0, [:full]),
    ("ann", 0, [:partial]),
    ("bo", 1, [:full]),
  ]) == "50.00 50.00 0.00 0.00"
  expect amounts(100, [("ann", 0, [:full, :nothing]), ("ann", 0, [:nothing, :full])])
    == "100.00 0.00 0.00 0.00"
}

test "a spare cent goes by the searchers' order, and not by who was first" {
  expect amounts(1, [("cy", 0, [:full]), ("bo", 0, [:full]), ("ann", 0, [:full])])
    == "0.34 0.33 0.33 0.00"
}

test "shares of less than a cent add up" {
  var pool = Pool(1)
  for document in 0..1_000 {
    pool.add(if document < 300 { "ann" } else { "bo" }, document, [:full])
  }

  award = divide(1, ["ann", "bo"], pool)
  expect award.payouts[0].amount == 0.30 and award.payouts[1].amount == 0.70
}

type Few = Int where 0 <= it < 4

// What the evidence is worth in halves, if it has only these documents.
fn worth(supports: [[Support; 3]], documents: [Int]) -> Int {
  [0, 1, 2].sum(feature => documents.map(at => supports[at][feature].halves).max() else 0)
}

// This goes by the definition, and tries all 24 orders of four documents.
test "a document earns what it adds, averaged over every order" (
  supports: [[Support; 3]; 4],
  document: Few,
) {
  var added = 0
  for code in 0..256 {
    order = [code % 4, code / 4 % 4, code / 16 % 4, code / 64]
    if Set.of(order).size < 4 { continue }
    at = order.find(document) else panic("an order has every document")
    added += worth(supports, order[..at + 1]) - worth(supports, order[..at])
  }

  var pool = Pool(3)
  for at, support in supports {
    if support.any(it => it is not :nothing) { pool.add("{at}", at, support) }
  }

  // At this pot, each of the 6 halves is worth a unit in each of the 24 orders.
  expect divide(144, ["0", "1", "2", "3"], pool).payouts[document].amount.units == 100 * added
}

test "shares that are really equal tie, however many ways they were divided" {
  var pool = Pool(2)
  for document in 0..each(41, 49, 997) { pool.add("ann", document, [:full, :nothing]) }
  expect divide(100.01, ["ann", "bo"], pool).unawarded == 50.00

  pool.add("bo", 1_000, [:nothing, :full])
  expect divide(100.01, ["ann", "bo"], pool).payouts.map(it => it.amount) == [50.01, 50.00]
}

// The rest is an exact model, written from README.md's and NOTES.md's words.

type FeatureCount = Int where 1 <= it <= 5
type DocumentCount = Int where 1 <= it <= 50

// Some documents that are alike, with what each of seven searchers has shown in them.
data Batch { count: DocumentCount, shown: [[Support; 5]?; 7] }
type Batches = List<Batch> where it.size <= 4

fn Batch.finders(self, feature: Int, needs_cover: Bool) -> List<Int> {
  [0, 1, 2, 3, 4, 5, 6].filter(searcher => match @shown[searcher].map(it => it[feature]) {
    some(:full) => true
    some(:partial) => not needs_cover
    some(:nothing) | none => false
  })
}

data Fraction { top: Integer = Integer.from_int(0), bottom: Integer = Integer.from_int(1) }

fn Fraction.add(edit self, top: Int, bottom: Int) {
  @top = @top.mul_int(bottom).add(@bottom.mul_int(top))
  @bottom = @bottom.mul_int(bottom)
}

// Returns the cents that are due to each searcher, and last to nobody.
fn exact_dues(pot: Pot, feature_count: Int, batches: [Batch]) -> List<Fraction> {
  var dues = List.filled(8, Fraction {})
  for feature in 0..feature_count {
    for needs_cover in [false, true] {
      earners = batches.filter(batch => not batch.finders(feature, needs_cover).is_empty())
      if earners.is_empty() { dues[7].add(pot.units, 2 * feature_count) }
      for batch in earners {
        finders = batch.finders(feature, needs_cover)
        ways = 2 * feature_count * earners.sum(it => Int(it.count)) * finders.size
        for finder in finders { dues[finder].add(pot.units * batch.count, ways) }
      }
    }
  }

  dues
}

fn rounded(pot: Pot, dues: [Fraction]) -> List<Int> {
  parts = dues.map(due => due.top.div_rem_floor(due.bottom) else panic("no bottom is 0"))
  var cents = parts.map(part => part.quotient.to_int() else panic("it's within the pot"))
  var order = List.filled_by(dues.size, at => at)
  order.sort_with((a, b) => {
    parts[a].remainder.mul(dues[b].bottom).compare(parts[b].remainder.mul(dues[a].bottom)) > 0
  })

  for at in order[..pot.units - cents.sum()] { cents[at] += 1 }
  cents
}

test "each payout is the model's, to the cent" (
  pot: Pot,
  feature_count: FeatureCount,
  batches: Batches,
) {
  searchers = List.filled_by(7, at => "{at}")
  var pool = Pool(feature_count), document = 0
  for batch in batches {
    for _ in 0..batch.count {
      for at, shown in batch.shown {
        if shown is some(support) and support[..feature_count].any(it => it is not :nothing) {
          pool.add(searchers[at], document, support[..feature_count])
        }
      }

      document += 1
    }
  }

  award = divide(pot, searchers, pool)
  expect award.payouts.map(it => it.amount.units) + [award.unawarded.units]
    == rounded(pot, exact_dues(pot, feature_count, batches))
  expect award.payouts.all(it => it.shares.sum(share => share.amount.units) == it.amount.units)
}
