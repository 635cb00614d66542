import random

// Each text is a document, with F for full support, p for partial and . for nothing.
fn documents(rows: [Str]) -> List<List<Support>> {
  rows.map(row => row.bytes.map(mark => match mark {
    'F' => Support.full
    'p' => Support.partial
    else => Support.nothing
  }))
}

test "sets come smallest first, and an overlap covers nothing" {
  covers = find(documents(["FF.", "..F", "FFF", "FpF"]))
  expect covers.is_smallest
    and covers.sets[0] == [2]
    and covers.sets[1..].sorted() == [[0, 1], [0, 3]]
}

test "a feature that nothing covers is left out" {
  expect find(documents(["F.p", ".F."])).sets == [[0, 1]]
  expect find(documents(["p."])).sets.is_empty() and find([]).sets.is_empty()
}

test "the search beats a greedy choice, which stands in if it gives up" {
  trap = documents([
    "FFFFFFF.......", ".......FFFFFFF", "FFFF...FFFF...", "....FF.....FF.", "......F......F",
  ])
  expect find(trap).sets[0] == [0, 1]
  expect find(trap, budget: 0) == Covers { sets: [[2, 3, 4]], is_smallest: false }
}

test "the check rejects a set that misses a feature" {
  expect is_cover(documents(["Fp", ".F"]), [0, 1]) and not is_cover(documents(["Fp", ".F"]), [0])
}

test "64 features may need 64 documents" {
  singles = List.filled_by(64, at => ".".repeat(at) + "F" + ".".repeat(63 - at))
  covers = find(documents(singles.map(row => row[..])))
  expect covers.is_smallest and covers.sets.map(set => set.size) == [64]
}

test "a hard search ends with a cover" {
  var rng = random.new(1), many = List<List<Support>>()
  for _ in 0..2_000 {
    many.push(List.filled_by(64, _ => if rng.below(8) == 0 {
      Support.full
    } else {
      Support.nothing
    }))
  }

  covers = find(many)
  expect not covers.is_smallest and covers.sets.size == 1 and covers.sets[0].size <= 8
}

// Tries every subset, and returns the covers that have no document to spare.
fn all_minimal_covers(rows: [List<Support>]) -> List<List<Size>> {
  var subsets: List<List<Size>> = [[]]
  for at in 0..rows.size { subsets += subsets.map(subset => subset + [at]) }
  subsets.filter(set => {
    not set.is_empty()
      and is_cover(rows, set)
      and set.all(spare => not is_cover(rows, set.filter(at => at != spare)))
  })
}

type Budget = Int where 0 <= it <= 200

test "the sets are the smallest that trying every subset finds" (
  grid: [[Support; 6]; 8],
  budget: Budget,
) {
  rows = grid.map(row => row.map(it => it))
  expected = all_minimal_covers(rows)
  sizes = expected.map(set => set.size).sorted()
  covers = find(rows)
  expect covers.is_smallest and covers.sets.map(set => set.size) == sizes.first_items(10)
  expect covers.sets.all(set => expected.has(set)) and Set.of(covers.sets).size == covers.sets.size

  hurried = find(rows, budget)
  expect hurried.sets.all(set => expected.has(set))
    and hurried.sets.is_empty() == expected.is_empty()
  if hurried.is_smallest { expect hurried.sets.first()?.size == sizes.first() }
}
