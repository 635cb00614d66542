fn range(ends: Str) -> Range { json.decode<Range>(`{"unit":"wt%",` + ends + "}") }

fn against_2_to_5(ends: Str) -> Relation? { compare(range(ends), range(`"min":2,"max":5`)) }

test "a range or a value within the claim is inside, even at its ends" {
  ends = each(`"min":3,"max":4`, `"min":2,"max":5`, `"min":5,"max":5`, `"above":2,"below":5`)
  expect against_2_to_5(ends) == :inside
}

test "a range that sticks out, encloses the claim or just touches it is overlapping" {
  ends = each(`"min":3,"max":5.000001`, `"min":1,"max":9`, `"min":5,"max":9`, `"max":3`, `"min":3`)
  expect against_2_to_5(ends) == :overlapping
}

test "a range with no value in common is outside" {
  expect against_2_to_5(each(`"above":5`, `"below":2`, `"min":-3,"max":1.999999`)) == :outside
}

test "a claim can leave out an end, or have none" {
  claimed = range(`"below":5`)
  expect compare(range(`"max":4`), claimed) == :inside
  expect compare(range(`"min":4,"max":5`), claimed) == :overlapping
  expect compare(range(`"min":5,"max":5`), claimed) == :outside
}

test "there are values between two neighboring numbers" {
  expect compare(range(`"below":1.000001`), range(`"above":1`)) == :overlapping
}

test "ranges in different units aren't compared" {
  expect compare(Range { unit: "mM", min: 1 }, Range { unit: "MM", min: 1 }) is none
}

test "a range that is empty, has no end or has two on one side is refused" {
  ends = each(
    `"min":5,"max":2`,
    `"above":2,"max":2`,
    `"min":null`,
    `"min":1,"above":2`,
    `"max":1,"below":2`,
  )

  expect range(ends) fails json.Error { .. }
}
