import ./samples { range_of }

fn against_2_to_5(ends: Str) -> Fit? { compare(range_of(ends), range_of(`"min":2,"max":5`)) }

test "a range or a value within the claim is inside, even at its ends" {
  ends = each(`"min":3,"max":4`, `"min":2,"max":5`, `"min":5,"max":5`, `"above":2,"below":5`)
  expect against_2_to_5(ends) == :inside
}

test "a range that sticks out, encloses the claim or just touches it is overlapping" {
  ends = each(`"min":3,"max":5.000001`, `"min":1,"max":9`, `"min":5,"max":9`, `"max":3`, `"min":3`)
  expect against_2_to_5(ends) == :overlapping
}

test "a range with no value in common is outside" {
  expect against_2_to_5(each(`"above":5`, `"below":2`, `"min":-3,"max":1.999999`)) == :outside
}

test "a claim can leave out an end, or have none" {
  claimed = range_of(`"below":5`)
  expect compare(range_of(`"max":4`), claimed) == :inside
  expect compare(range_of(`"min":4,"max":5`), claimed) == :overlapping
  expect compare(range_of(`"min":5,"max":5`), claimed) == :outside
}

test "a missing end can still stick out of the claim" {
  (ends, claimed, unit) = each(
    (`"below":0.5`, `"above":0,"max":1`, "wt%"),
    (`"min":99`, `"min":90,"below":100`, "wt%"),
    (`"min":99`, `"min":90,"max":150`, "wt%"),
    (`"below":20`, `"min":0,"max":50`, "°C"),
  )

  expect compare(range_of(ends, unit), range_of(claimed, unit)) == :overlapping
}

test "a missing end is 0 or 100 wt% in each of the five units, unless the reach is endless" {
  (one, all) = (each(one_percent()), each(one_percent()))
  claimed = Range { unit: all.unit, min: 0, max: all.max.map(it => it * 100) }
  disclosed = each(Range { ..one, min: none }, Range { ..one, max: none })
  expect compare(disclosed, claimed) == :inside
  expect compare(disclosed, claimed, :endless) == :overlapping
}

test "a missing end has no limit if either range goes past 0 or 100 wt%" {
  (ends, claimed, fit) = each(
    (`"max":0`, `"min":0,"max":5`, Fit.inside),
    (`"max":-0.000001`, `"min":0,"max":5`, Fit.outside),
    (`"below":2`, `"min":-0.000001,"max":5`, Fit.overlapping),
    (`"below":2`, `"min":0,"below":100.000001`, Fit.overlapping),
    (`"below":2`, `"below":0`, Fit.overlapping),
    (`"above":99`, `"above":100`, Fit.overlapping),
    (`"above":-1`, `"max":100`, Fit.overlapping),
    (`"above":0`, `"max":100`, Fit.inside),
    (`"max":101`, `"min":0`, Fit.overlapping),
  )

  expect compare(range_of(ends), range_of(claimed)) == fit
}

test "there are values between two neighboring numbers" {
  expect compare(range_of(`"below":1.000001`), range_of(`"above":1`)) == :overlapping
}

test "ranges in different units aren't compared, unless both are among the five" {
  expect compare(Range { unit: "mM", min: 1 }, Range { unit: "MM", min: 1 }) is none
  other = range_of(`"min":1`, each("vol%", "mg/L", "PPM", "ppm ", "wt %", "%", "ppt", "g/g"))
  by_weight = range_of(`"min":1`, each("wt%", "g/kg", "ppm", "mg/kg", "ppb"))
  expect compare(other, by_weight) is none and compare(by_weight, other) is none
  expect compare(other, other) == :inside
}

fn exactly(value: Number, unit: Str) -> Range { Range { unit, min: value, max: value } }

fn one_percent() -> List<Range> {
  [
    exactly(1, "wt%"),
    exactly(10, "g/kg"),
    exactly(10_000, "ppm"),
    exactly(10_000, "mg/kg"),
    exactly(10_000_000, "ppb"),
  ]
}

test "1 wt% is the same in each of the five units" {
  (disclosed, claimed) = (each(one_percent()), each(one_percent()))
  expect compare(disclosed, claimed) == :inside
  expect convert(disclosed, claimed) == if disclosed == claimed { none } else { some(claimed) }
}

test "a difference that six places of the claim's unit can't show still decides the fit" {
  (ends, fit) = each(
    (`"min":30000000,"max":50000000.000001`, Fit.overlapping),
    (`"min":19999999,"max":40000000`, Fit.overlapping),
    (`"above":49999999.999999`, Fit.overlapping),
    (`"min":50000001,"max":50000001`, Fit.outside),
    (`"above":30000000,"below":30000001`, Fit.inside),
  )

  expect compare(range_of(ends, "ppb"), range_of(`"min":2,"max":5`)) == fit
  expect compare(range_of(`"max":49999999`, "ppb"), range_of(`"below":5`)) == :inside
}

test "no end may convert to more than a number can be" {
  (end, sign) = (each(`"min":`, `"above":`, `"max":`, `"below":`), each("", "-"))
  claimed = range_of(`"max":50`, "ppb")
  expect convert(range_of("{end}{sign}100000"), claimed)
    == range_of("{end}{sign}1000000000000", "ppb")
  expect compare(range_of("{end}{sign}100000.000001"), claimed) is none
  expect compare(range_of("{end}{sign}1000000000000"), claimed) is none
  expect compare(claimed, range_of("{end}{sign}1000000000000")) is not none
}

fn ppb_against_2_to_5(ends: Str) -> Range? {
  convert(range_of(ends, "ppb"), range_of(`"min":2,"max":5`))
}

test "a converted range has the nearest numbers, with a half going away from 0" {
  (sent, shown) = each(
    (`"min":23456789,"max":34567891`, `"min":2.345679,"max":3.456789`),
    (`"above":-5,"below":25`, `"above":-0.000001,"below":0.000003`),
    (`"min":30000001,"max":30000001`, `"min":3,"max":3`),
    (`"min":30000000,"max":49999999`, `"min":3,"max":5`),
  )

  expect ppb_against_2_to_5(sent) == range_of(shown)
}

test "a converted range is rounded outward if it would be empty, or wrongly look inside" {
  (sent, shown) = each(
    (`"above":1,"below":2`, `"above":0,"below":0.000001`),
    (`"min":-2,"below":-1`, `"min":-0.000001,"below":0`),
    (`"min":30000000,"max":50000001`, `"min":3,"max":5.000001`),
    (`"above":19999999,"below":40000000`, `"above":1.999999,"below":4`),
    (`"min":50000001,"max":50000001`, `"min":5,"max":5.000001`),
  )

  expect ppb_against_2_to_5(sent) == range_of(shown)
}

test "an amount with one end isn't rounded into a claim that it sticks out of" {
  (sent, claimed) = (range_of(`"max":50000001`, "ppb"), range_of(`"min":0,"max":5`))
  expect convert(sent, claimed) == range_of(`"max":5.000001`)
  expect convert(sent, claimed, :endless) == range_of(`"max":5`)
  expect convert(range_of(`"min":899999999`, "ppb"), range_of(`"min":90,"max":100`))
    == range_of(`"min":89.999999`)
}

test "a range that is empty, has no end or has two on one side is refused" {
  ends = each(
    `"min":5,"max":2`,
    `"above":2,"max":2`,
    `"min":null`,
    `"min":1,"above":2`,
    `"max":1,"below":2`,
  )

  expect range_of(ends) fails json.Error { .. }
}
