// Numeric ranges, and how one that a document discloses compares with one in the claim.
import json { Json }

pub type Number = Decimal(6) where -1_000_000_000_000 <= it <= 1_000_000_000_000
pub type Unit = Text where it.size <= 40 and not it.is_blank(), "must have 1 to 40 bytes"

// `min` and `max` include their number, and `above` and `below` leave it out. A side with neither
// has no end. A single value has the same `min` and `max`.
pub data Range {
  unit: Unit,
  min: Number? = none,
  above: Number? = none,
  max: Number? = none,
  below: Number? = none,
}
  where is_well_formed(min, above, max, below),
    "needs min or above, max or below, or one of each with the lower first"

pub Range is Json

fn is_well_formed(min: Number?, above: Number?, max: Number?, below: Number?) -> Bool {
  (min is none or above is none)
    and (max is none or below is none)
    and (min is not none or above is not none or max is not none or below is not none)
    and first_step(min, above) <= last_step(max, below)
}

// Ranges are compared in steps of half a millionth. An even step is a Number, and an odd one stands
// for all the values between two neighbors, so an end that's left out is just one step further in.
const far_step = 3_000_000_000_000_000_000

fn first_step(min: Number?, above: Number?) -> Int {
  if min is some(end) { return 2 * end.units }
  if above is some(end) { return 2 * end.units + 1 }
  -far_step
}

fn last_step(max: Number?, below: Number?) -> Int {
  if max is some(end) { return 2 * end.units }
  if below is some(end) { return 2 * end.units - 1 }
  far_step
}

// Whether the range has the value that is `step` halves of a millionth.
pub spec fn Range.has(self, step: Int) -> Bool {
  (if @min is some(end) { step >= 2 * end.units } else { true })
    and (if @above is some(end) { step > 2 * end.units } else { true })
    and (if @max is some(end) { step <= 2 * end.units } else { true })
    and (if @below is some(end) { step < 2 * end.units } else { true })
}

pub spec fn lies_within(disclosed: Range, claimed: Range) -> Bool {
  every step: Int {
    if disclosed.has(step) { claimed.has(step) }
  }
}

pub spec fn shares_a_value(disclosed: Range, claimed: Range) -> Bool {
  any step: Int { disclosed.has(step) and claimed.has(step) }
}

pub type Relation = inside | overlapping | outside

// Returns none if the two are in different units, which are never converted.
pub fn compare(disclosed: Range, claimed: Range) -> Relation? {
  claim (result is none) == (disclosed.unit != claimed.unit)
  claim if result is some(relation) {
    (relation is :inside) == lies_within(disclosed, claimed)
      and (relation is :outside) == not shares_a_value(disclosed, claimed)
  }

  if disclosed.unit != claimed.unit { return none }
  first = first_step(disclosed.min, disclosed.above)
  last = last_step(disclosed.max, disclosed.below)
  claimed_first = first_step(claimed.min, claimed.above)
  claimed_last = last_step(claimed.max, claimed.below)

  // These three values settle both questions.
  prove disclosed.has(first) and disclosed.has(last)
  spec common = max(first, claimed_first)
  prove if common <= min(last, claimed_last) { disclosed.has(common) and claimed.has(common) }

  if last < claimed_first or claimed_last < first { return :outside }
  if claimed_first <= first and last <= claimed_last { :inside } else { :overlapping }
}
