// Numeric ranges, and how one that a document discloses compares with one in the claim.
import json { Json }

pub type Number = Decimal(6) where -1_000_000_000_000 <= it <= 1_000_000_000_000
const largest: Number = 1_000_000_000_000
pub type Unit = Text where it.size <= 40 and not it.is_blank(), "must have 1 to 40 bytes"

// `min` and `max` include their number, and `above` and `below` leave it out. A side with neither
// has no end. A single value has the same `min` and `max`.
pub data Range {
  unit: Unit,
  min: Number? = none,
  above: Number? = none,
  max: Number? = none,
  below: Number? = none,
}
  where is_well_formed(min, above, max, below),
    "needs min or above, max or below, or one of each with the lower first"

pub Range is Json

fn is_well_formed(min: Number?, above: Number?, max: Number?, below: Number?) -> Bool {
  (min is none or above is none)
    and (max is none or below is none)
    and (min is not none or above is not none or max is not none or below is not none)
    and first_step(min, above) <= last_step(max, below)
}

// Ranges are compared in steps of half a millionth. An even step is a Number, and an odd one stands
// for all the values between two neighbors, so an end that's left out is just one step further in.
// `scale` turns the range's unit into a finer one first, so that nothing has to be rounded.
const far_step: i128 = 30_000_000_000_000_000_000_000_000

fn first_step(min: Number?, above: Number?, scale: Scale = 1) -> i128 {
  if min is some(end) { return 2 * i128(end.units) * scale }
  if above is some(end) { return 2 * i128(end.units) * scale + 1 }
  -far_step
}

fn last_step(max: Number?, below: Number?, scale: Scale = 1) -> i128 {
  if max is some(end) { return 2 * i128(end.units) * scale }
  if below is some(end) { return 2 * i128(end.units) * scale - 1 }
  far_step
}

type Scale = Int where 1 <= it <= 10_000_000

// The only units that convert. They're all by weight.
table ppb_in(unit: Str) -> Scale? {
  "wt%"            => 10_000_000
  "g/kg"           => 1_000_000
  "ppm" or "mg/kg" => 1_000
  "ppb"            => 1
  else             => none
}

// Returns the size of each unit in one that they share, or none if they don't convert.
fn scales(from: Str, to: Str) -> (Scale, Scale)? {
  match (ppb_in(from), ppb_in(to)) {
    (some(from_size), some(to_size)) => (from_size, to_size)
    _ if from == to => (1, 1)
    else => none
  }
}

fn is_too_large(number: Number, from: Scale, to: Scale) -> Bool {
  i128(number.units).abs() * from > i128(largest.units) * to
}

const whole_step: i128 = 2_000_000_000_000_000  // 100 wt%, in steps of a ppb

// Whether it's by weight, and each end that it has is from 0 to 100 wt%.
fn Range.has_possible_ends(self) -> Bool {
  claim result == @is_an_amount()

  scale = ppb_in(@unit) else return false
  (first, last) = (first_step(@min, @above, scale), last_step(@max, @below, scale))
  (first == -far_step or 0 <= first <= whole_step) and (last == far_step or 0 <= last <= whole_step)
}

// How far a disclosed amount by weight goes on a side where it has no end.
//
// `bounded` is the rule: as far as 0 or 100 wt%, unless it or the claimed range has an end that's
// past those. `endless` gives it no limit, and is only for contests that were closed before that
// rule came in. Their rulings have saved the support that it gave, so their fits and charts have to
// go on being judged that way, or they would disagree with their reports.
pub type Reach = bounded | endless

// How what a document discloses compares with the claim. A feature with no range is simply
// `stated`.
pub type Fit = stated | inside | overlapping | outside

// Compares the two exactly. Returns none if the disclosed one can't be put in the claimed one's
// unit.
pub fn compare(disclosed: Range, claimed: Range, reach: Reach = :bounded) -> Fit? {
  claim (result is not none) == are_comparable(disclosed, claimed)
  claim if result is some(fit) {
    fit is not :stated
      and (fit is :inside) == lies_within(disclosed, claimed, reach)
      and (fit is :outside) == not shares_a_value(disclosed, claimed, reach)
  }

  (scale, claimed_scale) = try scales(disclosed.unit, claimed.unit)
  for end in [disclosed.min, disclosed.above, disclosed.max, disclosed.below] {
    if end is some(number) and is_too_large(number, scale, claimed_scale) { return none }
  }

  var first = first_step(disclosed.min, disclosed.above, scale)
  var last = last_step(disclosed.max, disclosed.below, scale)
  if reach is :bounded and disclosed.has_possible_ends() and claimed.has_possible_ends() {
    if first == -far_step { first = 0 }
    if last == far_step { last = whole_step }
  }

  claimed_first = first_step(claimed.min, claimed.above, claimed_scale)
  claimed_last = last_step(claimed.max, claimed.below, claimed_scale)

  // Each range has just the steps from its first to its last.
  prove every step: i128 {
    if -far_step <= step <= far_step {
      disclosed.allows(step, claimed, reach) == (first <= step <= last)
    }
  }

  prove every step: i128 {
    if -far_step <= step <= far_step {
      claimed.has(step) == (claimed_first <= step <= claimed_last)
    }
  }

  // These three values settle both questions.
  prove disclosed.allows(first, claimed, reach) and disclosed.allows(last, claimed, reach)
  spec common = max(first, claimed_first)
  prove if common <= min(last, claimed_last) {
    disclosed.allows(common, claimed, reach) and claimed.has(common)
  }

  if last < claimed_first or claimed_last < first { return :outside }
  if claimed_first <= first and last <= claimed_last { :inside } else { :overlapping }
}

// Returns the disclosed range in the claimed one's unit, or none if it's in that already. It's
// rounded, so it's only for showing.
pub fn convert(disclosed: Range, claimed: Range, reach: Reach = :bounded) -> Range? {
  require compare(disclosed, claimed, reach) is not none
  claim never panics
  claim (result is none) == (disclosed.unit == claimed.unit)
  claim if result is some(shown) { shown.unit == claimed.unit and shown.is_close_to(disclosed) }

  // Rounding never passes a range off as one that lies inside the claim.
  claim if result is some(shown) { shown.is_fair_to(disclosed, claimed, reach) }

  if disclosed.unit == claimed.unit { return none }
  if disclosed.in_unit(claimed.unit, lower: :half_up, upper: :half_up) is some(nearest)
      and (compare(nearest, claimed, reach) != :inside
        or compare(disclosed, claimed, reach) == :inside) {
    return nearest
  }

  disclosed.in_unit(claimed.unit, lower: :floor, upper: :ceiling)
    else panic("rounding outward leaves no range empty")
}

// Returns none if rounding its lower and upper ends in these ways would leave it empty.
fn Range.in_unit(self, unit: Unit, lower: Round, upper: Round) -> Range? {
  (from, to) = scales(@unit, unit) else panic("the units convert")
  min = @min.map(end => rescale(end, from, to, lower))
  above = @above.map(end => rescale(end, from, to, lower))
  max = @max.map(end => rescale(end, from, to, upper))
  below = @below.map(end => rescale(end, from, to, upper))
  if not is_well_formed(min, above, max, below) { return none }
  Range { unit, min, above, max, below }
}

fn rescale(number: Number, from: Scale, to: Scale, rounding: Round) -> Number {
  require not is_too_large(number, from, to)
  claim never panics
  claim if rounding is :floor { result.units * to <= number.units * from }
  claim if rounding is :ceiling { result.units * to >= number.units * from }

  number.mul_div(from, to, rounding) else panic("it isn't too large")
}

// The rest is for claims, and isn't built.

// How many of the unit make 1 wt%.
spec fn per_percent(unit: Str) -> Int? {
  match unit {
    "wt%" => 1
    "g/kg" => 10
    "ppm" | "mg/kg" => 10_000
    "ppb" => 10_000_000
    else => none
  }
}

// A number in halves of a millionth: of a ppb if its unit converts, or else of the unit itself.
spec fn in_steps(number: Number, unit: Str) -> i128 {
  2 * number.units * (if per_percent(unit) is some(count) { 10_000_000 / count } else { 1 })
}

spec fn Range.has(self, step: i128) -> Bool {
  (if @min is some(end) { step >= in_steps(end, @unit) } else { true })
    and (if @above is some(end) { step > in_steps(end, @unit) } else { true })
    and (if @max is some(end) { step <= in_steps(end, @unit) } else { true })
    and (if @below is some(end) { step < in_steps(end, @unit) } else { true })
}

// Whether they have one unit, or both convert and no number would be too large for the claimed
// unit.
pub spec fn are_comparable(disclosed: Range, claimed: Range) -> Bool {
  limit = in_steps(1_000_000_000_000, claimed.unit)
  disclosed.unit == claimed.unit
    or (per_percent(disclosed.unit) is not none
      and per_percent(claimed.unit) is not none
      and every end in [disclosed.min, disclosed.above, disclosed.max, disclosed.below] {
        if end is some(number) { -limit <= in_steps(number, disclosed.unit) <= limit }
      })
}

// Whether it's by weight, has no number under 0 or over 100 wt%, and isn't `below` 0 or `above`
// 100 wt%.
spec fn Range.is_an_amount(self) -> Bool {
  whole = in_steps(100, "wt%")
  per_percent(@unit) is not none
    and (if @below is some(end) { end != 0 } else { true })
    and (if @above is some(end) { in_steps(end, @unit) != whole } else { true })
    and every end in [@min, @above, @max, @below] {
      if end is some(number) { 0 <= in_steps(number, @unit) <= whole }
    }
}

// Whether the disclosed range allows this value. A bounded amount allows none under 0 or over
// 100 wt%.
spec fn Range.allows(self, step: i128, claimed: Range, reach: Reach) -> Bool {
  is_bounded = reach is :bounded and @is_an_amount() and claimed.is_an_amount()
  @has(step) and (not is_bounded or 0 <= step <= in_steps(100, "wt%"))
}

pub spec fn lies_within(disclosed: Range, claimed: Range, reach: Reach) -> Bool {
  every step: i128 {
    if disclosed.allows(step, claimed, reach) { claimed.has(step) }
  }
}

pub spec fn shares_a_value(disclosed: Range, claimed: Range, reach: Reach) -> Bool {
  any step: i128 { disclosed.allows(step, claimed, reach) and claimed.has(step) }
}

// Whether it lies within the claim only if the range that was sent does. The one exception is a
// range that's outside the claim and is no amount, such as at most -1 ppb, which rounds to one.
pub spec fn Range.is_fair_to(self, sent: Range, claimed: Range, reach: Reach) -> Bool {
  (not lies_within(self, claimed, :endless) or lies_within(sent, claimed, :endless))
    and (not lies_within(self, claimed, reach)
      or lies_within(sent, claimed, reach)
      or (not sent.is_an_amount() and not shares_a_value(sent, claimed, reach)))
}

// Whether it has the same kinds of end as the range that was sent, and each is less than a
// millionth of its own unit from the exact value.
pub spec fn Range.is_close_to(self, sent: Range) -> Bool {
  is_close(@min, @unit, sent.min, sent.unit)
    and is_close(@above, @unit, sent.above, sent.unit)
    and is_close(@max, @unit, sent.max, sent.unit)
    and is_close(@below, @unit, sent.below, sent.unit)
}

spec fn is_close(shown: Number?, unit: Str, sent: Number?, sent_unit: Str) -> Bool {
  millionth = in_steps(0.000001, unit)
  match (shown, sent) {
    (some(rounded), some(exact)) =>
      -millionth < in_steps(rounded, unit) - in_steps(exact, sent_unit) < millionth
    (none, none) => true
    else => false
  }
}
