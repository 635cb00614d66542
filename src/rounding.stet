// Splits an amount into whole cents, in proportion to weights of any size.
part proofs/rounding

import big { Integer }
import ./terms { Pot }

// How far `part` is below `weight / whole` of the amount, on a scale where `whole` is a cent. It's
// negative if the part was rounded up.
spec fn shortfall(amount: Pot, weight: Int, whole: Int, part: Pot) -> Int {
  amount.units * weight - part.units * whole
}

pub spec fn is_within_a_cent(amount: Pot, weight: Int, whole: Int, part: Pot) -> Bool {
  -whole < shortfall(amount, weight, whole, part) < whole
}

// Whether each part is less than a cent from its exact share, and the right ones are rounded up.
pub spec fn is_fair(amount: Pot, weights: [Int], whole: Int, parts: [Pot]) -> Bool {
  parts.size == weights.size and every i in 0..parts.size {
    short = shortfall(amount, weights[i], whole, parts[i])
    is_within_a_cent(amount, weights[i], whole, parts[i]) and every j in 0..parts.size {
      keeps_turns(short, shortfall(amount, weights[j], whole, parts[j]), whole, i < j)
    }
  }
}

// If a part is rounded up and another isn't, it would have lost more, or the same and it's earlier.
spec fn keeps_turns(short: Int, other: Int, cent: Int, is_earlier: Bool) -> Bool {
  if short < 0 <= other {
    short + cent > other or (short + cent == other and is_earlier)
  } else {
    true
  }
}

pub spec fn values(numbers: [Integer]) -> [Int] { numbers.map(it => it.value()) }

pub fn total(numbers: [Integer]) -> Integer {
  claim result.value() == values(numbers).sum()

  var sum = Integer.from_int(0)
  for number in numbers { sum = sum.add(number) }
  sum
}

// This is the largest remainder method.
pub fn split(amount: Pot, weights: [Integer]) -> List<Pot> {
  require weights.all(weight => weight.sign() >= 0), weights.any(weight => weight.sign() > 0)
  claim result.sum(part => part.units) == amount.units
  claim is_fair(amount, values(weights), values(weights).sum(), result)

  whole = total(weights)
  exact = weights.map(weight => {
    weight.mul_int(amount.units).div_rem_floor(whole) else panic("the whole isn't 0")
  })

  var parts = exact.map(it => Pot.units(it.quotient.to_int() else panic("it's within the amount")))
  var shortfalls = exact.map(it => it.remainder)
  spare = amount.units - parts.sum(part => part.units)
  spec cent = whole.value()
  proof shortfalls_add_up(amount, values(weights), cent, parts, values(shortfalls))
  prove values(shortfalls).sum() == spare * cent
  prove values(shortfalls).sum() >= 0
  prove spare >= 0
  for given in 0..spare {
    invariant parts.size == weights.size and shortfalls.size == weights.size
    invariant values(shortfalls).sum() == (spare - given) * cent
    invariant every i in 0..weights.size {
      shortfalls[i].value() == shortfall(amount, weights[i].value(), cent, parts[i])
        and -cent < shortfalls[i].value() < cent
    }

    invariant every i in 0..weights.size {
      every j in 0..weights.size {
        keeps_turns(shortfalls[i].value(), shortfalls[j].value(), cent, i < j)
      }
    }

    prove values(shortfalls).sum() > 0
    at = first_largest(shortfalls)
    prove shortfalls[at].value() > 0
    parts[at] += 0.01
    shortfalls[at] = shortfalls[at].sub(whole)
  }

  parts
}

fn first_largest(numbers: [Integer]) -> Size {
  require not numbers.is_empty()
  claim result < numbers.size
  claim every i in 0..numbers.size { numbers[i].value() <= numbers[result].value() }
  claim every i in 0..result { numbers[i].value() < numbers[result].value() }

  var best: Size = 0
  for at, number in numbers {
    if number.compare(numbers[best]) > 0 { best = at }
  }

  best
}
