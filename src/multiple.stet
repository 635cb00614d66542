// A common multiple of some divisors, which lets fractions be added up exactly.
import big { Integer }

// It keeps its quotients, since a large contest asks for the same few many times.
pub type Multiple { pub readonly number: Integer, quotients: Map<Int, Integer> }
  claim @number.value() > 0
  claim every divisor, quotient in @quotients { quotient.value() * divisor == @number.value() }

// Returns the least common multiple of those `divisors` that are positive.
pub fn Multiple.of(divisors: [Int]) -> Multiple {
  claim every divisor in divisors {
    if divisor > 0 { result.number.value() % divisor == 0 }
  }

  distinct = Set.of(divisors.filter(divisor => divisor > 0)).keys()
  var number = Integer.from_int(1)
  for at, divisor in distinct {
    invariant number.value() > 0
    invariant every i in 0..at { number.value() % distinct[i] == 0 }

    number = including(number, divisor)
  }

  var quotients = Map<Int, Integer>()
  for divisor in distinct { quotients[divisor] = divide(number, divisor).quotient }
  Multiple { number, quotients }
}

// `divisor` has to be one that the multiple was made from.
pub fn Multiple.divided_by(self, divisor: Int) -> read Integer {
  claim result.value() * divisor == @number.value()

  @quotients.get(divisor) else panic("that isn't one of its divisors")
}

// Returns the least common multiple of the two.
fn including(number: Integer, divisor: Int) -> Integer {
  require divisor > 0
  proved require number.value() > 0
  claim result.value() > 0 and result.value() % divisor == 0
  claim every other: Int {
    if other > 0 and number.value() % other == 0 { result.value() % other == 0 }
  }

  remainder = divide(number, divisor).remainder.to_int() else panic("it's below the divisor")
  number.mul_int(divisor / divisor.gcd(remainder))
}

fn divide(number: Integer, divisor: Int) -> big.Division {
  number.div_rem_floor(Integer.from_int(divisor)) else panic("a divisor is positive")
}
