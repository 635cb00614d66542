// Lemmas about fair rounding.
part of rounding

proof fn shortfalls_add_up(amount: Pot, weights: [Int], whole: Int, parts: [Pot], shorts: [Int]) {
  require parts.size == weights.size, shorts.size == weights.size
  require every i in 0..weights.size { shorts[i] == shortfall(amount, weights[i], whole, parts[i]) }
  claim shorts.sum() == amount.units * weights.sum() - parts.sum(part => part.units) * whole

  if weights.is_empty() { return }
  last = weights.size - 1
  shortfalls_add_up(amount, weights[..last], whole, parts[..last], shorts[..last])
}

// There's only one fair way to round.
pub proof fn one_rounding(amount: Pot, weights: [Int], whole: Int, a: [Pot], b: [Pot]) {
  require is_fair(amount, weights, whole, a), is_fair(amount, weights, whole, b)
  require a.sum(part => part.units) == b.sum(part => part.units)
  claim a == b

  prove every i in 0..a.size {
    every j in 0..a.size { not (a[i] > b[i] and a[j] < b[j]) }
  }
}

pub proof fn scaling_is_fair(amount: Pot, weights: [Int], whole: Int, parts: [Pot], factor: Int) {
  require is_fair(amount, weights, whole, parts), factor > 0
  claim is_fair(amount, weights.map(weight => factor * weight), factor * whole, parts)

  prove every i in 0..parts.size {
    shortfall(amount, factor * weights[i], factor * whole, parts[i])
      == factor * shortfall(amount, weights[i], whole, parts[i])
  }
}
