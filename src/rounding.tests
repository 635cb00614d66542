fn parts(amount: Pot, weights: [Int]) -> List<Pot> {
  split(amount, weights.map(weight => Integer.from_int(weight)))
}

test "a spare cent goes to the part that lost the most, or to the earlier in a tie" {
  expect parts(1, [1, 2]) == [0.33, 0.67]
  expect parts(1, [0, 1, 1, 1]) == [0, 0.34, 0.33, 0.33]
  expect parts(0.02, [1, 1, 1]) == [0.01, 0.01, 0]
}

test "weights that differ only in their last bit aren't a tie" {
  huge = Integer.from_int(1).shl(300)
  expect split(0.01, [huge, huge.add_int(1)]) == [0, 0.01]
}

test "it agrees with std on weights that fit an Int" (amount: Pot, weights: [u32]) {
  plain = weights.map(weight => Int(weight)) + [1]
  expect amount.split_by_weights(plain) == parts(amount, plain)
}
