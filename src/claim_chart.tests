test "a chart takes 1 to 64 different numbers that the report has" {
  expect parse_numbers("2,0", 3) == some([2, 0]) and parse_numbers("0", 0) is none
  for wrong in [
    "",
    "3",
    "0,0",
    "1,01",
    "-0",
    "+1",
    "0,",
    ",0",
    "0, 1",
    "1.0",
    "9".repeat(19),
    "9".repeat(20),
  ] {
    expect parse_numbers(wrong, 3) is none
  }

  numbers = List.filled_by(65, at => "{at}")
  expect parse_numbers(numbers[1..].join(","), 65)?.size == 64
  expect parse_numbers(numbers.join(","), 65) is none
}
