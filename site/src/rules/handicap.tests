test "every handicap reads back, with a point or a comma" {
  for units in 100..=5000 {
    for mark in [".", ","] {
      expect read_handicap("{units / 1000}{mark}{(units % 1000).zero_pad(3)}").units == units
    }
  }
}

expect [" 1 ", ".95", "1,", "+01.04300000000000000000000"].map(it => read_handicap(it).units)
  == [1000, 950, 1000, 1043]

test "each refusal has its own reason" {
  expect read_handicap(each("", "\u{a0}")) fails Refusal.blank
  expect read_handicap(
    each(",", "1.100,5", "1 100", "NaN", "inf", "1.04x")
  ) fails Refusal.not_a_number
  expect read_handicap(
    each("0", "-1", "0.0999", "5.0001", "99999999999999999999999", "1e999")
  ) fails Refusal.out_of_range
  expect read_handicap(
    each("0.1001", "4,9999", "1.00000000000000000000001")
  ) fails Refusal.too_many_places
}
