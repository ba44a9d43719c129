test "a number is told from text that only starts like one" {
  expect ["0", "-1", "+2.5", ".5", "1.", "1e-3", "0xFF", "1_000", "2j"].all(text => is_number(text))
  expect not is_number(each("", "-", ".", "...", "-xs", "'1'", "1,", "2*xs", "0xe-xs", "1.0.real"))
}
