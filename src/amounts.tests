test "a dough weight has at most one decimal" {
  expect read_dough_weight("1720") == 1720
  expect read_dough_weight("500.5") == 500.5
  expect read_dough_weight("500.50") is none
}

test "a dough weight is from 0.1 to 1000000" {
  expect read_dough_weight("0.1") == 0.1
  expect read_dough_weight("1000000.0") == 1_000_000
  expect read_dough_weight(each("0", "0.0", "1000000.1", "99999999999999999999999")) is none
}

test "a percentage has at most three decimals" {
  expect is_percent(each("2", "2.5", "2.50", "2.500"))
  expect not is_percent("2.5000")
}

test "a percentage is from 0.001 to 10000" {
  expect read_percent("0.001") == 0.001
  expect read_percent("2.5") == 2.5
  expect read_percent("10000.000") == 10_000
  expect read_percent(each("0", "0.000", "10000.001", "18446744073709551617")) is none
}

test "a number is only ASCII digits, with digits on both sides of any point" {
  text = each("", ".", "1.", ".5", "+1", "-1", "1e2", "1.2.3", "1,5", "1_0", " 1", "1%", "٣")
  expect read_dough_weight(text) is none
  expect not is_percent(text)
}

test "leading zeros don't count, however many there are" {
  text = "0".repeat(5000) + "12.5"
  expect read_dough_weight(text) == 12.5
  expect read_percent(text) == 12.5
}
