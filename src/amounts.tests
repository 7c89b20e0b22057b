import ./model_reader

test "a dough weight has at most one decimal" {
  expect read_dough_weight("1720") == 1720
  expect read_dough_weight("500.5") == 500.5
  expect read_dough_weight("500.50") is none
}

test "a dough weight is from 0.1 to 1000000" {
  expect read_dough_weight("0.1") == 0.1
  expect read_dough_weight("1000000.0") == 1_000_000
  expect read_dough_weight(each("0", "0.0", "1000000.1", "99999999999999999999999")) is none
}

test "a percentage has at most three decimals" {
  expect is_percent(each("2", "2.5", "2.50", "2.500"))
  expect not is_percent("2.5000")
}

test "a percentage is from 0.001 to 10000" {
  expect read_percent("0.001") == 0.001
  expect read_percent("2.5") == 2.5
  expect read_percent("10000.000") == 10_000
  expect read_percent(each("0", "0.000", "10000.001", "18446744073709551617")) is none
}

test "a count is a whole number from 1 to 100000" {
  expect read_count("1") == 1
  expect read_count("100000") == 100_000
  expect read_count(each("0", "100001", "9223372036854775808", "18446744073709551617")) is none
  expect not is_count("1.0")
}

test "a count of batches is a whole number from 1 to 100" {
  expect read_batch_count("1") == 1
  expect read_batch_count("100") == 100
  expect read_batch_count(each("0", "101", "257", "18446744073709551617")) is none
}

test "a number is only ASCII digits, with digits on both sides of any point" {
  text = each("", ".", "1.", ".5", "+1", "-1", "1e2", "1.2.3", "1,5", "1_0", " 1", "1%", "٣")
  expect read_dough_weight(text) is none
  expect not is_percent(text)
  expect not is_count(text)
}

test "leading zeros don't count, however many there are" {
  text = "0".repeat(5000) + "12.5"
  expect read_dough_weight(text) == 12.5
  expect read_percent(text) == 12.5
  expect read_count("0".repeat(5000) + "12") == 12
  expect read_batch_count("0".repeat(5000) + "12") == 12
}

// Every text of up to `size` characters from `alphabet`.
fn texts_up_to(size: Int, alphabet: Str) -> List<Text> {
  if size == 0 { return [""] }
  [Text("")] + texts_up_to(size - 1, alphabet)
    .flat_map(text => alphabet.char_list().map(char => "{text}{char}"))
}

test "every short number is read as the model reads it" {
  for text in texts_up_to(9, "01.") + texts_up_to(4, "059.+-e_ ") {
    tenths = model_reader.read_number(text, max_decimals: 1) else 0
    expected_weight: Int? = if 1 <= tenths <= 10_000_000 { tenths } else { none }
    expect (text, read_dough_weight(text)?.units) == (text, expected_weight)

    thousandths = model_reader.read_number(text, max_decimals: 3)
    expect (text, is_percent(text)) == (text, thousandths is not none)
    if thousandths is some(units) {
      expected_percent: Int? = if 1 <= units <= 10_000_000 { units } else { none }
      expect (text, read_percent(text)?.units) == (text, expected_percent)
    }

    pieces = model_reader.read_number(text, max_decimals: 0)
    expect (text, is_count(text)) == (text, pieces is not none)
    expected_count = if pieces is some(count) and 1 <= count <= 100_000 { pieces } else { none }
    expect (text, read_count(text).map(count => Int(count))) == (text, expected_count)
  }
}
