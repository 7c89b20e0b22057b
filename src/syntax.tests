import ./model_reader

test "a line of spaces, tabs and a comment is blank" {
  expect read_line(each("", " \t ", "# [dough]", "\t# one # two")) == :blank
}

test "a header holds a name" {
  expect read_line("[dough]") == :header("dough")
  expect read_line(" [rye \t sour]\t# overnight") == :header("rye sour")
}

test "an item has a kind, a percentage and a name" {
  expect read_line("flour 100 wheat") == :item(:flour, "100", "wheat")
  expect read_line("\tadd  2.5\tsea   salt #fine") == :item(:add, "2.5", "sea salt")
  expect read_line("use 20 pâte fermentée#old") == :item(:use, "20", "pâte fermentée")
}

test "malformed headers" {
  line =
    each("[", "]", "[]", "[ ]", "[ a]", "[a\t]", "[a", "a]", "[[a]]", "[a][b]", "[a] b", "[a#]")
  expect read_line(line) is none
}

test "malformed items" {
  line = each(
    "flour",
    "flour 100",
    "flour 100 # wheat",
    "flour wheat",
    "flour 100% wheat",
    "flour 1.0000 wheat",
    "Flour 100 wheat",
    "water 70 tap",
    "use 20 [levain]",
    "add 1 a]b",
  )
  expect read_line(line) is none
}

test "a refused character makes any line malformed" {
  refused = each("\u{0}", "\r", "\u{b}", "\u{c}", "\u{7f}", "\u{85}", "\u{2029}", "\u{feff}")
  line = each("_", "#_", "[a_b]", "[a] # _", "add_2 salt", "add 2 _salt_")
  expect read_line(line.replace("_", refused)) is none
}

test "only the spec's spaces separate words" {
  other = each("\u{ad}", "\u{1680}", "\u{180e}", "\u{200c}", "\u{2060}")
  expect read_line(other) is none
  expect read_line("add{other}2 salt") is none
  expect read_line("add 2 {other}salt{other}") == :item(:add, "2", "{other}salt{other}")
}

test "every character is refused, is a space or stays as it is" {
  for code in 0..=0x10ffff {
    char = Char.of(u32(code)) else continue
    expected: Line? = if model_reader.is_refused(char) or char is '[' | ']' {
      none
    } else if char == '#' {
      :item(:add, "1", "a")
    } else if model_reader.spaces.has(char) {
      :item(:add, "1", "a b")
    } else {
      :item(:add, "1", "a{char}b{char}")
    }

    expect (code, read_line("add 1 a{char}b{char}")) == (code, expected)
  }
}

test "every character, at each place in a fraction, is refused just where the model says" {
  (before, after) = each(("", ""), ("", "/2"), ("1", "2"), ("1/", ""), ("1\u{2044}", ""))
  for code in 0..=0x10ffff {
    char = Char.of(u32(code)) else continue
    if model_reader.is_refused(char) or char is '[' | ']' | '#' { continue }

    name = "{before}{char}{after} a"
    expect (name, read_line("add 1 {name}") is none)
      == (name, model_reader.has_fraction_first(name))
  }
}

test "a section's name may begin with a fraction, but an ingredient's may not" {
  name = each("1/2", "0/0 a", "9\u{2044}16a", "¼", "⅞a")
  expect read_line("{each("flour", "add")} 1 {name}") is none
  expect read_line("use 1 {name}") == :item(:use, "1", name)
  expect read_line("[{name}]") == :header(name)
  expect read_order_line("make 1 1 {name}") == :make("1", "1", name)
  expect read_order_line("loss 1 {name}") == :loss("1", name)
  expect read_order_line("batches 1 {name}") == :batches("1", name)
}

test "an ingredient's name may begin with another number, or have a fraction later" {
  name = each("00 flour", "50/50 blend", "000 water", "1", "1/", "1 / 2", "1 1/2", "1½", "cream ½")
  expect read_line("add 1 {name}") == :item(:add, "1", name)
}

test "README.md's limits: other ways to write a fraction or a number aren't caught" {
  expect read_line("add 1 11/16 yeast") == :item(:add, "1", "11/16 yeast")
  expect read_line("add 1 1 / 2 yeast") == :item(:add, "1", "1 / 2 yeast")
  expect read_line("flour 100 blend # 1") == :item(:flour, "100", "blend")
}

// Tries `start`, and each line that adds up to `more` characters to it.
fn try_all_comments(start: Str, more: Int) {
  is_accepted = read_line(start) is not none or read_order_line(start) is not none
  expect (start, is_accepted) == (start, not model_reader.read_lines(start)[0].is_malformed)
  if more == 0 { return }
  for char in "# \u{a0}/09:a\u{661}\u{ff11}".chars { try_all_comments("{start}{char}", more - 1) }
}

test "every short comment, on any kind of line, is refused just where the model says" {
  content =
    each("", "[a]", "flour 1 a", "add 1 é", "use 1 a", "make 1 1 a", "loss 1 a", "batches 1 a")
  try_all_comments("{content}#", 3)
  for space in model_reader.spaces { try_all_comments("{space}{content}{space}#", 3) }
}

test "a line of the orders is a make, a loss, a count of batches or blank" {
  expect read_order_line("make 10 900 country") == :make("10", "900", "country")
  expect read_order_line(" make\t03  33.4 rye\u{a0} loaf#rolls") == :make("03", "33.4", "rye loaf")
  expect read_order_line("loss\u{3000}2.125 7 grain # bowl") == :loss("2.125", "7 grain")
  expect read_order_line("batches\t003\u{a0}7  grain # small") == :batches("003", "7 grain")
  expect read_order_line(each("", " \t", "# make 1 1 a")) == :blank
}

test "malformed orders" {
  line = each(
    "make",
    "make 10 900",
    "make 900 country",
    "make ten 900 country",
    "make 1.0 900 country",
    "make +1 900 country",
    "make 10 900.00 country",
    "make 10 900g country",
    "make 10 900 [country]",
    "Make 10 900 country",
    "make10 900 country",
    "loss 2",
    "loss 2% country",
    "loss 2.0000 country",
    "loss 2 a]b",
    "batches",
    "batches 2",
    "batches country",
    "batches 2.0 country",
    "batches +2 country",
    "batches 2 [country]",
    "batches2 country",
    "batch 2 country",
    "[country]",
    "use 2 country",
  )
  expect read_order_line(line) is none
}

test "a refused character makes any order malformed" {
  refused = each("\u{0}", "\r", "\u{7f}", "\u{85}", "\u{2028}", "\u{200b}", "\u{feff}")
  line = each("_", "#_", "make 1 1 a_b", "make 1 1 a # _", "loss_2 a", "loss 2 a_", "batches 2 a_")
  expect read_order_line(line.replace("_", refused)) is none
}
