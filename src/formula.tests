import ./model
import ./model_reader

const dough = "[dough]\nflour 100 wheat\n"

// Says how a formula is refused, as in "3 syntax", or "ok" if it isn't.
fn verdict(input: [u8]) -> Text {
  _ = read(input) catch failure {
    if failure is :line(bad) { return "{bad.line_number} {bad.mistake.word}" }
    return failure.word()
  }

  "ok"
}

test "sections and items keep their order and their physical lines" {
  formula = read("\u{feff}[dough]\r\nflour 100 rye\n\n# soaked\nuse 2.5 seeds\n[seeds]\nadd 1 flax")
  expect formula.sections == [
    Section {
      line_number: 1,
      name: "dough",
      items: [
        Item { line_number: 2, kind: :flour, percent: 100, name: "rye" },
        Item { line_number: 5, kind: :use, percent: 2.5, name: "seeds" },
      ],
    },
    Section {
      line_number: 6,
      name: "seeds",
      items: [Item { line_number: 7, kind: :add, percent: 1, name: "flax" }],
    },
  ]
}

test "invalid UTF-8 comes before any line's mistake, even in a comment" {
  // A stray byte, an overlong form, a surrogate, a code past U+10FFFF and a character cut short.
  bad: List<u8> = each([0xff], [0xc0, 0x80], [0xed, 0xa0, 0x80], [0xf4, 0x90, 0x80, 0x80], [0xc3])
  expect verdict(concat([each("nonsense\n#", "\u{0}\n#"), bad])) == "encoding"
}

test "a file without sections is empty" {
  expect verdict(each("", "\u{feff}", "\n# nothing\r\n")) == "empty"
}

test "only a leading byte order mark is dropped" {
  expect verdict("\u{feff}\u{feff}{dough}") == "1 syntax"
  expect verdict("\n\u{feff}{dough}") == "2 syntax"
}

test "a CR alone is refused, and doesn't end a line" {
  expect verdict("[dough]\rflour 100 wheat") == "1 syntax"
  expect verdict("[dough]\nflour 100 wheat{each("\r", "\r\r\n", "\r \n")}") == "2 syntax"
  expect verdict("{dough}\r") == "3 syntax"
}

test "an item before any section is a syntax mistake, whatever its range" {
  expect verdict("\nflour {each("100", "0")} wheat\n{dough}") == "2 syntax"
}

test "a line's mistakes come in the order syntax, range, duplicate, conflict" {
  expect verdict("{dough}add 0 [salt]") == "3 syntax"
  expect verdict("{dough}flour 0 wheat") == "3 range"
  expect verdict("{dough}add 10001 wheat") == "3 range"
  expect verdict("{dough}flour 1 wheat\nnonsense") == "3 duplicate"
}

test "a section's name can't be repeated, nor a kind and name within one section" {
  expect verdict("{dough}[dough]") == "3 duplicate"
  expect verdict("{dough}add 1 sea salt\nadd 2 sea \t salt") == "4 duplicate"
  expect verdict("{dough}use 1 a\nuse 2 a") == "4 duplicate"
  expect verdict("{dough}use 1 a\n[a]\nflour 100 wheat") == "ok"
}

test "names are compared once their spaces are plain" {
  for space in model_reader.spaces {
    expect verdict("{dough}use 1 a{space}b\n[a {space}b]{space}\nadd 1 water") == "ok"
    expect verdict("{dough}[a b]\n[a{space}b]") == "4 duplicate"
    expect verdict("{dough}add 1 wheat{space}") == "3 conflict"
    expect verdict("{dough}[a{space}]") == "3 syntax"
    expect verdict("{dough}add 1 {space}") == "3 syntax"
  }
}

test "names are compared byte for byte" {
  expect verdict("{dough}add 1 Wheat\nadd 1 \u{e9}\nadd 1 e\u{301}") == "ok"
}

test "an ingredient can't be both a flour and an add" {
  expect verdict("{dough}add 1 wheat") == "3 conflict"
  expect verdict("{dough}add 1 malt\nuse 1 a\n[a]\nflour 100 malt") == "6 conflict"
}

test "a section may share its name with an ingredient" {
  expect verdict("{dough}use 1 wheat\nuse 1 a\n[wheat]\nadd 1 a\n[a]\nadd 1 dough") == "ok"
}

test "a header's mistakes come in the order empty, unused, flour-total" {
  expect verdict("[dough]") == "1 empty"
  expect verdict("{dough}[a]") == "3 empty"
  expect verdict("{dough}[a]\nflour 1 rye") == "3 unused"
  expect verdict("{dough}use 1 a\n[a]\nflour 1 rye") == "4 flour-total"
}

test "an ingredient with a section's name doesn't use that section" {
  expect verdict("{dough}add 1 a\n[a]\nadd 1 water") == "4 unused"
}

test "flours total exactly 100" {
  expect verdict("[dough]\nflour 80 wheat\nflour {each("19.999", "20.001")} rye") == "1 flour-total"
  expect verdict("[dough]\nflour 99.999 wheat\nflour 0.001 rye") == "ok"
  expect verdict("[dough]\nflour 10000 wheat\nflour 10000 rye") == "1 flour-total"
}

test "only a later section may have no flour" {
  expect verdict("[dough]\nuse 100 a\n[a]\nflour 100 rye") == "1 flour-total"
  expect verdict("{dough}use 1 a\n[a]\nadd 1 water") == "ok"
}

test "a use has to name a section further down" {
  expect verdict("{dough}use 1 {each("nothing", "wheat", "dough")}") == "3 unknown"
  expect verdict("{dough}use 1 a\n[a]\nuse 1 b\n[b]\nuse 1 a") == "7 unknown"
}

test "a section that only itself or a later one names isn't unused" {
  expect verdict("{dough}[a]\nuse 1 a") == "4 unknown"
  expect verdict("{dough}use 1 b\n[a]\nadd 1 water\n[b]\nuse 1 a") == "7 unknown"
}

test "the second pass goes line by line, after the whole of the first" {
  expect verdict("{dough}use 1 nothing\n[a]") == "3 unknown"
  expect verdict("[dough]\nuse 1 nothing") == "1 flour-total"
  expect verdict("[dough]\n[a]\nnonsense") == "3 syntax"
}

// Says what was read, in the model's tidy layout, or else how it was refused.
fn reading(input: [u8]) -> Text {
  formula = read(input) catch failure { return failure.message() }

  model.source(formula.sections.map(section => model.Section {
    name: section.name,
    items: section.items.map(item => model.Item {
      kind: item.kind.name,
      percent: item.percent.units,
      name: item.name,
    }),
  }))
}

fn expect_model_reading(input: [u8]) {
  expected = model.source(model_reader.read(input)) catch refusal { refusal.message }
  expect (input.utf8_lossy(), reading(input)) == (input.utf8_lossy(), expected)
}

test "every change of one byte is read as the model reads it" {
  sample = "\u{feff}[a]\r\nflour 100 é\nuse\t2.125 b c # c\n\n[b c]\nadd 1 a\nadd 10000 b".bytes
  for at in 0..=sample.size {
    before = sample[..at]
    after = sample[min(at + 1, sample.size)..]
    expect_model_reading(before)
    expect_model_reading(concat([before, after]))
    for byte in 0..=255 {
      expect_model_reading(concat([before, [u8(byte)], after]))
      expect_model_reading(concat([before, [u8(byte)], sample[at..]]))
    }
  }
}

test "an unseen character at any place is read as the model reads it" {
  // These ranges hold each character that the spec names, and those on either side of it.
  (first, last) =
    each((0, 0x21), (0x7e, 0xa1), (0x1fff, 0x2060), (0x2fff, 0x3001), (0xfefe, 0xff00))

  // The second sample's lines have mistakes, which may come before or after the character's.
  sample = each(
    "\u{feff}[a]\r\nflour 100 é # c\n\nuse 2 b c\n#\n[b c]\nadd 1 é é",
    "[a]\nflour 1 é\nadd 1 é\nadd 0 b\n",
  )
  for code in first..=last {
    char = Char.of(u32(code)) else panic("it's no surrogate")
    for at in 0..=sample.size {
      if sample.is_boundary(at) { expect_model_reading("{sample[..at]}{char}{sample[at..]}") }
    }
  }
}

// Tries `start` and each file that adds up to `more` of the lines to it, and notes their verdicts.
fn try_all_files(start: Str, lines: [Str], more: Int, edit seen: Set<Text>) {
  expect_model_reading(start)
  seen.add(verdict(start).trim_chars(ascii_set("0123456789 ")))
  if more == 0 { return }
  for line in lines { try_all_files("{start}{line}\n", lines, more - 1, edit seen) }
}

test "every short file has the model's first mistake, on the model's line" {
  lines: List<Str> = [
    "[a]", "[b]", "flour 100 a", "flour 50 b", "add 1 a", "add 0 a", "use 1 a", "use 1 b", "#",
  ]
  var seen = Set<Text>()
  try_all_files("", lines, 5, edit seen)

  // Those files have every kind of mistake between them.
  // It takes two files to differ.
  possible = Mistake.all.filter(mistake => mistake != :differs)
  expect seen == Set.of(possible.map(mistake => Text(mistake.word)) + [Text("ok")])
}
