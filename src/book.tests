import ./failures { Mistake }
import ./model_day

// The files are named 1, 2 and so on.
pub fn book_of(texts: [Str]) -> Book {
  var files = List<FormulaFile>()
  for index, text in texts {
    files.push(FormulaFile { name: "{index + 1}", formula: formula.read(text) })
  }

  gather(files)
}

fn names_in(texts: [Str]) -> Text {
  book_of(texts).sections.map(section => section.name).join(" ")
}

fn clash(name: Str, line_number: Int, mistake: Mistake) -> BadFile {
  BadFile { name, failure: :line(BadLine { line_number, mistake }) }
}

fn expect_clash(texts: [Str], expected: BadFile) { expect book_of(texts) fails BadFile(expected) }

const levain = "[levain]\nflour 100 rye\nadd 100 water\n"
const country = "[country]\nflour 100 wheat\nuse 20 levain\n{levain}"
const rye = "[rye]\nflour 100 rye\nuse 80 levain\n{levain}"

test "a shared section comes once, at its last appearance" {
  expect names_in([country, rye]) == "country rye levain"
  expect names_in([levain, rye, country]) == "rye country levain"
  expect names_in([country, rye, country]) == "rye country levain"
}

test "how a shared section is written doesn't matter" {
  expect names_in([country, "\n[levain] # wet\nflour 0100.0 rye\n\nadd 100.000\twater"])
    == "country levain"
}

test "a section differs if its items, their order or their percentages do" {
  items = each(
    "flour 100 rye",
    "flour 100 rye\nadd 100 water\nadd 1 salt",
    "flour 100 rye\nadd 100.001 water",
    "flour 100 rye\nadd 100 milk",
    "add 100 water\nflour 100 rye",
    "flour 100 rye\nuse 100 water\n[water]\nadd 1 ice",
  )
  expect_clash([country, "# mine\n[levain]\n{items}"], clash("2", 2, :differs))
}

test "a flour in one file can't be an add in another" {
  expect_clash([country, levain, "[a]\nflour 100 oat\nadd 5 wheat"], clash("3", 3, :conflict))
  expect_clash([country, "[a]\nflour 100 water"], clash("2", 2, :conflict))
}

test "an add conflicts with a use in its own file, at whichever comes later" {
  expect_clash(
    ["[a]\nflour 100 oat\nuse 1 levain\nadd 1 levain\n{levain}"],
    clash("1", 4, :conflict),
  )
  expect_clash(["[a]\nflour 100 oat\nadd 1 levain\nuse 1 rye\n{rye}"], clash("1", 7, :conflict))
}

test "a section may add its own name, but that doesn't let another add it" {
  fed = "{levain}add 20 levain"
  loaf = "{country}add 20 levain"
  expect names_in([fed, loaf, fed]) == "country levain"
  expect_clash([fed, "[a]\nflour 100 oat\nadd 1 levain", loaf], clash("3", 3, :conflict))
}

test "an add of its own section's name still conflicts with a flour" {
  expect_clash([levain, "[rye]\nflour 100 oat\nadd 1 rye"], clash("2", 3, :conflict))
  expect_clash(["[rye]\nflour 100 oat\nadd 1 rye", levain], clash("2", 2, :conflict))
}

test "a flour may have any section's name, and an add that of one that isn't used" {
  expect names_in([country, "[a]\nflour 100 levain\nuse 1 wheat\n[wheat]\nadd 1 country"])
    == "country levain a wheat"
}

test "an add in one file can't be a use in another" {
  uses_water = "[a]\nflour 100 levain\nuse 1 water\n[water]\nadd 1 country"
  expect_clash([country, uses_water], clash("2", 3, :conflict))
  expect_clash([uses_water, country], clash("2", 6, :conflict))
}

test "the first clash is reported, file by file and then line by line" {
  conflict_first = "[a]\nflour 100 water\nuse 1 levain\n[levain]\nadd 1 salt"
  header_first = "[levain]\nflour 100 water"
  expect_clash([country, conflict_first, header_first], clash("2", 2, :conflict))
  expect_clash([country, header_first, conflict_first], clash("2", 1, :differs))
}

test "two files can't make a cycle" {
  backward = "[levain]\nflour 100 rye\nuse 1 country\n[country]\nflour 100 wheat"
  expect_clash([country, backward], clash("2", 1, :differs))
}

// Gives each valid formula that adds up to `more` lines to `start`.
fn short_formulas(start: Str, more: Int) -> List<Text> {
  var texts = List<Text>()
  {
    _ = formula.read(start)
    texts.push(start)
  } catch _ {}

  if more == 0 { return texts }
  lines = ["[a]", "[b]", "add 1 a", "add 1 b", "use 1 a", "use 1 b"]
  texts + lines.flat_map(line => short_formulas("{start}{line}\n", more - 1))
}

test "every pair of short files has the model's first clash, on the model's line" {
  texts = short_formulas("[a]\nflour 100 c\n", 5) + short_formulas("[c]\nflour 100 c\n", 5)
  for first in texts {
    for second in texts {
      expected = (model_day.read_files([("1", first), ("2", second)])
          .map(section => section.name)
          .join(" ")) catch refusal {
        refusal.message
      }

      found = names_in([first, second]) catch BadFile { name, failure: :line(bad) } {
        "{name}: line {bad.line_number}: {bad.mistake.word}"
      }

      expect (first, second, found) == (first, second, expected)
    }
  }
}
