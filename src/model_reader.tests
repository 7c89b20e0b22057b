// A slow, plain version of the spec's format and failures. It calls none of the program's code, and
// reads a character at a time, so it doesn't share the program's faith in `lines` and `read`.
import ./model

// The line that the program has to print on standard error.
pub data Refusal { message: Text }

// A line that isn't blank. A header's kind is "header", and `section` is the number of the latest
// header's line, or 0 if there's none.
pub data Entry { number: Int, section: Int, kind: Text, percent: Int = 0, name: Text }

pub fn refusal(number: Int, word: Str) -> Refusal { Refusal { message: "line {number}: {word}" } }

// A physical line. Its words leave out its comment.
pub data Line { words: List<Text> = [], is_malformed: Bool = false }

// Takes a character that's neither part of a line end nor the leading byte order mark.
pub fn is_refused(char: Char) -> Bool {
  code = Int(char)
  is_control = code <= 0x1f or 0x7f <= code <= 0x9f
  (is_control and char != '\t') or [0x2028, 0x2029, 0x200b, 0xfeff].has(code)
}

pub const spaces: List<Char> = " \t\u{a0}\u{202f}\u{205f}\u{3000}".char_list()
  + "\u{2000}\u{2001}\u{2002}\u{2003}\u{2004}\u{2005}\u{2006}\u{2007}\u{2008}\u{2009}\u{200a}".char_list()

pub fn read_lines(text: Str) -> List<Line> {
  var lines: List<Line> = [Line {}], is_in_word = false, is_in_comment = false
  chars = text.char_list()
  for i, char in chars {
    if i == 0 and char == '\u{feff}' { continue }
    if char == '\r' and chars.get(i + 1) == '\n' { continue }
    if char == '\n' {
      lines.push(Line {})
      is_in_word = false
      is_in_comment = false
    } else if is_refused(char) {
      lines[lines.size - 1].is_malformed = true
    } else if is_in_comment or char == '#' {
      edit line = lines[lines.size - 1]
      if not is_in_comment and line.words.size > 0 and chars.get(i + 1) is some('0'..='9') {
        line.is_malformed = true
      }

      is_in_comment = true
    } else if spaces.has(char) {
      is_in_word = false
    } else {
      edit words = lines[lines.size - 1].words
      if not is_in_word { words.push("") }
      words[words.size - 1].push_char(char)
      is_in_word = true
    }
  }

  lines
}

// Reads a number in units of its last allowed decimal, or returns none if it's malformed. One
// that's far beyond the spec's limits is read as a smaller one that's beyond them too.
pub fn read_number(text: Str, max_decimals: Int) -> Int? {
  var value = 0, digits = 0, has_point = false
  for byte in text.bytes {
    if byte == '.' and digits > 0 and not has_point {
      has_point = true
      digits = 0
    } else if byte is '0'..='9' {
      value = min(value * 10 + Int(byte - '0'), 1_000_000_000)
      digits += 1
    } else {
      return none
    }
  }

  decimals = if has_point { digits } else { 0 }
  if digits == 0 or decimals > max_decimals { return none }
  value * Int(10).pow(max_decimals - decimals)
}

pub fn is_name(name: Str) -> Bool {
  chars = name.char_list()
  chars.size > 0
    and chars[0] != ' '
    and chars[chars.size - 1] != ' '
    and chars.all(char => char != '[' and char != ']')
}

fn has_at(name: Str, place: Int, choices: Str) -> Bool {
  name.char_list().get(place) is some(char) and choices.chars.has(char)
}

pub fn has_fraction_first(name: Str) -> Bool {
  digits = "0123456789"
  has_at(name, 0, "¼½¾⅐⅑⅒⅓⅔⅕⅖⅗⅘⅙⅚⅛⅜⅝⅞")
    or (has_at(name, 0, digits) and has_at(name, 1, "/\u{2044}") and has_at(name, 2, digits))
}

// Returns none if the line is malformed, or is an item before any section.
fn read_entry(words: [Text], number: Int, section: Int) -> Entry? {
  line = words.join(" ")
  if line.size >= 2 and line[0] == '[' and line[line.size - 1] == ']' {
    name = line[1..line.size - 1]
    return if is_name(name) {
      Entry { number, section: number, kind: "header", name }
    } else {
      none
    }
  }

  if section == 0 or words.size < 3 { return none }
  kind = words[0]
  name = words[2..].join(" ")
  if not (kind == "flour" or kind == "add" or kind == "use") or not is_name(name) { return none }
  if kind != "use" and has_fraction_first(name) { return none }
  Entry { number, section, kind, percent: try read_number(words[1], max_decimals: 3), name }
}

fn first_pass(text: Str) -> List<Entry> {
  var entries = List<Entry>()
  for i, line in read_lines(text) {
    number = i + 1
    if line.is_malformed { fail refusal(number, "syntax") }
    if line.words.is_empty() { continue }

    section = entries.last()?.section else 0
    entry = read_entry(line.words, number, section) else fail refusal(number, "syntax")
    is_header = entry.kind == "header"
    if not is_header and not (1 <= entry.percent <= 10_000_000) { fail refusal(number, "range") }

    namesakes = entries.filter(other => other.name == entry.name)
    if namesakes.any(
      other => other.kind == entry.kind and (is_header or other.section == section)
    ) {
      fail refusal(number, "duplicate")
    }

    if namesakes.any(other => "{other.kind} {entry.kind}" is "flour add" | "add flour") {
      fail refusal(number, "conflict")
    }

    entries.push(entry)
  }

  entries
}

pub fn items_of(entries: [Entry], header: Entry) -> List<Entry> {
  entries.filter(entry => entry.section == header.number and entry.kind != "header")
}

fn second_pass(entries: [Entry]) {
  for i, entry in entries {
    if entry.kind == "header" {
      items = items_of(entries, entry)
      if items.is_empty() { fail refusal(entry.number, "empty") }
      if i > 0 and not entries.any(other => other.kind == "use" and other.name == entry.name) {
        fail refusal(entry.number, "unused")
      }

      flour = items.filter(item => item.kind == "flour").sum(item => item.percent)
      if flour != 100_000 and (i == 0 or flour > 0) { fail refusal(entry.number, "flour-total") }
    } else if entry.kind == "use" {
      if not entries[i..].any(other => other.kind == "header" and other.name == entry.name) {
        fail refusal(entry.number, "unknown")
      }
    }
  }
}

// Takes an input that isn't too large.
pub fn read_entries(input: [u8]) -> List<Entry> {
  text = input.utf8() else fail Refusal { message: "error: encoding" }
  entries = first_pass(text)
  second_pass(entries)
  if entries.is_empty() { fail Refusal { message: "error: empty" } }
  entries
}

pub fn read(input: [u8]) -> List<model.Section> {
  entries = read_entries(input)
  entries.filter(entry => entry.kind == "header").map(header => model.Section {
    name: header.name,
    items: items_of(entries, header)
      .map(item => model.Item { kind: item.kind, percent: item.percent, name: item.name }),
  })
}
