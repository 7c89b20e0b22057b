// Formulas as people really write them: in any layout, and with slips.
import ./model_reader { spaces }

type Gap = space | tab | mixed | pasted(u8) | pasted_run(u8, u8)
type Zeros = three_decimals | fewest | leading
type Comment = plain | header | item | numbers

fn any_space(choice: u8) -> Char { spaces[Int(choice) % spaces.size] }

fn Gap.text(self) -> Text {
  match self {
    :space => " "
    :tab => "\t"
    :mixed => " \t  "
    :pasted(choice) => "{any_space(choice)}"
    :pasted_run(first, last) => "{any_space(first)} {any_space(last)}"
  }
}

table Comment.text(self) -> Str {
  :plain   => "#"
  :header  => "#[s1] # twice"
  :item    => "# flour 100 pâte"
  :numbers => "# 2 trays, rack #3"
}

// How one line is written. None of it changes what the line means.
pub data Layout {
  is_after_blank: Bool,
  indent: Gap?,
  gap: Gap,
  zeros: Zeros,
  trailing: Gap?,
  comment: Comment?,
  has_cr: Bool,
}

// The lines take the layouts in turn.
pub data Style { has_mark: Bool, has_last_line_end: Bool, layouts: List<Layout> }

// Lines that `model.build` might have made, which are only wrong in some places, and then some that
// are wrong anywhere.
const strays: List<Text> = [
  "[s0]",
  "[s1]",
  "[s2]",
  "[s9]",
  "use 1 s0",
  "use 1 s1",
  "use 1 s2",
  "use 1 s9",
  "use 1 water",
  "flour 100 spelt",
  "flour 0.001 wheat",
  "flour 100 water",
  "add 1 wheat",
  "add 1 s1",
  "add 10000 sea salt",
  "add 1 50/50 blend",
  "use 1 1/2 sheet",
  "[1/2 sheet]",
  "#1 oven",
  "add 0 water #2",
  "[s1]#1",
  "add 1 1/2 yeast",
  "flour 0 ⅞ wheat",
  "add 0 water",
  "flour 10000.001 wheat",
  "use 0.000 s9",
  "add 0 [water]",
  "add 1.0000 oil",
  "add 1",
  "[s1",
  "[ s3]",
  "[]",
  "salt 2 fine",
  "\u{feff}[s3]",
  "# flour 100 pâte\r\r",
  "add 1 oil\u{2029}add 1 milk",
  "add 0 water\u{200b}",
  "[s0] # \u{85}",
]

// Positions and choices wrap around.
pub type Slip = remove(u8) | repeat(from: u8, to: u8) | swap(u8, u8) | insert(stray: u8, to: u8)

pub fn with_slips(source: Str, slips: [Slip]) -> Text {
  var lines = source.lines().map(line => Text(line))
  for slip in slips {
    size = lines.size
    if size == 0 { break }
    match slip {
      :remove(at) => lines.remove(Int(at) % size)
      :repeat(from, to) => lines.insert(Int(to) % (size + 1), lines[Int(from) % size])
      :swap(a, b) => lines.swap(Int(a) % size, Int(b) % size)
      :insert(stray, to) => lines.insert(Int(to) % (size + 1), strays[Int(stray) % strays.size])
    }
  }

  lines.join("\n")
}

// Changes one byte, or cuts the text short there if there's no new byte. The position wraps around.
pub fn damaged(text: Str, position: u8, new_byte: u8?) -> List<u8> {
  var bytes = copy text.bytes
  index = Int(position) % bytes.size
  if new_byte is some(byte) { bytes[index] = byte } else { bytes.truncate(index) }
  bytes
}

// Rewrites a percentage that has three decimals.
fn respell(word: Str, zeros: Zeros) -> Text {
  if word.size < 5 or word[word.size - 4] != '.' { return word }
  match zeros {
    :three_decimals => word
    :fewest => word.trim_suffix("0").trim_suffix("0").trim_suffix(".0")
    :leading => "00{word}"
  }
}

fn lay_out(line: Str, layout: Layout) -> Text {
  var text = ""
  line_end = if layout.has_cr { "\r\n" } else { "\n" }
  if layout.is_after_blank { text.add(line_end) }
  if layout.indent is some(gap) { text.add(gap.text()) }
  text.add(line.split(' ').map(word => respell(word, layout.zeros)).join(layout.gap.text()))
  if layout.trailing is some(gap) { text.add(gap.text()) }
  if layout.comment is some(comment) { text.add(comment.text()) }
  text + line_end
}

pub fn in_style(source: Str, style: Style) -> Text {
  var text = if style.has_mark { Text("\u{feff}") } else { Text("") }
  layouts = style.layouts
  for i, line in source.lines() {
    text.add(if layouts.is_empty() { "{line}\n" } else { lay_out(line, layouts[i % layouts.size]) })
  }

  if style.has_last_line_end { text } else { text.trim_suffix("\n").trim_suffix("\r") }
}
