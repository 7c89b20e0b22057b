// Reads one line of a formula, without looking at the others.
import ./amounts

pub type Kind = flour | add | use

// An item's percentage is well formed, but it may be out of range.
pub type Line = blank | header(name: Text) | item(kind: Kind, percent: Text, name: Text)

const spaces = ascii_set(" \t")

// Drops the comment, and leaves one space between words and none around them. This doesn't use
// `words` or `trim`, which would also take a CR or a form feed for a space.
fn normalize(line: Str) -> Text {
  (content, _) = line.cut('#')
  content.split_in(spaces).filter(word => not word.is_empty()).join(" ")
}

fn is_name(text: Str) -> Bool {
  not text.is_empty()
    and not text.has('[')
    and not text.has(']')
    and not text.starts_with(" ")
    and not text.ends_with(" ")
}

fn read_header(text: Str) -> Line? {
  name = try (try text.strip_prefix("[")).strip_suffix("]")
  if is_name(name) { :header(name) } else { none }
}

fn read_item(text: Str) -> Line? {
  (word, some(rest)) = text.cut(' ') else return none
  (percent, some(name)) = rest.cut(' ') else return none
  kind = try Kind.from_name(word)
  if amounts.is_percent(percent) and is_name(name) { :item(kind, percent, name) } else { none }
}

// Takes a line without its line end, and returns none if it's malformed.
pub fn read_line(line: Str) -> Line? {
  text = normalize(line)
  if text.is_empty() { return :blank }
  read_header(text) else read_item(text)
}
