// Reads one line of a formula or of the orders, without looking at the others.
part syntax_rules

import ./amounts

pub type Kind = flour | add | use

// An item's percentage is well formed, but it may be out of range.
pub type Line = blank | header(name: Text) | item(kind: Kind, percent: Text, name: Text)

// An order's numbers are well formed too, and may be out of range.
pub type OrderLine =
  | blank
  | make(count: Text, grams: Text, name: Text)
  | loss(percent: Text, name: Text)
  | batches(count: Text, name: Text)

// These can't be seen, and could hide an item, overwrite a weight or make one name look like
// another.
table is_refused(char: Char) -> Bool {
  '\t'                                      => false
  '\u{0}'..='\u{1f}' or '\u{7f}'..='\u{9f}' => true  // control characters
  '\u{2028}' or '\u{2029}'                  => true  // line and paragraph separators
  '\u{200b}' or '\u{feff}'                  => true  // zero-width spaces
  else                                      => false
}

// Gives a plain space for each character that counts as one, and leaves any other as it is.
table as_plain(char: Char) -> Char {
  '\t' or '\u{a0}' or '\u{2000}'..='\u{200a}' or '\u{202f}' or '\u{205f}' or '\u{3000}' => ' '
  else => char
}

fn with_plain_spaces(line: Str) -> Text {
  claim result.bytes == plain_bytes(line.chars.remaining())

  var text = ""
  for char in line.chars {
    invariant text.bytes + plain_bytes(_rest.chars.remaining())
      == plain_bytes(line.chars.remaining())

    text.push_char(as_plain(char))
  }

  text
}

// True if a comment may really be the end of a name, as in `blend #1`.
fn may_end_name(comment: Str, content: Str) -> Bool {
  comment.get(0) is some('0'..='9') and content.bytes.any(byte => byte != ' ')
}

// Leaves one space between words, and none around them.
fn collapse_spaces(text: Str) -> Text {
  text.split(' ').filter(word => not word.is_empty()).join(" ")
}

// Gives the words before a line's comment. Returns none for what's refused in any kind of file.
fn content_unless_refused(line: Str) -> Text? {
  if line.chars.any(is_refused) { return none }

  plain = with_plain_spaces(line)
  (content, after_hash) = plain.cut('#')
  if after_hash is some(comment) and may_end_name(comment, content) { return none }
  collapse_spaces(content)
}

fn is_name(text: Str) -> Bool {
  not text.is_empty()
    and not text.has('[')
    and not text.has(']')
    and not text.starts_with(" ")
    and not text.ends_with(" ")
}

// True for `1/2 yeast` and `½ yeast`, but not for `50/50 blend`.
pub fn starts_with_fraction(name: Str) -> Bool {
  var chars = name.chars
  match chars.next() {
    some('\u{bc}'..='\u{be}' | '\u{2150}'..='\u{215e}') => true
    some('0'..='9') => chars.next() is some('/' | '\u{2044}') and chars.next() is some('0'..='9')
    else => false
  }
}

fn read_header(text: Str) -> Line? {
  name = try (try text.strip_prefix("[")).strip_suffix("]")
  if is_name(name) { :header(name) } else { none }
}

fn read_item(text: Str) -> Line? {
  (word, some(rest)) = text.cut(' ') else return none
  (percent, some(name)) = rest.cut(' ') else return none
  kind = try Kind.from_name(word)

  // The fraction was likely meant as part of the percentage. A `use` has to match a section's name.
  if kind != :use and starts_with_fraction(name) { return none }
  if amounts.is_percent(percent) and is_name(name) { :item(kind, percent, name) } else { none }
}

// Takes a line without its line end, and returns none if it's malformed.
pub fn read_line(line: Str) -> Line? {
  claim if result is not none { is_plain_text(line) and not cuts_off_number(line) }
  claim if result is some(:item(kind, _, name)) { kind == :use or not starts_with_fraction(name) }

  text = try content_unless_refused(line)
  if text.is_empty() { return :blank }
  read_header(text) else read_item(text)
}

fn read_make(text: Str) -> OrderLine? {
  (count, some(rest)) = (try text.strip_prefix("make ")).cut(' ') else return none
  (grams, some(name)) = rest.cut(' ') else return none
  if not (amounts.is_count(count) and amounts.is_weight(grams) and is_name(name)) { return none }
  :make(count, grams, name)
}

fn read_loss(text: Str) -> OrderLine? {
  (percent, some(name)) = (try text.strip_prefix("loss ")).cut(' ') else return none
  if amounts.is_percent(percent) and is_name(name) { :loss(percent, name) } else { none }
}

fn read_batches(text: Str) -> OrderLine? {
  (count, some(name)) = (try text.strip_prefix("batches ")).cut(' ') else return none
  if amounts.is_count(count) and is_name(name) { :batches(count, name) } else { none }
}

// Does for a line of the orders what `read_line` does for one of a formula.
pub fn read_order_line(line: Str) -> OrderLine? {
  claim if result is not none { is_plain_text(line) and not cuts_off_number(line) }

  text = try content_unless_refused(line)
  if text.is_empty() { return :blank }
  read_make(text) else read_loss(text) else read_batches(text)
}
