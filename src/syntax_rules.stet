// The spec's rules for a line's characters, for claims to use. None of this is built.
part of syntax

spec fn plain_bytes(chars: [Char]) -> [u8] { chars.map(as_plain).flat_map(char => "{char}".bytes) }

// True if a line has no control character but tabs, no line or paragraph separator, no zero-width
// space and no byte order mark.
pub spec fn is_plain_text(line: Str) -> Bool {
  every char in line.chars.remaining() {
    code = Int(char)
    (code == 0x09 or 0x20 <= code <= 0x7e or code >= 0xa0)
      and code is not 0x200b | 0x2028 | 0x2029 | 0xfeff
  }
}

// True if a line could lose the end of a name such as `blend #1`: it has a `#` and then a digit,
// which are neither inside a comment nor the first thing on the line.
pub spec fn cuts_off_number(line: Str) -> Bool {
  bytes = plain_bytes(line.chars.remaining())
  any at in 0..bytes.size - 1 {
    bytes[at] == '#'
      and bytes[at + 1].is_digit()
      and (every i in 0..at { bytes[i] != '#' })
      and any i in 0..at { bytes[i] != ' ' }
  }
}

spec fn looks_like_space(char: Char) -> Bool {
  code = Int(char)
  code is 0x09 | 0x20 | 0xa0 | 0x2000..=0x200a | 0x202f | 0x205f | 0x3000
}

// True if two lines differ only in which space stands at each place.
spec fn looks_same(one: Str, other: Str) -> Bool {
  these = one.chars.remaining()
  those = other.chars.remaining()
  these.size == those.size and every i in 0..these.size {
    these[i] == those[i] or (looks_like_space(these[i]) and looks_like_space(those[i]))
  }
}

// The choice of space never changes a name, or anything else that a line says.
pub proof fn spaces_are_alike(one: Str, other: Str) {
  require looks_same(one, other)

  claim read_line(one) == read_line(other)
  claim read_order_line(one) == read_order_line(other)

  prove one.chars.remaining().map(as_plain) == other.chars.remaining().map(as_plain)
}
