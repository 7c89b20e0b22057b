// The numbers that a baker writes, and their limits.

// For each file.
pub const max_input_bytes = 1_048_576

pub type Grams = Decimal(1)
pub const max_dough_weight: Grams = 1_000_000
pub type DoughWeight = Grams where 0.1 <= it <= max_dough_weight

// A percentage as it's written in a file, for an item or a loss.
pub type WrittenPercent = Decimal(3)
pub type ItemPercent = WrittenPercent where 0.001 <= it <= 10_000

// How many pieces one line of the orders asks for.
pub type Count = Int where 1 <= it <= 100_000

// How many batches a mix is made in.
pub type BatchCount = Int where 1 <= it <= 100

fn is_digits(text: Str) -> Bool {
  not text.is_empty() and text.bytes.all(byte => byte.is_digit())
}

// Tests for digits, which may be followed by a point and up to `max_decimals` more. A Decimal's own
// `read` isn't enough, since it also takes signs, exponents and a bare point.
fn is_number(text: Str, max_decimals: Int) -> Bool {
  (whole, some(decimals)) = text.cut('.') else return is_digits(text)
  is_digits(whole) and is_digits(decimals) and decimals.size <= max_decimals
}

// Tests only how a weight is written, and not its range.
pub fn is_weight(text: Str) -> Bool { is_number(text, max_decimals: 1) }

// Returns none if the text is malformed or out of range.
pub fn read_dough_weight(text: Str) -> DoughWeight? {
  if not is_weight(text) { return none }
  DoughWeight.of(try Grams.read(text))
}

// Tests only how a percentage is written, and not its range.
pub fn is_percent(text: Str) -> Bool { is_number(text, max_decimals: 3) }

// Returns none if the percentage is out of range.
pub fn read_percent(text: Str) -> ItemPercent? {
  require is_percent(text)

  ItemPercent.of(try WrittenPercent.read(text))
}

// Tests only how a count is written, and not its range.
pub fn is_count(text: Str) -> Bool { is_digits(text) }

// Returns none if the text is malformed or out of range.
pub fn read_count(text: Str) -> Count? { Count.of(try text.parse_digits(10)) }

// Returns none if the text is malformed or out of range.
pub fn read_batch_count(text: Str) -> BatchCount? { BatchCount.of(try text.parse_digits(10)) }
