// The spec's rules for an orders file, as plain searches for claims to use. None of this is built.
part of orders

// The section that a line names, or "" if it names none.
pub spec fn name_in(line: OrderLine?) -> Text {
  well_formed = line else return ""
  match well_formed {
    :blank => ""
    :make(_, _, name) | :loss(_, name) | :batches(_, name) => name
  }
}

// What a line orders, if it's a `make` whose numbers are in range.
pub spec fn make_in(line: OrderLine?) -> Make? {
  some(:make(digits, grams, name)) = line else return none
  count = try amounts.read_count(digits)
  Make { count, piece_weight: try amounts.read_dough_weight(grams), name }
}

// A line's percentage, if it's a `loss` for this name and is in range.
pub spec fn loss_in(line: OrderLine?, name: Text) -> ItemPercent? {
  some(:loss(digits, named)) = line else return none
  if named == name and amounts.is_percent(digits) { amounts.read_percent(digits) } else { none }
}

// A line's count, if it's a `batches` for this name and is in range.
pub spec fn batch_count_in(line: OrderLine?, name: Text) -> BatchCount? {
  some(:batches(digits, named)) = line else return none
  if named == name { amounts.read_batch_count(digits) } else { none }
}

pub spec fn makes_in(lines: [Str]) -> [Make] {
  last = lines.last() else return []
  above = makes_in(lines[..lines.size - 1])
  if make_in(syntax.read_order_line(last)) is some(make) { above + [make] } else { above }
}

pub spec fn first_loss(lines: [Str], name: Text) -> ItemPercent? {
  last = try lines.last()
  first_loss(lines[..lines.size - 1], name) else loss_in(syntax.read_order_line(last), name)
}

pub spec fn first_batch_count(lines: [Str], name: Text) -> BatchCount? {
  last = try lines.last()
  first_batch_count(lines[..lines.size - 1], name)
    else batch_count_in(syntax.read_order_line(last), name)
}

// What's wrong with a line, given whether its name is a section's, and which lines it already has.
pub spec fn mistake_in_order(
  line: OrderLine?,
  is_known: Bool,
  has_loss: Bool,
  has_batches: Bool,
) -> Mistake? {
  well_formed = line else return :syntax
  if well_formed is :blank { return none }

  name = name_in(line)
  if make_in(line) is none and loss_in(line, name) is none and batch_count_in(line, name) is none {
    return :range
  }

  if not is_known { return :unknown }
  if well_formed is :loss(_, _) and has_loss { return :duplicate }
  if well_formed is :batches(_, _) and has_batches { :duplicate } else { none }
}

// Lines count from 1.
pub spec fn mistake_at(lines: [Str], line_number: Int, sections: [Section]) -> Mistake? {
  line = syntax.read_order_line(try lines.get(line_number - 1))
  mistake_in_order(
    line,
    is_known: has_section(sections, name_in(line)),
    has_loss: first_loss(lines[..line_number - 1], name_in(line)) is not none,
    has_batches: first_batch_count(lines[..line_number - 1], name_in(line)) is not none,
  )
}

// True if nothing is wrong in the first `count` lines.
pub spec fn is_clean(lines: [Str], count: Int, sections: [Section]) -> Bool {
  every line_number in 1..=count { mistake_at(lines, line_number, sections) is none }
}
