// Reads an orders file, and reports the first mistake in it.
part order_rules

import ./amounts { BatchCount, Count, DoughWeight, ItemPercent, max_input_bytes }
import ./book { Book }
import ./failures { BadLine, Failure, Mistake }
import ./formula { Section, has_section }
import ./syntax { OrderLine }

pub data Make { count: Count, piece_weight: DoughWeight, name: Text }

// The makes are in file order, and the others go by their section's name.
pub type Orders {
  pub readonly makes: List<Make> = [],
  pub readonly losses: Map<Text, ItemPercent> = Map(),
  pub readonly batch_counts: Map<Text, BatchCount> = Map(),
}
  // They came from one file, which keeps a day's sums from overflowing.
  claim @makes.size + @losses.size <= max_input_bytes

fn Orders.add_line(edit self, text: Str, section_names: Set<Text>) {
  spec said = syntax.read_order_line(text)
  spec mistake = mistake_in_order(
    said,
    is_known: section_names.has(name_in(said)),
    has_loss: (old @losses).has(name_in(said)),
    has_batches: (old @batch_counts).has(name_in(said)),
  )
  proved require @makes.size + @losses.size < max_input_bytes
  claim if fails found { mistake == found } else { mistake is none }
  claim @makes.size + @losses.size <= (old @makes).size + (old @losses).size + 1
  claim if succeeds { @makes == old @makes + makes_in([text]) }
  claim if succeeds {
    every name: Text {
      @losses.get(name) == ((old @losses).get(name) else loss_in(said, name))
    }
  }

  claim if succeeds {
    every name: Text {
      @batch_counts.get(name) == ((old @batch_counts).get(name) else batch_count_in(said, name))
    }
  }

  line = syntax.read_order_line(text) else fail Mistake.syntax
  match line {
    :blank => {}
    :make(digits, grams, name) => {
      count = amounts.read_count(digits) else fail Mistake.range
      piece_weight = amounts.read_dough_weight(grams) else fail Mistake.range
      if not section_names.has(name) { fail Mistake.unknown }
      @makes.push(Make { count, piece_weight, name })
    }
    :loss(digits, name) => {
      percent = amounts.read_percent(digits) else fail Mistake.range
      if not section_names.has(name) { fail Mistake.unknown }
      if @losses.has(name) { fail Mistake.duplicate }
      @losses[name] = percent
    }
    :batches(digits, name) => {
      count = amounts.read_batch_count(digits) else fail Mistake.range
      if not section_names.has(name) { fail Mistake.unknown }
      if @batch_counts.has(name) { fail Mistake.duplicate }
      @batch_counts[name] = count
    }
  }
}

pub fn read(input: [u8], book: Book) -> Orders {
  proved require input.size <= max_input_bytes
  claim never panics

  // The first failure in the spec's order is the one that's reported. If there's none, the orders
  // are accepted, and hold just what their lines say.
  claim if input.utf8() is some(text) {
    lines = text.lines()
    if not is_clean(lines, lines.size, book.sections) {
      fails Failure.line(bad)
        and mistake_at(lines, bad.line_number, book.sections) == bad.mistake
        and is_clean(lines, bad.line_number - 1, book.sections)
    } else if makes_in(lines).size == 0 {
      fails Failure.empty
    } else {
      succeeds
        and result.makes == makes_in(lines)
        and (every name: Text { result.losses.get(name) == first_loss(lines, name) })
        and every name: Text {
          result.batch_counts.get(name) == first_batch_count(lines, name)
        }
    }
  } else {
    fails Failure.encoding
  }

  // No order is accepted that the book can't fill.
  claim if succeeds {
    every make in result.makes { has_section(book.sections, make.name) }
  }

  // No orders are accepted with a refused character anywhere in them, even in a comment.
  claim if succeeds {
    input.utf8() is some(text) and every line in text.lines() { syntax.is_plain_text(line) }
  }

  // Nor are any accepted that would lose a name's number to a comment.
  claim if succeeds {
    input.utf8() is some(text) and every line in text.lines() { not syntax.cuts_off_number(line) }
  }

  text = input.utf8() else fail Failure.encoding
  section_names = Set.of(book.sections.map(section => section.name))
  var orders = Orders {}
  prove every name: Text { section_names.has(name) == has_section(book.sections, name) }
  lines = text.lines()
  for index, line in lines {
    invariant is_clean(lines, index, book.sections) and orders.makes == makes_in(lines[..index])
    invariant every name: Text { orders.losses.get(name) == first_loss(lines[..index], name) }
    invariant every name: Text {
      orders.batch_counts.get(name) == first_batch_count(lines[..index], name)
    }

    invariant orders.makes.size + orders.losses.size <= index

    orders.add_line(line, section_names) catch mistake {
      fail Failure.line(BadLine { line_number: index + 1, mistake })
    }
  }

  if orders.makes.is_empty() { fail Failure.empty }
  orders
}
