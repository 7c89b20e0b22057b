// A slow, plain version of the spec's "The day's bake". It calls none of the program's code, and
// works each weight out from the mixes that use it, so it doesn't rely on the sections' order.
import ./model { Section, one_decimal }
import ./model_reader { Entry, Refusal, refusal }

// A loss has no count, and batches have no amount. The amount is a piece's tenths of a gram, or a
// loss's thousandths.
data Order { word: Text, count: Int = 0, amount: Int = 0, name: Text }

fn in_file(name: Str, refused: Refusal) -> Refusal {
  Refusal { message: "{name}: {refused.message}" }
}

fn recipe(entries: [Entry], header: Entry) -> List<(Text, Int, Text)> {
  model_reader.items_of(entries, header).map(item => (item.kind, item.percent, item.name))
}

// An entry's kind, except that an add inside the section of its own name is set apart.
fn role(entries: [Entry], entry: Entry) -> Text {
  is_own = entries.any(header => header.number == entry.section and header.name == entry.name)
  if entry.kind == "add" and is_own { "own" } else { entry.kind }
}

fn compare(entries: [Entry], earlier_files: [List<Entry>]) {
  for i, entry in entries {
    for earlier in earlier_files + [copy entries[..i]] {
      for other in earlier.filter(other => other.name == entry.name) {
        roles = "{role(earlier, other)} {role(entries, entry)}"
        if roles is "use add" | "add use" { fail refusal(entry.number, "conflict") }
      }
    }

    for earlier in earlier_files {
      for other in earlier.filter(other => other.name == entry.name) {
        kinds = "{other.kind} {entry.kind}"
        if kinds is "flour add" | "add flour" { fail refusal(entry.number, "conflict") }
        if kinds == "header header" and recipe(earlier, other) != recipe(entries, entry) {
          fail refusal(entry.number, "differs")
        }
      }
    }
  }
}

// Lists the sections of all the files, each at its last appearance.
pub fn read_files(files: [(Text, Text)]) -> List<Section> {
  entries = files.map(((name, text)) => {
    model_reader.read_entries(text) catch refused { fail in_file(name, refused) }
  })

  var sections = List<Section>()
  for i, (name, text) in files {
    compare(entries[i], entries[..i]) catch refused { fail in_file(name, refused) }
    for section in model_reader.read(text) {
      sections.retain(other => other.name != section.name)
      sections.push(section)
    }
  }

  sections
}

// Returns none if the line is malformed.
fn read_order(words: [Text]) -> Order? {
  if words.size >= 4 and words[0] == "make" {
    count = try model_reader.read_number(words[1], max_decimals: 0)
    amount = try model_reader.read_number(words[2], max_decimals: 1)
    return Order { word: "make", count, amount, name: words[3..].join(" ") }
  }

  if words.size >= 3 and words[0] == "batches" {
    count = try model_reader.read_number(words[1], max_decimals: 0)
    return Order { word: "batches", count, name: words[2..].join(" ") }
  }

  if words.size < 3 or words[0] != "loss" { return none }
  amount = try model_reader.read_number(words[1], max_decimals: 3)
  Order { word: "loss", amount, name: words[2..].join(" ") }
}

fn read_orders(input: [u8], sections: [Section]) -> List<Order> {
  text = input.utf8() else fail Refusal { message: "error: encoding" }
  var orders = List<Order>()
  for i, line in model_reader.read_lines(text) {
    number = i + 1
    if line.is_malformed { fail refusal(number, "syntax") }
    if line.words.is_empty() { continue }

    order = read_order(line.words) else fail refusal(number, "syntax")
    if not model_reader.is_name(order.name) { fail refusal(number, "syntax") }
    if order.word == "make" and not (1 <= order.count <= 100_000) { fail refusal(number, "range") }
    if order.word == "batches" and not (1 <= order.count <= 100) { fail refusal(number, "range") }
    if order.word != "batches" and not (1 <= order.amount <= 10_000_000) {
      fail refusal(number, "range")
    }

    if not sections.any(section => section.name == order.name) { fail refusal(number, "unknown") }
    if order.word != "make" and not lines_for(orders, order.word, order.name).is_empty() {
      fail refusal(number, "duplicate")
    }

    orders.push(order)
  }

  if not orders.any(order => order.word == "make") { fail Refusal { message: "error: empty" } }
  orders
}

fn lines_for(orders: [Order], word: Str, name: Str) -> List<Order> {
  orders.filter(order => order.word == word and order.name == name)
}

// A mix that's made, whose items have their weights.
data Made { section: Section, weight: Int, loss: Int }

// Returns none if the mix isn't made.
fn make(section: Section, sections: [Section], orders: [Order]) -> Made? {
  makes = lines_for(orders, "make", section.name)
  users = sections
    .filter(other => other.has("use", section.name))
    .filter_map(other => make(other, sections, orders)?.section)
  if makes.is_empty() and users.is_empty() { return none }

  need =
    makes.sum(order => order.count * order.amount) + model.weight_of(users, "use", section.name)
  percent = lines_for(orders, "loss", section.name).sum(order => order.amount)
  loss = Int((i128(need) * percent + 99_999) / 100_000)
  weight = need + loss
  if weight > 10_000_000 { fail Refusal { message: "error: too-heavy" } }

  var items = copy section.items
  for i, part in model.split(weight, section.items.map(item => item.percent)) {
    items[i].weight = part
  }

  Made { section: Section { name: section.name, items }, weight, loss }
}

fn batches_text(section: Section, count: Int) -> Text {
  parts = section.items.map(item => model.split(item.weight, List.filled(count, 1)))
  var text = ""
  for batch in 0..count {
    text.add("= batch {batch + 1} {one_decimal(parts.sum(of_item => of_item[batch]))}\n")
    for i, item in section.items {
      text.add("{item.kind} {one_decimal(parts[i][batch])} {item.name}\n")
    }
  }

  text
}

// Takes files that exist and aren't too large, each with its name. The orders are in orders.txt.
pub fn sheet(orders_input: [u8], files: [(Text, Text)]) -> Text {
  sections = read_files(files)
  orders = read_orders(orders_input, sections) catch refused { fail in_file("orders.txt", refused) }
  made = sections.filter_map(section => make(section, sections, orders))
  weighed = made.map(mix => mix.section)

  var text = ""
  for mix in made {
    name = mix.section.name
    text.add("[{name}] {one_decimal(mix.weight)}\n")
    for item in mix.section.items {
      text.add("{item.kind} {one_decimal(item.weight)} {item.name}\n")
    }

    for order in lines_for(orders, "make", name) {
      text.add("= make {order.count} {one_decimal(order.amount)}\n")
    }

    for user in weighed.filter(other => other.has("use", name)) {
      text.add("= into {one_decimal(model.weight_of([user], "use", name))} {user.name}\n")
    }

    if not lines_for(orders, "loss", name).is_empty() {
      text.add("= loss {one_decimal(mix.loss)}\n")
    }

    for order in lines_for(orders, "batches", name) {
      text.add(batches_text(mix.section, order.count))
    }
  }

  text.add("= ingredients\n")
  var total = 0
  for kind in ["flour", "add"] {
    for name in model.names_of(weighed, kind) {
      weight = model.weight_of(weighed, kind, name)
      text.add("{kind} {one_decimal(weight)} {name}\n")
      total += weight
    }
  }

  text + "= total {one_decimal(total)}\n"
}
