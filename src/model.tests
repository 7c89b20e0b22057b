// A slow, plain version of the spec's rules R1 to R6, and generated formulas to try them on. It
// calls none of the program's code. Weights are in tenths, and percentages in thousandths.

pub data Item { kind: Text, percent: Int, name: Text, weight: Int = 0 }
pub data Section { name: Text, items: List<Item> }

// There are few names, so that sections share ingredients. The sections are named s0, s1 and so on,
// so two of the ingredients have a section's name.
const flour_names: List<Text> = ["wheat", "whole rye", "s1"]
const add_names: List<Text> = ["water", "sea salt", "s2"]

// Round percentages make ties likely.
type Thousandths = Int where 1 <= it <= 10_000_000
pub type Share = half | whole | other(Thousandths)
pub type Choice = Int where 0 <= it <= 2
pub type Step = flour(Choice, Share) | add(Choice, Share) | use(Choice, Share) | next_section

fn Share.percent(self) -> Int {
  match self {
    :half => 50_000
    :whole => 100_000
    :other(thousandths) => thousandths
  }
}

pub fn Section.has(self, kind: Str, name: Str) -> Bool {
  @items.any(item => item.kind == kind and item.name == name)
}

fn Section.put(edit self, kind: Str, percent: Int, name: Str) {
  if not @has(kind, name) { @items.push(Item { kind, percent, name }) }
}

// The first flour is 100%, and each later one takes a part of that.
fn Section.put_flour(edit self, percent: Int, name: Str) {
  first = @items.find_where(item => item.kind == "flour") else return @put("flour", 100_000, name)
  taken = percent % @items[first].percent
  if taken > 0 and not @has("flour", name) {
    @items[first].percent -= taken
    @put("flour", taken, name)
  }
}

// Makes a valid formula from any steps.
pub fn build(steps: [Step]) -> List<Section> {
  count = 1 + steps.count(step => step is :next_section)
  var sections = List.filled_by(count, i => Section { name: "s{i}", items: [] }), at = 0
  for step in steps {
    match step {
      :flour(choice, share) => sections[at].put_flour(share.percent(), flour_names[choice])
      :add(choice, share) => sections[at].put("add", share.percent(), add_names[choice])
      :use(choice, share) => {
        target = at + 1 + choice
        if target < count { sections[at].put("use", share.percent(), "s{target}") }
      }
      :next_section => at += 1
    }
  }

  sections[0].put_flour(0, "wheat")
  for i in 1..count {
    if sections[i].items.is_empty() { sections[i].put("add", 100_000, "water") }
    if not sections.any(section => section.has("use", "s{i}")) {
      sections[i - 1].put("use", 50_000, "s{i}")
    }
  }

  sections
}

pub fn source(sections: [Section]) -> Text {
  var text = ""
  for section in sections {
    text.add("[{section.name}]\n")
    for item in section.items {
      text.add(
        "{item.kind} {item.percent / 1000}.{(item.percent % 1000).zero_pad(3)} {item.name}\n"
      )
    }
  }

  text
}

pub fn one_decimal(tenths: Int) -> Text { "{tenths / 10}.{tenths % 10}" }

// R3. A share gets a leftover unit if fewer shares are ahead of it than there are units left.
pub fn split(total: Int, shares: [Int]) -> List<Int> {
  sum = shares.sum()
  var parts = shares.map(share => total * share / sum)
  remainders = shares.map(share => total * share % sum)
  leftover = total - parts.sum()
  for i, remainder in remainders {
    ahead = remainders[..i].count(other => other >= remainder)
      + remainders[i + 1..].count(other => other > remainder)
    if ahead < leftover { parts[i] += 1 }
  }

  parts
}

pub fn weight_of(sections: [Section], kind: Str, name: Str) -> Int {
  items = sections.flat_map(section => section.items)
  items.filter(item => item.kind == kind and item.name == name).sum(item => item.weight)
}

pub fn names_of(sections: [Section], kind: Str) -> List<Text> {
  var names = List<Text>()
  for item in sections.flat_map(section => section.items) {
    if item.kind == kind and not names.has(item.name) { names.push(item.name) }
  }

  names
}

// Returns none if the total flour weighs zero.
pub fn output(take sections: List<Section>, dough_weight: Int) -> Text? {
  var text = ""
  for i in 0..sections.size {
    weight = if i == 0 { dough_weight } else { weight_of(sections, "use", sections[i].name) }
    text.add("[{sections[i].name}] {one_decimal(weight)}\n")
    for j, part in split(weight, sections[i].items.map(item => item.percent)) {
      edit item = sections[i].items[j]
      item.weight = part
      text.add("{item.kind} {one_decimal(part)} {item.name}\n")
    }
  }

  flours = names_of(sections, "flour")
  weights = flours.map(name => weight_of(sections, "flour", name))
  total_flour = weights.sum()
  if total_flour == 0 { return none }

  text.add("= overall\n")
  for i, percentage in split(1000, weights) {
    text.add("flour {one_decimal(weights[i])} {one_decimal(percentage)}% {flours[i]}\n")
  }

  for name in names_of(sections, "add") {
    weight = weight_of(sections, "add", name)
    percentage = (2000 * weight + total_flour) / (2 * total_flour)
    text.add("add {one_decimal(weight)} {one_decimal(percentage)}% {name}\n")
  }

  text + "= flour {one_decimal(total_flour)}\n"
}
