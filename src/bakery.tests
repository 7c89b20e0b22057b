// Generated days: formula files that share their sections, and orders for those.
import ./model { Section }

// A file holds a section and all that it uses, in one of two orders. The section is the first one
// with flour from `start` on. Choices wrap around.
data Pick { start: u8, is_mirrored: Bool }

// Most orders are small enough to make.
type Pieces = Int where 1 <= it <= 40
type Tenths = Int where 1 <= it <= 10_000
type Thousandths = Int where 1 <= it <= 200_000
data Make { count: Pieces, tenths: Tenths, choice: u8 }
type Batches = Int where 1 <= it <= 100
type Order = make(Make) | loss(Thousandths, choice: u8) | batches(Batches, choice: u8)

// The model's time grows quickly with the depth of the sections.
type Steps = List<model.Step> where it.size <= 30

pub data Day { steps: Steps, picks: List<Pick>, first_make: Make, orders: List<Order> }

// Puts a section in front of all that it uses.
fn put_with_uses(
  edit file: List<Section>,
  section: Section,
  sections: [Section],
  is_mirrored: Bool,
) {
  if file.any(other => other.name == section.name) { return }

  used = sections.filter(other => section.has("use", other.name))
  for other in if is_mirrored { used } else { used.reversed() } {
    put_with_uses(edit file, other, sections, is_mirrored)
  }

  file.insert(0, section)
}

// Gives files that agree. Where a section would add another that's used, it adds s0, which isn't.
pub fn Day.files(self) -> List<(Text, Text)> {
  var sections = model.build(@steps)
  used = model.names_of(sections, "use")
  for edit section in sections {
    for edit item in section.items {
      if item.kind == "add" and item.name != section.name and used.has(item.name) {
        item.name = "s0"
      }
    }
  }

  @files_of(sections)
}

// Gives files that may both add and use a section.
pub fn Day.careless_files(self) -> List<(Text, Text)> { @files_of(model.build(@steps)) }

// Gives each file's name and text. One of them has all of the sections.
fn Day.files_of(self, sections: [Section]) -> List<(Text, Text)> {
  doughs = sections.filter(section => section.items.any(item => item.kind == "flour"))
  var texts = @picks.first_items(4).map(pick => {
    var file = List<Section>()
    put_with_uses(edit file, doughs[Int(pick.start) % doughs.size], sections, pick.is_mirrored)
    model.source(file)
  })

  texts.insert(texts.size / 2, model.source(sections))
  List.filled_by(texts.size, i => ("f{i}.txt", texts[i]))
}

// The orders have no mistakes, but they may be too heavy.
pub fn Day.order_lines(self) -> List<Text> {
  count = model.build(@steps).size
  var lines = List<Text>(), lossy = Set<Int>(), divided = Set<Int>()
  for order in @orders + [Order.make(@first_make)] {
    match order {
      :make(make) => {
        lines.push("make {make.count} {model.one_decimal(make.tenths)} s{Int(make.choice) % count}")
      }
      :loss(thousandths, choice) => {
        place = Int(choice) % count
        percent = "{thousandths / 1000}.{(thousandths % 1000).zero_pad(3)}"
        if not lossy.has(place) { lines.push("loss {percent} s{place}") }
        lossy.add(place)
      }
      :batches(batches, choice) => {
        place = Int(choice) % count
        if not divided.has(place) { lines.push("batches {batches} s{place}") }
        divided.add(place)
      }
    }
  }

  lines
}

// Orders at and beyond the limits, and ones that are only wrong on some days.
pub const stray_orders: List<Text> = [
  "make 100000 10 s0",
  "make 1 999999.9 s1",
  "make 100000 1000000 s0",
  "make 007 0.1 s2",
  "loss 10000 s0",
  "loss 0.001 s1",
  "loss 1 s9",
  "make 1 1 water",
  "make 0 1 s9",
  "make 100001 1 s0",
  "make 1 1000000.1 s0",
  "loss 0 s0",
  "make 0 1.00 s0",
  "make 1 s0",
  "loss 1 [s0]",
  "batches 100 s0",
  "batches 001 s1",
  "batches 2 s9",
  "batches 2 water",
  "batches 0 s0",
  "batches 101 s9",
  "batches 2.0 s0",
  "make 0 1 s0 #2",
  "loss 1 s1#1",
  "batches 2 s0 #9",
  "#1 oven",
  "# \u{200b}",
]
