// Takes apart what the program printed. It calls none of the program's code.

// Reads a printed number, such as 12.5 or 12.5%, in tenths.
pub fn tenths_in(word: Str) -> Int {
  word.trim_suffix("%").replace(".", "").to_int() else panic("a number was printed")
}

// The heading of a mix, a batch or the ingredients, and the lines up to the next such heading.
pub data Block { heading: Text, lines: List<Text> = [] }

pub data Mix { whole: Block, batches: List<Block> = [] }
pub data Sheet { mixes: List<Mix>, ingredients: Block }

// The weight of a mix or a batch.
pub fn Block.tenths(self) -> Int {
  tenths_in(@heading.words().last() else panic("a heading isn't blank"))
}

pub fn Block.item_tenths(self) -> List<Int> {
  @lines.filter(line => not line.starts_with("=")).map(line => tenths_in(line.words().list()[1]))
}

// The words of each line that isn't an item, such as `= make 2 500.0`, without its `=`.
pub fn Block.remarks(self) -> List<List<Str>> {
  @lines.filter_map(line => line.strip_prefix("= ")).map(line => line.words().list())
}

pub fn Block.text(self) -> Text { "{@heading}\n" + @lines.map(line => "{line}\n").join("") }

fn blocks_in(stdout: Str) -> List<Block> {
  var blocks = List<Block>()
  for line in stdout.lines() {
    if line.starts_with("[") or line.starts_with("= batch ") or line == "= ingredients" {
      blocks.push(Block { heading: line })
    } else {
      blocks[blocks.size - 1].lines.push(line)
    }
  }

  blocks
}

// Keeps every line. Returns none if nothing was printed, as when the day was refused.
pub fn read_sheet(stdout: Str) -> Sheet? {
  var blocks = blocks_in(stdout), mixes = List<Mix>()
  ingredients = try blocks.pop()
  expect ingredients.heading == "= ingredients"
  for block in blocks {
    if block.heading.starts_with("[") {
      mixes.push(Mix { whole: block })
    } else {
      expect block.heading.starts_with("= batch ")
      mixes[mixes.size - 1].batches.push(block)
    }
  }

  Sheet { mixes, ingredients }
}
