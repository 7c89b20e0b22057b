// Lays out what's printed.
import ./day { Batch, Totals }
import ./mixes { Mix, Portion }
import ./orders { Make }
import ./overall { Overall }

fn add_portions(edit text: Text, portions: [Portion]) {
  for portion in portions {
    text.add("{portion.kind.name} {portion.weight} {portion.name}\n")
  }
}

fn add_mix(edit text: Text, mix: Mix) {
  text.add("[{mix.name}] {mix.weight}\n")
  add_portions(edit text, mix.portions)
}

pub fn render(mixes: [Mix], overall: Overall) -> Text {
  var text = ""
  for mix in mixes { add_mix(edit text, mix) }

  text.add("= overall\n")
  for row in overall.flours + overall.adds {
    ingredient = row.ingredient
    text.add("{ingredient.kind.name} {ingredient.weight} {row.percentage}% {ingredient.name}\n")
  }

  text.add("= flour {overall.total_flour}\n")
  text
}

// Gives the lines that say which pieces and mixes each mix goes into, by its name.
fn destinations(makes: [Make], batches: [Batch]) -> Map<Text, Text> {
  var lines = Map<Text, Text>()
  for make in makes {
    lines.get_or_insert(make.name, "").add("= make {make.count} {make.piece_weight}\n")
  }

  for batch in batches {
    for portion in batch.mix.portions {
      if portion.kind == :use {
        lines.get_or_insert(portion.name, "").add("= into {portion.weight} {batch.mix.name}\n")
      }
    }
  }

  lines
}

pub fn render_sheet(makes: [Make], batches: [Batch], totals: Totals) -> Text {
  lines = destinations(makes, batches)
  var text = ""
  for batch in batches {
    add_mix(edit text, batch.mix)
    if lines.get(batch.mix.name) is some(own_lines) { text.add(own_lines) }
    if batch.loss is some(loss) { text.add("= loss {loss}\n") }
  }

  text.add("= ingredients\n")
  add_portions(edit text, totals.rows)
  text.add("= total {totals.weight}\n")
  text
}
