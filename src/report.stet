// Lays out what's printed.
import ./amounts { BatchCount, Grams }
import ./ingredients { Totals }
import ./mixes { Mix, Portion }
import ./orders { Make }
import ./overall { Overall }

fn append_portions(edit text: Text, portions: [Portion]) {
  for portion in portions {
    text.add("{portion.kind.name} {portion.weight} {portion.name}\n")
  }
}

fn append_mix(edit text: Text, mix: Mix) {
  text.add("[{mix.name}] {mix.weight}\n")
  append_portions(edit text, mix.portions)
}

pub fn render(mixes: [Mix], overall: Overall) -> Text {
  var text = ""
  for mix in mixes { append_mix(edit text, mix) }

  text.add("= overall\n")
  for row in overall.flours + overall.adds {
    ingredient = row.ingredient
    text.add("{ingredient.kind.name} {ingredient.weight} {row.percentage}% {ingredient.name}\n")
  }

  text.add("= flour {overall.total_flour}\n")
  text
}

pub data Sheet {
  makes: List<Make>,
  batch_counts: Map<Text, BatchCount>,
  made_mixes: List<Mix>,
  totals: Totals,
}

// How much of a mix goes into the mix of this name.
data Use { weight: Grams, name: Str }

// Groups the uses by the name of the mix that's used.
fn uses_by_name(made_mixes: [Mix]) -> Map<Text, List<Use>> {
  var uses = Map<Text, List<Use>>()
  for mix in made_mixes {
    for portion in mix.portions {
      if portion.kind == :use {
        uses.get_or_insert(portion.name, []).push(Use { weight: portion.weight, name: mix.name })
      }
    }
  }

  uses
}

const chunk_bytes = 65_536

fn write_if_full<E>(edit text: Text, write: fn(Str) fails E) {
  if text.size >= chunk_bytes {
    write(text)
    text.clear()
  }
}

// Passes the sheet on in chunks. It repeats a mix's name for each mix that it uses, and its items
// for each batch, so it can be thousands of times the size of the files.
pub fn render_sheet<E>(sheet: Sheet, write: fn(Str) fails E) {
  makes = sheet.makes.group_by(make => make.name)
  uses = uses_by_name(sheet.made_mixes)
  var text = ""
  for mix in sheet.made_mixes {
    append_mix(edit text, mix)
    if makes.get(mix.name) is some(own_makes) {
      for make in own_makes { text.add("= make {make.count} {make.piece_weight}\n") }
    }

    if uses.get(mix.name) is some(own_uses) {
      for use in own_uses { text.add("= into {use.weight} {use.name}\n") }
    }

    if mix.loss is some(loss) { text.add("= loss {loss}\n") }
    write_if_full(edit text, write)

    count = sheet.batch_counts.get(mix.name) else continue
    for number in 1..=count {
      batch = mixes.batch_of(mix, count, number)
      text.add("= batch {number} {batch.weight}\n")
      append_portions(edit text, batch.portions)
      write_if_full(edit text, write)
    }
  }

  text.add("= ingredients\n")
  append_portions(edit text, sheet.totals.flours)
  append_portions(edit text, sheet.totals.adds)
  text.add("= total {sheet.totals.weight}\n")
  write(text)
}
