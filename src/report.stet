// Lays out what's printed.
import ./mixes { Mix }
import ./overall { Overall }

pub fn render(mixes: [Mix], overall: Overall) -> Text {
  var text = ""
  for mix in mixes {
    text.add("[{mix.name}] {mix.weight}\n")
    for portion in mix.portions {
      text.add("{portion.kind.name} {portion.weight} {portion.name}\n")
    }
  }

  text.add("= overall\n")
  for row in overall.flours + overall.adds {
    ingredient = row.ingredient
    text.add("{ingredient.kind.name} {ingredient.weight} {row.percentage}% {ingredient.name}\n")
  }

  text.add("= flour {overall.total_flour}\n")
  text
}
