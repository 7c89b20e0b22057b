import ./mixes { weights_in }

fn weights(text: Str, dough_weight: DoughWeight) -> List<Text> {
  scale(formula.read(text), dough_weight).map(weights_in)
}

test "a preferment weighs what the dough uses" {
  text =
    "[dough]\nflour 100 wheat\nadd 60 water\nuse 50 levain\n[levain]\nflour 100 rye\nadd 100 water"
  expect weights(text, 2100) == ["2100.0: 1000.0 600.0 500.0", "500.0: 250.0 250.0"]
}

test "a preferment that two mixes use weighs the sum of their rounded uses" {
  text =
    "[dough]\nflour 100 wheat\nuse 100 a\nuse 100 b\n[a]\nuse 1 b\nadd 1 water\n[b]\nadd 1 salt"
  expect weights(text, 100) == ["100.0: 33.4 33.3 33.3", "33.3: 16.7 16.6", "50.0: 50.0"]
}

test "an ingredient with a section's name adds nothing to that section" {
  text = "[dough]\nflour 100 rye\nuse 25 rye\n[rye]\nadd 1 water"
  expect weights(text, 125) == ["125.0: 100.0 25.0", "25.0: 25.0"]
}

test "a preferment may weigh nothing" {
  text = "[dough]\nflour 100 wheat\nuse 0.001 a\n[a]\nuse 1 b\n[b]\nadd 1 water"
  expect weights(text, 1) == ["1.0: 1.0 0.0", "0.0: 0.0", "0.0: 0.0"]
}
