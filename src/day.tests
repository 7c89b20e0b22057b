import ./book { FormulaFile }
import ./ingredients
import ./failures { Failure }

const breads = """
  [country]
  flour 100 wheat
  add 50 water
  use 50 levain
  [levain]
  add 100 water
  flour 100 rye
  use 0.001 brine
  [brine]
  add 1 salt
  """

fn plan_for(text: Str) -> List<Mix> {
  recipes = book.gather([FormulaFile { name: "breads.txt", formula: formula.read(breads) }])
  plan(recipes, orders.read(text, recipes))
}

// Each mix's name and weight, followed by any loss.
fn weights(text: Str) -> List<Text> {
  plan_for(text).map(mix => {
    "{mix.name} {mix.weight}{mix.loss.map(loss => " ({loss})") else ""}"
  })
}

test "a mix weighs its pieces and what's used of it, even if that's nothing" {
  expect weights("make 2 500 country\nmake 3 10 levain\nmake 4 250 country")
    == ["country 2000.0", "levain 530.0", "brine 0.0"]
}

test "a mix that isn't needed is left out, and its loss does nothing" {
  expect weights("loss 50 country\nmake 1 100 brine\nloss 50 levain") == ["brine 100.0"]
}

test "a dough's loss takes more levain, whose own loss is on all of it" {
  expect weights("make 2 1000 country\nloss 10 country\nloss 10 levain\nmake 1 50 levain")
    == ["country 2200.0 (200.0)", "levain 660.0 (60.0)", "brine 0.0"]
}

test "a loss is rounded up once, on the whole need" {
  expect weights("make 1 1 brine\nmake 1 1 brine\nloss 0.001 brine") == ["brine 2.1 (0.1)"]
  expect weights("make 1 10 brine\nloss 1 brine") == ["brine 10.1 (0.1)"]
  expect weights("make 1 10 brine\nloss 1.001 brine") == ["brine 10.2 (0.2)"]
  expect weights("make 1 1 levain\nloss 10000 brine") == ["levain 1.0", "brine 0.0 (0.0)"]
}

test "a mix may weigh 1000000 g, with its loss and its uses, and no more" {
  expect weights("make 100000 10 brine") == ["brine 1000000.0"]
  expect weights("make 1 800000 brine\nloss 25 brine") == ["brine 1000000.0 (200000.0)"]
  text = each(
    "make 100000 10 brine\nmake 1 0.1 brine",
    "make 1 800000 brine\nloss 25.001 brine",
    "make 1 1000000 levain\nmake 1 1 country",
    "make 100000 1000000 country\nloss 10000 country",
  )
  expect plan_for(text) fails Failure.too_heavy
}

test "the ingredients are flours and then adds, and may total more than any mix" {
  totals = ingredients.add_up(plan_for("make 1 1000000 country\nmake 1 150001 levain"))
  expect (totals.flours + totals.adds).map(row => "{row.weight} {row.name}")
    == ["500000.0 wheat", "199999.5 rye", "449999.5 water", "2.0 salt"]
  expect totals.weight == 1_150_001
}
