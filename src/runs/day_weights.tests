// What a day's sheet says to mix (R8, R9, P5 and P6).
import random
import server/scenarios { CommandResult }
import /src/bakery
import /src/main { expect_day, expect_model_day, refused, run_day }
import /src/model
import /src/untidy
import ./printed { tenths_in }
import ./samples { country, plain_dough, rye }

test "day: two doughs that share a levain" with scenarios {
  orders_text = """
    # Saturday
    make 10 900 country
    make 5 1000 rye loaf
    make 4 250 country  # rolls
    make 1 200 starter
    loss 2 country
    loss 5 levain

    """
  stdout = """
    [country] 10200.0
    flour 5100.0 wheat
    add 3570.0 water
    add 102.0 salt
    use 1428.0 levain
    = make 10 900.0
    = make 4 250.0
    = loss 200.0
    [rye loaf] 5000.0
    flour 2000.0 rye
    add 960.0 water
    add 40.0 salt
    use 2000.0 levain
    = make 5 1000.0
    [levain] 3599.4
    flour 1439.8 rye
    add 1439.7 water
    use 719.9 starter
    = into 1428.0 country
    = into 2000.0 rye loaf
    = loss 171.4
    [starter] 919.9
    flour 460.0 rye
    add 459.9 water
    = make 1 200.0
    = into 719.9 levain
    = ingredients
    flour 5100.0 wheat
    flour 3899.8 rye
    add 6429.6 water
    add 142.0 salt
    = total 15571.4

    """
  expect_day(orders_text, [("country.txt", country), ("rye.txt", rye)], CommandResult { stdout })
}

test "day: untidy orders for a soaker alone" with scenarios {
  orders_text =
    "\u{feff}loss 3 country\r\nloss\u{a0}1 soaker\r\n\r\nmake\t03  33.4 soaker\r\nloss 10 brine"
  seeded = """
    [seeded]
    flour 100 spelt
    use 25 soaker
    [soaker]
    add 100 flax
    add 100 water
    use 0.001 brine
    [brine]
    add 100 water
    add 5 salt

    """
  stdout = """
    [soaker] 101.3
    add 50.7 flax
    add 50.6 water
    use 0.0 brine
    = make 3 33.4
    = loss 1.1
    [brine] 0.0
    add 0.0 water
    add 0.0 salt
    = into 0.0 soaker
    = loss 0.0
    = ingredients
    add 50.7 flax
    add 50.6 water
    add 0.0 salt
    = total 101.3

    """
  expect_day(orders_text, [("country.txt", country), ("seeded.txt", seeded)], CommandResult {
    stdout,
  })
}

test "day: a day that totals more than any mix may" with scenarios {
  orders_text = "make 1000 800 pan\nloss 25 pan\nmake 100000 2 pizza\n"
  pan = "[pan]\nadd 60 milk\nflour 100 wheat\n"
  pizza = "[pizza]\nflour 20 durum\nflour 80 wheat\nadd 60 water\n"
  stdout = """
    [pan] 1000000.0
    add 375000.0 milk
    flour 625000.0 wheat
    = make 1000 800.0
    = loss 200000.0
    [pizza] 200000.0
    flour 25000.0 durum
    flour 100000.0 wheat
    add 75000.0 water
    = make 100000 2.0
    = ingredients
    flour 725000.0 wheat
    flour 25000.0 durum
    add 375000.0 milk
    add 75000.0 water
    = total 1200000.0

    """
  expect_day(orders_text, [("pan.txt", pan), ("pizza.txt", pizza)], CommandResult { stdout })
}

test "day: a levain that its loss makes too heavy" with scenarios {
  orders_text = """
    make 600 1000 country
    make 1000 1000 rye loaf
    make 516 1000 levain
    loss 0.001 levain

    """
  expect_day(
    orders_text,
    [("country.txt", country), ("rye.txt", rye)],
    refused(1, "error: too-heavy"),
  )
}

test "day: too-small doesn't apply" with scenarios {
  stdout = """
    [dough] 0.1
    flour 0.0 wheat
    add 0.1 water
    = make 1 0.1
    = ingredients
    flour 0.0 wheat
    add 0.1 water
    = total 0.1

    """
  expect_day("make 1 0.1 dough", [("a", "{plain_dough}add 200 water")], CommandResult { stdout })
}

test "day: the whole sheet matches the model's, in any layout" (
  bake: bakery.Day,
  style: untidy.Style,
) with scenarios {
  expect_model_day(untidy.in_style(bake.order_lines().join("\n"), style), bake.files())
}

test "P5: as printed, each mix goes just where it says, and the total is the pieces and losses" (
  bake: bakery.Day,
) with scenarios {
  outcome = run_day(bake.order_lines().join("\n"), bake.files())
  if outcome == refused(1, "error: too-heavy") { return }

  sheet = printed.read_sheet(outcome.stdout) else panic("it was accepted")
  var total = 0
  for mix in sheet.mixes {
    var passed_on = 0, taken_out = 0
    for words in mix.whole.remarks() {
      match words {
        ["make", count, grams] => taken_out += tenths_in(count) * tenths_in(grams)
        ["loss", grams] => taken_out += tenths_in(grams)
        ["into", grams, _] => passed_on += tenths_in(grams)
        else => panic("a mix has no other kind of line")
      }
    }

    items = mix.whole.item_tenths().sum()
    expect items == mix.whole.tenths() and items == passed_on + taken_out
    total += taken_out
  }

  expect sheet.ingredients.item_tenths().sum() == total
  expect sheet.ingredients.remarks().size == 1
  expect sheet.ingredients.lines.last() == "= total {model.one_decimal(total)}"
}

// Each printed line under its headings, in an order that doesn't depend on the sheet's.
fn sorted_lines(outcome: CommandResult) -> List<Text> {
  var lines: List<Text> = [outcome.stderr]
  sheet = printed.read_sheet(outcome.stdout) else return lines
  for mix in sheet.mixes {
    for block in [mix.whole] + mix.batches {
      place = "{mix.whole.heading} {block.heading}"
      lines += [place] + block.lines.map(line => "{place}: {line}")
    }
  }

  (lines + sheet.ingredients.lines).sorted()
}

test "P6: reordering the files or the orders never changes a weight" (bake: bakery.Day, seed: u64)
    with scenarios {
  var order_lines = bake.order_lines(), files = bake.files(), rng = random.new(seed)
  expected = sorted_lines(run_day(order_lines.join("\n"), files))
  rng.shuffle(edit order_lines)
  rng.shuffle(edit files)
  expect sorted_lines(run_day(order_lines.join("\n"), files)) == expected
}
