// Making a mix in batches (R10 and P7).
import server/scenarios { CommandResult }
import /src/bakery
import /src/main { expect_day, refused, run_day }
import ./printed
import ./samples { loaf }

test "batches: a dough in two" with scenarios {
  orders_text = "make 60 1050 dough\nbatches 2 dough\n"
  stdout = """
    [dough] 63000.0
    flour 30000.0 wheat
    add 18000.0 water
    use 15000.0 levain
    = make 60 1050.0
    = batch 1 31500.0
    flour 15000.0 wheat
    add 9000.0 water
    use 7500.0 levain
    = batch 2 31500.0
    flour 15000.0 wheat
    add 9000.0 water
    use 7500.0 levain
    [levain] 15000.0
    flour 7500.0 rye
    add 7500.0 water
    = into 15000.0 dough
    = ingredients
    flour 30000.0 wheat
    flour 7500.0 rye
    add 25500.0 water
    = total 63000.0

    """
  expect_day(orders_text, [("loaf.txt", loaf)], CommandResult { stdout })
}

test "batches: they come after a mix's pieces, uses and loss" with scenarios {
  orders_text = """
    batches 003 dark rye  # the small mixer
    batches 2 levain
    make 2 1050 dough
    make 6 1000 dark rye
    loss 5 dark rye
    make 1 70 levain
    loss 10 levain

    """
  dark_rye = """
    [dark rye]
    flour 100 rye
    add 78 water
    add 2 salt
    use 20 levain
    [levain]
    flour 100 rye
    add 100 water

    """
  stdout = """
    [dough] 2100.0
    flour 1000.0 wheat
    add 600.0 water
    use 500.0 levain
    = make 2 1050.0
    [dark rye] 6300.0
    flour 3150.0 rye
    add 2457.0 water
    add 63.0 salt
    use 630.0 levain
    = make 6 1000.0
    = loss 300.0
    = batch 1 2100.0
    flour 1050.0 rye
    add 819.0 water
    add 21.0 salt
    use 210.0 levain
    = batch 2 2100.0
    flour 1050.0 rye
    add 819.0 water
    add 21.0 salt
    use 210.0 levain
    = batch 3 2100.0
    flour 1050.0 rye
    add 819.0 water
    add 21.0 salt
    use 210.0 levain
    [levain] 1320.0
    flour 660.0 rye
    add 660.0 water
    = make 1 70.0
    = into 500.0 dough
    = into 630.0 dark rye
    = loss 120.0
    = batch 1 660.0
    flour 330.0 rye
    add 330.0 water
    = batch 2 660.0
    flour 330.0 rye
    add 330.0 water
    = ingredients
    flour 1000.0 wheat
    flour 3810.0 rye
    add 3717.0 water
    add 63.0 salt
    = total 8590.0

    """
  expect_day(orders_text, [("loaf.txt", loaf), ("rye.txt", dark_rye)], CommandResult { stdout })
}

test "batches: one is printed, and a mix that isn't made has none" with scenarios {
  orders_text = "make 1 200.1 levain\nbatches 1 levain\nbatches 100 dough\n"
  stdout = """
    [levain] 200.1
    flour 100.1 rye
    add 100.0 water
    = make 1 200.1
    = batch 1 200.1
    flour 100.1 rye
    add 100.0 water
    = ingredients
    flour 100.1 rye
    add 100.0 water
    = total 200.1

    """
  expect_day(orders_text, [("loaf.txt", loaf)], CommandResult { stdout })
}

test "batches: spare tenths go to the earliest, and none is lost" with scenarios {
  stdout = """
    [levain] 200.3
    flour 100.2 rye
    add 100.1 water
    = make 1 200.3
    = batch 1 66.8
    flour 33.4 rye
    add 33.4 water
    = batch 2 66.8
    flour 33.4 rye
    add 33.4 water
    = batch 3 66.7
    flour 33.4 rye
    add 33.3 water
    = ingredients
    flour 100.2 rye
    add 100.1 water
    = total 200.3

    """
  expect_day("make 1 200.3 levain\nbatches 3 levain", [("loaf.txt", loaf)], CommandResult {
    stdout,
  })
}

test "batches: each item's spare tenths are shared out by themselves" with scenarios {
  orders_text = "make 2 1050 dough\nbatches 3 dough\n"
  stdout = """
    [dough] 2100.0
    flour 1000.0 wheat
    add 600.0 water
    use 500.0 levain
    = make 2 1050.0
    = batch 1 700.1
    flour 333.4 wheat
    add 200.0 water
    use 166.7 levain
    = batch 2 700.0
    flour 333.3 wheat
    add 200.0 water
    use 166.7 levain
    = batch 3 699.9
    flour 333.3 wheat
    add 200.0 water
    use 166.6 levain
    [levain] 500.0
    flour 250.0 rye
    add 250.0 water
    = into 500.0 dough
    = ingredients
    flour 1000.0 wheat
    flour 250.0 rye
    add 850.0 water
    = total 2100.0

    """
  expect_day(orders_text, [("loaf.txt", loaf)], CommandResult { stdout })
}

test "batches: one that weighs nothing is printed, and a file may be given twice" with scenarios {
  orders_text = "make 1 0.3 levain\nbatches 3 levain\n"
  stdout = """
    [levain] 0.3
    flour 0.2 rye
    add 0.1 water
    = make 1 0.3
    = batch 1 0.2
    flour 0.1 rye
    add 0.1 water
    = batch 2 0.1
    flour 0.1 rye
    add 0.0 water
    = batch 3 0.0
    flour 0.0 rye
    add 0.0 water
    = ingredients
    flour 0.2 rye
    add 0.1 water
    = total 0.3

    """
  expect_day(orders_text, [("loaf.txt", loaf), ("loaf.txt", loaf)], CommandResult { stdout })
}

test "batches: too-heavy goes by the whole mix" with scenarios {
  orders_text = "make 1000 1050 dough\nbatches 20 dough\n"
  expect_day(orders_text, [("loaf.txt", loaf)], refused(1, "error: too-heavy"))
}

test "batches: as printed, each adds up, and together they share out every item evenly" (
  bake: bakery.Day,
) with scenarios {
  outcome = run_day(bake.order_lines().join("\n"), bake.files())
  if outcome == refused(1, "error: too-heavy") { return }

  sheet = printed.read_sheet(outcome.stdout) else panic("it was accepted")
  for mix in sheet.mixes {
    if mix.batches.is_empty() { continue }
    batches = mix.batches.map(batch => batch.item_tenths())
    for i, batch in mix.batches { expect batches[i].sum() == batch.tenths() }

    for i, whole in mix.whole.item_tenths() {
      parts = batches.map(batch => batch[i])
      expect parts.sum() == whole
      expect parts.all(part => (part * parts.size - whole).abs() < parts.size)
    }
  }
}

fn without_batches(stdout: Str) -> Text {
  sheet = printed.read_sheet(stdout) else return stdout
  sheet.mixes.map(mix => mix.whole.text()).join("") + sheet.ingredients.text()
}

test "P7: a batches line only adds its batches to the sheet" (bake: bakery.Day) with scenarios {
  order_lines = bake.order_lines()
  divided = run_day(order_lines.join("\n"), bake.files())
  other_lines = order_lines.filter(line => not line.starts_with("batches "))
  whole = run_day(other_lines.join("\n"), bake.files())
  expect CommandResult { ..divided, stdout: without_batches(divided.stdout) } == whole
}
