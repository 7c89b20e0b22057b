// Scaling one formula, and its overall formula (R1 to R6, and P4).
import server/scenarios { CommandResult }
import /src/main { DoughTenths, expect_run, model_report, refused, run_bakers }
import /src/model
import ./printed { tenths_in }

test "example: a plain dough, from a file" with scenarios {
  input = "[dough]\nflour 100 wheat\nadd 70 water\nadd 2 salt\n"
  stdout = """
    [dough] 1720.0
    flour 1000.0 wheat
    add 700.0 water
    add 20.0 salt
    = overall
    flour 1000.0 100.0% wheat
    add 700.0 70.0% water
    add 20.0 2.0% salt
    = flour 1000.0

    """
  expect_run("1720 a.txt", "", CommandResult { stdout }, files: [("a.txt", input)])
}

test "example: nested preferments" with scenarios {
  input = """
    [dough]
    flour 100 wheat
    add 60 water
    use 50 levain
    [levain]
    flour 100 rye
    add 100 water
    use 50 starter
    [starter]
    flour 100 rye
    add 100 water

    """
  stdout = """
    [dough] 2100.0
    flour 1000.0 wheat
    add 600.0 water
    use 500.0 levain
    [levain] 500.0
    flour 200.0 rye
    add 200.0 water
    use 100.0 starter
    [starter] 100.0
    flour 50.0 rye
    add 50.0 water
    = overall
    flour 1000.0 80.0% wheat
    flour 250.0 20.0% rye
    add 850.0 68.0% water
    = flour 1250.0

    """
  expect_run("2100", input, CommandResult { stdout })
}

test "example: tied remainders" with scenarios {
  input = "[batter]\nflour 100 wheat\nadd 100 water\nadd 100 milk\n"
  stdout = """
    [batter] 100.0
    flour 33.4 wheat
    add 33.3 water
    add 33.3 milk
    = overall
    flour 33.4 100.0% wheat
    add 33.3 99.7% water
    add 33.3 99.7% milk
    = flour 33.4

    """
  expect_run("100", input, CommandResult { stdout })
}

test "example: a starter that two mixes use" with scenarios {
  input = """
    [dough]
    flour 100 wheat
    use 20 levain
    use 10 starter
    [levain]
    flour 100 wheat
    use 100 starter
    [starter]
    flour 100 rye
    add 100 water

    """
  stdout = """
    [dough] 1300.0
    flour 1000.0 wheat
    use 200.0 levain
    use 100.0 starter
    [levain] 200.0
    flour 100.0 wheat
    use 100.0 starter
    [starter] 200.0
    flour 100.0 rye
    add 100.0 water
    = overall
    flour 1100.0 91.7% wheat
    flour 100.0 8.3% rye
    add 100.0 8.3% water
    = flour 1200.0

    """
  expect_run("1300", input, CommandResult { stdout })
}

test "equal flours total 100.0%, a half rounds up, and a tiny item is 0.0 g" with scenarios {
  input = """
    [dough]
    flour 33.333 wheat
    flour 33.333 rye
    flour 33.334 spelt
    add 2.25 salt
    add 0.001 yeast

    """
  stdout = """
    [dough] 122.7
    flour 40.0 wheat
    flour 40.0 rye
    flour 40.0 spelt
    add 2.7 salt
    add 0.0 yeast
    = overall
    flour 40.0 33.4% wheat
    flour 40.0 33.3% rye
    flour 40.0 33.3% spelt
    add 2.7 2.3% salt
    add 0.0 0.0% yeast
    = flour 120.0

    """
  expect_run("122.7", input, CommandResult { stdout })
}

test "example: a dough too small to hold any flour" with scenarios {
  input = "[dough]\nflour 100 wheat\nadd 200 water\n"
  expect_run("0.1", input, refused(1, "error: too-small"))
}

test "the whole output matches the model's" (steps: List<model.Step>, tenths: DoughTenths)
    with scenarios {
  sections = model.build(steps)
  expect_run(model.one_decimal(tenths), model.source(sections), model_report(sections, tenths))
}

test "P4: the printed weights total GRAMS, and the flours 100.0%" (
  steps: List<model.Step>,
  tenths: DoughTenths,
) with scenarios {
  outcome = run_bakers(model.one_decimal(tenths), model.source(model.build(steps)))
  if outcome == refused(1, "error: too-small") { return }

  (_, some(table_text)) = outcome.stdout.cut_text("= overall\n") else panic("it was accepted")
  rows = table_text.lines().map(line => line.words().list()).filter(row => row[0] != "=")
  expect rows.sum(row => tenths_in(row[1])) == tenths
  expect rows.filter(row => row[0] == "flour").sum(row => tenths_in(row[2])) == 1000
}
