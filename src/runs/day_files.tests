// A day's formulas have to agree with each other (R7 and P8).
import server/scenarios { CommandResult }
import /src/bakery
import /src/main { expect_day, expect_model_day, expect_run, refused }
import /src/model
import /src/untidy
import ./samples { country, loaf, rye, rye_with_added_levain }

test "day: each formula is checked by itself, before any are compared" with scenarios {
  unlike = "[levain]\nflour 100 water"
  lone = "[a]\nflour 100 rye\nuse 1 starter"
  expect_day(
    "?",
    [("1", country), ("2", unlike), ("3", lone), ("4", "?")],
    refused(1, "3: line 3: unknown"),
  )
  expect_run("day none 1 2", "", refused(1, "2: line 1: differs"), [("1", country), ("2", unlike)])
}

test "day: a mistake in a file that isn't ordered comes before one that differs" with scenarios {
  stiff = "[levain]\nflour 100 rye\nadd 60 water\n"
  expect_day(
    "make 2 1050 dough\n",
    [("loaf.txt", loaf), ("stiff.txt", stiff), ("draft.txt", "# to do\n[rolls]\n")],
    refused(1, "draft.txt: line 2: empty"),
  )
}

test "day: a starter that differs" with scenarios {
  orders_text = "make 10 900 country\n"
  drier = rye.trim_suffix("100 water\n") + "80 water\n"
  expect_day(
    orders_text,
    [("country.txt", country), ("rye.txt", drier)],
    refused(1, "rye.txt: line 10: differs"),
  )
}

test "day: files that may disagree give just what the model does" (
  bake: bakery.Day,
  other: List<model.Step>,
  slip: untidy.Slip?,
  place: u8,
) with scenarios {
  var files = bake.files()
  at = Int(place) % files.size
  text = if slip is some(one) {
    untidy.with_slips(files[at].1, [one])
  } else {
    model.source(model.build(other.first_items(8)))
  }

  files.insert(at, ("other.txt", text))
  expect_model_day(bake.order_lines().join("\n"), files)
}

test "day: a conflict comes before a mistake in the orders" with scenarios {
  orders_text = "make ten 900 country\n"
  porridge = "[porridge loaf]\nflour 100 wheat\nadd 15 rye\n"
  expect_day(
    orders_text,
    [("country.txt", country), ("porridge.txt", porridge)],
    refused(1, "porridge.txt: line 3: conflict"),
  )
}

test "day: a file with other kinds for the same names gives just what the model does" (
  bake: bakery.Day,
  place: u8,
) with scenarios {
  items = each("flour 100 water", "flour 100 oat\nadd 1 s1", "flour 100 s2\nadd 1 wheat")
  var files = bake.files()
  files.insert(Int(place) % (files.size + 1), ("other.txt", "[other]\n{items}"))
  expect_model_day(bake.order_lines().join("\n"), files)
}

test "day: an add of a levain that an earlier file uses" with scenarios {
  expect_day(
    "make 2 1050 dough\nmake 10 1000 rye\n",
    [("loaf.txt", loaf), ("rye.txt", rye_with_added_levain)],
    refused(1, "rye.txt: line 4: conflict"),
  )
}

test "day: a use of a levain that an earlier file adds, even if that isn't ordered" with scenarios {
  expect_day(
    "make 2 1050 dough\n",
    [("rye.txt", rye_with_added_levain), ("loaf.txt", loaf)],
    refused(1, "loaf.txt: line 4: conflict"),
  )
}

test "a dough that both adds and uses levain can be scaled, but not put in a day" with scenarios {
  input = """
    [dough]
    flour 100 wheat
    add 10 levain
    use 40 levain
    [levain]
    flour 100 rye
    add 100 water

    """
  stdout = """
    [dough] 1500.0
    flour 1000.0 wheat
    add 100.0 levain
    use 400.0 levain
    [levain] 400.0
    flour 200.0 rye
    add 200.0 water
    = overall
    flour 1000.0 83.3% wheat
    flour 200.0 16.7% rye
    add 100.0 8.3% levain
    add 200.0 16.7% water
    = flour 1200.0

    """
  expect_run("1500", input, CommandResult { stdout })
  expect_day("make 1 1500 dough", [("loaf.txt", input)], refused(1, "loaf.txt: line 4: conflict"))
}

test "day: an add of a levain that's used just above it" with scenarios {
  input = """
    [dough]
    flour 100 wheat
    use 40 levain
    add 10 levain
    [levain]
    flour 100 rye
    add 100 water

    """
  expect_day("make 1 1500 dough\n", [("loaf.txt", input)], refused(1, "loaf.txt: line 4: conflict"))
}

test "P8: files that may both add and use a section give just what the model does" (
  bake: bakery.Day,
) with scenarios {
  expect_model_day(bake.order_lines().join("\n"), bake.careless_files())
}
