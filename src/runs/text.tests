// How a file is written: its layout, unseen characters, spaces, fractions and comments.
import server/scenarios { CommandResult }
import /src/main { expect_day, expect_run, model_report, refused }
import /src/model
import /src/untidy
import ./samples { loaf }

test "example: comments, CRLF and a soaker without flour" with scenarios {
  input = "# seeded\r\n[dough]\r\nflour  100 whole   wheat # fine\r\n\r\nuse 25 soaker\r\n[soaker]\r\nadd 100 flax\r\nadd 150 water"
  stdout = """
    [dough] 500.0
    flour 400.0 whole wheat
    use 100.0 soaker
    [soaker] 100.0
    add 40.0 flax
    add 60.0 water
    = overall
    flour 400.0 100.0% whole wheat
    add 40.0 10.0% flax
    add 60.0 15.0% water
    = flour 400.0

    """
  expect_run("500.0", input, CommandResult { stdout })
}

test "a formula's layout doesn't change its output" (steps: List<model.Step>, style: untidy.Style)
    with scenarios {
  sections = model.build(steps)
  input = untidy.in_style(model.source(sections), style)
  expect_run("1000000", input, model_report(sections, 10_000_000))
}

test "a lone CR can't hide the salt in a comment or a name" with scenarios {
  input = "[dough]\nflour 100 wheat\nadd 70 water{each(" # warm", "")}\radd 2 salt\n"
  expect_run("1720", input, refused(1, "line 3: syntax"))
}

test "a line separator can't hide the salt in a comment" with scenarios {
  input = "\u{feff}[dough]\r\nflour 100 wheat\r\n# and then\u{2028}add 2 salt\r\nadd 70 water\r\n"
  expect_run("1720", input, refused(1, "line 3: syntax"))
}

test "backspaces are refused, before their own line's range" with scenarios {
  backspaces = "\u{8}".repeat(9)
  input = "[dough]\nflour 100 wheat\nadd 70 water\nadd 0 salt{backspaces}99.9 salt\n"
  expect_run("1720", input, refused(1, "line 4: syntax"))
}

test "an earlier line's mistake comes before a zero-width space" with scenarios {
  input = "[dough]\nflour 100 wheat\nadd 0 water\nadd 2 salt\u{200b}\n"
  expect_run("1720", input, refused(1, "line 3: range"))
}

test "a no-break space doesn't split the water in two" with scenarios {
  input = """
    [dough]
    flour 100 wheat
    add 60 water\u{a0}
    use 50 levain
    [levain]
    flour 100 rye
    add 100 water

    """
  stdout = """
    [dough] 2100.0
    flour 1000.0 wheat
    add 600.0 water
    use 500.0 levain
    [levain] 500.0
    flour 250.0 rye
    add 250.0 water
    = overall
    flour 1000.0 80.0% wheat
    flour 250.0 20.0% rye
    add 850.0 68.0% water
    = flour 1250.0

    """
  expect_run("2100", input, CommandResult { stdout })
}

test "pasted spaces part words, and are printed as plain ones" with scenarios {
  input = """
    [pâte]
    \u{3000}flour\u{a0}100\u{2009}farine\u{202f}T65
    \u{205f}
    use 50 levain\u{a0}\t dur
    [levain\u{2003}dur]\u{a0}# stiff
    flour 100 farine T65
    add 25 eau

    """
  stdout = """
    [pâte] 1500.0
    flour 1000.0 farine T65
    use 500.0 levain dur
    [levain dur] 500.0
    flour 400.0 farine T65
    add 100.0 eau
    = overall
    flour 1400.0 100.0% farine T65
    add 100.0 7.1% eau
    = flour 1400.0

    """
  expect_run("1500", input, CommandResult { stdout })
}

test "a no-break space doesn't hide a duplicate" with scenarios {
  input = "[dough]\nflour 100 wheat\nadd 1 sea salt\nadd 1 sea\u{a0}salt\n"
  expect_run("1000", input, refused(1, "line 4: duplicate"))
}

test "capitals and the Persian joiner are kept" with scenarios {
  egg = "\u{62a}\u{62e}\u{645}\u{200c}\u{645}\u{631}\u{63a}"
  input = "[dough]\nflour 100 wheat\nadd 40 water\nadd 30 Water\nadd 10 {egg}\n"
  stdout = """
    [dough] 1800.0
    flour 1000.0 wheat
    add 400.0 water
    add 300.0 Water
    add 100.0 {egg}
    = overall
    flour 1000.0 100.0% wheat
    add 400.0 40.0% water
    add 300.0 30.0% Water
    add 100.0 10.0% {egg}
    = flour 1000.0

    """
  expect_run("1800", input, CommandResult { stdout })
}

test "a fraction isn't taken for part of the yeast's name" with scenarios {
  expect_run("1015", "[dough]\nflour 100 wheat\nadd 1 1/2 yeast\n", refused(1, "line 3: syntax"))
}

test "a fraction is refused after any space, before its own line's range" with scenarios {
  input = "[dough]\nflour 99 wheat\nflour 0\u{a0}½ malt\n"
  expect_run("1000", input, refused(1, "line 3: syntax"))
}

test "two numbered blends don't become one flour" with scenarios {
  input = """
    [dough]
    flour 100 blend #1
    use 25 levain
    [levain]
    flour 100 blend #2
    add 100 water

    """
  expect_run("1250", input, refused(1, "line 2: syntax"))
}

test "day: an order for a numbered dough doesn't go to the plain one" with scenarios {
  orders_text = " #1 oven\nmake 2 1050 dough\nmake 4 1050 dough#2\n"
  expect_day(orders_text, [("loaf.txt", loaf)], refused(1, "orders.txt: line 3: syntax"))
}

test "day: the fractions, numbers in comments and shared names that are allowed" with scenarios {
  orders_text = "#1 oven\nmake 2 1000 1/2 sheet # 2 trays, rack #3\n"
  tray = """
    [1/2 sheet]
    flour 60 00 flour
    flour 40 50/50 blend
    add 50 olive
    use 50 levain
    [levain]
    flour 100 rye
    add 100 water
    add 50 levain #yesterday's

    """
  olive = "[olive]\nflour 100 rye\n"
  stdout = """
    [1/2 sheet] 2000.0
    flour 600.0 00 flour
    flour 400.0 50/50 blend
    add 500.0 olive
    use 500.0 levain
    = make 2 1000.0
    [levain] 500.0
    flour 200.0 rye
    add 200.0 water
    add 100.0 levain
    = into 500.0 1/2 sheet
    = ingredients
    flour 600.0 00 flour
    flour 400.0 50/50 blend
    flour 200.0 rye
    add 500.0 olive
    add 200.0 water
    add 100.0 levain
    = total 2000.0

    """
  expect_day(orders_text, [("tray.txt", tray), ("olive.txt", olive)], CommandResult { stdout })
}
