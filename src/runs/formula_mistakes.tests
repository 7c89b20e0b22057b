// The mistakes that a formula can have by itself.
import server/scenarios
import /src/main { DoughTenths, expect_model_run, expect_run, refused }
import /src/model
import /src/untidy

test "example: a percent sign" with scenarios {
  input = "# loaf\n[dough]\nflour 100% wheat\n"
  expect_run("1000", input, refused(1, "line 3: syntax"))
}

test "example: rye as both a flour and an add" with scenarios {
  input = """
    [dough]
    flour 100 rye
    use 20 scald
    [scald]
    add 100 rye

    """
  expect_run("1000", input, refused(1, "line 5: conflict"))
}

test "example: flours that miss 100" with scenarios {
  input = "[dough]\nflour 80 wheat\nflour 19.999 rye\n"
  expect_run("1000", input, refused(1, "line 1: flour-total"))
}

test "a section that's only added is unused, which comes before its flour total" with scenarios {
  input = "[dough]\nflour 100 wheat\nadd 20 levain\n[levain]\nflour 90 rye\n"
  expect_run("1000", input, refused(1, "line 4: unused"))
}

test "example: a cycle" with scenarios {
  input = """
    [dough]
    flour 100 wheat
    use 20 levain
    [levain]
    flour 100 rye
    use 10 dough

    """
  expect_run("1000", input, refused(1, "line 6: unknown"))
}

test "no input is an empty formula" with scenarios {
  expect_run("1", "", refused(1, "error: empty"))
}

test "a formula with slips, in any layout, gives just what the models do" (
  steps: List<model.Step>,
  slips: List<untidy.Slip>,
  style: untidy.Style,
  tenths: DoughTenths,
) with scenarios {
  input = untidy.in_style(untidy.with_slips(model.source(model.build(steps)), slips), style)
  expect_model_run(input, tenths)
}

test "a damaged formula gives just what the models do" (position: u8, new_byte: u8?)
    with scenarios {
  valid = "[a]\r\nflour 100 é\nuse 2.5 b # c\n\n[b]\nadd 1 w\nuse 1 c\n[c]\nadd 1 a"
  expect_model_run(untidy.damaged(valid, position, new_byte), 10_000)
}
