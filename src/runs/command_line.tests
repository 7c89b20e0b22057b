// The arguments, and files that are missing, unreadable or too large.
import server/scenarios
import /src/main { expect_run, refused }
import ./samples { country, loaf, plain_dough }

test "example: a dough weight of zero" with scenarios {
  input = "[dough]\nflour 100 wheat\n"
  expect_run("0", input, refused(2, "error: usage"))
}

test "usage is checked before the file is looked at" with scenarios {
  arguments = each("", "--help", "1 a b", "1.00 none.txt", "-1 none.txt", "1000000.1", "0 ''")
  expect_run(arguments, plain_dough, refused(2, "error: usage"))
}

test "day: usage is checked before any file is looked at" with scenarios {
  arguments = each("day", "day none.txt", "day ''", "Day a b", "1 day a")
  expect_run(arguments, plain_dough, refused(2, "error: usage"))
}

test "day: standard input doesn't stand in for a formula's file" with scenarios {
  orders_text = "make 2 1050 dough\n"
  expect_run("day orders.txt", loaf, refused(2, "error: usage"), [("orders.txt", orders_text)])
}

test "a formula's file may be named day" with scenarios {
  expect_run("1 day", plain_dough, refused(1, "error: empty"), files: [("day", "")])
}

test "example: a file that doesn't exist" with scenarios {
  expect_run("1000 none.txt", "", refused(2, "error: missing"))
}

test "a name that no file has is missing" with scenarios {
  name = each("''", "-", "none/a.txt", "a.txt/b")
  expect_run("1 {name}", plain_dough, refused(2, "error: missing"), files: [("a.txt", plain_dough)])
}

test "a folder is unreadable" with scenarios {
  expect_run("1 breads", plain_dough, refused(2, "error: unreadable"), files: [
    ("breads/a.txt", plain_dough),
  ])
}

test "too-large comes before encoding" with scenarios {
  at_limit = List.filled(1_048_576, u8(0xff))
  expect_run("1", at_limit, refused(1, "error: encoding"))

  over_limit = concat([at_limit, "\n"])
  expect_run("1", over_limit, refused(1, "error: too-large"))
  expect_run("1 a.txt", "", refused(1, "error: too-large"), files: [("a.txt", over_limit)])
}

test "the size limit counts a space's bytes as they were given" with scenarios {
  padding = "#".repeat(1_048_576 - 3)
  expect_run("1", "\u{3000}{padding}", refused(1, "error: empty"))
  expect_run("1", "\u{3000}{padding}#", refused(1, "error: too-large"))
}

test "day: a missing formula comes before a mistake in the orders" with scenarios {
  orders_text = "make 0 900 country\n"
  expect_run(
    "day orders.txt country.txt none.txt",
    "",
    refused(2, "none.txt: error: missing"),
    files: [("orders.txt", orders_text), ("country.txt", country)],
  )
}

test "day: a failure in a file has its name, and its usual exit code" with scenarios {
  files: List<(Str, [u8])> = [
    ("orders", "make 1 1 dough"),
    ("loaf", plain_dough),
    ("folder/a", ""),
    ("my pâte", "# nothing"),
    ("latin", [0xe2]),
    ("bad", "\nflour 100 wheat"),
  ]
  (name, exit_code, message) = each(
    ("none", 2, "error: missing"),
    ("", 2, "error: missing"),
    ("-", 2, "error: missing"),
    ("loaf/a", 2, "error: missing"),
    ("folder", 2, "error: unreadable"),
    ("./my pâte", 1, "error: empty"),
    ("latin", 1, "error: encoding"),
    ("bad", 1, "line 2: syntax"),
  )
  arguments = each("day '{name}' loaf", "day orders loaf '{name}'")
  expect_run(arguments, plain_dough, refused(exit_code, "{name}: {message}"), files: files)
}

test "day: a line break in a file's name doesn't add a line to the failure" with scenarios {
  expect_run("day orders 'a\nb\r\tc'", "", refused(2, "a\\nb\\r\tc: error: missing"))
  expect_run("day orders.txt 'a\nb\r.txt'", "", refused(2, "a\\nb\\r.txt: error: missing"), files: [
    ("orders.txt", "make 1 100 dough\n"),
  ])
}
