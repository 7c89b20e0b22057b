// The mistakes that a day's orders can have.
import server/scenarios
import /src/bakery
import /src/main { expect_day, expect_model_day, refused }
import /src/untidy
import ./samples { country, loaf, rye }

test "day: an order for a section that no file has" with scenarios {
  orders_text = "loss 2 country\n\nmake 6 350 baguette\nloss 3 country\n"
  expect_day(orders_text, [("country.txt", country)], refused(1, "orders.txt: line 3: unknown"))
}

test "batches: range comes before an unknown name" with scenarios {
  orders_text = "make 2 1050 dough\nbatches 101 brioche\n"
  expect_day(orders_text, [("loaf.txt", loaf)], refused(1, "orders.txt: line 2: range"))
}

test "batches: an ingredient is unknown" with scenarios {
  orders_text = "batches 2 wheat\nbatches 2.0 dough\n"
  expect_day(orders_text, [("loaf.txt", loaf)], refused(1, "orders.txt: line 1: unknown"))
}

test "batches: a second line is a duplicate, even if the mix isn't made" with scenarios {
  orders_text = "make 1 200 levain\nbatches 2 dough\nloss 1 dough\nbatches 2 dough\n"
  expect_day(orders_text, [("loaf.txt", loaf)], refused(1, "orders.txt: line 4: duplicate"))
}

test "day: orders with only a loss and batches are empty" with scenarios {
  orders_text = "loss 2 dough\nbatches 2 dough\n"
  expect_day(orders_text, [("loaf.txt", loaf)], refused(1, "orders.txt: error: empty"))
}

test "day: stray orders give just what the model does" (bake: bakery.Day, strays: [(u8, u8); 2])
    with scenarios {
  var lines = bake.order_lines()
  for (choice, place) in strays {
    stray = bakery.stray_orders[Int(choice) % bakery.stray_orders.size]
    lines.insert(Int(place) % (lines.size + 1), stray)
    expect_model_day(lines.join("\n"), bake.files())
  }
}

test "day: damaged orders give just what the model does" (position: u8, new_byte: u8?)
    with scenarios {
  valid = "loss 2.5 levain\r\nmake 10 90.5 rye loaf # é\n\nmake 1 2 starter\nbatches 10 levain"
  orders_text = untidy.damaged(valid, position, new_byte)
  expect_model_day(orders_text, [("country.txt", country), ("rye.txt", rye)])
}
