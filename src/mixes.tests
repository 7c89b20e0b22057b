import ./amounts { DoughWeight }
import ./formula
import ./scaling { scale }

// A mix's weight, followed by those of its portions.
pub fn weights_in(mix: Mix) -> Text {
  "{mix.weight}: {mix.portions.map(portion => portion.weight.text()).join(" ")}"
}

fn batch_weights(dough_weight: DoughWeight, count: BatchCount) -> List<Text> {
  text = "[dough]\nflour 100 wheat\nadd 60 water\nuse 40 levain\n[levain]\nadd 1 water"
  dough = scale(formula.read(text), dough_weight)[0]
  List.filled_by(count, index => weights_in(batch_of(dough, count, index + 1)))
}

test "each batch takes an equal share of every item" {
  expect batch_weights(2000, 1) == ["2000.0: 1000.0 600.0 400.0"]
  expect batch_weights(2000, 2) == ["1000.0: 500.0 300.0 200.0", "1000.0: 500.0 300.0 200.0"]
}

test "an item's spare tenths go to the earliest batches, which each weigh their items" {
  expect batch_weights(2000, 3)
    == ["666.8: 333.4 200.0 133.4", "666.6: 333.3 200.0 133.3", "666.6: 333.3 200.0 133.3"]
}

test "a batch may weigh nothing" {
  expect batch_weights(0.4, 3) == ["0.3: 0.1 0.1 0.1", "0.1: 0.1 0.0 0.0", "0.0: 0.0 0.0 0.0"]
}
