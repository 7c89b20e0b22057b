fn portion(kind: Kind, weight: Grams, name: Str) -> Portion { Portion { kind, name, weight } }

test "portions of one ingredient are added up, in order of first appearance" {
  merged =
    merge([portion(:add, 1.5, "water"), portion(:flour, 2, "rye"), portion(:add, 3, "water")])
  expect merged == [portion(:add, 4.5, "water"), portion(:flour, 2, "rye")]
}

test "a use never counts, even if it has an ingredient's name" {
  expect merge([portion(:use, 5, "rye"), portion(:flour, 2, "rye")]) == [portion(:flour, 2, "rye")]
}

test "an ingredient that weighs nothing is kept" {
  expect merge([portion(:add, 0, "yeast")]) == [portion(:add, 0, "yeast")]
}
