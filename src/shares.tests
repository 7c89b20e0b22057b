import ./model

test "shares that divide the total get their exact parts" {
  expect split(21000, [100, 60, 50]) == [10000, 6000, 5000]
}

test "leftover units go to the largest remainders" { expect split(10, [1, 2, 4]) == [1, 3, 6] }

test "the earliest of tied remainders gets a leftover unit first" {
  expect split(1000, [100, 100, 100]) == [334, 333, 333]
  expect split(2, [0, 1, 1, 1]) == [0, 1, 1, 0]

  // The remainders tie, though the shares differ.
  expect split(2, [1, 3]) == [1, 1]
  expect split(2, [3, 1]) == [2, 0]
}

test "ties are settled in order in a long list too" {
  expect split(400, List.filled(1000, 7)) == List.filled(400, 1) + List.filled(600, 0)
}

test "a total of zero gives zero parts" { expect split(0, [3, 5]) == [0, 0] }

test "the largest numbers don't overflow" {
  most = Int.max_value()
  expect split(most, [most, most]) == [most / 2 + 1, most / 2]
}

test "split matches the model" (total: u16, drawn: List<u8>) {
  shares = drawn.map(share => Int(share))
  if shares.sum() > 0 { expect split(total, shares) == model.split(total, shares) }
}

test "equal parts match the model's split" {
  for count in [1, 2, 3, 7, 100] {
    for total in 0..=201 {
      expect List.filled_by(count, index => equal_part(total, count, index))
        == model.split(total, List.filled(count, 1))
    }
  }
}
