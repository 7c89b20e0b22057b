part of shares

// A share's floor is at most the total, and has room for one more unit if it has a remainder.
proof fn floor_fits(total: Int, share: Int, sum: Int) {
  require total >= 0, 0 <= share <= sum, sum > 0
  claim 0 <= total * share / sum <= total
  claim if total * share % sum > 0 { total * share / sum < total }
}

// The floors lose less than one unit for each share that has a remainder.
proof fn floors_add_up(total: Int, sum: Int, shares: [Int], floors: [Int], remainders: [i128]) {
  require total >= 0, sum > 0, floors.size == shares.size, remainders.size == shares.size
  require every i in 0..shares.size {
    floors[i] * sum + remainders[i] == total * shares[i] and 0 <= remainders[i] < sum
  }

  claim floors.sum() * sum
    <= total * shares.sum()
    <= (floors.sum() + remainders.count(each => each > 0)) * sum

  if shares.size > 0 {
    n = shares.size - 1
    floors_add_up(total, sum, shares[..n], floors[..n], remainders[..n])
  }
}

// There's a share with a remainder for each unit that the floors leave over.
proof fn leftover_fits(total: Int, shares: [Int], floors: [Int], remainders: [i128]) {
  require total >= 0, shares.sum() > 0, floors.size == shares.size, remainders.size == shares.size
  require every i in 0..shares.size {
    shares[i] >= 0
      and floors[i] == total * shares[i] / shares.sum()
      and remainders[i] == total * shares[i] % shares.sum()
  }

  claim 0 <= total - floors.sum() <= remainders.count(each => each > 0)

  floors_add_up(total, shares.sum(), shares, floors, remainders)
}

proof fn equal_parts_add_up(parts: [Int], floor: Int, leftover: Int) {
  require leftover >= 0, every i, part in parts { part == floor + Int(i < leftover) }
  claim parts.sum() == parts.size * floor + min(leftover, parts.size)

  if parts.size > 0 { equal_parts_add_up(parts[..parts.size - 1], floor, leftover) }
}
