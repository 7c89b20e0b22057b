// Splits a whole number of units by the largest remainder method (R3).
part proofs/shares

// The exact share, rounded down.
pub spec fn floor_part(total: Int, share: Int, sum: Int) -> Int {
  if sum > 0 { total * share / sum } else { 0 }
}

// What the floor leaves of the exact share, as a fraction of `sum`.
pub spec fn remainder(total: Int, share: Int, sum: Int) -> Int {
  if sum > 0 { total * share % sum } else { 0 }
}

// True if share `i` gets a leftover unit before share `j` does.
pub spec fn is_ahead(total: Int, shares: [Int], i: Int, j: Int) -> Bool {
  first = remainder(total, shares.get(i) else 0, shares.sum())
  second = remainder(total, shares.get(j) else 0, shares.sum())
  first > second or (first == second and i < j)
}

// All of R3, for the claims of those who call `split`.
pub spec fn is_split(parts: [Int], total: Int, shares: [Int]) -> Bool {
  sum = shares.sum()
  parts.size == shares.size
    and parts.sum() == total
    and (every i in 0..shares.size { 0 <= parts[i] - floor_part(total, shares[i], sum) <= 1 })
    and every i in 0..shares.size {
      every j in 0..shares.size {
        if is_ahead(total, shares, i, j) and parts[j] > floor_part(total, shares[j], sum) {
          parts[i] > floor_part(total, shares[i], sum)
        }
      }
    }
}

// Lists the positions of the remainders that aren't zero, largest first and earliest first on ties.
fn by_largest(remainders: [i128]) -> List<Int> {
  proved require every lost in remainders { lost >= 0 }
  claim result.size == remainders.count(lost => lost > 0)
  claim every i in result { 0 <= i < remainders.size and remainders[i] > 0 }
  claim every i, lost in remainders { lost == 0 or result.has(i) }
  claim every place, j in result {
    every i in result[..place] {
      remainders[i] > remainders[j] or (remainders[i] == remainders[j] and i < j)
    }
  }

  var positions = List<Int>()
  for i, lost in remainders {
    invariant every k in 0..i { remainders[k] <= 0 or positions.has(k) }
    invariant every a in 0..positions.size {
      every b in 0..a { positions[b] < positions[a] }
    }

    if lost > 0 { positions.push(i) }
  }

  positions.sort_by(i => -remainders[i])  // This keeps ties in order.
  positions
}

// Gives each share its floor. The units that are left go one each to the largest remainders,
// earliest first on ties. std's `split_by_weights` does the same, but its claims don't say who gets
// those units.
pub fn split(total: Int, shares: [Int]) -> List<Int> {
  // The condition is needed twice. `proved require` makes each caller prove it, but removes no
  // guards. The plain `require` lets the compiler leave out those that it covers in the body.
  require total >= 0, shares.all(share => share >= 0), shares.any(share => share > 0)
  proved require total >= 0, shares.all(share => share >= 0), shares.any(share => share > 0)
  claim never panics

  // P1: there's one part for each share, and no unit is lost or made up.
  claim result.size == shares.size and result.sum() == total

  // P2: each part is its floor, or one more.
  claim every i in 0..shares.size {
    0 <= result[i] - floor_part(total, shares[i], shares.sum()) <= 1
  }

  // R3: a share only gets a leftover unit if all of those ahead of it do.
  claim is_split(result, total, shares)

  // Nobody is told to weigh less than nothing, or more than the whole mix.
  claim every part in result { 0 <= part <= total }

  // What has no share in the mix gets none of it.
  claim every i in 0..shares.size {
    if shares[i] == 0 { result[i] == 0 }
  }

  // A product of two Ints, like a sum of them, always fits in an i128.
  sum = shares.sum(share => i128(share))
  prove sum == shares.sum() and sum > 0
  prove every share in shares { share <= sum }
  prove every share in shares { 0 <= total * share / sum <= total } by {
    floor_fits(total, share, sum)
  }

  var parts = shares.map(share => Int(i128(total) * share / sum))
  remainders = shares.map(share => i128(total) * share % sum)
  proof leftover_fits(total, shares, parts, remainders)
  leftover = total - parts.sum()

  queue = by_largest(remainders)
  prove every k in queue { 0 <= k < shares.size and parts[k] < total } by {
    floor_fits(total, shares[k], sum)
  }

  spec floors = parts
  for place in 0..leftover {
    invariant parts.size == floors.size and parts.sum() == floors.sum() + place
    invariant every i in 0..parts.size { parts[i] == floors[i] + Int(queue[..place].has(i)) }

    parts[queue[place]] += 1
  }

  parts
}

// R3 for equal shares. Their remainders all tie, so the leftover units go to the earliest.
pub spec fn equal_parts(total: Int, count: Int) -> [Int] {
  require total >= 0, count > 0
  claim is_split(result, total, range_list(0, count).map(_ => 1))

  parts = range_list(0, count).map(i => total / count + if i < total % count { 1 } else { 0 })
  proof equal_parts_add_up(parts, total / count, total % count)
  parts
}

// Gives just one part of a split into `count` equal shares.
pub fn equal_part(total: Int, count: Int, index: Int) -> Int {
  proved require total >= 0, 0 <= index < count
  claim never panics
  claim result == equal_parts(total, count)[index]

  total / count + Int(index < total % count)
}
