// Splits a whole number of units by the largest remainder method (R3).

type Whole = Decimal(0)

// The exact share, rounded down.
pub spec fn floor_part(total: Int, share: Int, sum: Int) -> Int {
  if sum > 0 { total * share / sum } else { 0 }
}

// Gives each share its floor. The units that are left go one each to the largest remainders,
// earliest first on ties.
pub fn split(total: Int, shares: [Int]) -> List<Int> {
  require total >= 0, shares.all(share => share >= 0), shares.any(share => share > 0)
  claim never panics

  // P1: there's one part for each share, and no unit is lost or made up.
  claim result.size == shares.size and result.sum() == total

  // P2: each part is its floor, or one more.
  claim every i in 0..shares.size {
    0 <= result[i] - floor_part(total, shares[i], shares.sum()) <= 1
  }

  // Nobody is told to weigh less than nothing, or more than the whole mix.
  claim every part in result { 0 <= part <= total }

  // What has no share in the mix gets none of it.
  claim every i in 0..shares.size {
    if shares[i] == 0 { result[i] == 0 }
  }

  parts = Whole.units(total).split_by_weights(shares) else panic("the shares have a positive sum")
  parts.map(part => part.units)
}
