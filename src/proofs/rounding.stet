part of rounding

// The reciprocal is off by less than 1, and a weight is below `weight_limit`, so the estimate is
// the quotient or one less.
proof fn estimate_is_close(weight: Int, total: Int, reciprocal: Int, estimate: Int) {
  require 0 <= weight < weight_limit and 0 < total
  require reciprocal == whole * weight_limit / total
  require estimate == weight * reciprocal / weight_limit
  claim 0 <= weight * whole - estimate * total < 2 * total

  prove reciprocal * total <= whole * weight_limit < reciprocal * total + total

  scaling_keeps_order(reciprocal * total, whole * weight_limit, weight)
}

// Each remainder is less than one hundredth, so there are enough of them to take the spare ones.
proof fn enough_remainders(remainders: [Int], spare: Int, total: Int) {
  require 0 < total and remainders.sum() == spare * total
  require every remainder in remainders { 0 <= remainder < total }
  claim 0 <= spare <= remainders.count(remainder => remainder > 0)

  remainders_are_small(remainders, total)
}

proof fn remainders_are_small(remainders: [Int], total: Int) {
  require every remainder in remainders { 0 <= remainder < total }
  claim 0 <= remainders.sum() <= remainders.count(remainder => remainder > 0) * total

  if remainders.size > 0 {
    remainders_are_small(remainders[..remainders.size - 1], total)
  }
}

proof fn fuller_bin_ranks_higher(fuller: Int, emptier: Int, total: Int) {
  claim if 0 <= emptier < fuller and 0 < total {
    (floor_share(fuller, total), remainder_of(fuller, total))
      > (floor_share(emptier, total), remainder_of(emptier, total))
  }
}

// The rules allow just one row for a sample.
pub proof fn is_unique(a: [Int], b: [Int], weights: [Int]) {
  require is_rounding(a, weights), is_rounding(b, weights)
  claim a == b

  // If each had a bin above the other's, each of those two bins would have to beat the other.
  if every bin in 0..a.size { a[bin] <= b[bin] } {
    same_sum_leaves_no_gap(a, b)
  } else {
    prove every bin in 0..a.size { b[bin] <= a[bin] }
    same_sum_leaves_no_gap(b, a)
  }
}

proof fn same_sum_leaves_no_gap(low: [Int], high: [Int]) {
  require low.size == high.size and every bin in 0..low.size { low[bin] <= high[bin] }
  claim low.sum() <= high.sum()
  claim if low.sum() == high.sum() { low == high }

  if low.size > 0 {
    same_sum_leaves_no_gap(low[..low.size - 1], high[..high.size - 1])
  }
}
