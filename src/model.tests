// Slow and obvious versions of the spec's rules. They call nothing of the program's.

pub fn largest_remainder(weights: [Int]) -> List<Int> {
  total = weights.sum()
  var shares = weights.map(weight => weight * 10_000 / total)
  bins = List.filled_by(weights.size, bin => bin)
  ranked = bins.sorted_by(bin => (-(weights[bin] * 10_000 % total), bin))
  for bin in ranked[..10_000 - shares.sum()] { shares[bin] += 1 }
  shares
}
