// Rounds a sample's bins to hundredths of a percent by largest remainder, in exact arithmetic.

// 100%, in hundredths of a percent.
pub const whole = 10_000

// A bin's volume, in any unit that's the same for the whole sample.
pub type Weight = Int where 0 <= it < weight_limit
const weight_limit = 1 << 40

const max_bins = 65_535

// Returns each bin's share of the total weight, in hundredths of a percent.
pub simd fn to_hundredths(weights: [Weight]) -> List<Int> {
  require weights.size <= max_bins, weights.any(weight => weight > 0)

  var total = 0
  for weight in weights { total += weight }

  var hundredths = List.filled(weights.size, 0), remainders = List.filled(weights.size, 0)
  var spare = whole
  reciprocal = whole * weight_limit / total
  for bin, weight in weights {
    (hundredths[bin], remainders[bin]) = divide_share(weight, total, reciprocal)
    spare -= hundredths[bin]
  }

  cutoff = find_cutoff(remainders, spare, total)
  var spare_for_ties = spare - remainders.count(remainder => remainder > cutoff)
  for bin, remainder in remainders {
    hundredths[bin] += Int(remainder > cutoff)
    if remainder == cutoff and spare_for_ties > 0 {
      hundredths[bin] += 1
      spare_for_ties -= 1
    }
  }

  hundredths
}

// Returns the quotient and remainder of `weight * whole / total`. It multiplies by the total's
// reciprocal, since a division for each bin would be the slowest part of rounding. The reciprocal
// was rounded down, so the estimate may be one too low.
inline fn divide_share(weight: Weight, total: Int, reciprocal: Int) -> (Int, Int) {
  estimate = weight * reciprocal / weight_limit
  left = weight * whole - estimate * total
  if left < total { (estimate, left) } else { (estimate + 1, left - total) }
}

// Returns a number that at most `spare` remainders exceed, and at least `spare` reach. It bisects
// the range of the remainders, because counting vectorizes and sorting or selecting doesn't.
inline fn find_cutoff(remainders: [Int], spare: Int, total: Int) -> Int {
  var low = 0, high = total
  while high - low > 1 {
    middle = low + (high - low) / 2
    reaching = remainders.count(remainder => remainder >= middle)
    if reaching == spare { return middle }
    if reaching > spare { low = middle } else { high = middle }
  }

  low
}
