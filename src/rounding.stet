// Rounds a sample's bins to hundredths of a percent by largest remainder, in exact arithmetic.
part proofs/rounding

// 100%, in hundredths of a percent.
pub const whole = 10_000

// A bin's volume, in any unit that's the same for the whole sample.
pub type Weight = Int where 0 <= it < weight_limit
const weight_bits = 40
const weight_limit = 1 << weight_bits

const max_bins = 65_535

// A bin's exact share is `floor_share + remainder_of / total` hundredths.
spec fn floor_share(weight: Int, total: Int) -> Int {
  if total > 0 { weight * 10_000 / total } else { 0 }
}

spec fn remainder_of(weight: Int, total: Int) -> Int {
  if total > 0 { weight * 10_000 % total } else { 0 }
}

// All the rules for rounding `weights` to `hundredths`.
pub spec fn is_rounding(hundredths: [Int], weights: [Int]) -> Bool {
  hundredths.size == weights.size
    and hundredths.sum() == 10_000
    and (every share in hundredths { 0 <= share <= 10_000 })
    and is_floor_or_one_more(hundredths, weights)
    and favors_largest_remainders(hundredths, weights)
    and does_no_harm(hundredths, weights)
}

spec fn is_floor_or_one_more(hundredths: [Int], weights: [Int]) -> Bool {
  hundredths.size == weights.size and every bin, weight in weights {
    0 <= hundredths[bin] - floor_share(weight, weights.sum()) <= 1
  }
}

// A bin that's rounded up beats each that isn't, by a larger remainder or else a lower index.
spec fn favors_largest_remainders(hundredths: [Int], weights: [Int]) -> Bool {
  total = weights.sum()
  hundredths.size == weights.size and every up in 0..weights.size {
    every down in 0..weights.size {
      if hundredths[up] > floor_share(weights[up], total)
          and hundredths[down] == floor_share(weights[down], total) {
        remainder_of(weights[up], total) > remainder_of(weights[down], total)
          or remainder_of(weights[up], total) == remainder_of(weights[down], total) and up < down
      }
    }
  }
}

// An empty bin stays empty, and a fuller bin never shows less than an emptier one.
spec fn does_no_harm(hundredths: [Int], weights: [Int]) -> Bool {
  hundredths.size == weights.size
    and (every bin, weight in weights {
      if weight == 0 { hundredths[bin] == 0 }
    })
    and every a in 0..weights.size {
      every b in 0..weights.size {
        if weights[a] > weights[b] { hundredths[a] >= hundredths[b] }
      }
    }
}

// Returns each bin's share of the total weight, in hundredths of a percent.
pub simd fn to_hundredths(weights: [Weight]) -> List<Int> {
  require weights.size <= max_bins, weights.any(weight => weight > 0)
  claim is_rounding(result, weights)

  var total = 0
  for weight in weights { total += weight }

  round_shares(weights, total, :by_reciprocal((whole << weight_bits) / total))
}

// The same for weights that are too large for `to_hundredths`, whose speed depends on their limit.
pub fn wide_to_hundredths(weights: [Int]) -> List<Int> {
  proved require weights.size <= max_bins and every weight in weights { weight >= 0 }
  proved require 0 < weights.sum() <= Int.max_value()
  claim is_rounding(result, weights)

  total = weights.sum()
  round_shares(weights, total, :in_128_bits)
}

// How a weight is divided by the total, which is all that the two functions above differ in. Each
// gets its own inlined copy of the steps below, so the choice isn't made again for each bin.
type Division = by_reciprocal(Int) | in_128_bits

spec fn Division.suits(self, weights: [Int], total: Int) -> Bool {
  match self {
    :by_reciprocal(reciprocal) => reciprocal == (whole << weight_bits) / total
      and every weight in weights { weight < weight_limit }
    :in_128_bits => true
  }
}

inline fn round_shares(weights: [Int], total: Int, division: Division) -> List<Int> {
  proved require total == weights.sum() and total > 0 and every weight in weights { weight >= 0 }
  proved require division.suits(weights, total)

  // The first three are parts of the last, whose proof is too long unless they come first.
  claim is_floor_or_one_more(result, weights)
  claim favors_largest_remainders(result, weights)
  claim does_no_harm(result, weights)
  claim is_rounding(result, weights)

  var hundredths = List.filled(weights.size, 0), remainders = List.filled(weights.size, 0)
  spare = round_down(weights, total, division, edit hundredths, edit remainders)
  proof enough_remainders(remainders, spare, total)
  cutoff = find_cutoff(remainders, spare, total)
  hand_out(edit hundredths, remainders, spare, cutoff)

  // A fuller bin has a larger floor, or else a larger remainder, so it can't end up with less.
  prove every a in 0..weights.size {
    every b in 0..weights.size {
      if weights[a] > weights[b] { hundredths[a] >= hundredths[b] }
    }
  } by {
    // This holds of any two weights, before the spare hundredths are handed out.
    fuller_bin_ranks_higher(weights[a], weights[b], total)
  }

  hundredths
}

// Sets each bin's floor and remainder, and returns how many hundredths the floors leave spare.
inline fn round_down(
  weights: [Int],
  total: Int,
  division: Division,
  edit floors: [Int],
  edit remainders: [Int],
) -> Int {
  proved require total == weights.sum() and total > 0 and every weight in weights { weight >= 0 }
  proved require floors.size == weights.size and remainders.size == weights.size
  proved require division.suits(weights, total)
  claim every bin, weight in weights {
    floors[bin] == floor_share(weight, total) and remainders[bin] == remainder_of(weight, total)
  }

  claim result == whole - floors.sum()
  claim remainders.sum() == result * total
  claim every floor in floors { floor <= whole }

  var spare = whole
  for bin, weight in weights {
    invariant (whole - spare) * total + remainders[..bin].sum() == whole * weights[..bin].sum()

    (floors[bin], remainders[bin]) = match division {
      :by_reciprocal(reciprocal) => divide_by_reciprocal(weight, total, reciprocal)
      :in_128_bits => divide_in_128_bits(weight, total)
    }

    spare -= floors[bin]
  }

  spare
}

// Returns the quotient and remainder of `weight * whole / total`, however large the weight is.
inline fn divide_in_128_bits(weight: Int, total: Int) -> (Int, Int) {
  proved require 0 <= weight <= total and 0 < total
  claim result.0 == floor_share(weight, total) and result.1 == remainder_of(weight, total)

  scaled = i128(weight) * whole
  (Int(scaled / total), Int(scaled % total))
}

// The same for a `Weight`. It multiplies by the total's reciprocal, since a division for each bin
// would be the slowest part of rounding. The reciprocal was rounded down, so the estimate may be
// one too low.
inline fn divide_by_reciprocal(weight: Weight, total: Int, reciprocal: Int) -> (Int, Int) {
  proved require 0 < total and weight <= total and reciprocal == (whole << weight_bits) / total
  claim result.0 == floor_share(weight, total) and result.1 == remainder_of(weight, total)
  claim result.0 * total + result.1 == weight * whole and 0 <= result.0 <= whole

  estimate = (weight * reciprocal) >> weight_bits
  left = weight * whole - estimate * total
  proof estimate_is_close(weight, total, reciprocal, estimate)

  if left < total { (estimate, left) } else { (estimate + 1, left - total) }
}

// Returns a number that at most `spare` remainders exceed, and at least `spare` reach. It bisects
// the range of the remainders, because counting vectorizes and sorting or selecting doesn't.
inline fn find_cutoff(remainders: [Int], spare: Int, total: Int) -> Int {
  proved require 0 < total and every remainder in remainders { 0 <= remainder < total }
  proved require 0 <= spare <= remainders.size
  claim result >= 0
  claim remainders.count(remainder => remainder > result) <= spare
  claim remainders.count(remainder => remainder >= result) >= spare

  var low = 0, high = total
  while high - low > 1 {
    // Enough remainders reach `low`.
    invariant remainders.count(remainder => remainder >= low) >= spare

    // Not too many reach `high`.
    invariant remainders.count(remainder => remainder >= high) <= spare

    middle = low + (high - low) / 2
    reaching = remainders.count(remainder => remainder >= middle)
    if reaching == spare { return middle }
    if reaching > spare { low = middle } else { high = middle }
  }

  low
}

// Adds a hundredth to each bin above the cutoff, and gives the rest to the first bins that are at
// it.
inline fn hand_out(edit hundredths: [Int], remainders: [Int], spare: Int, cutoff: Int) {
  proved require hundredths.size == remainders.size
  proved require every share in hundredths { share <= whole }
  proved require remainders.count(remainder => remainder > cutoff) <= spare
  proved require remainders.count(remainder => remainder >= cutoff) >= spare
  claim hundredths.sum() == (old hundredths).sum() + spare
  claim every bin in 0..remainders.size {
    hundredths[bin] == (old hundredths)[bin] + Int(is_rounded_up(remainders, spare, cutoff, bin))
  }

  var spare_for_ties = spare - remainders.count(remainder => remainder > cutoff)
  spec ties = spare_for_ties
  for bin, remainder in remainders {
    invariant spare_for_ties == max(ties - remainders[..bin].count(r => r == cutoff), 0)
    invariant hundredths.sum()
      == (old hundredths).sum() + remainders[..bin].count(r => r > cutoff) + ties - spare_for_ties
    invariant every i in 0..remainders.size {
      hundredths[i]
        == (old hundredths)[i] + Int(i < bin and is_rounded_up(remainders, spare, cutoff, i))
    }

    hundredths[bin] += Int(remainder > cutoff)
    if remainder == cutoff and spare_for_ties > 0 {
      hundredths[bin] += 1
      spare_for_ties -= 1
    }
  }
}

spec fn is_rounded_up(remainders: [Int], spare: Int, cutoff: Int, bin: Int) -> Bool {
  0 <= bin < remainders.size
    and (remainders[bin] > cutoff
      or remainders[bin] == cutoff
        and remainders[..bin].count(r => r == cutoff) < spare - remainders.count(r => r > cutoff))
}
