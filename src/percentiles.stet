// Finds the exact phi at which some percentage of a sample is coarser.
import ./header { Header, one_phi }
import ./rounding { Weight }

pub type Percent = Int where 0 < it < 100

// It's `numerator / denominator` phi.
pub data ExactPhi { numerator: i128, denominator: i128 } where denominator > 0

// Returns the phi at which `percent` of the sample is coarser. If that's so all across a run of
// empty bins, it's the middle of the run.
pub fn find(file: Header, weights: [Weight], total: Int, percent: Percent) -> ExactPhi {
  proved require file.can_be_summarized() and weights.size == file.bin_count
  proved require total == weights.sum() and total > 0

  // Amounts are in hundredths of a weight, so that any percentage of the total is a whole number.
  var bin = 0, wanted = percent * total
  while wanted > 100 * weights[bin] {
    wanted -= 100 * weights[bin]
    bin += 1
  }

  in_bin = 100 * weights[bin]
  if wanted < in_bin {
    return ExactPhi {
      numerator: i128(file.edge(u16(bin))) * in_bin + i128(file.bin_width) * wanted,
      denominator: i128(in_bin) * one_phi,
    }
  }

  // It's reached just as this bin ends, and holds until the next bin that isn't empty.
  var next = bin + 1
  while weights[next] == 0 { next += 1 }
  ExactPhi { numerator: file.edge(u16(bin + 1)) + file.edge(u16(next)), denominator: 2 * one_phi }
}

// The size at this phi, in micrometres. It's the only figure that isn't worked out exactly. Its
// error is a few parts in 10^15, or under 10^-7 at the largest size.
pub fn ExactPhi.micrometres(self) -> F64 { 1000.0 / (F64(@numerator) / F64(@denominator)).exp2() }
