// Slow and obvious versions of the spec's rules. They call nothing of the program's.

pub fn largest_remainder(weights: [Int]) -> List<Int> {
  total = weights.sum()
  var shares = weights.map(weight => weight * 10_000 / total)
  bins = List.filled_by(weights.size, bin => bin)
  ranked = bins.sorted_by(bin => (-(weights[bin] * 10_000 % total), bin))
  for bin in ranked[..10_000 - shares.sum()] { shares[bin] += 1 }
  shares
}

pub fn merge(amounts: [Int], group_size: Int) -> List<Int> {
  var merged = List.filled(amounts.size.ceil_div(group_size), 0)
  for bin, amount in amounts { merged[bin / group_size] += amount }
  merged
}

// What IEEE 754 says that a binary16 pattern means. A finite value is counted in steps of 2^-24.
pub type Binary16 = nan | infinite | finite(Int)

pub fn binary16(bits: u16) -> Binary16 {
  exponent = Int(bits) / 1024 % 32
  mantissa = Int(bits) % 1024
  if exponent == 31 {
    return if mantissa == 0 { :infinite } else { :nan }
  }

  steps = if exponent == 0 { mantissa } else { (1024 + mantissa) << (exponent - 1) }
  :finite(if bits >= 0x8000 { -steps } else { steps })
}

pub fn values(patterns: [u16]) -> List<Int> {
  patterns.filter_map(bits => if binary16(bits) is :finite(steps) { some(steps) } else { none })
}

// It takes the bins to be one phi wide from -1 phi, as `instrument.file` makes them.
pub fn reason_to_refuse(patterns: [u16]) -> Text? {
  for bin, bits in patterns {
    subject = "the fraction for phi {bin - 1} to {bin}"
    match binary16(bits) {
      :nan => return "{subject} is NaN"
      :infinite => return "{subject} is infinite"
      :finite(steps) => if steps < 0 { return "{subject} is negative" }
    }
  }

  if values(patterns).sum() == 0 { "all of its fractions are zero" } else { none }
}

// Returns the total as it's written, if it's below 0.95 or above 1.05.
pub fn suspect_total(patterns: [u16]) -> Text? {
  (total, one) = (values(patterns).sum(), 1 << 24)
  if (total - one).abs() * 20 <= one { return none }
  thousandths = (total * 1000 + one / 2) / one
  "{thousandths / 1000}.{(thousandths % 1000).zero_pad(3)}"
}

// The length that a file's header gives it, or none if the header isn't valid.
pub fn promised_size(file: [u8]) -> Int? {
  (count, width, bins) = (try file.le32(4), try file.le16(12), try file.le16(14))
  if not file.starts_with("LSZ1") or width == 0 or bins == 0 { return none }
  16 + Int(count) * (4 + 2 * Int(bins))
}

// Cuts each bin into slices that are one ten-thousandth of a phi wide, so none straddles a class.
pub fn classes(first_edge: Int, bin_width: Int, weights: [Int]) -> List<Int> {
  var amounts = [0; 4]
  for slice in 0..weights.size * bin_width {
    class = [-10_000, 40_000, 80_000].count(boundary => first_edge + slice >= boundary)
    amounts[class] += weights[slice / bin_width]
  }

  largest_remainder(amounts)
}
