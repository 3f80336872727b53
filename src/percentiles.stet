// Finds the exact phi at which some percentage of a sample is coarser.
part proofs/percentiles

import ./header { Header, one_phi }
import ./ratio { Ratio }
import ./samples { Sample }
import ./summary_bins { can_be_summarized }

pub type Percent = Int where 0 < it < 100

// It's `numerator / denominator` phi. This isn't a Ratio, because a percentile fits in plain
// integers, which a proof can compare with `==` and a size can be worked out from in floats. Only
// the statistics need a Ratio's big ones.
pub data ExactPhi { numerator: i128, denominator: i128 } where denominator > 0

pub fn ExactPhi.to_ratio(self) -> Ratio { Ratio(@numerator, @denominator) }

// The same order as `Ratio.is_below`, which is written for big integers.
pub spec fn ExactPhi.is_below(self, other: ExactPhi) -> Bool {
  @numerator * other.denominator < other.numerator * @denominator
}

// Exactly `percent` of the sample is coarser than `phi`.
pub spec fn is_percentile(phi: ExactPhi, file: Header, weights: [Int], percent: Int) -> Bool {
  100 * coarser_than(file, weights, phi)
    == percent * weights.sum() * file.bin_width * phi.denominator
}

// Adds up each bin's weight times the part of its width that's coarser than `phi`. Widths are
// multiplied by phi's denominator, to keep them whole.
spec fn coarser_than(file: Header, weights: [Int], phi: ExactPhi) -> Int {
  weight = weights.last() else return 0
  bin = weights.size - 1
  coarser_than(file, weights[..bin], phi) + weight * width_coarser(file, bin, phi)
}

spec fn width_coarser(file: Header, bin: Int, phi: ExactPhi) -> Int {
  past_edge = 10_000 * phi.numerator - file.edge_at(bin) * phi.denominator
  min(max(past_edge, 0), file.bin_width * phi.denominator)
}

// The bins in `from..to` are a whole run of empty ones, or of none, and `percent` comes before it.
spec fn is_run_at(weights: [Int], from: Int, to: Int, percent: Int) -> Bool {
  0 < from <= to < weights.size
    and weights[from - 1] > 0
    and weights[to] > 0
    and (every bin in from..to { weights[bin] == 0 })
    and 100 * weights[..from].sum() == percent * weights.sum()
}

// The very numerator and denominator that `find` gives, since a size is worked out from those. The
// bins begin at `edge`, and `wanted` is the amount that's to be coarser, in hundredths of a weight.
pub spec fn numerator_and_denominator(
  edge: Int,
  width: Int,
  weights: [Int],
  wanted: Int,
) -> (Int, Int) {
  weight = weights.first() else return (0, 0)
  if wanted > 100 * weight {
    return numerator_and_denominator(edge + width, width, weights[1..], wanted - 100 * weight)
  }

  if wanted < 100 * weight {
    return (edge * 100 * weight + width * wanted, 1_000_000 * weight)
  }

  (edge + width + first_filled_edge(edge + width, width, weights[1..]), 20_000)
}

spec fn first_filled_edge(edge: Int, width: Int, weights: [Int]) -> Int {
  if weights.first() == 0 { first_filled_edge(edge + width, width, weights[1..]) } else { edge }
}

// Returns the phi at which `percent` of the sample is coarser. If that's so all across a run of
// empty bins, it's the middle of the run.
pub fn find(file: Header, sample: Sample, percent: Percent) -> ExactPhi {
  proved require can_be_summarized(file) and sample.weights.size == file.bin_count
  claim is_percentile(result, file, sample.weights, percent)
  claim (result.numerator, result.denominator) == numerator_and_denominator(
    file.first_edge,
    file.bin_width,
    sample.weights,
    percent * sample.total_weight,
  )
  claim every from in 0..sample.weights.size {
    every to in 0..sample.weights.size {
      if is_run_at(sample.weights, from, to, percent) {
        20_000 * result.numerator == (file.edge_at(from) + file.edge_at(to)) * result.denominator
      }
    }
  }

  weights = sample.weights
  total = sample.total_weight

  // Amounts are in hundredths of a weight, so that any percentage of the total is a whole number.
  var bin = 0, wanted = percent * total
  while wanted > 100 * weights[bin] {
    invariant 0 <= bin < weights.size
    invariant wanted > 0 and wanted == percent * total - 100 * weights[..bin].sum()
    invariant numerator_and_denominator(file.first_edge, file.bin_width, weights, percent * total)
      == numerator_and_denominator(file.edge_at(bin), file.bin_width, weights[bin..], wanted)

    wanted -= 100 * weights[bin]
    bin += 1
  }

  in_bin = 100 * weights[bin]
  proof sums_grow(weights, bin)
  proof sums_grow(weights, bin + 1)
  if wanted < in_bin {
    phi = ExactPhi {
      numerator: i128(file.edge(u16(bin))) * in_bin + i128(file.bin_width) * wanted,
      denominator: i128(in_bin) * one_phi,
    }

    proof inside_bin(file, weights, phi, bin, wanted, percent)
    return phi
  }

  // It's reached just as this bin ends, and holds until the next bin that isn't empty.
  var next = bin + 1
  while weights[next] == 0 {
    invariant bin < next < weights.size and weights[..next].sum() == weights[..bin + 1].sum()
    invariant every between in bin + 1..next { weights[between] == 0 }
    invariant first_filled_edge(file.edge_at(bin + 1), file.bin_width, weights[bin + 1..])
      == first_filled_edge(file.edge_at(next), file.bin_width, weights[next..])

    next += 1
  }

  middle = ExactPhi {
    numerator: file.edge(u16(bin + 1)) + file.edge(u16(next)),
    denominator: 2 * one_phi,
  }

  proof inside_run(file, weights, middle, bin + 1, next)
  middle
}

// The size at this phi, in micrometres. It's the only figure that isn't worked out exactly. Its
// error is a few parts in 10^15, or under 10^-7 at the largest size.
pub fn ExactPhi.micrometres(self) -> F64 { 1000.0 / (F64(@numerator) / F64(@denominator)).exp2() }

// A larger percentage is always at a larger phi, which is a smaller size.
pub proof fn are_in_order(
  file: Header,
  weights: [Int],
  low: ExactPhi,
  low_percent: Int,
  high: ExactPhi,
  high_percent: Int,
) {
  require weights.sum() > 0 and every weight in weights { weight >= 0 }
  require is_percentile(low, file, weights, low_percent)
  require is_percentile(high, file, weights, high_percent)
  require low_percent < high_percent
  claim low.is_below(high)

  if not low.is_below(high) {
    amount_grows(file, weights, high, low)
    scale = weights.sum() * file.bin_width * low.denominator * high.denominator
    scaling_keeps_order(low_percent, high_percent, scale)
  }
}

// An empty bin at either end changes no percentile.
pub proof fn ignore_empty_ends(edge: Int, width: Int, weights: [Int], wanted: Int) {
  require 0 < wanted < 100 * weights.sum()
  claim numerator_and_denominator(edge - width, width, [0] + weights, wanted)
    == numerator_and_denominator(edge, width, weights, wanted)
  claim numerator_and_denominator(edge, width, weights + [0], wanted)
    == numerator_and_denominator(edge, width, weights, wanted)

  if wanted > 100 * weights[0] {
    ignore_empty_ends(edge + width, width, weights[1..], wanted - 100 * weights[0])
  } else if wanted == 100 * weights[0] {
    run_ends_before_last(edge + width, width, weights[1..])
  }
}
