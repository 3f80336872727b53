// Sums a sample up as its total, its classes, three sizes, and Folk and Ward's statistics.
import ./classes
import ./header { Header }
import ./percentiles { ExactPhi, Percent, is_percentile }
import ./ratio { Ratio }
import ./rounding { Weight, is_rounding }

// Only the classes are rounded. The other figures are rounded when they're written.
pub data Summary {
  total: Ratio,
  classes: List<Int>,  // gravel, sand, silt and clay, in hundredths of a percent

  // Each size is held as its phi.
  d10: ExactPhi,
  d50: ExactPhi,
  d90: ExactPhi,

  mean: Ratio,
  sorting: Ratio,
  skewness: Ratio,
  kurtosis: Ratio,
}

// The weight of a fraction of 1.
const unit_weight = 1 << 24

pub fn summarize(file: Header, weights: [Weight]) -> Summary {
  proved require file.can_be_summarized() and weights.size == file.bin_count
  proved require weights.any(weight => weight > 0)
  claim is_rounding(result.classes, classes.amounts(file, weights))

  // A size says how much is finer, and a percentile how much is coarser.
  claim is_percentile(result.d10, file, weights, 90)
  claim is_percentile(result.d50, file, weights, 50)
  claim is_percentile(result.d90, file, weights, 10)
  claim result.d90.is_below(result.d50) and result.d50.is_below(result.d10)

  var total = 0
  for weight in weights { total += weight }

  (p5, p95) = tails(file, weights, total, 5)
  (p16, p84) = tails(file, weights, total, 16)
  (p25, p75) = tails(file, weights, total, 25)
  d10 = percentiles.find(file, weights, total, 90)
  d50 = percentiles.find(file, weights, total, 50)
  d90 = percentiles.find(file, weights, total, 10)
  p50 = to_ratio(d50)
  proof percentiles.are_in_order(file, weights, d90, 10, d50, 50)
  proof percentiles.are_in_order(file, weights, d50, 50, d10, 90)

  Summary {
    total: Ratio(total, unit_weight),
    classes: classes.to_hundredths(file, weights),
    d10,
    d50,
    d90,
    mean: p16.plus(p50).plus(p84).over(Ratio(3, 1)),
    sorting: p84.minus(p16).over(Ratio(4, 1)).plus(p95.minus(p5).over(Ratio(66, 10))),
    skewness: skew(p16, p50, p84).plus(skew(p5, p50, p95)).over(Ratio(2, 1)),
    kurtosis: p95.minus(p5).over(p75.minus(p25)).over(Ratio(244, 100)),
  }
}

// Returns the percentiles that cut `percent` off each end. They never meet, so a statistic can
// divide by their difference.
fn tails(file: Header, weights: [Weight], total: Int, percent: Percent) -> (Ratio, Ratio) {
  proved require file.can_be_summarized() and weights.size == file.bin_count
  proved require total == weights.sum() and total > 0 and percent < 50
  claim result.0.is_below(result.1)

  coarse = percentiles.find(file, weights, total, percent)
  fine = percentiles.find(file, weights, total, 100 - percent)
  proof percentiles.are_in_order(file, weights, coarse, percent, fine, 100 - percent)
  (to_ratio(coarse), to_ratio(fine))
}

fn to_ratio(phi: ExactPhi) -> Ratio { Ratio(phi.numerator, phi.denominator) }

// (coarse + fine - 2 median) / (fine - coarse)
fn skew(coarse: Ratio, median: Ratio, fine: Ratio) -> Ratio {
  proved require coarse.is_below(fine)

  coarse.plus(fine).minus(median).minus(median).over(fine.minus(coarse))
}
