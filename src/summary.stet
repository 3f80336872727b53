// Sums a sample up as its total, its classes, three sizes, and Folk and Ward's statistics.
import ./classes
import ./header { Header }
import ./percentiles { Percent }
import ./ratio { Ratio }
import ./rounding { Weight }

// Only the classes are rounded. The other figures are rounded when they're written.
pub data Summary {
  total: Ratio,
  classes: List<Int>,  // gravel, sand, silt and clay, in hundredths of a percent

  // The sizes are in micrometres.
  d10: F64,
  d50: F64,
  d90: F64,

  mean: Ratio,
  sorting: Ratio,
  skewness: Ratio,
  kurtosis: Ratio,
}

// The weight of a fraction of 1.
const unit_weight = 1 << 24

pub fn summarize(file: Header, weights: [Weight]) -> Summary {
  proved require file.can_be_summarized() and weights.size == file.bin_count
  proved require weights.any(weight => weight > 0)

  total = weights.sum()
  p5 = phi_at(file, weights, total, 5)
  p16 = phi_at(file, weights, total, 16)
  p25 = phi_at(file, weights, total, 25)
  p50 = phi_at(file, weights, total, 50)
  p75 = phi_at(file, weights, total, 75)
  p84 = phi_at(file, weights, total, 84)
  p95 = phi_at(file, weights, total, 95)
  Summary {
    total: Ratio(total, unit_weight),
    classes: classes.to_hundredths(file, weights),

    // A size says how much is finer, and a percentile how much is coarser.
    d10: percentiles.find(file, weights, total, 90).micrometres(),
    d50: percentiles.find(file, weights, total, 50).micrometres(),
    d90: percentiles.find(file, weights, total, 10).micrometres(),
    mean: p16.plus(p50).plus(p84).over(Ratio(3, 1)),
    sorting: p84.minus(p16).over(Ratio(4, 1)).plus(p95.minus(p5).over(Ratio(66, 10))),
    skewness: skew(p16, p50, p84).plus(skew(p5, p50, p95)).over(Ratio(2, 1)),
    kurtosis: p95.minus(p5).over(p75.minus(p25)).over(Ratio(244, 100)),
  }
}

fn phi_at(file: Header, weights: [Weight], total: Int, percent: Percent) -> Ratio {
  proved require file.can_be_summarized() and weights.size == file.bin_count
  proved require total == weights.sum() and total > 0

  phi = percentiles.find(file, weights, total, percent)
  Ratio(phi.numerator, phi.denominator)
}

// (coarse + fine - 2 median) / (fine - coarse)
fn skew(coarse: Ratio, median: Ratio, fine: Ratio) -> Ratio {
  coarse.plus(fine).minus(median).minus(median).over(fine.minus(coarse))
}
