// Sums a sample up as its classes, three sizes, and Folk and Ward's statistics.
import ./classes
import ./header { Header }
import ./percentiles { ExactPhi, Percent }
import ./ratio { Ratio }
import ./samples { Sample }
import ./summary_bins { adds_empty_end, can_be_summarized }

// All that a sample's row is made from, besides its number and total. Only the classes are rounded.
pub type Summary {
  pub readonly classes: List<Int>,  // gravel, sand, silt and clay, in hundredths of a percent
  p5: ExactPhi,
  p10: ExactPhi,
  p16: ExactPhi,
  p25: ExactPhi,
  p50: ExactPhi,
  p75: ExactPhi,
  p84: ExactPhi,
  p90: ExactPhi,
  p95: ExactPhi,
}
  // D90's phi is below D50's, and that's below D10's.
  claim @p10.is_below(@p50) and @p50.is_below(@p90)

  // No statistic divides by zero.
  claim @p5.is_below(@p95) and @p16.is_below(@p84) and @p25.is_below(@p75)

// It's `simd` so that the loops inlined into it can use the processor's newer instructions.
pub simd fn summarize(file: Header, sample: Sample) -> Summary {
  proved require can_be_summarized(file) and sample.weights.size == file.bin_count

  // Each part is just what these calls give, whose own claims say the rest.
  claim result.classes == classes.class_shares(file, sample.weights)
  claim result.p5 == percentiles.find(file, sample, 5)
  claim result.p10 == percentiles.find(file, sample, 10)
  claim result.p16 == percentiles.find(file, sample, 16)
  claim result.p25 == percentiles.find(file, sample, 25)
  claim result.p50 == percentiles.find(file, sample, 50)
  claim result.p75 == percentiles.find(file, sample, 75)
  claim result.p84 == percentiles.find(file, sample, 84)
  claim result.p90 == percentiles.find(file, sample, 90)
  claim result.p95 == percentiles.find(file, sample, 95)

  p5 = percentiles.find(file, sample, 5)
  p10 = percentiles.find(file, sample, 10)
  p16 = percentiles.find(file, sample, 16)
  p25 = percentiles.find(file, sample, 25)
  p50 = percentiles.find(file, sample, 50)
  p75 = percentiles.find(file, sample, 75)
  p84 = percentiles.find(file, sample, 84)
  p90 = percentiles.find(file, sample, 90)
  p95 = percentiles.find(file, sample, 95)
  proof percentiles.are_in_order(file, sample.weights, p10, 10, p50, 50)
  proof percentiles.are_in_order(file, sample.weights, p50, 50, p90, 90)
  proof percentiles.are_in_order(file, sample.weights, p5, 5, p95, 95)
  proof percentiles.are_in_order(file, sample.weights, p16, 16, p84, 84)
  proof percentiles.are_in_order(file, sample.weights, p25, 25, p75, 75)

  Summary {
    classes: classes.class_shares(file, sample.weights),
    p5,
    p10,
    p16,
    p25,
    p50,
    p75,
    p84,
    p90,
    p95,
  }
}

// D10, D50 and D90, in micrometres. A size says how much is finer, and a percentile how much is
// coarser.
pub fn Summary.sizes(self) -> [F64; 3] {
  [@p90.micrometres(), @p50.micrometres(), @p10.micrometres()]
}

pub fn Summary.mean(self) -> Ratio {
  @p16.to_ratio().plus(@p50.to_ratio()).plus(@p84.to_ratio()).over(Ratio(3, 1))
}

pub fn Summary.sorting(self) -> Ratio {
  span(@p16, @p84).over(Ratio(4, 1)).plus(span(@p5, @p95).over(Ratio(66, 10)))
}

pub fn Summary.skewness(self) -> Ratio {
  skew(@p16, @p50, @p84).plus(skew(@p5, @p50, @p95)).over(Ratio(2, 1))
}

pub fn Summary.kurtosis(self) -> Ratio {
  span(@p5, @p95).over(span(@p25, @p75)).over(Ratio(244, 100))
}

// (coarse + fine - 2 median) / (fine - coarse)
fn skew(coarse: ExactPhi, median: ExactPhi, fine: ExactPhi) -> Ratio {
  proved require coarse.is_below(fine)

  span(median, fine).minus(span(coarse, median)).over(span(coarse, fine))
}

fn span(coarse: ExactPhi, fine: ExactPhi) -> Ratio {
  claim result.is_positive() == coarse.is_below(fine)

  fine.to_ratio().minus(coarse.to_ratio())
}

// An empty bin at either end changes nothing, and so nor does any number of them.
pub proof fn empty_ends_change_nothing(
  file: Header,
  sample: Sample,
  wider: Header,
  padded: Sample,
) {
  require can_be_summarized(file) and can_be_summarized(wider)
  require sample.weights.size == file.bin_count
  require adds_empty_end(file, sample.weights, wider, padded.weights)
  claim padded.total_weight == sample.total_weight
  claim summarize(wider, padded) == summarize(file, sample)

  total = sample.total_weight
  prove padded.total_weight == total and total > 0
  classes.ignore_empty_ends(file, sample.weights, wider, padded.weights)
  prove every percent: Percent {
    percentiles.find(wider, padded, percent) == percentiles.find(file, sample, percent)
  } by {
    percentiles.ignore_empty_ends(file.first_edge, file.bin_width, sample.weights, percent * total)
  }
}
