// An accepted record's contents. Its total is added up here, for both its warning and its summary.
import ./fractions { unit_weight }
import ./ratio { Ratio }
import ./rounding { Weight }

pub type Sample {
  pub readonly number: u32,
  pub readonly weights: List<Weight>,  // each bin's exact fraction, in steps of 2^-24
  pub readonly total_weight: Int,
} where weights.size <= 65_535 and weights.any(weight => weight > 0)
  claim @total_weight == @weights.sum()

pub fn Sample.new(number: u32, take weights: List<Weight>) -> Sample {
  require weights.size <= 65_535, weights.any(weight => weight > 0)

  total_weight = weights.sum()
  Sample { number, weights, total_weight }
}

// Whether the total is within 5% of 1. If it isn't, the record is probably damaged.
pub fn Sample.has_total_near_one(self) -> Bool {
  19 * unit_weight <= 20 * i128(@total_weight) <= 21 * unit_weight
}

pub fn Sample.total_text(self) -> Text { Ratio(@total_weight, unit_weight).three_decimals() }
