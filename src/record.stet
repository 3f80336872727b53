// One sample's record. Its numbers are little-endian.
//
//   u32       the sample's number
//   the rest  a 16-bit float for each bin, which is its volume fraction
import ./fractions { Flaw }
import ./rounding { Weight }

const number_size = 4

pub type Refusal = bad_fraction(bin: u16, flaw: Flaw) | all_zero

pub fn size(bin_count: u16) -> Size { number_size + 2 * Int(bin_count) }

pub fn sample_number(record: [u8]) -> u32 {
  require record.size >= number_size

  record.load_le32(0)
}

// Returns each bin's share of the sample, in hundredths of a percent. If several fractions are
// bad, the refusal names the first.
pub fn decode(record: [u8], bin_count: u16) -> List<Int> fails Refusal {
  require record.size == size(bin_count)

  // A record is accepted exactly when all of its fractions are valid, and one is above zero.
  claim succeeds
    == ((every bin in 0..bin_count { weight_in(record, bin) is not none })
      and any bin in 0..bin_count { weight_in(record, bin) is some(weight) and weight > 0 })
  claim if succeeds { result.size == bin_count and result.sum() == 10_000 }

  var weights = List.filled(bin_count, Weight(0))
  for bin in 0..weights.size {
    bits = record.load_le16(number_size + 2 * bin)
    weights[bin] = fractions.to_weight(bits) catch flaw { fail :bad_fraction(u16(bin), flaw) }
  }

  if weights.all(weight => weight == 0) { fail :all_zero }
  rounding.to_hundredths(weights)
}

// A bin's weight, or none if its fraction isn't valid.
spec fn weight_in(record: [u8], bin: Int) -> Int? {
  bits = try record.le16(4 + 2 * bin)
  if fractions.to_weight(bits) returns weight { weight } else { none }
}
