// One sample's record. Its numbers are little-endian.
//
//   u32       the sample's number
//   the rest  a 16-bit float for each bin, which is its volume fraction
import ./fractions { Flaw, flaw_of, steps_of }
import ./rounding { Weight }
import ./samples { Sample }

const number_size = 4

pub type Refusal = bad_fraction(bin: u16, flaw: Flaw) | all_zero

pub fn size(bin_count: u16) -> Size { number_size + 2 * Int(bin_count) }

pub fn sample_number(record: [u8]) -> u32 {
  require record.size >= number_size

  record.load_le32(0)
}

// If several fractions are bad, the refusal names the first.
pub fn decode(record: [u8], bin_count: u16) -> Sample fails Refusal {
  require record.size == size(bin_count)

  // A record is accepted exactly when none of its fractions has a flaw, and one is above zero.
  claim succeeds == is_acceptable(record, bin_count)
  claim if succeeds { is_read_from(result, record, bin_count) }
  claim if succeeds { result.weights.size == bin_count }
  claim if fails refusal { is_reason(refusal, record, bin_count) }

  var weights = List.filled(bin_count, Weight(0))
  for bin in 0..weights.size {
    bits = record.load_le16(number_size + 2 * bin)
    weights[bin] = fractions.to_weight(bits) catch flaw { fail :bad_fraction(u16(bin), flaw) }
  }

  if weights.all(weight => weight == 0) { fail :all_zero }
  Sample(sample_number(record), weights)
}

// The bit pattern of a bin's fraction.
spec fn bits_in(record: [u8], bin: Int) -> u16 { record.le16(4 + 2 * bin) else 0 }

pub spec fn weights_in(record: [u8], bin_count: Int) -> [Int] {
  range_list(0, bin_count).map(bin => steps_of(bits_in(record, bin)))
}

// The sample's number, weights and total are the record's own.
pub spec fn is_read_from(sample: Sample, record: [u8], bin_count: Int) -> Bool {
  record.le32(0) == sample.number
    and sample.weights == weights_in(record, bin_count)
    and sample.total_weight == weights_in(record, bin_count).sum()
}

pub spec fn is_acceptable(record: [u8], bin_count: Int) -> Bool {
  (every bin in 0..bin_count { flaw_of(bits_in(record, bin)) is none })
    and any bin in 0..bin_count { steps_of(bits_in(record, bin)) > 0 }
}

// The fractions' exact total is below 0.95 or above 1.05.
pub spec fn is_suspect(record: [u8], bin_count: Int) -> Bool {
  not (95 << 24 <= 100 * weights_in(record, bin_count).sum() <= 105 << 24)
}

// A refusal names the first bad bin and that bin's flaw, or else every fraction is 0 or -0.
pub spec fn is_reason(refusal: Refusal, record: [u8], bin_count: Int) -> Bool {
  match refusal {
    :bad_fraction(bad, flaw) => bad < bin_count
      and flaw_of(bits_in(record, bad)) == flaw
      and every bin in 0..Int(bad) { flaw_of(bits_in(record, bin)) is none }
    :all_zero => every bin in 0..bin_count { bits_in(record, bin) is 0x0000 | 0x8000 }
  }
}
