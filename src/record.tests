import ./instrument { infinity, largest, nan, smallest }

fn decode_fractions(fractions: [F64]) -> List<Int> fails Refusal {
  rounding.to_hundredths(decode(instrument.record(1, fractions), u16(fractions.size)).weights)
}

test "a record, worked by hand" {
  bytes: [u8; 10] = [2, 1, 0, 0, 0x00, 0x34, 0x00, 0x38, 0x00, 0x34]
  expect sample_number(bytes) == 258
  expect decode(bytes, 3).weights == [1 << 22, 1 << 23, 1 << 22]
  expect rounding.to_hundredths(decode(bytes, 3).weights) == [2500, 5000, 2500]
}

test "fractions are scaled by their own total" {
  expect decode_fractions([0.25, 0.25, 0.25]) == [3334, 3333, 3333]
  expect decode_fractions([largest, largest]) == [5000, 5000]
  expect decode_fractions([0.0, smallest, -0.0]) == [0, 10_000, 0]
  expect decode_fractions([smallest, largest]) == [0, 10_000]
}

test "a bad fraction is refused in any bin" {
  bin = each(0..3)
  (bad, flaw) = each((nan, Flaw.nan), (infinity, Flaw.infinite), (-0.5, Flaw.negative))
  var fractions = [0.5; 3]
  fractions[bin] = bad
  expect decode_fractions(fractions) fails :bad_fraction(u16(bin), flaw)
}

test "a refusal names the first bad fraction" {
  expect decode_fractions([0.0, -0.5, nan]) fails :bad_fraction(1, :negative)
}

test "a record of zeros is refused, whatever their signs" {
  expect decode_fractions([0.0, each(0.0, -0.0)]) fails :all_zero
}
