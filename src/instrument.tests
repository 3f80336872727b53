// Writes bytes as the instrument does, for other tests to decode.
import half { F16 }
import ./header { Header }

// The fractions that are awkward to write as decimals.
pub const sixth = 1.0 / 6.0
pub const third = 1.0 / 3.0
pub const two_thirds = 2.0 / 3.0
pub const smallest = 1.0 / 16_777_216.0
pub const largest = 65_504.0
pub const infinity = F64.infinity()
pub const nan = F64.nan()

// The bit pattern of the nearest 16-bit float.
pub fn pattern_of(fraction: F64) -> u16 { F16.from_f64(fraction).bits() }

test pattern_of {
  -0.0     => 0x8000
  smallest => 0x0001
  0.1      => 0x2e66
  third    => 0x3555
  -0.5     => 0xb800
  largest  => 0x7bff
  infinity => 0x7c00
  nan      => 0x7e00
}

pub fn record(number: u32, fractions: [F64]) -> List<u8> {
  record_of_patterns(number, fractions.map(pattern_of))
}

pub fn record_of_patterns(number: u32, patterns: [u16]) -> List<u8> {
  var bytes = List<u8>()
  bytes.put_le32(number)
  for bits in patterns { bytes.put_le16(bits) }
  bytes
}

// A whole file, whose bins are each one phi wide and begin at -1 phi.
pub fn file(bin_count: u16, records: [List<u8>]) -> List<u8> {
  file_with_bins(-10_000, 10_000, bin_count, records)
}

pub fn file_with_bins(
  first_edge: i32,
  bin_width: u16,
  bin_count: u16,
  records: [List<u8>],
) -> List<u8> {
  var bytes = copy "LSZ1".bytes
  bytes.put_le32(u32(records.size))
  bytes.put_le32(u32.wrap(first_edge))
  bytes.put_le16(bin_width)
  bytes.put_le16(bin_count)
  for sample in records { bytes.extend(sample) }
  bytes
}

// The same file, with a header that promises `record_count` records, whatever it holds.
pub fn promising(record_count: u32, whole_file: [u8]) -> List<u8> {
  concat([whole_file[..4], record_count.le_bytes(), whole_file[8..]])
}

// A header for a sample's bins. The edge and the width are in ten-thousandths of a phi.
pub fn bins(first_edge: Int, bin_width: Int, bin_count: Int) -> Header {
  Header {
    record_count: 1,
    first_edge: i32(first_edge),
    bin_width: u16(bin_width),
    bin_count: u16(bin_count),
  }
}
