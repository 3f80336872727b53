// Writes bytes as the instrument does, for other tests to decode.
import ./header { Header }

// Bit patterns of 16-bit floats.
pub const zero: u16 = 0x0000
pub const minus_zero: u16 = 0x8000
pub const smallest: u16 = 0x0001
pub const sixth: u16 = 0x3155
pub const quarter: u16 = 0x3400
pub const third: u16 = 0x3555
pub const one_half: u16 = 0x3800
pub const two_thirds: u16 = 0x3955
pub const one: u16 = 0x3c00
pub const minus_half: u16 = 0xb800
pub const largest: u16 = 0x7bff
pub const infinity: u16 = 0x7c00
pub const nan: u16 = 0x7e00

pub fn record(number: u32, fractions: [u16]) -> List<u8> {
  var bytes = List<u8>()
  bytes.put_le32(number)
  for bits in fractions { bytes.put_le16(bits) }
  bytes
}

// A whole file, whose bins are each one phi wide and begin at -1 phi.
pub fn file(bin_count: u16, records: [List<u8>]) -> List<u8> {
  file_with_bins(-10_000, 10_000, bin_count, records)
}

pub fn file_with_bins(
  first_edge: i32,
  bin_width: u16,
  bin_count: u16,
  records: [List<u8>],
) -> List<u8> {
  var bytes = copy "LSZ1".bytes
  bytes.put_le32(u32(records.size))
  bytes.put_le32(u32.wrap(first_edge))
  bytes.put_le16(bin_width)
  bytes.put_le16(bin_count)
  for sample in records { bytes.extend(sample) }
  bytes
}

// The same file, with a header that promises `record_count` records, whatever it holds.
pub fn promising(record_count: u32, whole_file: [u8]) -> List<u8> {
  concat([whole_file[..4], record_count.le_bytes(), whole_file[8..]])
}

// A header for a sample's bins. The edge and the width are in ten-thousandths of a phi.
pub fn bins(first_edge: Int, bin_width: Int, bin_count: Int) -> Header {
  Header {
    record_count: 1,
    first_edge: i32(first_edge),
    bin_width: u16(bin_width),
    bin_count: u16(bin_count),
  }
}
