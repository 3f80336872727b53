// Writes bytes as the instrument does, for other tests to decode.

// Bit patterns of 16-bit floats.
pub const zero: u16 = 0x0000
pub const minus_zero: u16 = 0x8000
pub const smallest: u16 = 0x0001
pub const quarter: u16 = 0x3400
pub const one_half: u16 = 0x3800
pub const minus_half: u16 = 0xb800
pub const largest: u16 = 0x7bff
pub const infinity: u16 = 0x7c00
pub const nan: u16 = 0x7e00

pub fn record(number: u32, fractions: [u16]) -> List<u8> {
  var bytes = List<u8>()
  bytes.put_le32(number)
  for bits in fractions { bytes.put_le16(bits) }
  bytes
}
