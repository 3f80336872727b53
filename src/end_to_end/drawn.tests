// Files whose samples and endings are drawn by the tests.
import ../instrument

// Most bit patterns would get a record refused, so this leans toward valid ones, zeros, ties and
// totals near 1.
type Fraction = any_pattern(u16) | valid(ValidPattern) | empty | tied | near_half(NearHalf)
type ValidPattern = u16 where it < 0x7c00
type NearHalf = u16 where 0x3700 <= it <= 0x3880  // from 0.4375 to 0.5625

fn Fraction.bits(self) -> u16 {
  match self {
    :any_pattern(bits) => bits
    :valid(bits) => bits
    :empty => instrument.pattern_of(0.0)
    :tied => instrument.pattern_of(0.25)
    :near_half(bits) => bits
  }
}

pub type DrawnSample { pub number: u32, fractions: [Fraction; 3] }

pub fn DrawnSample.patterns(self) -> List<u16> { @fractions.map(fraction => fraction.bits()) }

// A file of the right length, with three bins from -1 phi.
pub fn file(samples: [DrawnSample]) -> List<u8> {
  records = samples.map(sample => instrument.record_of_patterns(sample.number, sample.patterns()))
  instrument.file(3, records)
}

pub type Ending = intact | cut_by(u8) | extra_byte

pub fn Ending.applied_to(self, bytes: [u8]) -> List<u8> {
  match self {
    :intact => bytes
    :cut_by(count) => bytes[..max(bytes.size - count, 0)]
    :extra_byte => bytes + [0]
  }
}
