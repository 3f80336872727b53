// Reads a bin's 16-bit volume fraction as a whole number, so that nothing is lost before rounding.
part proofs/fractions

import half { F16 }
import ./rounding { Weight }

// Why a 16-bit float can't be a volume fraction.
pub table Flaw | description: Str {
  nan          | "NaN"
  infinite     | "infinite"
  negative     | "negative"
}

// IEEE 754 gives a 16-bit float a sign bit, 5 bits of exponent and 10 of mantissa.
spec fn exponent_of(bits: u16) -> Int { Int(bits) / 1024 % 32 }
spec fn mantissa_of(bits: u16) -> Int { Int(bits) % 1024 }

// What's wrong with a bit pattern, if anything. 0x8000 is -0, which isn't negative.
pub spec fn flaw_of(bits: u16) -> Flaw? {
  if exponent_of(bits) == 31 {
    if mantissa_of(bits) == 0 { Flaw.infinite } else { Flaw.nan }
  } else if bits > 0x8000 {
    Flaw.negative
  } else {
    none
  }
}

// The value of a pattern that has no flaw, in steps of 2^-24.
pub spec fn steps_of(bits: u16) -> Int {
  if exponent_of(bits) == 0 { return mantissa_of(bits) }
  (1024 + mantissa_of(bits)) << (exponent_of(bits) - 1)
}

// The weight of a fraction of 1.
pub const unit_weight = 1 << 24

// Every finite F16 is a whole multiple of the smallest one, 2^-24.
const steps_in_one: F32 = 16_777_216.0
const largest: F32 = 65_504.0

// Returns the fraction's exact value in steps of 2^-24. -0 is zero, and isn't negative.
pub inline fn to_weight(bits: u16) -> Weight fails Flaw {
  claim if succeeds { flaw_of(bits) is none and result == steps_of(bits) }
  claim if fails flaw { flaw_of(bits) == flaw }

  proof every_pattern_is_read_right(bits)
  read_as_float(bits)
}

// This is apart from `to_weight` so that its proof can run it on every pattern.
inline fn read_as_float(bits: u16) -> Weight fails Flaw {
  claim never panics

  fraction = F16.from_bits(bits).to_f32()
  if 0.0 <= fraction <= largest {
    return (fraction * steps_in_one).to_int(0, 65_504 << 24) else panic("the fraction is in range")
  }

  fail if fraction.is_nan() {
    :nan
  } else if fraction.abs() > largest {
    :infinite
  } else {
    :negative
  }
}
