// Reads a bin's 16-bit volume fraction as a whole number, so that nothing is lost before rounding.
import half { F16 }
import ./rounding { Weight }

// Why a 16-bit float can't be a volume fraction.
pub table Flaw | description: Str {
  nan          | "NaN"
  infinite     | "infinite"
  negative     | "negative"
}

// Every finite F16 is a whole multiple of the smallest one, 2^-24.
const steps_in_one: F32 = 16_777_216.0
const largest: F32 = 65_504.0

// Returns the fraction's exact value in steps of 2^-24. -0 is zero, and isn't negative.
pub inline fn to_weight(bits: u16) -> Weight fails Flaw {
  fraction = F16.from_bits(bits).to_f32()
  if 0.0 <= fraction <= largest {
    return (fraction * steps_in_one).to_int(0, 65_504 << 24) else panic("the fraction is in range")
  }

  fail if fraction.is_nan() {
    :nan
  } else if fraction.abs() > largest {
    :infinite
  } else {
    :negative
  }
}
