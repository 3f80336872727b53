part of fractions

// The prover can't follow a float that's made from bits. But there are only 65,536 patterns, so the
// build tries each of them, and this proof is that it leaves none out.
proof fn every_pattern_is_read_right(bits: u16) {
  claim is_read_right(bits)

  prove checked.count == pattern_count
}

const pattern_count = 1 << 16
const checked: CheckedPatterns = check_patterns()

type CheckedPatterns { count: Int }
  claim every bits: u16 {
    if bits < @count { is_read_right(bits) }
  }

// Stops at the first pattern that's misread.
fn check_patterns() -> CheckedPatterns {
  for count in 0..pattern_count {
    // All the patterns before this one have passed.
    invariant every bits: u16 {
      if bits < count { is_read_right(bits) }
    }

    if not is_read_right(u16(count)) { return CheckedPatterns { count } }
  }

  CheckedPatterns { count: pattern_count }
}

// The build can't run a spec function, so this says again what `flaw_of` and `steps_of` do.
fn is_read_right(bits: u16) -> Bool {
  exponent = Int(bits) / 1024 % 32
  mantissa = Int(bits) % 1024
  weight = read_as_float(bits) catch flaw {
    return match flaw {
      :nan => exponent == 31 and mantissa != 0
      :infinite => exponent == 31 and mantissa == 0
      :negative => exponent != 31 and bits > 0x8000
    }
  }

  steps = if exponent == 0 { mantissa } else { (1024 + mantissa) << (exponent - 1) }
  exponent != 31 and bits <= 0x8000 and weight == steps
}
