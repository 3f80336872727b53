// Exact fractions. A statistic's numerator can take over 300 bits, and a float could round it to
// the wrong side of a half. The percentiles that it's made from are small enough to be an ExactPhi.
import big { Integer }

// It isn't kept in lowest terms.
pub type Ratio { numerator: Integer, denominator: Integer }
  claim @denominator.value() > 0

pub fn Ratio.new(numerator: i128, denominator: i128) -> Ratio {
  proved require denominator > 0

  Ratio { numerator: Integer.from_i128(numerator), denominator: Integer.from_i128(denominator) }
}

pub spec fn Ratio.is_positive(self) -> Bool { @numerator.value() > 0 }

pub spec fn Ratio.is_below(self, other: Ratio) -> Bool {
  @numerator.value() * other.denominator.value() < other.numerator.value() * @denominator.value()
}

pub fn Ratio.plus(self, other: Ratio) -> Ratio {
  Ratio {
    numerator: @numerator.mul(other.denominator).add(other.numerator.mul(@denominator)),
    denominator: @denominator.mul(other.denominator),
  }
}

pub fn Ratio.minus(self, other: Ratio) -> Ratio {
  claim result.is_positive() == other.is_below(self)

  Ratio {
    numerator: @numerator.mul(other.denominator).sub(other.numerator.mul(@denominator)),
    denominator: @denominator.mul(other.denominator),
  }
}

pub fn Ratio.over(self, divisor: Ratio) -> Ratio {
  proved require divisor.is_positive()

  Ratio {
    numerator: @numerator.mul(divisor.denominator),
    denominator: @denominator.mul(divisor.numerator),
  }
}

// Rounds to three decimals, with halves away from zero. What rounds to zero has no sign.
pub fn Ratio.three_decimals(self) -> Text {
  thousandths = @numerator.mul_int(1000).div_rounded(@denominator, :half_up) else never
  sign = if thousandths.negative { "-" } else { "" }
  digits = thousandths.magnitude.decimal().pad_start(4, '0')
  "{sign}{digits.first_bytes(digits.size - 3)}.{digits.last_bytes(3)}"
}
