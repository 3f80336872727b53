fn text_of(numerator: i128, denominator: i128) -> Text {
  Ratio(numerator, denominator).three_decimals()
}

test text_of {
  0, 1         => "0.000"
  2, 3         => "0.667"
  1, 16        => "0.063"
  -1, 16       => "-0.063"
  -1, 2000     => "-0.001"
  -1, 2001     => "0.000"
  19_999, 2000 => "10.000"
  -12_345, 1   => "-12345.000"
}

test "arithmetic, worked by hand" {
  expect Ratio(1, 2).plus(Ratio(1, 3)).three_decimals() == "0.833"
  expect Ratio(1, 3).minus(Ratio(1, 2)).three_decimals() == "-0.167"
  expect Ratio(-1, 2).over(Ratio(4, 3)).three_decimals() == "-0.375"
}

test "the least amount decides which way a half goes" {
  huge = Ratio(i128.max_value(), 1)
  least = Ratio(1, 1).over(huge).over(huge)
  expect Ratio(1, 16).minus(least).three_decimals() == "0.062"
  expect Ratio(1, 16).minus(least).plus(least).three_decimals() == "0.063"
}

test "is written as a Decimal is" (numerator: i32, denominator: u16) {
  expected = Thousandths.from_ratio(numerator, denominator, :half_up) else return
  expect text_of(numerator, denominator) == expected.text()
}

type Thousandths = Decimal(3)
