import ./instrument
import ./rounding { Weight, heaviest }

// The bins are one phi wide, from -1 phi.
fn percentile(weights: [Weight], percent: Percent) -> ExactPhi {
  find(instrument.bins(-10_000, 10_000, weights.size), Sample(1, weights), percent)
}

fn ExactPhi.equals(self, numerator: Int, denominator: Int) -> Bool {
  @numerator * denominator == numerator * @denominator
}

test "sediment is spread evenly in phi between a bin's edges" {
  expect percentile([7], 16).equals(-84, 100)
  expect percentile([0, 1, 3], 50).equals(4, 3)
  expect percentile([0, 1, 3], 25).equals(1, 1)
}

test "a percentile that holds across empty bins is the middle of them" {
  expect percentile([1, 0, 1], 50).equals(1, 2)
  expect percentile([0, 1, 0, 0, 9, 0], 10).equals(2, 1)
}

test "the least sediment takes a percentile to one side of the empty bins" {
  heavy = 1 << 39
  expect percentile([heavy + 1, 0, heavy], 50).equals(-1, 2 * (heavy + 1))
  expect percentile([heavy, 0, heavy + 1], 50).equals(2 * heavy + 3, 2 * (heavy + 1))
}

test "the most bins, with the heaviest weights" {
  weights = List.filled(65_535, Weight(heaviest))
  file = instrument.bins(-65_535, 4, 65_535)
  expect find(file, Sample(1, weights), 95).equals(280 * 65_535, 1_000_000)
}

fn size_at(numerator: i128, denominator: i128) -> Text {
  ExactPhi { numerator, denominator }.micrometres().to_fixed(3)
}

test size_at {
  -12, 1 => "4096000.000"
  0, 1   => "1000.000"
  5, 2   => "176.777"
  7, 1   => "7.813"
  20, 1  => "0.001"
}
