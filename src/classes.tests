import ./instrument
import ./model
import ./rounding { heaviest }

fn shares(first_edge: Int, bin_width: Int, weights: [Weight]) -> List<Int> {
  class_shares(instrument.bins(first_edge, bin_width, weights.size), weights)
}

test "a bin that ends at a boundary puts nothing past it" {
  expect shares(-20_000, 10_000, [1, 3]) == [2500, 7500, 0, 0]
  expect shares(40_000, 40_000, [1]) == [0, 0, 10_000, 0]
  expect shares(-120_000, 10_000, [1; 32]) == [3438, 1562, 1250, 3750]
}

test "a bin that straddles boundaries is split by width" {
  expect shares(30_000, 30_000, [1]) == [0, 3333, 6667, 0]
  expect shares(-15_000, 60_000, [1]) == [834, 8333, 833, 0]
}

test "a tie goes to the coarser class" {
  expect shares(0, 30_000, [1, 1, 1]) == [0, 4445, 4444, 1111]
  expect shares(0, 40_000, [1, 1, 1]) == [0, 3334, 3333, 3333]
}

test "the widest range of bins, with the heaviest weights" {
  expect shares(-120_000, 5, List.filled(64_000, Weight(heaviest))) == [3438, 1562, 1250, 3750]
}

test "matches the model near each boundary" (weights: [Weight; 5], width: u8, before: u8) {
  if weights.sum() == 0 { return }
  bin_width = 1 + Int(width) % 50
  plain = weights.map(weight => Int(weight))
  for boundary in [-10_000, 40_000, 80_000] {
    first_edge = boundary - before
    expect shares(first_edge, bin_width, weights) == model.classes(first_edge, bin_width, plain)
  }
}
