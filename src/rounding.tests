import ./model

// The largest Weight.
pub const heaviest = (1 << 40) - 1

expect to_hundredths([5]) == [10_000]
expect to_hundredths([1, 0, 3]) == [2500, 0, 7500]

test "the spare hundredths go to the largest remainders" {
  // The exact shares are 1428.57, 2857.14 and 5714.29.
  expect to_hundredths([1, 2, 4]) == [1429, 2857, 5714]
  expect to_hundredths([4, 2, 1]) == [5714, 2857, 1429]
}

test "a tie goes to the bin with the lower index" {
  // Rounding each bin on its own would give 99.99% for the first, and 100.02% for the second.
  expect to_hundredths([0, 1, 1, 1]) == [0, 3334, 3333, 3333]
  expect to_hundredths([1; 6]) == [1667, 1667, 1667, 1667, 1666, 1666]

  // Bins of different weights can tie too, as 0.5 and 9999.5 do.
  expect to_hundredths([1, 19_999]) == [1, 9999]
  expect to_hundredths([19_999, 1]) == [10_000, 0]
}

test "the smallest difference between two weights isn't a tie" {
  expect to_hundredths([heaviest - 1, heaviest - 1, heaviest]) == [3333, 3333, 3334]
  expect wide_to_hundredths([1 << 61, 1 << 61, (1 << 61) + 1]) == [3333, 3333, 3334]
}

test "the most bins, with the heaviest weights" {
  hundredths = to_hundredths(List.filled(65_535, Weight(heaviest)))
  expect hundredths == List.filled(10_000, 1) + List.filled(55_535, 0)
}

fn expect_matches_model(weights: [Weight]) {
  if weights.all(weight => weight == 0) { return }
  plain = weights.map(weight => Int(weight))
  expected = model.largest_remainder(plain)
  expect to_hundredths(weights) == expected

  // Scaling the weights doesn't change their shares.
  scale = Int.max_value() / plain.sum()
  expect wide_to_hundredths(plain.map(weight => weight * scale)) == expected
}

test "matches the model" (weights: List<Weight>) { expect_matches_model(weights) }

test "matches the model when many bins tie" (levels: [Weight; 3], picks: List<u8>) {
  expect_matches_model(picks.map(pick => levels[pick % 3]))
}

test "matches the model on every small sample" {
  for digits in 0..7 * 7 * 7 * 7 {
    expect_matches_model(List.filled_by(4, bin => Weight(digits / 7.pow(bin) % 7)))
  }
}
