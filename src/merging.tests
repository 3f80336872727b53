import ./model
import ./rounding { heaviest }

test "bins are merged from the coarse end, and those left over make one more" {
  expect merged_shares([1, 2, 2, 1, 2], 1) == [1250, 2500, 2500, 1250, 2500]
  expect merged_shares([1, 2, 2, 1, 2], 2) == [3750, 3750, 2500]
  expect merged_shares([1, 2, 2, 1, 2], 3) == [6250, 3750]
  expect merged_shares([1, 2, 2, 1, 2], each(5, 6, 65_535)) == [10_000]
}

test "the rounding rules win where the sums of the cells would break them" {
  // The sums would be 5001 and 4999, which is below the floor.
  expect merged_shares([1; 6], 3) == [5000, 5000]

  // They'd be 3334, 3333 and 3333, though the last bin is the fullest.
  expect merged_shares([1_000_000, 1_000_000, 1_000_000, 1_000_000, 2_000_001], 2)
    == [3333, 3333, 3334]

  // They'd be 10,000 and 0.
  expect merged_shares(List.filled(20_000, Weight(1)), 10_000) == [5000, 5000]
}

test "a tie goes to the coarser merged bin, and an empty one stays empty" {
  expect merged_shares([0, 0, 1, 1, 0, 2, 2], 2) == [0, 3334, 3333, 3333]
}

test "the most bins, with the heaviest weights" {
  weights = List.filled(65_535, Weight(heaviest))
  expect merged_shares(weights, 65_535) == [10_000]
  expect merged_shares(weights, 65_534) == [10_000, 0]
  expect merged_shares(weights, 21_845) == [3334, 3333, 3333]
}

type SmallGroup = Int where 1 <= it <= 8

test "matches the model" (weights: List<Weight>, group_size: SmallGroup) {
  if weights.all(weight => weight == 0) { return }
  merged = model.merge(weights.map(weight => Int(weight)), group_size)
  expect merged_shares(weights, group_size) == model.largest_remainder(merged)
}

test "a merged bin is the sum of its cells if none of them was rounded" (
  cuts: List<u16>,
  group_size: SmallGroup,
) {
  edges = ([0, 10_000] + cuts.map(cut => Int(cut) % 10_001)).sorted()
  cells = List.filled_by(edges.size - 1, bin => edges[bin + 1] - edges[bin])
  expect merged_shares(cells.map(cell => Weight(cell)), group_size)
    == model.merge(cells, group_size)
}
