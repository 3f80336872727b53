part of classes

// No sediment lies outside the four classes, and its amount fits in an Int.
proof fn all_is_in_range(file: Header, weights: [Int]) {
  require -120_000 <= file.first_edge and file.edge_at(weights.size) <= 200_000
  require every weight in weights { 0 <= weight < 1 << 40 }
  claim coarser_than(file, weights, -120_000) == 0
  claim coarser_than(file, weights, 200_000) == weights.sum() * file.bin_width
  claim weights.sum() * file.bin_width <= (weights.size * file.bin_width) << 40

  if weights.size > 0 { all_is_in_range(file, weights[..weights.size - 1]) }
}
