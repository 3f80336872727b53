part of classes

// No sediment lies outside the four classes, and its amount fits in an Int.
proof fn all_is_in_range(file: Header, weights: [Int]) {
  require -120_000 <= file.first_edge and file.edge_at(weights.size) <= 200_000
  require every weight in weights { 0 <= weight < 1 << 40 }
  claim coarser_than(file, weights, -120_000) == 0
  claim coarser_than(file, weights, 200_000) == weights.sum() * file.bin_width
  claim weights.sum() * file.bin_width <= (weights.size * file.bin_width) << 40

  if weights.size > 0 { all_is_in_range(file, weights[..weights.size - 1]) }
}

proof fn empty_bin_adds_nothing(file: Header, weights: [Int], wider: Header, phi: Int) {
  require wider.bin_width == file.bin_width
  claim if wider.first_edge == file.first_edge - file.bin_width {
    coarser_than(wider, [0] + weights, phi) == coarser_than(file, weights, phi)
  }

  claim if wider.first_edge == file.first_edge {
    coarser_than(wider, weights, phi) == coarser_than(file, weights, phi)
  }

  if weights.size > 0 {
    prove ([0] + weights)[..weights.size] == [0] + weights[..weights.size - 1]
    empty_bin_adds_nothing(file, weights[..weights.size - 1], wider, phi)
  }
}
