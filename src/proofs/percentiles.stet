part of percentiles

proof fn sums_grow(weights: [Int], count: Int) {
  require 0 <= count <= weights.size and every weight in weights { weight >= 0 }
  claim every fewer in 0..=count { weights[..fewer].sum() <= weights[..count].sum() }
  claim every more in count..=weights.size { weights[..count].sum() <= weights[..more].sum() }
}

proof fn all_coarser(file: Header, weights: [Int], phi: ExactPhi) {
  require file.edge_at(weights.size) * phi.denominator <= 10_000 * phi.numerator
  claim coarser_than(file, weights, phi) == weights.sum() * file.bin_width * phi.denominator

  if weights.size > 0 {
    prove width_coarser(file, weights.size - 1, phi) == file.bin_width * phi.denominator
    all_coarser(file, weights[..weights.size - 1], phi)
  }
}

// The bins from `count` on add nothing if each is empty or finer than `phi`.
proof fn rest_adds_nothing(file: Header, weights: [Int], phi: ExactPhi, count: Int, finer: Int) {
  require 0 <= count <= weights.size
  require 10_000 * phi.numerator <= file.edge_at(finer) * phi.denominator
  require every bin in count..min(finer, weights.size) { weights[bin] == 0 }
  claim coarser_than(file, weights, phi) == coarser_than(file, weights[..count], phi)

  if weights.size > count {
    bin = weights.size - 1
    rest_adds_nothing(file, weights[..bin], phi, count, finer)
  }
}

proof fn inside_bin(
  file: Header,
  weights: [Int],
  phi: ExactPhi,
  bin: Int,
  wanted: Int,
  percent: Int,
) {
  require 0 <= bin < weights.size and 0 < wanted < 100 * weights[bin]
  require wanted == percent * weights.sum() - 100 * weights[..bin].sum()
  require phi.numerator == file.edge_at(bin) * 100 * weights[bin] + file.bin_width * wanted
  require phi.denominator == 1_000_000 * weights[bin]
  claim is_percentile(phi, file, weights, percent)

  prove width_coarser(file, bin, phi) == 10_000 * file.bin_width * wanted

  all_coarser(file, weights[..bin], phi)
  rest_adds_nothing(file, weights, phi, bin + 1, bin + 1)
}

proof fn inside_run(file: Header, weights: [Int], phi: ExactPhi, from: Int, to: Int) {
  require 0 <= from <= to <= weights.size and every bin in from..to { weights[bin] == 0 }
  require phi.numerator == file.edge_at(from) + file.edge_at(to) and phi.denominator == 20_000
  claim coarser_than(file, weights, phi) == weights[..from].sum() * file.bin_width * phi.denominator

  all_coarser(file, weights[..from], phi)
  rest_adds_nothing(file, weights, phi, from, to)
}

proof fn width_grows(file: Header, bin: Int, low: ExactPhi, high: ExactPhi) {
  require not high.is_below(low)
  claim width_coarser(file, bin, low) * high.denominator
    <= width_coarser(file, bin, high) * low.denominator
}

proof fn amount_grows(file: Header, weights: [Int], low: ExactPhi, high: ExactPhi) {
  require not high.is_below(low) and every weight in weights { weight >= 0 }
  claim coarser_than(file, weights, low) * high.denominator
    <= coarser_than(file, weights, high) * low.denominator

  if weights.size > 0 {
    bin = weights.size - 1
    amount_grows(file, weights[..bin], low, high)
    width_grows(file, bin, low, high)
  }
}

proof fn run_ends_before_last(edge: Int, width: Int, weights: [Int]) {
  require weights.sum() > 0
  claim first_filled_edge(edge, width, weights + [0]) == first_filled_edge(edge, width, weights)

  if weights[0] == 0 { run_ends_before_last(edge + width, width, weights[1..]) }
}
