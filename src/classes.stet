// Divides a sample among gravel, sand, silt and clay.
import ./header { Header, coarsest_phi, finest_phi, one_phi }
import ./rounding { Weight, is_rounding }

// The classes and their edges in phi. They're in the order of the columns, which also settles ties.
table Class | coarse: Int  | fine: Int {
  gravel    | coarsest_phi | -1
  sand      | -1           | 4
  silt      | 4            | 8
  clay      | 8            | finest_phi
}

// Each class's exact amount, in proportion to the others.
pub spec fn amounts(file: Header, weights: [Int]) -> [Int] {
  gravel = coarser_than(file, weights, -10_000)
  to_sand = coarser_than(file, weights, 40_000)
  to_silt = coarser_than(file, weights, 80_000)
  [gravel, to_sand - gravel, to_silt - to_sand, weights.sum() * file.bin_width - to_silt]
}

spec fn coarser_than(file: Header, weights: [Int], phi: Int) -> Int {
  range_list(0, weights.size).sum(bin => {
    weights[bin] * min(max(phi - file.edge_at(bin), 0), file.bin_width)
  })
}

// Returns each class's share of the sample, in hundredths of a percent.
pub fn to_hundredths(file: Header, weights: [Weight]) -> List<Int> {
  proved require file.can_be_summarized() and weights.size == file.bin_count and weights.sum() > 0
  claim is_rounding(result, amounts(file, weights))

  rounding.wide_to_hundredths(Class.all.map(class => amount_in(class, file, weights)))
}

// Adds up each bin's weight times the part of its width that lies in the class.
fn amount_in(class: Class, file: Header, weights: [Weight]) -> Int {
  proved require file.can_be_summarized() and weights.size == file.bin_count

  var amount = 0
  for bin, weight in weights {
    coarse = max(file.edge(u16(bin)), class.coarse * one_phi)
    fine = min(file.edge(u16(bin + 1)), class.fine * one_phi)
    if coarse < fine { amount += weight * (fine - coarse) }
  }

  amount
}
