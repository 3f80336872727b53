// Divides a sample among gravel, sand, silt and clay.
part proofs/classes

import ./header { Header, one_phi }
import ./rounding { Weight, is_rounding }
import ./summary_bins { adds_empty_end, can_be_summarized, coarsest_phi, finest_phi }

// The classes and their edges in phi. They're in the order of the columns, which also settles ties.
table Class | coarse: Int  | fine: Int {
  gravel    | coarsest_phi | -1
  sand      | -1           | 4
  silt      | 4            | 8
  clay      | 8            | finest_phi
}

// Each class's exact amount, in proportion to the others.
pub spec fn amounts(file: Header, weights: [Int]) -> [Int] {
  gravel = coarser_than(file, weights, -10_000)
  to_sand = coarser_than(file, weights, 40_000)
  to_silt = coarser_than(file, weights, 80_000)
  [gravel, to_sand - gravel, to_silt - to_sand, weights.sum() * file.bin_width - to_silt]
}

spec fn coarser_than(file: Header, weights: [Int], phi: Int) -> Int {
  weight = weights.last() else return 0
  bin = weights.size - 1
  width_coarser = min(max(phi - file.edge_at(bin), 0), file.bin_width)
  coarser_than(file, weights[..bin], phi) + weight * width_coarser
}

// Returns each class's share of the sample, in hundredths of a percent.
pub fn class_shares(file: Header, weights: [Weight]) -> List<Int> {
  proved require can_be_summarized(file) and weights.size == file.bin_count and weights.sum() > 0
  claim is_rounding(result, amounts(file, weights))

  rounding.wide_to_hundredths(measure(file, weights))
}

// Returns each class's exact amount.
fn measure(file: Header, weights: [Weight]) -> List<Int> {
  proved require can_be_summarized(file) and weights.size == file.bin_count and weights.sum() > 0
  claim result == amounts(file, weights)
  claim result.size == 4 and every amount in result { amount >= 0 }
  claim 0 < result.sum() <= Int.max_value()

  by_class = Class.all.map(class => amount_in(class, file, weights))
  proof all_is_in_range(file, weights)
  prove by_class == amounts(file, weights)
  prove by_class.sum() == weights.sum() * file.bin_width
  by_class
}

// Adds up each bin's weight times the part of its width that lies in the class.
fn amount_in(class: Class, file: Header, weights: [Weight]) -> Int {
  proved require can_be_summarized(file) and weights.size == file.bin_count
  claim result >= 0
  claim result
    == coarser_than(file, weights, class.fine * one_phi)
      - coarser_than(file, weights, class.coarse * one_phi)

  var amount = 0
  for bin, weight in weights {
    invariant 0 <= amount <= (file.edge_at(bin) - file.first_edge) << 40
    invariant amount
      == coarser_than(file, weights[..bin], class.fine * one_phi)
        - coarser_than(file, weights[..bin], class.coarse * one_phi)

    coarse = max(file.edge(u16(bin)), class.coarse * one_phi)
    fine = min(file.edge(u16(bin + 1)), class.fine * one_phi)
    if coarse < fine { amount += weight * (fine - coarse) }
  }

  amount
}

// An empty bin at either end changes no class.
pub proof fn ignore_empty_ends(file: Header, weights: [Weight], wider: Header, padded: [Weight]) {
  require adds_empty_end(file, weights, wider, padded)
  require can_be_summarized(file) and can_be_summarized(wider)
  require weights.size == file.bin_count and weights.sum() > 0
  claim class_shares(wider, padded) == class_shares(file, weights)

  prove every phi: Int {
    coarser_than(wider, padded, phi) == coarser_than(file, weights, phi)
  }

  prove measure(wider, padded) == measure(file, weights)
}
