// Merges neighbouring bins into wider ones, starting from the coarse end.
import ./rounding { Weight, is_rounding }

// How many of the instrument's bins make one of the table's. The last may have fewer.
pub type GroupSize = Int where 1 <= it <= 65_535, "has to be a whole number from 1 to 65535"

// Each merged bin's exact weight.
pub spec fn merged(weights: [Int], group_size: GroupSize) -> [Int] {
  range_list(0, weights.size.ceil_div(group_size)).map(bin => group(weights, group_size, bin).sum())
}

// The instrument's bins that make up a merged bin.
spec fn group(weights: [Int], group_size: Int, bin: Int) -> [Int] {
  weights.slice(bin * group_size, min((bin + 1) * group_size, weights.size)) else []
}

// Returns each merged bin's share of the sample, in hundredths of a percent. It merges before it
// rounds, because adding up rounded cells would add up their errors too.
pub fn merged_shares(weights: [Weight], group_size: GroupSize) -> List<Int> {
  require weights.size <= 65_535, weights.any(weight => weight > 0)
  claim is_rounding(result, merged(weights, group_size))
  claim if group_size == 1 { is_rounding(result, weights) }

  // The instrument's own bins are light enough for the faster rounding.
  if group_size == 1 {
    prove merged(weights, 1) == weights
    return rounding.to_hundredths(weights)
  }

  rounding.wide_to_hundredths(merge(weights, group_size))
}

fn merge(weights: [Weight], group_size: GroupSize) -> List<Int> {
  proved require weights.size <= 65_535
  claim result == merged(weights, group_size)
  claim result.size <= weights.size and every total in result { total >= 0 }

  // No sediment is lost or counted twice.
  claim result.sum() == weights.sum()

  var totals = List<Int>()
  for bin in 0..weights.size.ceil_div(group_size) {
    invariant totals.size == bin
    invariant every done, total in totals {
      total == group(weights, group_size, done).sum() and total >= 0
    }

    invariant totals.sum() == weights[..min(bin * group_size, weights.size)].sum()

    first = bin * group_size
    var total = 0
    for weight in weights[first..min(first + group_size, weights.size)] { total += weight }
    totals.push(total)
  }

  totals
}

// A merged row is the sums of the unmerged cells, unless those sums break a rounding rule.
pub proof fn shows_sums_that_keep_the_rules(weights: [Weight], group_size: GroupSize) {
  require weights.size <= 65_535, weights.any(weight => weight > 0)
  require is_rounding(merged(merged_shares(weights, 1), group_size), merged(weights, group_size))
  claim merged_shares(weights, group_size) == merged(merged_shares(weights, 1), group_size)

  rounding.is_unique(
    merged_shares(weights, group_size),
    merged(merged_shares(weights, 1), group_size),
    merged(weights, group_size),
  )
}
