import ./instrument
import ./rounding { Weight }
import ./tables

const half = 1 << 23

fn summary_of(first_edge: Int, bin_width: Int, weights: [Weight]) -> Summary {
  summarize(instrument.bins(first_edge, bin_width, weights.size), Sample(1, weights))
}

fn row(first_edge: Int, bin_width: Int, weights: [Weight]) -> Text {
  tables.summary_row(Sample(1, weights), summary_of(first_edge, bin_width, weights))
}

test "equal bins of gravel and sand have their median on the boundary between them" {
  expect row(-20_000, 10_000, [half, half])
    == "1,1.000,5000,5000,0,0,1148.698,2000.000,3482.202,-1.000,0.613,0.000,0.738\n"
}

fn mean(first_edge: Int, bin_width: Int, weights: [Weight]) -> Text {
  summary_of(first_edge, bin_width, weights).mean().three_decimals()
}

test "a statistic that's exactly at a half goes away from zero" {
  expect mean(10_000, 10, [3]) == "1.001"
  expect mean(-10_010, 10, [3]) == "-1.001"
  expect mean(-5, 2, [3]) == "0.000"
}

test "a statistic that's a hair from a half goes to the nearer side" {
  heavy = 1 << 39
  expect mean(190_004, 1, [heavy + 1, heavy]) == "19.000"
  expect mean(190_004, 1, [heavy, heavy + 1]) == "19.001"
}

// Small and equal weights put percentiles on edges and in runs of empty bins.
type Bin = empty | light(u8) | tied | any_weight(Weight)
type Bins = List<Bin> where it.size <= 12
type Width = Int where 1 <= it <= 10_000
type Padding = Int where 0 <= it <= 5
type FirstEdge = Int where -70_000 <= it <= 30_000

fn weights_of(bins: [Bin]) -> List<Weight> {
  bins.map(bin => match bin {
    :empty => Weight(0)
    :light(weight) => Weight(weight)
    :tied => Weight(half)
    :any_weight(weight) => weight
  })
}

test "empty bins at either end change nothing" (
  bins: Bins,
  first_edge: FirstEdge,
  width: Width,
  before: Padding,
  after: Padding,
) {
  weights = weights_of(bins)
  if weights.sum() == 0 { return }
  padded = List.filled(before, Weight(0)) + weights + List.filled(after, Weight(0))
  expect row(first_edge - before * width, width, padded) == row(first_edge, width, weights)
}

test "the sizes are in order" (bins: Bins, first_edge: FirstEdge, width: Width) {
  weights = weights_of(bins)
  if weights.sum() == 0 { return }
  sizes = summary_of(first_edge, width, weights).sizes()
  expect sizes[0] < sizes[1] < sizes[2]
}

// The sizes are closest when the whole sample is in one bin of the least width.
test "the sizes are in order for the narrowest bin, wherever it is" {
  for edge in -120_000..200_000 {
    sizes = summary_of(edge, 1, [1]).sizes()
    expect sizes[0] < sizes[1] < sizes[2]
  }
}
