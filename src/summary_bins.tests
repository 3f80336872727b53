import ./instrument

fn can_summarize(first_edge: Int, bin_width: Int, bin_count: Int) -> Bool {
  can_be_summarized(instrument.bins(first_edge, bin_width, bin_count))
}

test can_summarize {
  -120_000, 10_000, 32        => true
  -120_001, 10_000, 32        => false
  -119_999, 10_000, 32        => false
  199_999, 1, 1               => true
  0x7fff_ffff, 65_535, 65_535 => false
}
