// Which bins can be summarized, and which changes to them make no difference to a summary.
import ./header { Header, one_phi }

// A summary needs every bin to lie between these.
pub const coarsest_phi = -12
pub const finest_phi = 20

pub fn can_be_summarized(file: Header) -> Bool {
  claim result == every bin in 0..=Int(file.bin_count) { -120_000 <= file.edge_at(bin) <= 200_000 }

  file.edge(0) >= coarsest_phi * one_phi and file.edge(file.bin_count) <= finest_phi * one_phi
}

// `wider` has the bins of `file` and one more, which comes first or last. `padded` is the sample
// that has `weights`, with nothing in that new bin.
pub spec fn adds_empty_end(file: Header, weights: [Int], wider: Header, padded: [Int]) -> Bool {
  wider.bin_width == file.bin_width
    and wider.bin_count == file.bin_count + 1
    and (wider.first_edge == file.first_edge - file.bin_width and padded == [0] + weights
      or wider.first_edge == file.first_edge and padded == weights + [0])
}
