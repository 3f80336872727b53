// The files that several subjects' tests use, each with the lines that the tool prints for it.
import ../instrument { nan, third, two_thirds }

// A file whose samples are numbered from 1. The edge and the width are in whole phi.
pub fn samples_from(first_edge: i32, bin_width: u16, samples: [List<F64>]) -> List<u8> {
  records = List.filled_by(samples.size, index => instrument.record(u32(index + 1), samples[index]))
  instrument.file_with_bins(first_edge * 10_000, bin_width * 10_000, u16(samples[0].size), records)
}

// Two sound samples, in three bins from -1 phi.
pub fn three_bin_file() -> List<u8> {
  instrument.file(3, [
    instrument.record(7, [third, third, third]),
    instrument.record(0xffff_ffff, [0.0, third, two_thirds]),
  ])
}

pub const three_bin_heading = "sample,phi -1 to 0,phi 0 to 1,phi 1 to 2\n"
pub const first_row = "7,3334,3333,3333\n"
pub const second_row = "4294967295,0,3333,6667\n"

// The same bins, with a refused sample and then the one that gives `first_row`.
pub fn file_with_refusal() -> List<u8> {
  instrument.file(3, [
    instrument.record(8, [0.25, nan, 0.25]),
    instrument.record(7, [third, third, third]),
  ])
}

pub const sample_8_refusal = "refused sample 8 at byte 16: the fraction for phi 0 to 1 is NaN\n"

// The same bins, with one sample many times over.
pub fn long_file(fractions: [F64]) -> List<u8> {
  instrument.file(3, List.filled(long_count, instrument.record(7, fractions)))
}

// This makes it several times as long as the first read, which takes 4 KB.
pub const long_count = 2000

// Three sound samples, in four bins from 0 phi.
pub fn four_bin_file() -> List<u8> {
  samples_from(0, 1, [[0.125, 0.25, 0.5, 0.125], [0.25, 0.25, 0.25, 0.25], [0.0, 0.25, 0.25, 0.5]])
}

pub const four_bin_heading = "sample,phi 0 to 1,phi 1 to 2,phi 2 to 3,phi 3 to 4\n"

// Two sound samples.
pub fn five_bins_from(first_edge: i32) -> List<u8> {
  samples_from(first_edge, 1, [[0.125, 0.25, 0.25, 0.125, 0.25], [0.0, 0.0, 0.5, 0.5, 0.0]])
}

// README.md's example. Samples 101, 102 and 105 are sound.
pub const beach: [u8] = embed "../../samples/beach.lsz"
pub const beach_heading = "sample,phi 0 to 0.5,phi 0.5 to 1,phi 1 to 1.5,phi 1.5 to 2\n"

pub const beach_refusals = "refused sample 103 at byte 40: the fraction for phi 1 to 1.5 is NaN\n"
  + "refused sample 104 at byte 52: all of its fractions are zero\n"

pub const summary_heading = "sample,total,gravel,sand,silt,clay,D10 um,D50 um,D90 um,mean phi,"
  + "sorting phi,skewness,kurtosis\n"
