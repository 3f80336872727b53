// The header of an instrument file. Its numbers are little-endian.
//
//   4 bytes  "LSZ1"
//   u32      the number of records that follow
//   i32      the coarse edge of the first bin, in ten-thousandths of a phi
//   u16      the width of each bin, in ten-thousandths of a phi, at least 1
//   u16      the number of bins, at least 1

pub const size = 16
const magic = "LSZ1"

pub type Phi = Decimal(4)
pub const one_phi = 10_000
type Positive = u16 where it > 0

pub data Header { record_count: u32, first_edge: i32, bin_width: Positive, bin_count: Positive }

pub table Problem | message: Str {
  wrong_magic     | "this isn't a laser sizer file, since it doesn't begin with LSZ1"
  cut_short       | "the file ends inside its header"
  no_width        | "the header says that the bins have no width"
  no_bins         | "the header says that there are no bins"
}

// Reads the header at the start of `bytes`.
pub fn parse(bytes: [u8]) -> Header fails Problem {
  claim succeeds == is_header(bytes)
  claim if succeeds { result.is_read_from(bytes) }

  if not bytes.starts_with(magic) { fail :wrong_magic }
  if bytes.size < size { fail :cut_short }
  Header {
    record_count: bytes.load_le32(4),
    first_edge: i32.wrap(bytes.load_le32(8)),
    bin_width: Positive.of(bytes.load_le16(12)) else fail :no_width,
    bin_count: Positive.of(bytes.load_le16(14)) else fail :no_bins,
  }
}

spec fn is_header(bytes: [u8]) -> Bool {
  bytes.size >= 16 and bytes[..4] == "LSZ1" and bytes.le16(12) != 0 and bytes.le16(14) != 0
}

pub spec fn Header.is_read_from(self, bytes: [u8]) -> Bool {
  bytes.le32(4) == @record_count
    and bytes.le32(8) == u32.wrap(@first_edge)
    and bytes.le16(12) == @bin_width
    and bytes.le16(14) == @bin_count
}

// A bin's coarse edge, in ten-thousandths of a phi. Its fine edge is `edge(bin + 1)`.
pub fn Header.edge(self, bin: u16) -> Int { Int(@first_edge) + Int(bin) * @bin_width }

pub spec fn Header.edge_at(self, bin: Int) -> Int { @first_edge + bin * @bin_width }

// Names a bin by its edges, as in "phi -0.5 to 0.25".
pub fn Header.bin_name(self, bin: u16) -> Text { @span_name(bin, bin) }

// Names the bins from `first` to `last` as one, by their outer edges.
pub fn Header.span_name(self, first: u16, last: u16) -> Text {
  "phi {edge_text(@edge(first))} to {edge_text(@edge(last) + @bin_width)}"
}

fn edge_text(ten_thousandths: Int) -> Text {
  Phi.units(ten_thousandths).text().without_trailing_zeros()
}
