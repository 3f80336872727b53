// Writes the tables, which are CSV with no cell that needs quotes.
import ./header { Header }
import ./merging { GroupSize, merged }
import ./rounding { is_rounding, whole }
import ./samples { Sample }
import ./summary { Summary }
import ./summary_bins { can_be_summarized }

// What the table shows of each sample.
pub type Columns = bins(GroupSize) | summary

pub fn heading(file: Header, columns: Columns) -> Text {
  match columns {
    :bins(group_size) => bin_heading(file, group_size)
    :summary => summary_heading
  }
}

// Puts the sample's row in `row`, which is a buffer that's reused.
pub fn make_row(edit row: List<u8>, file: Header, columns: Columns, sample: Sample) {
  proved require sample.weights.size == file.bin_count
  proved require columns is :bins(_) or can_be_summarized(file)
  claim if columns is :bins(group_size) {
    any merging.merged_shares(_, _) returned hundredths {
      is_rounding(hundredths, merged(sample.weights, group_size))
        and row == bin_row_text(sample.number, hundredths)
    }
  }

  claim if columns is :summary {
    any summary.summarize(given, summarized) returned figures {
      given == file and summarized == sample and row == summary_row(sample, figures).bytes
    }
  }

  row.clear()
  match columns {
    :bins(group_size) =>
      add_bin_row(edit row, sample.number, merging.merged_shares(sample.weights, group_size))
    :summary => row.extend(summary_row(sample, summary.summarize(file, sample)))
  }
}

fn bin_heading(file: Header, group_size: GroupSize) -> Text {
  var line = "sample"
  for first in 0..Int(file.bin_count) by group_size {
    last = min(first + group_size, file.bin_count) - 1
    line.add(",{file.span_name(u16(first), u16(last))}")
  }

  line + "\n"
}

// A row is the sample's number and then each share, in decimal, with commas between them.
spec fn bin_row_text(sample_number: u32, hundredths: [Int]) -> [u8] {
  signed_decimal(sample_number) + cells_text(hundredths) + ['\n']
}

spec fn cells_text(hundredths: [Int]) -> [u8] { hundredths.flat_map(share => cell_text(share)) }
spec fn cell_text(share: Int) -> [u8] { [','] + signed_decimal(share) }

// Each possible share's cell, with its comma, so that a row is written without formatting numbers.
const cells = Cells { by_share: List.filled_by(whole + 1, share => Cell.of(share)) }

type Cells { by_share: List<Cell> }
  claim every share, cell in @by_share { cell.shows(share) }

// The text is padded to one word, with its first byte lowest.
type Cell { text: u64, size: u8 }

const padded_size = 8

spec fn Cell.shows(self, share: Int) -> Bool {
  @size <= padded_size and @text.le_bytes()[..@size] == cell_text(share)
}

fn Cell.of(share: Int) -> Cell {
  require 0 <= share <= whole
  claim result.shows(share)

  text = ",{share}"
  Cell { text: text.pad_end(padded_size).bytes.load_le64(0), size: u8(text.size) }
}

fn add_bin_row(edit output: List<u8>, sample_number: u32, hundredths: [Int]) {
  proved require every share in hundredths { 0 <= share <= whole }
  claim output == old output + bin_row_text(sample_number, hundredths)

  output.extend_number(sample_number, 10)
  var end = output.size
  output.grow_by(padded_size * hundredths.size, 0)
  spec start = end
  for bin, share in hundredths {
    invariant start <= end <= start + padded_size * bin
    invariant output.size == start + padded_size * hundredths.size
    invariant output[..end]
      == old output + signed_decimal(sample_number) + cells_text(hundredths[..bin])

    cell = cells.by_share[share]
    spec written = output[..end]
    output.store_le64(end, cell.text)
    prove output[..end] == written
    prove output[end..end + cell.size] == cell_text(share)
    prove output[..end + cell.size] == written + cell_text(share)
    end += cell.size
  }

  output.truncate(end)
  output.push('\n')
}

const summary_heading = "sample,total,gravel,sand,silt,clay,D10 um,D50 um,D90 um,"
  + "mean phi,sorting phi,skewness,kurtosis\n"

pub fn summary_row(sample: Sample, summary: Summary) -> Text {
  var line = "{sample.number},{sample.total_text()}"
  for share in summary.classes { line.add(",{share}") }
  for size in summary.sizes() { line.add(",{size.to_fixed(3)}") }
  line.add(",{summary.mean().three_decimals()},{summary.sorting().three_decimals()}")
  line.add(",{summary.skewness().three_decimals()},{summary.kurtosis().three_decimals()}\n")
  line
}
