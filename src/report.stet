// Writes the table, which is CSV with no cell that needs quotes, and the reasons for refusals.
import ./header { Header }
import ./record { Refusal }
import ./rounding { whole }

pub fn heading(file: Header) -> Text {
  var line = "sample"
  for bin in 0..file.bin_count { line.add(",{file.bin_name(bin)}") }
  line + "\n"
}

// Each possible share's cell, with its comma, so that a row is written without formatting numbers.
const cells: List<Cell> = List.filled_by(whole + 1, share => Cell.of(share))

// The text is padded to one word, with its first byte lowest.
type Cell { text: u64, size: u8 }

const padded_size = 8

fn Cell.of(share: Int) -> Cell {
  text = ",{share}"
  Cell { text: text.pad_end(padded_size).bytes.load_le64(0), size: u8(text.size) }
}

pub fn add_row(edit output: List<u8>, sample_number: u32, hundredths: [Int]) {
  output.extend_number(sample_number, 10)
  var end = output.size
  output.grow_by(padded_size * hundredths.size, 0)
  for share in hundredths {
    output.store_le64(end, cells[share].text)
    end += cells[share].size
  }

  output.truncate(end)
  output.push('\n')
}

// `offset` is where the sample's record begins in the file.
pub fn refusal_line(file: Header, sample_number: u32, offset: Int, refusal: Refusal) -> Text {
  reason = match refusal {
    :bad_fraction(bin, flaw) => "the fraction for {file.bin_name(bin)} is {flaw.description}"
    :all_zero => "all of its fractions are zero"
  }

  "refused sample {sample_number} at byte {offset}: {reason}"
}
