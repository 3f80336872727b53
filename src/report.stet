// Writes the table, which is CSV with no cell that needs quotes, and the reasons for refusals.
import ./header { Header }
import ./record { Refusal }

pub fn heading(file: Header) -> Text {
  var line = "sample"
  for bin in 0..file.bin_count { line.add(",{file.bin_name(bin)}") }
  line + "\n"
}

pub fn add_row(edit output: List<u8>, sample_number: u32, hundredths: [Int]) {
  output.extend_number(sample_number, 10)
  for share in hundredths {
    output.push(',')
    output.extend_number(share, 10)
  }

  output.push('\n')
}

// `offset` is where the sample's record begins in the file.
pub fn refusal_line(file: Header, sample_number: u32, offset: Int, refusal: Refusal) -> Text {
  reason = match refusal {
    :bad_fraction(bin, flaw) => "the fraction for {file.bin_name(bin)} is {flaw.description}"
    :all_zero => "all of its fractions are zero"
  }

  "refused sample {sample_number} at byte {offset}: {reason}"
}
