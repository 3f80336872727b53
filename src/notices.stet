// A notice is a line on standard error about one sample. It's either a refusal or a warning.
import ./header { Header }
import ./record { Refusal }
import ./samples { Sample }

// Writes a run's notices. If one is lost, it remembers that and doesn't fail, since the table can
// still be finished.
pub data NoticeWriter { has_lost_any: Bool = false }

pub fn NoticeWriter.write(edit self, line: Str) {
  if Stderr.write(line) is :failed(_) { @has_lost_any = true }
}

// `offset` is where the sample's record begins in the file.
pub fn refusal_line(
  file: header.Header,
  sample_number: u32,
  offset: Int,
  refusal: record.Refusal,
) -> Text {
  reason = match refusal {
    :bad_fraction(bin, flaw) => "the fraction for {file.bin_name(bin)} is {flaw.description}"
    :all_zero => "all of its fractions are zero"
  }

  "refused sample {sample_number} at byte {offset}: {reason}\n"
}

pub fn warning_line(sample: Sample, offset: Int) -> Text {
  total = sample.total_text()
  "suspect sample {sample.number} at byte {offset}: its fractions add up to {total}, not 1\n"
}
