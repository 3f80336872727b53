// A notice is a line on standard error about one sample. It's either a refusal or a warning.
import ./header { Header }
import ./record { Refusal }
import ./samples { Sample }

// Writes a run's notices. If one is lost, it remembers that and doesn't fail, since the table can
// still be finished.
pub data NoticeWriter { has_lost_any: Bool = false }

fn NoticeWriter.write(edit self, line: Str) {
  if Stderr.write(line) is :failed(_) { @has_lost_any = true }
}

// Returns a record's sample, after any warning, or else refuses it and returns none. `offset` is
// where the record begins in the file.
pub fn screen_record(file: Header, bytes: [u8], offset: Int, edit writer: NoticeWriter) -> Sample? {
  require bytes.size == record.size(file.bin_count)
  claim (result is not none) == record.is_acceptable(bytes, file.bin_count)
  claim if result is some(sample) { record.is_read_from(sample, bytes, file.bin_count) }
  claim writer.has_lost_any == (old writer.has_lost_any or Stderr.write returned :failed(_))

  // A refused or suspect record gets one notice, which has its number, its offset and the reason.
  claim Stderr.write.calls.size == Int(result is none or record.is_suspect(bytes, file.bin_count))
  claim before Stderr.write(line) {
    if record.is_acceptable(bytes, file.bin_count) {
      any warning_line(sample, at) returned warning {
        record.is_suspect(bytes, file.bin_count)
          and record.is_read_from(sample, bytes, file.bin_count)
          and at == offset
          and line == warning.bytes
      }
    } else {
      any record.decode(_, _) failed refusal {
        record.is_reason(refusal, bytes, file.bin_count)
          and line == refusal_line(file, bytes.load_le32(0), offset, refusal).bytes
      }
    }
  }

  sample = record.decode(bytes, file.bin_count) catch refusal {
    writer.write(refusal_line(file, record.sample_number(bytes), offset, refusal))
    return none
  }

  if not sample.has_total_near_one() { writer.write(warning_line(sample, offset)) }
  sample
}

fn refusal_line(file: Header, sample_number: u32, offset: Int, refusal: Refusal) -> Text {
  reason = match refusal {
    :bad_fraction(bin, flaw) => "the fraction for {file.bin_name(bin)} is {flaw.description}"
    :all_zero => "all of its fractions are zero"
  }

  "refused sample {sample_number} at byte {offset}: {reason}\n"
}

fn warning_line(sample: Sample, offset: Int) -> Text {
  total = sample.total_text()
  "suspect sample {sample.number} at byte {offset}: its fractions add up to {total}, not 1\n"
}
