// Files that are shorter or longer than their headers say.
import io
import system { FakeDisk }
import server/scenarios { run_command, write_file }
import ../conversion
import ../failure { Failure }
import ../instrument { third }
import ../main { anywhere, first_column, out_of_range, run_on, warning, with_tool, wrong_length }
import ../model
import ../notices { NoticeWriter }
import ../reading
import ./drawn { DrawnSample }
import ./fixtures {
  beach, file_with_refusal, first_row, five_bins_from, four_bin_file, four_bin_heading, long_count,
  long_file, sample_8_refusal, samples_from, second_row, summary_heading, three_bin_file,
  three_bin_heading,
}

test "a file that's cut short keeps its whole records, and is reported" with scenarios {
  kept = each(0..10)
  message = "the file is cut short: record 2 of 2, at byte 26, has {kept} of its 10 bytes"
  expect run_on(three_bin_file()[..26 + kept])
    == wrong_length(message, three_bin_heading + first_row)
}

test "a summary of a file that's cut short keeps its whole records" with scenarios {
  input = samples_from(2, 3, [[0.0, 0.0, 0.0, 0.0, 0.0, 1.0], List.filled(6, 1.0)])
  row = "1,1.000,0,0,0,10000,0.001,0.003,0.006,18.500,0.919,0.000,0.738\n"
  message = "the file is cut short: record 2 of 2, at byte 32, has 13 of its 16 bytes"
  expect run_on(input[..45], "--summary") == wrong_length(message, summary_heading + row)
}

test "a merged table of a file that's cut short keeps its whole records" with scenarios {
  stdout = "sample,phi 3 to 6,phi 6 to 8\n1,6250,3750\n"
  message = "the file is cut short: record 2 of 2, at byte 30, has 11 of its 14 bytes"
  expect run_on(five_bins_from(3)[..41], "--merge 3") == wrong_length(message, stdout)
}

test "a file with a refused sample that's also cut short exits with 2" with scenarios {
  kept = each(0..10)
  message = "the file is cut short: record 2 of 2, at byte 26, has {kept} of its 10 bytes"
  expect run_on(file_with_refusal()[..26 + kept])
    == wrong_length(message, three_bin_heading, sample_8_refusal)
}

test "a header may promise far more records than the file holds" with scenarios {
  // If the count were cut to 16 or 31 bits, the first two would match the file.
  promised = u32(each(0x1_0002, 0x8000_0002, 0xffff_ffff))
  message = "the file is cut short: record 3 of {promised}, at byte 36, has 0 of its 10 bytes"
  expect run_on(instrument.promising(promised, file_with_refusal()))
    == wrong_length(message, three_bin_heading + first_row, sample_8_refusal)
}

type LongFileOffset = Int where 0 <= it < 16 + 10 * long_count

test "a cut at any byte is reported, even after the file is opened" (cut_at: LongFileOffset)
    with Fs, Disk, FileInfo, FileControl = FakeDisk.new() {
  io.save("in", long_file([third, third, third]))
  var input = io.reader("in"), writer = NoticeWriter {}, table = List<u8>()
  file = reading.read_header(edit input)
  io.open_to_write("in").resize(cut_at)

  var message = ""
  _ = conversion.convert_records(
    edit input,
    file,
    :bins(1),
    edit writer,
    row => table.extend(row),
  ) catch Failure.wrong_length(reason) {
    message = reason
  }

  expect message.contains("cut short")

  // Records that were read before the cut may have rows too.
  expect table.starts_with(first_row.repeat(max(cut_at - 16, 0) / 10))
}

test "data after the last record is reported" with scenarios {
  message = "there's more data after the last record, at byte 36"
  expect run_on(three_bin_file() + [0])
    == wrong_length(message, three_bin_heading + first_row + second_row)
}

test "a file with a refused sample and extra data exits with 2" with scenarios {
  // Even a whole, valid record gets no row if the header doesn't count it.
  extra = instrument.record(9, [0.25, 0.25, 0.25])[..each(1, 10)]
  message = "there's more data after the last record, at byte 36"
  expect run_on(concat([file_with_refusal(), extra]))
    == wrong_length(message, three_bin_heading + first_row, sample_8_refusal)
}

test "only the records that the header counts are refused or printed" with scenarios {
  input = samples_from(0, 1, [[0.0, 0.0, 0.0], [0.25, 0.25, 0.5], [1.0, 0.0, 0.0]])
  expect run_on(instrument.promising(2, input)) == wrong_length(
    "there's more data after the last record, at byte 36",
    "sample,phi 0 to 1,phi 1 to 2,phi 2 to 3\n2,2500,2500,5000\n",
    "refused sample 1 at byte 16: all of its fractions are zero\n",
  )
}

test "a header that promises no records doesn't hide them" with scenarios {
  expect run_on(instrument.promising(0, three_bin_file()))
    == wrong_length("there's more data after the last record, at byte 16", three_bin_heading)
}

test "a file that's too long keeps its rows, and says that any may be wrong" with scenarios {
  rows = """
    1,1.000,0,10000,0,0,108.819,210.224,574.349,2.107,0.932,-0.198,1.049
    2,1.000,0,10000,0,0,82.469,250.000,757.858,2.000,1.225,0.000,0.738
    3,1.000,0,10000,0,0,71.794,125.000,378.929,2.773,0.919,-0.333,0.738

    """
  message = "there's more data after the last record, at byte 52"
  expect run_on(four_bin_file() + [0, 0], "--summary")
    == wrong_length(message, summary_heading + rows)
}

test "bytes lost from the middle of the beach sample aren't blamed on its end" with scenarios {
  with_tool(() => {
    outcome = run_command("-", input: concat([beach[..22], beach[24..]]))
    expect outcome.exit_code == 2 and first_column(outcome.stdout).has("894763008")
    expect outcome.stderr.ends_with("record 5 of 5, at byte 64, has 10 of its 12 bytes\n{anywhere}")
  })
}

test "a file that's too short keeps its rows, and says that any may be wrong" with scenarios {
  input = concat([four_bin_file()[..22], four_bin_file()[24..]])
  rows = "1,1667,6666,1667,0\n872415232,3334,3333,3333,0\n"
  warnings = warning(1, 16, "0.750") + warning(872415232, 28, "0.750")
  message = "the file is cut short: record 3 of 3, at byte 40, has 10 of its 12 bytes"
  expect run_on(input) == wrong_length(message, four_bin_heading + rows, warnings)
}

// Replaces `removed` bytes, anywhere after the magic, with `added`.
type Splice { at: u8, removed: SpliceSize, added: SpliceBytes }
type SpliceSize = Int where 0 <= it <= 12
type SpliceBytes = List<u8> where it.size <= 12

fn Splice.applied_to(self, bytes: [u8]) -> List<u8> {
  at = 4 + Int(@at) % (bytes.size - 3)
  concat([bytes[..at], @added, bytes[min(at + @removed, bytes.size)..]])
}

test "the rows are doubted exactly when a file's length isn't what its header says" (
  samples: List<DrawnSample>,
  splice: Splice,
) with scenarios {
  input = splice.applied_to(drawn.file(samples))
  is_wrong_length = model.promised_size(input) is some(size) and size != input.size
  with_tool(() => {
    write_file("in", input)
    for arguments in ["in", "-", "--merge 2 in", "--summary in"] {
      outcome = run_command(arguments, input: input)
      if outcome.stderr == "laser-sizer: {out_of_range}\n" { continue }
      if is_wrong_length {
        expect outcome.exit_code == 2 and outcome.stderr.ends_with(anywhere)
        expect outcome.stderr.count("laser-sizer: ") == 2
      } else {
        expect not outcome.stderr.contains(anywhere)
      }
    }
  })
}
