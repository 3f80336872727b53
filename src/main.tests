// These tests run the real main on a simulated machine.
import system { FakeDisk }
import server/scenarios { CommandResult, run_command, start_command, write_file }
import ./instrument { infinity, minus_half, minus_zero, nan, one_half, quarter, zero }
import ./model

fn with_tool(scene: fn()) { scenarios.run(main, autostart: false, scene) }

const heading = "sample,phi -1 to 0,phi 0 to 1,phi 1 to 2\n"
const first_row = "7,3334,3333,3333\n"
const second_row = "4294967295,0,3333,6667\n"

fn good_file() -> List<u8> {
  instrument.file(3, [
    instrument.record(7, [quarter, quarter, quarter]),
    instrument.record(0xffff_ffff, [zero, quarter, one_half]),
  ])
}

fn bad_input(message: Str, stdout: Str = "") -> CommandResult {
  CommandResult { exit_code: 2, stdout, stderr: "laser-sizer: {message}\n" }
}

test "a file or standard input becomes a table" with scenarios {
  with_tool(() => {
    write_file("in", good_file())
    expected = CommandResult { stdout: heading + first_row + second_row }
    expect run_command("in") == expected
    expect run_command("-", input: good_file()) == expected
  })
}

test "a file with no records has only a heading" with scenarios {
  with_tool(() => {
    expect run_command("-", input: instrument.file(3, [])) == CommandResult { stdout: heading }
  })
}

test "refused samples are reported by offset, and left out of the table" with scenarios {
  input = instrument.file(3, [
    instrument.record(1, [nan, quarter, quarter]),
    instrument.record(2, [quarter, infinity, quarter]),
    instrument.record(7, [quarter, quarter, quarter]),
    instrument.record(4, [quarter, quarter, minus_half]),
    instrument.record(5, [zero, minus_zero, zero]),
  ])
  stderr = """
    refused sample 1 at byte 16: the fraction for phi -1 to 0 is NaN
    refused sample 2 at byte 26: the fraction for phi 0 to 1 is infinite
    refused sample 4 at byte 46: the fraction for phi 1 to 2 is negative
    refused sample 5 at byte 56: all of its fractions are zero

    """
  with_tool(() => {
    expect run_command("-", input: input)
      == CommandResult { exit_code: 1, stdout: heading + first_row, stderr }
  })
}

test "a file that's cut short keeps its whole records, and is reported" with scenarios {
  kept = each(0..10)
  message = "the file is cut short: record 2 of 2, at byte 26, has {kept} of its 10 bytes"
  with_tool(() => {
    expect run_command("-", input: good_file()[..26 + kept])
      == bad_input(message, heading + first_row)
  })
}

// The file is several times as long as the first read, which takes 4 KB.
const long_count = 2000
type LongFileOffset = Int where 0 <= it < 16 + 10 * long_count

test "a cut at any byte is reported, even after the file is opened" (cut_at: LongFileOffset)
    with Fs, Disk, FileInfo, FileControl = FakeDisk.new() {
  one = instrument.record(7, [quarter, quarter, quarter])
  io.save("in", instrument.file(3, List.filled(long_count, one)))
  var input = io.reader("in"), is_refusal_lost = false, table = List<u8>()
  file = read_header(edit input)
  io.open_to_write("in").resize(cut_at)

  var message = ""
  _ = print_records(
    edit input,
    file,
    edit is_refusal_lost,
    row => table.extend(row),
  ) catch Failure.bad_input(reason) {
    message = reason
  }

  expect message.contains("cut short")

  // Records that were read before the cut may have rows too.
  expect table.starts_with(first_row.repeat(max(cut_at - 16, 0) / 10))
}

test "data after the last record is reported" with scenarios {
  message = "there's more data after the last record, at byte 36"
  with_tool(() => {
    expect run_command("-", input: good_file() + [0])
      == bad_input(message, heading + first_row + second_row)
  })
}

const refusal = "refused sample 8 at byte 16: the fraction for phi 0 to 1 is NaN\n"

fn file_with_refusal() -> List<u8> {
  instrument.file(3, [
    instrument.record(8, [quarter, nan, quarter]),
    instrument.record(7, [quarter, quarter, quarter]),
  ])
}

fn expect_refusal_then_error(input: [u8], rows: Str, message: Str) {
  stderr = "{refusal}laser-sizer: {message}\n"
  expected = CommandResult { exit_code: 2, stdout: heading + rows, stderr }
  with_tool(() => {
    write_file("in", input)
    expect run_command("in") == expected
    expect run_command("-", input: input) == expected
  })
}

test "a file with a refused sample that's also cut short exits with 2" with scenarios {
  kept = each(0..10)
  message = "the file is cut short: record 2 of 2, at byte 26, has {kept} of its 10 bytes"
  expect_refusal_then_error(file_with_refusal()[..26 + kept], "", message)
}

test "a file with a refused sample and extra data exits with 2" with scenarios {
  // Even a whole, valid record gets no row if the header doesn't count it.
  extra = instrument.record(9, [quarter, quarter, quarter])[..each(1, 10)]
  message = "there's more data after the last record, at byte 36"
  expect_refusal_then_error(concat([file_with_refusal(), extra]), first_row, message)
}

test "a header may promise far more records than the file holds" with scenarios {
  // If the count were cut to 16 or 31 bits, the first two would match the file.
  promised = u32(each(0x1_0002, 0x8000_0002, 0xffff_ffff))
  message = "the file is cut short: record 3 of {promised}, at byte 36, has 0 of its 10 bytes"
  expect_refusal_then_error(instrument.promising(promised, file_with_refusal()), first_row, message)
}

test "a header that promises no records doesn't hide them" with scenarios {
  with_tool(() => {
    expect run_command("-", input: instrument.promising(0, good_file()))
      == bad_input("there's more data after the last record, at byte 16", heading)
  })
}

test "a pause in standard input isn't taken for its end" with scenarios {
  input = file_with_refusal()
  pause_at = each(1..36)
  with_tool(() => {
    process = start_command("-")
    process.type_bytes(input[..pause_at])
    expect process.wait_for_exit(1m) is none
    process.type_bytes(input[pause_at..])
    process.close_input()
    expect process.wait_for_exit(1m) == 1
    expect process.stdout() == heading + first_row and process.stderr() == refusal
  })
}

test "input that can't be used prints no table" with scenarios {
  with_tool(() => {
    expect run_command("x") == bad_input("\"x\": no such file or folder")
    expect run_command("-", input: heading)
      == bad_input("this isn't a laser sizer file, since it doesn't begin with LSZ1")
    expect run_command("-", input: good_file()[..15])
      == bad_input("the file ends inside its header")
    expect run_command("").exit_code == 2
    expect run_command("--help").stdout.contains("usage")
  })
}

test "a reader that goes away ends the tool with 141" with scenarios {
  with_tool(() => {
    write_file("in", good_file())
    process = start_command("in")
    process.close_output()
    expect process.wait_for_exit(1m) == 141
  })
}

// Most bit patterns would get a record refused, so this leans toward valid ones, zeros and ties.
type Fraction = any_pattern(u16) | valid(ValidPattern) | empty | tied
type ValidPattern = u16 where it < 0x7c00

fn Fraction.bits(self) -> u16 {
  match self {
    :any_pattern(bits) => bits
    :valid(bits) => bits
    :empty => zero
    :tied => quarter
  }
}

test "a whole run matches the model" (samples: List<(u32, [Fraction; 3])>) with scenarios {
  var records = List<List<u8>>(), expected = CommandResult { stdout: heading }
  for index, (number, sample) in samples {
    patterns = sample.map(fraction => fraction.bits())
    records.push(instrument.record(number, patterns))
    if model.reason_to_refuse(patterns) is some(reason) {
      expected.exit_code = 1
      expected.stderr += "refused sample {number} at byte {16 + 10 * index}: {reason}\n"
    } else {
      cells = model.largest_remainder(model.values(patterns)).map(share => "{share}")
      expected.stdout += "{number},{cells.join(",")}\n"
    }
  }

  with_tool(() => {
    expect run_command("-", input: instrument.file(3, records)) == expected
  })
}

const beach: [u8] = embed "../samples/beach.lsz"

// Sample 101 is 0.1, 0.2, 0.4 and 0.3. As 16-bit floats, their exact shares are 999.9, 1999.8,
// 3999.5 and 3000.9.
test "the example in README.md" with scenarios {
  stdout = """
    sample,phi 0 to 0.5,phi 0.5 to 1,phi 1 to 1.5,phi 1.5 to 2
    101,1000,2000,3999,3001
    102,3334,3333,3333,0
    105,0,1429,2857,5714

    """
  stderr = """
    refused sample 103 at byte 40: the fraction for phi 1 to 1.5 is NaN
    refused sample 104 at byte 52: all of its fractions are zero

    """
  with_tool(() => {
    write_file("beach.lsz", beach)
    expect run_command("beach.lsz") == CommandResult { exit_code: 1, stdout, stderr }
  })
}
