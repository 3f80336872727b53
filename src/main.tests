// These tests run the real main on a simulated machine.
import system { FakeDisk }
import server/scenarios { CommandResult, run_command, start_command, write_file }
import ./instrument { infinity, nan, third }
import ./model
import ./end_to_end/drawn { DrawnSample }
import ./end_to_end/fixtures {
  beach, beach_heading, beach_refusals, file_with_refusal, first_row, four_bin_file,
  four_bin_heading, long_count, long_file, sample_8_refusal, samples_from, second_row,
  summary_heading, three_bin_file, three_bin_heading,
}

pub fn with_tool(scene: fn()) { scenarios.run(main, autostart: false, scene) }

// Runs the tool on `input` as a named file, with `options` before and after it, and as standard
// input. It expects all three runs to end alike, and returns how.
pub fn run_on(input: [u8], options: Str = "") -> CommandResult {
  var outcome = CommandResult {}
  with_tool(() => {
    write_file("in", input)
    outcome = run_command("{options} in")
    expect run_command("in {options}") == outcome
    expect run_command("{options} -", input: input) == outcome
  })

  outcome
}

pub fn bad_input(message: Str) -> CommandResult {
  CommandResult { exit_code: 2, stderr: "laser-sizer: {message}\n" }
}

pub const out_of_range = "--summary needs bins within phi -12 to 20"

pub const anywhere =
  "laser-sizer: the damage could be anywhere in the file, so any row may be wrong\n"

// `notices` is the refusals and warnings that come before the error.
pub fn wrong_length(message: Str, stdout: Str, notices: Str = "") -> CommandResult {
  CommandResult { exit_code: 2, stdout, stderr: "{notices}laser-sizer: {message}\n{anywhere}" }
}

pub fn warning(number: Int, offset: Int, total: Str) -> Text {
  "suspect sample {number} at byte {offset}: its fractions add up to {total}, not 1\n"
}

pub fn first_column(table: Str) -> List<Text> { table.lines().map(line => Text(line.cut(',').0)) }

test "a file or standard input becomes a table" with scenarios {
  expect run_on(three_bin_file())
    == CommandResult { stdout: three_bin_heading + first_row + second_row }
}

test "a file with no records has only a heading" with scenarios {
  expect run_on(instrument.file(3, [])) == CommandResult { stdout: three_bin_heading }
}

test "refused samples are reported by offset, and left out of the table" with scenarios {
  input = instrument.file(3, [
    instrument.record(1, [nan, 0.25, 0.25]),
    instrument.record(2, [0.25, infinity, 0.25]),
    instrument.record(7, [third, third, third]),
    instrument.record(4, [0.25, 0.25, -0.5]),
    instrument.record(5, [0.0, -0.0, 0.0]),
  ])
  stderr = """
    refused sample 1 at byte 16: the fraction for phi -1 to 0 is NaN
    refused sample 2 at byte 26: the fraction for phi 0 to 1 is infinite
    refused sample 4 at byte 46: the fraction for phi 1 to 2 is negative
    refused sample 5 at byte 56: all of its fractions are zero

    """
  expect run_on(input)
    == CommandResult { exit_code: 1, stdout: three_bin_heading + first_row, stderr }
}

type LongFileOffset = Int where 0 <= it < 16 + 10 * long_count

test "a cut at any byte is reported, even after the file is opened" (cut_at: LongFileOffset)
    with Fs, Disk, FileInfo, FileControl = FakeDisk.new() {
  io.save("in", long_file([third, third, third]))
  var input = io.reader("in"), is_report_lost = false, table = List<u8>()
  file = read_header(edit input)
  io.open_to_write("in").resize(cut_at)

  var message = ""
  _ = print_records(
    edit input,
    file,
    :bins(1),
    edit is_report_lost,
    row => table.extend(row),
  ) catch Failure.wrong_length(reason) {
    message = reason
  }

  expect message.contains("cut short")

  // Records that were read before the cut may have rows too.
  expect table.starts_with(first_row.repeat(max(cut_at - 16, 0) / 10))
}

test "a pause in standard input isn't taken for its end" with scenarios {
  input = file_with_refusal()
  pause_at = each(1..36)
  with_tool(() => {
    process = start_command("-")
    process.type_bytes(input[..pause_at])
    expect process.wait_for_exit(1m) is none
    process.type_bytes(input[pause_at..])
    process.close_input()
    expect process.wait_for_exit(1m) == 1
    expect process.stdout() == three_bin_heading + first_row
      and process.stderr() == sample_8_refusal
  })
}

test "input that can't be used prints no table" with scenarios {
  with_tool(() => {
    expect run_command("x") == bad_input("\"x\": no such file or folder")
    expect run_command("-", input: three_bin_heading)
      == bad_input("this isn't a laser sizer file, since it doesn't begin with LSZ1")
    expect run_command("-", input: three_bin_file()[..15])
      == bad_input("the file ends inside its header")
    expect run_command("").exit_code == 2
    expect run_command("--help").stdout.contains("usage")
  })
}

test "a reader that goes away ends the tool with 141" with scenarios {
  with_tool(() => {
    write_file("in", three_bin_file())
    process = start_command("in")
    process.close_output()
    expect process.wait_for_exit(1m) == 141
  })
}

test "a whole run matches the model" (samples: List<DrawnSample>) with scenarios {
  var expected = CommandResult { stdout: three_bin_heading }
  for index, sample in samples {
    (number, patterns) = (sample.number, sample.patterns())
    if model.reason_to_refuse(patterns) is some(reason) {
      expected.exit_code = 1
      expected.stderr += "refused sample {number} at byte {16 + 10 * index}: {reason}\n"
    } else {
      cells = model.largest_remainder(model.values(patterns)).map(share => "{share}")
      expected.stdout += "{number},{cells.join(",")}\n"
      if model.suspect_total(patterns) is some(total) {
        expected.stderr += warning(number, 16 + 10 * index, total)
      }
    }
  }

  expect run_on(drawn.file(samples)) == expected
}

// Sample 101 is 0.1, 0.2, 0.4 and 0.3. As 16-bit floats, their exact shares are 999.9, 1999.8,
// 3999.5 and 3000.9.
test "the example in README.md" with scenarios {
  stdout = """
    sample,phi 0 to 0.5,phi 0.5 to 1,phi 1 to 1.5,phi 1.5 to 2
    101,1000,2000,3999,3001
    102,3334,3333,3333,0
    105,0,1429,2857,5714

    """
  expect run_on(beach) == CommandResult { exit_code: 1, stdout, stderr: beach_refusals }
}

test "a summary leaves out refused samples, and reports them" with scenarios {
  input = samples_from(3, 1, [[0.5, 0.5], [0.5, nan], [0.0, 0.0], [0.25, 0.75]])
  rows = """
    1,1.000,0,5000,5000,0,35.897,62.500,108.819,4.000,0.613,0.000,0.738
    4,1.000,0,2500,7500,0,34.276,49.606,94.732,4.253,0.549,-0.258,1.066

    """
  stderr = """
    refused sample 2 at byte 24: the fraction for phi 4 to 5 is NaN
    refused sample 3 at byte 32: all of its fractions are zero

    """
  expect run_on(input, "--summary")
    == CommandResult { exit_code: 1, stdout: summary_heading + rows, stderr }
}

test "a refusal in a merged table names the instrument's own bin" with scenarios {
  input = samples_from(0, 1, [
    [0.25, 0.25, 0.25, 0.0],
    [0.25, 0.25, 0.5, nan],
    [0.0, 0.0, 0.0, 0.0],
    [0.0, 0.25, 0.25, 0.5],
  ])
  stderr = """
    suspect sample 1 at byte 16: its fractions add up to 0.750, not 1
    refused sample 2 at byte 28: the fraction for phi 3 to 4 is NaN
    refused sample 3 at byte 40: all of its fractions are zero

    """
  expect run_on(input, "--merge 2") == CommandResult {
    exit_code: 1,
    stdout: "sample,phi 0 to 2,phi 2 to 4\n1,6667,3333\n4,2500,7500\n",
    stderr,
  }
}

test "a record with a flipped bit is suspect" with scenarios {
  var input = copy beach
  input[21] ^= 0x40
  rows = "101,9999,0,1,0\n102,3334,3333,3333,0\n105,0,1429,2857,5714\n"
  stderr = "suspect sample 101 at byte 16: its fractions add up to 6552.900, not 1\n"
  expect run_on(input)
    == CommandResult { exit_code: 1, stdout: beach_heading + rows, stderr: stderr + beach_refusals }
}

test "a record whose end was zeroed is suspect" with scenarios {
  input = concat([beach[..36], [0, 0, 0, 0], beach[40..]])
  rows = "101,1000,2000,3999,3001\n102,5000,5000,0,0\n105,0,1429,2857,5714\n"
  expect run_on(input) == CommandResult {
    exit_code: 1,
    stdout: beach_heading + rows,
    stderr: warning(102, 28, "0.667") + beach_refusals,
  }
}

test "a suspect sample keeps its row, and doesn't change the exit code" with scenarios {
  var input = four_bin_file()
  input[21] ^= 0x40
  rows = "1,9999,0,1,0\n2,2500,2500,2500,2500\n3,0,2500,2500,5000\n"
  expect run_on(input)
    == CommandResult { stdout: four_bin_heading + rows, stderr: warning(1, 16, "8192.875") }
}

test "a merged table warns of a suspect sample" with scenarios {
  input = concat([four_bin_file()[..36], [0, 0, 0, 0], four_bin_file()[40..]])
  stdout = "sample,phi 0 to 2,phi 2 to 4\n1,3750,6250\n2,10000,0\n3,2500,7500\n"
  expect run_on(input, "--merge 2") == CommandResult { stdout, stderr: warning(2, 28, "0.500") }
}

test "a total of 0.949 is suspect, and 0.953 isn't" with scenarios {
  input = samples_from(0, 1, [[0.875, 0.0625, 0.015625], [0.875, 0.0625, 0.01171875]])
  stdout = "sample,phi 0 to 1,phi 1 to 2,phi 2 to 3\n1,9180,656,164\n2,9218,658,124\n"
  expect run_on(input) == CommandResult { stdout, stderr: warning(2, 26, "0.949") }
}

test "a total of 1.051 is suspect, and 1.047 isn't" with scenarios {
  input = samples_from(0, 1, [[1.0, 0.046875, 0.0], [0.5, nan, 0.5], [1.0, 0.046875, 0.00390625]])
  rows = """
    1,1.047,0,10000,0,0,520.443,695.712,930.006,0.523,0.321,0.000,0.738
    3,1.051,0,10000,0,0,519.176,694.771,929.755,0.525,0.322,0.000,0.738

    """
  refused = "refused sample 2 at byte 26: the fraction for phi 1 to 2 is NaN\n"
  expect run_on(input, "--summary") == CommandResult {
    exit_code: 1,
    stdout: summary_heading + rows,
    stderr: refused + warning(3, 36, "1.051"),
  }
}
