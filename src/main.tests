// The helpers that run the real main on a simulated machine, and the tests of its input and output.
// Each other subject has a file in end_to_end/.
import server/scenarios { CommandResult, run_command, start_command, write_file }
import ./instrument
import ./end_to_end/fixtures {
  file_with_refusal, first_row, sample_8_refusal, three_bin_file, three_bin_heading,
}

pub fn with_tool(scene: fn()) { scenarios.run(main, autostart: false, scene) }

// Runs the tool on `input` as a named file, with `options` before and after it, and as standard
// input. It expects all three runs to end alike, and returns how.
pub fn run_on(input: [u8], options: Str = "") -> CommandResult {
  var outcome = CommandResult {}
  with_tool(() => {
    write_file("in", input)
    outcome = run_command("{options} in")
    expect run_command("in {options}") == outcome
    expect run_command("{options} -", input: input) == outcome
  })

  outcome
}

pub fn bad_input(message: Str) -> CommandResult {
  CommandResult { exit_code: 2, stderr: "laser-sizer: {message}\n" }
}

pub const out_of_range = "--summary needs bins within phi -12 to 20"

pub const anywhere =
  "laser-sizer: the damage could be anywhere in the file, so any row may be wrong\n"

// `notices` is the refusals and warnings that come before the error.
pub fn wrong_length(message: Str, stdout: Str, notices: Str = "") -> CommandResult {
  CommandResult { exit_code: 2, stdout, stderr: "{notices}laser-sizer: {message}\n{anywhere}" }
}

pub fn warning(number: Int, offset: Int, total: Str) -> Text {
  "suspect sample {number} at byte {offset}: its fractions add up to {total}, not 1\n"
}

pub fn first_column(table: Str) -> List<Text> { table.lines().map(line => Text(line.cut(',').0)) }

test "input that can't be used prints no table" with scenarios {
  with_tool(() => {
    expect run_command("x") == bad_input("\"x\": no such file or folder")
    expect run_command("-", input: three_bin_heading)
      == bad_input("this isn't a laser sizer file, since it doesn't begin with LSZ1")
    expect run_command("-", input: three_bin_file()[..15])
      == bad_input("the file ends inside its header")
    expect run_command("").exit_code == 2
    expect run_command("--help").stdout.contains("usage")
  })
}

test "a bad header prints no table, though a sound record follows it" with scenarios {
  records = [instrument.record(1, [0.5, 0.25, 0.25])]
  expect run_on(concat(["LSZ2", instrument.file_with_bins(0, 10_000, 3, records)[4..]]))
    == bad_input("this isn't a laser sizer file, since it doesn't begin with LSZ1")
  expect run_on(instrument.file_with_bins(0, 0, 3, records))
    == bad_input("the header says that the bins have no width")
}

test "a pause in standard input isn't taken for its end" with scenarios {
  input = file_with_refusal()
  pause_at = each(1..36)
  with_tool(() => {
    process = start_command("-")
    process.type_bytes(input[..pause_at])
    expect process.wait_for_exit(1m) is none
    process.type_bytes(input[pause_at..])
    process.close_input()
    expect process.wait_for_exit(1m) == 1
    expect process.stdout() == three_bin_heading + first_row
      and process.stderr() == sample_8_refusal
  })
}

test "a reader that goes away ends the tool with 141" with scenarios {
  with_tool(() => {
    write_file("in", three_bin_file())
    process = start_command("in")
    process.close_output()
    expect process.wait_for_exit(1m) == 141
  })
}
