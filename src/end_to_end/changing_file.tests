// Files that change, or whose disk fails, while they're being read.
import file_details
import io
import sim
import system
import server/scenarios { CommandResult, run_command, start_command, write_file }
import ../instrument { third, two_thirds }
import ../main { with_tool }
import ./fixtures { first_row, long_count, long_file, three_bin_file, three_bin_heading }

const changed = "laser-sizer: the file changed while it was being read, so any row may be wrong\n"

// Decodes a long file, and calls `meddle` before one of the run's file operations, trying each in
// turn. Also returns whether the table had been begun, but not finished, by then.
fn decode_while(meddle: concurrent fn() fails io.Error) -> (CommandResult, Bool) {
  write_file("in", long_file([third, third, third]))
  scenarios.wait(1s)

  operation = each(1..=12)
  process = start_command("in")
  (exit_code, printed) = sim.pause_at_file_operation(
    operation,
    1m,
    () => process.wait_for_exit(1m),
    _ => {
      meddle() catch e { panic("{e}") }
      process.stdout()
    },
  )

  if operation == 12 { expect printed is none }  // So no operation was left out.

  outcome = CommandResult {
    exit_code: exit_code else panic("the run ends"),
    stdout: process.stdout(),
    stderr: process.stderr(),
  }

  (outcome, printed is some(so_far) and 0 < so_far.size < outcome.stdout.size)
}

// What gives a file another size or modification time.
type Edit = overwrite | append | append_keeping_time | backdate | shorten

fn Edit.apply(self) fails io.Error {
  file = io.open_to_write("in")
  match self {
    :overwrite => file.write_at(0, long_file([0.0, third, two_thirds]))
    :append => file.add(instrument.record(8, [third, third, third]))
    :append_keeping_time => {
      modified = file.stat().modified
      file.add([0])
      file_details.set_metadata(file, modified: modified)
    }
    :backdate => file_details.set_metadata(file, modified: system.FileTime.from_seconds(0))
    :shorten => file.resize(5000)
  }
}

test "a file that's edited at any point gives one version's result, or its rows are doubted"
    with scenarios {
  change = each(Edit.all)
  with_tool(() => {
    (outcome, was_under_way) = decode_while(() => change.apply())
    is_doubted = outcome.exit_code == 2 and outcome.stderr.ends_with("so any row may be wrong\n")
    unedited = CommandResult { stdout: three_bin_heading + first_row.repeat(long_count) }
    expect is_doubted or not was_under_way and (outcome == unedited or outcome == run_command("in"))
    if was_under_way and change is not :shorten {
      expect outcome.stderr == changed and outcome.stdout.lines().size == 1 + long_count
    }
  })
}

// What can be done to a file without changing its bytes or its modification time.
type HarmlessChange = rename | remove | replace | chmod

fn HarmlessChange.apply(self) fails io.Error {
  match self {
    :rename => io.rename("in", "elsewhere")
    :remove => io.remove("in")
    :replace => io.save("in", three_bin_file())
    :chmod => file_details.chmod("in", 0o644)
  }
}

test "a file whose bytes are left alone is read whole, with no message" with scenarios {
  change = each(HarmlessChange.all)
  with_tool(() => {
    (outcome, was_under_way) = decode_while(() => change.apply())

    // The name may have changed before the file was opened.
    expect outcome == CommandResult { stdout: three_bin_heading + first_row.repeat(long_count) }
      or not was_under_way and outcome == run_command("in")
  })
}

test "a failing disk is reported, and never as a change to the file" with scenarios {
  failing_call = each(0..12)
  with_tool(() => {
    write_file("in", long_file([third, third, third]))
    scenarios.main_host().edit_disk(disk => { disk.failing_calls = [failing_call] })
    outcome = run_command("in")
    if outcome.exit_code == 0 {
      expect outcome == CommandResult { stdout: three_bin_heading + first_row.repeat(long_count) }
    } else {
      expect outcome.exit_code == 2 and outcome.stderr.starts_with("laser-sizer: \"in\": ")
      expect failing_call < 11  // So no call was left out.
    }
  })
}
