// The table that --summary prints.
import server/scenarios { CommandResult, run_command, write_file }
import ../instrument { smallest }
import ../main { bad_input, first_column, out_of_range, run_on, warning, with_tool }
import ./drawn { DrawnSample, Ending }
import ./fixtures { beach, beach_refusals, samples_from, summary_heading }

test "the summary in README.md" with scenarios {
  rows = """
    101,1.000,0,10000,0,0,280.606,420.426,707.092,1.211,0.523,-0.154,0.964
    102,1.000,0,10000,0,0,392.292,594.604,901.250,0.750,0.460,0.000,0.738
    105,1.000,0,10000,0,0,265.632,338.564,554.785,1.484,0.402,-0.334,0.884

    """
  expect run_on(beach, "--summary")
    == CommandResult { exit_code: 1, stdout: summary_heading + rows, stderr: beach_refusals }
}

test "--summary prints classes, sizes and statistics in place of the bins" with scenarios {
  input = samples_from(0, 1, [
    [0.1, 0.2, 0.4, 0.2, 0.1, 0.0, 0.0, 0.0, 0.0, 0.0],
    [0.0, 0.03125, 0.0625, 0.25, 0.25, 0.125, 0.125, 0.0625, 0.0625, 0.03125],
    [0.0, 0.0, 0.0, 0.0, 0.0, 0.0, 0.0, 0.0, 1.0, 0.0],
  ])
  rows = """
    1,1.000,0,9000,1000,0,62.500,176.777,500.000,2.500,1.206,0.000,1.093
    2,1.000,0,3438,5625,937,4.187,40.526,122.853,4.953,1.896,0.270,0.999
    3,1.000,0,0,0,10000,2.093,2.762,3.645,8.500,0.306,0.000,0.738

    """
  expect run_on(input, "--summary") == CommandResult { stdout: summary_heading + rows }
}

test "a summary splits the bins that straddle classes" with scenarios {
  input =
    samples_from(0, 3, [[1.0, 0.0, 0.0], [0.0, 1.0, 0.0], [0.25, 0.25, 0.25], [0.0, 0.5, 0.5]])
  rows = """
    1,1.000,0,10000,0,0,153.893,353.553,812.252,1.500,0.919,0.000,0.738
    2,1.000,0,3333,6667,0,19.237,44.194,101.532,4.500,0.919,0.000,0.738
    3,0.750,0,4445,4444,1111,3.645,44.194,535.887,4.500,2.757,0.000,0.738
    4,1.000,0,1667,6667,1666,2.960,15.625,82.469,6.000,1.838,0.000,0.738

    """
  expect run_on(input, "--summary")
    == CommandResult { stdout: summary_heading + rows, stderr: warning(3, 36, "0.750") }
}

test "a summary's percentiles take the middle of a run of empty bins" with scenarios {
  input = samples_from(1, 1, [
    [0.5, 0.0, 0.0, 0.0, 0.5],
    [0.25, 0.0, 0.25, 0.0, 0.5],
    [1.0, 0.0, 0.0, 4.0, 5.0],
  ])
  rows = """
    1,1.000,0,5000,5000,0,17.948,88.388,435.275,3.500,1.817,0.000,0.492
    2,1.000,0,5000,5000,0,17.948,44.194,378.929,3.940,1.722,-0.410,0.642
    3,10.000,0,1000,9000,0,17.948,31.250,125.000,4.943,1.049,-0.351,1.603

    """
  expect run_on(input, "--summary")
    == CommandResult { stdout: summary_heading + rows, stderr: warning(3, 44, "10.000") }
}

test "a summary's total is the sum of the fractions as stored" with scenarios {
  input = samples_from(2, 3, [
    [0.25, 0.25, 0.25],
    [16_384.0, 0.25, 0.25],
    [smallest, smallest, smallest],
    [0.03125, 0.0, 0.03125],
  ])
  rows = """
    1,0.750,0,2222,4445,3333,0.911,11.049,133.972,6.500,2.757,0.000,0.738
    2,16384.500,0,6667,3333,0,38.471,88.386,203.062,3.500,0.919,0.000,0.738
    3,0.000,0,2222,4445,3333,0.911,11.049,133.972,6.500,2.757,0.000,0.738
    4,0.063,0,3333,1667,5000,0.740,11.049,164.938,6.500,3.043,0.000,0.574

    """
  stderr = warning(1, 16, "0.750")
    + warning(2, 26, "16384.500")
    + warning(3, 36, "0.000")
    + warning(4, 46, "0.063")
  expect run_on(input, "--summary") == CommandResult { stdout: summary_heading + rows, stderr }
}

test "a summary of no records has only a heading" with scenarios {
  expect run_on(instrument.file(3, []), "--summary") == CommandResult { stdout: summary_heading }
}

test "a summary has the bin table's samples, messages and exit code" (
  samples: List<DrawnSample>,
  ending: Ending,
) with scenarios {
  input = ending.applied_to(drawn.file(samples))
  with_tool(() => {
    bins = run_command("-", input: input)
    summaries = run_command("--summary -", input: input)
    expect first_column(summaries.stdout) == first_column(bins.stdout)
    expect summaries.stderr == bins.stderr and summaries.exit_code == bins.exit_code
  })
}

test "only a summary needs bins within phi -12 to 20" with scenarios {
  stdout = """
    sample,phi 2 to 5,phi 5 to 8,phi 8 to 11,phi 11 to 14,phi 14 to 17,phi 17 to 20,phi 20 to 23
    1,5000,0,0,0,0,0,5000

    """
  with_tool(() => {
    write_file("in", samples_from(2, 3, [[1.0, 0.0, 0.0, 0.0, 0.0, 0.0, 1.0]]))
    expect run_command("--summary in") == bad_input(out_of_range)
    expect run_command("in") == CommandResult { stdout, stderr: warning(1, 16, "2.000") }
  })
}

test "bins out of range stop a summary even if they're empty, or there are no records"
    with scenarios {
  first_edge = i32(each(-120_001, 170_001))
  records = [instrument.record(1, [0.0, 0.25, 0.0])]
  input = instrument.file_with_bins(first_edge, 10_000, 3, records[..each(0, 1)])
  expect run_on(input, "--summary") == bad_input(out_of_range)
}

test "bins that end a whole phi out of range stop a summary of no records" with scenarios {
  input = instrument.file_with_bins(70_000, 10_000, 14, [])
  expect run_on(input, "--summary") == bad_input(out_of_range)
}
