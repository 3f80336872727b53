// Samples that are refused, in each kind of table.
import server/scenarios { CommandResult }
import ../instrument { infinity, nan, third }
import ../main { run_on }
import ./fixtures { first_row, samples_from, summary_heading, three_bin_heading }

test "refused samples are reported by offset, and left out of the table" with scenarios {
  input = instrument.file(3, [
    instrument.record(1, [nan, 0.25, 0.25]),
    instrument.record(2, [0.25, infinity, 0.25]),
    instrument.record(7, [third, third, third]),
    instrument.record(4, [0.25, 0.25, -0.5]),
    instrument.record(5, [0.0, -0.0, 0.0]),
  ])
  stderr = """
    refused sample 1 at byte 16: the fraction for phi -1 to 0 is NaN
    refused sample 2 at byte 26: the fraction for phi 0 to 1 is infinite
    refused sample 4 at byte 46: the fraction for phi 1 to 2 is negative
    refused sample 5 at byte 56: all of its fractions are zero

    """
  expect run_on(input)
    == CommandResult { exit_code: 1, stdout: three_bin_heading + first_row, stderr }
}

test "a sample with several bad fractions is refused once, for the first" with scenarios {
  expect run_on(samples_from(0, 1, [[0.5, infinity, nan], [0.5, 0.25, 0.25]])) == CommandResult {
    exit_code: 1,
    stdout: "sample,phi 0 to 1,phi 1 to 2,phi 2 to 3\n2,5000,2500,2500\n",
    stderr: "refused sample 1 at byte 16: the fraction for phi 1 to 2 is infinite\n",
  }
}

test "a summary leaves out refused samples, and reports them" with scenarios {
  input = samples_from(3, 1, [[0.5, 0.5], [0.5, nan], [0.0, 0.0], [0.25, 0.75]])
  rows = """
    1,1.000,0,5000,5000,0,35.897,62.500,108.819,4.000,0.613,0.000,0.738
    4,1.000,0,2500,7500,0,34.276,49.606,94.732,4.253,0.549,-0.258,1.066

    """
  stderr = """
    refused sample 2 at byte 24: the fraction for phi 4 to 5 is NaN
    refused sample 3 at byte 32: all of its fractions are zero

    """
  expect run_on(input, "--summary")
    == CommandResult { exit_code: 1, stdout: summary_heading + rows, stderr }
}

test "a refusal in a merged table names the instrument's own bin" with scenarios {
  input = samples_from(0, 1, [
    [0.25, 0.25, 0.25, 0.0],
    [0.25, 0.25, 0.5, nan],
    [0.0, 0.0, 0.0, 0.0],
    [0.0, 0.25, 0.25, 0.5],
  ])
  stderr = """
    suspect sample 1 at byte 16: its fractions add up to 0.750, not 1
    refused sample 2 at byte 28: the fraction for phi 3 to 4 is NaN
    refused sample 3 at byte 40: all of its fractions are zero

    """
  expect run_on(input, "--merge 2") == CommandResult {
    exit_code: 1,
    stdout: "sample,phi 0 to 2,phi 2 to 4\n1,6667,3333\n4,2500,7500\n",
    stderr,
  }
}
