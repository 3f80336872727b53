// Samples whose fractions don't add up to about 1, in each kind of table.
import server/scenarios { CommandResult }
import ../instrument { nan }
import ../main { run_on, warning }
import ./fixtures {
  beach, beach_heading, beach_refusals, four_bin_file, four_bin_heading, samples_from,
  summary_heading,
}

test "a suspect sample keeps its row, and doesn't change the exit code" with scenarios {
  var input = four_bin_file()
  input[21] ^= 0x40
  rows = "1,9999,0,1,0\n2,2500,2500,2500,2500\n3,0,2500,2500,5000\n"
  expect run_on(input)
    == CommandResult { stdout: four_bin_heading + rows, stderr: warning(1, 16, "8192.875") }
}

test "a record with a flipped bit is suspect" with scenarios {
  var input = copy beach
  input[21] ^= 0x40
  rows = "101,9999,0,1,0\n102,3334,3333,3333,0\n105,0,1429,2857,5714\n"
  stderr = "suspect sample 101 at byte 16: its fractions add up to 6552.900, not 1\n"
  expect run_on(input)
    == CommandResult { exit_code: 1, stdout: beach_heading + rows, stderr: stderr + beach_refusals }
}

test "a record whose end was zeroed is suspect" with scenarios {
  input = concat([beach[..36], [0, 0, 0, 0], beach[40..]])
  rows = "101,1000,2000,3999,3001\n102,5000,5000,0,0\n105,0,1429,2857,5714\n"
  expect run_on(input) == CommandResult {
    exit_code: 1,
    stdout: beach_heading + rows,
    stderr: warning(102, 28, "0.667") + beach_refusals,
  }
}

test "a merged table warns of a suspect sample" with scenarios {
  input = concat([four_bin_file()[..36], [0, 0, 0, 0], four_bin_file()[40..]])
  stdout = "sample,phi 0 to 2,phi 2 to 4\n1,3750,6250\n2,10000,0\n3,2500,7500\n"
  expect run_on(input, "--merge 2") == CommandResult { stdout, stderr: warning(2, 28, "0.500") }
}

test "a total of 0.949 is suspect, and 0.953 isn't" with scenarios {
  input = samples_from(0, 1, [[0.875, 0.0625, 0.015625], [0.875, 0.0625, 0.01171875]])
  stdout = "sample,phi 0 to 1,phi 1 to 2,phi 2 to 3\n1,9180,656,164\n2,9218,658,124\n"
  expect run_on(input) == CommandResult { stdout, stderr: warning(2, 26, "0.949") }
}

test "a total of 1.051 is suspect, and 1.047 isn't" with scenarios {
  input = samples_from(0, 1, [[1.0, 0.046875, 0.0], [0.5, nan, 0.5], [1.0, 0.046875, 0.00390625]])
  rows = """
    1,1.047,0,10000,0,0,520.443,695.712,930.006,0.523,0.321,0.000,0.738
    3,1.051,0,10000,0,0,519.176,694.771,929.755,0.525,0.322,0.000,0.738

    """
  refused = "refused sample 2 at byte 26: the fraction for phi 1 to 2 is NaN\n"
  expect run_on(input, "--summary") == CommandResult {
    exit_code: 1,
    stdout: summary_heading + rows,
    stderr: refused + warning(3, 36, "1.051"),
  }
}
