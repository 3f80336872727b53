// The table that's printed with no options.
import server/scenarios { CommandResult }
import ../instrument
import ../main { run_on, warning }
import ../model
import ./drawn { DrawnSample }
import ./fixtures {
  beach, beach_refusals, first_row, second_row, three_bin_file, three_bin_heading,
}

// Sample 101 is 0.1, 0.2, 0.4 and 0.3. As 16-bit floats, their exact shares are 999.9, 1999.8,
// 3999.5 and 3000.9.
test "the example in README.md" with scenarios {
  stdout = """
    sample,phi 0 to 0.5,phi 0.5 to 1,phi 1 to 1.5,phi 1.5 to 2
    101,1000,2000,3999,3001
    102,3334,3333,3333,0
    105,0,1429,2857,5714

    """
  expect run_on(beach) == CommandResult { exit_code: 1, stdout, stderr: beach_refusals }
}

test "a file or standard input becomes a table" with scenarios {
  expect run_on(three_bin_file())
    == CommandResult { stdout: three_bin_heading + first_row + second_row }
}

test "a file with no records has only a heading" with scenarios {
  expect run_on(instrument.file(3, [])) == CommandResult { stdout: three_bin_heading }
  expect run_on(instrument.file_with_bins(0, 10_000, 3, []))
    == CommandResult { stdout: "sample,phi 0 to 1,phi 1 to 2,phi 2 to 3\n" }
}

test "a tie goes to the coarser bin, and sample numbers may repeat or go down" with scenarios {
  // The exact shares are 312.5, 937.5 and 8750.
  input = instrument.file_with_bins(0, 10_000, 3, [
    instrument.record(5, [0.03125, 0.09375, 0.875]),
    instrument.record(5, [0.875, 0.09375, 0.03125]),
    instrument.record(2, [0.09375, 0.875, 0.03125]),
  ])
  stdout = """
    sample,phi 0 to 1,phi 1 to 2,phi 2 to 3
    5,313,937,8750
    5,8750,938,312
    2,938,8750,312

    """
  expect run_on(input) == CommandResult { stdout }
}

test "a whole run matches the model" (samples: List<DrawnSample>) with scenarios {
  var expected = CommandResult { stdout: three_bin_heading }
  for index, sample in samples {
    (number, patterns) = (sample.number, sample.patterns())
    if model.reason_to_refuse(patterns) is some(reason) {
      expected.exit_code = 1
      expected.stderr += "refused sample {number} at byte {16 + 10 * index}: {reason}\n"
    } else {
      cells = model.largest_remainder(model.values(patterns)).map(share => "{share}")
      expected.stdout += "{number},{cells.join(",")}\n"
      if model.suspect_total(patterns) is some(total) {
        expected.stderr += warning(number, 16 + 10 * index, total)
      }
    }
  }

  expect run_on(drawn.file(samples)) == expected
}
