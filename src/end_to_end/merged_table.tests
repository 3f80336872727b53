// The table that --merge prints.
import server/scenarios { CommandResult, run_command, write_file }
import ../instrument { sixth }
import ../main { first_column, run_on, warning, with_tool }
import ./drawn { DrawnSample, Ending }
import ./fixtures { beach, beach_refusals, five_bins_from, samples_from }

test "the merged table in README.md" with scenarios {
  stdout = """
    sample,phi 0 to 1,phi 1 to 2
    101,3000,7000
    102,6667,3333
    105,1429,8571

    """
  expect run_on(beach, "--merge 2")
    == CommandResult { exit_code: 1, stdout, stderr: beach_refusals }
}

test "--merge makes wider bins, and a narrower one of those left over" with scenarios {
  stdout = "sample,phi 0 to 2,phi 2 to 4,phi 4 to 5\n1,3750,3750,2500\n2,0,10000,0\n"
  expect run_on(five_bins_from(0), "--merge 2") == CommandResult { stdout }
}

test "sixteenths of a phi merge into halves" with scenarios {
  input = instrument.file_with_bins(10_000, 625, 16, [
    instrument.record(7, [0.0625; 16]),
    instrument.record(3, [
      0.0, 0.0, 0.0, 0.0, 0.0, 0.0, 0.0, 0.25, 0.5, 0.0, 0.0, 0.0, 0.0, 0.0, 0.0, 0.25,
    ]),
  ])
  expect run_on(input, "--merge 8")
    == CommandResult { stdout: "sample,phi 1 to 1.5,phi 1.5 to 2\n7,5000,5000\n3,2500,7500\n" }
}

test "two exact halves are shown as halves, though their cells add up to 5001 and 4999"
    with scenarios {
  input = samples_from(0, 1, [List.filled(6, sixth)])
  expect run_on(input, "--merge 3")
    == CommandResult { stdout: "sample,phi 0 to 3,phi 3 to 6\n1,5000,5000\n" }
}

fn suspect_file() -> List<u8> {
  samples_from(2, 1, [[0.25, 0.25, 0.25, 0.0], [0.1, 0.2, 0.4, 0.25]])
}

const suspect_file_warnings = warning(1, 16, "0.750") + warning(2, 28, "0.950")

test "--merge 1 keeps the instrument's bins" with scenarios {
  stdout = """
    sample,phi 2 to 3,phi 3 to 4,phi 4 to 5,phi 5 to 6
    1,3334,3333,3333,0
    2,1053,2105,4210,2632

    """
  expect run_on(suspect_file(), "--merge 1")
    == CommandResult { stdout, stderr: suspect_file_warnings }
}

test "merging at least as many bins as there are gives a single bin" with scenarios {
  stdout = "sample,phi 2 to 6\n1,10000\n2,10000\n"
  expect run_on(suspect_file(), "--merge {each(4, 5, 65_535)}")
    == CommandResult { stdout, stderr: suspect_file_warnings }
}

test "the last of several --merge options is used" with scenarios {
  expect run_on(suspect_file(), "--merge 2 --merge 4") == CommandResult {
    stdout: "sample,phi 2 to 6\n1,10000\n2,10000\n",
    stderr: suspect_file_warnings,
  }
}

test "--merge may come on both sides of the file, and the last is still used" with scenarios {
  with_tool(() => {
    write_file("in", samples_from(0, 1, [[0.125, 0.25, 0.125, 0.5]]))
    expect run_command("--merge 3 in --merge 2")
      == CommandResult { stdout: "sample,phi 0 to 2,phi 2 to 4\n1,3750,6250\n" }
  })
}

test "merging keeps the samples, messages and exit code, and --merge 1 keeps everything" (
  samples: List<DrawnSample>,
  ending: Ending,
) with scenarios {
  input = ending.applied_to(drawn.file(samples))
  with_tool(() => {
    bins = run_command("-", input: input)
    expect run_command("--merge 1 -", input: input) == bins
    for group_size in 2..=4 {
      merged = run_command("--merge {group_size} -", input: input)
      expect first_column(merged.stdout) == first_column(bins.stdout)
      expect merged.stderr == bins.stderr and merged.exit_code == bins.exit_code
    }
  })
}

test "a --merge that can't be used prints no table, and is named" with scenarios {
  arguments = each(
    "--merge 0 in",
    "--merge 65536 in",
    "--merge -1 in",
    "--merge 99999999999999999999 in",
    "--merge 1.5 in",
    "--merge two in",
    "--merge= in",
    "--merge 0 --merge 2 in",
    "--merge in",
    "--merge -",
    "in --merge",
    "--merge",
    "--merge --summary in",
    "--summary --merge 2 in",
    "in --merge 1 --summary",
  )
  with_tool(() => {
    write_file("in", five_bins_from(0))
    outcome = run_command(arguments)
    expect outcome.exit_code == 2 and outcome.stdout == "" and outcome.stderr.contains("--merge")
  })
}
