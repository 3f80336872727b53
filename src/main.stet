// laser-sizer [--summary | --merge N] FILE
//
// Takes the options, and turns the conversion's outcome into an exit code and any closing error.
must not panic

import cli
import io
import system
import ./conversion { convert_file }
import ./merging { GroupSize }
import ./tables { Columns }

// Prints a laser sizer's file as CSV, with a row for each sample and a column for each bin, in
// hundredths of a percent. Refused and suspect samples are listed on standard error.
data Options {
  file: cli.FileOrDash,  // the instrument file, or - for standard input
  summary: Bool,  // print each sample's classes, percentiles and statistics in place of its bins
  merge: List<GroupSize>,  // make one bin of every N neighbouring bins; the last N given is used
} where not summary or merge.is_empty(), "--merge can't be used with --summary"

// `merge` is a list so that each N is checked, though only the last is used.
Options is cli.Cli { file as "FILE", merge as "--merge N" }

fn Options.columns(self) -> Columns {
  claim (result is :summary) == @summary
  claim if result is :bins(group_size) { group_size == (@merge.last() else 1) }

  if @summary { :summary } else { :bins(@merge.last() else 1) }
}

fn print_error(exit_code: u8, message: Str) -> u8 {
  io.report(exit_code, "laser-sizer: {system.unquoted_line(message)}")
}

fn print_usage_error(e: cli.Error) -> u8 {
  // In `--merge FILE`, the file is taken for N, so cli would only say that there's no file.
  if e.reason is :too_few and Env.args().any(argument => argument.starts_with("--merge")) {
    return print_error(2, "expected both --merge N and FILE (see --help)")
  }

  cli.report(e)
}

fn main() -> u8 {
  claim before convert_file(_, columns) {
    any cli.read<Options>(_, _, _, _, _) returned given { columns == given.columns() }
  }

  claim convert_file called or cli.read failed _
  claim if convert_file called {
    (result == 0) == (convert_file returned true) and (result == 1) == (convert_file returned false)
  }

  claim (result == 3) == (convert_file failed :lost_output(_))

  options = cli.read<Options>("laser-sizer") catch e { return print_usage_error(e) }
  all_accepted = convert_file(options.file.path(), options.columns()) catch failure {
    return match failure {
      :bad_input(message) => print_error(2, message)
      :wrong_length(message) => {
        _ = print_error(2, message)
        print_error(2, "the damage could be anywhere in the file, so any row may be wrong")
      }
      :changed =>
        print_error(2, "the file changed while it was being read, so any row may be wrong")
      :lost_output(message) => print_error(3, message)
    }
  }

  if all_accepted { 0 } else { 1 }
}
