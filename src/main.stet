// laser-sizer [--summary | --merge N] FILE
//
// Prints an instrument file's samples as a table, and lists those that it refuses or suspects on
// standard error. It holds only one record at a time.
must not panic

import cli
import io
import system
import ./changes { was_seen_to_change }
import ./failure { Failure }
import ./header { Header, coarsest_phi, finest_phi }
import ./merging { GroupSize }
import ./notices { NoticeWriter }
import ./reading { offset_of }
import ./record
import ./tables { Columns }

// Prints a laser sizer's file as CSV, with a row for each sample and a column for each bin, in
// hundredths of a percent. Refused and suspect samples are listed on standard error.
data Options {
  file: cli.FileOrDash,  // the instrument file, or - for standard input
  summary: Bool,  // print each sample's classes, percentiles and statistics in place of its bins
  merge: List<GroupSize>,  // make one bin of every N neighbouring bins; the last N given is used
} where not summary or merge.is_empty(), "--merge can't be used with --summary"

// `merge` is a list so that each N is checked, though only the last is used.
Options is cli.Cli { file as "FILE", merge as "--merge N" }

// Prints a record as a refusal, or as a row after any warning, and returns whether it was accepted.
// `row` is a buffer that's reused.
fn print_record(
  file: Header,
  bytes: [u8],
  offset: Int,
  columns: Columns,
  edit row: List<u8>,
  edit writer: NoticeWriter,
  print: fn([u8]) fails io.Error,
) -> Bool fails io.Error {
  require bytes.size == record.size(file.bin_count)
  proved require columns is :bins(_) or file.can_be_summarized()
  claim if succeeds { result == record.is_acceptable(bytes, file.bin_count) }

  // Its notice, if it needs one, comes from screening its own bytes just once.
  claim never uses Stderr except [notices.screen_record]
  claim notices.screen_record.calls.size == 1
  claim before notices.screen_record(given, screened, at, _) {
    given == file and screened == bytes and at == offset
  }

  claim writer.has_lost_any == (old writer.has_lost_any or Stderr.write returned :failed(_))

  // Only an accepted record gets a row, and that's made from its own bytes.
  claim before tables.make_row(_, given, shown, sample) {
    (given, shown) == (file, columns)
      and record.is_acceptable(bytes, file.bin_count)
      and record.is_read_from(sample, bytes, file.bin_count)
  }

  claim if succeeds and result {
    any tables.make_row(made, _, _, _) returned _ { row == made }
  }

  // A suspect record's row isn't even made until its warning is out, or is known to be lost.
  claim before tables.make_row(_, _, _, _) {
    not record.is_suspect(bytes, file.bin_count) or Stderr.write called
  }

  sample = notices.screen_record(file, bytes, offset, edit writer) else return false
  tables.make_row(edit row, file, columns, sample)
  print(row)
  true
}

// Prints each record as a row or a refusal, and returns whether all were accepted.
fn print_records(
  edit input: io.Reader,
  file: Header,
  columns: Columns,
  edit writer: NoticeWriter,
  print: fn([u8]) fails io.Error,
) -> Bool fails Failure | io.Error {
  proved require input.position() == 16 and input.end == system.no_limit
  proved require columns is :bins(_) or file.can_be_summarized()
  claim never uses files except [files.read]
  claim never uses Stderr except [print_record]

  // Each record is taken once, in order, and its offset is where its bytes are in the input.
  claim before print_record(given, _, offset, shown, _, _, _) {
    given == file and shown == columns and offset == offset_of(file, print_record.calls.size)
  }

  claim before print_record(_, bytes, offset, _, _, _, _) {
    every contents: List<u8> {
      if io.holds(old input.name, contents) { appears_at(contents, bytes, offset) }
    }
  }

  claim if succeeds {
    print_record.calls.size == file.record_count and print_record never failed
  }

  claim if succeeds { result == (print_record never returned false) }
  claim writer.has_lost_any == (old writer.has_lost_any or Stderr.write returned :failed(_))

  // It only stops early if a read or `print_record` fails, or the input really is too short.
  claim if fails io.Error(_) { print_record failed _ }
  claim if fails Failure and reading.fill_after_header never failed {
    every contents: List<u8> {
      if io.holds(old input.name, contents) { contents.size < offset_of(file, file.record_count) }
    }
  }

  claim if succeeds { input.position() == offset_of(file, file.record_count) }
  claim input.name == old input.name and input.end == system.no_limit

  size = record.size(file.bin_count)
  var row = List<u8>(), all_accepted = true
  for index in 0..file.record_count {
    invariant print_record.calls.size == index and input.position() == offset_of(file, index)
    invariant input.name == old input.name and input.end == system.no_limit

    // Both flags reflect just the records so far.
    invariant all_accepted == (print_record never returned false)
    invariant writer.has_lost_any == (old writer.has_lost_any or Stderr.write returned :failed(_))

    offset = input.position()
    reading.buffer_record(edit input, file, index)
    bytes = input.buffered()[..size]
    if not print_record(file, bytes, offset, columns, edit row, edit writer, print) {
      all_accepted = false
    }

    input.skip(size)
  }

  all_accepted
}

// Prints the whole table, and returns whether every sample was accepted.
fn print_table(edit input: io.Reader, options: Options) -> Bool fails Failure {
  proved require input.position() == 0 and input.end == system.no_limit
  claim never uses files except [files.read]

  // The records are read by the input's own header.
  claim before print_records(given, file, _, _, _) {
    every contents: List<u8> {
      if io.holds(given.name, contents) { file.is_read_from(contents) }
    }
  }

  claim before print_records(_, _, columns, _, _) { (columns is :summary) == options.summary }
  claim before print_records(_, _, columns, _, _) {
    if columns is :bins(group_size) { group_size == (options.merge.last() else 1) }
  }

  // A run only succeeds after one pass over the records, and if nothing follows the last of them.
  claim print_records.calls.size <= 1
  claim if succeeds {
    any print_records(_, _, _, _, _) returned all_accepted { result == all_accepted }
  }

  claim if succeeds {
    every print_records(given, file, _, _, _) returned _ {
      every contents: List<u8> {
        if io.holds(given.name, contents) { contents.size <= offset_of(file, file.record_count) }
      }
    }
  }

  // A run that loses a notice always says that it lost output.
  claim Stderr.write never returned :failed(_) or fails :lost_output(_)
  claim never fails :changed

  file = reading.read_header(edit input)
  if options.summary and not file.can_be_summarized() {
    fail :bad_input("--summary needs bins within phi {coarsest_phi} to {finest_phi}")
  }

  columns: Columns = if options.summary { :summary } else { :bins(options.merge.last() else 1) }
  var all_accepted = true, writer = NoticeWriter {}, input_failure: Failure? = none
  io.with_stdout(print => {
    print(tables.heading(file, columns))

    // If this closure failed, `with_stdout` wouldn't say whether the rows so far were written.
    all_accepted = print_records(edit input, file, columns, edit writer, print) catch Failure(e) {
      input_failure = e
      false
    }
  }) catch io.Error(e) {
    fail :lost_output("the table is incomplete: {e}")
  }

  if writer.has_lost_any {
    fail :lost_output("the list of refused and suspect samples is incomplete")
  }

  if input_failure is some(failure) { fail failure }

  // The input is now just past the last record, so any byte that's left is extra.
  prove input.position() == offset_of(file, file.record_count) and input.end == system.no_limit
  prove every print_records(given, by_header, _, _, _) returned _ {
    given.name == input.name and by_header == file
  }

  reading.check_nothing_follows(edit input)
  all_accepted
}

// Returns whether every sample was accepted.
fn run(options: Options) -> Bool fails Failure {
  claim never uses files except [files.read]
  claim before print_table(_, given) {
    given.summary == options.summary and given.merge == options.merge
  }

  claim print_table.calls.size <= 1
  claim if succeeds {
    any print_table(_, _) returned all_accepted { result == all_accepted }
  }

  claim Stderr.write never returned :failed(_) or fails :lost_output(_)

  // A named file is looked at before it's read, and an ordinary one again once its table is out.
  spec is_named = options.file.path() is not none
  claim before print_table(_, _) { not is_named or io.File.stat returned _ }
  claim if succeeds and (any io.File.stat(_) returned seen { seen.kind is :file }) {
    after print_table(_, _) returned _ { io.File.stat returned _ }
  }

  // It's reported as changed if those looks differ, and never otherwise.
  claim if succeeds { not was_seen_to_change() }
  claim if fails :changed { is_named and was_seen_to_change() }

  path = options.file.path() else {
    var input = io.stdin()
    return print_table(edit input, options)
  }

  file = io.open(path) catch e { fail :bad_input("{e}") }

  // This comes first because a Reader stops at the size that the file has when it's made.
  at_start = changes.look_at(file)
  var input = file.reader()
  all_accepted = print_table(edit input, options)
  changes.check_unchanged(file, at_start)
  all_accepted
}

fn print_error(exit_code: u8, message: Str) -> u8 {
  io.report(exit_code, "laser-sizer: {system.unquoted_line(message)}")
}

fn print_usage_error(e: cli.Error) -> u8 {
  // In `--merge FILE`, the file is taken for N, so cli would only say that there's no file.
  if e.reason is :too_few and Env.args().any(argument => argument.starts_with("--merge")) {
    return print_error(2, "expected both --merge N and FILE (see --help)")
  }

  cli.report(e)
}

fn main() -> u8 {
  claim run called or cli.read failed _
  claim if run called {
    (result == 0) == (run returned true) and (result == 1) == (run returned false)
  }

  claim (result == 3) == (run failed :lost_output(_))

  options = cli.read<Options>("laser-sizer") catch e { return print_usage_error(e) }
  all_accepted = run(options) catch failure {
    return match failure {
      :bad_input(message) => print_error(2, message)
      :wrong_length(message) => {
        _ = print_error(2, message)
        print_error(2, "the damage could be anywhere in the file, so any row may be wrong")
      }
      :changed =>
        print_error(2, "the file changed while it was being read, so any row may be wrong")
      :lost_output(message) => print_error(3, message)
    }
  }

  if all_accepted { 0 } else { 1 }
}
