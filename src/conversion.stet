// Converts an instrument file to a table and its notices. It holds only one record at a time.
import io
import system
import ./changes { was_seen_to_change }
import ./failure { Failure }
import ./header { Header }
import ./notices { NoticeWriter }
import ./reading { offset_of }
import ./record
import ./summary_bins { can_be_summarized, coarsest_phi, finest_phi }
import ./tables { Columns }

// Converts the file at `path` and checks that it didn't change meanwhile, or converts standard
// input if there's no path. Returns whether every sample was accepted.
pub fn convert_file(path: Path?, columns: Columns) -> Bool fails Failure {
  claim never uses files except [files.read]
  claim before convert_input(_, shown) { shown == columns }
  claim convert_input.calls.size <= 1
  claim if succeeds {
    any convert_input(_, _) returned all_accepted { result == all_accepted }
  }

  claim Stderr.write never returned :failed(_) or fails :lost_output(_)

  // A named file is looked at before it's read, and an ordinary one again once its table is out.
  spec is_named = path is not none
  claim before convert_input(_, _) { not is_named or io.File.stat returned _ }
  claim if succeeds and (any io.File.stat(_) returned seen { seen.kind is :file }) {
    after convert_input(_, _) returned _ { io.File.stat returned _ }
  }

  // It's reported as changed if those looks differ, and never otherwise.
  claim if succeeds { not was_seen_to_change() }
  claim if fails :changed { is_named and was_seen_to_change() }

  name = path else {
    var input = io.stdin()
    return convert_input(edit input, columns)
  }

  file = io.open(name) catch e { fail :bad_input("{e}") }

  // This comes first because a Reader stops at the size that the file has when it's made.
  at_start = changes.look_at(file)
  var input = file.reader()
  all_accepted = convert_input(edit input, columns)
  changes.check_unchanged(file, at_start)
  all_accepted
}

// Reads the header, prints the table and its notices, and checks the input's length. Returns
// whether every sample was accepted.
fn convert_input(edit input: io.Reader, columns: Columns) -> Bool fails Failure {
  proved require input.position() == 0 and input.end == system.no_limit
  claim never uses files except [files.read]

  // The records are read by the input's own header.
  claim before convert_records(given, file, _, _, _) {
    every contents: List<u8> {
      if io.holds(given.name, contents) { file.is_read_from(contents) }
    }
  }

  claim before convert_records(_, _, shown, _, _) { shown == columns }

  // A run only succeeds after one pass over the records, and if nothing follows the last of them.
  claim convert_records.calls.size <= 1
  claim if succeeds {
    any convert_records(_, _, _, _, _) returned all_accepted { result == all_accepted }
  }

  claim if succeeds {
    every convert_records(given, file, _, _, _) returned _ {
      every contents: List<u8> {
        if io.holds(given.name, contents) { contents.size <= offset_of(file, file.record_count) }
      }
    }
  }

  // A run that loses a notice always says that it lost output.
  claim Stderr.write never returned :failed(_) or fails :lost_output(_)
  claim never fails :changed

  file = reading.read_header(edit input)
  if columns is :summary and not can_be_summarized(file) {
    fail :bad_input("--summary needs bins within phi {coarsest_phi} to {finest_phi}")
  }

  var all_accepted = true, writer = NoticeWriter {}, input_failure: Failure? = none
  io.with_stdout(print => {
    print(tables.heading(file, columns))

    // If this closure failed, `with_stdout` wouldn't say whether the rows so far were written.
    all_accepted = convert_records(edit input, file, columns, edit writer, print) catch Failure(e) {
      input_failure = e
      false
    }
  }) catch io.Error(e) {
    fail :lost_output("the table is incomplete: {e}")
  }

  if writer.has_lost_any {
    fail :lost_output("the list of refused and suspect samples is incomplete")
  }

  if input_failure is some(failure) { fail failure }

  // The input is now just past the last record, so any byte that's left is extra.
  prove input.position() == offset_of(file, file.record_count) and input.end == system.no_limit
  prove every convert_records(given, by_header, _, _, _) returned _ {
    given.name == input.name and by_header == file
  }

  reading.check_nothing_follows(edit input)
  all_accepted
}

// Converts each record that the header promises, or fails if the input ends first. Returns whether
// all were accepted.
pub fn convert_records(
  edit input: io.Reader,
  file: Header,
  columns: Columns,
  edit writer: NoticeWriter,
  print: fn([u8]) fails io.Error,
) -> Bool fails Failure | io.Error {
  proved require input.position() == 16 and input.end == system.no_limit
  proved require columns is :bins(_) or can_be_summarized(file)
  claim never uses files except [files.read]
  claim never uses Stderr except [convert_record]

  // Each record is taken once, in order, and its offset is where its bytes are in the input.
  claim before convert_record(given, _, offset, shown, _, _, _) {
    given == file and shown == columns and offset == offset_of(file, convert_record.calls.size)
  }

  claim before convert_record(_, bytes, offset, _, _, _, _) {
    every contents: List<u8> {
      if io.holds(old input.name, contents) { appears_at(contents, bytes, offset) }
    }
  }

  claim if succeeds {
    convert_record.calls.size == file.record_count and convert_record never failed
  }

  claim if succeeds { result == (convert_record never returned false) }
  claim writer.has_lost_any == (old writer.has_lost_any or Stderr.write returned :failed(_))

  // It only stops early if a read or `convert_record` fails, or the input really is too short.
  claim if fails io.Error(_) { convert_record failed _ }
  claim if fails Failure and reading.fill_after_header never failed {
    every contents: List<u8> {
      if io.holds(old input.name, contents) { contents.size < offset_of(file, file.record_count) }
    }
  }

  claim if succeeds { input.position() == offset_of(file, file.record_count) }
  claim input.name == old input.name and input.end == system.no_limit

  size = record.size(file.bin_count)
  var row = List<u8>(), all_accepted = true
  for index in 0..file.record_count {
    invariant convert_record.calls.size == index and input.position() == offset_of(file, index)

    // Both flags reflect just the records so far.
    invariant all_accepted == (convert_record never returned false)
    invariant writer.has_lost_any == (old writer.has_lost_any or Stderr.write returned :failed(_))

    offset = input.position()
    reading.buffer_record(edit input, file, index)
    bytes = input.buffered()[..size]
    if not convert_record(file, bytes, offset, columns, edit row, edit writer, print) {
      all_accepted = false
    }

    input.skip(size)
  }

  all_accepted
}

// Refuses a record, or else prints its row after any warning, and returns whether it was accepted.
// `row` is a buffer that's reused.
fn convert_record(
  file: Header,
  bytes: [u8],
  offset: Int,
  columns: Columns,
  edit row: List<u8>,
  edit writer: NoticeWriter,
  print: fn([u8]) fails io.Error,
) -> Bool fails io.Error {
  require bytes.size == record.size(file.bin_count)
  proved require columns is :bins(_) or can_be_summarized(file)
  claim if succeeds { result == record.is_acceptable(bytes, file.bin_count) }

  // Its notice, if it needs one, comes from screening its own bytes just once.
  claim never uses Stderr except [notices.screen_record]
  claim notices.screen_record.calls.size == 1
  claim before notices.screen_record(given, screened, at, _) {
    given == file and screened == bytes and at == offset
  }

  claim writer.has_lost_any == (old writer.has_lost_any or Stderr.write returned :failed(_))

  // Only an accepted record gets a row, and that's made from its own bytes.
  claim before tables.make_row(_, given, shown, sample) {
    (given, shown) == (file, columns)
      and record.is_acceptable(bytes, file.bin_count)
      and record.is_read_from(sample, bytes, file.bin_count)
  }

  claim if succeeds and result {
    any tables.make_row(made, _, _, _) returned _ { row == made }
  }

  // A suspect record's row isn't even made until its warning is out, or is known to be lost.
  claim before tables.make_row(_, _, _, _) {
    not record.is_suspect(bytes, file.bin_count) or Stderr.write called
  }

  sample = notices.screen_record(file, bytes, offset, edit writer) else return false
  tables.make_row(edit row, file, columns, sample)
  print(row)
  true
}
