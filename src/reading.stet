// Reads an instrument file in order, and checks that it's as long as its header says.
import io
import ./failure { Failure }
import ./header { Header }
import ./record

// Where the record at `index` begins.
pub spec fn offset_of(file: Header, index: Int) -> Int { 16 + index * (4 + 2 * file.bin_count) }

// It never fails with `wrong_length`, since there's no length to be wrong until there's a header.
pub fn read_header(edit input: io.Reader) -> Header fails Failure {
  _ = input.fill(header.size) catch e { fail :bad_input(explain(e)) }
  file = header.parse(input.buffered()) catch problem { fail :bad_input(problem.message) }
  input.skip(header.size)
  file
}

// Buffers all of the next record, which is the one at `index`, or fails if the input ends first.
pub fn buffer_record(edit input: io.Reader, file: Header, index: u32) fails Failure {
  claim if succeeds { input.buffered().size >= record.size(file.bin_count) }

  size = record.size(file.bin_count)
  available = fill_after_header(edit input, size)
  if available < size {
    fail :wrong_length(
      "the file is cut short: record {Int(index) + 1} of {file.record_count}, "
        + "at byte {input.position()}, has {available} of its {size} bytes"
    )
  }
}

// Fails if any byte is left once the last record has been read.
pub fn check_nothing_follows(edit input: io.Reader) fails Failure {
  if fill_after_header(edit input, 1) > 0 {
    fail :wrong_length("there's more data after the last record, at byte {input.position()}")
  }
}

// Buffers at least `size` bytes unless the input ends first, and returns how many it has.
fn fill_after_header(edit input: io.Reader, size: Size) -> Int fails Failure {
  claim if fails { io.Reader.fill failed _ }

  input.fill(size) catch e {
    fail if may_have_shrunk(e) { :wrong_length(explain(e)) } else { :bad_input(explain(e)) }
  }
}

// A Reader fails as busy if its file has become shorter, just as it does if the file is in use.
fn may_have_shrunk(e: io.Error) -> Bool { e.reason is :busy }

fn explain(e: io.Error) -> Text {
  if may_have_shrunk(e) {
    return "the file was cut short while it was being read, or is busy"
  }

  "{e}"
}
