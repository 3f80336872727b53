// Notices whether a file changed while it was being read, by its size and its modification time.
import io
import ./failure { Failure }

// Looks at the file that's open, whatever has become of its name.
pub fn look_at(file: io.File) -> io.Stat fails Failure {
  file.stat() catch e { fail :bad_input("{e}") }
}

// Only an ordinary file is checked, since a named pipe's time changes as it's written to.
pub fn check_unchanged(file: io.File, at_start: io.Stat) fails Failure {
  if at_start.kind is not :file { return }
  at_end = look_at(file)
  if at_end.size != at_start.size or at_end.modified != at_start.modified { fail :changed }
}

// An ordinary file's size or modification time differs between two looks at it.
pub spec fn was_seen_to_change() -> Bool {
  any io.File.stat(_) returned first {
    any io.File.stat(_) returned second {
      first.kind is :file and (first.size != second.size or first.modified != second.modified)
    }
  }
}
