// Reads a record or a plan, which may come through a pipe. Whatever feeds that may need the
// library's lock, so a pipe is read before the lock is taken, and a regular file after.
// `apply` also watches the record, to notice if the host changes it during the run.
import io
import json
import ./plan { Plan }
import ./record { Record }
import ./refusal { Refusal }

spec fn was_read(file: Path, contents: Text) -> Bool {
  any io.read_text(from, _) returned text { from == file and text == contents }
}

// If there's a `piped` text, it was read from this file, which wasn't a regular one.
pub spec fn came_from(file: Path, piped: Text?) -> Bool {
  if piped is some(text) {
    was_read(file, text) and any io.stat(path) returned found {
      path == file and found is some(stat) and stat.kind != :file
    }
  }
}

// It's the `piped` text if there is one, and otherwise it was read from the file.
spec fn is_text_of(file: Path, piped: Text?, text: Text) -> Bool {
  if piped is none { was_read(file, text) } else { piped == text }
}

// Call this before taking the lock. It leaves a regular file unread.
pub fn read_if_piped(file: Path) -> Text? {
  claim if succeeds { came_from(file, result) }

  if is_piped(file) { io.read_text(file) } else { none }
}

// Call this and `read_plan` under the lock. `piped` is what `read_if_piped` gave.
pub fn read_record(file: Path, take piped: Text?) -> Record {
  claim if succeeds {
    any record.parse(text) returned parsed {
      is_text_of(file, old piped, text) and identical(parsed, result)
    }
  }

  text = read_unless_piped(file, piped)
  record.parse(text) catch e { fail Refusal { message: "the record is invalid: {e}" } }
}

pub fn read_plan(file: Path, take piped: Text?) -> Plan {
  claim if succeeds {
    any read_unless_piped(_, _) returned text {
      is_text_of(file, old piped, text)
        and any json.decode_strict<Plan>(given, _, _) returned decoded {
          given == text.bytes and identical(decoded, result)
        }
    }
  }

  text = read_unless_piped(file, piped)
  json.decode_strict<Plan>(text) catch e { fail Refusal { message: "the plan is invalid: {e}" } }
}

fn read_unless_piped(file: Path, take piped: Text?) -> Text {
  claim if succeeds { is_text_of(file, old piped, result) }

  if take piped is some(text) { return text }

  // A pipe may have taken the file's place during the wait for the lock.
  if is_piped(file) { fail io.error(file, :not_file) }
  io.read_text(file)
}

// Anything but a regular file counts, since a terminal or a socket can wait just as a pipe does.
fn is_piped(file: Path) -> Bool { io.stat(file) is some(stat) and stat.kind != :file }

// `stat` is how the file looked before it was read, so that a change in between isn't missed.
// It's a regular file, since a pipe's times say nothing of the record that came through it.
pub data RecordFile { path: Path, stat: io.Stat } where stat.kind == :file

pub data NotRegular {}

pub NotRegular is Shown {
  fn text(self) -> LogLine {
    "apply needs the record in a regular file, so that it can notice a feed that goes live"
  }
}

pub fn watch_record(path: Path) -> RecordFile {
  stat = io.stat(path) else fail io.error(path, :missing)
  if stat.kind is not :file { fail NotRegular {} }
  RecordFile { path, stat }
}

pub data RecordChanged {}

pub RecordChanged is Shown {
  fn text(self) -> LogLine { "stopped early, because the record changed during the run" }
}

pub spec fn RecordFile.was_seen_unchanged(self) -> Bool {
  @stat.kind == :file and any io.stat(path) returned found { path == @path and found == @stat }
}

pub fn RecordFile.confirm(self) {
  claim if succeeds { @was_seen_unchanged() }

  if io.stat(@path) != @stat { fail RecordChanged {} }
}
