// Reads a record or a plan, which may come through a pipe. Whatever feeds that may need the
// library's lock, so a pipe is read before the lock is taken, and a regular file after.
import io

spec fn was_read(file: Path, contents: Text) -> Bool {
  any io.read_text(from, _) returned text { from == file and text == contents }
}

// If there's a `piped` text, it was read from this file, which wasn't a regular one.
pub spec fn came_from(file: Path, piped: Text?) -> Bool {
  if piped is some(text) {
    was_read(file, text) and any io.stat(path) returned found {
      path == file and found is some(stat) and stat.kind != :file
    }
  }
}

// It's the `piped` text if there is one, and otherwise it was read from the file.
pub spec fn is_text_of(file: Path, piped: Text?, text: Text) -> Bool {
  if piped is none { was_read(file, text) } else { piped == text }
}

// Call this before taking the lock. It leaves a regular file unread.
pub fn read_if_piped(file: Path) -> Text? {
  claim if succeeds { came_from(file, result) }

  if is_piped(file) { io.read_text(file) } else { none }
}

// Call this under the lock. `piped` is what `read_if_piped` gave.
pub fn read_unless_piped(file: Path, take piped: Text?) -> Text {
  claim if succeeds { is_text_of(file, old piped, result) }

  if take piped is some(text) { return text }

  // A pipe may have taken the file's place during the wait for the lock.
  if is_piped(file) { fail io.error(file, :not_file) }
  io.read_text(file)
}

// Anything but a regular file counts, since a terminal or a socket can wait just as a pipe does.
fn is_piped(file: Path) -> Bool { io.stat(file) is some(stat) and stat.kind != :file }
