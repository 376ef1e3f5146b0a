// Notices when the host changes its record during a run, as it does when a feed goes live.
import io

// `stat` is how the file looked before it was read, so that a change in between isn't missed.
// It's a regular file, since a pipe's times say nothing of the record that came through it.
pub data RecordFile { path: Path, stat: io.Stat } where stat.kind == :file

pub data NotRegular {}

pub NotRegular is Shown {
  fn text(self) -> LogLine {
    "apply needs the record in a regular file, so that it can notice a feed that goes live"
  }
}

pub fn watch_record(path: Path) -> RecordFile {
  stat = io.stat(path) else fail io.error(path, :missing)
  if stat.kind is not :file { fail NotRegular {} }
  RecordFile { path, stat }
}

pub data RecordChanged {}

pub RecordChanged is Shown {
  fn text(self) -> LogLine { "stopped early, because the record changed during the run" }
}

pub spec fn RecordFile.was_seen_unchanged(self) -> Bool {
  @stat.kind == :file and any io.stat(path) returned found { path == @path and found == @stat }
}

pub fn RecordFile.confirm(self) {
  claim if succeeds { @was_seen_unchanged() }

  if io.stat(@path) != @stat { fail RecordChanged {} }
}
