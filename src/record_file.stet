// Notices when the host changes its record during a run, as it does when a feed goes live.
import io

// `stat` is how the file looked before it was read, so that a change in between isn't missed.
pub data RecordFile { path: Path, stat: io.Stat? }

pub data RecordChanged {}

pub RecordChanged is Shown {
  fn text(self) -> LogLine { "stopped early, because the record changed during the run" }
}

// Only a regular file will do, since a pipe's times say nothing of the record that came through it.
pub spec fn RecordFile.was_seen_unchanged(self) -> Bool {
  @stat?.kind == :file and any io.stat(path) returned found { path == @path and found == @stat }
}

pub fn RecordFile.confirm(self) {
  claim if succeeds { @was_seen_unchanged() }

  if @stat?.kind == :file and io.stat(@path) != @stat { fail RecordChanged {} }
}
