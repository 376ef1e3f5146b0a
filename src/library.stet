// What the library folder really holds, set against the record.
import io
import ./record { Record, Recorded }

pub type State =
  | intact   // It's there, and matches the record.
  | missing  // Nothing is at its path.
  | changed  // Something else is at its path.

// The state of each recorded file.
pub data Survey { states: Map<Text, State> }

pub fn Survey.is_intact(self, path: Str) -> Bool { @states.get(path) == :intact }
pub fn Survey.is_missing(self, path: Str) -> Bool { @states.get(path) == :missing }

pub fn take_survey(folder: io.Folder, record: Record) -> Survey {
  var states = Map<Text, State>()
  for path, recorded in record.files { states[path] = state_of(folder, path, recorded) }
  Survey { states }
}

fn state_of(folder: io.Folder, path: Str, recorded: Recorded) -> State {
  stat = folder.stat(path) else return :missing
  if stat.kind is :file and stat.size == recorded.bytes { :intact } else { :changed }
}
