// What the library folder really holds, set against the record.

pub type State =
  | intact   // It's there, and matches the record.
  | missing  // Nothing is at its path.
  | changed  // Something else is at its path.

// The state of each recorded file.
pub data Survey { states: Map<Text, State> }

pub fn Survey.is_intact(self, path: Str) -> Bool { @states.get(path) == :intact }
pub fn Survey.is_missing(self, path: Str) -> Bool { @states.get(path) == :missing }
