// What the library folder really holds, set against the record.
import codec
import io
import sha256
import ./record { Record, Recorded }

pub type State =
  | intact   // It's there, and matches the record.
  | missing  // Nothing is at its path.
  | changed  // Something else is at its path.
  | linked   // Its path goes through a symbolic link, or it has another name that's in use.

pub data Survey {
  states: Map<Text, State>,           // of each recorded file
  stats: Map<Text, io.Stat> = Map(),  // of those that were found, taken before they were read
}

pub fn Survey.is_intact(self, path: Str) -> Bool { @states.get(path) == :intact }
pub fn Survey.is_missing(self, path: Str) -> Bool { @states.get(path) == :missing }

pub data Disturbed { path: Text }

pub Disturbed is Shown {
  fn text(self) -> LogLine { "stopped early, because {@path} changed during the run" }
}

// Reading a large library takes hours, so look again just before relying on a file.
pub fn Survey.confirm(self, folder: io.Folder, path: Str) {
  if folder.stat(path) != @stats.get(path) { fail Disturbed { path } }
}

// `folder` is `root`, opened. `old_sources` are the paths that earlier runs' instructions need.
pub fn take_survey(
  root: Path,
  folder: io.Folder,
  record: Record,
  old_sources: Set<Text>,
) -> Survey {
  var states = Map<Text, State>(), stats = Map<Text, io.Stat>()
  var first_names = Map<(Int, Int), Text>()
  for path, recorded in record.files {
    seen = look_at(root, folder, path)
    states[path] = if seen.is_link { :linked } else { state_of(folder, path, seen.stat, recorded) }

    if seen.stat is some(found) {
      stats[path] = found

      // Removing one name of a file may take away the other, which could be live or a source.
      first = copy first_names.get_or_insert((found.device, found.inode), path)
      if first != path {
        states[first] = :linked
        states[path] = :linked
      }
    }
  }

  // A source that the record has dropped may have moved to a listed path, and left a link behind.
  for path in old_sources {
    if record.files.has(path) { continue }
    found = look_at(root, folder, path).stat else continue
    if first_names.get((found.device, found.inode)) is some(first) { states[first] = :linked }
  }

  Survey { states, stats }
}

// Whether a path goes through a symbolic link, and what it leads to.
data Sight { is_link: Bool, stat: io.Stat? }

// `folder` follows no link, so only `root` can show where one leads.
fn look_at(root: Path, folder: io.Folder, path: Str) -> Sight {
  is_link = goes_through_link(folder, path)
  Sight { is_link, stat: if is_link { follow_link(root, path) } else { folder.stat(path) } }
}

fn state_of(folder: io.Folder, path: Str, found: io.Stat?, recorded: Recorded) -> State {
  stat = found else return :missing
  if stat.kind is not :file or stat.size != recorded.bytes { return :changed }
  if recorded.sha256 is some(digest) and digest_of(folder.open(path)) != digest { return :changed }
  :intact
}

fn digest_of(file: io.File) -> Text {
  var hash = sha256.Sha256.new()
  file.read_with(chunk => hash.add(chunk))
  codec.hex(hash.digest())
}

fn goes_through_link(folder: io.Folder, path: Str) -> Bool {
  stat = folder.stat(path) catch io.Error { reason: :link, .. } { return true }
  stat?.kind == :link
}

// A link that can't be followed might lead to any of the files, so none of them is safe to remove.
pub data StrayLink { path: Text, cause: io.Error }

pub StrayLink is Shown {
  fn text(self) -> LogLine {
    "the link {@path} can't be followed within the library: {@cause}"
  }
}

fn follow_link(root: Path, path: Str) -> io.Stat? {
  link = root.inside(path) else panic("a Folder refuses a path that isn't plain")
  io.stat(link) catch cause { fail StrayLink { path, cause } }
}
