// What the library folder really holds, set against the record. `plan` and `apply` take this full
// survey, and `remake` builds on it in lazy_survey.stet.
import io
import ./digests { digest_of }
import ./links { look_at, was_seen_as }
import ./record { Record, Recorded }

pub type State =
  | intact   // It's there, and matches the record.
  | missing  // Nothing is at its path.
  | changed  // Something else is at its path.
  | spoiled  // A regular file that has changed, and that `remake` is asked to make again.
  | linked   // Its path goes through a symbolic link, or it has another name that's in use.

pub data Survey {
  states: Map<Text, State>,  // of each recorded file
  stats: Map<Text, io.Stat> = Map(),  // of those that were found, taken before they were read
  unread: Set<Text> = Set(),  // those that only count as intact by their size, and have a digest
}

pub fn Survey.is_intact(self, path: Str) -> Bool { @states.get(path) == :intact }
pub fn Survey.is_missing(self, path: Str) -> Bool { @states.get(path) == :missing }
pub fn Survey.is_spoiled(self, path: Str) -> Bool { @states.get(path) == :spoiled }

// Nothing is at its path, or nothing will be once the spoiled file has been renamed.
pub fn Survey.has_room_for(self, path: Str) -> Bool { @is_missing(path) or @is_spoiled(path) }

// `folder` is `root`, opened. `old_sources` are the paths that earlier runs' instructions need.
pub fn take_survey(
  root: Path,
  folder: io.Folder,
  record: Record,
  old_sources: Set<Text>,
) -> Survey {
  // Every listed path and every old source is looked at.
  claim if succeeds {
    (every path, _ in record.files { look_at(path: path) returned _ })
      and every path in old_sources { look_at(path: path) returned _ }
  }

  // An intact file was reached without a link, and matches the record.
  claim if succeeds {
    every path, state in result.states {
      if state == :intact {
        record.files.get(path) is some(recorded)
          and matches_record(path, result.stats.get(path), recorded)
          and was_seen_as(folder, path, result.stats.get(path))
      }
    }
  }

  // A changed file really differs from the record, and none is spoiled yet.
  claim if succeeds { are_rightly_changed(result.states, result.stats, record) }

  // None of the other paths leads to an intact file.
  claim if succeeds { are_unshared(result.states, result.stats) }

  // Nothing was at a missing file's path, so a step that writes there destroys nothing.
  claim if succeeds {
    every path, state in result.states {
      if state == :missing { was_seen_as(folder, path, none) }
    }
  }

  var states = Map<Text, State>(), stats = Map<Text, io.Stat>()
  var first_names = Map<(Int, Int), Text>()
  for path, recorded in record.files {
    invariant every name, _ in states { record.files.has(name) and not _rest.has(name) }
    invariant are_first_names(states, stats, first_names)
    invariant every _, name in first_names { states.has(name) }
    invariant every look_at(_, _, name) returned sight {
      states.has(name)
        and if sight.stat is some(stat) { first_names.has((stat.device, stat.inode)) }
    }

    invariant are_unshared(states, stats)

    seen = look_at(root, folder, path)
    states[path] = if seen.is_link { :linked } else { state_of(folder, path, seen.stat, recorded) }

    if seen.stat is some(found) {
      stats[path] = found

      // Removing one name of a file may take away the other, which could be live or a source.
      first = copy first_names.get_or_insert((found.device, found.inode), path)
      if first != path {
        states[first] = :linked
        states[path] = :linked
      }
    }
  }

  // A source that the record has dropped may have moved to a listed path, and left a link behind.
  for path in old_sources {
    invariant are_first_names(states, stats, first_names)
    invariant are_unshared(states, stats)

    if record.files.has(path) { continue }
    found = look_at(root, folder, path).stat else continue
    if first_names.get((found.device, found.inode)) is some(first) { states[first] = :linked }
  }

  Survey { states, stats }
}

spec fn are_rightly_changed(
  states: Map<Text, State>,
  stats: Map<Text, io.Stat>,
  record: Record,
) -> Bool {
  every path, state in states {
    state != :spoiled
      and if state == :changed { differs_from_record(record, path, stats.get(path)) }
  }
}

pub spec fn matches_record(path: Text, found: io.Stat?, recorded: Recorded) -> Bool {
  (found is some(stat) and stat.kind == :file and stat.size == recorded.bytes)
    and if recorded.sha256 is some(digest) {
      any digest_of(_, name) returned actual { name == path and actual == digest }
    }
}

pub spec fn differs_from_record(record: Record, path: Text, found: io.Stat?) -> Bool {
  record.files.get(path) is some(recorded) and differs(path, found, recorded)
}

spec fn differs(path: Text, found: io.Stat?, recorded: Recorded) -> Bool {
  found is some(stat)
    and (stat.kind != :file
      or stat.size != recorded.bytes
      or (recorded.sha256 is some(digest)
        and any digest_of(_, name) returned actual { name == path and actual != digest }))
}

pub spec fn are_one_file(a: io.Stat?, b: io.Stat?) -> Bool {
  a is some(one) and b is some(other) and one.device == other.device and one.inode == other.inode
}

// No path that has been looked at leads to an intact file, apart from that file's own.
spec fn are_unshared(states: Map<Text, State>, stats: Map<Text, io.Stat>) -> Bool {
  every look_at(_, _, name) returned seen {
    every path, state in states {
      if state == :intact and path != name { not are_one_file(seen.stat, stats.get(path)) }
    }
  }
}

// An intact file's path is the first that led to it, so a second path will find it.
spec fn are_first_names(
  states: Map<Text, State>,
  stats: Map<Text, io.Stat>,
  first_names: Map<(Int, Int), Text>,
) -> Bool {
  every path, state in states {
    if state == :intact {
      stats.get(path) is some(stat) and first_names.get((stat.device, stat.inode)) == path
    }
  }
}

fn state_of(folder: io.Folder, path: Str, found: io.Stat?, recorded: Recorded) -> State {
  claim if succeeds {
    result
      == if found is none {
        State.missing
      } else if matches_record(path, found, recorded) {
        :intact
      } else {
        :changed
      }
  }

  claim if succeeds and result == :changed { differs(path, found, recorded) }

  stat = found else return :missing
  if stat.kind is not :file or stat.size != recorded.bytes { return :changed }
  if recorded.sha256 is some(digest) and digest_of(folder, path) != digest { return :changed }
  :intact
}
