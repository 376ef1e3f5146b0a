// Reading a large library takes hours, so these look again just before a survey is relied on.
import io
import ./folders { blocked_files, was_seen_unblocked }
import ./library { Survey, are_one_file }
import ./links { look_at, was_seen_as }

pub data Disturbed { path: Text }

pub Disturbed is Shown {
  fn text(self) -> LogLine { "stopped early, because {@path} changed during the run" }
}

pub fn confirm_unchanged(survey: Survey, folder: io.Folder, path: Str) {
  claim if succeeds { was_seen_as(folder, path, survey.stats.get(path)) }

  if folder.stat(path) != survey.stats.get(path) { fail Disturbed { path } }
}

// If the survey found the file missing, nothing has come to be at its path or in its folders' way.
pub spec fn was_seen_with_room(survey: Survey, folder: io.Folder, path: Text) -> Bool {
  if survey.states.get(path) == :missing {
    was_seen_as(folder, path, none) and was_seen_unblocked(folder, path)
  }
}

// Looks again at the places where steps would have to make these files.
pub fn confirm_room(survey: Survey, folder: io.Folder, outputs: [Text]) {
  claim if succeeds {
    every path in outputs { was_seen_with_room(survey, folder, path) }
  }

  missing = outputs.filter(path => survey.is_missing(path))
  if missing.is_empty() { return }

  blocked = blocked_files(folder, missing)
  for path in missing {
    if blocked.get(path) is some(other) { fail Disturbed { path: other } }
    if folder.stat(path) is not none { fail Disturbed { path } }
  }
}

// The path was looked at, and led to none of these files.
pub spec fn was_seen_apart(survey: Survey, path: Text, files: [Text]) -> Bool {
  any look_at(_, _, name) returned seen {
    name == path and every file in files { not are_one_file(seen.stat, survey.stats.get(file)) }
  }
}

// Since the survey, a path that stays may have been linked to a file that's going.
pub fn confirm_apart(
  survey: Survey,
  root: Path,
  folder: io.Folder,
  staying: [Text],
  going: [Text],
) {
  claim if succeeds {
    every path in staying { was_seen_apart(survey, path, going) }
  }

  var identities = Set<(Int, Int)>()
  for path in going {
    if survey.stats.get(path) is some(stat) { identities.add((stat.device, stat.inode)) }
  }

  for done, path in staying {
    invariant every other in staying[..done] { was_seen_apart(survey, other, going) }
    invariant every file in going {
      if survey.stats.get(file) is some(stat) { identities.has((stat.device, stat.inode)) }
    }

    found = look_at(root, folder, path).stat else continue
    if identities.has((found.device, found.inode)) { fail Disturbed { path } }
  }
}
