// The files that no step may make, and why. `plan` and `remake` choose their steps around these.
// The checks in safety.stet and list_safety.stet don't take this module's word for it.
import io
import ./folders { Blocked, blocked_files, was_seen_unblocked }
import ./instructions { Instructions }
import ./library { Survey }
import ./record { Record, instructions_name }

pub type Bar =
  | edited                    // It was edited in place.
  | stranded(replaced: Text)  // That's a source, or a file that its saved steps make on the way.
  | blocked(folder: Text)     // It needs that folder, whose path is a file's.
  | unmovable(Unmovable)      // It's spoiled, and has to stay. Only `remake --redo` finds these.

// Why a spoiled file can't be renamed.
pub type Unmovable = name_taken(Text) | name_in_use(Text) | name_too_long(Text) | needed_by(Text)

pub type Barred = Map<Text, Bar>

// The bars that the record and the instructions show, which are the same for every command. Only
// `remake` finds more by reading files, in dropped_digests.stet and redo.stet.
pub fn edited_or_stranded(record: Record, survey: Survey, earlier: Instructions) -> Barred {
  var barred = Barred()
  for path in record.edited_files() { barred[path] = :edited }
  for path, replaced in earlier.stranded_files(record, survey) {
    barred[path] = :stranded(replaced)
  }

  barred
}

// A missing file that isn't `blocked` can have its folders.
pub spec fn has_all_blocked(blocked: Blocked, folder: io.Folder, survey: Survey) -> Bool {
  every path, state in survey.states {
    if state == :missing and not blocked.has(path) { was_seen_unblocked(folder, path) }
  }
}

// A plan's steps may be followed in any list, which may make any missing file. By then `apply` has
// left the instructions too. `remake` knows what its one list might make, so it asks only of those.
pub fn blocked_for_plans(folder: io.Folder, survey: Survey) -> Blocked {
  claim if succeeds { has_all_blocked(result, folder, survey) }

  missing = survey.states.keys().filter(path => survey.is_missing(path))
  blocked_files(folder, missing + [instructions_name])
}

pub fn add_blocked(edit barred: Barred, blocked: Blocked) {
  for path, folder in blocked { barred[path] = :blocked(folder) }
}
