// What `remake` has to find out from the disk. Digests are slow, so it reads as little as it can.
import io
import ./bars { Barred }
import ./digests { Comparer }
import ./dropped_digests
import ./folders { blocked_files }
import ./instructions { Instructions }
import ./last_looks { Disturbed, confirm_unchanged }
import ./lazy_survey {
  is_fair, is_truthful, mark_if_spoiled, read_digest, spoils_only, take_lazy_survey,
}
import ./library { Survey }
import ./links { was_seen_as }
import ./plan { sources_in }
import ./record { Record }
import ./redo
import ./ways
import ./worklist { Step, WorkList }

pub data Findings { survey: Survey, barred: Barred }

// `folder` is `root`, opened. With `may_redo`, wanted files that came out wrong count as spoiled.
pub fn inspect(
  root: Path,
  folder: io.Folder,
  record: Record,
  earlier: Instructions,
  wanted: [Text],
  may_redo: Bool,
) -> Findings {
  claim if succeeds { is_truthful(result.survey, record) }
  claim if succeeds { is_fair(result.survey, record) }
  claim if succeeds {
    spoils_only(result.survey, wanted) and (may_redo or spoils_only(result.survey, []))
  }

  var survey = take_lazy_survey(root, folder, record, sources_in(earlier.files))
  if may_redo {
    for path in wanted {
      invariant is_truthful(survey, record) and is_fair(survey, record)
      invariant spoils_only(survey, wanted)

      mark_if_spoiled(edit survey, folder, record, path)
    }
  }

  var comparer = Comparer(root)
  var barred = bars.edited_or_stranded(record, survey, earlier)
  for path, why in redo.unmovable(folder, record, survey, earlier, wanted, edit comparer) {
    // Where a file is barred twice, the reason that a missing one would have comes first.
    if not barred.has(path) { barred[path] = :unmovable(why) }
  }

  // What's found from here on can only rule ways out, so no other file comes to matter.
  involved = ways.files_involved(record, survey, barred, wanted)
  to_make = involved.filter(path => survey.has_room_for(path))
  for path in involved {
    invariant is_truthful(survey, record) and is_fair(survey, record)
    invariant spoils_only(survey, wanted) and (may_redo or spoils_only(survey, []))

    read_digest(edit survey, folder, record, path)
  }

  bars.add_blocked(edit barred, blocked_files(folder, to_make))
  dropped_digests.strand(record, survey, earlier, wanted, to_make, edit comparer, edit barred)
  Findings { survey, barred }
}

// Reading digests may take hours, in which a host that doesn't take the lock may write anywhere.
pub fn look_again(folder: io.Folder, survey: Survey, promised: [Text], list: WorkList) {
  claim if succeeds {
    every step in list.steps { was_seen_clear(folder, survey, step) }
  }

  for path in promised {
    if survey.is_intact(path) { confirm_unchanged(survey, folder, path) }
  }

  for step in list.steps {
    for input in step.recipe.inputs {
      if survey.is_intact(input) { confirm_unchanged(survey, folder, input) }
    }

    if step.rename_to is not none { confirm_unchanged(survey, folder, step.recipe.output) }
    vacant = step.rename_to else step.recipe.output
    if folder.stat(vacant) is not none { fail Disturbed { path: vacant } }
  }
}

// Nothing was where the step first writes, and a file that it renames was still as it was surveyed.
spec fn was_seen_clear(folder: io.Folder, survey: Survey, step: Step) -> Bool {
  if step.rename_to is some(name) {
    was_seen_as(folder, name, none)
      and was_seen_as(folder, step.recipe.output, survey.stats.get(step.recipe.output))
  } else {
    was_seen_as(folder, step.recipe.output, none)
  }
}
