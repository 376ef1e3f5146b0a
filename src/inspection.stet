// What `remake` has to find out from the disk. Digests are slow, so it reads as little as it can.
import io
import ./bars { Barred }
import ./digests { Comparer }
import ./dropped_digests
import ./folders { blocked_files }
import ./instructions { Instructions }
import ./last_looks { Disturbed, confirm_unchanged }
import ./library { Survey }
import ./links { was_seen_as }
import ./plan { sources_in }
import ./record { Record }
import ./redo
import ./ways
import ./worklist { Step, WorkList }

pub data Findings { survey: Survey, barred: Barred }

// `folder` is `root`, opened. With `may_redo`, wanted files that came out wrong count as spoiled.
pub fn inspect(
  root: Path,
  folder: io.Folder,
  record: Record,
  earlier: Instructions,
  wanted: [Text],
  may_redo: Bool,
) -> Findings {
  claim if succeeds { result.survey.is_truthful(record) }
  claim if succeeds { result.survey.is_fair(record) }
  claim if succeeds {
    result.survey.spoils_only(wanted) and (may_redo or result.survey.spoils_only([]))
  }

  var survey = library.take_quick_survey(root, folder, record, sources_in(earlier.files))
  if may_redo {
    for path in wanted {
      invariant survey.is_truthful(record) and survey.is_fair(record) and survey.spoils_only(wanted)

      survey.mark_if_spoiled(folder, record, path)
    }
  }

  // Where a file is barred twice, the reason that a missing one would have comes first.
  var comparer = Comparer(root)
  var barred = bars.edited_or_stranded(record, survey, earlier)
  for path, why in redo.unmovable(folder, record, survey, earlier, wanted, edit comparer) {
    if not barred.has(path) { barred[path] = :unmovable(why) }
  }

  // What's found from here on can only rule ways out, so no other file comes to matter.
  involved = ways.files_involved(record, survey, barred, wanted)
  to_make = involved.filter(path => survey.has_room_for(path))
  for path in involved {
    invariant survey.is_truthful(record) and survey.is_fair(record)
    invariant survey.spoils_only(wanted) and (may_redo or survey.spoils_only([]))

    survey.read_digest(folder, record, path)
  }

  bars.add_blocked(edit barred, blocked_files(folder, to_make))
  dropped_digests.strand(record, survey, earlier, wanted, to_make, edit comparer, edit barred)
  Findings { survey, barred }
}

// Reading digests may take hours, in which a host that doesn't take the lock may write anywhere.
pub fn look_again(folder: io.Folder, survey: Survey, promised: [Text], list: WorkList) {
  claim if succeeds {
    every step in list.steps { was_seen_clear(folder, survey, step) }
  }

  for path in promised {
    if survey.is_intact(path) { confirm_unchanged(survey, folder, path) }
  }

  for step in list.steps {
    for input in step.recipe.inputs {
      if survey.is_intact(input) { confirm_unchanged(survey, folder, input) }
    }

    if step.rename_to is not none { confirm_unchanged(survey, folder, step.recipe.output) }
    vacant = step.rename_to else step.recipe.output
    if folder.stat(vacant) is not none { fail Disturbed { path: vacant } }
  }
}

// Nothing was where the step first writes, and a file that it renames was still as it was surveyed.
spec fn was_seen_clear(folder: io.Folder, survey: Survey, step: Step) -> Bool {
  if step.rename_to is some(name) {
    was_seen_as(folder, name, none)
      and was_seen_as(folder, step.recipe.output, survey.stats.get(step.recipe.output))
  } else {
    was_seen_as(folder, step.recipe.output, none)
  }
}
