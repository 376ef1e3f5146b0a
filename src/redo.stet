// What stands in the way of redoing a spoiled file.
import io
import ./bars { Unmovable }
import ./digests { Comparer }
import ./folders { folders_above }
import ./instructions { Instructions, paths_in_use }
import ./library { Survey }
import ./plan { Fingerprint, fingerprint_in }
import ./record { Record }
import ./worklist { old_name }

// The wanted files that are spoiled, and mustn't be renamed.
pub fn unmovable(
  folder: io.Folder,
  record: Record,
  survey: Survey,
  earlier: Instructions,
  wanted: [Text],
  edit comparer: Comparer,
) -> Map<Text, Unmovable> {
  spoiled = wanted.filter(path => survey.is_spoiled(path))
  if spoiled.is_empty() { return Map() }

  var reasons = without_free_names(folder, record, earlier, spoiled)
  for path, why in still_needed(record, survey, earlier, spoiled, edit comparer) {
    reasons[path] = why
  }

  reasons
}

// The `spoiled` files whose old names can't be used.
fn without_free_names(
  folder: io.Folder,
  record: Record,
  earlier: Instructions,
  spoiled: [Text],
) -> Map<Text, Unmovable> {
  // Even where nothing is there yet, the spoiled file could pass for another, or block its steps.
  var in_use = paths_in_use(record, earlier)
  in_use.extend(folders_above(in_use.keys()))

  var reasons = Map<Text, Unmovable>()
  for path in spoiled {
    if name_obstacle(folder, in_use, old_name(path)) is some(why) { reasons[path] = why }
  }

  reasons
}

fn name_obstacle(folder: io.Folder, in_use: Set<Text>, name: Text) -> Unmovable? {
  // The file's own path was valid, so this one can only be too long.
  found = folder.stat(name) catch io.Error { reason: :invalid, .. } { return :name_too_long(name) }
  if found is not none { return :name_taken(name) }
  if in_use.has(name) { :name_in_use(name) } else { none }
}

// The `spoiled` files that saved steps still need. The record has moved on to another take, so the
// file that it would be replaced by couldn't bring back what was removed.
fn still_needed(
  record: Record,
  survey: Survey,
  earlier: Instructions,
  spoiled: [Text],
  edit comparer: Comparer,
) -> Map<Text, Unmovable> {
  var reasons = Map<Text, Unmovable>()
  candidates = Set.of(spoiled)
  for path, rebuild in earlier.files {
    for replaced in rebuild.replaced_files(record) {
      saved = rebuild.fingerprint_of(replaced) else panic("a replaced file has a fingerprint")
      is_old_take = candidates.has(replaced) and is_on_disk(survey, saved, edit comparer)
      if not is_old_take { continue }

      // A file that has been made from the new take needs its steps no longer. The survey may only
      // have compared its size.
      is_remade = survey.is_intact(path)
        and not rebuild.is_held_if_back(record)
        and is_on_disk(survey, fingerprint_in(record, path), edit comparer)
      if not is_remade { reasons[replaced] = :needed_by(path) }
    }
  }

  reasons
}

fn is_on_disk(survey: Survey, print: Fingerprint, edit comparer: Comparer) -> Bool {
  found = survey.stats.get(print.path) else panic("a spoiled or intact file was found")
  comparer.matches(print, found)
}
