// What stands in the way of redoing a spoiled file, and what follows if it has to stay.
import io
import ./faults { Barred, Cause }
import ./folders { folders_above }
import ./instructions { Instructions, paths_in_use }
import ./library { Survey }
import ./record { Record }
import ./ways
import ./worklist { old_name }

// The `spoiled` files whose old names can't be used.
pub fn without_free_names(
  folder: io.Folder,
  record: Record,
  earlier: Instructions,
  spoiled: [Text],
) -> Barred {
  var barred = Barred()
  if spoiled.is_empty() { return barred }

  // Even where nothing is there yet, the spoiled file could pass for another, or block its steps.
  var in_use = paths_in_use(record, earlier)
  in_use.extend(folders_above(in_use.keys()))
  for path in spoiled {
    if name_obstacle(folder, in_use, old_name(path)) is some(cause) { barred[path] = cause }
  }

  barred
}

fn name_obstacle(folder: io.Folder, in_use: Set<Text>, name: Text) -> Cause? {
  // The file's own path was valid, so this one can only be too long.
  found = folder.stat(name) catch io.Error { reason: :invalid, .. } { return :name_too_long(name) }
  if found is not none { return :name_taken(name) }
  if in_use.has(name) { :name_in_use(name) } else { none }
}

// The `spoiled` files that saved steps still need. The record has moved on to another take, so the
// file that it would be replaced by couldn't bring back what was removed.
pub fn still_needed(
  root: Path,
  folder: io.Folder,
  record: Record,
  earlier: Instructions,
  edit survey: Survey,
  spoiled: [Text],
) -> Barred {
  var barred = Barred(), digests = Map<Text, Text>()
  if spoiled.is_empty() { return barred }

  candidates = Set.of(spoiled)
  for path, rebuild in earlier.files {
    for source in rebuild.replaced_sources(record) {
      saved = rebuild.fingerprint_of(source) else panic("a replaced source has a fingerprint")
      if not candidates.has(source) or survey.stats.get(source)?.size != saved.bytes { continue }
      is_other_take = saved.sha256 is not none
        and saved.has_other_digest(
          digests.get_or_insert_by(source, () => library.digest_through_links(root, source))
        )
      if is_other_take { continue }

      // A file that's back needs its steps no longer.
      survey.read_digest(folder, record, path)
      if not survey.is_intact(path) { barred[source] = :needed_by(path) }
    }
  }

  barred
}

// Each of `sources` is a removed file, and a spoiled source that differs from its dropped digest.
// That strands nothing if the source is redone. But stranding one file may stop another redo.
pub fn strand_unless_redone(
  record: Record,
  survey: Survey,
  earlier: Instructions,
  wanted: [Text],
  sources: [(Text, Text)],
  edit barred: Barred,
) {
  var is_settled = sources.is_empty()
  while not is_settled {
    is_settled = true
    lost = ways.choose(record, survey, earlier, barred, wanted).lost
    for (path, source) in sources {
      if barred.has(path) or not lost.has(source) { continue }
      barred[path] = :stranded(source)
      is_settled = false
    }
  }
}
