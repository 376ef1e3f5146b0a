// What may stand in the way of renaming a spoiled file, so that it can't be made again.
import io
import ./faults { Barred, Cause }
import ./folders { folders_above }
import ./instructions { Instructions, paths_in_use }
import ./record { Record }
import ./worklist { old_name }

// The `spoiled` files whose old names can't be used.
pub fn without_free_names(
  folder: io.Folder,
  record: Record,
  earlier: Instructions,
  spoiled: [Text],
) -> Barred {
  var barred = Barred()
  if spoiled.is_empty() { return barred }

  // Even where nothing is there yet, the spoiled file could pass for another, or block its steps.
  var in_use = paths_in_use(record, earlier)
  in_use.extend(folders_above(in_use.keys()))
  for path in spoiled {
    if name_obstacle(folder, in_use, old_name(path)) is some(cause) { barred[path] = cause }
  }

  barred
}

fn name_obstacle(folder: io.Folder, in_use: Set<Text>, name: Text) -> Cause? {
  // The file's own path was valid, so this one can only be too long.
  found = folder.stat(name) catch io.Error { reason: :invalid, .. } { return :name_too_long(name) }
  if found is not none { return :name_taken(name) }
  if in_use.has(name) { :name_in_use(name) } else { none }
}
