// The only code that removes files.
import io
import ./instructions { Instructions }
import ./library { Survey }
import ./plan { Plan }
import ./record { Record }
import ./safety

// Returns the files that it removed. Those that had already gone are skipped, so a run that was
// interrupted can be repeated. The caller holds the library's lock.
pub fn carry_out(
  folder: io.Folder,
  record: Record,
  survey: Survey,
  earlier: Instructions,
  plan: Plan,
) -> List<Text> {
  // Only a safe plan's files are removed.
  claim before io.Folder.remove(_, path, _) {
    safety.is_safe(record, survey, earlier, plan) and plan.remove.has(path)
  }

  // A file's instructions are saved before it goes.
  claim before io.Folder.remove(_, path, _) {
    any instructions.save(_, saved) returned _ { saved.files.get(path) == plan.remove.get(path) }
  }

  // The instructions of earlier runs are saved again, unless a safe plan has new ones.
  claim before instructions.save(_, saved) {
    safety.is_safe(record, survey, earlier, plan) and every path, rebuild in earlier.files {
      survey.states.get(path) == :intact
        or saved.files.get(path) == (plan.remove.get(path) else plan.revise.get(path) else rebuild)
    }
  }

  claim never uses files except [
    files.read,
    io.Folder.sync_all,
    instructions.save,
    io.Folder.remove,
  ]

  safety.check(record, survey, earlier, plan)

  // A file that was written a moment ago mustn't be lost to a power cut once its copy has gone, or
  // its steps have.
  needed = relied_on(survey, earlier, plan)
  sync_with_folders(folder, needed)

  // Saving gives up earlier steps, so what takes their place has to be there still.
  for path in needed { survey.confirm(folder, path) }
  instructions.save(folder, earlier.after(survey, plan))

  var removed = List<Text>()
  for path, rebuild in plan.remove {
    if not survey.is_intact(path) { continue }
    for source in rebuild.sources { survey.confirm(folder, source) }
    survey.confirm(folder, path)
    folder.remove(path, durable: false)
    removed.push(path)
  }

  folder.sync_all(folders_above(removed))
  removed
}

// The plan's sources, and the files that are back and so lose their instructions.
fn relied_on(survey: Survey, earlier: Instructions, plan: Plan) -> List<Text> {
  var files = Set.of(earlier.files.keys().filter(path => survey.is_intact(path)))
  for _, rebuild in plan.remove { files.extend(rebuild.sources) }
  for _, rebuild in plan.revise { files.extend(rebuild.sources) }
  files.keys()
}

fn sync_with_folders(folder: io.Folder, files: [Text]) {
  folder.sync_all(files + folders_above(files))
}

// The library itself is "".
fn folders_above(files: [Text]) -> List<Text> {
  var folders = Set.of<Text>([""])
  for path in files {
    for at, byte in path.bytes {
      if byte == '/' { folders.add(path[..at]) }
    }
  }

  folders.keys()
}
