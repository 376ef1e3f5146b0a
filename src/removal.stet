// The only code that removes files.
import io
import ./folders { Blocked, folders_above, has_folders_above, was_seen_unnested }
import ./instructions { Instructions, is_saved_as }
import ./last_looks {
  confirm_apart, confirm_room, confirm_unchanged, was_seen_apart, was_seen_with_room,
}
import ./library { Survey }
import ./links { was_seen_as }
import ./plan { Plan, Rebuild, is_output_in, is_source_in, outputs_in, sources_in }
import ./reading { RecordFile }
import ./record { Record }
import ./safety

// Returns the files that it removed. Those that had already gone are skipped, so a run that was
// interrupted can be repeated. The caller holds the library's lock.
pub fn carry_out(
  root: Path,
  folder: io.Folder,
  record_file: RecordFile,
  record: Record,
  survey: Survey,
  blocked: Blocked,
  earlier: Instructions,
  plan: Plan,
) -> List<Text> {
  // Only a safe plan's files are removed.
  claim before io.Folder.remove(_, path, _) {
    safety.is_safe(record, survey, blocked, earlier, plan) and plan.remove.has(path)
  }

  // No file that was edited in place goes.
  claim before io.Folder.remove(_, path, _) { not record.is_edited(path) }

  // A file's instructions are saved before it goes, and no second save takes them away.
  claim instructions.save.calls.size <= 1
  claim before io.Folder.remove(_, path, _) {
    any instructions.save(_, saved) returned _ { has_new_steps(saved, record, plan.remove, path) }
  }

  // The instructions of earlier runs are saved again, unless a safe plan has new ones.
  claim before instructions.save(_, saved) {
    safety.is_safe(record, survey, blocked, earlier, plan)
      and every path, rebuild in earlier.files {
        if plan.remove.has(path) {
          has_new_steps(saved, record, plan.remove, path)
        } else if plan.revise.has(path) {
          has_new_steps(saved, record, plan.revise, path)
        } else {
          survey.states.get(path) == :intact or saved.files.get(path) == rebuild
        }
      }
  }

  // A file that's back doesn't go again while it's held.
  claim before io.Folder.remove(_, path, _) { not earlier.is_held(record, survey, path) }

  // The instructions say what it was when it went, so that a later run can tell.
  claim before io.Folder.remove(_, path, _) {
    any instructions.save(_, saved) returned _ {
      saved.files.get(path) is some(entry)
        and earlier.remembers_original(record, survey, path, entry)
    }
  }

  // A stranded or held file keeps its instructions as they are, and its sources stay.
  claim before instructions.save(_, saved) {
    every path, rebuild in earlier.files {
      if earlier.is_stranded(record, survey, path) or earlier.is_held(record, survey, path) {
        saved.files.get(path) == rebuild
          and every source in rebuild.sources { not plan.remove.has(source) }
      }
    }
  }

  // A file only goes if it was intact, and only by `remove_file`, which takes a last look.
  claim never uses io.Folder.remove except [remove_file]
  claim before remove_file(_, from, watched, surveyed, path, followed) {
    from.name == folder.name
      and identical(watched, record_file)
      and identical(surveyed, survey)
      and survey.states.get(path) == :intact
      and plan.remove.get(path) is some(rebuild)
      and followed == rebuild
      and instructions.save returned _
  }

  // What the new instructions rely on is on the disk, and unchanged, before they replace the old.
  claim before instructions.save(into, _) {
    into.name == folder.name and every path: Text {
      if is_relied_on(survey, earlier, plan, path) {
        was_synced(folder, path) and was_seen_as(folder, path, survey.stats.get(path))
      }
    }
  }

  // So is the record, which says that their tools are available.
  claim before instructions.save(_, _) { record_file.was_seen_unchanged() }

  // Nothing has come in the way of their steps.
  claim before instructions.save(_, _) {
    every path: Text {
      if is_made_in(plan, path) { was_seen_with_room(survey, folder, path) }
    }
  }

  // No path that stays has come to lead to one of the plan's files.
  claim before instructions.save(_, _) {
    every path: Text {
      if is_staying(record, earlier, plan, path) {
        was_seen_apart(survey, path, plan.remove.keys())
      }
    }
  }

  // No folder on the way to a listed file or an earlier source has become a library.
  claim before instructions.save(_, _) {
    every path: Text {
      if record.files.has(path) or is_source_in(earlier.files, path) {
        was_seen_unnested(folder, path)
      }
    }
  }

  // It does its job: a plan is only called unsafe if it is, and success leaves none of its files.
  claim (fails safety.Unsafe) == not safety.is_safe(record, survey, blocked, earlier, plan)
  claim if succeeds {
    every path, _ in plan.remove {
      survey.states.get(path) == :missing or io.Folder.remove(path: path) returned _
    }
  }

  claim never uses files except [
    files.read,
    io.Folder.lock,
    io.Folder.sync_all,
    instructions.save,
    io.Folder.remove,
  ]

  safety.check(record, survey, blocked, earlier, plan)

  // A held file is there and stays, so the plan can't have new steps for it.
  prove every path, _ in plan.revise { safety.is_vacant(survey, plan, path) }

  // A file that was written a moment ago mustn't be lost to a power cut once its copy has gone, or
  // its steps have.
  needed = relied_on(survey, earlier, plan)
  sync_with_folders(folder, needed)
  stays = staying(record, earlier, plan)
  folders.refuse_inner_libraries(root, folder, stays + plan.remove.keys())
  confirm_apart(survey, root, folder, stays, plan.remove.keys())

  // Saving gives up earlier steps, so what takes their place has to be there still.
  for done, path in needed {
    // Stating this saves the prover a long search.
    invariant every other in needed[..done] { was_seen_as(folder, other, survey.stats.get(other)) }

    confirm_unchanged(survey, folder, path)
  }

  confirm_room(survey, folder, made_in(plan))
  record_file.confirm()
  instructions.save(folder, earlier.after(record, survey, plan))

  var removed = List<Text>()
  for path, rebuild in plan.remove {
    if not survey.is_intact(path) { continue }
    remove_file(root, folder, record_file, survey, path, rebuild)
    removed.push(path)
  }

  folder.sync_all(folders_above(removed))
  removed
}

fn remove_file(
  root: Path,
  folder: io.Folder,
  record_file: RecordFile,
  survey: Survey,
  path: Str,
  rebuild: Rebuild,
) {
  // The file and its sources are looked at again, and have to be as the survey found them.
  claim before io.Folder.remove(from, removed, _) {
    from.name == folder.name
      and removed == path
      and was_seen_as(folder, path, survey.stats.get(path))
      and every source in rebuild.sources { was_seen_as(folder, source, survey.stats.get(source)) }
  }

  // So is the record, in which the file may have gone live since the last one was removed.
  claim before io.Folder.remove(_, _, _) { record_file.was_seen_unchanged() }

  // So are the places where its steps would make missing files.
  claim before io.Folder.remove(_, _, _) {
    every step in rebuild.steps { was_seen_with_room(survey, folder, step.output) }
  }

  // So are the folders above it, where another run may have left instructions that need it.
  claim before io.Folder.remove(_, _, _) { was_seen_unnested(folder, path) }

  _locks = folders.lock_folders_above(folder, path)
  folders.refuse_inner_libraries(root, folder, [path])
  confirm_room(survey, folder, rebuild.steps.map(step => step.output))
  for source in rebuild.sources { confirm_unchanged(survey, folder, source) }
  record_file.confirm()
  confirm_unchanged(survey, folder, path)
  folder.remove(path, durable: false)
}

spec fn has_new_steps(
  saved: Instructions,
  record: Record,
  planned: Map<Text, Rebuild>,
  path: Text,
) -> Bool {
  planned.get(path) is some(rebuild)
    and saved.files.get(path) is some(entry)
    and is_saved_as(record, path, rebuild, entry)
}

// It's one of the plan's sources, or it's back and so may lose its instructions.
spec fn is_relied_on(survey: Survey, earlier: Instructions, plan: Plan, path: Text) -> Bool {
  is_source_in(plan.remove, path)
    or is_source_in(plan.revise, path)
    or (earlier.files.has(path) and survey.states.get(path) == :intact)
}

fn relied_on(survey: Survey, earlier: Instructions, plan: Plan) -> List<Text> {
  claim every path: Text {
    if is_relied_on(survey, earlier, plan, path) { result.has(path) }
  }

  var files = Set.of(earlier.files.keys().filter(path => survey.is_intact(path)))
  files.add_all(sources_in(plan.remove))
  files.add_all(sources_in(plan.revise))
  files.keys()
}

spec fn is_made_in(plan: Plan, path: Text) -> Bool {
  is_output_in(plan.remove, path) or is_output_in(plan.revise, path)
}

fn made_in(plan: Plan) -> List<Text> {
  claim every path: Text {
    if is_made_in(plan, path) { result.has(path) }
  }

  outputs_in(plan.remove).union(outputs_in(plan.revise)).keys()
}

// The record lists it or earlier instructions need it, and the plan doesn't remove it.
spec fn is_staying(record: Record, earlier: Instructions, plan: Plan, path: Text) -> Bool {
  (record.files.has(path) or is_source_in(earlier.files, path)) and not plan.remove.has(path)
}

fn staying(record: Record, earlier: Instructions, plan: Plan) -> List<Text> {
  claim every path: Text {
    if is_staying(record, earlier, plan, path) { result.has(path) }
  }

  var paths = sources_in(earlier.files)
  paths.extend(record.files.keys())
  paths.filter(path => not plan.remove.has(path)).keys()
}

// A file only outlasts a power cut if its bytes do, and each name on the way to it.
spec fn was_synced(folder: io.Folder, path: Text) -> Bool {
  any io.Folder.sync_all(synced_in, paths) returned _ {
    synced_in.name == folder.name and paths.has(path) and has_folders_above(paths, path)
  }
}

fn sync_with_folders(folder: io.Folder, files: [Text]) {
  claim if succeeds {
    every path in files { was_synced(folder, path) }
  }

  folder.sync_all(files + folders_above(files))
}
