// The rebuilding instructions that are left in the library, for all the files that any run removed.
import io
import json { Json }
import ./library { Survey }
import ./plan { Fingerprint, Plan, Rebuild, fingerprint_in, outputs_in, sources_in }
import ./record { Record, instructions_name }

pub data Instructions { files: Map<Text, Rebuild> }

pub Instructions is Json { is_saved = true }

// The file is still gone, and a source or a file that its steps make on the way has been replaced.
// So neither its steps nor any new ones can be trusted to bring back the audio that was removed.
pub spec fn Instructions.is_stranded(self, record: Record, survey: Survey, path: Text) -> Bool {
  survey.states.get(path) != :intact
    and @files.get(path) is some(rebuild)
    and any print in rebuild.fingerprints { print.is_replaced(record) }
}

// Each comes with the first of the replaced files that strand it.
pub fn Instructions.stranded_files(self, record: Record, survey: Survey) -> Map<Text, Text> {
  claim every path: Text { result.has(path) == @is_stranded(record, survey, path) }

  var stranded = Map<Text, Text>()
  for path, rebuild in @files {
    if survey.is_intact(path) { continue }
    if rebuild.replaced_files(record).first() is some(replaced) { stranded[path] = replaced }
  }

  stranded
}

// The file is back, but would be stranded if it weren't, and the record doesn't show that it has
// been made anew. So it may be the only copy of that audio.
pub spec fn Instructions.is_held(self, record: Record, survey: Survey, path: Text) -> Bool {
  survey.states.get(path) == :intact
    and @files.get(path) is some(rebuild)
    and (any print in rebuild.fingerprints { print.is_replaced(record) })
    and not (rebuild.original is some(own) and own.is_replaced(record))
}

pub fn Instructions.held_files(self, record: Record, survey: Survey) -> Set<Text> {
  claim every path: Text { result.has(path) == @is_held(record, survey, path) }

  var held = Set<Text>()
  for path, rebuild in @files {
    if survey.is_intact(path) and rebuild.is_held_if_back(record) { held.add(path) }
  }

  held
}

// The instructions to leave once this plan is applied. Those for a file that's back are dropped,
// unless it's held.
pub fn Instructions.after(self, record: Record, survey: Survey, plan: Plan) -> Instructions {
  claim every path: Text {
    if (plan.remove.get(path) else plan.revise.get(path)) is some(rebuild) {
      result.files.get(path) is some(saved)
        and is_saved_as(record, path, rebuild, saved)
        and @remembers_original(record, survey, path, saved)
    } else if survey.states.get(path) == :intact and not @is_held(record, survey, path) {
      not result.files.has(path)
    } else {
      result.files.get(path) == @files.get(path)
    }
  }

  held = @held_files(record, survey)
  var files = @files.filter((path, _) => not survey.is_intact(path) or held.has(path))
  for path, rebuild in plan.revise { files[path] = @fingerprinted(record, survey, path, rebuild) }
  for path, rebuild in plan.remove { files[path] = @fingerprinted(record, survey, path, rebuild) }
  Instructions { files }
}

// `saved` has these steps for `path`. It has the recorded size of each file that they start from or
// make on the way, and its digest if it has one.
pub spec fn is_saved_as(record: Record, path: Text, rebuild: Rebuild, saved: Rebuild) -> Bool {
  saved.sources == rebuild.sources
    and saved.steps == rebuild.steps
    and (every other: Text {
      rebuild.passes_through(path, other) == any print in saved.fingerprints { print.path == other }
    })
    and every print in saved.fingerprints {
      record.files.get(print.path) is some(file)
        and print.bytes == file.bytes
        and (file.sha256 is none or print.sha256 == file.sha256)
    }
}

// `saved` says what the file was when it went, which new steps for it don't change.
pub spec fn Instructions.remembers_original(
  self,
  record: Record,
  survey: Survey,
  path: Text,
  saved: Rebuild,
) -> Bool {
  if survey.states.get(path) != :intact and @files.get(path) is some(gone) {
    saved.original == gone.original
  } else {
    saved.original is some(own)
      and own.path == path
      and record.files.get(path) is some(file)
      and own.bytes == file.bytes
      and own.sha256 == file.sha256
  }
}

// What to save of these new steps for a file.
fn Instructions.fingerprinted(
  self,
  record: Record,
  survey: Survey,
  path: Text,
  rebuild: Rebuild,
) -> Rebuild {
  claim is_saved_as(record, path, rebuild, result)
    and @remembers_original(record, survey, path, result)

  // If the file has already gone, a saved digest is kept even if the record has dropped it, since
  // nothing else could show that what it was made from has changed.
  gone: read Rebuild? = if survey.is_intact(path) { none } else { @files.get(path) }
  digests =
    Map.of_pairs((gone?.fingerprints else []).filter_map(print => (print.path, try print.sha256)))
  fingerprints = rebuild.files_on_way_to(path).map(other => {
    print = fingerprint_in(record, other)
    Fingerprint { ..print, sha256: print.sha256 else digests.get(other) }
  })

  original = if gone is some(saved) { saved.original } else { fingerprint_in(record, path) }
  Rebuild { ..rebuild, fingerprints, original }
}

// The paths that the record or the instructions name, and that of the instructions themselves.
pub fn paths_in_use(record: Record, earlier: Instructions) -> Set<Text> {
  var paths = sources_in(earlier.files)
  paths.add_all(outputs_in(earlier.files))
  paths.extend(record.files.keys())
  paths.add(instructions_name)
  paths
}

pub data Damaged { cause: json.Error }

pub Damaged is Shown {
  fn text(self) -> LogLine {
    "{instructions_name} is damaged, and has to be restored: {@cause}"
  }
}

pub fn load(folder: io.Folder) -> Instructions {
  // It gives what the file says. Only a missing file counts as no instructions, since one that's
  // damaged or can't be read may be the only way back for files that have gone.
  claim if succeeds {
    (any io.Folder.read_text(from, name, _) returned text {
      from.name == folder.name
        and name == instructions_name
        and any json.decode_strict<Instructions>(given, _, _) returned decoded {
          given == text.bytes and identical(decoded, result)
        }
    })
      or any io.Folder.read_text(from, name, _) failed problem {
        from.name == folder.name
          and name == instructions_name
          and problem.reason == :missing
          and result.files.is_empty()
      }
  }

  text = folder.read_text(instructions_name) catch io.Error { reason: :missing, .. } {
    return Instructions { files: Map() }
  }

  json.decode_strict<Instructions>(text) catch cause { fail Damaged { cause } }
}

pub fn save(folder: io.Folder, instructions: Instructions) {
  claim if succeeds {
    any io.Folder.save(into, path, contents, _, durable) returned _ {
      into.name == folder.name
        and path == instructions_name
        and contents == instructions.file_text().bytes
        and durable
    }
  }

  claim never uses files except [io.Folder.save]

  folder.save(instructions_name, instructions.file_text())
}

fn Instructions.file_text(self) -> Text { json.pretty(json.encode(self)) + "\n" }
