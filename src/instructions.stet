// The rebuilding instructions that are left in the library, for all the files that any run removed.
import io
import json { Json }
import ./library { Survey }
import ./plan { Plan, Rebuild }
import ./record { instructions_name }

pub data Instructions { files: Map<Text, Rebuild> }

pub Instructions is Json { is_saved = true }

// The instructions to leave once this plan is applied. Those for a file that's back are dropped.
pub fn Instructions.after(self, survey: Survey, plan: Plan) -> Instructions {
  claim every path: Text {
    result.files.get(path)
      == if plan.remove.has(path) {
        plan.remove.get(path)
      } else if plan.revise.has(path) {
        plan.revise.get(path)
      } else if survey.states.get(path) == :intact {
        none
      } else {
        @files.get(path)
      }
  }

  var files = @files.filter((path, _) => not survey.is_intact(path))
  for path, rebuild in plan.revise { files[path] = rebuild }
  for path, rebuild in plan.remove { files[path] = rebuild }
  Instructions { files }
}

pub data Damaged { cause: json.Error }

pub Damaged is Shown {
  fn text(self) -> LogLine {
    "{instructions_name} is damaged, and has to be restored: {@cause}"
  }
}

pub fn load(folder: io.Folder) -> Instructions {
  // It gives what the file says. Only a missing file counts as no instructions, since one that's
  // damaged or can't be read may be the only way back for files that have gone.
  claim if succeeds {
    (any io.Folder.read_text(from, name, _) returned text {
      from.name == folder.name
        and name == instructions_name
        and any json.decode_strict<Instructions>(given, _, _) returned decoded {
          given == text.bytes and identical(decoded, result)
        }
    })
      or any io.Folder.read_text(from, name, _) failed problem {
        from.name == folder.name
          and name == instructions_name
          and problem.reason == :missing
          and result.files.is_empty()
      }
  }

  text = folder.read_text(instructions_name) catch io.Error { reason: :missing, .. } {
    return Instructions { files: Map() }
  }

  json.decode_strict<Instructions>(text) catch cause { fail Damaged { cause } }
}

pub fn save(folder: io.Folder, instructions: Instructions) {
  claim if succeeds {
    any io.Folder.save(into, path, contents, _, durable) returned _ {
      into.name == folder.name
        and path == instructions_name
        and contents == instructions.file_text().bytes
        and durable
    }
  }

  claim never uses files except [io.Folder.save]

  folder.save(instructions_name, instructions.file_text())
}

fn Instructions.file_text(self) -> Text { json.pretty(json.encode(self)) + "\n" }
