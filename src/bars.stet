// The files that no step may make, and why. `plan` and `remake` choose their steps around these.
// The checks in safety.stet and list_safety.stet don't take this module's word for it.
import ./instructions { Instructions }
import ./library { Survey }
import ./record { Record }

pub type Bar =
  | edited                    // It was edited in place.
  | stranded(replaced: Text)  // That's a source, or a file that its saved steps make on the way.
  | blocked(folder: Text)     // It needs that folder, whose path is a file's.
  | unmovable(Unmovable)      // It's spoiled, and has to stay. Only `remake --redo` finds these.

// Why a spoiled file can't be renamed.
pub type Unmovable = name_taken(Text) | name_in_use(Text) | name_too_long(Text) | needed_by(Text)

pub type Barred = Map<Text, Bar>

// The bars that the record and the instructions show, which are the same for every command.
pub fn edited_or_stranded(record: Record, survey: Survey, earlier: Instructions) -> Barred {
  var barred = Barred()
  for path in record.edited_files() { barred[path] = :edited }
  for path, replaced in earlier.stranded_files(record, survey) {
    barred[path] = :stranded(replaced)
  }

  barred
}

pub fn add_blocked(edit barred: Barred, blocked: Map<Text, Text>) {
  for path, folder in blocked { barred[path] = :blocked(folder) }
}
