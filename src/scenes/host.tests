// What a host does to its library between commands, and how it judges the saved steps.
import file_details { make_symlink_below }
import io
import server/scenarios { remove_file, write_file }
import ../main { remaining, saved_instructions, write_record }
import ../record { Recipe, Record, Recorded }
import ../samples { recipe, recorded_as }

// Writes a file, and records its size, and its digest if the record had one.
pub fn replace_file(edit record: Record, path: Str, contents: Str) {
  write_file("audio/{path}", contents)
  edit file = record.files.get(path) else panic("it's recorded")
  file.bytes = contents.size
  if file.sha256 is not none { file.sha256 = recorded_as(contents).sha256 }
  write_record(record)
}

// What a host may do to a file between two commands.
pub type HostAction =
  | publish
  | mark_keep
  | retire_recipes
  | record_edit
  | grow
  | delete
  | restore
  | link_from_feed

pub fn host_does(edit record: Record, action: HostAction, path: Str) {
  bytes = record.files.get(path)?.bytes else panic("it's recorded")
  match action {
    :publish => record.feeds[0].files.push(path)
    :mark_keep => if edit record.files.get(path) is some(file) { file.keep = true }
    :retire_recipes => for edit way in record.recipes {
      if way.output == path { way.tool = "retired" }
    }
    :record_edit => record.recipes.push(recipe(path, [path], 1s))
    :grow => write_file("audio/{path}", "x".repeat(bytes + 1))
    :delete => remove_file("audio/{path}")
    :restore => write_file("audio/{path}", "x".repeat(bytes))
    :link_from_feed => if not record.files.has("live-{path}") {
      make_symlink_below(io.Folder.open_to_edit("audio"), "live-{path}", path)
      record.files = Map.of_pairs(
        [("live-{path}", Recorded { bytes })] + record.files.map((name, file) => (name, file))
      )
      record.feeds[0].files.push("live-{path}")
    }
  }

  write_record(record)
}

// The files that can be read, by any link too, and have their recorded size.
pub fn sound_files(record: Record) -> List<Text> {
  record.files.filter((path, file) => io.stat("audio/{path}")?.size == file.bytes).keys()
}

// The saved steps for a file, if they'd make it from the sound files without overwriting any file.
pub fn working_steps(record: Record, path: Str) -> List<Recipe>? {
  steps = try saved_instructions().files.get(path)?.steps
  var at_hand = sound_files(record)
  for step in steps {
    if not step.inputs.all(input => at_hand.has(input)) or io.exists("audio/{step.output}") {
      return none
    }

    at_hand.push(step.output)
  }

  if at_hand.has(path) { steps } else { none }
}

// Follows the saved instructions for each file that has gone, as the host would.
pub fn expect_all_can_come_back(record: Record) {
  present = remaining(record)
  for path, _ in record.files {
    if present.has(path) { continue }
    var at_hand = copy present
    for step in saved_instructions().files.get(path)?.steps else [] {
      expect record.recipes.has(step) and step.inputs.all(input => at_hand.has(input))
      at_hand.push(step.output)
    }

    expect at_hand.has(path)
  }
}
