import ./library { State }
import ./plan { Fingerprint, Rebuild }
import ./record { Recorded }
import ./samples { all_intact, episode, recipe }

// What `passes` is given. Only the episode's upload is there, and its listening copy is promised.
data Case { record: Record, survey: Survey, earlier: Instructions, list: WorkList }

fn sound_case() -> Case {
  var survey = all_intact(episode())
  for path in ["clean", "mix", "listen"] { survey.states[path] = :missing }
  list = WorkList.new(episode(), ["listen"], episode().recipes)
  Case { record: episode(), survey, earlier: Instructions { files: Map() }, list }
}

fn Case.is_accepted(self) -> Bool { passes(@record, @survey, @earlier, ["listen"], @list) }

test "a sound list passes, and may fill its space exactly" {
  var case = sound_case()
  expect case.is_accepted()

  case.list.peak_bytes -= 1
  expect not case.is_accepted()
}

test "a list can't write over a file that's there, or delete one" {
  var overwrites = sound_case(), deletes = sound_case()
  overwrites.survey.states["mix"] = each(State.intact, State.changed, State.spoiled, State.linked)
  deletes.list.steps[2].delete.push("upload")
  expect not overwrites.is_accepted() and not deletes.is_accepted()
}

test "a source has to be intact, and to have been read" {
  var lost = sound_case(), unread = sound_case()
  lost.survey.states["upload"] = each(State.missing, State.changed, State.spoiled, State.linked)
  unread.survey.unread.add("upload")
  expect not lost.is_accepted() and not unread.is_accepted()
}

test "steps have to be complete and in order, and to make and delete each file once" {
  var case = sound_case()
  case.list.peak_bytes = 1000
  edit steps = case.list.steps
  match each("short", "swapped", "made twice", "deleted early", "deleted twice", "deleted again") {
    "short" => steps.truncate(2)
    "swapped" => steps.swap(0, 1)
    "made twice" => steps.insert(0, steps[0])
    "deleted early" => steps[1].delete.push("mix")
    "deleted twice" => steps[2].delete.push("mix")
    else => steps[2].delete.push("clean")
  }

  expect not case.is_accepted()
}

test "the record may rule out a step or a deletion" {
  var case = sound_case()
  match each("tool gone", "edited", "stranded", "live", "keep") {
    "tool gone" => case.record.available_tools = []
    "edited" => case.record.recipes.push(recipe("mix", ["mix"], 1s))
    "stranded" => {
      fingerprints = [Fingerprint { path: "upload", bytes: 1, sha256: none }]
      case.earlier.files["mix"] = Rebuild { sources: ["upload"], steps: [], fingerprints }
    }
    "live" => case.record.feeds[0].files.push("mix")
    else => case.record.files["mix"] = Recorded { bytes: 40, keep: true }
  }

  expect not case.is_accepted()
}

// The listening copy came out wrong, and its step renames it.
fn redo_case() -> Case {
  var case = sound_case()
  case.survey.states["listen"] = :spoiled
  case.list.steps[2].rename_to = "listen.old"
  case
}

test "only a spoiled file is renamed" {
  var case = redo_case()
  state = each(State.all)
  case.survey.states["listen"] = state
  expect case.is_accepted() == (state == :spoiled)
}

test "a renamed file is wanted, and goes to its own name, which the record doesn't list" {
  var case = redo_case()
  match each("not wanted", "other name", "listed") {
    "not wanted" => {
      case.survey.states["mix"] = :spoiled
      case.list.steps[1].rename_to = "mix.old"
    }
    "other name" => case.list.steps[2].rename_to = "notes"
    else => case.record.files["listen.old"] = Recorded { bytes: 5 }
  }

  expect not case.is_accepted()
}
