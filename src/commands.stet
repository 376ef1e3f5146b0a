// Each command reads its files, does its work, and returns what to print.
import io
import json
import ./instructions
import ./library
import ./plan { Plan, sources_in }
import ./planner
import ./record { Record, Seconds }
import ./removal
import ./report
import ./safety

pub fn make_plan(root: Path, record_file: Path, limit: Seconds, out: Path?) -> Text {
  claim io.Folder.remove never called

  folder = io.Folder.open_to_read(root)
  _lock = folder.lock(shared: true)
  host_record = read_record(record_file)
  earlier = instructions.load(folder)
  survey = library.take_survey(root, folder, host_record, sources_in(earlier.files))
  proposed = planner.propose(host_record, survey, earlier, limit)
  safety.check(host_record, survey, earlier, proposed) catch e {
    panic("the planner's plan is unsafe: {e}")
  }

  for warning in report.warnings(host_record, survey, earlier, proposed) {
    Log.line("pruner: warning: {warning}")
  }

  if out is some(file) { save_plan(file, proposed) }
  report.proposal(host_record, proposed)
}

// The plan is judged by the record and the library as they are now, and not as they were.
pub fn apply_plan(root: Path, record_file: Path, plan_file: Path) -> Text {
  folder = io.Folder.open_to_edit(root)
  _lock = folder.lock()
  proposed = read_plan(plan_file)
  record_stat = io.stat(record_file)
  host_record = read_record(record_file)
  earlier = instructions.load(folder)
  survey = library.take_survey(root, folder, host_record, sources_in(earlier.files))

  // A feed may have gone live while the library was being read. A pipe's times say nothing of that.
  if record_stat?.kind == :file and io.stat(record_file) != record_stat {
    fail Refusal { message: "the record changed during the run, so nothing was removed" }
  }

  removed = removal.carry_out(
    folder, host_record, survey, earlier, proposed,
  ) catch safety.Unsafe(e) {
    fail Refusal { message: "{e}. Nothing was removed, so make a new plan" }
  }

  report.outcome(host_record, removed)
}

// Needs no record, since the instructions stand by themselves.
pub fn show_steps(root: Path, files: [Text]) -> Text {
  saved = instructions.load(io.Folder.open_to_read(root))
  if files.is_empty() and saved.files.is_empty() { return "There are no removed files.\n" }

  var sections = List<Text>()
  for path in if files.is_empty() { saved.files.keys() } else { copy files } {
    rebuild = saved.files.get(path) else fail Refusal { message: "there are no steps for {path}" }
    sections.push(report.steps(path, rebuild))
  }

  sections.join("\n")
}

pub data Refusal { message: LogLine }

pub Refusal is Shown {
  fn text(self) -> LogLine { @message }
}

fn read_record(file: Path) -> Record {
  text = io.read_text(file)
  record.parse(text) catch e { fail Refusal { message: "the record is invalid: {e}" } }
}

fn read_plan(file: Path) -> Plan {
  text = io.read_text(file)
  json.decode_strict<Plan>(text) catch e { fail Refusal { message: "the plan is invalid: {e}" } }
}

// Only a plan may be replaced, so that a slip in --out can't destroy the record or a recording.
fn save_plan(file: Path, proposed: Plan) {
  claim never uses files except [files.read, io.save]

  if not may_replace(file) {
    fail Refusal { message: "--out names a file that isn't a plan, so it wasn't replaced" }
  }

  io.save(file, json.pretty(json.encode(proposed)) + "\n")
}

fn may_replace(file: Path) -> Bool {
  stat = io.stat(file) else return true
  if stat.kind is not :file { return false }
  if stat.size == 0 { return true }  // as mktemp leaves it
  text = io.read_text(file) catch io.Error { reason: :not_utf8, .. } { return false }
  json.try_decode<Plan>(text) is not none
}
