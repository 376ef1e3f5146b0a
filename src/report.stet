// The words that the commands print.
import format { Flat }
import json { Json }
import printf
import unicode
import ./faults { Fault }
import ./folders { Blocked }
import ./instructions { Instructions }
import ./library { Survey }
import ./plan { Plan, Rebuild }
import ./record { Recipe, Record, Seconds, instructions_name }
import ./safety
import ./worklist { WorkList }

// Writes a time as --limit reads it, as in 1h30m or 2m0.5s.
pub fn time_text(time: Duration) -> Text {
  hours = time / 1h
  minutes = time / 1m % 60
  rest = time - time.round_down(1m)
  var text = ""
  if hours > 0 { text += "{hours}h" }
  if minutes > 0 { text += "{minutes}m" }
  if rest > 0s or text.is_empty() { text += "{rest.float_seconds()}s" }
  text
}

fn time_to_follow(rebuild: Rebuild) -> Text { time_text(rebuild.steps.sum(step => step.seconds)) }

// As in "3 files (1.2 GB)".
fn amount(record: Record, paths: [Text]) -> Text {
  bytes = paths.sum(path => record.size_of(path))
  "{paths.size.with_noun("file", "files")} ({printf.format_size(bytes, :decimal)})"
}

pub fn proposal(record: Record, plan: Plan) -> Text {
  var text = removals(record, plan)
  if not plan.revise.is_empty() {
    text += "The steps change for {plan.revise.size.with_noun("file", "files")} removed earlier.\n"
  }

  text
}

fn removals(record: Record, plan: Plan) -> Text {
  limit = time_text(plan.limit)
  if plan.remove.is_empty() { return "Nothing can be removed within a limit of {limit}.\n" }

  var rows: List<List<Text>> = [["REMOVE", "SIZE", "REBUILD", "FROM"]]
  for path, rebuild in plan.remove {
    size = printf.format_size(record.size_of(path), :decimal)
    rows.push([path, size, time_to_follow(rebuild), rebuild.sources.join(", ")])
  }

  listing = unicode.format_table(rows, [:left, :right, :right])
  "{listing}\n{amount(record, plan.remove.keys())} can go, each remakeable within {limit}.\n"
}

pub fn outcome(record: Record, removed: [Text]) -> Text {
  "Removed {amount(record, removed)}. The library's {instructions_name} has the way back.\n"
}

pub fn steps(path: Str, rebuild: Rebuild) -> Text {
  numbered("To remake {path} ({time_to_follow(rebuild)}):", rebuild.steps.map(step_text))
}

pub fn work_list(record: Record, list: WorkList) -> Text {
  if list.steps.is_empty() { return "There are no steps to run.\n" }

  staying = amount(record, list.staying_files())
  space = printf.format_size(list.peak_bytes, :decimal)
  var items = List<Text>()
  for step in list.steps {
    if step.rename_to is some(name) { items.push("rename {step.recipe.output} -> {name}") }
    items.push(step_text(step.recipe))
    for path in step.delete { items.push("delete {path}") }
  }

  numbered("To remake {staying} in {time_text(list.time)}, with {space} free:", items)
}

data JsonStep { recipe: Flat<Recipe>, delete: List<Text>, rename_to: Text? }
data JsonList { seconds: Seconds, peak_bytes: Int, steps: List<JsonStep> }

JsonList is Json

pub fn work_list_json(list: WorkList) -> Text {
  items = list.steps.map(step => JsonStep {
    recipe: Flat(step.recipe),
    delete: step.delete,
    rename_to: step.rename_to,
  })

  whole = JsonList { seconds: list.time, peak_bytes: list.peak_bytes, steps: items }
  json.pretty(json.encode(whole)) + "\n"
}

// This isn't a LogLine, which would put some names in quotes and cut long ones short.
pub fn loss(path: Str, fault: Fault) -> Text {
  printf.replace_control_chars("can't remake {path}: {fault}")
}

fn step_text(step: Recipe) -> Text {
  tool = if step.settings is some(settings) { "{step.tool} [{settings}]" } else { step.tool }
  "{tool}: {step.inputs.join(", ")} -> {step.output} ({time_text(step.seconds)})"
}

fn numbered(heading: Str, items: [Text]) -> Text {
  var lines: List<Text> = [heading]
  for at, item in items { lines.push("  {at + 1}. {item}") }
  lines.map(line => printf.replace_control_chars(line) + "\n").join("")
}

// What the host should look into, though it doesn't stop the pruning.
pub fn warnings(
  record: Record,
  survey: Survey,
  blocked: Blocked,
  earlier: Instructions,
  plan: Plan,
) -> List<LogLine> {
  live = record.live_files()
  var lines = List<LogLine>()
  for path, state in survey.states {
    match state {
      :intact => {}
      :changed | :spoiled =>
        lines.push("{path} doesn't match the record, so it's left alone and not relied on")
      :linked => lines.push("{path} is or has a link, so it's left alone and not relied on")
      :missing if live.has(path) => lines.push("{path} is in a live feed, but is missing")
      :missing if earlier.files.has(path) => {}
      :missing => lines.push("{path} is missing")
    }
  }

  runnable = record.runnable_recipes()
  edited = record.edited_files()
  for path, rebuild in earlier.files {
    if survey.is_intact(path) or not record.files.has(path) { continue }
    for replaced in rebuild.replaced_files(record) {
      lines.push("the steps for {path} need {replaced}, which has changed")
    }

    if not survey.is_missing(path) or plan.revise.has(path) { continue }
    if safety.find_flaw(runnable, edited, blocked, survey, plan, path, rebuild) is some(flaw) {
      lines.push("{path} was removed earlier, and now {flaw}")
    }
  }

  unchecked = plan.remove.count((path, _) => record.files.get(path)?.sha256 is none)
  if unchecked > 0 {
    risk: LogLine = "a hand edit that keeps a file's size would be lost"
    lines.push("the record has no sha256 for {unchecked} of the proposed files, so {risk}")
  }

  lines
}
