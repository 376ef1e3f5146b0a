// Runs the real main on a simulated machine. These helpers are shared by the tests in scenes/,
// which has a file for each subject.
import json
import server/scenarios { CommandResult, read_file, run_command, write_file }
import ./instructions { Instructions }
import ./plan { Fingerprint, Plan, Rebuild }
import ./record { Recipe, Record, Seconds }
import ./samples { episode, filler }

pub fn write_record(record: Record) { write_file("record.json", json.encode(record)) }

// Runs a test on a machine that has this record, and just these files in the folder audio.
pub fn with_files(record: Record, files: [(Text, Text)], scene: fn()) {
  scenarios.run(main, autostart: false, () => {
    write_record(record)
    for (path, contents) in files { write_file("audio/{path}", contents) }
    scene()
  })
}

// The same, with filler in every file that the record lists.
pub fn with_library(record: Record, scene: fn()) {
  with_files(record, record.files.map((path, _) => (path, filler(record, path))), scene)
}

pub const apply_command = "apply audio --record record.json --plan plan.json"

pub fn run_plan(limit: Str, out: Str = "plan.json") -> CommandResult {
  run_command("plan audio --record record.json --limit {limit} --out {out}")
}

pub fn run_remake(arguments: Str = "") -> CommandResult {
  run_command("remake audio --record record.json {arguments}")
}

pub fn prune(limit: Str) {
  expect run_plan(limit).exit_code == 0
  expect run_command(apply_command).exit_code == 0
}

pub fn planned() -> List<Text> {
  json.decode<Plan>(read_file("plan.json") else panic("no plan was saved")).remove.keys()
}

pub fn remaining(record: Record) -> List<Text> {
  record.files.keys().filter(path => read_file("audio/{path}") is not none)
}

pub fn saved_instructions() -> Instructions {
  text = read_file("audio/rebuild-instructions.json") else return Instructions { files: Map() }
  json.decode<Instructions>(text)
}

pub fn saved_steps(path: Str) -> List<Text>? {
  saved_instructions().files.get(path).map(rebuild => rebuild.steps.map(step => step.output))
}

pub fn saved_fingerprints(path: Str) -> List<Fingerprint>? {
  saved_instructions().files.get(path)?.fingerprints
}

// What `remake --json` prints.
pub data ListedStep {
  output: Text,
  tool: Text,
  inputs: List<Text>,
  seconds: Seconds,
  delete: List<Text>,
  rename_to: Text?,
}

pub data Listed { seconds: Seconds, peak_bytes: Int, steps: List<ListedStep> }

pub Listed is json.Json

pub const denoise =
  `{"output": "clean.wav", "tool": "denoise", "inputs": ["up.wav"], "seconds": 240}`

pub const mix_down = `{"output": "mix.wav", "tool": "sox", "inputs": ["clean.wav"], "seconds": 45}`

// A plan as it's saved, which removes one of `first_take`'s files by these steps from its upload.
pub fn write_plan(limit: Int, path: Str, steps: Str) {
  rebuild = `{"sources": ["up.wav"], "steps": [` + steps + "]}"
  write_file(
    "plan.json",
    "\{\"limit_seconds\": {limit}, \"remove\": \{\"{path}\": {rebuild}}, \"revise\": \{}}",
  )
}

// The way back to clean.wav, as it was saved before sources had fingerprints.
pub fn older_instructions() -> Text {
  `{"files": {"clean.wav": {"sources": ["up.wav"], "steps": [` + denoise + "]}}}"
}

// Instructions that remake one file from one source.
pub fn write_instructions(
  path: Str,
  source: Fingerprint,
  steps: [Recipe],
  original: Fingerprint? = none,
) {
  rebuild = Rebuild { sources: [source.path], steps: copy steps, fingerprints: [source], original }
  saved = Instructions { files: Map.of_pairs([(path, rebuild)]) }
  write_file("audio/rebuild-instructions.json", json.encode(saved))
}

pub fn refused(message: Str, after: Str = "") -> CommandResult {
  CommandResult { exit_code: 1, stderr: "{after}pruner: {message}\n" }
}

pub fn unsafe_plan(why: Str) -> CommandResult {
  refused("the plan isn't safe for {why}. Nothing was removed, so make a new plan")
}

pub fn digest_warning(count: Int) -> Text {
  "pruner: warning: the record has no sha256 for {count} of the proposed files, "
    + "so a hand edit that keeps a file's size would be lost\n"
}

pub fn changed_warning(path: Str, replaced: Str) -> Text {
  "pruner: warning: the steps for {path} need {replaced}, which has changed\n"
}

pub const nothing_to_remove = "Nothing can be removed within a limit of 1h.\n"

pub const no_steps = "There are no steps to run.\n"

pub fn cannot_remake(path: Str, reason: Str, stdout: Str = no_steps) -> CommandResult {
  CommandResult { exit_code: 1, stdout, stderr: "can't remake {path}: {reason}\n" }
}

test "mistakes in the arguments or the record are reported" with scenarios {
  with_library(episode(), () => {
    expect run_plan(each("soon", "-5s", "5")).exit_code == 2
    expect run_command("plan nowhere --record record.json --limit 1h")
      == refused(`"nowhere": no such file or folder`)

    var record = episode()
    record.feeds[0].files.push("lisen")
    write_record(record)
    expect run_plan("1h")
      == refused("the record is invalid: a feed names lisen, which isn't among the files")
  })
}
