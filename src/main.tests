// Runs the real main on a simulated machine. These helpers are shared by the tests in scenes/,
// which has a file for each subject.
import file_details { make_symlink_below }
import io
import json
import random
import server/scenarios { CommandResult, read_file, remove_file, run_command, write_file }
import ./instructions { Instructions }
import ./plan { Fingerprint, Plan, Rebuild }
import ./record { Feed, Recipe, Record, Recorded, Seconds }
import ./samples {
  episode, filler, fingerprint_for, first_take, flac_and_mix, has_edit, recipe, record_of,
  recorded_as, show_record, stereo, tangle, with_some_digests,
}
import ./scenes/host { HostAction, host_does, replace_file, working_steps }

pub fn write_record(record: Record) { write_file("record.json", json.encode(record)) }

// Runs a test on a machine that has this record, and just these files in the folder audio.
pub fn with_files(record: Record, files: [(Text, Text)], scene: fn()) {
  scenarios.run(main, autostart: false, () => {
    write_record(record)
    for (path, contents) in files { write_file("audio/{path}", contents) }
    scene()
  })
}

// The same, with filler in every file that the record lists.
pub fn with_library(record: Record, scene: fn()) {
  with_files(record, record.files.map((path, _) => (path, filler(record, path))), scene)
}

pub const apply_command = "apply audio --record record.json --plan plan.json"

pub fn run_plan(limit: Str, out: Str = "plan.json") -> CommandResult {
  run_command("plan audio --record record.json --limit {limit} --out {out}")
}

pub fn run_remake(arguments: Str = "") -> CommandResult {
  run_command("remake audio --record record.json {arguments}")
}

pub fn prune(limit: Str) {
  expect run_plan(limit).exit_code == 0
  expect run_command(apply_command).exit_code == 0
}

pub fn planned() -> List<Text> {
  json.decode<Plan>(read_file("plan.json") else panic("no plan was saved")).remove.keys()
}

pub fn remaining(record: Record) -> List<Text> {
  record.files.keys().filter(path => read_file("audio/{path}") is not none)
}

pub fn saved_instructions() -> Instructions {
  text = read_file("audio/rebuild-instructions.json") else return Instructions { files: Map() }
  json.decode<Instructions>(text)
}

pub fn saved_steps(path: Str) -> List<Text>? {
  saved_instructions().files.get(path).map(rebuild => rebuild.steps.map(step => step.output))
}

pub fn saved_fingerprints(path: Str) -> List<Fingerprint>? {
  saved_instructions().files.get(path)?.fingerprints
}

// What `remake --json` prints.
pub data ListedStep {
  output: Text,
  tool: Text,
  inputs: List<Text>,
  seconds: Seconds,
  delete: List<Text>,
  rename_to: Text?,
}

pub data Listed { seconds: Seconds, peak_bytes: Int, steps: List<ListedStep> }

pub Listed is json.Json

pub const denoise =
  `{"output": "clean.wav", "tool": "denoise", "inputs": ["up.wav"], "seconds": 240}`

pub const mix_down = `{"output": "mix.wav", "tool": "sox", "inputs": ["clean.wav"], "seconds": 45}`

// A plan as it's saved, which removes one of `first_take`'s files by these steps from its upload.
pub fn write_plan(limit: Int, path: Str, steps: Str) {
  rebuild = `{"sources": ["up.wav"], "steps": [` + steps + "]}"
  write_file(
    "plan.json",
    "\{\"limit_seconds\": {limit}, \"remove\": \{\"{path}\": {rebuild}}, \"revise\": \{}}",
  )
}

// The way back to clean.wav, as it was saved before sources had fingerprints.
pub fn older_instructions() -> Text {
  `{"files": {"clean.wav": {"sources": ["up.wav"], "steps": [` + denoise + "]}}}"
}

// Instructions that remake one file from one source.
pub fn write_instructions(
  path: Str,
  source: Fingerprint,
  steps: [Recipe],
  original: Fingerprint? = none,
) {
  rebuild = Rebuild { sources: [source.path], steps: copy steps, fingerprints: [source], original }
  saved = Instructions { files: Map.of_pairs([(path, rebuild)]) }
  write_file("audio/rebuild-instructions.json", json.encode(saved))
}

pub fn refused(message: Str, after: Str = "") -> CommandResult {
  CommandResult { exit_code: 1, stderr: "{after}pruner: {message}\n" }
}

pub fn unsafe_plan(why: Str) -> CommandResult {
  refused("the plan isn't safe for {why}. Nothing was removed, so make a new plan")
}

pub fn digest_warning(count: Int) -> Text {
  "pruner: warning: the record has no sha256 for {count} of the proposed files, "
    + "so a hand edit that keeps a file's size would be lost\n"
}

pub fn changed_warning(path: Str, source: Str) -> Text {
  "pruner: warning: the steps for {path} need {source}, which has changed\n"
}

pub const nothing_to_remove = "Nothing can be removed within a limit of 1h.\n"

pub const no_steps = "There are no steps to run.\n"

pub fn cannot_remake(path: Str, reason: Str, stdout: Str = no_steps) -> CommandResult {
  CommandResult { exit_code: 1, stdout, stderr: "can't remake {path}: {reason}\n" }
}

test "mistakes in the arguments or the record are reported" with scenarios {
  with_library(episode(), () => {
    expect run_plan(each("soon", "-5s", "5")).exit_code == 2
    expect run_command("plan nowhere --record record.json --limit 1h")
      == refused(`"nowhere": no such file or folder`)

    var record = episode()
    record.feeds[0].files.push("lisen")
    write_record(record)
    expect run_plan("1h")
      == refused("the record is invalid: a feed names lisen, which isn't among the files")
  })
}

// Two episodes share a theme, and their feed isn't live.
fn archive() -> Record {
  var record = record_of(
    [
      ("ep1/up.flac", 4),
      ("ep1/up.wav", 10),
      ("ep1/mix.wav", 20),
      ("ep1/listen.mp3", 3),
      ("ep1/listen.opus", 2),
      ("ep2/up.wav", 8),
      ("ep2/mix.wav", 16),
      ("theme.flac", 2),
      ("theme.wav", 5),
    ],
    [
      recipe("ep1/up.flac", ["ep1/up.wav"], 25s, "flac"),
      Recipe { ..recipe("ep1/up.wav", ["ep1/up.flac"], 10s, "flac"), settings: "-d" },
      Recipe { ..recipe("theme.wav", ["theme.flac"], 2s, "flac"), settings: "-d" },
      recipe("ep1/mix.wav", ["theme.wav", "ep1/up.wav"], 45s),
      recipe("ep1/listen.mp3", ["ep1/mix.wav"], 60s, "lame"),
      recipe("ep1/listen.opus", ["ep1/mix.wav"], 30s, "opus"),
      recipe("ep2/mix.wav", ["ep2/up.wav", "theme.wav"], 40s),
      recipe("ep2/listen.mp3", ["ep2/mix.wav"], 50s, "lame"),
    ],
  )
  record.files["ep2/listen.mp3"] = recorded_as("mp3!")
  record.available_tools += ["flac", "lame", "opus"]
  files: List<Text> = ["ep2/listen.mp3", "ep1/listen.opus", "ep1/listen.mp3"]
  Record { ..record, feeds: [Feed { name: "archive", live: false, files }] }
}

const archive_sources: List<(Text, Text)> = [
  ("ep1/up.flac", "flac"),
  ("ep2/up.wav", "take two"),
  ("theme.flac", "th"),
]

test "remake lists a feed's work once, leaves out what's back, and checks the result"
    with scenarios {
  with_files(archive(), archive_sources, () => {
    expect run_remake("--feed archive") == CommandResult {
      stdout: """
        To remake 3 files (9 B) in 3m57s, with 35 B free:
          1. flac [-d]: theme.flac -> theme.wav (2s)
          2. flac [-d]: ep1/up.flac -> ep1/up.wav (10s)
          3. sox: theme.wav, ep1/up.wav -> ep1/mix.wav (45s)
          4. delete ep1/up.wav
          5. lame: ep1/mix.wav -> ep1/listen.mp3 (1m)
          6. opus: ep1/mix.wav -> ep1/listen.opus (30s)
          7. delete ep1/mix.wav
          8. sox: ep2/up.wav, theme.wav -> ep2/mix.wav (40s)
          9. delete theme.wav
          10. lame: ep2/mix.wav -> ep2/listen.mp3 (50s)
          11. delete ep2/mix.wav

        """,
    }

    write_file("audio/ep1/mix.wav", "the first one, mixed")
    write_file("audio/ep1/listen.mp3", "mp3")
    expect run_remake("ep2/ ep1/listen.opus") == CommandResult {
      stdout: """
        To remake 3 files (22 B) in 2m2s, with 23 B free:
          1. opus: ep1/mix.wav -> ep1/listen.opus (30s)
          2. flac [-d]: theme.flac -> theme.wav (2s)
          3. sox: ep2/up.wav, theme.wav -> ep2/mix.wav (40s)
          4. delete theme.wav
          5. lame: ep2/mix.wav -> ep2/listen.mp3 (50s)

        """,
    }

    write_file("audio/ep1/listen.opus", "op")
    write_file("audio/ep2/listen.mp3", "mp3?")
    expect run_remake("--feed archive")
      == cannot_remake("ep2/listen.mp3", "ep2/listen.mp3 doesn't match the record")
    write_file("audio/ep2/listen.mp3", "mp3!")
    expect run_remake("--feed archive") == CommandResult { stdout: no_steps }

    expect run_remake(each("--feed archives ep1/up.wav", "--feed archives --feed archive"))
      == refused("nothing in the record matches --feed archives")
  })
}

test "a made file stays if it's live or marked keep, and a tool that has gone isn't used"
    with scenarios {
  var record = record_of(
    [
      ("up.flac", 4),
      ("voice.wav", 10),
      ("bed.flac", 3),
      ("bed.wav", 6),
      ("full.mp3", 5),
      ("clip.mp3", 1),
      ("other.mp3", 2),
    ],
    [
      recipe("voice.wav", ["up.flac"], 10s, "flac"),
      recipe("voice.wav", ["up.flac"], 15s, "ffmpeg"),
      recipe("bed.wav", ["bed.flac"], 500ms, "ffmpeg"),
      recipe("mix.wav", ["voice.wav", "bed.wav"], 45s),
      recipe("full.mp3", ["mix.wav"], 60s, "lame"),
      recipe("clip.mp3", ["full.mp3"], 1s, "cut"),
      recipe("other.mp3", ["mix.wav"], 20s, "lame"),
    ],
    live: ["full.mp3", "other.mp3"],
  )
  record.files["mix.wav"] = Recorded { bytes: 20, keep: true }
  record.available_tools += ["cut", "ffmpeg", "lame"]
  with_files(record, [("up.flac", "flac"), ("bed.flac", "bed")], () => {
    expect run_remake("clip.mp3") == CommandResult {
      stdout: """
        To remake 3 files (26 B) in 2m1.5s, with 36 B free:
          1. ffmpeg: up.flac -> voice.wav (15s)
          2. ffmpeg: bed.flac -> bed.wav (0.5s)
          3. sox: voice.wav, bed.wav -> mix.wav (45s)
          4. delete bed.wav
          5. delete voice.wav
          6. lame: mix.wav -> full.mp3 (1m)
          7. cut: full.mp3 -> clip.mp3 (1s)

        """,
    }
  })
}

test "each live file that can't come back gets a line, and the others get their steps"
    with scenarios {
  var record = record_of(
    [
      ("a.wav", 10),
      ("a-clean.wav", 8),
      ("a.mp3", 4),
      ("b.wav", 8),
      ("b.mp3", 4),
      ("c.wav", 8),
      ("c-clean.wav", 8),
      ("c.mp3", 4),
      ("d.wav", 8),
      ("d.mp3", 4),
      ("d.opus", 2),
    ],
    [
      recipe("a-clean.wav", ["a.wav"], 240s, "denoise"),
      recipe("a.mp3", ["a-clean.wav"], 60s, "lame"),
      recipe("b.mp3", ["b.wav"], 60s, "lame"),
      recipe("b.mp3", ["b.mp3"], 1s, "tag"),
      recipe("c-clean.wav", ["c.wav"], 240s, "denoise"),
      recipe("c.mp3", ["c-clean.wav"], 60s, "lame"),
      recipe("d.mp3", ["d.wav"], 60s, "lame"),
      recipe("d.opus", ["d.wav"], 30s, "opus"),
    ],
    live: ["a.mp3", "b.mp3", "c.mp3", "d.mp3"],
  )
  record.available_tools = ["denoise", "lame", "opus", "tag"]
  record.feeds.push(Feed { name: "old", live: false, files: ["d.opus"] })
  with_files(record, [("a.wav", "take three"), ("c-clean.wav", "cut by hand")], () => {
    for name in ["b", "c", "d"] { write_file("audio/{name}.wav", "take one") }
    source = Fingerprint { path: "a.wav", bytes: 8, sha256: none }
    write_instructions("a-clean.wav", source, record.recipes[..1])
    expect run_remake() == CommandResult {
      exit_code: 1,
      stdout: "To remake 1 file (4 B) in 1m, with 4 B free:\n  1. lame: d.wav -> d.mp3 (1m)\n",
      stderr: """
        can't remake a.mp3: a-clean.wav was made from a.wav, which has changed
        can't remake b.mp3: b.mp3 was edited in place, and steps would leave out the edit
        can't remake c.mp3: c-clean.wav doesn't match the record

        """,
    }
  })
}

test "remake refuses a record or a library just as plan does" with scenarios {
  with_library(show_record("show/"), () => {
    match each(0..5) {
      0 => write_file("record.json", `{"files": {}}`)
      1 => remove_file("record.json")
      2 => write_file("audio/rebuild-instructions.json", "\{")
      3 => write_file("audio/show/rebuild-instructions.json", older_instructions())
      else => {
        remove_file("audio/show/clean.wav")
        make_symlink_below(io.Folder.open_to_edit("audio"), "show/clean.wav", "clean.wav")
      }
    }

    outcome = run_remake("show/up.flac")
    expect outcome.exit_code == 1 and outcome == run_plan("1h")
  })
}

test "--json prints one object, even with no steps or a file that can't come back" with scenarios {
  var record = episode()
  record.recipes[1].settings = "-n"
  record.recipes[2].seconds = 500ms
  with_files(record, [("clean", "x".repeat(30))], () => {
    list = `{"seconds":30.5,"peak_bytes":45,"steps":[`
      + `{"output":"mix","tool":"sox","settings":"-n","inputs":["clean"],"seconds":30,"delete":[]},`
      + `{"output":"listen","tool":"sox","inputs":["mix"],"seconds":0.5,"delete":["mix"]}]}`
    expect run_remake("--json") == CommandResult { stdout: json.pretty(list) + "\n" }

    empty = json.pretty(`{"seconds":0,"peak_bytes":0,"steps":[]}`) + "\n"
    expect run_remake("--json clean") == CommandResult { stdout: empty }
    expect run_remake("--json upload") == cannot_remake(
      "upload",
      "upload is missing, and no recipe makes it from other files",
      empty,
    )
    expect run_remake("--json uplod") == refused("nothing in the record matches uplod")
  })
}

test "a list for one file is no slower than its saved steps" with scenarios {
  with_files(stereo(), [("up.wav", "take one"), ("left.flac", "lf")], () => {
    source = Fingerprint { path: "up.wav", bytes: 8, sha256: none }
    write_instructions("mix.wav", source, stereo().recipes[..4])
    expect run_remake("mix.wav") == CommandResult {
      stdout: """
        To remake 1 file (9 B) in 5m15s, with 17 B free:
          1. denoise: up.wav -> clean.wav (4m)
          2. sox: clean.wav -> left.wav (10s)
          3. sox: clean.wav -> right.wav (20s)
          4. delete clean.wav
          5. sox: left.wav, right.wav -> mix.wav (45s)
          6. delete left.wav
          7. delete right.wav

        """,
    }
  })
}

// An upload is mixed, and encoded twice.
fn two_encodings(prefix: Str = "") -> Record {
  (up, mix) = ("{prefix}up.wav", "{prefix}mix.wav")
  (mp3, opus) = ("{prefix}listen.mp3", "{prefix}listen.opus")
  record = record_of(
    [(up, 8), (mix, 6), (mp3, 3), (opus, 2)],
    [recipe(mix, [up], 45s), recipe(mp3, [mix], 60s, "lame"), recipe(opus, [mix], 30s, "opus")],
  )
  Record { ..record, available_tools: ["lame", "opus", "sox", "tag"] }
}

test "--redo renames a file that was cut short, straight before the step that makes it"
    with scenarios {
  with_files(flac_and_mix(), [("up.flac", "flac"), ("mix.wav", "mix")], () => {
    expect run_remake("--redo mix.wav") == CommandResult {
      stdout: """
        To remake 1 file (6 B) in 55s, with 14 B free:
          1. flac [-d]: up.flac -> up.wav (10s)
          2. rename mix.wav -> mix.wav.old
          3. sox: up.wav -> mix.wav (45s)
          4. delete up.wav

        """,
    }

    list = `{"seconds":55,"peak_bytes":14,"steps":[{"output":"up.wav","tool":"flac",`
      + `"settings":"-d","inputs":["up.flac"],"seconds":10,"delete":[]},{"output":"mix.wav",`
      + `"tool":"sox","inputs":["up.wav"],"seconds":45,"delete":["up.wav"],`
      + `"rename_to":"mix.wav.old"}]}`
    expect run_remake("--redo --json mix.wav") == CommandResult { stdout: json.pretty(list) + "\n" }
    expect run_remake("mix.wav") == cannot_remake("mix.wav", "mix.wav doesn't match the record")
  })
}

test "--redo makes a live file again if only its digest is wrong" with scenarios {
  var record = two_encodings("ep1/")
  record.feeds[0].files = ["ep1/listen.mp3", "ep1/listen.opus"]
  files: List<(Text, Text)> = [
    ("ep1/mix.wav", "mixed!"),
    ("ep1/listen.mp3", "mp3"),
    ("ep1/listen.opus", "op"),
  ]
  for (path, contents) in files { record.files[path] = recorded_as(contents) }
  with_files(record, files, () => {
    expect run_remake("--redo") == CommandResult { stdout: no_steps }

    write_file("audio/ep1/listen.mp3", "mp?")
    expect run_remake("--redo") == CommandResult {
      stdout: """
        To remake 1 file (3 B) in 1m, with 3 B free:
          1. rename ep1/listen.mp3 -> ep1/listen.mp3.old
          2. lame: ep1/mix.wav -> ep1/listen.mp3 (1m)

        """,
    }
  })
}

test "later steps use a file that's been redone" with scenarios {
  files: List<(Text, Text)> = [
    ("up.wav", "take one"),
    ("mix.wav", "mixed, and far too long"),
    ("listen.mp3", ""),
  ]
  with_files(two_encodings(), files, () => {
    expect run_remake("--redo mix.wav listen.opus listen.mp3") == CommandResult {
      stdout: """
        To remake 3 files (11 B) in 2m15s, with 11 B free:
          1. rename mix.wav -> mix.wav.old
          2. sox: up.wav -> mix.wav (45s)
          3. rename listen.mp3 -> listen.mp3.old
          4. lame: mix.wav -> listen.mp3 (1m)
          5. opus: mix.wav -> listen.opus (30s)

        """,
    }
  })
}

test "--redo leaves a changed file that isn't wanted, and what needs it" with scenarios {
  var record = record_of([], []), files = List<(Text, Text)>()
  record.available_tools.push("lame")
  record.feeds = [
    Feed { name: "archive", live: false, files: ["ep1/listen.mp3", "ep2/listen.mp3"] },
  ]
  for name in ["ep1", "ep2"] {
    (up, mix, mp3) = ("{name}/up.wav", "{name}/mix.wav", "{name}/listen.mp3")
    for (path, bytes) in [(up, 8), (mix, 6), (mp3, 3)] { record.files[path] = Recorded { bytes } }
    record.recipes += [recipe(mix, [up], 40s), recipe(mp3, [mix], 50s, "lame")]
    files += [(up, "take one"), (mp3, "m")]
  }

  with_files(record, files + [("ep1/mix.wav", "mix")], () => {
    stdout = """
      To remake 1 file (3 B) in 1m30s, with 9 B free:
        1. sox: ep2/up.wav -> ep2/mix.wav (40s)
        2. rename ep2/listen.mp3 -> ep2/listen.mp3.old
        3. lame: ep2/mix.wav -> ep2/listen.mp3 (50s)
        4. delete ep2/mix.wav

      """
    expect run_remake("--redo --feed archive")
      == cannot_remake("ep1/listen.mp3", "ep1/mix.wav doesn't match the record", stdout)
  })
}

test "--redo renames neither of two wrong files that are made from each other" with scenarios {
  with_files(flac_and_mix(), [("up.flac", "fl"), ("up.wav", "take")], () => {
    reason = "up.flac doesn't match the record, and every way to it ends in a loop"
    expect run_remake("--redo up.flac up.wav") == CommandResult {
      exit_code: 1,
      stdout: no_steps,
      stderr: "can't remake up.flac: {reason}\ncan't remake up.wav: {reason}\n",
    }
  })
}

test "a file that can't be redone gets no rename, and the others get theirs" with scenarios {
  var record = two_encodings()
  files: List<(Text, Text)> = [("mix.wav", "mixed!"), ("listen.mp3", "m"), ("listen.opus", "o")]
  with_files(copy record, files, () => {
    reason: Text = match each("edited", "stranded", "name taken", "name listed") {
      "edited" => {
        record.recipes.push(recipe("listen.mp3", ["listen.mp3"], 1s, "tag"))
        "was edited in place, and steps would leave out the edit"
      }
      "stranded" => {
        source = Fingerprint { path: "mix.wav", bytes: 7, sha256: none }
        write_instructions("listen.mp3", source, record.recipes[1..2])
        "was made from mix.wav, which has changed"
      }
      "name taken" => {
        write_file("audio/listen.mp3.old", "the first try")
        "can't be renamed, since listen.mp3.old is already there"
      }
      else => {
        record.files["listen.mp3.old"] = Recorded { bytes: 1 }
        "can't be renamed, since the record or the instructions use the name listen.mp3.old"
      }
    }

    write_record(record)
    stdout = """
      To remake 1 file (2 B) in 30s, with 2 B free:
        1. rename listen.opus -> listen.opus.old
        2. opus: mix.wav -> listen.opus (30s)

      """
    expect run_remake("--redo listen.mp3 listen.opus")
      == cannot_remake("listen.mp3", "listen.mp3 {reason}", stdout)
  })
}

test "--redo doesn't take away the old take that a stranded or held file's steps need"
    with scenarios {
  var record = first_take()
  record.files["mix.wav"] = recorded_as("mixed!")
  record.files["clean.wav"] = Recorded { ..recorded_as("new"), bytes: each(8, 9) }
  with_files(record, [("up.wav", "take two")], () => {
    source = fingerprint_for("clean.wav", "take one")

    // The mix that went was the recorded one, or another, or the instructions don't say.
    went_as: Text? = each("mixed!", "the first mix", none)
    original = went_as.map(contents => fingerprint_for("mix.wav", contents))
    write_instructions("mix.wav", source, record.recipes[1..], original)
    clean = each("take one", "take on?", "take")
    write_file("audio/clean.wav", clean)
    mix = each("gone", "mixed?", "mixed!")
    if mix != "gone" { write_file("audio/mix.wav", mix) }

    outcome = run_remake("--redo clean.wav")
    if clean == "take one" and (mix != "mixed!" or went_as != "the first mix") {
      reason = "clean.wav can't be renamed, since the steps for mix.wav need it as it is"
      expect outcome == cannot_remake("clean.wav", reason)
    } else {
      expect outcome.exit_code == 0 and outcome.stdout.contains("1. rename clean.wav ->")
    }
  })
}

fn matches(path: Str, bytes: Int, digest: Text?) -> Bool {
  contents = read_file("audio/{path}") else return false
  contents.size == bytes and (digest is none or digest == recorded_as(contents).sha256)
}

fn matching_files(record: Record) -> List<Text> {
  record.files.filter((path, file) => matches(path, file.bytes, file.sha256)).keys()
}

fn has_other_source(record: Record, path: Str) -> Bool {
  (saved_fingerprints(path) else []).any(saved => {
    now = record.files.get(saved.path) else panic("it's recorded")
    if now.bytes != saved.bytes { return true }
    if saved.sha256 is none { return false }
    if now.sha256 is not none { return now.sha256 != saved.sha256 }
    io.exists("audio/{saved.path}") and not matches(saved.path, saved.bytes, saved.sha256)
  })
}

fn allowed_recipes(record: Record) -> List<Recipe> {
  record.recipes.filter(
    way => way.tool == "sox"
      and not io.exists("audio/{way.output}")
      and not has_edit(record, way.output)
      and not has_other_source(record, way.output)
  )
}

fn obtainable_files(record: Record) -> List<Text> {
  var files = matching_files(record)
  allowed = allowed_recipes(record)
  for _ in 0..record.files.size {
    for way in allowed {
      if way.inputs.all(input => files.has(input)) { files.push_unique(way.output) }
    }
  }

  files
}

fn add_in_order(edit order: List<Text>, list: Listed, path: Text) {
  step = list.steps.first_where(step => step.output == path) else return
  if order.has(path) { return }
  for input in step.inputs { add_in_order(edit order, list, input) }
  order.push(path)
}

// Does the work as the host would, and judges each line as it comes.
fn follow(record: Record, list: Listed, wanted: [Text]) {
  allowed = allowed_recipes(record)
  var made = List<Text>(), peak = 0
  for at, step in list.steps {
    expect allowed.has(recipe(step.output, step.inputs, step.seconds, step.tool))
    expect step.inputs.all(input => matching_files(record).has(input))
    expect not io.exists("audio/{step.output}")
    write_file("audio/{step.output}", filler(record, step.output))
    made.push(step.output)
    peak = max(peak, made.sum(path => record.size_of(path)))

    expect step.delete == made.sorted().filter(
      path => not wanted.has(path)
        and not record.feeds[0].files.has(path)
        and record.files.get(path)?.keep == false
        and not list.steps[at + 1..].any(later => later.inputs.has(path))
    )
    for path in step.delete { remove_file("audio/{path}") }
    made.retain(path => not step.delete.has(path))
  }

  expect list.peak_bytes == peak and list.seconds == list.steps.sum(step => step.seconds)
}

fn is_true_reason(record: Record, reason: Str) -> Bool {
  obtainable = obtainable_files(record)
  record.files.any((path, _) => {
    is_there = io.exists("audio/{path}")
    ways = record.recipes.filter(way => way.output == path)
    not obtainable.has(path)
      and ((reason == "{path} doesn't match the record" and is_there)
        or (reason.starts_with("{path} was edited") and has_edit(record, path))
        or (reason.starts_with("{path} was made from") and has_other_source(record, path))
        or (reason.starts_with("a recipe for {path} needs retired")
          and ways.any(way => way.tool == "retired"))
        or (reason.starts_with("{path} is missing, and no recipe")
          and not is_there
          and ways.is_empty())
        or (reason.starts_with("{path} is missing, and every way")
          and not is_there
          and ways.size > 0
          and ways.all(way => allowed_recipes(record).has(way))))
  })
}

// Half of the files have digests, and some of those are dropped or belied after the pruning.
fn age_library(edit record: Record, edit rng: random.Rng) {
  record = with_some_digests(record, edit rng)
  write_record(record)
  prune("{rng.below(9)}s")
  actions = HostAction.all.filter(action => action != :link_from_feed)
  for _ in 0..rng.below(5) {
    path = record.files.keys()[rng.below(record.files.size)]
    bytes = record.size_of(path)
    match rng.below(6) {
      0 => replace_file(edit record, path, "x".repeat(bytes + 1))
      1 => write_file("audio/{path}", "y".repeat(bytes))
      2 => {
        record.files[path] = Recorded { bytes }
        write_file("audio/{path}", ["x", "y"][rng.below(2)].repeat(bytes))
      }
      3 => remove_file("audio/{path}")
      else => host_does(edit record, actions[rng.below(actions.size)], path)
    }
  }

  write_record(record)
}

test "whatever has happened to a library, its list is the model's, and brings back all that it can" (
  seed: Int,
) with scenarios {
  var record = tangle(seed, max_recipes_each: 3, max_inputs: 2), rng = random.new(seed +% 1)
  with_library(copy record, () => {
    age_library(edit record, edit rng)
    paths = record.files.keys()
    wanted = Set.of(List.filled_by(1 + rng.below(6), _ => paths[rng.below(paths.size)])).keys()
    outcome = run_remake("--json {wanted.join(" ")}")
    list = json.decode<Listed>(outcome.stdout)

    lost = wanted.sorted().filter(path => not obtainable_files(record).has(path))
    lines = outcome.stderr.lines()
    expect outcome.exit_code == if lost.is_empty() { 0 } else { 1 }
    expect lines.size == lost.size
    for at, path in lost {
      expect lines[at].strip_prefix("can't remake {path}: ") is some(reason)
        and is_true_reason(record, reason)
    }

    var order = List<Text>()
    for path in wanted.sorted() { add_in_order(edit order, list, path) }
    expect list.steps.map(step => step.output) == order

    if wanted is [only]
        and working_steps(record, only) is some(saved)
        and saved.all(step => allowed_recipes(record).has(step))
        and saved.all(
          step => step.inputs.all(
            input => matching_files(record).has(input) or not io.exists("audio/{input}")
          )
        ) {
      expect list.seconds <= saved.sum(step => step.seconds)
    }

    expect list.steps.all(step => step.rename_to is none)
    follow(record, list, wanted)
    expect wanted.all(path => lost.has(path) != matching_files(record).has(path))
    again = run_remake(wanted.join(" "))
    expect again.stdout == no_steps and again.exit_code == outcome.exit_code
  })
}

fn has_other_take(record: Record, saved: Fingerprint) -> Bool {
  now = record.files.get(saved.path) else panic("it's recorded")
  now.bytes != saved.bytes
    or (saved.sha256 is not none and now.sha256 is not none and saved.sha256 != now.sha256)
}

// A file that hasn't been made anew came from just what's at this path, and the record has another
// take.
fn is_old_take(record: Record, source: Str) -> Bool {
  saved_instructions().files.any((path, rebuild) => {
    saved = rebuild.fingerprints.first_where(print => print.path == source) else return false
    is_new = rebuild.original is some(own) and has_other_take(record, own)
    not (is_new and matching_files(record).has(path))
      and matches(source, saved.bytes, saved.sha256)
      and has_other_take(record, saved)
  })
}

// Does what the host did before there was --redo, but puts back each file that can't be made again.
fn move_away_by_hand(record: Record, wanted: [Text]) -> List<Text> {
  var moved = wanted.filter(
    path => io.exists("audio/{path}")
      and not matching_files(record).has(path)
      and not io.exists("audio/{path}.old")
      and not is_old_take(record, path)
  )
  for path in moved { io.rename_new("audio/{path}", "audio/{path}.old") }
  while moved.find_where(path => not obtainable_files(record).has(path)) is some(at) {
    path = moved.remove(at)
    io.rename_new("audio/{path}.old", "audio/{path}")
  }

  moved
}

fn is_true_redo_reason(record: Record, reason: Str) -> Bool {
  record.files.any((path, _) => {
    has_recipe = record.recipes.any(way => way.output == path)
    why = reason.strip_prefix("{path} ") else return false
    io.exists("audio/{path}")
      and not matching_files(record).has(path)
      and ((why.starts_with("doesn't match the record, and no recipe") and not has_recipe)
        or (why.starts_with("doesn't match the record, and every way") and has_recipe)
        or (why.ends_with("{path}.old is already there") and io.exists("audio/{path}.old"))
        or (why.ends_with("need it as it is") and is_old_take(record, path)))
  })
}

test "--redo gives the list that moving files away by hand would, and renames just those" (
  seed: Int,
) with scenarios {
  var record = tangle(seed, max_recipes_each: 3, max_inputs: 2), rng = random.new(seed +% 1)
  with_library(copy record, () => {
    age_library(edit record, edit rng)
    paths = record.files.keys()
    for path in paths {
      bytes = record.size_of(path)
      match rng.below(12) {
        0 | 1 => write_file("audio/{path}", "x".repeat(bytes - 1))
        2 => write_file("audio/{path}", "z".repeat(bytes))
        3 => record.files[path] = Recorded { bytes: bytes + 1 }
        else => {}
      }

      if rng.below(8) == 0 { write_file("audio/{path}.old", "an earlier try") }
    }

    write_record(record)
    wanted = Set.of(List.filled_by(1 + rng.below(9), _ => paths[rng.below(paths.size)])).keys()
    outcome = run_remake("--redo --json {wanted.join(" ")}")
    list = json.decode<Listed>(outcome.stdout)

    moved = move_away_by_hand(record, wanted)
    var expected = json.decode<Listed>(run_remake("--json {wanted.join(" ")}").stdout)
    for edit step in expected.steps {
      if moved.has(step.output) { step.rename_to = "{step.output}.old" }
    }

    expect list == expected

    lost = wanted.sorted().filter(path => not obtainable_files(record).has(path))
    lines = outcome.stderr.lines()
    expect outcome.exit_code == if lost.is_empty() { 0 } else { 1 }
    expect lines.size == lost.size
    for at, path in lost {
      expect lines[at].strip_prefix("can't remake {path}: ") is some(reason)
        and (is_true_reason(record, reason) or is_true_redo_reason(record, reason))
    }

    follow(record, list, wanted)
    expect wanted.all(path => lost.has(path) != matching_files(record).has(path))
    again = run_remake("--redo {wanted.join(" ")}")
    expect again.stdout == no_steps and again.exit_code == outcome.exit_code
  })
}
