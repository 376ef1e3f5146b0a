// A file that has gone is stranded once something that it was made from is replaced.
import io
import json
import server/scenarios { CommandResult, read_file, remove_file, run_command, write_file }
import ../main {
  apply_command, cannot_remake, changed_warning, denoise, mix_down, older_instructions, planned,
  prune, refused, remaining, run_plan, run_remake, saved_fingerprints, saved_instructions,
  saved_steps, unsafe_plan, with_files, with_library, write_instructions, write_plan, write_record,
}
import ../plan { Fingerprint }
import ../record { Record, Recorded }
import ../samples {
  episode, episode_with_digest, episode_with_stems, fingerprint_for, first_take, flac_and_mix,
  recipe, record_with, recorded_as,
}
import ./host { replace_file }

test "a replaced source is reported, and the last copy of the first take stays" with scenarios {
  with_library(first_take(), () => {
    write_plan(240, "clean.wav", denoise)
    expect run_command(apply_command) == CommandResult {
      stdout: "Removed 1 file (8 B). The library's rebuild-instructions.json has the way back.\n",
    }

    var record = first_take()
    replace_file(edit record, "up.wav", "take three")
    stderr = changed_warning("clean.wav", "up.wav")
    expect run_command("steps audio clean.wav") == CommandResult {
      stdout: "To remake clean.wav (4m):\n  1. denoise: up.wav -> clean.wav (4m)\n",
      stderr,
    }

    expect run_plan("10m")
      == CommandResult { stdout: "Nothing can be removed within a limit of 10m.\n", stderr }

    write_plan(600, "mix.wav", "{denoise}, {mix_down}")
    expect run_command(apply_command)
      == unsafe_plan("mix.wav: its steps make clean.wav, whose source has changed since it went")
    expect remaining(record) == ["up.wav", "mix.wav"]
  })
}

test "a stranded file gets no new steps, and keeps its source until it's made anew" with scenarios {
  with_library(episode(), () => {
    prune("1m")
    before = saved_instructions()
    _ = run_plan("2m")

    // There's now a way to the mix that doesn't need the cleaned track, which could go too.
    var record = episode_with_stems()
    write_file("audio/stems", "x".repeat(60))
    replace_file(edit record, "clean", "another take")
    expect run_command(apply_command)
      == unsafe_plan("mix: its steps make mix, whose source has changed since it went")
    if each(false, true) { write_file("audio/mix", "made from the other take") }
    expect run_plan("1h").stderr.ends_with(changed_warning("mix", "clean"))
    expect run_command(apply_command).exit_code == 0
    expect saved_instructions() == before and remaining(record).has("clean")

    (path, bytes) = each(("clean", 30), ("mix", 40))
    replace_file(edit record, path, "x".repeat(bytes))
    expect not run_plan("1h").stderr.contains("has changed")
    expect path == "clean" or planned().is_empty()

    // Once the mix is made from the new take, it holds on to nothing.
    replace_file(edit record, "mix", "made from the other take")
    expect run_plan("1h").exit_code == 0 and (path == "clean" or planned().has("clean"))
  })
}

test "new steps are saved with their files as recorded, whatever the plan says" with scenarios {
  with_library(episode_with_digest(), () => {
    prune("1m")
    expect saved_fingerprints("mix") == [Fingerprint { path: "clean", bytes: 30, sha256: none }]

    _ = run_plan("2m")
    forged = `"fingerprints": [{"path": "upload", "bytes": 1}], "sources"`
    write_file("plan.json", io.read_text("plan.json").replace(`"sources"`, forged))
    expect run_command(apply_command).exit_code == 0
    sha256 = episode_with_digest().files.get("upload")?.sha256
    upload = Fingerprint { path: "upload", bytes: 50, sha256 }
    expect saved_fingerprints("clean") == [upload]
    expect saved_fingerprints("mix")
      == [upload, Fingerprint { path: "clean", bytes: 30, sha256: none }]
  })
}

test "older instructions stay as they are, and their sources never count as changed"
    with scenarios {
  with_library(first_take(), () => {
    write_file("audio/rebuild-instructions.json", older_instructions())
    remove_file("audio/clean.wav")
    var record = first_take()
    replace_file(edit record, "up.wav", "take three")
    expect run_command("steps audio clean.wav").stderr == ""
    expect run_plan("4m")
      == CommandResult { stdout: "Nothing can be removed within a limit of 4m.\n" }
    expect run_command(apply_command).exit_code == 0
    expect read_file("audio/rebuild-instructions.json") == json.pretty(older_instructions()) + "\n"
  })
}

// Both WAVs go, with the steps up.flac -> up.wav -> mix.wav.
fn with_pruned_flac(scene: fn(Record)) {
  files: List<(Text, Text)> = [("up.flac", "fl"), ("up.wav", "take 1"), ("mix.wav", "mix of 1")]
  recipes = [recipe("up.wav", ["up.flac"], 10s, "flac"), recipe("mix.wav", ["up.wav"], 45s)]
  record = record_with(files, recipes)
  with_files(record, files, () => {
    prune("1h")
    scene(record)
  })
}

fn stranded_mix() -> CommandResult {
  cannot_remake("mix.wav", "mix.wav was made from up.wav, which has changed")
}

test "a file that comes out differently on the way strands the next, and README.md's ways out work"
    with scenarios {
  with_pruned_flac(first => {
    var record = copy first
    replace_file(edit record, "up.wav", "take I")
    expect run_remake("mix.wav") == stranded_mix()

    if each(false, true) {
      expect run_command("steps audio mix.wav").stdout.contains("2. sox: up.wav -> mix.wav")
      replace_file(edit record, "mix.wav", "mix of I")
      expect run_plan("1h").stderr == "" and planned() == ["mix.wav", "up.wav"]
    } else {
      remove_file("audio/up.wav")
      write_record(first)
    }

    expect run_remake("mix.wav").exit_code == 0
  })
}

test "remake compares a dropped digest of a file on the way, even once it's a source"
    with scenarios {
  with_pruned_flac(first => {
    var record = copy first
    record.files["up.wav"] = Recorded { bytes: 6, keep: true }
    replace_file(edit record, "up.wav", "take 1")
    if each(false, true) { prune("1h") }
    expect run_remake("mix.wav").exit_code == 0

    write_file("audio/up.wav", "take 2")
    expect run_remake("mix.wav") == stranded_mix()
  })
}

test "steps doesn't compare a file on the way, but says that it would be overwritten"
    with scenarios {
  with_pruned_flac(first => {
    var record = copy first
    record.files["up.wav"] = Recorded { bytes: 6 }
    replace_file(edit record, "up.wav", "take 2")
    expect run_remake("mix.wav") == stranded_mix()
    expect run_command("steps audio mix.wav") == CommandResult {
      stdout: """
        To remake mix.wav (55s):
          1. flac: up.flac -> up.wav (10s)
          2. sox: up.wav -> mix.wav (45s)

        """,
      stderr: "pruner: warning: the steps for mix.wav would overwrite up.wav\n",
    }

    before = saved_instructions()
    outcome = run_plan("1h", out: "audio/mix.wav")
    refusal = refused("--out names one of the library's own files, so the plan wasn't saved")
    expect outcome.exit_code == 1 and outcome.stdout == ""
    expect outcome.stderr.ends_with(refusal.stderr) and saved_instructions() == before
    expect io.list_names("audio") == ["rebuild-instructions.json", "up.flac", "up.wav"]
  })
}

test "a file on the way doesn't count as changed if older instructions saved nothing of it"
    with scenarios {
  with_pruned_flac(first => {
    write_instructions("mix.wav", fingerprint_for("up.flac", "fl"), first.recipes)
    var record = copy first
    record.recipes.remove(0)
    replace_file(edit record, "up.wav", "second take")
    expect run_remake("mix.wav").exit_code == 0 and run_plan("1h").stderr == ""

    // Nor can new steps say what the mix was when it went.
    expect run_command(apply_command).exit_code == 0 and saved_steps("mix.wav") == ["mix.wav"]
    expect saved_instructions().files.get("mix.wav")?.original is none
  })
}

test "either of README.md's ways to record a new take keeps both takes" with scenarios {
  files: List<(Text, Text)> = [("up.flac", "fl"), ("up.wav", "take 1"), ("mix.wav", "mix of 1")]
  var record = record_with(files, flac_and_mix().recipes)
  with_files(copy record, files, () => {
    prune(each("0s", "1h"))
    path: Text = each("up2.wav", "up.wav")
    record.files[path] = recorded_as("second take")
    record.recipes.retain(way => way.output != path and not way.inputs.has(path))
    replace_file(edit record, path, "second take")
    prune("1h")
    expect read_file("audio/{path}") == "second take" and read_file("audio/up.flac") == "fl"
    expect not saved_instructions().files.any((_, rebuild) => rebuild.sources.has(path))
  })
}
