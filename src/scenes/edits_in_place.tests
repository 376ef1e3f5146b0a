// Files that were edited in place, which no step may make.
import server/scenarios { CommandResult, remove_file, run_command }
import ../main {
  apply_command, digest_warning, prune, remaining, run_plan, saved_instructions, saved_steps,
  unsafe_plan, with_library, write_record,
}
import ../record { Recorded }
import ../samples { episode, first_take, recipe }

test "a file that was edited in place stays, and may be a source" with scenarios {
  var record = first_take()
  record.files["listen.mp3"] = Recorded { bytes: 4 }
  record.recipes += [
    recipe("clean.wav", ["clean.wav"], 5s, "normalize"),
    recipe("listen.mp3", ["mix.wav"], 60s, "lame"),
    recipe("listen.mp3", ["listen.mp3"], 1s, "tag"),
  ]
  record.available_tools += ["lame", "normalize", "tag"]
  with_library(record, () => {
    stdout = """
      REMOVE   SIZE  REBUILD  FROM
      mix.wav   6 B      45s  clean.wav

      1 file (6 B) can go, each remakeable within 10m.

      """
    expect run_plan("10m") == CommandResult { stdout, stderr: digest_warning(1) }
  })
}

test "a missing file that was edited in place is no step, even if the tool has gone"
    with scenarios {
  var record = first_take()
  record.recipes.push(recipe("clean.wav", ["clean.wav"], 5s, "normalize"))
  with_library(record, () => {
    remove_file("audio/clean.wav")
    expect run_plan("10m") == CommandResult {
      stdout: "Nothing can be removed within a limit of 10m.\n",
      stderr: "pruner: warning: \"clean.wav\" is missing\n",
    }
  })
}

test "an edit that's recorded later stops the plan, or is reported if the file has gone"
    with scenarios {
  with_library(episode(), () => {
    var tagged = episode()
    tagged.recipes.push(recipe("mix", ["mix"], 1s))
    flaw = "its steps would leave out the edit that was made to mix in place"
    _ = run_plan("2m")
    write_record(tagged)
    expect run_command(apply_command) == unsafe_plan("mix: {flaw}")
    expect remaining(episode()).size == 4 and saved_instructions().files.is_empty()

    write_record(episode())
    prune("1m")
    write_record(tagged)
    expect run_plan("1h").stderr == "pruner: warning: \"mix\" was removed earlier, and now {flaw}\n"
    prune("1h")
    expect remaining(episode()).has("clean") and saved_steps("mix") == ["mix"]
  })
}
