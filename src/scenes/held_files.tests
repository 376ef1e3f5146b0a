// A stranded file that's restored is held, until it's made from the new take.
import json
import server/scenarios { CommandResult, read_file, run_command, write_file }
import ../main {
  apply_command, cannot_remake, changed_warning, nothing_to_remove, prune, remaining, run_plan,
  run_remake, saved_instructions, unsafe_plan, with_files, with_library, write_instructions,
  write_record,
}
import ../plan { Plan, Rebuild }
import ../record { Recipe, Recorded }
import ../samples { episode, first_take, fingerprint_for, recipe, record_with, recorded_as }
import ./host { replace_file }

test "a file that's restored after its source was replaced stays, until it's made from the new take"
    with scenarios {
  files: List<(Text, Text)> = [("up.wav", "take 1"), ("mix.wav", "mix of 1")]
  var record = record_with(files, [recipe("mix.wav", ["up.wav"], 45s)])
  with_files(copy record, files, () => {
    prune("1h")
    before = saved_instructions()
    replace_file(edit record, "up.wav", each("second take", "take 2"))
    write_file("audio/mix.wav", "mix of 1")
    expect run_command(apply_command)
      == unsafe_plan("mix.wav: it's back, and what it was made from has changed since it went")

    for _ in 0..2 {
      expect run_plan("1h") == CommandResult { stdout: nothing_to_remove }
      expect run_command(apply_command).exit_code == 0
      expect read_file("audio/mix.wav") == "mix of 1" and saved_instructions() == before
    }

    replace_file(edit record, "mix.wav", each("mix of 2", "mix of the second"))
    prune("1h")
    expect remaining(record) == ["up.wav"]
    expect run_plan("1h") == CommandResult { stdout: nothing_to_remove }
    expect run_remake("mix.wav").exit_code == 0
  })
}

test "a restored file stays if older instructions can't tell what it was, and may be a source"
    with scenarios {
  files: List<(Text, Text)> = [
    ("up.wav", "second take"),
    ("mix.wav", each("mix of 1", "mix of 2")),
    ("listen.mp3", "mp3"),
  ]
  record = record_with(files, [
    recipe("mix.wav", ["up.wav"], 45s),
    recipe("listen.mp3", ["mix.wav"], 60s, "lame"),
  ])
  with_files(record, files, () => {
    write_instructions("mix.wav", fingerprint_for("up.wav", "take 1"), record.recipes[..1])
    expect run_plan("1h") == CommandResult {
      stdout: """
        REMOVE      SIZE  REBUILD  FROM
        listen.mp3   3 B       1m  mix.wav

        1 file (3 B) can go, each remakeable within 1h.

        """,
    }
  })
}

test "a plan can't take a held file's source" with scenarios {
  with_library(episode(), () => {
    prune("1m")
    var record = episode()
    replace_file(edit record, "clean", "another take")
    write_file("audio/mix", "x".repeat(40))
    rebuild = Rebuild { sources: ["upload"], steps: [record.recipes[0]] }
    plan = Plan { limit: 1h, remove: Map.of_pairs([("clean", rebuild)]) }
    write_file("plan.json", json.encode(plan))
    expect run_command(apply_command)
      == unsafe_plan("clean: the instructions for mix, which was removed earlier, need it")
  })
}

test "--redo only renames a held file's source once that file is made anew" with scenarios {
  var record = record_with(
    [("up.wav", "take 2"), ("clean.wav", "clean two"), ("mix.wav", "mix of 1")],
    first_take().recipes,
  )
  files: List<(Text, Text)> = [
    ("up.wav", "take 2"),
    ("clean.wav", "clean 1"),
    ("mix.wav", "mix of 1"),
  ]
  with_files(copy record, files, () => {
    source = fingerprint_for("clean.wav", "clean 1")
    original = fingerprint_for("mix.wav", "mix of 1")
    write_instructions("mix.wav", source, record.recipes[1..], original)
    reason = "clean.wav can't be renamed, since the steps for mix.wav need it as it is"
    expect run_remake("--redo clean.wav") == cannot_remake("clean.wav", reason)

    replace_file(edit record, "mix.wav", "mix of 2")
    expect run_remake("--redo clean.wav") == CommandResult {
      stdout: """
        To remake 1 file (9 B) in 4m, with 9 B free:
          1. rename clean.wav -> clean.wav.old
          2. denoise: up.wav -> clean.wav (4m)

        """,
    }
  })
}

test "a digest that's added or dropped doesn't show that a restored file is new" with scenarios {
  (with_digest, without) = (recorded_as("x".repeat(40)), Recorded { bytes: 40 })
  (before, after) = each((with_digest, without), (without, with_digest))
  var record = episode()
  record.files["mix"] = before
  with_library(copy record, () => {
    prune("1m")
    record.files["mix"] = after
    write_file("audio/mix", "x".repeat(40))
    replace_file(edit record, "clean", "another take")
    expect run_plan("1h") == CommandResult { stdout: nothing_to_remove }
  })
}

test "of three removed mixes, one is held, one is stranded on its way, and one is made anew"
    with scenarios {
  var files: List<(Text, Text)> = [("b/up.flac", "fl")]
  var recipes: List<Recipe> = [recipe("b/up.wav", ["b/up.flac"], 10s, "flac")]
  for name in ["a", "b", "c"] {
    files += [("{name}/up.wav", "take 1"), ("{name}/mix.wav", "mix of 1")]
    recipes.push(recipe("{name}/mix.wav", ["{name}/up.wav"], 45s))
  }

  var record = record_with(files, recipes)
  with_files(copy record, files, () => {
    expect run_plan("1h") == CommandResult {
      stdout: """
        REMOVE     SIZE  REBUILD  FROM
        a/mix.wav   8 B      45s  a/up.wav
        b/mix.wav   8 B      55s  b/up.flac
        b/up.wav    6 B      10s  b/up.flac
        c/mix.wav   8 B      45s  c/up.wav

        4 files (30 B) can go, each remakeable within 1h.

        """,
    }

    expect run_command(apply_command).stdout.starts_with("Removed 4 files (30 B).")
    before = saved_instructions()

    record.recipes.remove(0)
    for name in ["a", "b", "c"] { replace_file(edit record, "{name}/up.wav", "second take") }
    write_file("audio/a/mix.wav", "mix of 1")
    replace_file(edit record, "c/mix.wav", "mix of 2")
    stderr = changed_warning("b/mix.wav", "b/up.wav")
      + "pruner: warning: \"b/mix.wav\" was removed earlier, and now the record "
      + "has no available recipe like its flac step for b/up.wav\n"
    stdout = """
      REMOVE     SIZE  REBUILD  FROM
      c/mix.wav   8 B      45s  c/up.wav

      1 file (8 B) can go, each remakeable within 1h.

      """
    expect run_plan("1h") == CommandResult { stdout, stderr }
    expect run_command(apply_command).stdout.starts_with("Removed 1 file (8 B).")
    expect run_plan("1h") == CommandResult { stdout: nothing_to_remove, stderr }
    for path in ["a/mix.wav", "b/mix.wav"] {
      expect saved_instructions().files.get(path) == before.files.get(path)
    }

    record.files["a/listen.mp3"] = recorded_as("mp3")
    record.recipes.push(recipe("a/listen.mp3", ["a/mix.wav"], 60s, "lame"))
    write_record(record)
    expect run_remake("a/mix.wav a/listen.mp3 b/mix.wav c/mix.wav") == cannot_remake(
      "b/mix.wav",
      "b/mix.wav was made from b/up.wav, which has changed",
      """
        To remake 2 files (11 B) in 1m45s, with 11 B free:
          1. lame: a/mix.wav -> a/listen.mp3 (1m)
          2. sox: c/up.wav -> c/mix.wav (45s)

        """,
    )
  })
}
