// A file stands where a step needs a folder.
import io
import json
import random
import server/scenarios { CommandResult, run_command, write_file }
import ../main {
  apply_command, cannot_remake, denoise, nothing_to_remove, planned, prune, remaining, run_plan,
  run_remake, saved_instructions, saved_steps, unsafe_plan, with_files, with_library,
}
import ../plan { Plan, Rebuild }
import ../record { Recipe, Record }
import ../samples { recipe, record_of, record_with, tangle }

fn inside(other: Str) -> Text {
  "ep1/raw/mix would be inside {other}, which is a file and not a folder"
}

test "no step needs a folder where there's a file, or where the list makes one" with scenarios {
  record = record_of(
    [("upload", 1), ("ep1", 1), ("ep1/raw/mix", 1), ("listen", 1)],
    [
      recipe("ep1", ["upload"], 1s),
      recipe("ep1/raw/mix", ["upload"], 1s),
      recipe("listen", ["ep1/raw/mix"], 1s),
    ],
  )
  with_files(record, [("upload", "x")], () => {
    // A folder that isn't there yet is no obstacle.
    expect run_remake("listen").exit_code == 0

    stdout = "To remake 1 file (1 B) in 1s, with 1 B free:\n  1. sox: upload -> ep1 (1s)\n"
    expect run_remake("listen ep1") == cannot_remake("listen", inside("ep1"), stdout)

    other: Text = each("ep1", "ep1/raw")
    write_file("audio/{other}", "notes")
    expect run_remake("listen") == cannot_remake("listen", inside(other))
  })
}

test "a file doesn't go by steps that need a folder where there's a file" with scenarios {
  files: List<(Text, Text)> = [("up.wav", "take 1"), ("mix.wav", "mix of 1"), ("clip.wav", "clip")]
  record = record_with(files + [("work/clean.wav", "clean")], [
    recipe("work/clean.wav", ["up.wav"], 1s, "denoise"),
    recipe("mix.wav", ["work/clean.wav"], 1s),
    recipe("clip.wav", ["work/clean.wav"], 1s),
    recipe("clip.wav", ["up.wav"], 30s, "ffmpeg"),
  ])
  with_files(record, files, () => {
    // A folder that isn't there yet is no obstacle.
    expect run_plan("1h").exit_code == 0 and planned() == ["clip.wav", "mix.wav"]

    write_file("audio/work", "not a folder")
    expect run_command(apply_command) == unsafe_plan(
      "clip.wav: its steps make work/clean.wav, but the folder work would be blocked by a file"
    )
    expect remaining(record).size == 3 and saved_instructions().files.is_empty()

    expect run_plan("1h").stdout == """
      REMOVE    SIZE  REBUILD  FROM
      clip.wav   4 B      30s  up.wav

      1 file (4 B) can go, each remakeable within 1h.

      """
    expect run_command(apply_command).exit_code == 0
    expect run_remake("clip.wav mix.wav").exit_code == 0
  })
}

test "a missing file with a folder's name blocks every plan, but not a list that leaves it missing"
    with scenarios {
  files: List<(Text, Text)> = [("up.wav", "take 1"), ("mix.wav", "mix of 1")]
  record = record_with(files + [("work", "w"), ("work/clean.wav", "clean")], [
    recipe("work", ["up.wav"], 2s),
    recipe("work/clean.wav", ["up.wav"], 240s, "denoise"),
    recipe("mix.wav", ["work/clean.wav"], 45s),
  ])
  with_files(record, files, () => {
    stderr = """
      pruner: warning: "work" is missing
      pruner: warning: "work/clean.wav" is missing

      """
    expect run_plan("1h") == CommandResult { stdout: nothing_to_remove, stderr }

    stdout = """
      To remake 1 file (5 B) in 4m, with 5 B free:
        1. denoise: up.wav -> work/clean.wav (4m)

      """
    expect run_remake("work/clean.wav") == CommandResult { stdout }

    rebuild = Rebuild { sources: ["up.wav"], steps: copy record.recipes[1..] }
    plan = Plan { limit: 1h, remove: Map.of_pairs([("mix.wav", rebuild)]) }
    write_file("plan.json", json.encode(plan))
    expect run_command(apply_command) == unsafe_plan(
      "mix.wav: its steps make work/clean.wav, but the folder work would be blocked by a file"
    )
    expect io.list_names("audio") == ["mix.wav", "up.wav"]
  })
}

test "saved steps whose folder is blocked get another way, or else a warning" with scenarios {
  record = record_of(
    [("upload", 5), ("work/clean", 4), ("mix", 3)],
    [
      recipe("work/clean", ["upload"], 1s),
      recipe("mix", ["work/clean"], 1s),
      recipe("mix", ["upload"], 30s),
    ],
  )
  with_library(record, () => {
    prune("1m")
    io.remove_tree("audio/work")
    write_file("audio/work", "not a folder")
    flaw = "its steps make work/clean, but the folder work would be blocked by a file"
    expect run_plan("1m").stderr
      == "pruner: warning: \"work/clean\" was removed earlier, and now {flaw}\n"
    expect run_command(apply_command).exit_code == 0
    expect saved_steps("mix") == ["mix"] and saved_steps("work/clean") == ["work/clean"]
  })
}

// A tangle in which some files need folders where others are, or where the instructions will be.
fn nested_tangle(seed: Int) -> Record {
  names = Map.of_pairs<Text, Text>([
    ("c", "b/c"),
    ("d", "b/sub/d"),
    ("e", "work/sub/e"),
    ("f", "rebuild-instructions.json/f"),
  ])
  flat = tangle(seed, max_recipes_each: 3, max_inputs: 2)
  record_of(
    flat.files.map((path, file) => (names.get(path) else path, Int(file.bytes))),
    flat.recipes.map(way => Recipe {
      ..way,
      output: names.get(way.output) else way.output,
      inputs: way.inputs.map(input => names.get(input) else input),
    }),
  )
}

// Returns false if a file or a folder is in the way.
fn try_to_write(path: Str, contents: Str) -> Bool {
  library = io.Folder.open_or_create("audio")
  {
    if path.cut_last('/') is (folder, some(_)) { library.make_folders(folder) }
    library.save_new(path, contents)
  } catch io.Error { reason: :exists | :not_folder | :is_folder, .. } {
    return false
  }

  true
}

test "wherever files stand in the way of folders, what goes can be remade" (seed: Int)
    with scenarios {
  record = nested_tangle(seed)
  with_files(record, [("notes", "")], () => {
    var rng = random.new(seed +% 1)
    for path, file in record.files {
      if path.ends_with("/f") or rng.below(3) == 0 { continue }
      _ = try_to_write(path, "x".repeat(file.bytes))
    }

    blocker = ["b", "b/sub", "work", "work/sub"][rng.below(4)]
    is_stale = rng.below(2) == 0
    if not is_stale { _ = try_to_write(blocker, "not a folder") }
    expect run_plan("1h").exit_code == 0
    if is_stale { _ = try_to_write(blocker, "not a folder") }

    present = remaining(record)
    if run_command(apply_command).exit_code != 0 {
      expect is_stale and remaining(record) == present
      return
    }

    if planned().is_empty() { return }
    expect run_remake(planned().join(" ")).exit_code == 0

    path = planned()[rng.below(planned().size)]
    for step in saved_instructions().files.get(path)?.steps else panic("{path} has no steps") {
      expect try_to_write(step.output, "x")
    }
  })
}
