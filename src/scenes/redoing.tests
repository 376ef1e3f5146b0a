// `remake --redo`: the files that it renames, and those that it spares.
import json
import server/scenarios { CommandResult, write_file }
import ../main { cannot_remake, no_steps, run_remake, with_files, write_instructions, write_record }
import ../plan { Fingerprint }
import ../record { Feed, Record, Recorded }
import ../samples { fingerprint_for, first_take, flac_and_mix, recipe, record_of, recorded_as }

// An upload is mixed, and encoded twice.
fn two_encodings(prefix: Str = "") -> Record {
  (up, mix) = ("{prefix}up.wav", "{prefix}mix.wav")
  (mp3, opus) = ("{prefix}listen.mp3", "{prefix}listen.opus")
  record = record_of(
    [(up, 8), (mix, 6), (mp3, 3), (opus, 2)],
    [recipe(mix, [up], 45s), recipe(mp3, [mix], 60s, "lame"), recipe(opus, [mix], 30s, "opus")],
  )
  Record { ..record, available_tools: ["lame", "opus", "sox", "tag"] }
}

test "--redo renames a file that was cut short, straight before the step that makes it"
    with scenarios {
  with_files(flac_and_mix(), [("up.flac", "flac"), ("mix.wav", "mix")], () => {
    expect run_remake("--redo mix.wav") == CommandResult {
      stdout: """
        To remake 1 file (6 B) in 55s, with 14 B free:
          1. flac [-d]: up.flac -> up.wav (10s)
          2. rename mix.wav -> mix.wav.old
          3. sox: up.wav -> mix.wav (45s)
          4. delete up.wav

        """,
    }

    list = `{"seconds":55,"peak_bytes":14,"steps":[{"output":"up.wav","tool":"flac",`
      + `"settings":"-d","inputs":["up.flac"],"seconds":10,"delete":[]},{"output":"mix.wav",`
      + `"tool":"sox","inputs":["up.wav"],"seconds":45,"delete":["up.wav"],`
      + `"rename_to":"mix.wav.old"}]}`
    expect run_remake("--redo --json mix.wav") == CommandResult { stdout: json.pretty(list) + "\n" }
    expect run_remake("mix.wav") == cannot_remake("mix.wav", "mix.wav doesn't match the record")
  })
}

test "--redo makes a live file again if only its digest is wrong" with scenarios {
  var record = two_encodings("ep1/")
  record.feeds[0].files = ["ep1/listen.mp3", "ep1/listen.opus"]
  files: List<(Text, Text)> = [
    ("ep1/mix.wav", "mixed!"),
    ("ep1/listen.mp3", "mp3"),
    ("ep1/listen.opus", "op"),
  ]
  for (path, contents) in files { record.files[path] = recorded_as(contents) }
  with_files(record, files, () => {
    expect run_remake("--redo") == CommandResult { stdout: no_steps }

    write_file("audio/ep1/listen.mp3", "mp?")
    expect run_remake("--redo") == CommandResult {
      stdout: """
        To remake 1 file (3 B) in 1m, with 3 B free:
          1. rename ep1/listen.mp3 -> ep1/listen.mp3.old
          2. lame: ep1/mix.wav -> ep1/listen.mp3 (1m)

        """,
    }
  })
}

test "later steps use a file that's been redone" with scenarios {
  files: List<(Text, Text)> = [
    ("up.wav", "take one"),
    ("mix.wav", "mixed, and far too long"),
    ("listen.mp3", ""),
  ]
  with_files(two_encodings(), files, () => {
    expect run_remake("--redo mix.wav listen.opus listen.mp3") == CommandResult {
      stdout: """
        To remake 3 files (11 B) in 2m15s, with 11 B free:
          1. rename mix.wav -> mix.wav.old
          2. sox: up.wav -> mix.wav (45s)
          3. rename listen.mp3 -> listen.mp3.old
          4. lame: mix.wav -> listen.mp3 (1m)
          5. opus: mix.wav -> listen.opus (30s)

        """,
    }
  })
}

test "--redo leaves a changed file that isn't wanted, and what needs it" with scenarios {
  var record = record_of([], []), files = List<(Text, Text)>()
  record.available_tools.push("lame")
  record.feeds = [
    Feed { name: "archive", live: false, files: ["ep1/listen.mp3", "ep2/listen.mp3"] },
  ]
  for name in ["ep1", "ep2"] {
    (up, mix, mp3) = ("{name}/up.wav", "{name}/mix.wav", "{name}/listen.mp3")
    for (path, bytes) in [(up, 8), (mix, 6), (mp3, 3)] { record.files[path] = Recorded { bytes } }
    record.recipes += [recipe(mix, [up], 40s), recipe(mp3, [mix], 50s, "lame")]
    files += [(up, "take one"), (mp3, "m")]
  }

  with_files(record, files + [("ep1/mix.wav", "mix")], () => {
    stdout = """
      To remake 1 file (3 B) in 1m30s, with 9 B free:
        1. sox: ep2/up.wav -> ep2/mix.wav (40s)
        2. rename ep2/listen.mp3 -> ep2/listen.mp3.old
        3. lame: ep2/mix.wav -> ep2/listen.mp3 (50s)
        4. delete ep2/mix.wav

      """
    expect run_remake("--redo --feed archive")
      == cannot_remake("ep1/listen.mp3", "ep1/mix.wav doesn't match the record", stdout)
  })
}

test "--redo renames neither of two wrong files that are made from each other" with scenarios {
  with_files(flac_and_mix(), [("up.flac", "fl"), ("up.wav", "take")], () => {
    reason = "up.flac doesn't match the record, and every way to it ends in a loop"
    expect run_remake("--redo up.flac up.wav") == CommandResult {
      exit_code: 1,
      stdout: no_steps,
      stderr: "can't remake up.flac: {reason}\ncan't remake up.wav: {reason}\n",
    }
  })
}

test "a file that can't be redone gets no rename, and the others get theirs" with scenarios {
  var record = two_encodings()
  files: List<(Text, Text)> = [("mix.wav", "mixed!"), ("listen.mp3", "m"), ("listen.opus", "o")]
  with_files(copy record, files, () => {
    reason: Text = match each("edited", "stranded", "name taken", "name listed") {
      "edited" => {
        record.recipes.push(recipe("listen.mp3", ["listen.mp3"], 1s, "tag"))
        "was edited in place, and steps would leave out the edit"
      }
      "stranded" => {
        source = Fingerprint { path: "mix.wav", bytes: 7, sha256: none }
        write_instructions("listen.mp3", source, record.recipes[1..2])
        "was made from mix.wav, which has changed"
      }
      "name taken" => {
        write_file("audio/listen.mp3.old", "the first try")
        "can't be renamed, since listen.mp3.old is already there"
      }
      else => {
        record.files["listen.mp3.old"] = Recorded { bytes: 1 }
        "can't be renamed, since the record or the instructions use the name listen.mp3.old"
      }
    }

    write_record(record)
    stdout = """
      To remake 1 file (2 B) in 30s, with 2 B free:
        1. rename listen.opus -> listen.opus.old
        2. opus: mix.wav -> listen.opus (30s)

      """
    expect run_remake("--redo listen.mp3 listen.opus")
      == cannot_remake("listen.mp3", "listen.mp3 {reason}", stdout)
  })
}

test "--redo doesn't take away the old take that a stranded or held file's steps need"
    with scenarios {
  var record = first_take()
  record.files["mix.wav"] = recorded_as("mixed!")
  record.files["clean.wav"] = Recorded { ..recorded_as("new"), bytes: each(8, 9) }
  with_files(record, [("up.wav", "take two")], () => {
    source = fingerprint_for("clean.wav", "take one")

    // The mix that went was the recorded one, or another, or the instructions don't say.
    went_as: Text? = each("mixed!", "the first mix", none)
    original = went_as.map(contents => fingerprint_for("mix.wav", contents))
    write_instructions("mix.wav", source, record.recipes[1..], original)
    clean = each("take one", "take on?", "take")
    write_file("audio/clean.wav", clean)
    mix = each("gone", "mixed?", "mixed!")
    if mix != "gone" { write_file("audio/mix.wav", mix) }

    outcome = run_remake("--redo clean.wav")
    if clean == "take one" and (mix != "mixed!" or went_as != "the first mix") {
      reason = "clean.wav can't be renamed, since the steps for mix.wav need it as it is"
      expect outcome == cannot_remake("clean.wav", reason)
    } else {
      expect outcome.exit_code == 0 and outcome.stdout.contains("1. rename clean.wav ->")
    }
  })
}
