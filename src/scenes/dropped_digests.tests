// The record drops a digest that the instructions have saved.
import file_details { make_pipe, make_symlink }
import json
import server/scenarios { CommandResult, write_file }
import ../instructions { Instructions }
import ../main {
  cannot_remake, denoise, no_steps, prune, run_plan, run_remake, saved_fingerprints,
  saved_instructions, with_files, with_library, write_instructions, write_record,
}
import ../plan { Fingerprint, Rebuild }
import ../record { Recorded }
import ../samples { episode, episode_with_digest, fingerprint_for, first_take, recipe, record_of }
import ./host { replace_file }

test "a digest that's added or dropped is no change, and a dropped file gets no warning"
    with scenarios {
  (before, after) = each((episode(), episode_with_digest()), (episode_with_digest(), episode()))
  with_library(before, () => {
    prune("2m")
    write_record(after)
    expect run_plan("2m")
      == CommandResult { stdout: "Nothing can be removed within a limit of 2m.\n" }

    var record = record_of([("upload", 50)], [])
    replace_file(edit record, "upload", "another take")
    expect run_plan("2m").stderr == ""
  })
}

test "a digest that the record drops stays saved until the file is back" with scenarios {
  with_library(episode_with_digest(), () => {
    prune("2m")
    before = saved_fingerprints("mix")
    var record = episode()
    record.recipes[1].seconds = 20s
    write_record(record)
    write_file("audio/clean", "x".repeat(30))
    prune("2m")
    expect saved_instructions().files.get("mix")?.steps == record.recipes[..2]
    expect saved_fingerprints("mix") == before
    expect saved_fingerprints("clean") == [Fingerprint { path: "upload", bytes: 50, sha256: none }]
  })
}

// The cleaned track was removed when its upload, "take one", still had a digest in the record.
fn write_instructions_with_digest() {
  source = fingerprint_for("up.wav", "take one")
  write_instructions("clean.wav", source, first_take().recipes[..1])
}

test "remake compares a digest that the record has dropped" with scenarios {
  with_files(first_take(), [("up.wav", "take two")], () => {
    write_instructions_with_digest()
    path: Text = each("clean.wav", "mix.wav")
    expect run_remake(path)
      == cannot_remake(path, "clean.wav was made from up.wav, which has changed")

    write_file("audio/up.wav", "take one")
    outcome = run_remake(path)
    expect outcome.exit_code == 0 and outcome.stdout.contains("1. denoise: up.wav -> clean.wav")
  })
}

// What has become of the upload.
table Upload    | strands: Bool {
  same          | false
  other_take    | true
  other_size    | true
  link_to_same  | false
  link_to_other | true
  gone          | false
  pipe          | false
  unlisted      | false
}

test "a dropped digest that differs strands the file, even if there's another way" with scenarios {
  var record = first_take()
  record.files["clean.flac"] = Recorded { bytes: 4 }
  record.recipes.push(recipe("clean.wav", ["clean.flac"], 1s))
  with_files(
    copy record,
    [("clean.flac", "flac"), ("one", "take one"), ("two", "take two")],
    () => {
      write_instructions_with_digest()
      upload = each(Upload.all)
      match upload {
        :same => write_file("audio/up.wav", "take one")
        :other_take => write_file("audio/up.wav", "take two")
        :other_size => write_file("audio/up.wav", "take three")
        :link_to_same => make_symlink("one", "audio/up.wav")
        :link_to_other => make_symlink("two", "audio/up.wav")
        :gone => {}
        :pipe => make_pipe("audio/up.wav", 0o600)
        :unlisted => {
          write_file("audio/up.wav", "take two")
          _ = record.files.swap_remove("up.wav")
          record.recipes.remove(0)
          write_record(record)
        }
      }

      stdout =
        "To remake 1 file (8 B) in 1s, with 8 B free:\n  1. sox: clean.flac -> clean.wav (1s)\n"
      expect run_remake("clean.wav")
        == if upload.strands {
          cannot_remake("clean.wav", "clean.wav was made from up.wav, which has changed")
        } else {
          CommandResult { stdout }
        }
    },
  )
}

test "a source that differs from a dropped digest only strands a file if it isn't redone"
    with scenarios {
  var record = first_take()
  for name in ["up", "clean"] {
    record.files["{name}.flac"] = Recorded { bytes: 4 }
    record.recipes.push(recipe("{name}.wav", ["{name}.flac"], 1s))
  }

  with_files(record, [("up.wav", "take"), ("up.flac", "flac"), ("clean.flac", "flac")], () => {
    write_instructions_with_digest()
    stranded = cannot_remake("clean.wav", "clean.wav was made from up.wav, which has changed")
    expect run_remake("--redo clean.wav") == stranded
    expect run_remake("--redo clean.wav up.wav") == CommandResult {
      stdout: """
        To remake 2 files (16 B) in 2s, with 16 B free:
          1. sox: clean.flac -> clean.wav (1s)
          2. rename up.wav -> up.wav.old
          3. sox: up.flac -> up.wav (1s)

        """,
    }

    write_file("audio/up.wav.old", "")
    taken = cannot_remake("up.wav", "up.wav can't be renamed, since up.wav.old is already there")
    expect run_remake("--redo clean.wav up.wav")
      == CommandResult { ..stranded, stderr: stranded.stderr + taken.stderr }
  })
}

test "a file that's stranded that way may stop another redo, which strands the next"
    with scenarios {
  record = record_of(
    [("upload", 1), ("a", 1), ("b", 1), ("c", 1), ("d", 1)],
    [recipe("b", ["upload"], 1s), recipe("c", ["b"], 1s), recipe("d", ["upload"], 1s)],
  )
  with_files(record, [("upload", "x"), ("a", ""), ("c", "")], () => {
    var saved = Instructions { files: Map() }
    for (path, source) in [("d", "c"), ("b", "a")] {
      fingerprints = [fingerprint_for(source, "x")]
      saved.files[path] = Rebuild {
        sources: [source],
        steps: [recipe(path, [source], 1s)],
        fingerprints,
      }
    }

    write_file("audio/rebuild-instructions.json", json.encode(saved))
    expect run_remake("--redo a c d") == CommandResult {
      exit_code: 1,
      stdout: no_steps,
      stderr: """
        can't remake a: a doesn't match the record, and no recipe makes it from other files
        can't remake c: b was made from a, which has changed
        can't remake d: d was made from c, which has changed

        """,
    }
  })
}
