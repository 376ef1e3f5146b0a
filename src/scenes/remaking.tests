// `remake`: the lists that it prints, and the files that it reports.
import file_details { make_symlink_below }
import io
import json
import server/scenarios { CommandResult, remove_file, write_file }
import ../main {
  cannot_remake, denoise, no_steps, older_instructions, refused, run_plan, run_remake, with_files,
  with_library, write_instructions,
}
import ../plan { Fingerprint }
import ../record { Feed, Recipe, Record, Recorded }
import ../samples { episode, recipe, record_of, recorded_as, show_record, stereo }

// Two episodes share a theme, and their feed isn't live.
fn archive() -> Record {
  var record = record_of(
    [
      ("ep1/up.flac", 4),
      ("ep1/up.wav", 10),
      ("ep1/mix.wav", 20),
      ("ep1/listen.mp3", 3),
      ("ep1/listen.opus", 2),
      ("ep2/up.wav", 8),
      ("ep2/mix.wav", 16),
      ("theme.flac", 2),
      ("theme.wav", 5),
    ],
    [
      recipe("ep1/up.flac", ["ep1/up.wav"], 25s, "flac"),
      Recipe { ..recipe("ep1/up.wav", ["ep1/up.flac"], 10s, "flac"), settings: "-d" },
      Recipe { ..recipe("theme.wav", ["theme.flac"], 2s, "flac"), settings: "-d" },
      recipe("ep1/mix.wav", ["theme.wav", "ep1/up.wav"], 45s),
      recipe("ep1/listen.mp3", ["ep1/mix.wav"], 60s, "lame"),
      recipe("ep1/listen.opus", ["ep1/mix.wav"], 30s, "opus"),
      recipe("ep2/mix.wav", ["ep2/up.wav", "theme.wav"], 40s),
      recipe("ep2/listen.mp3", ["ep2/mix.wav"], 50s, "lame"),
    ],
  )
  record.files["ep2/listen.mp3"] = recorded_as("mp3!")
  record.available_tools += ["flac", "lame", "opus"]
  files: List<Text> = ["ep2/listen.mp3", "ep1/listen.opus", "ep1/listen.mp3"]
  Record { ..record, feeds: [Feed { name: "archive", live: false, files }] }
}

const archive_sources: List<(Text, Text)> = [
  ("ep1/up.flac", "flac"),
  ("ep2/up.wav", "take two"),
  ("theme.flac", "th"),
]

test "remake lists a feed's work once, leaves out what's back, and checks the result"
    with scenarios {
  with_files(archive(), archive_sources, () => {
    expect run_remake("--feed archive") == CommandResult {
      stdout: """
        To remake 3 files (9 B) in 3m57s, with 35 B free:
          1. flac [-d]: theme.flac -> theme.wav (2s)
          2. flac [-d]: ep1/up.flac -> ep1/up.wav (10s)
          3. sox: theme.wav, ep1/up.wav -> ep1/mix.wav (45s)
          4. delete ep1/up.wav
          5. lame: ep1/mix.wav -> ep1/listen.mp3 (1m)
          6. opus: ep1/mix.wav -> ep1/listen.opus (30s)
          7. delete ep1/mix.wav
          8. sox: ep2/up.wav, theme.wav -> ep2/mix.wav (40s)
          9. delete theme.wav
          10. lame: ep2/mix.wav -> ep2/listen.mp3 (50s)
          11. delete ep2/mix.wav

        """,
    }

    write_file("audio/ep1/mix.wav", "the first one, mixed")
    write_file("audio/ep1/listen.mp3", "mp3")
    expect run_remake("ep2/ ep1/listen.opus") == CommandResult {
      stdout: """
        To remake 3 files (22 B) in 2m2s, with 23 B free:
          1. opus: ep1/mix.wav -> ep1/listen.opus (30s)
          2. flac [-d]: theme.flac -> theme.wav (2s)
          3. sox: ep2/up.wav, theme.wav -> ep2/mix.wav (40s)
          4. delete theme.wav
          5. lame: ep2/mix.wav -> ep2/listen.mp3 (50s)

        """,
    }

    write_file("audio/ep1/listen.opus", "op")
    write_file("audio/ep2/listen.mp3", "mp3?")
    expect run_remake("--feed archive")
      == cannot_remake("ep2/listen.mp3", "ep2/listen.mp3 doesn't match the record")
    write_file("audio/ep2/listen.mp3", "mp3!")
    expect run_remake("--feed archive") == CommandResult { stdout: no_steps }

    expect run_remake(each("--feed archives ep1/up.wav", "--feed archives --feed archive"))
      == refused("nothing in the record matches --feed archives")
  })
}

test "a made file stays if it's live or marked keep, and a tool that has gone isn't used"
    with scenarios {
  var record = record_of(
    [
      ("up.flac", 4),
      ("voice.wav", 10),
      ("bed.flac", 3),
      ("bed.wav", 6),
      ("full.mp3", 5),
      ("clip.mp3", 1),
      ("other.mp3", 2),
    ],
    [
      recipe("voice.wav", ["up.flac"], 10s, "flac"),
      recipe("voice.wav", ["up.flac"], 15s, "ffmpeg"),
      recipe("bed.wav", ["bed.flac"], 500ms, "ffmpeg"),
      recipe("mix.wav", ["voice.wav", "bed.wav"], 45s),
      recipe("full.mp3", ["mix.wav"], 60s, "lame"),
      recipe("clip.mp3", ["full.mp3"], 1s, "cut"),
      recipe("other.mp3", ["mix.wav"], 20s, "lame"),
    ],
    live: ["full.mp3", "other.mp3"],
  )
  record.files["mix.wav"] = Recorded { bytes: 20, keep: true }
  record.available_tools += ["cut", "ffmpeg", "lame"]
  with_files(record, [("up.flac", "flac"), ("bed.flac", "bed")], () => {
    expect run_remake("clip.mp3") == CommandResult {
      stdout: """
        To remake 3 files (26 B) in 2m1.5s, with 36 B free:
          1. ffmpeg: up.flac -> voice.wav (15s)
          2. ffmpeg: bed.flac -> bed.wav (0.5s)
          3. sox: voice.wav, bed.wav -> mix.wav (45s)
          4. delete bed.wav
          5. delete voice.wav
          6. lame: mix.wav -> full.mp3 (1m)
          7. cut: full.mp3 -> clip.mp3 (1s)

        """,
    }
  })
}

test "each live file that can't come back gets a line, and the others get their steps"
    with scenarios {
  var record = record_of(
    [
      ("a.wav", 10),
      ("a-clean.wav", 8),
      ("a.mp3", 4),
      ("b.wav", 8),
      ("b.mp3", 4),
      ("c.wav", 8),
      ("c-clean.wav", 8),
      ("c.mp3", 4),
      ("d.wav", 8),
      ("d.mp3", 4),
      ("d.opus", 2),
    ],
    [
      recipe("a-clean.wav", ["a.wav"], 240s, "denoise"),
      recipe("a.mp3", ["a-clean.wav"], 60s, "lame"),
      recipe("b.mp3", ["b.wav"], 60s, "lame"),
      recipe("b.mp3", ["b.mp3"], 1s, "tag"),
      recipe("c-clean.wav", ["c.wav"], 240s, "denoise"),
      recipe("c.mp3", ["c-clean.wav"], 60s, "lame"),
      recipe("d.mp3", ["d.wav"], 60s, "lame"),
      recipe("d.opus", ["d.wav"], 30s, "opus"),
    ],
    live: ["a.mp3", "b.mp3", "c.mp3", "d.mp3"],
  )
  record.available_tools = ["denoise", "lame", "opus", "tag"]
  record.feeds.push(Feed { name: "old", live: false, files: ["d.opus"] })
  with_files(record, [("a.wav", "take three"), ("c-clean.wav", "cut by hand")], () => {
    for name in ["b", "c", "d"] { write_file("audio/{name}.wav", "take one") }
    source = Fingerprint { path: "a.wav", bytes: 8, sha256: none }
    write_instructions("a-clean.wav", source, record.recipes[..1])
    expect run_remake() == CommandResult {
      exit_code: 1,
      stdout: "To remake 1 file (4 B) in 1m, with 4 B free:\n  1. lame: d.wav -> d.mp3 (1m)\n",
      stderr: """
        can't remake a.mp3: a-clean.wav was made from a.wav, which has changed
        can't remake b.mp3: b.mp3 was edited in place, and steps would leave out the edit
        can't remake c.mp3: c-clean.wav doesn't match the record

        """,
    }
  })
}

test "remake refuses a record or a library just as plan does" with scenarios {
  with_library(show_record("show/"), () => {
    match each(0..5) {
      0 => write_file("record.json", `{"files": {}}`)
      1 => remove_file("record.json")
      2 => write_file("audio/rebuild-instructions.json", "\{")
      3 => write_file("audio/show/rebuild-instructions.json", older_instructions())
      else => {
        remove_file("audio/show/clean.wav")
        make_symlink_below(io.Folder.open_to_edit("audio"), "show/clean.wav", "clean.wav")
      }
    }

    outcome = run_remake("show/up.flac")
    expect outcome.exit_code == 1 and outcome == run_plan("1h")
  })
}

test "--json prints one object, even with no steps or a file that can't come back" with scenarios {
  var record = episode()
  record.recipes[1].settings = "-n"
  record.recipes[2].seconds = 500ms
  with_files(record, [("clean", "x".repeat(30))], () => {
    list = `{"seconds":30.5,"peak_bytes":45,"steps":[`
      + `{"output":"mix","tool":"sox","settings":"-n","inputs":["clean"],"seconds":30,"delete":[]},`
      + `{"output":"listen","tool":"sox","inputs":["mix"],"seconds":0.5,"delete":["mix"]}]}`
    expect run_remake("--json") == CommandResult { stdout: json.pretty(list) + "\n" }

    empty = json.pretty(`{"seconds":0,"peak_bytes":0,"steps":[]}`) + "\n"
    expect run_remake("--json clean") == CommandResult { stdout: empty }
    expect run_remake("--json upload") == cannot_remake(
      "upload",
      "upload is missing, and no recipe makes it from other files",
      empty,
    )
    expect run_remake("--json uplod") == refused("nothing in the record matches uplod")
  })
}

test "a list for one file is no slower than its saved steps" with scenarios {
  with_files(stereo(), [("up.wav", "take one"), ("left.flac", "lf")], () => {
    source = Fingerprint { path: "up.wav", bytes: 8, sha256: none }
    write_instructions("mix.wav", source, stereo().recipes[..4])
    expect run_remake("mix.wav") == CommandResult {
      stdout: """
        To remake 1 file (9 B) in 5m15s, with 17 B free:
          1. denoise: up.wav -> clean.wav (4m)
          2. sox: clean.wav -> left.wav (10s)
          3. sox: clean.wav -> right.wav (20s)
          4. delete clean.wav
          5. sox: left.wav, right.wav -> mix.wav (45s)
          6. delete left.wav
          7. delete right.wav

        """,
    }
  })
}
