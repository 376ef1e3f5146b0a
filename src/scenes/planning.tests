// `plan`: what it proposes, what it warns of, and where --out may write.
import file_details { make_symlink, make_symlink_below }
import io
import server/scenarios { CommandResult, read_file, remove_file, run_command, write_file }
import ../main {
  apply_command, digest_warning, planned, prune, refused, remaining, run_plan, saved_steps,
  with_library, write_record,
}
import ../samples { episode, recipe, record_of, with_digests }

test "plan lists what can go, and removes nothing" with scenarios {
  with_library(episode(), () => {
    stdout = """
      REMOVE  SIZE  REBUILD  FROM
      clean   30 B       1m  upload
      mix     40 B    1m30s  upload

      2 files (70 B) can go, each remakeable within 2m.

      """
    expect run_plan("2m") == CommandResult { stdout, stderr: digest_warning(2) }
    expect planned() == ["clean", "mix"]
    expect remaining(episode()) == ["upload", "clean", "mix", "listen"]

    expect run_plan("1s").stdout == "Nothing can be removed within a limit of 1s.\n"
    expect planned().is_empty()
  })
}

test "plan goes by what's really in the library, and says what's amiss" with scenarios {
  with_library(episode(), () => {
    write_file("audio/upload", "cut short")
    remove_file("audio/listen")
    expect run_plan("1h").stderr
      == """
        pruner: warning: "upload" doesn't match the record, so it's left alone and not relied on
        pruner: warning: "listen" is in a live feed, but is missing

        """
        + digest_warning(1)
    expect planned() == ["mix"]
  })
}

test "plan warns once of all the proposed files that have no digest" with scenarios {
  (digested, stderr): (List<Text>, Text) = each(
    (["upload", "listen"], digest_warning(2)),
    (["mix"], digest_warning(1)),
    (["clean", "mix"], ""),
  )
  with_library(with_digests(episode(), digested), () => {
    expect run_plan("1s").stderr == ""
    expect run_plan("2m").stderr == stderr and planned() == ["clean", "mix"]
    expect run_command(apply_command).stderr == ""
  })
}

test "the plan and the steps name every input, and a missing one is reported" with scenarios {
  sizes: List<(Text, Int)> = [("host", 5), ("guest", 5), ("mix", 9)]
  with_library(record_of(sizes, [recipe("mix", ["host", "guest"], 2s)]), () => {
    expect run_plan("1m").stdout.lines()[1] == "mix      9 B       2s  host, guest"
    prune("1m")
    expect run_command("steps audio").stdout
      == "To remake mix (2s):\n  1. sox: host, guest -> mix (2s)\n"

    remove_file("audio/guest")
    expect run_plan("1m").stderr.lines() == [
      `pruner: warning: "guest" is missing`,
      `pruner: warning: "mix" was removed earlier, and now it needs guest, `
        + "which is missing, changed, linked or being removed",
    ]
  })
}

test "--out can't replace the record or a recording" with scenarios {
  with_library(episode(), () => {
    write_file("take.wav", [0xff, 0xfe])
    expect run_plan("1h", out: each("record.json", "audio/upload", "take.wav", "audio")) == refused(
      "--out names a file that isn't a plan, so it wasn't replaced",
      after: digest_warning(2),
    )
  })
}

test "--out can't replace the instructions" with scenarios {
  with_library(episode(), () => {
    prune("1m")
    expect run_plan("1h", out: "audio/rebuild-instructions.json") == refused(
      "--out names a file that isn't a plan, so it wasn't replaced",
      after: digest_warning(1),
    )
    expect saved_steps("mix") == ["mix"]
  })
}

test "--out can't take the place of instructions that aren't there yet" with scenarios {
  with_library(episode(), () => {
    expect run_plan("1h", out: "audio/rebuild-instructions.json") == refused(
      "--out names one of the library's own files, so the plan wasn't saved",
      after: digest_warning(2),
    )
    prune("1h")
  })
}

test "--out never writes at a path that the library uses, however it's spelled" with scenarios {
  with_library(episode(), () => {
    // The record drops the mix, which was removed, and the source of its steps, which was lost.
    prune("1m")
    remove_file("audio/clean")
    write_file("audio/empty", "")
    write_record(record_of([("upload", 50), ("empty", 0), ("late", 9)], [], live: [
      "empty", "late",
    ]))

    name = each("empty", "late", "mix", "clean", "spare")
    before = read_file("audio/{name}")
    make_symlink("audio", "shortcut")
    make_symlink_below(io.Folder.open_to_edit("."), "link", "audio/{name}")
    out: Text = each("audio/{name}", "./audio/../audio/{name}", "shortcut/{name}", "link")
    outcome = run_plan("1h", out)
    if name == "spare" {
      expect outcome.exit_code == 0 and read_file("audio/spare") is not none
    } else {
      expect outcome.exit_code == 1 and read_file("audio/{name}") == before
    }
  })
}

test "--out may name an empty file" with scenarios {
  with_library(episode(), () => {
    write_file("plan.json", "")
    expect run_plan("1m").exit_code == 0 and planned() == ["mix"]
  })
}
