// The host changes the library or the record during a run, without taking the lock.
import file_details { make_hard_link, make_symlink, make_symlink_below }
import io
import json
import sim
import server/scenarios {
  CommandResult, read_file, run_command, set_disk_fault, start_command, wait, write_file,
}
import ../instructions { Instructions }
import ../main {
  apply_command, prune, refused, remaining, run_plan, run_remake, saved_instructions, saved_steps,
  with_files, with_library, write_record,
}
import ../plan { Rebuild }
import ../record { Feed, Record, Recorded }
import ../samples {
  episode, episode_with_digest, episode_with_stems, recipe, record_of, recorded_as, with_digests,
}
import ./host { HostAction, expect_all_can_come_back, host_does }

// Holds a command up as it reads or syncs this file, and lets the host do something meanwhile.
fn run_stalled_at(command: Str, path: Str, host_acts: fn()) -> CommandResult {
  set_disk_fault(:stalled("audio/{path}"))
  process = start_command(command)
  wait(1s)
  expect process.exit_code() is none
  host_acts()
  set_disk_fault(:ok)
  exit_code = process.wait_for_exit(1m) else panic("the command should have ended")
  CommandResult { exit_code, stdout: process.stdout(), stderr: process.stderr() }
}

// Holds apply up as it reads the last file of its survey, and lets the host do something meanwhile.
fn apply_while(record: Record, limit: Str, host_acts: fn()) -> CommandResult {
  write_record(with_digests(record, ["listen"]))
  _ = run_plan(limit)
  run_stalled_at(apply_command, "listen", host_acts)
}

test "apply stops if a file or its source is written while it runs" with scenarios {
  with_library(episode(), () => {
    (path, bytes) = each(("upload", 50), ("clean", 30))
    expect apply_while(episode(), "2m", () => write_file("audio/{path}", "y".repeat(bytes)))
      == refused("stopped early, because {path} changed during the run")
    expect remaining(episode()).size == 4
  })
}

test "steps that work aren't replaced by ones whose source is written meanwhile" with scenarios {
  with_library(episode_with_stems(), () => {
    prune("30s")
    before = saved_instructions()
    source = each("stems", "upload")
    expect apply_while(episode_with_stems(), "1m", () => write_file("audio/{source}", "cut short"))
      == refused("stopped early, because {source} changed during the run")
    expect saved_instructions() == before and remaining(episode()).has("clean")
  })
}

test "a file that's back keeps its steps if it's written again meanwhile" with scenarios {
  with_library(episode(), () => {
    prune("1m")
    write_file("audio/mix", "x".repeat(40))
    expect apply_while(episode(), "0s", () => write_file("audio/mix", "cut short"))
      == refused("stopped early, because mix changed during the run")
    expect saved_steps("mix") == ["mix"]
  })
}

test "apply stops if a feed goes live while it reads the library" with scenarios {
  with_library(episode(), () => {
    var published = episode()
    published.feeds[0].files.push("mix")
    expect apply_while(episode(), "2m", () => write_record(published))
      == refused("stopped early, because the record changed during the run")
    expect remaining(episode()).size == 4
  })
}

test "so it does if the edit leaves the record's size as it was" with scenarios {
  var record = episode()
  record.feeds.push(Feed { name: "new", live: false, files: ["mix"] })
  with_library(record, () => {
    expect apply_while(record, "2m", () => {
      text = read_file("record.json") else panic("it was written")
      write_file("record.json", text.replace(`"new","live":false`, `"news","live":true`))
    }) == refused("stopped early, because the record changed during the run")

    expect remaining(record).size == 4
  })
}

test "a file stays if it goes live while apply syncs the sources" with scenarios {
  with_library(episode(), () => {
    _ = run_plan("2m")
    var published = episode()
    published.feeds[0].files.push("mix")
    outcome = run_stalled_at(apply_command, "upload", () => write_record(published))
    expect remaining(episode()).size == 4 and saved_instructions().files.is_empty()
    expect outcome == refused("stopped early, because the record changed during the run")
  })
}

test "a file stays if a live path is linked to it while apply runs" with scenarios {
  with_library(episode(), () => {
    // The host lists the live file first, and links it to the mix afterward.
    var record = episode()
    record.files["latest"] = Recorded { bytes: 40 }
    record.feeds[0].files.push("latest")
    write_record(record)
    _ = run_plan("2m")
    outcome = run_stalled_at(apply_command, "upload", () => make_symlink("mix", "audio/latest"))
    expect read_file("audio/mix") is not none
    expect outcome == refused("stopped early, because latest changed during the run")
  })
}

// Why the path feed/mix is needed, and how it comes to lead to another file.
type Need = live | marked_keep | old_source
type Link = symbolic | hard | folder

test "a path that's needed keeps its file, however it's linked while apply runs" with scenarios {
  var record = record_of(
    [("upload", 5), ("planned/mix", 3), ("spare/mix", 3)],
    [recipe("planned/mix", ["upload"], 1s)],
  )
  with_library(copy record, () => {
    match each(Need.all) {
      :live => {
        record.files["feed/mix"] = Recorded { bytes: 3 }
        record.feeds[0].files.push("feed/mix")
      }
      :marked_keep => record.files["feed/mix"] = Recorded { bytes: 3, keep: true }
      :old_source => {
        rebuild = Rebuild { sources: ["feed/mix"], steps: [recipe("gone", ["feed/mix"], 1s)] }
        earlier = Instructions { files: Map.of_pairs([("gone", rebuild)]) }
        write_file("audio/rebuild-instructions.json", json.encode(earlier))
      }
    }

    write_record(record)
    if each(false, true) { write_file("audio/feed/mix", "xxx") }
    _ = run_plan("1h")
    link = each(Link.all)
    target = each("planned", "spare")
    outcome = run_stalled_at(apply_command, "upload", () => {
      io.remove_tree("audio/feed")
      library = io.Folder.open_to_edit("audio")
      if link != :folder { library.make_folders("feed") }
      match link {
        :symbolic => make_symlink_below(library, "feed/mix", "../{target}/mix")
        :hard => make_hard_link("audio/{target}/mix", "audio/feed/mix")
        :folder => make_symlink_below(library, "feed", target)
      }
    })

    expect io.read_text("audio/feed/mix") == "xxx"

    // A link to a file that's staying anyway is no reason to stop.
    expect outcome.exit_code == if target == "planned" { 1 } else { 0 }
    expect io.exists("audio/planned/mix") == (target == "planned")
  })
}

test "steps that work aren't replaced by ones whose way is blocked meanwhile" with scenarios {
  var record = record_of([("upload", 5), ("mix", 3)], [recipe("mix", ["upload"], 30s)])
  with_library(copy record, () => {
    prune("1m")
    before = saved_instructions()
    record.files["work/clean"] = Recorded { bytes: 4 }
    record.recipes += [recipe("work/clean", ["upload"], 1s), recipe("mix", ["work/clean"], 1s)]
    write_record(record)
    expect run_plan("1m").stdout.ends_with("The steps change for 1 file removed earlier.\n")
    expect run_stalled_at(apply_command, "upload", () => write_file("audio/work", "not a folder"))
      == refused("stopped early, because work changed during the run")
    expect saved_instructions() == before
  })
}

test "remake prints no list if a file that matters is written while it reads" with scenarios {
  var record = episode()
  record.files["notes"] = Recorded { bytes: 1 }
  record.files["spare"] = Recorded { bytes: 1 }
  record.files["slow"] = recorded_as("x")
  with_files(record, [("upload", "x".repeat(50)), ("notes", "x"), ("slow", "x")], () => {
    undisturbed = run_remake("listen notes slow")
    path = each("upload", "mix", "listen", "notes", "spare")
    command = "remake audio --record record.json listen notes slow"
    expect run_stalled_at(command, "slow", () => write_file("audio/{path}", "made by hand"))
      == if path == "spare" {
        undisturbed
      } else {
        refused("stopped early, because {path} changed during the run")
      }
  })
}

test "--redo prints no list if the file is mended, or its old name is taken, while it reads"
    with scenarios {
  with_files(episode_with_digest(), [("upload", "x".repeat(50)), ("clean", "cut short")], () => {
    path = each("clean", "clean.old")
    command = "remake audio --record record.json --redo clean"
    expect run_stalled_at(command, "upload", () => write_file("audio/{path}", "x".repeat(30)))
      == refused("stopped early, because {path} changed during the run")
  })
}

const outputs: List<Text> = ["a", "b", "c"]

// Each of the `outputs` is made from `input`.
fn three_outputs(input: Text = "upload") -> Record {
  record_of(
    [("upload", 5), ("a", 1), ("b", 1), ("c", 1)],
    outputs.map(path => recipe(path, [input], 1s)),
  )
}

fn outputs_left() -> Int { outputs.count(path => io.exists("audio/{path}")) }

const last_operation = 100

// Plans to remove the `outputs`, and lets the host act at each of apply's file operations in turn.
fn expect_apply_stops_after(host_acts: fn()) {
  _ = run_plan("1h")
  operation = each(1..=last_operation)
  (outcome, left_then) = sim.pause_at_file_operation(
    operation,
    1m,
    () => run_command(apply_command),
    _ => {
      host_acts()
      outputs_left()
    },
  )

  if operation == last_operation { expect left_then is none }  // So none was left out.
  if left_then is some(count) {
    expect outputs_left() >= count - 1 and io.exists("audio/upload")
    expect outcome.exit_code == if outputs_left() == 0 { 0 } else { 1 }
  }
}

test "whenever a source is written during apply, at most the file in hand still goes"
    with scenarios {
  with_library(with_digests(three_outputs(), ["upload"]), () => {
    expect_apply_stops_after(() => write_file("audio/upload", "yyyyy"))
  })
}

test "whenever the record comes to protect files during apply, at most the file in hand still goes"
    with scenarios {
  with_library(three_outputs(), () => {
    action = each(HostAction.publish, HostAction.mark_keep, HostAction.retire_recipes)
    expect_apply_stops_after(() => {
      var record = three_outputs()
      for path in outputs { host_does(edit record, action, path) }
    })

    expect_all_can_come_back(three_outputs())
  })
}

test "whenever a step's way is blocked during apply, at most the file in hand still goes"
    with scenarios {
  var record = three_outputs(input: "work/clean")
  record.files["work/clean"] = Recorded { bytes: 1 }
  record.recipes.push(recipe("work/clean", ["upload"], 1s))
  with_library(record, () => {
    io.remove_tree("audio/work")
    blocker = each("work", "work/clean")
    expect_apply_stops_after(() => write_file("audio/{blocker}", "in the way"))
  })
}
