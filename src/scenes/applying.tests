// `apply`: what it removes, and the plans, records and instructions that it refuses.
import file_details { make_pipe, make_symlink }
import io
import server/scenarios { CommandResult, read_file, run_command, write_file }
import ../main {
  apply_command, denoise, planned, prune, refused, remaining, run_plan, saved_instructions,
  saved_steps, unsafe_plan, with_library, write_plan, write_record,
}
import ../record { Record }
import ../samples { episode, first_take, with_digests }

test "apply removes the plan's files, leaves their steps, and can be repeated" with scenarios {
  with_library(episode(), () => {
    _ = run_plan("2m")
    for amount in ["2 files (70 B)", "0 files (0 B)"] {
      stdout = "Removed {amount}. The library's rebuild-instructions.json has the way back.\n"
      expect run_command(apply_command) == CommandResult { stdout }
      expect remaining(episode()) == ["upload", "listen"]
      expect saved_steps("clean") == ["clean"] and saved_steps("mix") == ["clean", "mix"]
    }
  })
}

test "a plan that has been edited removes nothing" with scenarios {
  with_library(episode(), () => {
    _ = run_plan("2m")
    (right, wrong, why) = each(
      (
        `"limit_seconds": 120`,
        `"limit_seconds": 89`,
        "mix: remaking it would take longer than the limit",
      ),
      (`"mix": {`, `"listen": {`, "listen: it's in a live feed"),
      (
        `"mix": {`,
        `"upload": {`,
        "clean: it needs upload, which is missing, changed, linked or being removed",
      ),
      (`"mix": {`, `"notes": {`, "notes: it isn't in the record"),
    )
    write_file(
      "plan.json",
      (read_file("plan.json") else panic("it was saved")).replace(right, wrong),
    )
    result = run_command(apply_command)
    expect result == unsafe_plan(why)
    expect remaining(episode()).size == 4 and saved_instructions().files.is_empty()
  })
}

test "a plan that has gone stale removes nothing" with scenarios {
  with_library(episode(), () => {
    _ = run_plan("2m")
    var published = episode()
    published.feeds[0].files.push("mix")
    write_record(published)
    expect run_command(apply_command) == unsafe_plan("mix: it's in a live feed")

    write_record(Record { ..episode(), available_tools: [] })
    expect run_command(apply_command)
      == unsafe_plan("clean: the record has no available recipe like its sox step for clean")

    write_record(episode())
    write_file("audio/upload", "a new take")
    expect run_command(apply_command)
      == unsafe_plan("clean: it needs upload, which is missing, changed, linked or being removed")
    expect remaining(episode()).size == 4 and saved_instructions().files.is_empty()
  })
}

test "a digest catches an edit that keeps the size" with scenarios {
  record = with_digests(episode(), ["mix"])
  with_library(record, () => {
    _ = run_plan("2m")
    expect planned() == ["clean", "mix"]

    write_file("audio/mix", "y".repeat(40))
    expect run_command(apply_command)
      == unsafe_plan("mix: what's at its path isn't what the plan expects")
    prune("2m")
    expect remaining(record) == ["upload", "mix", "listen"]
  })
}

test "damaged instructions are never replaced" with scenarios {
  with_library(episode(), () => {
    _ = run_plan("2m")
    write_file("audio/rebuild-instructions.json", "\{")
    result = run_command(apply_command)
    expect result.exit_code == 1 and result.stderr.contains("is damaged")
    expect read_file("audio/rebuild-instructions.json") == "\{" and remaining(episode()).size == 4
  })
}

test "apply refuses a record that isn't a regular file, and changes nothing" with scenarios {
  with_library(first_take(), () => {
    write_plan(240, "clean.wav", denoise)
    make_pipe("pipe", 0o600)
    make_symlink("pipe", "link")
    expect run_command("apply audio --record {each("pipe", "link", "audio")} --plan plan.json")
      == refused(
        "apply needs the record in a regular file, so that it can notice a feed that goes live"
      )
    expect run_command("apply audio --record nowhere --plan plan.json")
      == refused(`"nowhere": no such file or folder`)
    expect io.list_names("audio") == ["clean.wav", "mix.wav", "up.wav"]
  })
}
