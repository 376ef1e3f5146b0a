// What a later run owes to the files that earlier ones removed.
import file_details { make_symlink }
import io
import server/scenarios { read_file, run_command, write_file }
import ../main {
  apply_command, prune, remaining, run_plan, saved_instructions, saved_steps, unsafe_plan,
  with_library, write_record,
}
import ../samples { episode, pair, recipe, record_of }

test "a second run doesn't take the survivor of a pair" with scenarios {
  with_library(pair(), () => {
    for _ in 0..2 { prune("1h") }
    expect remaining(pair()) == ["flac"] and saved_steps("wav") == ["wav"]
  })
}

test "a longer limit removes an earlier run's source, and revises its steps" with scenarios {
  with_library(episode(), () => {
    prune("1m")
    prune("1m")
    expect remaining(episode()).has("clean") and saved_steps("mix") == ["mix"]

    expect run_plan("90s").stdout.ends_with("The steps change for 1 file removed earlier.\n")
    expect run_command(apply_command).exit_code == 0
    expect remaining(episode()) == ["upload", "listen"] and saved_steps("mix") == ["clean", "mix"]
  })
}

test "a removed file whose tool has gone keeps its sources, and is reported" with scenarios {
  with_library(episode(), () => {
    prune("1m")
    var record = episode()
    record.recipes[1].tool = "retired"
    write_record(record)
    expect run_plan("1h").stderr
      == "pruner: warning: \"mix\" was removed earlier, and now the record "
        + "has no available recipe like its sox step for mix\n"
    prune("1h")
    expect remaining(episode()).has("clean") and saved_steps("mix") == ["mix"]
  })
}

test "a removed file that the record no longer lists keeps its sources" with scenarios {
  with_library(episode(), () => {
    prune("1m")
    write_record(record_of([("upload", 50), ("clean", 30)], episode().recipes[..1]))
    prune("1h")
    expect remaining(episode()).has("clean") and saved_steps("mix") == ["mix"]
  })
}

test "a source that has moved, and left a link behind, stays" with scenarios {
  with_library(episode(), () => {
    prune("1m")
    io.rename("audio/clean", "audio/moved")
    make_symlink("moved", "audio/clean")
    write_record(record_of([("upload", 50), ("moved", 30)], [recipe("moved", ["upload"], 60s)]))
    prune("1h")
    expect read_file("audio/moved") is not none and saved_steps("mix") == ["mix"]
    expect run_plan("1h").stderr
      == "pruner: warning: \"moved\" is or has a link, so it's left alone and not relied on\n"
  })
}

test "a file that has been remade loses its instructions" with scenarios {
  with_library(episode(), () => {
    prune("1m")
    write_file("audio/mix", "x".repeat(40))
    prune("0s")
    expect saved_instructions().files.is_empty()
  })
}

test "a plan made before another run can't take that run's sources" with scenarios {
  with_library(episode(), () => {
    var record = episode()
    record.feeds[0].files.push("mix")
    write_record(record)
    _ = run_plan("1m", out: "old.json")

    write_record(episode())
    prune("1m")
    expect run_command("apply audio --record record.json --plan old.json")
      == unsafe_plan("clean: the instructions for mix, which was removed earlier, need it")
  })
}
