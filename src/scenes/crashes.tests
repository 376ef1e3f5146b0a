// What's left after a crash, a power cut or a failing disk.
import io
import server/scenarios { main_host, power_loss, read_file, run_command }
import ../main {
  apply_command, prune, remaining, run_plan, saved_instructions, with_library, write_record,
}
import ../record { Record }
import ../samples { episode, episode_with_stems, filler, recipe, record_of }
import ./host { expect_all_can_come_back }

test "whatever interrupts apply, all can come back, and a second try finishes" with scenarios {
  with_library(episode(), () => {
    prune(each("0s", "1m"))  // With 1m the mix goes first, so its steps have to be revised.
    _ = run_plan("2m")
    simulate(() => { _ = run_command(apply_command) })
    expect_all_can_come_back(episode())

    expect run_command(apply_command).exit_code == 0
    power_loss()
    expect_all_can_come_back(episode())
    expect remaining(episode()).has("upload") and remaining(episode()).has("listen")
  })
}

// Writes a file as most tools do, without waiting for its bytes or its name to reach the disk.
fn write_unsynced(record: Record, path: Str) {
  library = io.Folder.open_to_edit("audio")
  if path.cut_last('/') is (folder, some(_)) { library.make_folders(folder, durable: false) }
  library.open_to_write(path, durable: false).add(filler(record, path))
}

fn lose_all_unsynced() { main_host().edit_disk(disk => disk.restart(0)) }

test "a source that was just written outlasts a power cut once its copy has gone" with scenarios {
  flac: Text = each("flac", "archive/2027/flac")
  record =
    record_of([("wav", 20), (flac, 10)], [recipe("wav", [flac], 5s), recipe(flac, ["wav"], 8s)])
  with_library(record_of([("wav", 20)], []), () => {
    write_record(record)
    write_unsynced(record, flac)
    prune("1h")
    lose_all_unsynced()
    expect remaining(record) == [flac] and read_file("audio/{flac}") == "x".repeat(10)
  })
}

test "so does a source that only an earlier file's new steps need" with scenarios {
  with_library(episode(), () => {
    prune("1m")
    write_record(episode_with_stems())
    write_unsynced(episode_with_stems(), "stems")
    prune("1m")
    lose_all_unsynced()
    expect remaining(episode_with_stems()) == ["upload", "stems", "listen"]
    expect read_file("audio/stems") == "x".repeat(60)
    expect_all_can_come_back(episode_with_stems())
  })
}

test "a file that was just remade outlasts a power cut once its steps are dropped" with scenarios {
  with_library(episode(), () => {
    prune("1m")
    write_unsynced(episode(), "mix")
    prune("0s")
    lose_all_unsynced()
    expect saved_instructions().files.is_empty() and read_file("audio/mix") == "x".repeat(40)
  })
}

test "removals in folders outlast a power cut once apply has reported them" with scenarios {
  record = record_of([("upload", 5), ("2027/ep1/mix", 4)], [recipe("2027/ep1/mix", ["upload"], 1s)])
  with_library(record, () => {
    prune("1h")
    lose_all_unsynced()
    expect remaining(record) == ["upload"]
    expect_all_can_come_back(record)
  })
}
