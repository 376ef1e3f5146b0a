// Commands that run at the same time, and a host that takes the library's lock.
import file_details { make_pipe }
import io
import server/scenarios { check_concurrent, remove_file, start_command, wait, write_file }
import ../main {
  apply_command, no_steps, remaining, run_plan, unsafe_plan, with_files, with_library, write_record,
}
import ../samples { episode, pair }
import ./host { expect_all_can_come_back }

test "plan and apply wait for a host that publishes under the lock" with scenarios {
  with_library(episode(), () => {
    _ = run_plan("2m")
    var lock: io.Lock? = io.Folder.open_to_edit("audio").lock()
    applying = start_command(apply_command)
    planning = start_command("plan audio --record record.json --limit 2m")
    wait(1m)
    expect applying.exit_code() is none and planning.exit_code() is none

    var published = episode()
    published.feeds[0].files.push("mix")
    write_record(published)
    _ = lock.take()
    expect applying.wait_for_exit(1m) == 1 and planning.wait_for_exit(1m) == 0

    // A line that says it's waiting comes first.
    expect applying.stderr().cut('\n').1 == unsafe_plan("mix: it's in a live feed").stderr
    expect not planning.stdout().contains("mix") and remaining(episode()).size == 4
  })
}

test "remake waits for a host that publishes under the lock, but not for a reader" with scenarios {
  with_files(episode(), [("mix", "x".repeat(40))], () => {
    is_shared = each(false, true)
    var lock: io.Lock? = io.Folder.open_to_edit("audio").lock(shared: is_shared)
    process = start_command("remake audio --record record.json")
    wait(1m)
    expect (process.exit_code() is not none) == is_shared

    write_file("audio/listen", "xxxxx")
    _ = lock.take()
    expect process.wait_for_exit(1m) == 0 and (process.stdout() == no_steps) != is_shared
  })
}

test "a regular record is read under the lock, and a pipe that has taken its place isn't"
    with scenarios {
  with_library(episode(), () => {
    lock = io.Folder.open_to_edit("audio").lock()
    process = start_command("{each("plan --limit 1h", "remake")} audio --record record.json")
    wait(1s)
    remove_file("record.json")
    make_pipe("record.json", 0o600)
    _ = take lock
    expect process.wait_for_exit(1m) == 1 and process.stderr().contains("it's a pipe")
  })
}

// Saves wav.json and flac.json, which each remove that file in favor of the other.
fn save_rival_plans() {
  for (kept, out) in [("flac", "wav.json"), ("wav", "flac.json")] {
    var record = pair()
    if edit record.files.get(kept) is some(file) { file.keep = true }
    write_record(record)
    expect run_plan("1h", out).stdout.contains("1 file")
  }

  write_record(pair())
}

table Concurrent | arguments: Str {
  remove_wav     | "apply audio --record record.json --plan wav.json"
  remove_flac    | "apply audio --record record.json --plan flac.json"
  plan           | "plan audio --record record.json --limit 1h"
  remake         | "remake audio --record record.json wav flac"
}

test "two commands at once act as if one ran after the other" (
  first: Concurrent,
  second: Concurrent,
) with scenarios {
  with_library(pair(), () => {
    save_rival_plans()
    check_concurrent(first.arguments, second.arguments)
  })
}

test "rival plans that run at once leave one of a pair" with scenarios {
  with_library(pair(), () => {
    save_rival_plans()
    simulate(() => {
      rivals = [Concurrent.remove_wav, Concurrent.remove_flac]
      for process in rivals.map(rival => start_command(rival.arguments)) {
        _ = process.wait_for_exit(1h)
      }
    })

    expect not remaining(pair()).is_empty()
    expect_all_can_come_back(pair())
  })
}
