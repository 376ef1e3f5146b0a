// `steps`: what it prints, and what it warns of.
import file_details { make_symlink }
import io
import random
import server/scenarios { CommandResult, remove_file, run_command, write_file }
import ../main { changed_warning, prune, refused, saved_instructions, with_library }
import ../samples { episode, episode_with_digest, tangle }
import ./host { HostAction, host_does, working_steps }

test "steps prints the saved instructions in order" with scenarios {
  var record = episode()
  record.recipes[0].settings = "highpass 80"
  with_library(record, () => {
    expect run_command("steps audio") == CommandResult { stdout: "There are no removed files.\n" }
    prune("2m")
    clean = "  1. sox [highpass 80]: upload -> clean (1m)\n"
    mix = "To remake mix (1m30s):\n{clean}  2. sox: clean -> mix (30s)\n"
    expect run_command("steps audio mix") == CommandResult { stdout: mix }
    expect run_command("steps audio").stdout == "To remake clean (1m):\n{clean}\n{mix}"
    expect run_command("steps audio upload") == refused("there are no steps for upload")
  })
}

test "steps warns of a step that would overwrite a file, or a source that's gone" with scenarios {
  with_library(episode(), () => {
    prune("2m")
    stdout = run_command("steps audio mix").stdout
    write_file("audio/clean", "edited by hand")
    overwrite = "pruner: warning: the steps for mix would overwrite clean\n"
    expect run_command("steps audio mix") == CommandResult { stdout, stderr: overwrite }

    remove_file("audio/upload")
    missing = "pruner: warning: the steps for mix need upload, which is missing\n"
    expect run_command("steps audio mix") == CommandResult { stdout, stderr: missing + overwrite }
  })
}

test "steps follows links, and still prints if one can't be followed" with scenarios {
  with_library(episode(), () => {
    prune("2m")
    stdout = run_command("steps audio mix").stdout
    io.rename("audio/upload", "audio/moved")
    make_symlink("moved", "audio/upload")
    expect run_command("steps audio mix") == CommandResult { stdout }

    make_symlink("clean", "audio/clean")
    outcome = run_command("steps audio mix")
    expect outcome.exit_code == 0 and outcome.stdout == stdout
    expect outcome.stderr.contains("can't be checked: the link")
  })
}

test "steps compares a source's size, and its digest too if files are named" with scenarios {
  with_library(episode_with_digest(), () => {
    prune("2m")
    upload: Text = each("upload", "moved")
    if upload == "moved" {
      io.rename("audio/upload", "audio/moved")
      make_symlink("moved", "audio/upload")
    }

    stdout = run_command("steps audio").stdout
    stderr = changed_warning("clean", "upload") + changed_warning("mix", "upload")
    expect run_command("steps audio clean mix") == CommandResult { stdout }

    write_file("audio/{upload}", "y".repeat(50))
    expect run_command("steps audio") == CommandResult { stdout }
    expect run_command("steps audio clean mix") == CommandResult { stdout, stderr }

    write_file("audio/{upload}", "x".repeat(each(49, 51)))
    expect run_command(each("steps audio", "steps audio clean mix"))
      == CommandResult { stdout, stderr }
  })
}

test "a path that can't be checked doesn't hide a source that has changed" with scenarios {
  with_library(episode(), () => {
    prune("2m")
    write_file("audio/upload", "another take")
    make_symlink("clean", "audio/clean")
    outcome = run_command("steps audio mix")
    expect outcome.exit_code == 0 and outcome.stderr.starts_with(changed_warning("mix", "upload"))
    expect outcome.stderr.contains("can't be checked: the link")
  })
}

test "steps is silent just when they can be followed and overwrite nothing" (seed: Int)
    with scenarios {
  start = tangle(seed, max_recipes_each: 3, max_inputs: 2)
  paths = start.files.keys()
  with_library(start, () => {
    var record = copy start, rng = random.new(seed +% 1)
    prune("1h")
    for _ in 0..3 {
      action: HostAction = if rng.below(2) == 0 { :delete } else { :restore }
      host_does(edit record, action, paths[rng.below(paths.size)])
      for path, _ in saved_instructions().files {
        outcome = run_command("steps audio {path}")
        expect outcome.exit_code == 0 and outcome.stdout.starts_with("To remake {path} ")
        expect outcome.stderr.is_empty() == (working_steps(record, path) is not none)
      }
    }
  })
}
