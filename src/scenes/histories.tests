// Made-up histories in which the host publishes, edits, deletes and links files between commands.
import random
import server/scenarios { CommandResult, run_command }
import ../main { apply_command, planned, remaining, run_plan, saved_instructions, with_library }
import ../record { Record }
import ../samples { has_edit, tangle }
import ./host { HostAction, host_does, sound_files, working_steps }

// Applies the saved plan, and judges what happened by the disk alone.
fn apply_and_judge(record: Record, limit: Duration) -> CommandResult {
  present = remaining(record)
  sound = sound_files(record)
  owed = record.files.keys().filter(path => working_steps(record, path) is not none)
  earlier = saved_instructions()
  outcome = run_command(apply_command)

  for path, rebuild in saved_instructions().files {
    if earlier.files.get(path)?.steps != rebuild.steps {
      expect not rebuild.steps.any(step => has_edit(record, step.output))
    }
  }

  for path in present.filter(path => not remaining(record).has(path)) {
    expect outcome.exit_code == 0 and planned().has(path)
    expect sound.has(path) and record.files.get(path)?.keep == false
    steps = working_steps(record, path) else panic("{path} can't be remade")
    expect steps.all(step => record.recipes.has(step) and record.available_tools.has(step.tool))
    expect steps.sum(step => step.seconds) <= limit
    expect not steps.any(step => has_edit(record, step.output))
  }

  for path in record.feeds[0].files { expect sound_files(record).has(path) == sound.has(path) }
  for path in owed { expect working_steps(record, path) is not none }
  outcome
}

test "whatever the host does between commands, no run loses a file for good" (seed: Int)
    with scenarios {
  start = tangle(seed, max_recipes_each: 3, max_inputs: 2)
  paths = start.files.keys()
  with_library(start, () => {
    var record = copy start, rng = random.new(seed +% 1)
    for _ in 0..5 {
      limit = 1s * rng.below(8)
      expect run_plan("{limit.seconds()}s").exit_code == 0
      is_stale = rng.below(2) == 0
      if not is_stale {
        expect apply_and_judge(record, limit).exit_code == 0
        expect not planned().any(path => remaining(record).has(path))
      }

      action = HostAction.all[rng.below(HostAction.all.size)]
      host_does(edit record, action, paths[rng.below(paths.size)])
      if is_stale { _ = apply_and_judge(record, limit) }
    }
  })
}
