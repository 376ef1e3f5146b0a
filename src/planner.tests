import ./library { State }
import ./safety
import ./samples { all_intact, episode, pair, recipe, record_of }

fn checked_plan(record: Record, limit: Seconds, changes: [(Text, State)] = []) -> Plan {
  var survey = all_intact(record)
  for (path, state) in changes { survey.states[path] = state }
  plan = propose(record, survey, limit)
  safety.check(record, survey, plan)
  plan
}

fn outputs(plan: Plan, path: Str) -> List<Text>? {
  plan.remove.get(path).map(rebuild => rebuild.steps.map(step => step.output))
}

test "a longer limit lets more of an episode go, but never its upload or its live copy" {
  expect checked_plan(episode(), 29s).remove.is_empty()
  expect checked_plan(episode(), 89s).remove.keys() == ["mix"]
  expect checked_plan(episode(), 90s).remove.keys() == ["clean", "mix"]
  expect outputs(checked_plan(episode(), 1000h), "mix") == ["clean", "mix"]
}

test "a file whose tool has gone stays, and others are made from it" {
  var record = episode()
  record.recipes[0].tool = "retired"
  expect checked_plan(record, 1h).remove
    == Map.of_pairs([("mix", Rebuild { sources: ["clean"], steps: [record.recipes[1]] })])
}

test "of a reversible pair, the smaller file survives" {
  expect checked_plan(pair(), 1h).remove.keys() == ["wav"]
}

test "a whole loop can go if a kept file leads into it" {
  var record = pair()
  record.files["upload"] = episode().files.get("upload") else panic("it has one")
  record.recipes.push(recipe("wav", ["upload"], 60s))
  plan = checked_plan(record, 68s)
  expect outputs(plan, "wav") == ["wav"] and outputs(plan, "flac") == ["wav", "flac"]
}

test "a file that's made from itself stays" {
  expect checked_plan(record_of([("a", 1)], [recipe("a", ["a"], 0s)]), 1h).remove.is_empty()
}

test "a step that two others need is run and counted once" {
  record = record_of(
    [("upload", 1), ("clean", 1), ("left", 1), ("right", 1), ("mix", 1)],
    [
      recipe("mix", ["left", "right"], 1s),
      recipe("left", ["clean"], 1s),
      recipe("right", ["clean"], 1s),
      recipe("clean", ["upload"], 10s),
    ],
  )
  expect outputs(checked_plan(record, 13s), "mix") == ["clean", "left", "right", "mix"]
}

test "a missing file can be a step on the way, but a changed one can't" {
  expect outputs(checked_plan(episode(), 90s, [("clean", :missing)]), "mix") == ["clean", "mix"]
  expect checked_plan(episode(), 1h, [("clean", :changed)]).remove.is_empty()
}

test "an empty record has an empty plan" {
  expect checked_plan(record_of([], []), 0s).remove.is_empty()
}
