import ./library { State }
import ./safety
import ./samples { all_intact, episode, has_edit, pair, recipe, record_of, tangle }

fn checked_plan(record: Record, limit: Seconds, changes: [(Text, State)] = []) -> Plan {
  var survey = all_intact(record)
  for (path, state) in changes { survey.states[path] = state }
  earlier = Instructions { files: Map() }
  plan = propose(record, survey, Blocked(), earlier, limit)
  safety.check(record, survey, Blocked(), earlier, plan)
  plan
}

fn outputs(plan: Plan, path: Str) -> List<Text>? {
  plan.remove.get(path).map(rebuild => rebuild.steps.map(step => step.output))
}

test "a longer limit lets more of an episode go, but never its upload or its live copy" {
  expect checked_plan(episode(), 29s).remove.is_empty()
  expect checked_plan(episode(), 89s).remove.keys() == ["mix"]
  expect checked_plan(episode(), 90s).remove.keys() == ["clean", "mix"]
  expect outputs(checked_plan(episode(), 1000h), "mix") == ["clean", "mix"]
}

test "a file whose tool has gone stays, and others are made from it" {
  var record = episode()
  record.recipes[0].tool = "retired"
  expect checked_plan(record, 1h).remove
    == Map.of_pairs([("mix", Rebuild { sources: ["clean"], steps: [record.recipes[1]] })])
}

test "of a reversible pair, the smaller file survives" {
  expect checked_plan(pair(), 1h).remove.keys() == ["wav"]
}

test "of a pair of one size, the path that sorts first goes, however they're listed" {
  record = record_of([("wav", 10), ("flac", 10)], pair().recipes)
  expect checked_plan(record, 1h).remove.keys() == ["flac"]
}

test "a recording or a retired tool is no way into a loop" {
  var record = pair()
  record.files["upload"] = episode().files.get("upload") else panic("it has one")
  record.recipes.push(each(recipe("wav", [], 1s), recipe("wav", ["upload"], 1s, "retired")))
  expect checked_plan(record, 1h).remove.keys() == ["wav"]
}

test "a whole loop can go if a kept file leads into it" {
  var record = pair()
  record.files["upload"] = episode().files.get("upload") else panic("it has one")
  record.recipes.push(recipe("wav", ["upload"], 60s))
  plan = checked_plan(record, 68s)
  expect outputs(plan, "wav") == ["wav"] and outputs(plan, "flac") == ["wav", "flac"]
}

test "a file that's made from itself stays" {
  expect checked_plan(record_of([("a", 1)], [recipe("a", ["a"], 0s)]), 1h).remove.is_empty()
}

test "a step that two others need is run and counted once" {
  record = record_of(
    [("upload", 1), ("clean", 1), ("left", 1), ("right", 1), ("mix", 1)],
    [
      recipe("mix", ["left", "right"], 1s),
      recipe("left", ["clean"], 1s),
      recipe("right", ["clean"], 1s),
      recipe("clean", ["upload"], 10s),
    ],
  )
  expect outputs(checked_plan(record, 13s), "mix") == ["clean", "left", "right", "mix"]
}

test "a missing file can be a step on the way, but a changed one can't" {
  expect outputs(checked_plan(episode(), 90s, [("clean", :missing)]), "mix") == ["clean", "mix"]
  expect checked_plan(episode(), 1h, [("clean", :changed)]).remove.is_empty()
}

test "an empty record has an empty plan" {
  expect checked_plan(record_of([], []), 0s).remove.is_empty()
}

// Only the upload is there.
fn unlimited_planner(record: Record) -> Planner {
  var survey = all_intact(record)
  for path, edit state in survey.states {
    if path != "upload" { state = :missing }
  }

  Planner.new(record, survey, record.recipes, none, path => survey.is_missing(path))
}

test "the steps for several files make each file once, after its inputs" {
  paths: List<Text> = each(["clean", "listen"], ["listen", "mix", "clean"], ["mix", "listen"])
  expect unlimited_planner(episode()).steps_to(paths) == episode().recipes
}

test "with no limit, there's a way however long it takes" {
  var record = episode()
  for edit way in record.recipes { way.seconds = Duration.from_seconds(Int.max_value()) }
  planner = unlimited_planner(record)
  expect planner.can_make("listen") and not planner.can_make("upload")
}

// The model tries every order of every choice of recipes, and shares no code with the planner.
fn can_make(record: Record, at_hand: [Text], goal: Text, time_left: Duration) -> Bool {
  if time_left < 0s { return false }
  at_hand.has(goal)
    or record.recipes.any(
      next => record.available_tools.has(next.tool)
        and not at_hand.has(next.output)
        and not has_edit(record, next.output)
        and next.inputs.all(input => at_hand.has(input))
        and can_make(record, at_hand + [next.output], goal, time_left - next.seconds)
    )
}

fn can_all_go(record: Record, removed: [Text], limit: Duration) -> Bool {
  kept = record.files.keys().filter(path => not removed.has(path))
  removed.all(path => not record.feeds[0].files.has(path) and can_make(record, kept, path, limit))
}

type Limit = Int where 0 <= it <= 9

test "whatever is removed, a full search can remake in time" (seed: Int, limit: Limit) {
  record = tangle(seed, max_recipes_each: 3, max_inputs: 3)
  expect can_all_go(record, checked_plan(record, 1s * limit).remove.keys(), 1s * limit)
}

// With several recipes of several inputs each, the planner may miss a route, and keep more.
test "the planner removes just what a full search would, largest first" (seed: Int, limit: Limit) {
  (max_recipes_each, max_inputs) = each((1, 3), (3, 1))
  record = tangle(seed, max_recipes_each, max_inputs)
  var removed = List<Text>()
  for entry in record.files.entry_list().sorted_by(entry => -entry.value.bytes) {
    if can_all_go(record, removed + [entry.key], 1s * limit) { removed.push(entry.key) }
  }

  expect checked_plan(record, 1s * limit).remove.keys() == removed.sorted()
}

test "plans are safe when files are missing or changed" (
  seed: Int,
  limit: Limit,
  states: [State; 3],
) {
  changes: List<(Text, State)> = [("a", states[0]), ("b", states[1]), ("c", states[2])]
  _ = checked_plan(tangle(seed, max_recipes_each: 3, max_inputs: 3), 1s * limit, changes)
}

test "after any number of runs, every removed file can be remade in time" (
  seed: Int,
  limits: [Limit; 3],
) {
  record = tangle(seed, max_recipes_each: 3, max_inputs: 3)
  var survey = all_intact(record), saved = Instructions { files: Map() }, longest = 0
  for limit in limits {
    plan = propose(record, survey, Blocked(), saved, 1s * limit)
    safety.check(record, survey, Blocked(), saved, plan)
    saved = saved.after(record, survey, plan)
    for path, _ in plan.remove { survey.states[path] = :missing }

    longest = max(longest, limit)
    gone = record.files.keys().filter(path => survey.is_missing(path))
    expect can_all_go(record, gone, 1s * longest)
    expect saved.files.keys().sorted() == gone
    expect saved.files.all((_, rebuild) => not rebuild.sources.any(source => gone.has(source)))
  }
}
