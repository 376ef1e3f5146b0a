import ./library { State }
import ./samples { all_intact, episode, pair, recipe }

// Removes the episode's cleaned track and its mix, which then takes 90 s to remake.
fn deep_plan(limit: Duration = 90s) -> Plan {
  steps = episode().recipes
  Plan {
    limit,
    remove: Map.of_pairs([
      ("mix", Rebuild { sources: ["upload"], steps: copy steps[..2] }),
      ("clean", Rebuild { sources: ["upload"], steps: copy steps[..1] }),
    ]),
  }
}

fn flaw_in(record: Record, plan: Plan, changes: [(Text, State)] = []) -> Flaw? {
  var survey = all_intact(record)
  for (path, state) in changes { survey.states[path] = state }
  check(record, survey, Blocked(), Instructions { files: Map() }, plan) catch e { return e.flaw }
  none
}

test "the limit counts intermediate steps, and may be met exactly" {
  expect flaw_in(episode(), deep_plan(90s)) is none
  expect flaw_in(episode(), deep_plan(90s - 1us)) == :too_slow
}

test "times too long for a Duration don't slip under the largest limit" {
  ages = Duration.from_seconds(Int.max_value())
  expect not fits([recipe("a", ["b"], ages), recipe("c", ["a"], ages)], ages)
}

test "a file that's live, marked or unrecorded stays" {
  var live = episode(), marked = episode(), unrecorded = episode()
  live.feeds[0].files.push("mix")
  if edit marked.files.get("mix") is some(file) { file.keep = true }
  _ = unrecorded.files.swap_remove("mix")
  expect flaw_in(live, deep_plan()) == :live
  expect flaw_in(marked, deep_plan()) == :marked_keep
  expect flaw_in(unrecorded, deep_plan()) == :unrecorded
}

test "a source has to be intact" {
  expect flaw_in(episode(), deep_plan(), [
    ("upload", each(State.missing, State.changed, State.linked)),
  ]) == :source_not_kept("upload")
}

test "a changed file can't go, but one that has already gone is no obstacle" {
  expect flaw_in(episode(), deep_plan(), [("mix", :changed)]) == :not_as_recorded
  expect flaw_in(episode(), deep_plan(), [("clean", :changed)]) == :overwrites("clean")
  expect flaw_in(episode(), deep_plan(), [("mix", :missing)]) is none
}

test "a step needs its tool, and has to be just as recorded" {
  expect flaw_in(Record { ..episode(), available_tools: [] }, deep_plan()) is some(:cannot_run(_))

  var plan = deep_plan()
  if edit plan.remove.get("mix") is some(rebuild) { rebuild.steps[0].seconds = 1s }
  expect flaw_in(episode(), plan) is some(:cannot_run(_))
}

test "a file that was edited in place can't be made, by any tool, but can be a source" {
  (path, flaw): (Text, Flaw?) = each(
    ("mix", :makes_barred("mix", :edited)),
    ("clean", :makes_barred("clean", :edited)),
    ("upload", none),
  )
  var record = episode()
  record.recipes.push(recipe(path, ["listen", path], 1s, each("sox", "retired")))
  expect flaw_in(record, deep_plan()) == flaw
}

test "steps have to be complete and in order" {
  [clean, mix, _] = episode().recipes else panic("an episode has three recipes")
  (steps, flaw): (List<Recipe>, Flaw) = each(
    ([], :never_made),
    ([clean], :never_made),
    ([mix], :out_of_order),
    ([mix, clean, mix], :out_of_order),
  )
  var plan = deep_plan(1h)
  plan.remove["mix"] = Rebuild { sources: ["upload"], steps }
  expect flaw_in(episode(), plan) == flaw
}

test "two files can't each be removed in favor of the other" {
  [to_wav, to_flac] = pair().recipes else panic("a pair has two recipes")
  var plan = Plan { limit: 1h, remove: Map() }
  plan.remove["wav"] = Rebuild { sources: ["flac"], steps: [to_wav] }
  expect flaw_in(pair(), plan) is none

  plan.remove["flac"] = Rebuild { sources: ["wav"], steps: [to_flac] }
  expect flaw_in(pair(), plan) == :source_not_kept("flac")

  plan.remove["wav"] = Rebuild { sources: [], steps: [to_flac, to_wav] }
  expect flaw_in(pair(), plan) == :out_of_order
}
