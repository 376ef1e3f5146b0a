// Says what makes a plan safe, and checks plans against that. The planner only proposes, and a
// saved plan may be stale or edited, so nothing is removed on the word of either.
import ./bars { Bar }
import ./folders { Blocked }
import ./instructions { Instructions }
import ./library { Survey }
import ./plan { Plan, Rebuild }
import ./record { Recipe, Record }

pub spec fn is_kept(survey: Survey, plan: Plan, path: Text) -> Bool {
  survey.states.get(path) == :intact and not plan.remove.has(path)
}

// Nothing will be at this path once the plan is applied, so a step may write there.
pub spec fn is_vacant(survey: Survey, plan: Plan, path: Text) -> Bool {
  survey.states.get(path) == :missing
    or (survey.states.get(path) == :intact and plan.remove.has(path))
}

// Each step needs only the sources and what earlier steps made.
pub spec fn is_ordered(rebuild: Rebuild) -> Bool {
  every at, step in rebuild.steps {
    every input in step.inputs {
      rebuild.sources.has(input) or any before in 0..at { rebuild.steps[before].output == input }
    }
  }
}

pub spec fn total_micros(steps: [Recipe]) -> Int { steps.sum(step => step.seconds.micros()) }

// Once the plan is applied, following `rebuild` leads to `path` within the limit.
pub spec fn leads_to(survey: Survey, plan: Plan, path: Text, rebuild: Rebuild) -> Bool {
  (rebuild.steps.last() is some(last) and last.output == path)
    and (every source in rebuild.sources { is_kept(survey, plan, source) })
    and (every step in rebuild.steps { is_vacant(survey, plan, step.output) })
    and is_ordered(rebuild)
    and total_micros(rebuild.steps) <= plan.limit.micros()
}

pub spec fn all_remade(
  record: Record,
  survey: Survey,
  blocked: Blocked,
  plan: Plan,
  files: Map<Text, Rebuild>,
) -> Bool {
  every path, rebuild in files {
    leads_to(survey, plan, path, rebuild) and every step in rebuild.steps {
      record.can_run(step) and not record.is_edited(step.output) and not blocked.has(step.output)
    }
  }
}

pub spec fn all_may_go(record: Record, plan: Plan) -> Bool {
  every path, _ in plan.remove {
    not record.is_live(path) and record.files.get(path) is some(file) and not file.keep
  }
}

// A file that an earlier run removed, and that isn't back, loses none of its sources, unless the
// plan has new steps for it.
pub spec fn spares(earlier: Instructions, survey: Survey, plan: Plan) -> Bool {
  every path, rebuild in earlier.files {
    survey.states.get(path) == :intact
      or plan.remove.has(path)
      or plan.revise.has(path)
      or every source in rebuild.sources { not plan.remove.has(source) }
  }
}

// No step makes a stranded file, so none gets new steps, or is a step on the way to another.
pub spec fn avoids_stranded(
  record: Record,
  survey: Survey,
  earlier: Instructions,
  files: Map<Text, Rebuild>,
) -> Bool {
  every _, rebuild in files {
    every step in rebuild.steps { not earlier.is_stranded(record, survey, step.output) }
  }
}

// A held file stays, and so do its sources.
pub spec fn spares_held(record: Record, survey: Survey, earlier: Instructions, plan: Plan) -> Bool {
  every path, rebuild in earlier.files {
    if earlier.is_held(record, survey, path) {
      not plan.remove.has(path) and every source in rebuild.sources { not plan.remove.has(source) }
    }
  }
}

pub spec fn is_safe(
  record: Record,
  survey: Survey,
  blocked: Blocked,
  earlier: Instructions,
  plan: Plan,
) -> Bool {
  all_may_go(record, plan)
    and all_remade(record, survey, blocked, plan, plan.remove)
    and all_remade(record, survey, blocked, plan, plan.revise)
    and avoids_stranded(record, survey, earlier, plan.remove)
    and avoids_stranded(record, survey, earlier, plan.revise)
    and spares(earlier, survey, plan)
    and spares_held(record, survey, earlier, plan)
}

// No loop of conversions loses all of its files. `group` is any set of files that can only be made
// from one another, such as a WAV and its FLAC. It may have other recipes that can't be run, such
// as the WAV's recording.
pub proof fn one_of_a_loop_survives(
  record: Record,
  survey: Survey,
  blocked: Blocked,
  earlier: Instructions,
  plan: Plan,
  group: [Text],
  removed: Text,
) {
  require is_safe(record, survey, blocked, earlier, plan),
    group.has(removed),
    plan.remove.has(removed)
  require every recipe in record.recipes {
    if group.has(recipe.output) and record.can_run(recipe) {
      any input in recipe.inputs { group.has(input) }
    }
  }

  claim any path in group { is_kept(survey, plan, path) }

  if plan.remove.get(removed) is some(rebuild) {
    starts_inside(rebuild, group, rebuild.steps.size - 1)
  }
}

// Walks back from a step that makes one of the group, until it reaches a source in the group.
proof fn starts_inside(rebuild: Rebuild, group: [Text], at: Int) {
  require 0 <= at < rebuild.steps.size, group.has(rebuild.steps[at].output), is_ordered(rebuild)
  require every step in rebuild.steps {
    if group.has(step.output) {
      any input in step.inputs { group.has(input) }
    }
  }

  claim any source in rebuild.sources { group.has(source) }
  decreases at

  if rebuild.steps[..at].find_where(step => group.has(step.output)) is some(before) {
    starts_inside(rebuild, group, before)
  }
}

pub type Flaw =
  | live
  | marked_keep
  | held
  | unrecorded
  | not_as_recorded
  | never_made
  | source_not_kept(Text)
  | cannot_run(Recipe)
  | makes_barred(path: Text, bar: Bar)
  | overwrites(Text)
  | out_of_order
  | too_slow
  | needed_by(Text)

pub Flaw is Shown {
  fn text(self) -> LogLine {
    match self {
      :live => "it's in a live feed"
      :marked_keep => "the record says to keep it"
      :held => "it's back, and what it was made from has changed since it went"
      :unrecorded => "it isn't in the record"
      :not_as_recorded => "what's at its path isn't what the plan expects"
      :never_made => "its steps don't end by making it"
      :source_not_kept(path) =>
        "it needs {path}, which is missing, changed, linked or being removed"
      :cannot_run(step) =>
        "the record has no available recipe like its {step.tool} step for {step.output}"
      :makes_barred(path, :edited) =>
        "its steps would leave out the edit that was made to {path} in place"
      :makes_barred(path, :stranded(_)) =>
        "its steps make {path}, whose source has changed since it went"
      :makes_barred(path, :blocked(folder)) =>
        "its steps make {path}, but the folder {folder} would be blocked by a file"
      :overwrites(path) | :makes_barred(path, :unmovable(_)) =>
        "its steps would overwrite {path}, which has to stay"
      :out_of_order => "one of its steps needs a file that hasn't been made yet"
      :too_slow => "remaking it would take longer than the limit"
      :needed_by(path) => "the instructions for {path}, which was removed earlier, need it"
    }
  }
}

pub data Unsafe { path: Text, flaw: Flaw }

pub Unsafe is Shown {
  fn text(self) -> LogLine { "the plan isn't safe for {@path}: {@flaw}" }
}

pub fn check(record: Record, survey: Survey, blocked: Blocked, earlier: Instructions, plan: Plan) {
  claim succeeds == is_safe(record, survey, blocked, earlier, plan)

  check_removals(record, plan)
  check_rebuilds(record, survey, blocked, plan, plan.remove)
  check_rebuilds(record, survey, blocked, plan, plan.revise)
  check_stranded(record, survey, earlier, plan.remove)
  check_stranded(record, survey, earlier, plan.revise)
  check_earlier(earlier, survey, plan)
  check_held(record, survey, earlier, plan)
}

fn check_removals(record: Record, plan: Plan) {
  claim succeeds == all_may_go(record, plan)

  live = record.live_files()
  for path, _ in plan.remove {
    file = record.files.get(path) else fail Unsafe { path, flaw: :unrecorded }
    if live.has(path) { fail Unsafe { path, flaw: :live } }
    if file.keep { fail Unsafe { path, flaw: :marked_keep } }
  }
}

fn check_earlier(earlier: Instructions, survey: Survey, plan: Plan) {
  claim succeeds == spares(earlier, survey, plan)

  for path, rebuild in earlier.files {
    if survey.is_intact(path) or plan.remove.has(path) or plan.revise.has(path) { continue }
    for source in rebuild.sources {
      if plan.remove.has(source) { fail Unsafe { path: source, flaw: :needed_by(path) } }
    }
  }
}

fn check_held(record: Record, survey: Survey, earlier: Instructions, plan: Plan) {
  claim succeeds == spares_held(record, survey, earlier, plan)

  held = earlier.held_files(record, survey)
  for path, rebuild in earlier.files {
    if not held.has(path) { continue }
    if plan.remove.has(path) { fail Unsafe { path, flaw: :held } }
    for source in rebuild.sources {
      if plan.remove.has(source) { fail Unsafe { path: source, flaw: :needed_by(path) } }
    }
  }
}

fn check_stranded(
  record: Record,
  survey: Survey,
  earlier: Instructions,
  files: Map<Text, Rebuild>,
) {
  claim succeeds == avoids_stranded(record, survey, earlier, files)

  stranded = earlier.stranded_files(record, survey)
  for path, rebuild in files {
    for step in rebuild.steps {
      if stranded.get(step.output) is some(replaced) {
        fail Unsafe { path, flaw: :makes_barred(step.output, :stranded(replaced)) }
      }
    }
  }
}

fn check_rebuilds(
  record: Record,
  survey: Survey,
  blocked: Blocked,
  plan: Plan,
  files: Map<Text, Rebuild>,
) {
  claim succeeds == all_remade(record, survey, blocked, plan, files)

  runnable = record.runnable_recipes()
  edited = record.edited_files()
  for path, rebuild in files {
    if find_flaw(runnable, edited, blocked, survey, plan, path, rebuild) is some(flaw) {
      fail Unsafe { path, flaw }
    }
  }
}

// Says why these steps wouldn't remake `path` once the plan is applied, if they wouldn't.
pub fn find_flaw(
  runnable: Set<Recipe>,
  edited: Set<Text>,
  blocked: Blocked,
  survey: Survey,
  plan: Plan,
  path: Text,
  rebuild: Rebuild,
) -> Flaw? {
  claim (result is none)
    == (leads_to(survey, plan, path, rebuild)
      and rebuild.steps.all(
        step => runnable.has(step) and not edited.has(step.output) and not blocked.has(step.output)
      ))

  if rebuild.steps.last()?.output != path { return :never_made }
  for source in rebuild.sources {
    if not survey.is_intact(source) or plan.remove.has(source) { return :source_not_kept(source) }
  }

  for step in rebuild.steps {
    if not runnable.has(step) { return :cannot_run(step) }
    if edited.has(step.output) { return :makes_barred(step.output, :edited) }
    is_removed = survey.is_intact(step.output) and plan.remove.has(step.output)
    if not is_removed and not survey.is_missing(step.output) {
      return if step.output == path { :not_as_recorded } else { :overwrites(step.output) }
    }

    if blocked.get(step.output) is some(folder) {
      return :makes_barred(step.output, :blocked(folder))
    }
  }

  if not can_follow(rebuild) { return :out_of_order }
  if not fits(rebuild.steps, plan.limit) { return :too_slow }
  none
}

fn can_follow(rebuild: Rebuild) -> Bool {
  claim result == is_ordered(rebuild)

  var at_hand = Set.of(rebuild.sources)
  for at, step in rebuild.steps {
    invariant every path: Text {
      at_hand.has(path)
        == (rebuild.sources.has(path)
          or any before in 0..at { rebuild.steps[before].output == path })
    }

    if not step.inputs.all(input => at_hand.has(input)) { return false }
    at_hand.add(step.output)
  }

  true
}

// Adds up in an i128, since a sum of Durations stops at the largest one.
fn fits(steps: [Recipe], limit: Duration) -> Bool {
  claim result == (total_micros(steps) <= limit.micros())

  steps.sum(step => i128(step.seconds.micros())) <= limit.micros()
}
