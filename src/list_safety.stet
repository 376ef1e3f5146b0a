// Says what makes a list of work sound, and checks lists against that. The code that makes a list
// isn't proved, so none is printed on its word.
import ./instructions { Instructions }
import ./library { State, Survey }
import ./record { Record }
import ./worklist { Step, WorkList }

// It's there and matches the record, by its digest too if it has one.
pub spec fn is_verified(survey: Survey, path: Text) -> Bool {
  survey.states.get(path) == :intact and not survey.unread.has(path)
}

// One of the first `count` steps makes it.
pub spec fn is_made(steps: [Step], count: Int, path: Text) -> Bool {
  any at, step in steps { at < count and step.recipe.output == path }
}

// One of the first `count` steps deletes it.
pub spec fn is_deleted(steps: [Step], count: Int, path: Text) -> Bool {
  any at, step in steps { at < count and step.delete.has(path) }
}

// It's there once the first `count` steps are done.
pub spec fn is_there(survey: Survey, steps: [Step], count: Int, path: Text) -> Bool {
  (is_verified(survey, path) or is_made(steps, count, path)) and not is_deleted(steps, count, path)
}

// The step has its inputs, makes a file for the first time, and deletes only files that earlier
// steps have made, once each.
spec fn can_be_next(survey: Survey, steps: [Step], at: Int, step: Step) -> Bool {
  (every input in step.recipe.inputs { is_there(survey, steps, at, input) })
    and not is_made(steps, at, step.recipe.output)
    and (every path in step.delete { is_made(steps, at, path) and not is_deleted(steps, at, path) })
    and is_distinct(step.delete)
}

pub spec fn can_be_followed(survey: Survey, steps: [Step]) -> Bool {
  every at, step in steps { can_be_next(survey, steps, at, step) }
}

spec fn is_distinct(paths: [Text]) -> Bool {
  every at, path in paths { not paths[..at].has(path) }
}

// Each step is a recorded one that can be run, and makes a file that may be made. That file is
// missing, or else it's spoiled and the step renames it first.
pub spec fn all_allowed(
  record: Record,
  survey: Survey,
  earlier: Instructions,
  steps: [Step],
) -> Bool {
  every step in steps {
    record.can_run(step.recipe)
      and survey.states.get(step.recipe.output)
        == if step.rename_to is none { State.missing } else { State.spoiled }
      and not record.is_edited(step.recipe.output)
      and not earlier.is_stranded(record, survey, step.recipe.output)
  }
}

pub spec fn spares_protected(record: Record, steps: [Step]) -> Bool {
  every step in steps {
    every path in step.delete {
      not record.is_live(path) and record.files.get(path)?.keep != true
    }
  }
}

// Only a promised file is renamed, to FILE.old. The record doesn't list that, so no step makes it.
pub spec fn renames_safely(record: Record, steps: [Step], promised: [Text]) -> Bool {
  every step in steps {
    if step.rename_to is some(name) {
      promised.has(step.recipe.output)
        and name == "{step.recipe.output}.old"
        and not record.files.has(name)
    }
  }
}

pub spec fn brings_back(survey: Survey, steps: [Step], files: [Text]) -> Bool {
  every path in files { is_there(survey, steps, steps.size, path) }
}

spec fn bytes_of(record: Record, path: Text) -> Int { record.files.get(path)?.bytes else 0 }

// The space that made files take once these steps are done.
spec fn bytes_after(record: Record, steps: [Step]) -> Int {
  steps.sum(
    step => bytes_of(record, step.recipe.output) - step.delete.sum(path => bytes_of(record, path))
  )
}

// A step's output has to fit before anything is deleted after it.
pub spec fn fits(record: Record, list: WorkList) -> Bool {
  every at, step in list.steps {
    bytes_after(record, list.steps[..at]) + bytes_of(record, step.recipe.output) <= list.peak_bytes
  }
}

// `promised` are the wanted files that aren't reported.
pub spec fn is_sound(
  record: Record,
  survey: Survey,
  earlier: Instructions,
  promised: [Text],
  list: WorkList,
) -> Bool {
  all_allowed(record, survey, earlier, list.steps)
    and can_be_followed(survey, list.steps)
    and brings_back(survey, list.steps, promised)
    and spares_protected(record, list.steps)
    and renames_safely(record, list.steps, promised)
    and fits(record, list)
}

// Whatever was at a path when the library was looked at, even a changed file or a link, is neither
// written over nor deleted. A step only writes there once it has renamed a spoiled file.
pub proof fn touches_nothing_that_was_there(
  record: Record,
  survey: Survey,
  earlier: Instructions,
  promised: [Text],
  list: WorkList,
  path: Text,
) {
  require is_sound(record, survey, earlier, promised, list), survey.states.get(path) != :missing
  claim every step in list.steps {
    not step.delete.has(path)
      and if step.recipe.output == path {
        survey.states.get(path) == :spoiled and step.rename_to is not none
      }
  }
}

// A rename loses no file: nothing is written at the new name, and the old name has a file again at
// the end. It needs every file that has a state to be listed, as a survey's are.
pub proof fn renames_lose_nothing(
  record: Record,
  survey: Survey,
  earlier: Instructions,
  promised: [Text],
  list: WorkList,
) {
  require is_sound(record, survey, earlier, promised, list)
  require every path, _ in survey.states { record.files.has(path) }
  claim every step in list.steps {
    if step.rename_to is some(name) {
      is_there(survey, list.steps, list.steps.size, step.recipe.output)
        and every other in list.steps { other.recipe.output != name and not other.delete.has(name) }
    }
  }
}

pub fn passes(
  record: Record,
  survey: Survey,
  earlier: Instructions,
  promised: [Text],
  list: WorkList,
) -> Bool {
  claim result == is_sound(record, survey, earlier, promised, list)

  check_allowed(record, survey, earlier, list.steps)
    and check_following(survey, list.steps, promised)
    and check_protected(record, list.steps)
    and check_renames(record, list.steps, promised)
    and check_space(record, list)
}

fn check_allowed(record: Record, survey: Survey, earlier: Instructions, steps: [Step]) -> Bool {
  claim result == all_allowed(record, survey, earlier, steps)

  runnable = record.runnable_recipes()
  edited = record.edited_files()
  stranded = earlier.stranded_files(record, survey)
  steps.all(
    step => runnable.has(step.recipe)
      and is_clear_for(survey, step)
      and not edited.has(step.recipe.output)
      and not stranded.has(step.recipe.output)
  )
}

fn is_clear_for(survey: Survey, step: Step) -> Bool {
  path = step.recipe.output
  if step.rename_to is none { survey.is_missing(path) } else { survey.is_spoiled(path) }
}

fn check_following(survey: Survey, steps: [Step], promised: [Text]) -> Bool {
  claim result == (can_be_followed(survey, steps) and brings_back(survey, steps, promised))

  var made = Set<Text>(), deleted = Set<Text>()
  for at, step in steps {
    invariant every path: Text { made.has(path) == is_made(steps, at, path) }
    invariant every path: Text { deleted.has(path) == is_deleted(steps, at, path) }
    invariant every done in 0..at { can_be_next(survey, steps, done, steps[done]) }

    if not step.recipe.inputs.all(input => is_at_hand(survey, made, deleted, input)) {
      return false
    }

    if not step.delete.all(path => made.has(path) and not deleted.has(path)) { return false }
    if made.has(step.recipe.output) or has_repeat(step.delete) { return false }
    made.add(step.recipe.output)
    deleted.extend(step.delete)
  }

  promised.all(path => is_at_hand(survey, made, deleted, path))
}

fn is_at_hand(survey: Survey, made: Set<Text>, deleted: Set<Text>, path: Text) -> Bool {
  ((survey.is_intact(path) and not survey.unread.has(path)) or made.has(path))
    and not deleted.has(path)
}

fn has_repeat(paths: [Text]) -> Bool {
  claim result == not is_distinct(paths)

  var seen = Set<Text>()
  for at, path in paths {
    invariant every other: Text { seen.has(other) == paths[..at].has(other) }

    if not seen.add(path) { return true }
  }

  false
}

fn check_protected(record: Record, steps: [Step]) -> Bool {
  claim result == spares_protected(record, steps)

  live = record.live_files()
  steps.all(
    step => step.delete.all(path => not live.has(path) and record.files.get(path)?.keep != true)
  )
}

fn check_renames(record: Record, steps: [Step], promised: [Text]) -> Bool {
  claim result == renames_safely(record, steps, promised)

  staying = Set.of(promised)
  for step in steps {
    name = step.rename_to else continue
    path = step.recipe.output
    if not staying.has(path) or name != "{path}.old" or record.files.has(name) { return false }
  }

  true
}

fn check_space(record: Record, list: WorkList) -> Bool {
  claim result == fits(record, list)

  var in_use: i128 = 0
  for at, step in list.steps {
    invariant in_use == bytes_after(record, list.steps[..at])

    in_use += record.size_of(step.recipe.output)
    if in_use > list.peak_bytes { return false }
    in_use -= step.delete.sum(path => i128(record.size_of(path)))
  }

  true
}
