// The ways back to the wanted files, from what's in the library now.
import ./bars { Barred }
import ./faults { Fault }
import ./instructions { Instructions }
import ./library { Survey }
import ./planner { Planner }
import ./record { Recipe, Record }

// The steps for the wanted files that can come back, and the reasons for those that can't.
pub data Choice { steps: List<Recipe>, lost: Map<Text, Fault> }

// `wanted` is in order of path.
pub fn choose(
  record: Record,
  survey: Survey,
  earlier: Instructions,
  barred: Barred,
  wanted: [Text],
) -> Choice {
  recipes = usable_recipes(record, survey, barred, wanted)
  planner = planner_for(record, survey, recipes)
  goals = wanted.filter(path => planner.can_make(path))
  var steps = planner.steps_to(goals)

  // The search may miss a way that's quicker because its steps share a file, and `plan` may have
  // saved such a way when there were other files to start from.
  if goals is [only] and earlier.files.get(only) is some(rebuild) {
    saved = Set.of(rebuild.steps)
    by_saved = planner_for(record, survey, recipes.filter(recipe => saved.has(recipe)))
    if by_saved.can_make(only) { steps = quicker(steps, by_saved.steps_to(goals)) }
  }

  lost = files_behind(recipes, wanted).filter(path => not is_obtainable(survey, planner, path))
  failing = recipes.filter(recipe => lost.has(recipe.output))
  found = faults.trace(record, survey, barred, failing, lost)
  Choice { steps, lost: Map.of_pairs(wanted.filter_map(path => (path, try found.get(path)))) }
}

// The wanted files, and those on any way to a missing or spoiled one that could be taken.
pub fn files_involved(
  record: Record,
  survey: Survey,
  barred: Barred,
  wanted: [Text],
) -> List<Text> {
  recipes = usable_recipes(record, survey, barred, wanted)
  planner = planner_for(record, survey, recipes)
  possible =
    recipes.filter(recipe => recipe.inputs.all(path => is_obtainable(survey, planner, path)))
  files_behind(possible, wanted).keys()
}

// Unlike a plan, a list has no limit, and can rename a spoiled file to make room.
fn planner_for(record: Record, survey: Survey, take recipes: List<Recipe>) -> Planner {
  Planner.new(record, survey, recipes, none, path => survey.has_room_for(path))
}

// A tie goes to the first.
fn quicker(take first: List<Recipe>, take second: List<Recipe>) -> List<Recipe> {
  if second.sum(step => step.seconds) < first.sum(step => step.seconds) { second } else { first }
}

fn is_obtainable(survey: Survey, planner: Planner, path: Str) -> Bool {
  survey.is_intact(path) or planner.can_make(path)
}

// The recipes that may be run and could help, in the record's order.
fn usable_recipes(record: Record, survey: Survey, barred: Barred, wanted: [Text]) -> List<Recipe> {
  allowed = record.runnable_recipes()
    .keys()
    .filter(recipe => survey.has_room_for(recipe.output) and not barred.has(recipe.output))
  behind = files_behind(allowed, wanted)
  allowed.filter(recipe => behind.has(recipe.output))
}

// These files, and all that they could be made from by these recipes.
fn files_behind(recipes: [Recipe], files: [Text]) -> Set<Text> {
  makers = recipes.group_by(recipe => recipe.output)
  var found = Set.of(files), waiting = copy files
  while waiting.pop() is some(path) {
    for recipe in makers.get(path) else continue {
      for input in recipe.inputs {
        if found.add(input) { waiting.push(input) }
      }
    }
  }

  found
}
