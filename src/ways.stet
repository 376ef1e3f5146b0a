// The ways back to the wanted files, from what's in the library now.
import ./faults { Barred, Fault }
import ./library { Survey }
import ./planner { Planner }
import ./record { Recipe, Record }

// The steps for the wanted files that can come back, and the reasons for those that can't.
pub data Choice { steps: List<Recipe>, lost: Map<Text, Fault> }

// `wanted` is in order of path.
pub fn choose(record: Record, survey: Survey, barred: Barred, wanted: [Text]) -> Choice {
  recipes = usable_recipes(record, survey, barred, wanted)
  planner = Planner.new(record, survey, recipes, limit: none)
  steps = planner.steps_to(wanted.filter(path => planner.can_make(path)))

  lost = files_behind(recipes, wanted).filter(path => not is_at_hand(survey, planner, path))
  failing = recipes.filter(recipe => lost.has(recipe.output))
  found = faults.trace(record, survey, barred, failing, lost)
  Choice { steps, lost: Map.of_pairs(wanted.filter_map(path => (path, try found.get(path)))) }
}

fn is_at_hand(survey: Survey, planner: Planner, path: Str) -> Bool {
  survey.is_intact(path) or planner.can_make(path)
}

// The recipes that may be run and could help, in the record's order.
fn usable_recipes(record: Record, survey: Survey, barred: Barred, wanted: [Text]) -> List<Recipe> {
  allowed = record.runnable_recipes()
    .keys()
    .filter(recipe => survey.is_missing(recipe.output) and not barred.has(recipe.output))
  behind = files_behind(allowed, wanted)
  allowed.filter(recipe => behind.has(recipe.output))
}

// These files, and all that they could be made from by these recipes.
fn files_behind(recipes: [Recipe], files: [Text]) -> Set<Text> {
  makers = recipes.group_by(recipe => recipe.output)
  var found = Set.of(files), waiting = copy files
  while waiting.pop() is some(path) {
    for recipe in makers.get(path) else continue {
      for input in recipe.inputs {
        if found.add(input) { waiting.push(input) }
      }
    }
  }

  found
}
