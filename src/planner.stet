// Chooses the files to remove. Nothing here is proved, since `safety.check` has the last word.
import ./bars
import ./folders { Blocked }
import ./instructions { Instructions }
import ./library { Survey }
import ./plan { Plan, Rebuild }
import ./record { Recipe, Record, Seconds }
import ./routes { Routes, Rule }

// Tries each file once, the largest first, and removes it if everything can still be remade.
pub fn propose(
  record: Record,
  survey: Survey,
  blocked: Blocked,
  earlier: Instructions,
  limit: Seconds,
) -> Plan {
  var barred = bars.edited_or_stranded(record, survey, earlier)
  bars.add_blocked(edit barred, blocked)
  recipes = record.runnable_recipes().keys().filter(recipe => not barred.has(recipe.output))
  var planner = Planner.new(record, survey, recipes, limit, path => survey.is_missing(path))
  held = earlier.held_files(record, survey)
  var protected = record.live_files().union(held)
  var owed = List<Text>()
  for path, rebuild in earlier.files {
    if held.has(path) { protected.extend(rebuild.sources) }
    if survey.is_intact(path) { continue }
    if planner.numbers.get(path) is some(file) and planner.routes.try_owe(file) {
      owed.push(path)
    } else {
      // There are no new steps to give it, so its old ones have to stay as good as they are.
      protected.extend(rebuild.sources)
    }
  }

  var candidates = record.files
    .filter((path, file) => survey.is_intact(path) and not file.keep and not protected.has(path))
    .entry_list()
  candidates.sort_by(entry => (-entry.value.bytes, entry.key[..]))

  var removed = List<Text>()
  for entry in candidates {
    if planner.routes.try_remove(planner.number_of(entry.key)) { removed.push(entry.key) }
  }

  revise = planner.rebuilds_of(owed).filter(
    (path, rebuild) => not (earlier.files.get(path) is some(saved)
      and saved.has_same_steps(rebuild))
  )
  Plan { limit, remove: planner.rebuilds_of(removed.sorted()), revise }
}

// Translates between the record's paths and recipes, and the numbers that Routes knows them by.
pub type Planner { numbers: Map<Text, Size>, recipes: List<Recipe>, routes: Routes }

// Finds a way by these recipes to each file that a step has room to make. Of two ways that are as
// quick, the first is used.
pub fn Planner.new(
  record: Record,
  survey: Survey,
  take recipes: List<Recipe>,
  limit: Duration?,
  has_room: fn(Str) -> Bool,
) -> Planner {
  paths = record.files.keys()
  var numbers = Map<Text, Size>(), to_make = List<Size>()
  for number, path in paths {
    numbers[path] = number
    if has_room(path) { to_make.push(number) }
  }

  rules = recipes.map(recipe => Rule {
    output: number_in(numbers, recipe.output),
    inputs: recipe.inputs.map(input => number_in(numbers, input)),
    time: recipe.seconds,
  })

  // Any other file that isn't intact gets no route, so nothing is made from it or over it.
  var routes = Routes.new(paths.map(path => survey.is_intact(path)), rules, limit)
  routes.find_routes(to_make)
  Planner { numbers, recipes, routes }
}

fn number_in(numbers: Map<Text, Size>, path: Str) -> Size {
  numbers.get(path) else panic("a record's recipes only name its files")
}

fn Planner.number_of(self, path: Str) -> Size { number_in(@numbers, path) }

pub fn Planner.can_make(self, path: Str) -> Bool { @routes.has_route(@number_of(path)) }

// Takes the files in turn, each after the steps for its inputs, and makes no file twice.
pub fn Planner.steps_to(self, paths: [Text]) -> List<Recipe> {
  @routes.steps_to(paths.map(path => @number_of(path))).map(rule => @recipes[rule])
}

fn Planner.rebuilds_of(self, paths: [Text]) -> Map<Text, Rebuild> {
  Map.of(paths, path => (path, @rebuild_of(path)))
}

fn Planner.rebuild_of(self, path: Str) -> Rebuild {
  steps = @steps_to([path])
  var sources = Set<Text>()
  for step in steps {
    for input in step.inputs {
      if @routes.is_kept(@number_of(input)) { sources.add(input) }
    }
  }

  Rebuild { sources: sources.keys(), steps }
}
