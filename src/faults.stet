// Says why a file can't come back.
import ./bars { Bar, Barred, Unmovable }
import ./library { Survey }
import ./record { Recipe, Record }

pub type Cause =
  | changed
  | linked
  | barred(Bar)
  | no_tool(Text)
  | no_recipe
  | in_loop
  | spoiled_with_no_recipe
  | spoiled_in_loop

// `path` is the wanted file itself, or one that it would be made from.
pub data Fault { path: Text, cause: Cause }

pub Fault is Shown {
  fn text(self) -> Text {
    match @cause {
      :changed => "{@path} doesn't match the record"
      :linked => "{@path} is or has a link"
      :barred(:edited) => "{@path} was edited in place, and steps would leave out the edit"
      :barred(:stranded(replaced)) => "{@path} was made from {replaced}, which has changed"
      :barred(:blocked(folder)) =>
        "{@path} would be inside {folder}, which is a file and not a folder"
      :barred(:unmovable(why)) => "{@path} can't be renamed, since {unmovable_text(why)}"
      :no_tool(tool) => "a recipe for {@path} needs {tool}, which isn't available"
      :no_recipe => "{@path} is missing, and no recipe makes it from other files"
      :in_loop => "{@path} is missing, and every way to it ends in a loop of missing files"
      :spoiled_with_no_recipe =>
        "{@path} doesn't match the record, and no recipe makes it from other files"
      :spoiled_in_loop => "{@path} doesn't match the record, and every way to it ends in a loop"
    }
  }
}

fn unmovable_text(why: Unmovable) -> Text {
  match why {
    :name_taken(name) => "{name} is already there"
    :name_in_use(name) => "the record or the instructions use the name {name}"
    :name_too_long(name) => "the name {name} is too long"
    :needed_by(other) => "the steps for {other} need it as it is"
  }
}

// Finds a fault for each of the `lost` files, which are neither intact nor can be made. `recipes`
// are the usable ones for those files, so each of them has an input that's lost too.
pub fn trace(
  record: Record,
  survey: Survey,
  barred: Barred,
  recipes: [Recipe],
  lost: Set<Text>,
) -> Map<Text, Fault> {
  var needs = Map<Text, Text>(), users = Map<Text, List<Text>>()
  for recipe in recipes {
    for input in recipe.inputs {
      if not lost.has(input) { continue }
      needs[recipe.output] = input
      users.get_or_insert(input, []).push(recipe.output)
    }
  }

  tools = missing_tools(record)
  var faults = Map<Text, Fault>()
  for path in lost {
    cause: Cause = if survey.states.get(path) == :changed {
      :changed
    } else if survey.states.get(path) == :linked {
      :linked
    } else if barred.get(path) is some(bar) {
      :barred(bar)
    } else if needs.has(path) {
      continue
    } else if tools.get(path) is some(tool) {
      :no_tool(tool)
    } else if survey.is_spoiled(path) {
      :spoiled_with_no_recipe
    } else {
      :no_recipe
    }

    faults[path] = Fault { path, cause }
  }

  spread(edit faults, users, faults.keys())

  // What's left is in a loop, or made from one. Its way in may need a tool that has gone.
  for path, tool in tools {
    if not lost.has(path) or faults.has(path) { continue }
    faults[path] = Fault { path, cause: :no_tool(tool) }
    spread(edit faults, users, [path])
  }

  for path in lost {
    if faults.has(path) { continue }
    inside = loop_behind(needs, path)
    cause: Cause = if survey.is_spoiled(inside) { :spoiled_in_loop } else { :in_loop }
    faults[inside] = Fault { path: inside, cause }
    spread(edit faults, users, [inside])
  }

  faults
}

// For each file that has such a recipe, a tool that's no longer available.
fn missing_tools(record: Record) -> Map<Text, Text> {
  tools = Set.of(record.available_tools)
  retired = record.recipes.filter(recipe => recipe.inputs.size > 0 and not tools.has(recipe.tool))
  Map.of(retired, recipe => (recipe.output, recipe.tool))
}

// Passes these files' faults on to all that would be made from them, and have none yet.
fn spread(edit faults: Map<Text, Fault>, users: Map<Text, List<Text>>, from: [Text]) {
  var waiting = copy from
  while waiting.pop() is some(input) {
    for output in users.get(input) else continue {
      if faults.has(output) { continue }
      faults[output] = faults.get(input) else panic("a file waits once it has a fault")
      waiting.push(output)
    }
  }
}

// Goes from each file to one that it needs, until it comes round to the same one.
fn loop_behind(needs: Map<Text, Text>, start: Str) -> Text {
  var path: Text = start, seen = Set<Text>()
  while seen.add(path) {
    path = needs.get(path) else panic("a file with no fault has a recipe")
  }

  path
}
