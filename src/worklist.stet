// One list of work that brings files back, and clears up after itself.
import ./record { Recipe, Record }

// Rename what's at the output's path if there's a name for it, run the recipe, and then delete
// these files.
pub data Step { recipe: Recipe, delete: List<Text>, rename_to: Text? }

// Where a file that came out wrong is kept, so that the host can compare it with the new one.
pub fn old_name(path: Str) -> Text { "{path}.old" }

// `peak_bytes` is the most space that the made files take at once.
pub data WorkList { steps: List<Step>, time: Duration, peak_bytes: Int }

pub data TooLarge {}

pub TooLarge is Shown {
  fn text(self) -> LogLine { "the recorded times or sizes are too large to add up" }
}

// `recipes` are in the order that they have to run, and make no file twice. The `spoiled` files are
// still there, and have to be renamed before they're made.
pub fn WorkList.new(
  record: Record,
  wanted: [Text],
  recipes: [Recipe],
  spoiled: Set<Text> = Set(),
) -> WorkList {
  var last_readers = Map<Text, Size>()
  for at, recipe in recipes {
    for input in recipe.inputs { last_readers[input] = at }
  }

  staying = Set.of(wanted).union(record.live_files())
  var steps = recipes.map(recipe => {
    rename_to: Text? = if spoiled.has(recipe.output) { old_name(recipe.output) } else { none }
    Step { recipe, delete: [], rename_to }
  })

  for path in recipes.map(recipe => recipe.output).sorted() {
    if staying.has(path) or record.files.get(path)?.keep == true { continue }
    reader = last_readers.get(path) else panic("a file that isn't wanted is made for a later step")
    steps[reader].delete.push(path)
  }

  WorkList { steps, time: total_time(recipes), peak_bytes: peak_bytes(record, steps) }
}

// The files that are made, and never deleted.
pub fn WorkList.staying_files(self) -> List<Text> {
  deleted = Set.of(@steps.flat_map(step => step.delete))
  @steps.map(step => step.recipe.output).filter(path => not deleted.has(path))
}

fn total_time(recipes: [Recipe]) -> Duration {
  micros = Int.of(recipes.sum(recipe => i128(recipe.seconds.micros()))) else fail TooLarge {}
  Duration.checked_from_micros(micros) else fail TooLarge {}
}

// A step's inputs are still there while it writes its output.
fn peak_bytes(record: Record, steps: [Step]) -> Int {
  var in_use = 0, peak = 0
  for step in steps {
    in_use = in_use.checked_add(record.size_of(step.recipe.output)) else fail TooLarge {}
    peak = max(peak, in_use)
    for path in step.delete { in_use -= record.size_of(path) }
  }

  peak
}
