import ./record { Recorded }
import ./samples { episode, recipe, record_of }

fn deletions(list: WorkList) -> List<List<Text>> { list.steps.map(step => step.delete) }

test "a file goes after the last step that reads it, and takes up space until then" {
  list = WorkList.new(episode(), ["listen"], episode().recipes)
  expect deletions(list) == [[], ["clean"], ["mix"]] and list.staying_files() == ["listen"]
  expect list.time == 100s and list.peak_bytes == 70
}

test "a file stays if it's wanted, live or marked keep" {
  var record = episode(), wanted: List<Text> = ["listen"]
  match each("wanted", "live", "keep") {
    "wanted" => wanted.push("clean")
    "live" => record.feeds[0].files.push("clean")
    else => record.files["clean"] = Recorded { bytes: 30, keep: true }
  }

  list = WorkList.new(record, wanted, record.recipes)
  expect list.staying_files() == ["clean", "listen"] and list.peak_bytes == 75
}

test "files that go together go in order of path, and each goes once" {
  record = record_of(
    [("upload", 1), ("right", 1), ("left", 1), ("mix", 1)],
    [
      recipe("right", ["upload"], 1s),
      recipe("left", ["right"], 1s),
      recipe("mix", ["right", "left", "right", "upload"], 1s),
    ],
  )
  expect deletions(WorkList.new(record, ["mix"], record.recipes)) == [[], [], ["left", "right"]]
}

test "a spoiled file is renamed by the step that makes it, and counts like any other" {
  wanted: List<Text> = ["listen", "mix", "upload"]
  plain = WorkList.new(episode(), wanted, episode().recipes)
  list = WorkList.new(episode(), wanted, episode().recipes, Set.of<Text>(["mix", "upload"]))
  expect list.steps.map(step => step.rename_to) == [none, "mix.old", none]
  expect deletions(list) == deletions(plain) and list.peak_bytes == plain.peak_bytes
}

test "an empty list takes no time or space" {
  expect WorkList.new(episode(), ["upload"], []) == WorkList { steps: [], time: 0s, peak_bytes: 0 }
}

test "totals that can't be held are refused" {
  (count, bytes, time) =
    each((128, 1 << 56, 1s), (2, 1, 24h * 365 * 20_000), (9, 1, 1us * (1 << 60)))
  paths = List.filled_by(count, at => "{at}")
  recipes = paths.map(path => recipe(path, ["upload"], time))
  expect WorkList.new(
    record_of(paths.map(path => (path, bytes)), recipes),
    paths,
    recipes,
  ) fails TooLarge {}
}
