import json

const sample = """
  \{
    "files": \{"ep1/upload.wav": \{"bytes": 9, "keep": true}, "ep1/listen.mp3": \{"bytes": 2}},
    "recipes": [
      \{"output": "ep1/listen.mp3", "tool": "lame", "inputs": ["ep1/upload.wav"], "seconds": 1.5}
    ],
    "available_tools": ["lame"],
    "feeds": [\{"name": "main", "live": true, "files": ["ep1/listen.mp3"]}]
  }
  """

test "reads files, recipes and feeds" {
  record = parse(sample)
  expect record.files.get("ep1/upload.wav") == Recorded { bytes: 9, keep: true }
  expect record.runnable_recipes().map(recipe => recipe.seconds) == [1500ms]
  expect record.live_files().keys() == ["ep1/listen.mp3"]
}

test "a feed that isn't live protects nothing" {
  expect parse(sample.replace(`"live": true`, `"live": false`)).live_files().is_empty()
}

test "a recipe can't run without its tool, or without inputs" {
  expect parse(sample.replace(each(`["lame"]`, `["ep1/upload.wav"]`), "[]"))
    .runnable_recipes()
    .is_empty()
}

test "a path has to be plain" {
  path = each("", "/etc/passwd", "../a", "a/../b", "./a", "a//b", "a/", `a\u0000`)
  expect parse(sample.replace("ep1/upload.wav", path)) fails InvalidRecord.bad_path(_)
}

test "the instructions can't be one of the record's files" {
  name = each(instructions_name, "Rebuild-Instructions.JSON")  // Some disks ignore case.
  expect parse(sample.replace("ep1/upload.wav", name)) fails InvalidRecord.reserved_path
}

test "recipes and feeds may only name listed files" {
  expect parse(
    sample.replace(`["ep1/upload.wav"]`, `["x"]`)
  ) fails InvalidRecord.unlisted_in_recipe("x")
  expect parse(
    sample.replace(`"output": "ep1/listen.mp3"`, `"output": "x"`)
  ) fails InvalidRecord.unlisted_in_recipe("x")
  expect parse(sample.replace(`["ep1/listen.mp3"]`, `["x"]`)) fails InvalidRecord.unlisted_in_feed(
    "x"
  )
}

test "a slip in the record is refused, and not guessed at" {
  (right, wrong) = each(
    (`"keep"`, `"kept"`),
    (`"live": true, `, ""),
    ("1.5", "-1"),
    (`"keep": true`, `"sha256": "abc"`),
    (`"bytes": 2`, `"bytes": -2`),
    (`"ep1/listen.mp3": {`, `"ep1/upload.wav": {`),
  )
  expect parse(sample.replace(right, wrong)) fails json.Error { .. }
}

test "a record that leaves out its feeds, a feed's files, a time or a size is refused" {
  omitted: Text = each(
    ",\n  " + `"feeds": [{"name": "main", "live": true, "files": ["ep1/listen.mp3"]}]`,
    `, "files": ["ep1/listen.mp3"]`,
    `, "seconds": 1.5`,
    `"bytes": 2`,
  )
  text = sample.replace(omitted, "")
  expect json.parse(text) succeeds
  expect parse(text) fails json.Error { .. }
}
