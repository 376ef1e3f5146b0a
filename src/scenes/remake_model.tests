// A slow model of `remake`, which goes by the rules and the disk alone.
import io
import json
import random
import server/scenarios { read_file, remove_file, write_file }
import ../main {
  Listed, no_steps, prune, run_remake, saved_fingerprints, saved_instructions, with_library,
  write_record,
}
import ../plan { Fingerprint }
import ../record { Recipe, Record, Recorded }
import ../samples { filler, has_edit, recipe, recorded_as, tangle, with_some_digests }
import ./host { HostAction, host_does, replace_file, working_steps }

fn matches(path: Str, bytes: Int, digest: Text?) -> Bool {
  contents = read_file("audio/{path}") else return false
  contents.size == bytes and (digest is none or digest == recorded_as(contents).sha256)
}

fn matching_files(record: Record) -> List<Text> {
  record.files.filter((path, file) => matches(path, file.bytes, file.sha256)).keys()
}

fn is_stranded(record: Record, path: Str) -> Bool {
  (saved_fingerprints(path) else []).any(saved => {
    now = record.files.get(saved.path) else panic("it's recorded")
    if now.bytes != saved.bytes { return true }
    if saved.sha256 is none { return false }
    if now.sha256 is not none { return now.sha256 != saved.sha256 }
    io.exists("audio/{saved.path}") and not matches(saved.path, saved.bytes, saved.sha256)
  })
}

fn allowed_recipes(record: Record) -> List<Recipe> {
  record.recipes.filter(
    way => way.tool == "sox"
      and not io.exists("audio/{way.output}")
      and not has_edit(record, way.output)
      and not is_stranded(record, way.output)
  )
}

fn obtainable_files(record: Record) -> List<Text> {
  var files = matching_files(record)
  allowed = allowed_recipes(record)
  for _ in 0..record.files.size {
    for way in allowed {
      if way.inputs.all(input => files.has(input)) { files.push_unique(way.output) }
    }
  }

  files
}

fn add_in_order(edit order: List<Text>, list: Listed, path: Text) {
  step = list.steps.first_where(step => step.output == path) else return
  if order.has(path) { return }
  for input in step.inputs { add_in_order(edit order, list, input) }
  order.push(path)
}

// Does the work as the host would, and judges each line as it comes.
fn follow(record: Record, list: Listed, wanted: [Text]) {
  allowed = allowed_recipes(record)
  var made = List<Text>(), peak = 0
  for at, step in list.steps {
    expect allowed.has(recipe(step.output, step.inputs, step.seconds, step.tool))
    expect step.inputs.all(input => matching_files(record).has(input))
    expect not io.exists("audio/{step.output}")
    write_file("audio/{step.output}", filler(record, step.output))
    made.push(step.output)
    peak = max(peak, made.sum(path => record.size_of(path)))

    expect step.delete == made.sorted().filter(
      path => not wanted.has(path)
        and not record.feeds[0].files.has(path)
        and record.files.get(path)?.keep == false
        and not list.steps[at + 1..].any(later => later.inputs.has(path))
    )
    for path in step.delete { remove_file("audio/{path}") }
    made.retain(path => not step.delete.has(path))
  }

  expect list.peak_bytes == peak and list.seconds == list.steps.sum(step => step.seconds)
}

fn is_true_reason(record: Record, reason: Str) -> Bool {
  obtainable = obtainable_files(record)
  record.files.any((path, _) => {
    is_there = io.exists("audio/{path}")
    ways = record.recipes.filter(way => way.output == path)
    not obtainable.has(path)
      and ((reason == "{path} doesn't match the record" and is_there)
        or (reason.starts_with("{path} was edited") and has_edit(record, path))
        or (reason.starts_with("{path} was made from") and is_stranded(record, path))
        or (reason.starts_with("a recipe for {path} needs retired")
          and ways.any(way => way.tool == "retired"))
        or (reason.starts_with("{path} is missing, and no recipe")
          and not is_there
          and ways.is_empty())
        or (reason.starts_with("{path} is missing, and every way")
          and not is_there
          and ways.size > 0
          and ways.all(way => allowed_recipes(record).has(way))))
  })
}

// Half of the files have digests, and some of those are dropped or belied after the pruning.
fn age_library(edit record: Record, edit rng: random.Rng) {
  record = with_some_digests(record, edit rng)
  write_record(record)
  prune("{rng.below(9)}s")
  actions = HostAction.all.filter(action => action != :link_from_feed)
  for _ in 0..rng.below(5) {
    path = record.files.keys()[rng.below(record.files.size)]
    bytes = record.size_of(path)
    match rng.below(6) {
      0 => replace_file(edit record, path, "x".repeat(bytes + 1))
      1 => write_file("audio/{path}", "y".repeat(bytes))
      2 => {
        record.files[path] = Recorded { bytes }
        write_file("audio/{path}", ["x", "y"][rng.below(2)].repeat(bytes))
      }
      3 => remove_file("audio/{path}")
      else => host_does(edit record, actions[rng.below(actions.size)], path)
    }
  }

  write_record(record)
}

test "whatever has happened to a library, its list is the model's, and brings back all that it can" (
  seed: Int,
) with scenarios {
  var record = tangle(seed, max_recipes_each: 3, max_inputs: 2), rng = random.new(seed +% 1)
  with_library(copy record, () => {
    age_library(edit record, edit rng)
    paths = record.files.keys()
    wanted = Set.of(List.filled_by(1 + rng.below(6), _ => paths[rng.below(paths.size)])).keys()
    outcome = run_remake("--json {wanted.join(" ")}")
    list = json.decode<Listed>(outcome.stdout)

    lost = wanted.sorted().filter(path => not obtainable_files(record).has(path))
    lines = outcome.stderr.lines()
    expect outcome.exit_code == if lost.is_empty() { 0 } else { 1 }
    expect lines.size == lost.size
    for at, path in lost {
      expect lines[at].strip_prefix("can't remake {path}: ") is some(reason)
        and is_true_reason(record, reason)
    }

    var order = List<Text>()
    for path in wanted.sorted() { add_in_order(edit order, list, path) }
    expect list.steps.map(step => step.output) == order

    if wanted is [only]
        and working_steps(record, only) is some(saved)
        and saved.all(step => allowed_recipes(record).has(step))
        and saved.all(
          step => step.inputs.all(
            input => matching_files(record).has(input) or not io.exists("audio/{input}")
          )
        ) {
      expect list.seconds <= saved.sum(step => step.seconds)
    }

    expect list.steps.all(step => step.rename_to is none)
    follow(record, list, wanted)
    expect wanted.all(path => lost.has(path) != matching_files(record).has(path))
    again = run_remake(wanted.join(" "))
    expect again.stdout == no_steps and again.exit_code == outcome.exit_code
  })
}

fn has_other_take(record: Record, saved: Fingerprint) -> Bool {
  now = record.files.get(saved.path) else panic("it's recorded")
  now.bytes != saved.bytes
    or (saved.sha256 is not none and now.sha256 is not none and saved.sha256 != now.sha256)
}

// A file that hasn't been made anew came from just what's at this path, and the record has another
// take.
fn is_old_take(record: Record, replaced: Str) -> Bool {
  saved_instructions().files.any((path, rebuild) => {
    saved = rebuild.fingerprints.first_where(print => print.path == replaced) else return false
    is_new = rebuild.original is some(own) and has_other_take(record, own)
    not (is_new and matching_files(record).has(path))
      and matches(replaced, saved.bytes, saved.sha256)
      and has_other_take(record, saved)
  })
}

// Does what the host did before there was --redo, but puts back each file that can't be made again.
fn move_away_by_hand(record: Record, wanted: [Text]) -> List<Text> {
  var moved = wanted.filter(
    path => io.exists("audio/{path}")
      and not matching_files(record).has(path)
      and not io.exists("audio/{path}.old")
      and not is_old_take(record, path)
  )
  for path in moved { io.rename_new("audio/{path}", "audio/{path}.old") }
  while moved.find_where(path => not obtainable_files(record).has(path)) is some(at) {
    path = moved.remove(at)
    io.rename_new("audio/{path}.old", "audio/{path}")
  }

  moved
}

fn is_true_redo_reason(record: Record, reason: Str) -> Bool {
  record.files.any((path, _) => {
    has_recipe = record.recipes.any(way => way.output == path)
    why = reason.strip_prefix("{path} ") else return false
    io.exists("audio/{path}")
      and not matching_files(record).has(path)
      and ((why.starts_with("doesn't match the record, and no recipe") and not has_recipe)
        or (why.starts_with("doesn't match the record, and every way") and has_recipe)
        or (why.ends_with("{path}.old is already there") and io.exists("audio/{path}.old"))
        or (why.ends_with("need it as it is") and is_old_take(record, path)))
  })
}

test "--redo gives the list that moving files away by hand would, and renames just those" (
  seed: Int,
) with scenarios {
  var record = tangle(seed, max_recipes_each: 3, max_inputs: 2), rng = random.new(seed +% 1)
  with_library(copy record, () => {
    age_library(edit record, edit rng)
    paths = record.files.keys()
    for path in paths {
      bytes = record.size_of(path)
      match rng.below(12) {
        0 | 1 => write_file("audio/{path}", "x".repeat(bytes - 1))
        2 => write_file("audio/{path}", "z".repeat(bytes))
        3 => record.files[path] = Recorded { bytes: bytes + 1 }
        else => {}
      }

      if rng.below(8) == 0 { write_file("audio/{path}.old", "an earlier try") }
    }

    write_record(record)
    wanted = Set.of(List.filled_by(1 + rng.below(9), _ => paths[rng.below(paths.size)])).keys()
    outcome = run_remake("--redo --json {wanted.join(" ")}")
    list = json.decode<Listed>(outcome.stdout)

    moved = move_away_by_hand(record, wanted)
    var expected = json.decode<Listed>(run_remake("--json {wanted.join(" ")}").stdout)
    for edit step in expected.steps {
      if moved.has(step.output) { step.rename_to = "{step.output}.old" }
    }

    expect list == expected

    lost = wanted.sorted().filter(path => not obtainable_files(record).has(path))
    lines = outcome.stderr.lines()
    expect outcome.exit_code == if lost.is_empty() { 0 } else { 1 }
    expect lines.size == lost.size
    for at, path in lost {
      expect lines[at].strip_prefix("can't remake {path}: ") is some(reason)
        and (is_true_reason(record, reason) or is_true_redo_reason(record, reason))
    }

    follow(record, list, wanted)
    expect wanted.all(path => lost.has(path) != matching_files(record).has(path))
    again = run_remake("--redo {wanted.join(" ")}")
    expect again.stdout == no_steps and again.exit_code == outcome.exit_code
  })
}
