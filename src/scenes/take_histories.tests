// Made-up histories in which the host records new takes, and restores old ones.
import io
import json
import random
import server/scenarios { CommandResult, read_file, remove_file, run_command, write_file }
import ../main {
  Listed, apply_command, changed_warning, remaining, run_plan, run_remake, saved_instructions,
  with_library,
}
import ../plan { sources_in }
import ../record { Record }
import ../samples { filler, tangle, with_some_digests }
import ./host { replace_file }

// What a file held when it went, and what the files that it was made from held.
data Departure { contents: Text, made_from: List<(Text, Text)> }

// A host that remembers its takes. `takes` has what the record stands for at each path.
data Host { record: Record, takes: Map<Text, Text>, departures: Map<Text, Departure> = Map() }

// Half of its files have digests.
fn Host.new(seed: Int, edit rng: random.Rng) -> Host {
  record = with_some_digests(tangle(seed, max_recipes_each: 3, max_inputs: 2), edit rng)
  Host { record, takes: Map.of(record.files.keys(), path => (path, filler(record, path))) }
}

fn Host.take_at(self, path: Str) -> Text { @takes.get(path) else panic("it's recorded") }

fn Host.replaced_in(self, path: Str) -> List<Text> {
  (@departures.get(path)?.made_from else [])
    .filter(((other, contents)) => @take_at(other) != contents)
    .map(((other, _)) => other)
}

// It came from a take that has been replaced, and nothing new has been put in its place.
fn Host.is_stranded_or_held(self, path: Str) -> Bool {
  not @replaced_in(path).is_empty()
    and (not io.exists("audio/{path}") or @departures.get(path)?.contents == @take_at(path))
}

fn Host.due_warnings(self, removed: [Text]) -> List<Text> {
  removed.flat_map(path => @replaced_in(path).map(other => changed_warning(path, other)))
}

fn changed_warnings(outcome: CommandResult) -> List<Text> {
  outcome.stderr.lines().filter(line => line.ends_with("has changed")).map(line => "{line}\n")
}

// Applies whichever plan was saved last, and expects it to leave stranded and held files alone.
fn Host.apply(edit self) -> CommandResult {
  earlier = saved_instructions()
  present = remaining(@record)
  frozen = @departures.keys().filter(path => @is_stranded_or_held(path))
  outcome = run_command(apply_command)
  saved = saved_instructions()
  went = present.filter(path => not io.exists("audio/{path}"))
  for path in frozen {
    expect not went.has(path) and saved.files.get(path) == earlier.files.get(path)
    for source in earlier.files.get(path)?.sources else [] { expect not went.has(source) }
  }

  for path, rebuild in saved.files {
    if outcome.exit_code == 0 and io.exists("audio/{path}") { expect frozen.has(path) }
    if not went.has(path) and earlier.files.get(path)?.steps == rebuild.steps { continue }
    expect not rebuild.steps.any(step => frozen.has(step.output))
    contents = if not went.has(path) and @departures.get(path) is some(first) {
      copy first.contents
    } else {
      @take_at(path)
    }

    inputs = Set.of(rebuild.sources + rebuild.steps.flat_map(step => step.inputs))
    made_from = inputs.map(other => (other, @take_at(other)))
    @departures[path] = Departure { contents, made_from }
  }

  @departures.retain((path, _) => saved.files.has(path))
  outcome
}

fn Host.record_take(edit self, edit rng: random.Rng, path: Str, take_number: Int) {
  // Only a digest can show a take of the same size.
  growth = if @record.files.get(path)?.sha256 is none { 1 } else { rng.below(2) }
  contents = take_number.to_radix(16, 1).repeat(@record.size_of(path) + growth)
  replace_file(edit @record, path, contents)
  @takes[path] = contents
}

// Restores a file, loses one, or records a new take. It favors the files that steps name.
fn Host.act(edit self, edit rng: random.Rng, take_number: Int) {
  named = @departures.map((path, went) => [path] + went.made_from.map(((other, _)) => other))
  paths = if named.is_empty() { @takes.keys() } else { named[rng.below(named.size)] }
  path = paths[rng.below(paths.size)]
  match rng.below(5) {
    0 | 1 => write_file("audio/{paths[0]}", @take_at(paths[0]))
    2 => remove_file("audio/{path}")
    else => @record_take(edit rng, path, take_number)
  }
}

// This host only replaces files that are there, and restores none.
test "however sources are replaced, no run hides it or builds on what they made" (seed: Int)
    with scenarios {
  var rng = random.new(seed +% 1), host = Host(seed, edit rng)
  with_library(copy host.record, () => {
    for round in 0..4 {
      outcome = run_plan("{round + rng.below(4)}s")
      expect outcome.exit_code == 0
      expect changed_warnings(outcome) == host.due_warnings(host.departures.keys())
      if rng.below(4) > 0 { expect host.apply().exit_code == 0 }

      present = remaining(host.record)
      path = present[rng.below(present.size)]
      host.record_take(edit rng, path, round)
      if rng.below(2) == 0 { _ = host.apply() }

      for gone in host.departures.keys() {
        expect changed_warnings(run_command("steps audio {gone}")) == host.due_warnings([gone])
      }

      for source in sources_in(saved_instructions().files) {
        expect read_file("audio/{source}") == host.take_at(source)
      }
    }
  })
}

test "however files are replaced and restored, no new take passes for an old one" (seed: Int)
    with scenarios {
  var rng = random.new(seed +% 1), host = Host(seed, edit rng)
  with_library(copy host.record, () => {
    for round in 0..4 {
      gone = saved_instructions().files.keys().filter(path => not io.exists("audio/{path}"))
      outcome = run_plan("{2 + round + rng.below(4)}s")
      expect outcome.exit_code == 0
      expect changed_warnings(outcome).sorted() == host.due_warnings(gone).sorted()
      expect host.apply().exit_code == 0

      for turn in 0..3 { host.act(edit rng, 3 * round + turn) }
      if rng.below(2) == 0 { _ = host.apply() }

      list = json.decode<Listed>(run_remake("--json {host.takes.keys().join(" ")}").stdout)
      expect not list.steps.any(step => host.is_stranded_or_held(step.output))
    }
  })
}
