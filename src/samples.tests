// Small libraries for the tests.
import codec
import random
import sha256
import ./library { State, Survey }
import ./plan { Fingerprint }
import ./record { Feed, Recipe, Record, Recorded }

pub fn recipe(output: Str, inputs: [Text], seconds: Duration, tool: Str = "sox") -> Recipe {
  Recipe { output, tool, settings: none, inputs: copy inputs, seconds }
}

// Only sox is available.
pub fn record_of(sizes: [(Text, Int)], recipes: [Recipe], live: [Text] = []) -> Record {
  Record {
    files: Map.of(sizes, ((path, bytes)) => (path, Recorded { bytes })),
    recipes: copy recipes,
    available_tools: ["sox"],
    feeds: [Feed { name: "main", live: true, files: copy live }],
  }
}

pub fn recorded_as(contents: Str) -> Recorded {
  Recorded { bytes: contents.size, sha256: codec.hex(sha256.sha256(contents)) }
}

pub fn fingerprint_for(path: Str, contents: Str) -> Fingerprint {
  Fingerprint { path, bytes: contents.size, sha256: recorded_as(contents).sha256 }
}

// A record of these files, with their digests.
pub fn record_with(files: [(Text, Text)], recipes: [Recipe]) -> Record {
  Record {
    files: Map.of(files, ((path, contents)) => (path, recorded_as(contents))),
    recipes: copy recipes,
    available_tools: ["denoise", "ffmpeg", "flac", "lame", "sox"],
    feeds: [],
  }
}

// What a file holds in a test that only gives its size.
pub fn filler(record: Record, path: Str) -> Text { "x".repeat(record.size_of(path)) }

// Gives each of these files the digest of its filler.
pub fn with_digests(take record: Record, paths: [Text]) -> Record {
  for path in paths {
    digest = recorded_as(filler(record, path)).sha256
    if edit record.files.get(path) is some(file) { file.sha256 = digest }
  }

  record
}

pub fn with_some_digests(record: Record, edit rng: random.Rng) -> Record {
  with_digests(record, record.files.keys().filter(_ => rng.below(2) == 0))
}

pub fn all_intact(record: Record) -> Survey {
  Survey { states: Map.of(record.files.keys(), path => (path, State.intact)) }
}

// An upload is cleaned in 60 s, mixed in 30 s, and encoded for the live feed in 10 s.
pub fn episode() -> Record {
  record_of(
    [("upload", 50), ("clean", 30), ("mix", 40), ("listen", 5)],
    [
      recipe("clean", ["upload"], 60s),
      recipe("mix", ["clean"], 30s),
      recipe("listen", ["mix"], 10s),
    ],
    live: ["listen"],
  )
}

// The episode, with a digest for its upload.
pub fn episode_with_digest() -> Record { with_digests(episode(), ["upload"]) }

// The episode with its stems, which are a quicker way to the mix than the upload is.
pub fn episode_with_stems() -> Record {
  record_of(
    [("upload", 50), ("stems", 60), ("clean", 30), ("mix", 40), ("listen", 5)],
    episode().recipes + [recipe("mix", ["stems"], 40s)],
    live: ["listen"],
  )
}

// Two files that can only be made from each other.
pub fn pair() -> Record {
  record_of([("wav", 20), ("flac", 10)], [recipe("wav", ["flac"], 5s), recipe("flac", ["wav"], 8s)])
}

// The record says that the file was edited in place.
pub fn has_edit(record: Record, path: Text) -> Bool {
  record.recipes.any(way => way.output == path and way.inputs.has(path))
}

// Makes up a library of seven files, whose recipes form chains, diamonds and loops. Sizes and times
// come from small ranges, so that ties and exact fits are common.
pub fn tangle(seed: Int, max_recipes_each: Int, max_inputs: Int) -> Record {
  var rng = random.new(seed), recipes = List<Recipe>()
  paths: List<Text> = ["a", "b", "c", "d", "e", "f", "g"]
  for path in paths {
    if rng.below(6) == 0 { continue }
    for _ in 0..1 + rng.below(max_recipes_each) {
      // An edit in place keeps its file, so too many would leave the planner little to do.
      choices = paths.filter(input => input != path or rng.below(4) == 0)
      inputs = List.filled_by(1 + rng.below(max_inputs), _ => choices[rng.below(choices.size)])
      tool = if rng.below(10) == 0 { "retired" } else { "sox" }
      recipes.push(recipe(path, inputs, 1s * rng.below(4), tool))
    }
  }

  sizes = paths.map(path => (path, 1 + rng.below(4)))
  record_of(sizes, recipes, live: paths.filter(_ => rng.below(8) == 0))
}

// An upload of eight bytes is cleaned in 4 minutes, and mixed in 45 s.
pub fn first_take() -> Record {
  Record {
    files: Map.of_pairs([
      ("up.wav", Recorded { bytes: 8 }),
      ("clean.wav", Recorded { bytes: 8 }),
      ("mix.wav", Recorded { bytes: 6 }),
    ]),
    recipes: [
      recipe("clean.wav", ["up.wav"], 240s, "denoise"),
      recipe("mix.wav", ["clean.wav"], 45s),
    ],
    available_tools: ["denoise", "sox"],
    feeds: [],
  }
}

// The left track is quickest from its FLAC, but the mix is quickest if both tracks come from the
// cleaned one, as they do in the first four recipes.
pub fn stereo() -> Record {
  var record = record_of(
    [
      ("up.wav", 8),
      ("clean.wav", 8),
      ("left.wav", 4),
      ("left.flac", 2),
      ("right.wav", 4),
      ("mix.wav", 9),
    ],
    [
      recipe("clean.wav", ["up.wav"], 240s, "denoise"),
      recipe("left.wav", ["clean.wav"], 10s),
      recipe("right.wav", ["clean.wav"], 20s),
      recipe("mix.wav", ["left.wav", "right.wav"], 45s),
      recipe("left.wav", ["left.flac"], 100s, "flac"),
    ],
  )
  record.available_tools += ["denoise", "flac"]
  record
}

// One show's folder, in which the upload can be remade from a FLAC.
pub fn show_record(prefix: Str) -> Record {
  (wav, flac, clean) = ("{prefix}up.wav", "{prefix}up.flac", "{prefix}clean.wav")
  record_of(
    [(wav, 8), (flac, 4), (clean, 8)],
    [recipe(clean, [wav], 240s), recipe(wav, [flac], 100s)],
  )
}

// The mix comes from an upload, which may be kept as a FLAC.
pub fn flac_and_mix() -> Record {
  record = record_of(
    [("up.flac", 4), ("up.wav", 8), ("mix.wav", 6)],
    [
      recipe("up.flac", ["up.wav"], 25s, "flac"),
      Recipe { ..recipe("up.wav", ["up.flac"], 10s, "flac"), settings: "-d" },
      recipe("mix.wav", ["up.wav"], 45s),
    ],
  )
  Record { ..record, available_tools: ["flac", "sox"] }
}
