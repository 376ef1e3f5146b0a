// Small libraries for the tests.
import ./library { State, Survey }
import ./record { Feed, Recipe, Record, Recorded }

pub fn recipe(output: Str, inputs: [Text], seconds: Duration, tool: Str = "sox") -> Recipe {
  Recipe { output, tool, settings: none, inputs: copy inputs, seconds }
}

// Only sox is available.
pub fn record_of(sizes: [(Text, Int)], recipes: [Recipe], live: [Text] = []) -> Record {
  Record {
    files: Map.of(sizes, ((path, bytes)) => (path, Recorded { bytes })),
    recipes: copy recipes,
    available_tools: ["sox"],
    feeds: [Feed { name: "main", live: true, files: copy live }],
  }
}

pub fn all_intact(record: Record) -> Survey {
  Survey { states: Map.of(record.files.keys(), path => (path, State.intact)) }
}

// An upload is cleaned in 60 s, mixed in 30 s, and encoded for the live feed in 10 s.
pub fn episode() -> Record {
  record_of(
    [("upload", 50), ("clean", 30), ("mix", 40), ("listen", 5)],
    [
      recipe("clean", ["upload"], 60s),
      recipe("mix", ["clean"], 30s),
      recipe("listen", ["mix"], 10s),
    ],
    live: ["listen"],
  )
}

// Two files that can only be made from each other.
pub fn pair() -> Record {
  record_of([("wav", 20), ("flac", 10)], [recipe("wav", ["flac"], 5s), recipe("flac", ["wav"], 8s)])
}
