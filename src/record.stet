// The host's record: its files, how they were made, the tools that it still has, and its feeds.
import json { Json }
import time

// The file at the top of the library where the rebuilding instructions are left.
pub const instructions_name = "rebuild-instructions.json"

pub type Seconds = time.Seconds where it >= 0s, "can't be negative"

pub type Digest = Text
  where it.size == 64 and it.bytes.all(digit => digit is '0'..='9' | 'a'..='f'),
    "has to be 64 lower-case hex digits"

// A file as it was when it was recorded.
pub data Recorded { bytes: Size, sha256: Digest? = none, keep: Bool = false }

// One way to make a file. A file may have several, and they may form loops.
pub data Recipe {
  output: Text,
  tool: Text,
  settings: Text?,  // for whoever runs the tool, and never interpreted
  inputs: List<Text>,
  seconds: Seconds,
}

pub data Feed { name: Text, live: Bool, files: List<Text> }

// No field has a default, since a record that forgot its feeds would leave them unprotected.
pub data Record {
  files: Map<Text, Recorded>,  // by their paths in the library
  recipes: List<Recipe>,
  available_tools: List<Text>,
  feeds: List<Feed>,
}

pub Recipe is Json
pub Record is Json

pub type InvalidRecord =
  | bad_path(Text)
  | reserved_path
  | unlisted_in_recipe(Text)
  | unlisted_in_feed(Text)

pub InvalidRecord is Shown {
  fn text(self) -> LogLine {
    match self {
      :bad_path(path) => "{path} isn't a plain path inside the library, such as ep1/mix.wav"
      :reserved_path => "it lists {instructions_name}, which is the pruner's own file"
      :unlisted_in_recipe(path) => "a recipe names {path}, which isn't among the files"
      :unlisted_in_feed(path) => "a feed names {path}, which isn't among the files"
    }
  }
}

// Reads a record strictly, since a misspelled field or path could cost a file its protection.
pub fn parse(text: Str) -> Record {
  // It's what the text says, with no feed or mark left out.
  claim if succeeds {
    any json.decode_strict<Record>(given, _, _) returned decoded {
      given == text.bytes and identical(decoded, result)
    }
  }

  // Every file in a feed is listed, so the survey will find out what it leads to.
  claim if succeeds {
    every feed in result.feeds {
      every path in feed.files { result.files.has(path) }
    }
  }

  // No plan can remove the instructions themselves.
  claim if succeeds { not result.files.has(instructions_name) }

  record = json.decode_strict<Record>(text)
  for path, _ in record.files {
    if not is_plain_path(path) { fail InvalidRecord.bad_path(path) }
    if path.equals_no_case_ascii(instructions_name) { fail InvalidRecord.reserved_path }
  }

  for recipe in record.recipes {
    for path in recipe.inputs + [recipe.output] {
      if not record.files.has(path) { fail InvalidRecord.unlisted_in_recipe(path) }
    }
  }

  for feed in record.feeds {
    for path in feed.files {
      if not record.files.has(path) { fail InvalidRecord.unlisted_in_feed(path) }
    }
  }

  record
}

// A plain path can't leave the library, and is the only way to spell its file.
fn is_plain_path(path: Str) -> Bool {
  not path.has(0) and path.split('/').all(name => name != "" and name != "." and name != "..")
}

pub fn Record.size_of(self, path: Str) -> Size {
  @files.get(path)?.bytes else panic("plans and lists only name recorded files")
}

// A recipe with no inputs describes a recording or an upload, which can't be repeated.
pub spec fn Record.can_run(self, recipe: Recipe) -> Bool {
  @recipes.has(recipe) and @available_tools.has(recipe.tool) and recipe.inputs.size > 0
}

pub fn Record.runnable_recipes(self) -> Set<Recipe> {
  claim every recipe: Recipe { result.has(recipe) == @can_run(recipe) }

  tools = Set.of(@available_tools)
  Set.of(@recipes.filter(recipe => tools.has(recipe.tool) and recipe.inputs.size > 0))
}

// A recipe whose output is among its inputs records an edit in place, such as tagging. The file's
// other recipes would make it without that edit.
pub spec fn Record.is_edited(self, path: Text) -> Bool {
  any recipe in @recipes { recipe.output == path and recipe.inputs.has(path) }
}

pub fn Record.edited_files(self) -> Set<Text> {
  claim every path: Text { result.has(path) == @is_edited(path) }

  var edited = Set<Text>()
  for recipe in @recipes {
    if recipe.inputs.has(recipe.output) { edited.add(recipe.output) }
  }

  edited
}

pub spec fn Record.is_live(self, path: Text) -> Bool {
  any feed in @feeds { feed.live and feed.files.has(path) }
}

pub fn Record.live_files(self) -> Set<Text> {
  claim every path: Text { result.has(path) == @is_live(path) }

  var live = Set<Text>()
  for feed in @feeds {
    if feed.live { live.extend(feed.files) }
  }

  live
}
