import ./library { State }
import ./plan { Fingerprint, Rebuild }
import ./record { Recorded }
import ./samples { all_intact, episode, episode_with_stems, pair, recipe, stereo }

// Only the `present` files are there.
fn survey_of(record: Record, present: [(Text, State)]) -> Survey {
  var survey = all_intact(record)
  for _, edit state in survey.states { state = :missing }
  for (path, state) in present { survey.states[path] = state }
  survey
}

fn choice_for(
  record: Record,
  present: [(Text, State)],
  wanted: [Text],
  saved: [(Text, Rebuild)] = [],
) -> Choice {
  survey = survey_of(record, present)
  earlier = Instructions { files: Map.of_pairs(saved) }
  choose(record, survey, earlier, bars.edited_or_stranded(record, survey, earlier), wanted)
}

fn Choice.reasons(self) -> List<Text> { @lost.map((path, fault) => "{path}: {fault}") }

test "files are made from what's there now, by the quickest way" {
  record = episode_with_stems()
  [clean, mix, listen, mix_stems] = record.recipes else panic("it has four recipes")
  (present, steps): (List<Text>, List<Recipe>) = each(
    (["upload"], [clean, mix, listen]),
    (["upload", "stems"], [mix_stems, listen]),
    (["clean", "stems"], [mix, listen]),
    (["listen"], []),
  )
  expect choice_for(record, present.map(path => (path, State.intact)), ["listen"])
    == Choice { steps, lost: Map() }
}

test "a file that's in the way, or has no recipe, is named, and the other files get their steps" {
  (state, reason): (State, Text) = each(
    (:changed, "upload doesn't match the record"),
    (:linked, "upload is or has a link"),
    (:missing, "upload is missing, and no recipe makes it from other files"),
  )
  var record = episode_with_stems()
  record.recipes.push(recipe("upload", [], 1s, each("sox", "microphone")))
  choice = choice_for(record, [("upload", state), ("stems", :intact)], ["clean", "mix", "upload"])
  expect choice.reasons() == ["clean: {reason}", "upload: {reason}"]
  expect choice.steps == [record.recipes[3]]
}

test "a tool that has gone is named, however far back it was used" {
  var record = episode()
  record.recipes[0].tool = "denoise"
  expect choice_for(record, [("upload", :intact)], ["listen"]).reasons()
    == ["listen: a recipe for clean needs denoise, which isn't available"]
}

test "a tool that has gone isn't blamed while another could take its place" {
  var record = episode()
  record.recipes.push(recipe("mix", ["clean"], 1s, "retired"))
  expect choice_for(record, [("upload", :changed)], ["listen"]).reasons()
    == ["listen: upload doesn't match the record"]
}

test "an edited file isn't made, but may be a source" {
  var record = episode()
  record.recipes.push(recipe("clean", ["clean"], 1s, each("sox", "retired")))
  expect choice_for(record, [("upload", :intact)], ["mix"]).reasons()
    == ["mix: clean was edited in place, and steps would leave out the edit"]
  expect choice_for(record, [("clean", :intact)], ["mix"]).steps == [record.recipes[1]]
}

test "a stranded file isn't made, even from another source" {
  record = episode_with_stems()
  fingerprints = [Fingerprint { path: "clean", bytes: 29, sha256: none }]
  saved = Rebuild { sources: ["clean"], steps: [record.recipes[1]], fingerprints }
  expect choice_for(record, [("stems", :intact)], ["listen"], [("mix", saved)]).reasons()
    == ["listen: mix was made from clean, which has changed"]
}

test "a loop is blamed only if it has no way in" {
  var record = pair()
  record.files["mp3"] = Recorded { bytes: 1 }
  record.recipes.push(recipe("mp3", ["wav"], 1s))
  reason = "wav is missing, and every way to it ends in a loop of missing files"
  expect choice_for(record, [], ["mp3", "wav"]).reasons() == ["mp3: {reason}", "wav: {reason}"]

  record.files["upload"] = Recorded { bytes: 1 }
  (tool, state, fault): (Text, State, Text) = each(
    ("sox", :changed, "upload doesn't match the record"),
    ("rip", :intact, "a recipe for flac needs rip, which isn't available"),
  )
  record.recipes.insert(each(0, 3), recipe("flac", ["upload"], 1s, tool))
  expect choice_for(record, [("upload", state)], ["mp3"]).reasons() == ["mp3: {fault}"]
}

test "saved steps are used for one file, if they still work and are quicker" {
  var record = stereo(), wanted: List<Text> = ["mix.wav"]
  var present: List<(Text, State)> = [("up.wav", :intact), ("left.flac", :intact)]
  saved = Rebuild { sources: ["up.wav"], steps: copy record.recipes[..4] }
  var expected: List<Size> = [4, 0, 2, 3]
  match each("alone", "with a file that's back", "with another", "tied", "tool gone") {
    "alone" => expected = [0, 1, 2, 3]
    "with a file that's back" => {
      wanted.push("up.wav")
      expected = [0, 1, 2, 3]
    }
    "with another" => wanted.push("right.wav")
    "tied" => record.recipes[4].seconds = 10s
    else => record.recipes[1].tool = "retired"
  }

  expect choice_for(record, present, wanted, [("mix.wav", saved)]).steps
    == expected.map(at => record.recipes[at])
}

test "saved steps don't make a file that's back, or one that mustn't be made" {
  var record = stereo()
  saved = Rebuild { sources: ["up.wav"], steps: copy record.recipes[..4] }
  present: List<(Text, State)> = [("up.wav", :intact), ("clean.wav", :intact)]
  expect choice_for(record, present, ["mix.wav"], [("mix.wav", saved)]).steps
    == record.recipes[1..4]

  record.recipes.push(recipe("left.wav", ["left.wav"], 1s))
  expect choice_for(record, present, ["mix.wav"], [("mix.wav", saved)]).steps.is_empty()
}

test "a spoiled file is made again before it's used, and nothing is made from it as it is" {
  record = episode()
  expect choice_for(record, [("upload", :intact), ("clean", :spoiled)], ["clean", "mix"])
    == Choice { steps: copy record.recipes[..2], lost: Map() }

  choice = choice_for(record, [("upload", :spoiled)], ["clean", "upload"])
  reason = "upload doesn't match the record, and no recipe makes it from other files"
  expect choice.steps.is_empty() and choice.reasons() == ["clean: {reason}", "upload: {reason}"]
}

test "spoiled files aren't made from each other" {
  reason = "flac doesn't match the record, and every way to it ends in a loop"
  choice = choice_for(pair(), [("flac", :spoiled), ("wav", :spoiled)], ["flac", "wav"])
  expect choice.steps.is_empty() and choice.reasons() == ["flac: {reason}", "wav: {reason}"]
}

test "a spoiled file isn't made if it was edited in place, or is stranded" {
  var record = episode_with_stems()
  present: List<(Text, State)> = [("stems", :intact), ("mix", :spoiled)]
  fingerprints = [Fingerprint { path: "clean", bytes: 29, sha256: none }]
  saved = Rebuild { sources: ["clean"], steps: [record.recipes[1]], fingerprints }
  expect choice_for(record, present, ["mix"], [("mix", saved)]).reasons()
    == ["mix: mix was made from clean, which has changed"]

  record.recipes.push(recipe("mix", ["mix"], 1s))
  expect choice_for(record, present, ["mix"]).reasons()
    == ["mix: mix was edited in place, and steps would leave out the edit"]
}

test "a spoiled file gets its saved steps too, if they're quicker" {
  saved = Rebuild { sources: ["up.wav"], steps: copy stereo().recipes[..4] }
  present: List<(Text, State)> = [
    ("up.wav", :intact),
    ("left.flac", :intact),
    ("mix.wav", :spoiled),
  ]
  expect choice_for(stereo(), present, ["mix.wav"], [("mix.wav", saved)]).steps == saved.steps
}
