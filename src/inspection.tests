import file_details { make_hard_link, make_pipe, make_symlink }
import system { FakeDisk }
import ./library { State }
import ./samples { episode, episode_with_stems, recipe, with_digests }
import ./record { Recorded }

with Fs, Disk, FileInfo, FileControl = FakeDisk.new()

// Gives each file a digest, writes those that are `present`, and returns the ones that get read.
fn files_read(
  sizes: Record,
  present: [Text],
  wanted: [Text],
  may_redo: Bool = false,
) -> List<Text> {
  io.make_folders("audio")
  record = with_digests(sizes, sizes.files.keys())
  for path in present { io.save("audio/{path}", "y".repeat(record.size_of(path))) }

  earlier = Instructions { files: Map() }
  survey =
    inspect("audio", io.Folder.open_to_read("audio"), record, earlier, wanted, may_redo).survey

  // None of them has the right contents, which only reading it can show.
  expect present.all(path => survey.unread.has(path) == survey.is_intact(path))
  present.filter(path => not survey.is_intact(path))
}

test "a wanted file that's there is read, and what it was made from isn't" {
  everything = episode_with_stems().files.keys()
  expect files_read(episode_with_stems(), everything, ["mix"]) == ["mix"]
}

test "the nearest files on each way to a missing one are read" {
  (present, expected): (List<Text>, List<Text>) = each(
    (["upload", "stems"], ["upload", "stems"]),
    (["upload", "stems", "clean"], ["stems", "clean"]),
    (["upload", "stems", "mix"], ["mix"]),
  )
  expect files_read(episode_with_stems(), present, ["listen"]) == expected
}

test "a file isn't read for a way that can't be taken" {
  var record = episode_with_stems()
  match each("tool gone", "edited", "other input lost") {
    "tool gone" => record.recipes[0].tool = "retired"
    "edited" => record.recipes.push(recipe("clean", ["clean"], 1s))
    else => {
      record.files["guest"] = Recorded { bytes: 1 }
      record.recipes[0].inputs.push("guest")
    }
  }

  expect files_read(record, ["upload", "stems"], ["listen"]) == ["stems"]
}

test "once a wanted file's digest shows that it has to be redone, its sources are read too" {
  everything = episode_with_stems().files.keys()
  expect files_read(episode_with_stems(), everything, ["mix"], may_redo: true)
    == ["stems", "clean", "mix"]
}

test "only a wanted regular file with no other listed name counts as spoiled" {
  io.make_folders("audio")
  io.save("audio/upload", "cut short")
  kind = each("file", "sound", "folder", "pipe", "symbolic link", "hard link")
  match kind {
    "file" => io.save("audio/mix", "cut short")
    "sound" => io.save("audio/mix", "x".repeat(40))
    "folder" => io.make_folders("audio/mix")
    "pipe" => make_pipe("audio/mix", 0o600)
    "symbolic link" => make_symlink("notes", "audio/mix")
    else => make_hard_link("audio/upload", "audio/mix")
  }

  folder = io.Folder.open_to_read("audio")
  earlier = Instructions { files: Map() }
  var expected = inspect("audio", folder, episode(), earlier, ["mix"], false).survey.states
  expect not expected.values().has(State.spoiled)

  if kind == "file" { expected["mix"] = :spoiled }
  expect inspect("audio", folder, episode(), earlier, ["mix"], true).survey.states == expected
}
