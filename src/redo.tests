import file_details { make_symlink }
import system { FakeDisk }
import ./plan { Rebuild }
import ./record { Recorded }
import ./samples { episode, recipe }

fn disk_with_spoiled_mix() -> FakeDisk {
  var disk = FakeDisk.new()
  disk.write_file("audio/mix", "cut short")
  disk
}

with Fs, Disk, FileInfo, FileControl = disk_with_spoiled_mix()

fn obstacle_for_mix(record: Record, saved: [(Text, Rebuild)] = []) -> Unmovable? {
  earlier = Instructions { files: Map.of_pairs(saved) }
  without_free_names(io.Folder.open_to_read("audio"), record, earlier, ["mix"]).get("mix")
}

test "anything at the old name is in the way" {
  expect obstacle_for_mix(episode()) is none

  match each("file", "folder", "dangling link") {
    "file" => io.save("audio/mix.old", "")
    "folder" => io.make_folders("audio/mix.old")
    else => make_symlink("nowhere", "audio/mix.old")
  }

  expect obstacle_for_mix(episode()) == :name_taken("mix.old")
}

test "so is a missing file that has that name, or needs it for a folder" {
  (path, cause): (Text, Unmovable?) = each(
    ("mix.old", :name_in_use("mix.old")),
    ("mix.old/raw/take", :name_in_use("mix.old")),
    ("mix.older", none),
    ("ep1/mix.old", none),
  )
  var record = episode()
  record.files[path] = Recorded { bytes: 9 }
  expect obstacle_for_mix(record) == cause

  // The record may have dropped a file that saved steps read or make.
  (input, output): (Text, Text) = each((path, "gone"), ("upload", path))
  rebuild = Rebuild { sources: [input], steps: [recipe(output, [input], 1s)] }
  expect obstacle_for_mix(episode(), [(output, rebuild)]) == cause
}
