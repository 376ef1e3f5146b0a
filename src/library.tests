import file_details { make_hard_link, make_pipe, make_symlink }
import system { FakeDisk }
import ./links { StrayLink }
import ./samples { record_of }

fn disk_with_library() -> FakeDisk {
  var disk = FakeDisk.new()
  disk.write_file("audio/ep1/mix", "mix")
  disk
}

// Each test starts with a library that holds just ep1/mix, of three bytes.
with Fs, Disk, FileInfo, FileControl = disk_with_library()

fn states_in(record: Record, old_sources: [Text] = []) -> Map<Text, State> {
  take_survey("audio", io.Folder.open_to_read("audio"), record, Set.of(old_sources)).states
}

fn state_for(path: Str, recorded: Recorded) -> State? {
  states_in(Record { ..record_of([], []), files: Map.of_pairs([(path, recorded)]) }).get(path)
}

test "a file is intact at its recorded size, and changed if it has shrunk or grown" {
  (bytes, state): (Int, State) = each((3, :intact), (4, :changed), (2, :changed), (0, :changed))
  expect state_for("ep1/mix", Recorded { bytes }) == state
}

test "a folder or a pipe isn't the recorded file, even if its size is right" {
  make_pipe("audio/pipe", 0o600)
  path = each("ep1", "pipe")
  stat = io.stat("audio/{path}") else panic("it was just made")
  expect state_for(path, Recorded { bytes: stat.size }) == :changed
}

test "a file is missing only if nothing is there, and not if it can't be looked at" {
  expect state_for(each("ep1/clean", "ep2/mix"), Recorded { bytes: 3 }) == :missing

  Fs.denied = ["audio/ep1/mix"]
  expect state_for("ep1/mix", Recorded { bytes: 3 }) fails io.Error { reason: :denied, .. }
}

test "a digest covers a long file from its first byte to its last" {
  // This is the standard's digest of a million a's.
  sha256 = "cdc76e5c9914fb9281a1c7e284d73e67f1809a48a497200e046d39ccc7112cd0"
  var contents = List.filled(1_000_000, u8('a'))
  recorded = Recorded { bytes: contents.size, sha256 }
  io.save("audio/long", contents)
  expect state_for("long", recorded) == :intact

  contents[each(0, contents.size - 1)] = 'b'
  io.save("audio/long", contents)
  expect state_for("long", recorded) == :changed
}

test "every name of a file is linked, in whatever order the record lists them" {
  make_symlink("ep1/mix", "audio/soft")
  make_symlink("soft", "audio/chained")
  make_symlink("ep1", "audio/latest")
  make_hard_link("audio/ep1/mix", "audio/hard")
  Fs.ignores_case = true

  names: List<Text> = ["ep1/mix", "soft", "chained", "latest/mix", "hard", "ep1/MIX"]
  listed = Set.of([names[each(0..6)], names[each(0..6)], names[each(0..6)]]).keys()
  if listed.size > 1 {
    states = states_in(record_of(listed.map(path => (path, 3)), []))
    expect states.values() == listed.map(_ => State.linked)
  }
}

test "a link is linked even if no other listed name leads to its file, or it has none" {
  make_symlink("ep1/mix", "audio/soft")
  make_symlink("ep1", "audio/latest")
  make_symlink("nowhere", "audio/dangling")
  path = each("soft", "latest/mix", "latest/clean", "dangling")
  expect state_for(path, Recorded { bytes: 3 }) == :linked
}

test "an old source only counts as another name if it leads to the file by another path" {
  make_symlink("ep1", "audio/old")
  (source, state): (Text, State) =
    each(("old/mix", :linked), ("ep1/mix", :intact), ("old/clean", :intact), ("ep1", :intact))
  expect states_in(record_of([("ep1/mix", 3)], []), [source]) == Map.of_pairs([("ep1/mix", state)])
}

test "an old source that was edited to lead out of the library is refused" {
  make_symlink("ep1", "audio/old")
  source: Text = each("../mix", "old/../../mix", "/old/mix", "old//mix", "old/./mix", "old/\u{0}")
  expect states_in(record_of([], []), [source]) fails io.Error { reason: :invalid, .. }
}

test "a link that can't be followed stops the survey" {
  make_symlink("loop", "audio/loop")
  expect state_for("loop", Recorded { bytes: 3 }) fails StrayLink { path: "loop", .. }
  expect states_in(record_of([], []), ["loop"]) fails StrayLink { path: "loop", .. }
}
