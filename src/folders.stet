// The folders on the way to the library's files. None of them may be a library of its own, since
// its instructions may need any file below it. Nor may a file stand where a step needs one.
import io
import ./links
import ./record { instructions_name }

pub data InnerLibrary { instructions: Text }

pub InnerLibrary is Shown {
  fn text(self) -> LogLine {
    "there's a library inside this one, and {@instructions} may need any of its files"
  }
}

// Each folder on the way to the path was looked at, and had no instructions.
pub spec fn was_seen_unnested(folder: io.Folder, path: Text) -> Bool {
  every at, byte in path.bytes {
    if byte == '/' { path[..at] == "" or was_seen_plain(folder, path[..at]) }
  }
}

spec fn was_seen_plain(folder: io.Folder, inner: Text) -> Bool {
  any is_inner_library(_, looked_in, name) returned found {
    looked_in.name == folder.name and name == inner and not found
  }
}

// `folder` is `root`, opened.
pub fn refuse_inner_libraries(root: Path, folder: io.Folder, files: [Text]) {
  claim if succeeds {
    every path in files { was_seen_unnested(folder, path) }
  }

  above = folders_above(files)
  for done, inner in above {
    invariant every other in above[..done] { other == "" or was_seen_plain(folder, other) }

    if inner != "" and is_inner_library(root, folder, inner) {
      fail InnerLibrary { instructions: instructions_in(inner) }
    }
  }
}

fn instructions_in(inner: Str) -> Text { "{inner}/{instructions_name}" }

fn is_inner_library(root: Path, folder: io.Folder, inner: Str) -> Bool {
  // Unless the folder is reached by a link, this is the disk's own answer.
  claim if succeeds {
    (any io.Folder.exists(looked_in, name) returned found {
      looked_in.name == folder.name and name == instructions_in(inner) and found == result
    }) or any io.Folder.exists(_, _) failed problem { problem.reason == :link }
  }

  path = instructions_in(inner)
  folder.exists(path) catch io.Error { reason: :link, .. } {
    // A linked folder may lead back to the top, where the instructions are this library's own.
    target = links.stat_through_links(root, folder, inner) else return false
    is_top = folder.stat() is some(top) and top.is_same_file(target)
    not is_top and links.stat_through_links(root, folder, path) is not none
  }
}

// A run on an inner folder only locks that one, so this waits for any such run, and keeps new ones
// waiting. Locks are always taken from the top down, so two runs can't wait for each other.
pub fn lock_folders_above(folder: io.Folder, path: Text) -> List<io.Lock> {
  var locks = List<io.Lock>()
  for inner in folders_above([path]) {
    if inner != "" { locks.push(folder.subfolder(inner).lock(shared: true)) }
  }

  locks
}

// Each folder on the way to the path was looked at, and either was a folder or wasn't there.
pub spec fn was_seen_unblocked(folder: io.Folder, path: Text) -> Bool {
  every at, byte in path.bytes {
    if byte == '/' { was_seen_free(folder, path[..at]) }
  }
}

spec fn was_seen_free(folder: io.Folder, inner: Text) -> Bool {
  any io.Folder.stat(looked_in, name) returned found {
    looked_in.name == folder.name and name == inner and (found is none or found?.kind == :folder)
  }
}

// Files that can't be made, each with the first of its folders that a file is in the way of.
pub type Blocked = Map<Text, Text>

// A folder is blocked where another file stands, or where one of these is to be made.
pub fn blocked_files(folder: io.Folder, to_make: [Text]) -> Blocked {
  claim if succeeds {
    every path in to_make { result.has(path) or was_seen_unblocked(folder, path) }
  }

  in_the_way = files_in_the_way(folder, to_make)
  var blocked = Blocked()
  for path in to_make {
    if first_above(in_the_way, path) is some(other) { blocked[path] = other }
  }

  blocked
}

fn files_in_the_way(folder: io.Folder, to_make: [Text]) -> Set<Text> {
  claim if succeeds {
    every path in to_make {
      if is_outside(result, path) { was_seen_unblocked(folder, path) }
    }
  }

  files = Set.of(to_make)
  above = folders_above(to_make)
  var in_the_way = Set<Text>()
  for done, inner in above {
    invariant every other in above[..done] { in_the_way.has(other) or was_seen_free(folder, other) }

    if files.has(inner) or (folder.stat(inner) is some(found) and found.kind != :folder) {
      in_the_way.add(inner)
    }
  }

  in_the_way
}

// None of these files has the name of a folder on the way to the path.
spec fn is_outside(files: Set<Text>, path: Text) -> Bool {
  every at, byte in path.bytes {
    if byte == '/' { not files.has(path[..at]) }
  }
}

fn first_above(files: Set<Text>, path: Text) -> Text? {
  claim (result is none) == is_outside(files, path)

  for at, byte in path.bytes {
    if byte == '/' and files.has(path[..at]) { return path[..at] }
  }

  none
}

pub spec fn has_folders_above(paths: [Text], path: Text) -> Bool {
  paths.has("") and has_folders_up_to(paths, path, path.size)
}

spec fn has_folders_up_to(paths: [Text], path: Text, end: Int) -> Bool {
  every at, byte in path.bytes {
    if at < end and byte == '/' { paths.has(path[..at]) }
  }
}

// The library itself is "".
pub fn folders_above(files: [Text]) -> List<Text> {
  claim every path in files { has_folders_above(result, path) }

  var folders = Set.of<Text>([""])
  for done, path in files {
    invariant folders.has("")
    invariant every other in files[..done] { has_folders_up_to(folders.keys(), other, other.size) }

    for at, byte in path.bytes {
      invariant folders.has("")
      invariant every other in files[..done] {
        has_folders_up_to(folders.keys(), other, other.size)
      }

      invariant has_folders_up_to(folders.keys(), path, at)

      if byte == '/' { folders.add(path[..at]) }
    }
  }

  folders.keys()
}
