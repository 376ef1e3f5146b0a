// Finds out what a path in the library leads to, by a symbolic link too.
import io

// The disk gave this answer for the path. It fails to give one through a linked folder.
pub spec fn was_seen_as(folder: io.Folder, path: Text, stat: io.Stat?) -> Bool {
  any io.Folder.stat(looked_in, name) returned found {
    looked_in.name == folder.name and name == path and found == stat
  }
}

// What a path leads to now, by any link too, or none if that's nothing.
pub fn stat_through_links(root: Path, folder: io.Folder, path: Str) -> io.Stat? {
  look_at(root, folder, path).stat
}

// Whether a path goes through a symbolic link, and what it leads to.
pub data Sight { is_link: Bool, stat: io.Stat? }

// `folder` follows no link, so only `root` can show where one leads.
pub fn look_at(root: Path, folder: io.Folder, path: Str) -> Sight {
  claim if succeeds {
    if result.is_link {
      any io.stat(link) returned found { root.inside(path) == link and found == result.stat }
    } else {
      was_seen_as(folder, path, result.stat) and result.stat?.kind != :link
    }
  }

  stat = folder.stat(path) catch io.Error { reason: :link, .. } { return follow_link(root, path) }
  if stat?.kind == :link { follow_link(root, path) } else { Sight { is_link: false, stat } }
}

// A link that can't be followed might lead to any of the files, so none of them is safe to remove.
pub data StrayLink { path: Text, cause: io.Error }

pub StrayLink is Shown {
  fn text(self) -> LogLine {
    "the link {@path} can't be followed within the library: {@cause}"
  }
}

fn follow_link(root: Path, path: Str) -> Sight {
  stat = io.stat(path_in(root, path)) catch cause { fail StrayLink { path, cause } }
  Sight { is_link: true, stat }
}

pub fn path_in(root: Path, path: Str) -> Path {
  root.inside(path) else panic("a Folder refuses a path that isn't plain")
}
