// Which files the host is asking `remake` for.
import ./record { Record }

// A name that ends in a slash stands for every listed file below that folder.
pub data Request { names: List<Text>, feeds: List<Text> }

pub data Unmatched { names: List<Text>, feeds: List<Text> }

pub Unmatched is Shown {
  fn text(self) -> LogLine {
    var line: LogLine = "nothing in the record matches"
    for feed in @feeds { line.add(" --feed {feed}") }
    for name in @names { line.add(" {name}") }
    line
  }
}

// Returns the files in order of path.
pub fn Request.files_in(self, record: Record) -> List<Text> {
  if @names.is_empty() and @feeds.is_empty() { return record.live_files().keys().sorted() }

  listed = record.files.keys().sorted()
  unmatched = Unmatched {
    names: @names.filter(name => files_named(listed, name).is_empty()),
    feeds: @feeds.filter(name => not record.feeds.any(feed => feed.name == name)),
  }

  if unmatched.names.size + unmatched.feeds.size > 0 { fail unmatched }

  var wanted = Set<Text>()
  for name in @names { wanted.extend(files_named(listed, name)) }
  for feed in record.feeds {
    if @feeds.has(feed.name) { wanted.extend(feed.files) }
  }

  wanted.keys().sorted()
}

// `listed` is sorted, so the files below a folder are side by side.
fn files_named(listed: [Text], name: Text) -> [Text] {
  rest = listed[listed.partition_point(path => path < name)..]
  is_folder = name.ends_with("/")
  rest[
    ..rest.partition_point(path => if is_folder { path.starts_with(name) } else { path == name })
  ]
}
