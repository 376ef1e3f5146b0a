// The checks that `steps` makes, by the saved instructions and the disk alone.
import io
import ./links
import ./plan { Rebuild }

// Says what has come in the way of these steps since they were saved. A path that can't be checked
// hides nothing about the others.
pub fn warnings(
  root: Path,
  folder: io.Folder,
  rebuild: Rebuild,
  digest_of: fn(Str) -> Text? fails io.Error,
) -> List<LogLine> {
  var lines = List<LogLine>()
  for source in rebuild.sources {
    line = source_obstacle(root, folder, rebuild, source, digest_of) catch e {
      "can't be checked: {e}"
    }

    lines.push(line else continue)
  }

  for step in rebuild.steps {
    found = links.stat_through_links(root, folder, step.output) catch e {
      lines.push("can't be checked: {e}")
      continue
    }

    if found is not none { lines.push("would overwrite {step.output}") }
  }

  lines
}

fn source_obstacle(
  root: Path,
  folder: io.Folder,
  rebuild: Rebuild,
  source: Str,
  digest_of: fn(Str) -> Text? fails io.Error,
) -> LogLine? {
  found = links.stat_through_links(root, folder, source)
  if found?.kind != :file { return "need {source}, which is missing" }

  saved = try rebuild.fingerprint_of(source)
  has_changed = found?.size != saved.bytes
    or (saved.sha256 is not none and saved.has_other_digest(digest_of(source)))
  if has_changed { "need {source}, which has changed" } else { none }
}
