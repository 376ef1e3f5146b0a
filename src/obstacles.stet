// The checks that `steps` makes, by the saved instructions and the disk alone.
import io
import ./digests { Comparer }
import ./links
import ./plan { Rebuild }

// Says what has come in the way of these steps since they were saved. A path that can't be checked
// hides nothing about the others. Only sources are compared, since anything at the path of a file
// on the way gets a warning already.
pub fn warnings(
  root: Path,
  folder: io.Folder,
  rebuild: Rebuild,
  edit comparer: Comparer,
) -> List<LogLine> {
  var lines = List<LogLine>()
  for source in rebuild.sources {
    line = source_obstacle(root, folder, rebuild, source, edit comparer) catch e {
      "can't be checked: {e}"
    }

    lines.push(line else continue)
  }

  for step in rebuild.steps {
    found = links.stat_through_links(root, folder, step.output) catch e {
      lines.push("can't be checked: {e}")
      continue
    }

    if found is not none { lines.push("would overwrite {step.output}") }
  }

  lines
}

fn source_obstacle(
  root: Path,
  folder: io.Folder,
  rebuild: Rebuild,
  source: Str,
  edit comparer: Comparer,
) -> LogLine? {
  found = links.stat_through_links(root, folder, source)
  if found?.kind != :file { return "need {source}, which is missing" }

  saved = try rebuild.fingerprint_of(source)
  if comparer.matches(saved, try found) { none } else { "need {source}, which has changed" }
}
