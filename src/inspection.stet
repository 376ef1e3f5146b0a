// What `remake` has to find out from the disk. Digests are slow, so it reads as little as it can.
import io
import ./faults { Barred }
import ./instructions { Instructions }
import ./library { Survey }
import ./plan { sources_in }
import ./record { Record }
import ./ways

pub data Findings { survey: Survey, barred: Barred }

// `folder` is `root`, opened.
pub fn inspect(
  root: Path,
  folder: io.Folder,
  record: Record,
  earlier: Instructions,
  wanted: [Text],
) -> Findings {
  var survey = library.take_quick_survey(root, folder, record, sources_in(earlier.files))
  barred = faults.edited_or_stranded(record, survey, earlier)

  // What's found from here on can only rule ways out, so no other file comes to matter.
  involved = ways.files_involved(record, survey, barred, wanted)
  for path in involved { survey.read_digest(folder, record, path) }
  Findings { survey, barred }
}
