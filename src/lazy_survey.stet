// `remake`'s survey, which goes by sizes at first, and only reads a file once that comes to matter.
import io
import ./digests { digest_of }
import ./library { Survey, differs_from_record, matches_record, take_survey }
import ./record { Record, Recorded }

// Each intact file has its recorded size, and its recorded digest too unless it's unread.
pub spec fn is_truthful(survey: Survey, record: Record) -> Bool {
  every path, state in survey.states {
    if state == :intact {
      record.files.get(path) is some(recorded)
        and matches_record(path, survey.stats.get(path), Recorded {
          ..recorded,
          sha256: if survey.unread.has(path) { none } else { recorded.sha256 },
        })
    }
  }
}

// No sound file is blamed: a changed or spoiled one differs from the record, and a spoiled one is a
// regular file. Only an intact file with a digest is waiting to be read.
pub spec fn is_fair(survey: Survey, record: Record) -> Bool {
  (every path, state in survey.states {
    (if state is :changed | :spoiled { differs_from_record(record, path, survey.stats.get(path)) })
      and if state == :spoiled { survey.stats.get(path)?.kind == :file }
  })
    and every path in survey.unread {
      survey.is_intact(path)
        and survey.stats.has(path)
        and record.files.get(path)?.sha256 is not none
    }
}

pub spec fn spoils_only(survey: Survey, paths: [Text]) -> Bool {
  every path, state in survey.states {
    if state == :spoiled { paths.has(path) }
  }
}

// Reads no file, so a file with a digest can't be relied on until `read_digest` has compared it.
pub fn take_lazy_survey(
  root: Path,
  folder: io.Folder,
  record: Record,
  old_sources: Set<Text>,
) -> Survey {
  claim if succeeds { is_truthful(result, record) }
  claim if succeeds { is_fair(result, record) and spoils_only(result, []) }

  sizes = Record {
    files: without_digests(record.files),
    recipes: [],
    available_tools: [],
    feeds: [],
  }

  survey = take_survey(root, folder, sizes, old_sources)
  Survey { ..survey, unread: with_digests(record.files, survey) }
}

fn without_digests(files: Map<Text, Recorded>) -> Map<Text, Recorded> {
  claim every path, file in result { files.get(path)?.bytes == file.bytes }
  claim every _, file in result { file.sha256 is none }

  var sizes = Map<Text, Recorded>()
  for path, file in files { sizes[path] = Recorded { bytes: file.bytes } }
  sizes
}

// The intact files that have a digest.
fn with_digests(files: Map<Text, Recorded>, survey: Survey) -> Set<Text> {
  claim every path, file in files {
    if file.sha256 is not none and survey.is_intact(path) { result.has(path) }
  }

  claim every path in result {
    survey.is_intact(path) and files.get(path)?.sha256 is not none
  }

  var paths = Set<Text>()
  for path, file in files {
    if file.sha256 is not none and survey.is_intact(path) { paths.add(path) }
  }

  paths
}

pub fn read_digest(edit survey: Survey, folder: io.Folder, record: Record, path: Str) {
  claim if is_truthful(old survey, record) { is_truthful(survey, record) }
  claim if is_truthful(old survey, record) and is_fair(old survey, record) {
    is_fair(survey, record)
  }

  if not survey.unread.has(path) { return }

  if record.files.get(path)?.sha256 != digest_of(folder, path) { survey.states[path] = :changed }
  _ = survey.unread.swap_remove(path)
}

// Counts a regular file as spoiled if it doesn't match the record, by its size or its digest.
pub fn mark_if_spoiled(edit survey: Survey, folder: io.Folder, record: Record, path: Str) {
  claim if is_truthful(old survey, record) and is_fair(old survey, record) {
    is_truthful(survey, record) and is_fair(survey, record)
  }

  claim every other, state in survey.states {
    if state == :spoiled { other == path or (old survey).is_spoiled(other) }
  }

  read_digest(edit survey, folder, record, path)
  if survey.states.get(path) == :changed and survey.stats.get(path)?.kind == :file {
    survey.states[path] = :spoiled
  }
}
