// Once the record drops a file's digest, only the one in the instructions can show a new take of
// the same size. `remake` compares it, since its steps are about to be run. `plan` and `apply` only
// read the files that the record has digests for, so they don't.
import ./bars { Barred }
import ./digests { Comparer }
import ./instructions { Instructions }
import ./library { Survey }
import ./plan { Fingerprint }
import ./record { Record }
import ./ways

// A removed file, and a spoiled one that it was made from, which differs from its dropped digest.
data Doubt { removed: Text, spoiled: Text }

// Bars each of `to_make` that was made from a file which differs from its dropped digest. A spoiled
// file doesn't count if the list redoes it.
pub fn strand(
  record: Record,
  survey: Survey,
  earlier: Instructions,
  wanted: [Text],
  to_make: [Text],
  edit comparer: Comparer,
  edit barred: Barred,
) {
  var doubts = List<Doubt>()
  for path in to_make {
    if barred.has(path) { continue }
    for saved in earlier.files.get(path)?.fingerprints else continue {
      if not differs_unrecorded(record, survey, saved, edit comparer) { continue }
      if survey.is_spoiled(saved.path) {
        doubts.push(Doubt { removed: path, spoiled: saved.path })
      } else {
        barred[path] = :stranded(saved.path)
        break
      }
    }
  }

  strand_unless_redone(record, survey, earlier, wanted, doubts, edit barred)
}

// The record has dropped this file's digest, and what's at its path doesn't have the saved one.
fn differs_unrecorded(
  record: Record,
  survey: Survey,
  saved: Fingerprint,
  edit comparer: Comparer,
) -> Bool {
  recorded = record.files.get(saved.path) else return false
  found = survey.stats.get(saved.path) else return false
  is_dropped = saved.sha256 is not none and recorded.sha256 is none
  is_dropped and found.kind == :file and not comparer.matches(saved, found)
}

// Stranding one file may stop another redo, so this goes on until nothing changes.
fn strand_unless_redone(
  record: Record,
  survey: Survey,
  earlier: Instructions,
  wanted: [Text],
  doubts: [Doubt],
  edit barred: Barred,
) {
  var is_settled = doubts.is_empty()
  while not is_settled {
    is_settled = true
    lost = ways.choose(record, survey, earlier, barred, wanted).lost
    for doubt in doubts {
      if barred.has(doubt.removed) or not lost.has(doubt.spoiled) { continue }
      barred[doubt.removed] = :stranded(doubt.spoiled)
      is_settled = false
    }
  }
}
