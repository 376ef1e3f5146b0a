// Saves a plan where --out says, unless that would destroy something else.
import file_details
import io
import json
import ./plan { Plan }
import ./refusal { Refusal }

// Only a plan may be replaced, so that a slip in --out can't destroy the record or a recording.
pub fn save_plan(file: Path, proposed: Plan, root: Path, in_use: Set<Text>) {
  claim never uses files except [files.read, io.save]

  if not may_replace(file) {
    fail Refusal { message: "--out names a file that isn't a plan, so it wasn't replaced" }
  }

  // The library's files may be empty or not there yet, and a save writes through a link even so.
  target = file_details.resolve_link(file)
  if io.is_within(target, root) and in_use.any(path => leads_to(target, root, path)) {
    fail Refusal { message: "--out names one of the library's own files, so the plan wasn't saved" }
  }

  io.save(file, json.pretty(json.encode(proposed)) + "\n")
}

// Unlike `io.is_same_file`, this works where there's no file yet.
fn leads_to(file: Path, root: Path, path: Str) -> Bool {
  root.inside(path) is some(other) and io.is_within(file, other) and io.is_within(other, file)
}

fn may_replace(file: Path) -> Bool {
  stat = io.stat(file) else return true
  if stat.kind is not :file { return false }
  if stat.size == 0 { return true }  // as mktemp leaves it
  text = io.read_text(file) catch io.Error { reason: :not_utf8, .. } { return false }
  json.try_decode<Plan>(text) is not none
}
