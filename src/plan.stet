// A proposal to remove files, with the steps that would remake each of them.
import json { Json }
import ./record { Digest, Recipe, Record, Seconds }

// A file as it was recorded when steps were saved.
pub data Fingerprint { path: Text, bytes: Size, sha256: Digest? }

// How to remake one file: begin with the sources, and run the steps in order.
pub data Rebuild {
  sources: List<Text>,
  steps: List<Recipe>,

  // `apply` adds these, and older instructions may lack them.
  fingerprints: List<Fingerprint> = [],  // of the sources, and the files made on the way
  original: Fingerprint? = none,         // of the file itself, when it went
}

pub data Plan {
  limit: Seconds,
  remove: Map<Text, Rebuild>,
  revise: Map<Text, Rebuild> = Map(),  // new steps for files that earlier runs removed
}

pub Rebuild is Json { omits_defaults = true }
pub Plan is Json { limit as "limit_seconds" }

pub fn fingerprint_in(record: Record, path: Text) -> Fingerprint {
  file = record.files.get(path) else panic("only a recorded file is fingerprinted")
  Fingerprint { path, bytes: file.bytes, sha256: file.sha256 }
}

// Only two digests can differ, since neither the record nor the instructions have to give one.
fn Fingerprint.has_other_digest(self, digest: Text?) -> Bool {
  @sha256 is some(saved) and digest is some(now) and saved != now
}

// The record now gives this file another size, or another digest.
pub spec fn Fingerprint.is_replaced(self, record: Record) -> Bool {
  record.files.get(@path) is some(file)
    and (file.bytes != @bytes
      or (@sha256 is not none and file.sha256 is not none and file.sha256 != @sha256))
}

fn Fingerprint.differs_from(self, record: Record) -> Bool {
  claim result == @is_replaced(record)

  record.files.get(@path) is some(file) and (file.bytes != @bytes or @has_other_digest(file.sha256))
}

// The sources, and the files made on the way, for which the record now has another take.
pub fn Rebuild.replaced_files(self, record: Record) -> List<Text> {
  claim result.is_empty() == not any print in @fingerprints { print.is_replaced(record) }

  @fingerprints.filter(print => print.differs_from(record)).map(print => print.path)
}

// What the file was made from has been replaced, and nothing shows that the file itself has.
pub fn Rebuild.is_held_if_back(self, record: Record) -> Bool {
  claim result
    == ((any print in @fingerprints { print.is_replaced(record) })
      and not (@original is some(own) and own.is_replaced(record)))

  not @replaced_files(record).is_empty()
    and not (@original is some(own) and own.differs_from(record))
}

// These steps for `path` start from `other`, or make it on the way.
pub spec fn Rebuild.passes_through(self, path: Text, other: Text) -> Bool {
  @sources.has(other) or (other != path and any step in @steps { step.output == other })
}

pub fn Rebuild.files_on_way_to(self, path: Text) -> List<Text> {
  claim every other: Text { result.has(other) == @passes_through(path, other) }

  @sources + @steps.map(step => step.output).filter(output => output != path)
}

pub fn Rebuild.fingerprint_of(self, path: Str) -> read Fingerprint? {
  @fingerprints.first_where(print => print.path == path)
}

pub fn Rebuild.has_same_steps(self, other: Rebuild) -> Bool {
  @sources == other.sources and @steps == other.steps
}

pub spec fn is_output_in(files: Map<Text, Rebuild>, path: Text) -> Bool {
  any _, rebuild in files {
    any step in rebuild.steps { step.output == path }
  }
}

pub fn outputs_in(files: Map<Text, Rebuild>) -> Set<Text> {
  claim every path: Text {
    if is_output_in(files, path) { result.has(path) }
  }

  var outputs = Set<Text>()
  for _, rebuild in files { outputs.extend(rebuild.steps.map(step => step.output)) }

  outputs
}

pub spec fn is_source_in(files: Map<Text, Rebuild>, path: Text) -> Bool {
  any _, rebuild in files { rebuild.sources.has(path) }
}

pub fn sources_in(files: Map<Text, Rebuild>) -> Set<Text> {
  claim every path: Text {
    if is_source_in(files, path) { result.has(path) }
  }

  var sources = Set<Text>()
  for _, rebuild in files { sources.extend(rebuild.sources) }

  sources
}
