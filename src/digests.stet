// Works out files' SHA-256 digests, and compares files with their fingerprints.
import codec
import io
import sha256
import ./links { path_in }
import ./plan { Fingerprint }

pub fn digest_of(folder: io.Folder, path: Str) -> Text { digest_of_file(folder.open(path)) }

fn digest_of_file(file: io.File) -> Text {
  var hash = sha256.Sha256.new()
  file.read_with(chunk => hash.add(chunk))
  codec.hex(hash.digest())
}

// Compares the library's files with their fingerprints. It reads no file twice, since many removed
// files may share a source.
pub type Comparer { root: Path, reads_files: Bool, digests: Map<Text, Text> }

// Without `reads_files`, it only compares sizes.
pub fn Comparer.new(root: Path, reads_files: Bool = true) -> Comparer {
  Comparer { root, reads_files, digests: Map() }
}

// `found` is the regular file that the fingerprint's path leads to, by any link too. If the
// fingerprint has no digest, any file of its size will do.
pub fn Comparer.matches(edit self, print: Fingerprint, found: io.Stat) -> Bool {
  if found.size != print.bytes { return false }
  if print.sha256 is none or not @reads_files { return true }

  file = path_in(@root, print.path)
  print.sha256 == @digests.get_or_insert_by(print.path, () => digest_of_file(io.open(file)))
}
