// Works out files' SHA-256 digests.
import codec
import io
import sha256
import ./links { path_in }

pub fn digest_of(folder: io.Folder, path: Str) -> Text { digest_of_file(folder.open(path)) }

pub fn digest_through_links(root: Path, path: Str) -> Text {
  digest_of_file(io.open(path_in(root, path)))
}

fn digest_of_file(file: io.File) -> Text {
  var hash = sha256.Sha256.new()
  file.read_with(chunk => hash.add(chunk))
  codec.hex(hash.digest())
}
