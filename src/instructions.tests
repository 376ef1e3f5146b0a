import system { FakeDisk }
import ./samples { recipe }

with Fs, Disk, FileInfo, FileControl = FakeDisk.new()

test "saved instructions read back the same" (instructions: Instructions) {
  folder = io.Folder.open_or_create("audio")
  save(folder, instructions)
  expect load(folder) == instructions
}

test "odd names and times read back the same" {
  name: Text = each("caf\u{e9} \"live\"\\1.wav", "a\n\u{1b}[2J", "\{}: [1, 2], \u{1f399}")
  time = each(0s, 1us, 100ms, 1000h + 1us, Duration.from_seconds(Int.max_value()))
  rebuild = Rebuild { sources: [name], steps: [recipe("mix", [name], time)] }
  instructions = Instructions { files: Map.of_pairs([(name, rebuild)]) }
  folder = io.Folder.open_or_create("audio")
  save(folder, instructions)
  expect load(folder) == instructions
}

test "instructions that are empty, incomplete or unreadable don't count as none" {
  folder = io.Folder.open_or_create("audio")
  folder.save(
    instructions_name,
    each("", `{}`, `{"files": null}`, `{"files": {"mix": {"steps": []}}}`),
  )
  expect load(folder) fails Damaged { .. }

  Fs.denied = ["audio/{instructions_name}"]
  expect load(folder) fails io.Error { reason: :denied, .. }
}
