import ./record { Feed }
import ./samples { record_of }

// Two feeds are called old, and only main is live.
fn show() -> Record {
  paths: List<Text> = ["ep2/mp3", "ep10/mp3", "ep1/raw/wav", "ep1/mp3", "ep1.txt", "ep1/mp3.bak"]
  var record = record_of(paths.map(path => (path, 1)), [], live: ["ep2/mp3", "ep10/mp3", "ep2/mp3"])
  record.feeds += [
    Feed { name: "old", live: false, files: ["ep1/mp3"] },
    Feed { name: "old", live: false, files: ["ep1.txt", "ep1/mp3"] },
    Feed { name: "empty", live: false, files: [] },
  ]
  record
}

fn wanted(names: [Text], feeds: [Text] = []) -> List<Text> {
  Request { names: copy names, feeds: copy feeds }.files_in(show())
}

test "with no names, every live file is wanted" {
  expect wanted([]) == ["ep10/mp3", "ep2/mp3"]
  expect Request { names: [], feeds: [] }.files_in(record_of([], [])).is_empty()
}

test "a name stands for one file, or with a slash for all that's below a folder" {
  expect wanted(["ep2/mp3", "ep1/mp3", "ep2/"]) == ["ep1/mp3", "ep2/mp3"]
  expect wanted(["ep1/"]) == ["ep1/mp3", "ep1/mp3.bak", "ep1/raw/wav"]
}

test "every feed of that name is wanted, along with the named files" {
  expect wanted(["ep2/mp3"], ["old"]) == ["ep1.txt", "ep1/mp3", "ep2/mp3"]
  expect wanted([], ["old", "main"]) == ["ep1.txt", "ep1/mp3", "ep10/mp3", "ep2/mp3"]
  expect wanted([], ["empty"]).is_empty()
}

test "a name that matches nothing is refused, whatever else matches" {
  name: Text = each("", "/", "./", "ep", "ep1", "ep1//", "ep1/mp3/", "./ep1/mp3", "ep3/", "zz")
  expect wanted(["ep2/", name], ["old"]) fails Unmatched { names: [_], feeds: [] }
  expect wanted(["ep2/"], [name]) fails Unmatched { names: [], feeds: [_] }
}

test "a refusal has all such names" {
  expect "{Unmatched { names: ["ep3/", "a b"], feeds: ["olde"] }}"
    == `nothing in the record matches --feed olde ep3/ "a b"`
}
