// One library inside another.
import file_details { make_symlink_below }
import io
import json
import server/scenarios {
  CommandResult, check_concurrent, read_file, remove_file, run_command, write_file,
}
import ../instructions { Instructions }
import ../main {
  apply_command, older_instructions, planned, prune, refused, remaining, run_plan, with_library,
  write_record,
}
import ../plan { Rebuild }
import ../record { Recorded }
import ../samples { episode, recipe, show_record }

fn has_inner_library(folder: Str) -> CommandResult {
  refused(
    "there's a library inside this one, "
      + "and {folder}/rebuild-instructions.json may need any of its files"
  )
}

test "a run on an outer folder doesn't take what an inner library needs" with scenarios {
  with_library(show_record("show/"), () => {
    remove_file("audio/show/clean.wav")
    write_file("audio/show/rebuild-instructions.json", older_instructions())
    expect run_plan("4m") == has_inner_library("show")
    expect read_file("plan.json") is none
  })
}

// What has the name of an inner library's instructions.
type InnerFile = sound | empty | damaged | folder | dangling_link

test "any instructions on the way to a listed file stop both commands, and no others do"
    with scenarios {
  var record = show_record("2027/show/")
  record.files["late/unborn.wav"] = Recorded { bytes: 1 }
  with_library(record, () => {
    remove_file("audio/late/unborn.wav")
    rebuild = Rebuild { sources: ["old/take"], steps: [recipe("gone", ["old/take"], 1s)] }
    earlier = json.encode(Instructions { files: Map.of_pairs([("gone", rebuild)]) })
    write_file("audio/rebuild-instructions.json", earlier)
    expect run_plan("4m").exit_code == 0
    plan = read_file("plan.json")

    on_the_way: List<Text> = ["2027", "2027/show", "late", "old"]
    elsewhere: List<Text> = ["202", "show", "2027/show/extras"]
    inner = each(on_the_way + elsewhere)
    library = io.Folder.open_to_edit("audio")
    library.make_folders(inner)
    path = "{inner}/rebuild-instructions.json"
    match each(InnerFile.all) {
      :sound => library.save(path, older_instructions())
      :empty => library.save(path, "")
      :damaged => library.save(path, "\{")
      :folder => library.make_folders(path)
      :dangling_link => make_symlink_below(library, path, "nowhere")
    }

    if elsewhere.has(inner) { return prune("4m") }
    expect run_plan("1h") == has_inner_library(inner)
    expect run_command(apply_command) == has_inner_library(inner)
    expect read_file("plan.json") == plan and remaining(record).size == 3
    expect read_file("audio/rebuild-instructions.json") == earlier
  })
}

test "a linked folder may lead to an inner library, but the library isn't inside itself"
    with scenarios {
  with_library(episode(), () => {
    prune("1m")
    write_file("audio/show/rebuild-instructions.json", older_instructions())
    target = each("show", ".")
    make_symlink_below(io.Folder.open_to_edit("audio"), "latest", target)
    var record = episode()
    record.files["latest/listen"] = Recorded { bytes: 5 }
    write_record(record)
    if target == "." { prune("2m") } else { expect run_plan("2m") == has_inner_library("latest") }
  })
}

test "runs on an inner and an outer folder at once don't both go ahead" with scenarios {
  var record = show_record("2027/show/")
  record.recipes.remove(0)
  with_library(record, () => {
    expect run_plan("4m").exit_code == 0 and planned() == ["2027/show/up.wav"]
    (folder, prefix) = each(("audio/2027", "show/"), ("audio/2027/show", ""))
    write_file("inner.json", json.encode(show_record(prefix)))
    expect run_command("plan {folder} --record inner.json --limit 4m --out inner-plan.json").stdout
      .contains("clean.wav   8 B")

    inner = "apply {folder} --record inner.json --plan inner-plan.json"
    (first, second): (Text, Text) = each((apply_command, inner), (inner, apply_command))
    check_concurrent(first, second, reads: ["steps {folder}"])
  })
}
