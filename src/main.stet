// The command line. It exits with 1 if the work was refused or failed, and 2 for wrong arguments.
import cli
import io
import ./commands { Output }
import ./out_file
import ./removal
import ./wanted { Request }

// These are the only ways to change a file, and `carry_out` has claims about when it removes one.
claim never uses files except [
  files.read,
  io.Folder.open_to_edit,
  io.Folder.lock,
  out_file.save_plan,
  removal.carry_out,
]

// `apply_plan` has claims about what `carry_out` is given.
claim never uses removal.carry_out except [commands.apply_plan]

// A pipe may wait for something that needs the library's lock, so none is read once that's taken.
claim before io.read_text(file, _) {
  io.Folder.lock never called
    or any io.stat(path) returned found { path == file and (found is none or found?.kind == :file) }
}

// Clears a podcast library's derived files, where recorded recipes can make them again.
data Options { command: Command }

type Command =
  | plan(library: cli.File, PlanOptions)  // propose removals, and remove nothing
  // check a plan again, save its instructions, and remove its files
  | apply(library: cli.File, ApplyOptions)
  | steps(library: cli.File, files: List<Text>)  // print how to remake these removed files, or all
  // print one list of work that brings back these files and folders, or all that are live
  | remake(library: cli.File, files: List<Text>, RemakeOptions)

type Limit = Duration where it >= 0s, "can't be negative"

data PlanOptions {
  record: cli.File,  // the host's record of files, recipes, tools and feeds
  limit: Limit,      // the longest that remaking any one file may take, such as 90s or 1h30m
  out: cli.File?,    // save the plan here
}

data ApplyOptions {
  record: cli.File,  // the host's record, as it is now
  plan: cli.File,    // a plan that was saved with --out
}

data RemakeOptions {
  record: cli.File,  // the host's record of files, recipes, tools and feeds
  feed: List<Text>,  // bring back this feed's files, whether or not it's live
  redo: Bool,        // list steps to rename and remake wanted files that don't match the record
  json: Bool,        // print the list as JSON
}

Options is cli.Cli { command as "COMMAND" }
PlanOptions is cli.Cli { limit as "--limit TIME" }
RemakeOptions is cli.Cli { feed as "--feed NAME" }

fn run(command: Command) -> Output {
  claim before commands.apply_plan(_, _, _) { command is :apply(_, _) }

  text = match command {
    :plan(library, options) =>
      commands.make_plan(library.path(), options.record.path(), options.limit, options.out?.path())
    :apply(library, options) =>
      commands.apply_plan(library.path(), options.record.path(), options.plan.path())
    :steps(library, files) => commands.show_steps(library.path(), files)
    :remake(library, names, options) => {
      request = Request { names, feeds: options.feed }
      return commands.make_list(
        library.path(),
        options.record.path(),
        request,
        options.redo,
        options.json,
      )
    }
  }

  Output { text }
}

fn main() -> u8 {
  options = cli.read<Options>("pruner") catch e { return cli.report(e) }
  output = run(options.command) catch e { return io.report(1, "pruner: {e}") }
  io.with_stdout(add => add(output.text)) catch e {
    return io.report(1, "pruner: output was lost: {e}")
  }

  if output.is_complete { 0 } else { 1 }
}
