// Each command reads its files, does its work, and returns what to print.
import io
import ./bars
import ./digests { Comparer }
import ./folders
import ./inspection { Findings, inspect, look_again }
import ./instructions { Instructions, paths_in_use }
import ./library
import ./list_safety
import ./obstacles
import ./out_file { save_plan }
import ./plan { is_source_in, sources_in }
import ./planner
import ./reading { came_from, read_if_piped, read_plan, read_record, watch_record }
import ./record { Record, Seconds }
import ./refusal { Refusal }
import ./removal
import ./report
import ./safety
import ./wanted { Request }
import ./ways
import ./worklist { WorkList }

// The text is printed even if part of the work couldn't be done.
pub data Output { text: Text, is_complete: Bool = true }

// What `plan`, `apply` and `remake` go by. `old_sources` are the paths that `earlier` needs.
data Basis { host_record: Record, earlier: Instructions, old_sources: Set<Text> }

// Call this under the lock. It refuses a bad record, damaged instructions and an inner library.
fn read_basis(root: Path, folder: io.Folder, record_path: Path, take piped: Text?) -> Basis {
  host_record = read_record(record_path, piped)
  earlier = instructions.load(folder)
  old_sources = sources_in(earlier.files)
  folders.refuse_inner_libraries(root, folder, host_record.files.keys() + old_sources.keys())
  Basis { host_record, earlier, old_sources }
}

pub fn make_plan(root: Path, record_path: Path, limit: Seconds, out: Path?) -> Text {
  claim io.Folder.remove never called

  folder = io.Folder.open_to_read(root)
  piped = read_if_piped(record_path)
  lock = folder.lock(shared: true)
  Basis { host_record, earlier, old_sources } = read_basis(root, folder, record_path, piped)
  survey = library.take_survey(root, folder, host_record, old_sources)
  blocked = bars.blocked_for_plans(folder, survey)
  proposed = planner.propose(host_record, survey, blocked, earlier, limit)
  safety.check(host_record, survey, blocked, earlier, proposed) catch e {
    panic("the planner's plan is unsafe: {e}")
  }

  warnings = report.warnings(host_record, survey, blocked, earlier, proposed)
  if out is some(file) {
    save_plan(file, proposed, root, paths_in_use(host_record, earlier)) catch e {
      unlock_and_warn(lock, warnings)
      fail e
    }
  }

  unlock_and_warn(lock, warnings)
  report.proposal(host_record, proposed)
}

// Standard error may be a pipe that nobody is reading yet.
fn unlock_and_warn(take lock: io.Lock, warnings: [LogLine]) {
  _ = take lock
  for warning in warnings { Log.line("pruner: warning: {warning}") }
}

// The plan is judged by the record and the library as they are now, and not as they were.
pub fn apply_plan(root: Path, record_path: Path, plan_file: Path) -> Text {
  // It carries out the plan in the file, by the record and the instructions that it has just read.
  claim before removal.carry_out(_, folder, _, host_record, _, _, earlier, proposed) {
    (any io.Folder.open_to_edit(top) returned opened { top == root and opened.name == folder.name })
      and (last read_plan(plan_file, _) returned saved and identical(saved, proposed))
      and (last read_record(record_path, none) returned current and identical(current, host_record))
      and (last instructions.load(from) returned loaded
        and from.name == folder.name
        and identical(loaded, earlier))
  }

  // Only a plan that came through a pipe is read before the lock.
  claim before read_plan(file, piped) { came_from(file, piped) }

  // The survey is the one that it has just taken, of that record and those instructions' sources.
  claim before removal.carry_out(
    library_root, folder, _, host_record, survey, blocked, earlier, _,
  ) {
    last library.take_survey(top, surveyed, listed, old_sources) returned taken
      and identical(taken, survey)
      and bars.has_all_blocked(blocked, folder, survey)
      and top == root
      and library_root == root
      and surveyed.name == folder.name
      and identical(listed, host_record)
      and every path: Text {
        if is_source_in(earlier.files, path) { old_sources.has(path) }
      }
  }

  // It takes the library's lock before it reads anything that another run or the host may change.
  claim before read_record(_, _) { io.Folder.lock(shared: false) returned _ }
  claim before instructions.load(_) { io.Folder.lock(shared: false) returned _ }
  claim before library.take_survey(_, _, _, _) { io.Folder.lock(shared: false) returned _ }

  // The record's time is noted before it's read, so that a change in between isn't missed.
  claim before read_record(_, _) { io.stat(record_path) returned _ }
  claim before removal.carry_out(_, _, record_file, _, _, _, _, _) {
    record_file.path == record_path
      and any io.stat(path) returned found { path == record_path and found == record_file.stat }
  }

  // Success means that the plan was carried out, and that was tried only once.
  claim if succeeds { removal.carry_out returned _ }
  claim removal.carry_out.calls.size <= 1

  folder = io.Folder.open_to_edit(root)
  piped = read_if_piped(plan_file)
  _lock = folder.lock()
  proposed = read_plan(plan_file, piped)
  record_file = watch_record(record_path)
  Basis { host_record, earlier, old_sources } = read_basis(root, folder, record_path, piped: none)
  survey = library.take_survey(root, folder, host_record, old_sources)
  blocked = bars.blocked_for_plans(folder, survey)
  removed = removal.carry_out(
    root, folder, record_file, host_record, survey, blocked, earlier, proposed,
  ) catch safety.Unsafe(e) {
    fail Refusal { message: "{e}. Nothing was removed, so make a new plan" }
  }

  report.outcome(host_record, removed)
}

pub fn make_list(
  root: Path,
  record_path: Path,
  request: Request,
  may_redo: Bool,
  as_json: Bool,
) -> Output {
  claim never uses files except [files.read, io.Folder.lock]

  // It takes the library's lock before it reads anything that another run or the host may change,
  // apart from a record that comes through a pipe.
  claim before read_record(file, piped) { io.Folder.lock returned _ and came_from(file, piped) }
  claim before instructions.load(_) { io.Folder.lock returned _ }
  claim before inspect(_, _, _, _, _, _) { io.Folder.lock returned _ }

  // In either form, it only gives a list that's sound by what it has just read.
  claim before report.work_list(_, list) { was_checked(record_path, list) }
  claim before report.work_list_json(list) { was_checked(record_path, list) }

  // The list is checked for every wanted file that has a way back, and success leaves none out.
  claim before list_safety.passes(_, _, _, promised, _) {
    any ways.choose(_, _, _, _, goals) returned chosen {
      (any Request.files_in(_, _) returned files { files == goals })
        and every path in goals { promised.has(path) or chosen.lost.has(path) }
    }
  }

  // A file is only renamed if that was asked for, and it's wanted.
  claim before report.work_list(_, list) { renames_as_asked(may_redo, list) }
  claim before report.work_list_json(list) { renames_as_asked(may_redo, list) }

  claim if succeeds and result.is_complete {
    any ways.choose(_, _, _, _, _) returned chosen { chosen.lost.is_empty() }
  }

  folder = io.Folder.open_to_read(root)
  piped = read_if_piped(record_path)
  lock = folder.lock(shared: true)
  Basis { host_record, earlier, .. } = read_basis(root, folder, record_path, piped)
  wanted = request.files_in(host_record)
  Findings { survey, barred } = inspect(root, folder, host_record, earlier, wanted, may_redo)
  choice = ways.choose(host_record, survey, earlier, barred, wanted)
  spoiled = Set.of(wanted.filter(path => survey.is_spoiled(path)))
  list = WorkList.new(host_record, wanted, choice.steps, spoiled)
  promised = wanted.filter(path => not choice.lost.has(path))
  if not list_safety.passes(host_record, survey, earlier, promised, list) {
    panic("the list of work is unsound")
  }

  // These three steps lead the prover to `renames_as_asked`. First, the list is a sound one.
  prove list_safety.all_allowed(host_record, survey, earlier, list.steps)

  // So it only renames spoiled files.
  prove every step in list.steps {
    if step.rename_to is not none { survey.is_spoiled(step.recipe.output) }
  }

  // And `inspect` only counts a file as spoiled if it's wanted, and --redo was given.
  prove every step in list.steps {
    if step.rename_to is not none { may_redo and wanted.has(step.recipe.output) }
  }

  look_again(folder, survey, promised, list)

  // Standard error may be a pipe that nobody is reading yet.
  _ = take lock
  for path, fault in choice.lost { io.print_error(report.loss(path, fault)) }
  text = if as_json { report.work_list_json(list) } else { report.work_list(host_record, list) }
  Output { text, is_complete: choice.lost.is_empty() }
}

spec fn was_checked(record_path: Path, list: WorkList) -> Bool {
  any list_safety.passes(host_record, survey, earlier, _, checked) returned is_sound {
    is_sound
      and identical(checked, list)
      and (any read_record(from, _) returned current {
        from == record_path and identical(current, host_record)
      })
      and (any instructions.load(_) returned loaded { identical(loaded, earlier) })
      and (any inspect(_, _, listed, _, _, _) returned found {
        identical(listed, host_record) and identical(found.survey, survey)
      })
      and any look_again(_, _, _, seen) returned _ { identical(seen, list) }
  }
}

spec fn renames_as_asked(may_redo: Bool, list: WorkList) -> Bool {
  every step in list.steps {
    if step.rename_to is not none {
      may_redo and (any Request.files_in(_, _) returned files { files.has(step.recipe.output) })
    }
  }
}

// Needs no record, since the instructions stand by themselves.
pub fn show_steps(root: Path, files: [Text]) -> Text {
  folder = io.Folder.open_to_read(root)
  saved = instructions.load(folder)
  if files.is_empty() and saved.files.is_empty() { return "There are no removed files.\n" }

  // Reading every source of a large library would take hours.
  var comparer = Comparer(root, reads_files: not files.is_empty())
  var sections = List<Text>()
  for path in if files.is_empty() { saved.files.keys() } else { copy files } {
    rebuild = saved.files.get(path) else fail Refusal { message: "there are no steps for {path}" }

    // The steps are printed whatever is amiss, since they may be the only way to get the file.
    warnings = obstacles.warnings(root, folder, rebuild, edit comparer)
    for warning in warnings { Log.line("pruner: warning: the steps for {path} {warning}") }
    sections.push(report.steps(path, rebuild))
  }

  sections.join("\n")
}
