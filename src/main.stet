// The command line. Exit codes: 0 if all went well, 1 if some files had problems and the rest were
// dealt with, and 2 if the command couldn't be carried out.
import cli
import error
import io
import sockets { Signals }
import system
import zone
import ./applying
import ./backups { Completeness }
import ./choosing { Answer }
import ./history { Accident, Percent }
import ./moves
import ./periods { Period }
import ./planning { Request }
import ./plans
import ./report
import ./versions { Marker, Search }

// Nothing else changes a file, and each of these has claims about where it does.
claim never uses files except [
  files.read,
  planning.make_plan,
  plans.Plan.save_new,
  choosing.record,
  applying.apply,
]

// Restores a damaged folder from dated backups, and keeps the work done since.
type Command =
  | plan(plan: cli.File, live: cli.File, backups: cli.File, PlanOptions)  // decide what to restore
  // print the plan, or the history of each file at or below PATH
  | show(plan: cli.File, path: Text?)
  // settle a file, or the open questions in a folder
  | choose(plan: cli.File, path: Text, ChooseOptions)
  | apply(plan: cli.File, live: cli.File, backups: cli.File)  // copy the chosen versions back

data PlanOptions {
  from: Text,              // when the accident began, as 2027-01-05 or 2027-01-05T14:30
  to: Text?,               // the last day, minute or second of it (default: the same as --from)
  emptied: Bool,           // an empty file is a sign of damage
  zeroed: Bool,            // so is a file of zero bytes only
  contains: List<Marker>,  // so is a file with this text in it
  shrunk: Percent?,        // so is a file that lost this much of its size
  // so is a missing file, but it isn't restored unasked if any backup that's
  // later than its last good copy is listed as before or during the accident
  missing: Bool,
  complete: List<Text>,  // backups that are known to be complete, as '2027-*'
  // backups that didn't finish, even if --complete names them: contents that
  // only one of these holds aren't restored unasked
  incomplete: List<Text>,
  // backups that aren't to be read or restored from, whatever else names them: a
  // missing file isn't restored unasked if one may have been made between its
  // last good copy and the accident's end
  skip: List<Text>,
  // a file or folder that was moved, relative to the live folder: give moves in
  // the order that they happened
  moved: List<Text>,
}

data ChooseOptions {
  keep: Bool,     // leave it as it is in the live folder
  good: Bool,     // restore its last good version
  backup: Text?,  // restore the copy in this backup
  all: Bool,      // in a folder, change earlier choices and automatic restores too
}

Command is cli.Cli
ChooseOptions is cli.Cli { backup as "--backup NAME" }

PlanOptions is cli.Cli {
  from as "--from TIME"
  to as "--to TIME"
  contains as "--contains TEXT"
  shrunk as "--shrunk PERCENT"
  complete as "--complete PATTERN"
  incomplete as "--incomplete PATTERN"
  skip as "--skip PATTERN"
  moved as "--moved OLD=NEW"
}

fn parse_time(text: Str, local: zone.Zone) -> Period {
  periods.parse(text, local)
    else fail error.other("{text} isn't a time such as 2027-01-05 or 2027-01-05T14:30")
}

fn plan(plan_file: Path, live: Path, backups_root: Path, options: PlanOptions) -> u8 {
  // The accident lasts from the start of --from to the end of --to, and no option is mixed up.
  claim before planning.make_plan(folder, root, request) {
    folder == live
      and root == backups_root
      and periods.parse(options.from, request.local)?.start == request.accident.period.start
      and periods.parse(options.to else options.from, request.local)?.end
        == request.accident.period.end
      and request.accident.shrunk_by == options.shrunk
      and request.accident.deleted_files == options.missing
      and request.search.emptied == options.emptied
      and request.search.zeroed == options.zeroed
      and request.search.markers == options.contains
      and request.completeness.complete == options.complete
      and request.completeness.incomplete == options.incomplete
      and request.skip == options.skip
      and request.moves.size == options.moved.size
      and every at, move in request.moves { moves.parse(options.moved[at]) == move }
  }

  claim before plans.Plan.save_new(saved, to) {
    to == plan_file and any planning.make_plan returned made { saved == made.plan }
  }

  claim before plans.Plan.save_new(_, to) {
    any backups.check_outside(checked, _, root) returned _ {
      checked == to and root == backups_root
    }
  }

  local = zone.local(system.time_zone())
  start = parse_time(options.from, local).start
  end = parse_time(options.to else options.from, local).end
  if end <= start { fail error.other("--to is before --from") }
  request = Request {
    accident: Accident {
      period: Period { start, end },
      shrunk_by: options.shrunk,
      deleted_files: options.missing,
    },
    search: Search { emptied: options.emptied, zeroed: options.zeroed, markers: options.contains },
    completeness: Completeness { complete: options.complete, incomplete: options.incomplete },
    skip: options.skip,
    moves: options.moved.map(given => moves.parse(given)),
    local,
  }

  // An earlier plan may hold someone's choices. This is found out now, and not after a long scan.
  if io.exists(plan_file) { fail io.error(plan_file, :exists) }
  backups.check_outside(plan_file, "the plan's file", backups_root)

  planned = planning.make_plan(live, backups_root, request)
  planned.plan.save_new(plan_file)
  for problem in planned.problems { Log.line("restore-live: can't read {problem}") }
  io.with_stdout(add => add(report.summary(planned.plan)))
  if planned.problems.is_empty() { 0 } else { 1 }
}

fn show(plan_file: Path, path: Text?) -> u8 {
  saved = plans.load(plan_file)
  if path is some(wanted) {
    local = zone.local(system.time_zone())
    selected = saved.select(wanted)
    io.with_stdout(add => for at in selected { add(report.history(saved, saved.items[at], local)) })
  } else {
    io.with_stdout(add => add(report.summary(saved)))
  }

  0
}

fn choose(plan_file: Path, path: Str, options: ChooseOptions) -> u8 {
  answer: Answer = match (options.keep, options.good, options.backup) {
    (true, false, none) => :keep
    (false, true, none) => :good
    (false, false, some(name)) => :backup(name)
    else => fail error.other("give one of --keep, --good and --backup")
  }

  progress = choosing.record(plan_file, path, answer, options.all)
  Console.print("{progress.chosen} chosen, {progress.waiting} waiting for a choice")
  0
}

fn apply(plan_file: Path, live: Path, backups_root: Path) -> u8 {
  claim before applying.apply(applied, folder, root) {
    folder == live
      and root == backups_root
      and any plans.load(from) returned loaded { from == plan_file and applied == loaded }
  }

  saved = plans.load(plan_file)
  tally = applying.apply(saved, live, backups_root)
  counts =
    "{tally.restored} restored, {tally.restored_earlier} restored earlier, {tally.failed} failed"
  Console.print("{counts}, {saved.waiting_count()} waiting for a choice")
  Console.print("displaced files are in {saved.live_folder}/{saved.workspace}/files")
  if tally.stopped_by is some(signal) {
    Signals.exit_with_signal(signal)
    return io.report(1, "restore-live: stopped early, so apply the plan again to finish")
  }

  if tally.failed == 0 { 0 } else { 1 }
}

fn run(command: Command) -> u8 {
  claim before applying.apply(_, _, _) { command is :apply(_, _, _) }

  match command {
    :plan(file, live, root, options) => plan(file.path(), live.path(), root.path(), options)
    :show(file, path) => show(file.path(), path)
    :choose(file, path, options) => choose(file.path(), path, options)
    :apply(file, live, root) => apply(file.path(), live.path(), root.path())
  }
}

fn main() -> u8 {
  command = cli.read<Command>("restore-live") catch e { return cli.report(e) }
  run(command) catch e { io.report(2, "restore-live: {e}") }
}
