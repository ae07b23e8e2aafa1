// What the tests in end_to_end/ share. They run the real main on a simulated machine, which has the
// folders live/ and backups/. The accident is on the afternoon of Tuesday 3 March 2020.
import file_details
import time
import server/scenarios { CommandResult, main_host, read_file, run_command, write_file }

pub const february = "2020-02-01T00:00:00Z"
pub const sunday = "2020-03-01T10:00:00Z"
pub const monday = "2020-03-02T10:00:00Z"
pub const during = "2020-03-03T14:10:00Z"
pub const thursday = "2020-03-05T10:00:00Z"

pub fn with_machine(scene: fn()) { scenarios.run(main, autostart: false, scene) }

// Setting up files

pub fn file_time(text: Str) -> system.FileTime {
  system.FileTime.of(time.parse(text) else panic("the time is valid"))
}

pub fn put(path: Str, contents: Str, modified: Str) {
  write_file(path, contents)
  main_host().run_function(() => {
    file_details.set_metadata(io.Folder.open_to_edit("."), path, modified: file_time(modified))
  })
}

// Each file has Thursday's time, as do the copies in a backup that was fetched then.
pub fn put_in(folder: Str, files: [(Str, Str)]) {
  for (path, contents) in files { put("{folder}/{path}", contents, thursday) }
}

pub fn set_mode(path: Str, mode: Int) {
  main_host().run_function(() => file_details.chmod(system.any_path(path), mode))
}

// Keeps what has been set up from being lost in a power cut.
pub fn sync_disk() { main_host().run_function(() => io.sync_tree(".")) }

// Running commands

pub const afternoon = "--from 2020-03-03T14:00 --to 2020-03-03T14:30"
pub const usual_options = "--emptied --missing --complete *"
pub const apply_plan = "apply plan live backups"

// No small plan takes this many file operations to apply.
pub const max_operations = 250

// `operands` are the plan's file, the live folder and the backups.
pub fn run_plan(
  options: Str,
  period: Str = afternoon,
  operands: Str = "plan live backups",
) -> CommandResult {
  run_command("plan {operands} {period} {options}")
}

// Reading the outcome

pub fn refusal(message: Str) -> CommandResult {
  CommandResult { exit_code: 2, stderr: "restore-live: {message}\n" }
}

// Returns the last line of a file's history.
pub fn verdict(path: Str) -> Text {
  (run_command("show plan {path}").stdout.lines().last() else "").trim()
}

// Returns the name of the folder in live/ where the plan sets files aside.
pub fn workspace() -> Text { main_host().run_function(() => plans.load("plan").workspace) }

pub fn set_aside(path: Str) -> Text? { read_file("live/{workspace()}/files/{path}") }

pub fn mode_of(path: Str) -> Int? {
  main_host().run_function(() => {
    file_details.metadata_in(io.Folder.open_to_read("."), path)?.mode
  })
}

// Has the contents, time and identity of everything in the folder.
pub fn snapshot(folder: Str) -> List<(Text, system.Stat, Text?)> {
  entries = main_host().run_function(() => io.Folder.open_to_read(".").walk(folder, _ => true))
  entries.map(entry => {
    text = if entry.stat.kind is :file { read_file("{folder}/{entry.name}") } else { none }
    (entry.name, entry.stat, text)
  })
}

// What the tests of several subjects share

// Monday's backup didn't finish, and lacks d/lost.
fn put_week() {
  for name in ["emptied", "edited", "mixed", "dropped", "d/lost"] {
    put("backups/2020-03-01/{name}", "first {name}", sunday)
  }

  put("backups/2020-02-29/ancient", "deleted on Saturday", "2020-02-28T10:00:00Z")
  put("backups/2020-03-02/emptied", "second emptied", monday)
  put("backups/2020-03-02/dropped", "first dropped", sunday)
  put("backups/2020-03-04/emptied", "", during)
  put("live/emptied", "", during)
  put("live/edited", "Thursday's work", thursday)
  put("live/mixed", "who wrote this?", during)
  put("live/orphan", "", during)
}

// Neither --complete nor --incomplete names Monday's backup.
pub fn plan_week() -> CommandResult {
  run_plan("--emptied --missing --complete *-29 --complete *-01 --complete *-04")
}

pub fn with_week(scene: fn()) {
  with_machine(() => {
    put_week()
    scene()
  })
}

// Only the first of the backups has leavers.csv. Every file's time is after the accident.
pub fn with_leavers(backup_names: [Str], scene: fn()) {
  with_machine(() => {
    put("live/notes.txt", "notes\n", thursday)
    for name in backup_names { put("backups/{name}/notes.txt", "notes\n", thursday) }
    put("backups/{backup_names[0]}/leavers.csv", "ann,2019\n", thursday)
    scene()
  })
}

pub const ask_if_cut =
  "Choose: its last good version is only in an incomplete backup, and may be cut short"
