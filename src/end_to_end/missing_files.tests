// When --missing restores a file unasked, and when it may have been deleted on purpose.
import server/scenarios { CommandResult, read_file, run_command }
import ../main {
  afternoon, apply_plan, during, put, run_plan, sunday, thursday, usual_options, with_leavers,
  with_machine,
}

// Examples

test "a missing file is restored if the last backup before the accident has it" with scenarios {
  expected = """
    Backups
      2020-03-01  before the accident  complete
      2020-03-02  before the accident  complete

    Restore (1)
      d/a.csv  missing  from 2020-03-02

    Leave
      1  it's healthy, and was written after the accident
    """

  with_machine(() => {
    put("live/b.csv", "bob,25\n", thursday)
    put("backups/2020-03-01/d/a.csv", "ann,10\n", thursday)
    put("backups/2020-03-02/d/a.csv", "ann,11\n", thursday)
    expect run_plan(usual_options) == CommandResult { stdout: "{expected}\n" }
  })
}

test "a file that only backups after the accident lack is restored" with scenarios {
  (last_copy, later) = each(("2020-03-02", "2020-03-04"), ("2020-03-03_0200", "2020-03-03_2300"))
  expected = """
    Backups
      {last_copy}  before the accident  complete
      {later}  after the accident   complete

    Restore (1)
      leavers.csv  missing  from {last_copy}

    Leave
      1  it's healthy, and was written after the accident
    """

  with_leavers([last_copy, later], () => {
    expect run_plan("--missing --complete *") == CommandResult { stdout: "{expected}\n" }
  })
}

test "a file that's gone from the backup of the accident's day waits for a choice" with scenarios {
  asked = """
    Backups
      2020-03-02  before the accident  complete
      2020-03-03  during the accident  complete
      2020-03-04  after the accident   complete

    Choose: it's missing, and nothing shows whether it was deleted on purpose (1)
      leavers.csv  missing  good in 2020-03-02

    Leave
      1  it's healthy, and was written after the accident
    """

  chosen = """
    Backups
      2020-03-02  before the accident  complete
      2020-03-03  during the accident  complete
      2020-03-04  after the accident   complete

    Restore (1)
      leavers.csv  missing  from 2020-03-02

    Leave
      1  it's healthy, and was written after the accident
    """

  with_leavers(["2020-03-02", "2020-03-03", "2020-03-04"], () => {
    expect run_plan(usual_options) == CommandResult { stdout: "{asked}\n" }
    expect run_command("show plan") == CommandResult { stdout: "{asked}\n" }
    expect run_command(apply_plan).stdout
      .starts_with("0 restored, 0 restored earlier, 0 failed, 1 waiting for a choice\n")
    expect read_file("live/leavers.csv") is none

    expect run_command("choose plan . --good")
      == CommandResult { stdout: "1 chosen, 0 waiting for a choice\n" }
    expect run_command("show plan") == CommandResult { stdout: "{chosen}\n" }
    expect run_command(apply_plan).exit_code == 0
    expect read_file("live/leavers.csv") == "ann,2019\n"
  })
}

test "it also waits if that backup may be incomplete, and --from is a whole day" with scenarios {
  expected = """
    Backups
      2020-03-02  before the accident  may be incomplete
      2020-03-03  during the accident  may be incomplete

    Choose: it's missing, and nothing shows whether it was deleted on purpose (1)
      leavers.csv  missing  good in 2020-03-02

    Leave
      1  it's healthy, and was written after the accident
    """

  with_leavers(["2020-03-02", "2020-03-03"], () => {
    expect run_plan("--missing", "--from 2020-03-03") == CommandResult { stdout: "{expected}\n" }
  })
}

test "a time in a backup's name can show a deletion before the accident" with scenarios {
  expected = """
    Backups
      2020-03-02_0200  before the accident  complete
      2020-03-03_0200  before the accident  complete

    Leave
      1  it's healthy, and was written after the accident
      1  it was deleted before the accident
    """

  with_leavers(["2020-03-02_0200", "2020-03-03_0200"], () => {
    expect run_plan("--missing --complete *") == CommandResult { stdout: "{expected}\n" }
  })
}

// Generated nights, with and without skipped backups

// `ran_late` means that something in the backup has a time within the accident.
data Nightly { is_named_with_time: Bool, is_complete: Bool, ran_late: Bool }

// Someone deletes a file at noon on Sunday, Monday and Tuesday, and then the script deletes one.
const deletions: List<(Text, Text)> = [
  ("sunday", "2020-03-01T12:00"),
  ("monday", "2020-03-02T12:00"),
  ("tuesday", "2020-03-03T12:00"),
  ("script", during),
]

// Backups are made at 02:00 from Sunday to Wednesday, though some nights may have none.
fn check_deletions(nights: [Nightly?; 4], is_whole_day: Bool, is_skipped: [Bool; 4]) {
  var options = "--missing", last_made_before = "2020-02-29T02:00", is_last_skipped = false
  for (name, _) in deletions {
    put("backups/2020-02-29/{name}", name, "2020-02-28T10:00:00Z")
  }

  for at, night in nights {
    backup = night else continue
    day = "2020-03-0{at + 1}"
    made = "{day}T02:00"
    folder = if backup.is_named_with_time { made } else { day }
    put("backups/{folder}/filler", "text", if backup.ran_late { during } else { sunday })
    for (name, deleted) in deletions {
      if made < deleted { put("backups/{folder}/{name}", name, "2020-02-28T10:00:00Z") }
    }

    if backup.is_complete { options += " --complete {folder}" }
    if is_skipped[at] { options += " --skip {folder}" }
    if made < during {
      last_made_before = made
      is_last_skipped = is_skipped[at]
    }
  }

  put("live/filler", "text", sunday)
  period = if is_whole_day { "--from 2020-03-03" } else { afternoon }
  expect run_plan(options, period).exit_code == 0
  expect run_command(apply_plan).exit_code == 0
  for (name, deleted) in deletions {
    is_restored = last_made_before < deleted and not is_last_skipped
    expect read_file("live/{name}") == if is_restored { name } else { none }
  }
}

test "--missing restores just the files that the last backup made before the accident had" (
  nights: [Nightly?; 4],
  is_whole_day: Bool,
) with scenarios {
  with_machine(() => check_deletions(nights, is_whole_day, [false; 4]))
}

test "it restores none of them if that backup is skipped, and skipping others changes nothing" (
  nights: [Nightly?; 4],
  is_whole_day: Bool,
  is_skipped: [Bool; 4],
) with scenarios {
  with_machine(() => check_deletions(nights, is_whole_day, is_skipped))
}
