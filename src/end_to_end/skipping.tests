// Leaving backups out with --skip.
import server/scenarios { CommandResult, read_file, remove_file, run_command }
import ../main {
  apply_plan, ask_if_cut, during, put, put_in, refusal, run_plan, set_mode, thursday, usual_options,
  verdict, with_leavers, with_machine,
}

// A disk fault filled the second backup with junk.
fn with_junk(scene: fn()) {
  with_machine(() => {
    put_in("backups/2020-03-01", [("a.csv", "ann,10\n"), ("b.csv", "bob,20\n")])
    put_in("backups/2020-03-02", [
      ("a.csv", "#######"),
      ("b.csv", "#######"),
      ("stray.csv", "####"),
    ])
    put_in("live", [("a.csv", ""), ("b.csv", "bob,25\n")])
    scene()
  })
}

const skip_junk = "--complete * --incomplete 2020-03-02 --skip 2020-03-02"

// Listing and refusing

test "a skipped backup is listed apart, and nothing can be chosen from it" with scenarios {
  expected = """
    Backups
      2020-03-01  before the accident  complete

    Skipped (1)
      2020-03-02

    Choose: it looks damaged, but its time is outside the accident (1)
      a.csv  emptied  good in 2020-03-01

    Leave
      1  it's healthy, and was written after the accident
    """

  with_junk(() => {
    expect run_plan("--emptied {skip_junk}") == CommandResult { stdout: "{expected}\n" }
    expect run_command("choose plan a.csv --backup 2020-03-02")
      == refusal("the backup 2020-03-02 was skipped, so nothing can be restored from it")
    expect run_command("show plan") == CommandResult { stdout: "{expected}\n" }
    expect run_command("show plan stray.csv") == refusal("the plan has nothing at stray.csv")
    histories = run_command("show plan .").stdout
    expect histories.count("2020-03-01  looks") == 2 and not histories.contains("2020-03-02")

    expect run_command("choose plan a.csv --good")
      == CommandResult { stdout: "1 chosen, 0 waiting for a choice\n" }
    expect run_command(apply_plan).exit_code == 0
    expect read_file("live/a.csv") == "ann,10\n" and read_file("live/stray.csv") is none
  })
}

test "skipping one of two backups settles their order" with scenarios {
  expected = """
    Backups
      2020-03-01  before the accident  complete
      2020-03-02  before the accident  complete

    Skipped (2)
      2019-12-31
      2020-03-01-retry

    Restore (1)
      c.csv  missing  from 2020-03-02

    Leave
      1  it's healthy, and was written after the accident
    """

  with_machine(() => {
    put_in("backups/2019-12-31", [("c.csv", "cy,1\n")])
    put_in("backups/2020-03-01", [("b.csv", "bob,20\n"), ("c.csv", "cy,29\n")])
    put_in("backups/2020-03-01-retry", [("b.csv", "bob,20\n")])
    put_in("backups/2020-03-02", [("b.csv", "bob,20\n"), ("c.csv", "cy,30\n")])
    put_in("live", [("b.csv", "bob,25\n")])
    expect run_plan("{usual_options} --skip 2019-*")
      == refusal("the names 2020-03-01 and 2020-03-01-retry don't say which backup is earlier")
    expect run_plan("{usual_options} --skip *-rety") == refusal(`no backup's name matches "*-rety"`)
    expect run_plan("{usual_options} --skip *-retry --skip 2019-*")
      == CommandResult { stdout: "{expected}\n" }

    // The list goes by name, and not by date or by option. It has each backup once.
    remove_file("plan")
    put_in("backups/old-2018-01-01", [("c.csv", "cy,0\n")])
    expect run_plan("{usual_options} --skip old-* --skip *-01 --skip 2019-*").stdout
      .contains("\nSkipped (3)\n  2019-12-31\n  2020-03-01\n  old-2018-01-01\n\n")
  })
}

test "a --skip that names no backup, or leaves none, is refused" with scenarios {
  (options, message) = each(
    ("--skip 2020-03-02 --skip 2020-04-*", `no backup's name matches "2020-04-*"`),
    ("--skip 2020-03-01 --skip *-02", "--skip leaves no backup to restore from"),
    ("--skip 2020-03-02 --complete 2020-04-*", `no backup's name matches "2020-04-*"`),
  )

  with_junk(() => {
    expect run_plan("--emptied {options}") == refusal(message)
    expect read_file("plan") is none
  })
}

test "a skipped backup is kept from being changed, like any other" with scenarios {
  with_junk(() => {
    expect run_plan(skip_junk, operands: "backups/2020-03-02/plan live backups")
      == refusal("the plan's file is part of the backup 2020-03-02")
    expect run_plan(skip_junk, operands: "plan backups/2020-03-02 backups")
      == refusal("the live folder is part of the backup 2020-03-02")
  })
}

// Deciding without a skipped backup

test "an emptied file is restored unasked past a skipped backup, even an unreadable one"
    with scenarios {
  unreadable: Str? = each(none, "backups/2020-03-02", "backups/2020-03-02/a.csv")
  with_junk(() => {
    put("live/a.csv", "", during)
    if unreadable is some(path) { set_mode(path, 0) }

    options = each(skip_junk, "--missing --complete *-02 --skip *-02")
    planned = run_plan("--emptied {options}")
    expect planned.exit_code == 0 and planned.stderr == ""
    expect planned.stdout.contains("\nRestore (1)\n  a.csv  emptied  from 2020-03-01\n")
    applied = run_command(apply_plan)
    expect applied.exit_code == 0 and applied.stderr == "" and read_file("live/a.csv") == "ann,10\n"
  })
}

test "a skipped backup doesn't vouch for a copy that may be cut short" with scenarios {
  expected = """
    Backups
      2020-03-02  before the accident  may be incomplete

    Skipped (1)
      2020-03-01

    {ask_if_cut} (1)
      c.csv  missing  good in 2020-03-02

    Leave
      1  it's healthy, and was written after the accident
    """

  with_machine(() => {
    for day in ["2020-03-01", "2020-03-02"] { put("backups/{day}/c.csv", "cy,30\n", thursday) }
    put("live/b.csv", "bob,25\n", thursday)
    expect run_plan("--emptied --missing --incomplete 2020-03-02 --skip 2020-03-01")
      == CommandResult { stdout: "{expected}\n" }
  })
}

test "a file that may have been deleted before a skipped backup waits for a choice" with scenarios {
  (skipped, may_be_between) = each(
    ("2020-02-29", false),
    ("2020-03-01_0159", false),
    ("2020-03-01_0200-retry", true),
    ("2020-03-01", true),
    ("2020-03-02", true),
    ("2020-03-03", true),
    ("2020-03-03_1430", true),
    ("2020-03-03_1431", false),
    ("2020-03-04", false),
  )

  with_leavers(["2020-03-01_0200", skipped], () => {
    expect run_plan("{usual_options} --skip {skipped}").exit_code == 0
    expect run_command(apply_plan).exit_code == 0
    expect (read_file("live/leavers.csv") is none) == may_be_between
    if may_be_between {
      expect verdict("leavers.csv").starts_with("Choose: it's missing, and")
    }

    expect run_command("choose plan . --good").exit_code == 0
    expect run_command(apply_plan).exit_code == 0 and read_file("live/leavers.csv") == "ann,2019\n"
  })
}

test "the question about a cut copy comes before the one about a skipped backup" with scenarios {
  expected = """
    Backups
      2020-02-29  before the accident  complete
      2020-03-01  before the accident  may be incomplete

    Skipped (1)
      2020-03-02

    Choose: it's missing, and nothing shows whether it was deleted on purpose (1)
      both.csv  missing  good in 2020-03-01

    {ask_if_cut} (1)
      only.csv  missing  good in 2020-03-01

    Leave
      1  it's healthy, and was written after the accident
    """

  with_machine(() => {
    put_in("backups/2020-02-29", [("both.csv", "bob,20\n")])
    put_in("backups/2020-03-01", [("both.csv", "bob,20\n"), ("only.csv", "ann,1")])
    put_in("backups/2020-03-02", [("both.csv", "#######")])
    put_in("live", [("notes.txt", "notes\n")])
    options = "--complete * --incomplete 2020-03-01 --skip 2020-03-02"
    expect run_plan("--missing {options}") == CommandResult { stdout: "{expected}\n" }
  })
}
