// What `plan` and `show` print, and what they refuse.
import server/scenarios { CommandResult, read_file, run_command }
import ../main {
  apply_plan, during, february, monday, plan_week, put, put_in, refusal, run_plan, set_mode, sunday,
  thursday, usual_options, verdict, with_machine, with_week,
}

// Sorting files

test "a plan sorts the week's files" with scenarios {
  expected = """
    Backups
      2020-02-29  before the accident  complete
      2020-03-01  before the accident  complete
      2020-03-02  before the accident  may be incomplete
      2020-03-04  after the accident   complete

    Restore (2)
      dropped  missing  from 2020-03-02
      emptied  emptied  from 2020-03-02

    Choose: it changed during the accident, but shows no sign of damage (1)
      mixed  looks healthy  good in 2020-03-01

    Choose: it's missing, and nothing shows whether it was deleted on purpose (1)
      d/lost  missing  good in 2020-03-01

    Leave, but check: it's damaged or missing, and no backup has a good copy (1)
      orphan  emptied

    Leave
      1  it's healthy, and was written after the accident
      1  it was deleted before the accident
    """

  with_week(() => {
    expect plan_week() == CommandResult { stdout: "{expected}\n" }
    expect read_file("live/emptied") == ""
  })
}

test "each sign of damage is named, and only the files that are chosen are restored"
    with scenarios {
  asked = """
    Backups
      2020-03-02  before the accident  complete

    Choose: it looks damaged, but its time is outside the accident (3)
      half.txt    shrunk         good in 2020-03-02
      marked.txt  contains OOPS  good in 2020-03-02
      zero.bin    zeroed         good in 2020-03-02

    Leave
      2  it's healthy, and was written after the accident
    """

  chosen = """
    Backups
      2020-03-02  before the accident  complete

    Restore (2)
      marked.txt  contains OOPS  from 2020-03-02
      zero.bin    zeroed         from 2020-03-02

    Leave, as chosen (1)
      half.txt  shrunk

    Leave
      2  it's healthy, and was written after the accident
    """

  with_machine(() => {
    for (name, good, live) in [
      ("half.txt", "1234", "12"),
      ("most.txt", "12345", "123"),
      ("marked.txt", "fine\n", "OOPS\n"),
      ("always.txt", "OOPS is a word\n", "OOPS is still a word\n"),
      ("zero.bin", "abcd", "\0\0\0\0"),
    ] {
      put("backups/2020-03-02/{name}", good, thursday)
      put("live/{name}", live, thursday)
    }

    signs = "--zeroed --contains OOPS --shrunk 50"
    expect run_plan("{signs} --complete *") == CommandResult { stdout: "{asked}\n" }
    expect run_command("choose plan half.txt --keep")
      == CommandResult { stdout: "1 chosen, 2 waiting for a choice\n" }
    expect run_command("choose plan . --good")
      == CommandResult { stdout: "2 chosen, 0 waiting for a choice\n" }
    expect run_command("show plan") == CommandResult { stdout: "{chosen}\n" }

    expect run_command(apply_plan).exit_code == 0
    expect read_file("live/marked.txt") == "fine\n" and read_file("live/zero.bin") == "abcd"
    expect read_file("live/half.txt") == "12"
  })
}

test "files that may have lost work are pointed out, though they can't be restored" with scenarios {
  expected = """
    Backups
      2020-03-02  before the accident  complete
      2020-03-03  during the accident  complete
      2020-03-04  after the accident   complete

    Choose: it was deleted after it was damaged (1)
      binned.txt  missing  good in 2020-03-02

    Leave, but check: it was damaged and then edited, so it may lack its earlier contents (1)
      typed.txt  looks healthy

    Leave, but check: it's damaged or missing, and no backup has a good copy (1)
      lost.txt  missing

    Leave, but check: a folder or another kind of file is in the way (1)
      report  missing

    Leave
      1  it's healthy, and was written after the accident
    """

  with_machine(() => {
    put_in("backups/2020-03-02", [
      ("typed.txt", "ann\n"),
      ("binned.txt", "cy\n"),
      ("report", "di\n"),
    ])
    put_in("backups/2020-03-03", [("lost.txt", "")])
    put_in("backups/2020-03-04", [("typed.txt", ""), ("binned.txt", "")])
    put_in("live", [("typed.txt", "bob\n"), ("report/x.txt", "new\n")])
    expect run_plan(usual_options) == CommandResult { stdout: "{expected}\n" }
  })
}

test "a saved plan shows its summary, and any path's history" with scenarios {
  expected = """
    d/lost
      2020-02-29  missing
      2020-03-01  looks healthy  12 bytes  2020-03-01 10:00:00  eecd341a
      2020-03-02  unknown
      2020-03-04  missing
      live        missing
      Choose: it's missing, and nothing shows whether it was deleted on purpose (good in 2020-03-01)
    """

  with_week(() => {
    expect plan_week() == run_command("show plan")
    for path in ["d/lost", "d", "./d/"] {
      expect run_command("show plan {path}") == CommandResult { stdout: "{expected}\n" }
    }

    expect run_command("show plan .").stdout.count("\n  live ") == 7
    expect run_command("show plan d/l") == refusal(`the plan has nothing at d/l`)
    expect run_command("show live/edited") == refusal(`"live/edited" isn't a plan, or is damaged`)
  })
}

// Telling which backups are from before the accident

test "a backup that ran into the accident doesn't show a deletion before it" with scenarios {
  with_week(() => {
    put("backups/2020-03-03T1355/emptied", "", during)
    printed = plan_week().stdout
    expect printed.contains("2020-03-03T1355  during the accident")
    expect printed.contains("dropped  missing  good in 2020-03-02")
  })
}

test "a --to that's years ahead takes in every file, and one before --from is refused"
    with scenarios {
  expected = """
    Backups
      2020-03-02  during the accident  may be incomplete

    Choose: its only healthy versions were written during the accident (1)
      a.csv  emptied  good in 2020-03-02

    Leave
      1  it's new since the accident began
    """

  with_machine(() => {
    put_in("backups/2020-03-02", [("a.csv", "ann,10\n")])
    put_in("live", [("a.csv", ""), ("new.txt", "new\n")])
    expect run_plan("--emptied", "--from 2020-03-03 --to 2020-03-02")
      == refusal("--to is before --from")
    expect run_plan("--emptied", "--from 2020-03-03 --to 2090-01-01")
      == CommandResult { stdout: "{expected}\n" }
  })
}

// What the scan can't read, or leaves out

test "a folder that can't be read is reported, and shows no deletion" with scenarios {
  with_week(() => {
    put("backups/2020-03-02/d/lost", "first d/lost", sunday)
    set_mode("backups/2020-03-02/d", 0)
    planned = run_plan(usual_options)
    expect planned.exit_code == 1
    expect planned.stderr == "restore-live: can't read \"backups/2020-03-02/d\": access is denied\n"
    expect verdict("d/lost").starts_with("Choose: it's missing")
  })
}

test "an emptied file waits for a choice if a folder that can't be read may hide a later copy"
    with scenarios {
  asked =
    "Choose: a copy that's later than its last good version may be better (good in 2020-03-01)"
  (later, options, exit_code, expected) = each(
    ("2020-03-02", "", 1, asked),
    ("2020-03-03", "", 1, asked),
    ("2020-03-02", " --skip 2020-03-02", 0, "Restore from 2020-03-01"),
    ("2020-03-04", "", 1, "Restore from 2020-03-01"),
  )

  with_machine(() => {
    put("backups/2020-03-01/d/a", "v1", february)
    put("backups/{later}/d/a", "v2", sunday)
    put("live/d/a", "", during)
    set_mode("backups/{later}/d", 0)
    expect run_plan("--emptied --complete *{options}").exit_code == exit_code
    expect verdict("d/a") == expected
    expect run_command(apply_plan).exit_code == 0
    expect read_file("live/d/a") == if expected == asked { "" } else { "v1" }
  })
}

test "backups inside the live folder aren't part of it" with scenarios {
  with_week(() => {
    put("live/.old/2020-03-02/emptied", "good", monday)
    printed = run_plan("--emptied", operands: "plan live live/.old").stdout
    expect printed.contains("emptied  emptied  from 2020-03-02")
    expect not printed.contains("didn't change it")
  })
}

// Refusals

test "a plan that can't be trusted isn't made" with scenarios {
  with_week(() => {
    expect run_command("plan plan live backups --from Tuesday")
      == refusal(`"Tuesday" isn't a time such as 2027-01-05 or 2027-01-05T14:30`)
    expect run_command("plan plan live backups --from 2020-03-03 --to 2020-03-02")
      == refusal("--to is before --from")
    expect run_plan("--emptied --incomplete 2026-*") == refusal(`no backup's name matches "2026-*"`)
    expect run_command("plan plan backups/2020-03-01 backups --from 2020-03-03")
      == refusal(`the live folder is part of the backup 2020-03-01`)
    expect run_command("plan plan backups live --from 2020-03-03")
      == refusal(`"live" has no folder with a date in its name`)
    expect run_command("plan live/edited live backups --from 2020-03-03")
      == refusal(`"live/edited": it already exists`)

    put("backups/2020-03-02.b/x", "", monday)
    expect run_plan("--emptied")
      == refusal(`the names 2020-03-02 and 2020-03-02.b don't say which backup is earlier`)
    expect read_file("plan") is none
  })
}

test "a plan isn't saved into a backup, though it may be beside them" with scenarios {
  with_week(() => {
    expect run_plan("--emptied", operands: "backups/2020-03-01/d/plan live backups")
      == refusal("the plan's file is part of the backup 2020-03-01")
    expect read_file("backups/2020-03-01/d/plan") is none
    expect run_plan("--emptied", operands: "backups/2020-03-01.plan live backups").exit_code == 0
  })
}
