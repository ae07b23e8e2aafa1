// What `apply` restores, leaves and refuses when nothing goes wrong while it runs.
import server/scenarios { read_file, remove_file, run_command, write_file }
import ../main {
  apply_plan, during, monday, plan_week, put, refusal, run_plan, set_aside, sunday, thursday,
  with_machine, with_week, workspace,
}

// Restoring

test "applying restores what's clear, and later what's chosen" with scenarios {
  with_week(() => {
    _ = plan_week()
    first = run_command(apply_plan)
    expect first.exit_code == 0
      and first.stdout.lines()[..3] == [
        "restored dropped from 2020-03-02",
        "restored emptied from 2020-03-02",
        "2 restored, 0 restored earlier, 0 failed, 2 waiting for a choice",
      ]
    expect read_file("live/emptied") == "second emptied" and set_aside("emptied") == ""
    expect read_file("live/dropped") == "first dropped"
    expect read_file("live/mixed") == "who wrote this?" and read_file("live/d/lost") is none

    _ = run_command("choose plan . --good")
    expect run_command(apply_plan).stdout.contains("2 restored, 2 restored earlier, 0 failed")
    expect read_file("live/mixed") == "first mixed" and set_aside("mixed") == "who wrote this?"
    expect read_file("live/d/lost") == "first d/lost"
    expect read_file("live/edited") == "Thursday's work" and read_file("live/ancient") is none

    // A new plan has nothing to restore, and doesn't see the files that were set aside.
    again = run_plan("--emptied --complete *-01", operands: "again live backups").stdout
    expect not again.contains("Restore") and not again.contains("Choose")
    expect not run_command("show again .").stdout.contains("set-aside")
  })
}

test "a plan is applied from backups inside the live folder" with scenarios {
  with_week(() => {
    put("live/emp/2020-03-02/emptied", "good", monday)
    expect run_plan("--emptied", operands: "plan live live/emp").exit_code == 0
    expect run_command("apply plan live live/emp").exit_code == 0
    expect read_file("live/emptied") == "good"

    expect run_command("apply plan live live/{workspace()}/files")
      == refusal("the backups can't be in the folder where files are set aside")
  })
}

// Keeping what has been done since the plan

test "work that's done after the plan is kept" with scenarios {
  with_week(() => {
    _ = plan_week()
    put("live/emptied", "typed again", thursday)
    put("live/dropped", "made again", thursday)
    applied = run_command(apply_plan)
    expect applied.exit_code == 1 and applied.stderr.count("it has changed since the plan") == 2
    expect read_file("live/emptied") == "typed again" and read_file("live/dropped") == "made again"
  })
}

test "a file's size and time don't stand in for its contents" with scenarios {
  with_machine(() => {
    for name in ["damaged", "mended"] {
      put("backups/2020-03-02/{name}", "good", monday)
      put("live/{name}", "OOPS", during)
    }

    expect run_plan("--emptied --contains OOPS").exit_code == 0
    put("live/mended", "mine", during)
    expect run_command(apply_plan).exit_code == 1
    expect read_file("live/damaged") == "good" and read_file("live/mended") == "mine"
  })
}

test "applying again doesn't undo what was done to a restored file" with scenarios {
  with_week(() => {
    _ = plan_week()
    _ = run_command(apply_plan)
    remove_file("live/dropped")
    remove_file("live/emptied")
    expect run_command(apply_plan).exit_code == 0
    expect read_file("live/dropped") is none and read_file("live/emptied") is none

    _ = run_command("choose plan emptied --backup 2020-03-01")
    expect run_command(apply_plan).stderr.contains("it has already been restored from")
  })
}

test "a file that's already set aside isn't replaced" with scenarios {
  with_week(() => {
    _ = plan_week()
    write_file("live/{workspace()}/files/emptied", "from a run that was killed")
    expect run_command(apply_plan).exit_code == 1
    expect set_aside("emptied") == "from a run that was killed" and read_file("live/emptied") == ""
  })
}

test "the backup that a file was already restored from is quoted, unless an old name follows it"
    with scenarios {
  (old_name, moved, origin) =
    each(("a", "", `"2020-03-02 b"`), ("old", "--moved old=a", "2020-03-02 b as old"))
  with_machine(() => {
    for backup in ["2020-03-01", "2020-03-02 b"] { put("backups/{backup}/{old_name}", "x", sunday) }
    put("live/a", "", during)
    expect run_plan("--emptied {moved}").exit_code == 0 and run_command(apply_plan).exit_code == 0
    expect run_command("choose plan a --backup 2020-03-01").exit_code == 0
    expect run_command(apply_plan).stderr
      == "restore-live: can't restore a: it has already been restored from {origin}\n"
  })
}

// Refusals

test "a changed backup or the wrong folder is refused" with scenarios {
  with_week(() => {
    _ = plan_week()
    expect run_command("apply plan backups live")
      == refusal("the plan was made for another folder, /here/live")

    put("backups/2020-03-02/emptied", "second emptieX", monday)
    expect run_command(apply_plan).exit_code == 1
    expect read_file("live/emptied") == "" and read_file("live/dropped") == "first dropped"
  })
}

test "applying doesn't change the backups that it's given, even if the plan had others"
    with scenarios {
  with_machine(() => {
    // To the plan, live/old holds files like any others, and one of them is damaged.
    damaged = "old/2020-03-02/a"
    put("backups/2020-03-02/{damaged}", "good", monday)
    put("live/old/2020-03-02/{damaged}", "good", monday)
    put("live/{damaged}", "", during)
    expect run_plan("--emptied").stdout.contains("Restore (1)")
    expect run_command("apply plan live live/old")
      == refusal(`the plan could change old/2020-03-02/a, which is among the backups`)
    expect read_file("live/{damaged}") == ""

    put("backups/2020-03-02/a", "good", monday)
    inner = "live/old/2020-03-02"
    expect run_plan("--emptied", operands: "inner {inner} backups").exit_code == 0
    expect run_command("apply inner {inner} live/old")
      == refusal("the live folder is part of the backup 2020-03-02")
    expect read_file("live/{damaged}") == ""
  })
}
