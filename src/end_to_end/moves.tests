// Following the moves that --moved gives, and suggesting others.
import server/scenarios { CommandResult, read_file, remove_file, run_command }
import ../main {
  apply_plan, ask_if_cut, during, mode_of, put, put_in, refusal, run_plan, set_aside, set_mode,
  thursday, usual_options, with_machine,
}

// The folder clients/acme became clients/acme-ltd.
fn with_acme(scene: fn()) {
  with_machine(() => {
    for day in ["2020-03-01", "2020-03-02"] {
      put_in("backups/{day}/clients/acme", [
        ("a.csv", "ann,10\n"),
        ("b.csv", "bob,20\n"),
        ("tax/c.csv", "cy,30\n"),
        ("d.csv", "di,40\n"),
      ])
    }

    put("backups/2020-03-01/clients/acme/gone.csv", "gone\n", thursday)
    put_in("live/clients/acme-ltd", [("a.csv", "ann,10\n"), ("b.csv", ""), ("d.csv", "di,45\n")])
    scene()
  })
}

// Files that are followed

test "a renamed folder's files are decided and restored under its new name" with scenarios {
  planned = """
    Backups
      2020-03-01  before the accident  complete
      2020-03-02  before the accident  complete

    Restore (1)
      clients/acme-ltd/tax/c.csv  missing  from 2020-03-02 as clients/acme/tax/c.csv

    Choose: it looks damaged, but its time is outside the accident (1)
      clients/acme-ltd/b.csv  emptied  good in 2020-03-02 as clients/acme/b.csv

    Leave
      2  it's healthy, and was written after the accident
      1  it was deleted before the accident
    """

  with_acme(() => {
    set_mode("backups/2020-03-02/clients/acme/tax", 0o710)
    expect run_plan("{usual_options} --moved ./clients/acme/=clients/acme-ltd")
      == CommandResult { stdout: "{planned}\n" }
    expect run_command("show plan") == CommandResult { stdout: "{planned}\n" }
    expect run_command("show plan clients/acme") == refusal("the plan has nothing at clients/acme")
    expect run_command("choose plan clients/acme-ltd --good")
      == CommandResult { stdout: "1 chosen, 0 waiting for a choice\n" }

    applied = run_command(apply_plan)
    expect applied.exit_code == 0
      and applied.stdout.lines()[..2] == [
        "restored clients/acme-ltd/b.csv from 2020-03-02 as clients/acme/b.csv",
        "restored clients/acme-ltd/tax/c.csv from 2020-03-02 as clients/acme/tax/c.csv",
      ]
    expect read_file("live/clients/acme-ltd/b.csv") == "bob,20\n"
    expect read_file("live/clients/acme-ltd/tax/c.csv") == "cy,30\n"
    expect mode_of("live/clients/acme-ltd/tax") == 0o710
    expect set_aside("clients/acme-ltd/b.csv") == ""
    expect mode_of("live/clients/acme") is none
      and mode_of("live/clients/acme-ltd/gone.csv") is none

    _ = run_command("choose plan clients/acme-ltd/b.csv --backup 2020-03-01")
    expect run_command(apply_plan).stderr
      .ends_with("already been restored from 2020-03-02 as clients/acme/b.csv\n")
  })
}

test "a moved file that the script emptied is restored unasked, as private as its copy"
    with scenarios {
  with_acme(() => {
    put("live/clients/acme-ltd/b.csv", "", during)
    set_mode("backups/2020-03-02/clients/acme/b.csv", 0o600)
    expect run_plan("{usual_options} --moved clients/acme=clients/acme-ltd").exit_code == 0
    expect run_command(apply_plan).exit_code == 0
    expect read_file("live/clients/acme-ltd/b.csv") == "bob,20\n"
    expect mode_of("live/clients/acme-ltd/b.csv") == 0o600
  })
}

test "every rule applies to a file that was moved twice" with scenarios {
  expected = """
    Backups
      2020-03-01  before the accident  complete
      2020-03-02  before the accident  may be incomplete
      2020-03-04  after the accident   complete

    Restore (1)
      done/b.txt  missing  from 2020-03-02 as open/b.txt

    Choose: it's missing, and nothing shows whether it was deleted on purpose (1)
      done/d.txt  missing  good in 2020-03-01 as new/d.txt

    {ask_if_cut} (1)
      done/c.txt  missing  good in 2020-03-02 as open/c.txt

    Leave
      1  it's healthy, and was written after the accident
      1  it was deleted after the accident
    """

  with_machine(() => {
    for name in ["a", "b", "c", "d", "e"] {
      put("backups/2020-03-01/new/{name}.txt", "{name}\n", thursday)
    }

    put_in("backups/2020-03-02/open", [
      ("a.txt", "a\n"),
      ("b.txt", "b\n"),
      ("c.txt", "c\nmo"),
      ("e.txt", "e\n"),
    ])
    put_in("backups/2020-03-04/open", [("a.txt", "a\n"), ("e.txt", "e\n")])
    put("live/done/a.txt", "a\n", thursday)
    expect run_plan("{usual_options} --incomplete 2020-03-02 --moved new=open --moved open=done")
      == CommandResult { stdout: "{expected}\n" }
  })
}

test "some of a folder's files can be moved to a folder inside it" with scenarios {
  expected = """
    Backups
      2020-03-02  before the accident  complete

    Restore (3)
      reports/2019/b.txt  missing  from 2020-03-02 as reports/b.txt
      reports/2019/c.txt  missing  from 2020-03-02
      reports2/z.txt      missing  from 2020-03-02

    Leave
      2  it's healthy, and was written after the accident
    """

  with_machine(() => {
    put_in("backups/2020-03-02/reports", [("a.txt", "a\n"), ("b.txt", "b\n"), ("c.txt", "c\n")])
    put_in("backups/2020-03-02/reports", [("2019/c.txt", "c\n"), ("index.txt", "index\n")])
    put("backups/2020-03-02/reports2/z.txt", "z\n", thursday)
    put_in("live/reports", [("2019/a.txt", "a\n"), ("index.txt", "index\n")])
    expect run_plan("{usual_options} --moved reports=reports/2019")
      == CommandResult { stdout: "{expected}\n" }
  })
}

// Files that may not be

test "names that may belong to different files are decided separately" with scenarios {
  expected = """
    Backups
      2020-03-02  before the accident  complete

    Restore (1)
      draft.txt  missing  from 2020-03-02

    Leave
      3  it's healthy, and was written after the accident

    Not followed: its names may belong to different files (2)
      draft.txt  to final.txt
      log.txt    to old.txt
    """

  with_machine(() => {
    put_in("backups/2020-03-02", [
      ("draft.txt", "second\n"),
      ("final.txt", "first\n"),
      ("log.txt", "monday\n"),
    ])
    put_in("live", [
      ("final.txt", "third\n"),
      ("log.txt", "friday\n"),
      ("old.txt", "monday\ntuesday\n"),
    ])
    expect run_plan("{usual_options} --moved draft.txt=final.txt --moved log.txt=old.txt")
      == CommandResult { stdout: "{expected}\n" }
    expect run_command("show plan") == CommandResult { stdout: "{expected}\n" }
  })
}

test "a folder that can't be read may hide a file under a name that no scan saw" with scenarios {
  (unread, expected) = each(
    ("backups/2020-03-02/open", "  done/x  missing  good in 2020-03-01 as new/x\n"),
    ("live/open", "different files (1)\n  new/x  to done/x\n"),
  )

  with_machine(() => {
    for path in ["backups/2020-03-01/new/x", "backups/2020-03-02/y", "live/done/z", "{unread}/x"] {
      put(path, path, thursday)
    }

    set_mode(unread, 0)
    planned = run_plan("{usual_options} --moved new=open --moved open=done")
    expect planned.exit_code == 1 and planned.stdout.contains(expected)
  })
}

// Checking that a move can be right

test "a move that can't be right is refused" with scenarios {
  (given, reason) = each(
    ("clients/acme", "needs exactly one =, as in OLD=NEW"),
    ("clients/acme=/clients/acme-ltd", "has a path that isn't relative to the live folder"),
    ("clients//acme=clients/acme-ltd", "has a path with an empty, . or .. part"),
    ("clients/acm=clients/acme-ltd", "renames no backup's file"),
    ("./clients/acme-ltd/=clients", "renames no backup's file"),
    ("clients/acme=clients/acme-ldt", "leads to clients/acme-ldt, which isn't in the live folder"),
    ("clients/acme=.set-aside-1/files", "leads to .set-aside-1/files, which scans ignore"),
  )

  with_acme(() => {
    put("live/.set-aside-1/files/a.csv", "", thursday)
    expect run_plan("{usual_options} --moved {given}") == refusal("--moved \"{given}\" {reason}")
    expect read_file("plan") is none
  })
}

test "a NEW is looked for under the name that later moves give it" with scenarios {
  with_acme(() => {
    refused =
      run_plan("{usual_options} --moved clients/acme=clients/acme-ltd --moved clients=customers")
    expect refused.exit_code == 2
    expect refused.stderr.contains(`"clients/acme=clients/acme-ltd" leads to customers/acme-ltd,`)
    expect refused.stderr.contains(`"clients=customers" leads to customers,`)

    // Only where it ends up counts.
    detour = "--moved clients/acme=.set-aside-1 --moved .set-aside-1=clients/acme-ltd"
    expect run_plan("{usual_options} {detour}").exit_code == 0
  })
}

test "a NEW isn't taken to be absent from a folder that can't be read" with scenarios {
  with_acme(() => {
    set_mode("live/clients/acme-ltd", 0)
    planned = run_plan("{usual_options} --moved clients/acme=clients/acme-ltd/2020")
    expect planned.exit_code == 1 and planned.stdout.contains("it can't be read (5)")
  })
}

test "no move leads a file in among backups that are inside the live folder" with scenarios {
  with_machine(() => {
    // The folder that holds the backups was renamed, and they have copies of earlier ones.
    put_in("live/new/backups/2020-03-02/old", [("x", "x"), ("backups/2020-03-01/old/x", "x")])
    nested = "plan live live/new/backups"
    expect run_plan("--missing --moved old=new/backups/2020-03-02", operands: nested).stderr
      .ends_with("which scans ignore\n")

    expect run_plan("--missing --moved old=new", operands: nested).stdout
      .ends_with("Restore (1)\n  new/x  missing  from 2020-03-02 as old/x\n")
    expect run_command("apply plan live live/new/backups").exit_code == 0
    expect read_file("live/new/x") == "x"
  })
}

// Suggestions

test "moves are suggested, and then those that are left once one is given" with scenarios {
  expected = """
    Backups
      2020-03-01  before the accident  complete
      2020-03-02  before the accident  complete
      2020-03-04  after the accident   complete

    Leave
      7  it's healthy, and was written after the accident
      1  it was deleted before the accident
      4  it was deleted after the accident

    Possible moves: plan again with --moved if they're right (2)
      clients/acme=clients/acme-ltd  2 files
      inbox/x.txt=done/x.txt         1 file
    """

  with_machine(() => {
    for day in ["2020-03-01", "2020-03-02", "2020-03-04"] {
      put_in("backups/{day}/clients/acme", [("a.csv", "ann\n"), ("tax/c.csv", "cy\n")])
      put_in("backups/{day}", [
        ("inbox/x.txt", "x\n"),
        ("inbox/y.txt", "y\n"),
        ("form.txt", "form\n"),
      ])
    }

    put("backups/2020-03-01/early.txt", "early\n", thursday)
    put_in("live/clients/acme-ltd", [("a.csv", "ann\n"), ("tax/c.csv", "cy\n")])
    put_in("live", [("done/x.txt", "x\n"), ("inbox/y.txt", "y\n"), ("late.txt", "early\n")])
    put_in("live", [("form1.txt", "form\n"), ("form2.txt", "form\n")])
    expect run_plan(usual_options) == CommandResult { stdout: "{expected}\n" }
    expect run_command("show plan") == CommandResult { stdout: "{expected}\n" }

    remove_file("plan")
    expect run_plan("{usual_options} --moved clients/acme=clients/acme-ltd").stdout
      .ends_with("if they're right (1)\n  inbox/x.txt=done/x.txt  1 file\n")
  })
}
