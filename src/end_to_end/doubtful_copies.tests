// Copies that a backup may have cut short, and contents that changed under an old time.
import bytes
import io
import server/scenarios { CommandResult, main_host, read_file, run_command }
import ../main {
  apply_plan, ask_if_cut, during, february, put, put_in, refusal, run_plan, sunday, thursday,
  with_machine,
}
import ../plans

const monday_died = "--emptied --complete * --incomplete 2020-03-02"
const far_ahead = "--from 2090-03-03T14:00 --to 2090-03-03T14:30"

// A good version that only an --incomplete backup has

// The ledger grew, and the second backup died while copying it.
fn put_cut_ledger() {
  for folder in ["live", "backups/2020-03-01", "backups/2020-03-02", "backups/2020-03-04"] {
    put("{folder}/notes.txt", "notes\n", thursday)
  }

  for (day, ledger) in [("2020-03-01", "ann,10\n"), ("2020-03-02", "ann,10\nbob,2")] {
    put("backups/{day}/ledger.csv", ledger, thursday)
    put("backups/{day}/staff.csv", "ann\n", thursday)
  }
}

fn ledger_summary(sections: Str) -> CommandResult {
  expected = """
    Backups
      2020-03-01  before the accident  complete
      2020-03-02  before the accident  may be incomplete
      2020-03-04  after the accident   complete

    {sections}

    Leave
      1  it's healthy, and was written after the accident
    """

  CommandResult { stdout: "{expected}\n" }
}

test "an emptied file waits for a choice if its good copy may be cut short" with scenarios {
  (answer, expected) =
    each(("--good", "ann,10\nbob,2"), ("--backup 2020-03-01", "ann,10\n"), ("--keep", ""))

  with_machine(() => {
    put_cut_ledger()
    put("live/ledger.csv", "", during)
    expect run_plan(monday_died).stdout
      .contains("\n{ask_if_cut} (1)\n  ledger.csv  emptied  good in 2020-03-02\n")
    expect run_command(apply_plan).exit_code == 0 and read_file("live/ledger.csv") == ""

    expect run_command("choose plan ledger.csv {answer}").exit_code == 0
    expect run_command(apply_plan).exit_code == 0 and read_file("live/ledger.csv") == expected
  })
}

test "a missing file waits too, unless another backup has the same contents" with scenarios {
  asked = """
    Restore (1)
      staff.csv  missing  from 2020-03-02

    {ask_if_cut} (1)
      ledger.csv  missing  good in 2020-03-02
    """

  chosen = """
    Restore (2)
      ledger.csv  missing  from 2020-03-01
      staff.csv   missing  from 2020-03-02
    """

  with_machine(() => {
    put_cut_ledger()
    expect run_plan("--missing --complete * --incomplete 2020-03-02") == ledger_summary(asked)
    expect run_command("choose plan ledger.csv --backup 2020-03-01")
      == CommandResult { stdout: "1 chosen, 0 waiting for a choice\n" }
    expect run_command("show plan") == ledger_summary(chosen)
  })
}

test "a copy is taken to be whole if neither option names its backup" with scenarios {
  restored = """
    Restore (2)
      ledger.csv  missing  from 2020-03-02
      staff.csv   missing  from 2020-03-02
    """

  with_machine(() => {
    put_cut_ledger()
    expect run_plan("--missing --complete 2020-03-01 --complete 2020-03-04")
      == ledger_summary(restored)
  })
}

test "--incomplete works alone, and its question follows the others" with scenarios {
  asked = """
    Backups
      2020-03-01  before the accident  may be incomplete
      2020-03-02  before the accident  may be incomplete

    Choose: a copy that's later than its last good version may be better (1)
      list.txt  missing  good in 2020-03-01

    {ask_if_cut} (1)
      memo.txt  missing  good in 2020-03-02

    Leave
      1  it's healthy, and was written after the accident
    """

  chosen = """
    Backups
      2020-03-01  before the accident  may be incomplete
      2020-03-02  before the accident  may be incomplete

    Restore (2)
      list.txt  missing  from 2020-03-01
      memo.txt  missing  from 2020-03-02

    Leave
      1  it's healthy, and was written after the accident
    """

  with_machine(() => {
    for folder in ["live", "backups/2020-03-01", "backups/2020-03-02"] {
      put("{folder}/notes.txt", "notes\n", thursday)
    }

    put("backups/2020-03-01/list.txt", "one\ntwo\n", thursday)
    put("backups/2020-03-02/list.txt", "one\n", thursday)
    put("backups/2020-03-02/memo.txt", "Dear all, the", thursday)
    expect run_plan("--missing --incomplete 2020-03-02") == CommandResult { stdout: "{asked}\n" }
    expect run_command("choose plan . --good")
      == CommandResult { stdout: "2 chosen, 0 waiting for a choice\n" }
    expect run_command("show plan") == CommandResult { stdout: "{chosen}\n" }
  })
}

test "an incomplete backup's copy is still offered for a file that was emptied" with scenarios {
  expected = """
    Backups
      2020-03-01  before the accident  complete
      2020-03-02  before the accident  may be incomplete

    Choose: it looks damaged, but its time is outside the accident (1)
      a.csv  emptied  good in 2020-03-02
    """

  with_machine(() => {
    put("live/a.csv", "", thursday)
    for day in ["2020-03-01", "2020-03-02"] { put("backups/{day}/a.csv", "ann,10\n", thursday) }
    expect run_plan(monday_died, far_ahead) == CommandResult { stdout: "{expected}\n" }
  })
}

// A healthy file that has a cut copy

// The second backup died while copying the file, which has had the same contents since.
fn with_grown_file(modified: Str, scene: fn()) {
  with_machine(() => {
    put("backups/2020-03-01/a", "ann,10\n", february)
    put("backups/2020-03-02/a", "ann,10\nbo", "2020-03-02T02:00:00Z")
    for folder in ["backups/2020-03-04", "live"] { put("{folder}/a", "ann,10\nbob,20\n", modified) }
    scene()
  })
}

test "a cut copy doesn't make a healthy file look damaged" with scenarios {
  with_grown_file(sunday, () => {
    expect run_plan(monday_died).stdout
      .ends_with("complete\n\nLeave\n  1  the accident didn't change it\n")
    expect run_command("choose plan . --good").stdout == "0 chosen, 0 waiting for a choice\n"
    expect run_command(apply_plan).exit_code == 0 and read_file("live/a") == "ann,10\nbob,20\n"
  })
}

test "another copy can still show that it changed under an old time" with scenarios {
  with_grown_file(february, () => {
    expect run_plan(monday_died).stdout
      .contains("outside the accident (1)\n  a  changed under an old time")
  })
}

// An earlier program asked about this file, and was killed as it restored the copy that was chosen.
test "a file that's set aside is put back, even if today's rules leave it" with scenarios {
  with_grown_file(sunday, () => {
    expect run_plan(monday_died).exit_code == 0
    main_host().run_function(() => {
      var saved = plans.load("plan")
      saved.items[0].choice = :use(1)
      io.save("plan", bytes.encode(saved))
      live = io.Folder.open_to_edit("live")
      live.make_folders("{saved.workspace}/files")
      live.rename("a", "{saved.workspace}/files/a")
    })

    expect run_command(apply_plan).exit_code == 0 and read_file("live/a") == "ann,10\nbob,20\n"
  })
}

test "a file whose only copy is cut short is left, and that copy can't be chosen" with scenarios {
  expected = """
    Backups
      2020-03-01  before the accident  complete
      2020-03-02  before the accident  may be incomplete

    Leave
      2  the accident didn't change it
    """

  with_machine(() => {
    put_in("live", [("a.csv", "ann,10\nbob,20\n"), ("b.csv", "cy,30\n")])
    put_in("backups/2020-03-01", [("b.csv", "cy,30\n")])
    put_in("backups/2020-03-02", [("a.csv", "ann,10\nbo"), ("b.csv", "cy,30\n")])
    expect run_plan(monday_died, far_ahead) == CommandResult { stdout: "{expected}\n" }
    expect run_command("choose plan a.csv --good")
      == refusal(`"a.csv" has to be left as it is: the accident didn't change it`)
    expect run_command("show plan") == CommandResult { stdout: "{expected}\n" }
    expect run_command(apply_plan).exit_code == 0 and read_file("live/a.csv") == "ann,10\nbob,20\n"
  })
}

// Backups that have the time of copying

test "damage under an old time is asked about, though a later backup restamped it" with scenarios {
  with_machine(() => {
    put("backups/2020-03-01/a", "ann,10", "2020-03-01T02:00:00Z")
    if each(false, true) {
      put("backups/2020-03-04/a", "XXX,00", "2020-03-04T02:00:00Z")
    }

    put("live/a", "XXX,00", february)
    expect run_plan("--emptied --complete *").stdout
      .ends_with("outside the accident (1)\n  a  changed under an old time  good in 2020-03-01\n")
    expect run_command("choose plan a --good").exit_code == 0
    expect run_command(apply_plan).exit_code == 0 and read_file("live/a") == "ann,10"
  })
}

test "an edit isn't taken for damage if all the backups were fetched since" with scenarios {
  with_machine(() => {
    put("backups/2020-03-01/a", "ann,10", "2020-03-06T09:00:00Z")
    put("backups/2020-03-04/a", "ann,11", "2020-03-06T09:01:00Z")
    put("live/a", "ann,11", "2020-03-02T10:00:00Z")
    expect run_plan("--emptied --complete *").stdout
      .ends_with("complete\n\nLeave\n  1  the accident didn't change it\n")
  })
}
