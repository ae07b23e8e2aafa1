// What `choose` settles, and what it refuses.
import server/scenarios { check_concurrent, read_file, run_command }
import ../main {
  apply_plan, during, monday, plan_week, put, refusal, run_plan, sunday, usual_options, verdict,
  with_machine, with_week,
}

test "a choice for a folder only answers its open questions, unless it's for all" with scenarios {
  with_week(() => {
    _ = plan_week()
    expect run_command("choose plan d --good").stdout == "1 chosen, 1 waiting for a choice\n"
    expect run_command("choose plan . --keep").stdout == "1 chosen, 0 waiting for a choice\n"
    expect verdict("d/lost") == "Restore from 2020-03-01"
    expect verdict("emptied") == "Restore from 2020-03-02"
    expect run_command("show plan").stdout.contains("Leave, as chosen (1)\n  mixed")

    expect run_command("choose plan . --keep --all").stdout == "4 chosen, 0 waiting for a choice\n"
    expect verdict("emptied") == "Leave, as chosen"
    expect run_command("choose plan emptied --backup 2020-03-01").exit_code == 0
    expect verdict("emptied") == "Restore from 2020-03-01"
  })
}

test "a file can be kept though its name was once a folder's" with scenarios {
  with_week(() => {
    put("backups/2020-02-29/emptied/part", "long gone", sunday)
    _ = plan_week()
    expect run_command("choose plan emptied --keep").stdout.starts_with("1 chosen")
    expect run_command(apply_plan).exit_code == 0 and read_file("live/emptied") == ""
  })
}

test "the morning's work can be chosen when the accident is a whole day" with scenarios {
  with_machine(() => {
    put("backups/2020-03-02/was_empty", "", monday)
    names = ["deleted", "emptied", "was_empty"]
    for name in names {
      put("backups/2020-03-03_1200/{name}", name, "2020-03-03T09:00:00Z")
    }

    for name in names[1..] { put("live/{name}", "", during) }
    _ = run_plan(usual_options, "--from 2020-03-03")
    expect run_command(apply_plan).stdout
      .starts_with("0 restored, 0 restored earlier, 0 failed, 3 waiting for a choice\n")

    for name in names {
      _ = run_command("choose plan {name} --backup 2020-03-03_1200")
    }

    expect run_command(apply_plan).exit_code == 0
    for name in names { expect read_file("live/{name}") == name }
  })
}

test "no choice rolls back later work or brings back a deleted file" with scenarios {
  with_week(() => {
    _ = plan_week()
    before = run_command("show plan")
    expect run_command("choose plan edited --good") == refusal(
      `"edited" has to be left as it is: it's healthy, and was written after the accident`
    )
    expect run_command("choose plan ancient --backup 2020-02-29")
      == refusal(`"ancient" has to be left as it is: it was deleted before the accident`)
    expect run_command("choose plan . --all --backup 2020-03-02")
      == refusal(`"2020-03-02" has no copy of d/lost that can be restored`)
    expect run_command("choose plan mixed --keep --good")
      == refusal("give one of --keep, --good and --backup")
    expect run_command("show plan") == before
  })
}

test "two choices at once are both kept" with scenarios {
  with_week(() => {
    _ = plan_week()
    check_concurrent("choose plan d --good", "choose plan mixed --keep", reads: ["show plan"])
  })
}
