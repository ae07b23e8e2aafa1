import ./history { Found }
import ./samples { file, plan_of }

// The first two backups have the file under old names, and the first one's copy can't be read.
fn plan_with(live: Found) -> Plan {
  item = Item.of("new", [:unreadable, file("good", 1), :nothing], live, ["older", "o\nld", none])
  backups = [
    Backup { name: "Sunday", taken: :before, is_complete: true },
    Backup { name: "Monday", taken: :before, is_complete: true },
    Backup { name: "Friday", taken: :after, is_complete: true },
  ]

  plan_of(backups, [item])
}

test "a summary says where a copy has another name" {
  expect summary(plan_with(file("", 150))).ends_with("  new  emptied  from Monday as o\u{fffd}ld\n")
  expect summary(plan_with(:nothing)).ends_with("  new  missing  good in Monday as o\u{fffd}ld\n")
}

test "so does each line of a history" {
  expected = """
    new
      Sunday  unreadable as older
      Monday  looks healthy  4 bytes  1970-01-01 00:00:01  770e6076 as o\u{fffd}ld
      Friday  missing
      live    emptied        0 bytes  1970-01-01 00:02:30  e3b0c442
      Restore from Monday as o\u{fffd}ld
    """

  plan = plan_with(file("", 150))
  expect history(plan, plan.items[0], zone.Zone.new_utc()) == "{expected}\n"
}

test "what isn't followed comes after the files that are left" {
  var plan = plan_with(file("edit", 250))
  plan.not_followed = [plans.NotFollowed { path: "draft", new_name: "final" }]
  expect summary(plan).ends_with(
    "after the accident\n\nNot followed: its names may belong to different files (1)\n  draft  to final\n"
  )
}

test "skipped backups come straight after the others, and have no line in a history" {
  plain = plan_with(file("", 150))
  plan = Plan { ..plain, skipped: ["Monday-retry", "Tues\nday"] }
  listed = "\nSkipped (2)\n  Monday-retry\n  Tues\u{fffd}day\n"
  expect summary(plan) == summary(plain).replace("\nRestore (1)", "{listed}\nRestore (1)")
  expect summary(plan).contains("complete\n{listed}") and not summary(plain).contains("Skipped")

  utc = zone.Zone.new_utc()
  expect history(plan, plan.items[0], utc) == history(plain, plain.items[0], utc)
}
