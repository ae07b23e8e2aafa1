import codec
import ./history { Contents, Sign, Version }
import ./samples { accident, file, plan_of }
import ./stamps { Nanos, Stamp }

test "an item gives back what each backup held" (picks: List<u8>) {
  kinds: List<Found> = [:nothing, :unlisted, file("a", 1), file("a", 2)]
  copies = picks.map(pick => kinds[pick % 4])
  item = Item.of("path", copies, :nothing)
  expect List.filled_by(copies.size, at => item.copy_in(at)) == copies
}

test "an item gives back each copy's name" (picks: List<(Bool, u8)>) {
  names: List<Text?> = [none, "old", "older"]
  copies = picks.map(((is_edited, _)) => file(if is_edited { "b" } else { "a" }, 1))
  old_names = picks.map(((_, pick)) => names[pick % 3])
  item = Item.of("path", copies, :nothing, old_names)
  expect List.filled_by(picks.size, at => item.copy_in(at)) == copies
  expect List.filled_by(picks.size, at => item.old_name_in(at)) == old_names
}

fn version_at(seconds: Int, nanos: Nanos, signs: List<Sign>) -> Found {
  contents = Contents { kind: :file, size: 3, digest: [7; 32] }
  :version(Version { contents, modified: Stamp { seconds, nanos }, signs })
}

fn sample_plan() -> Plan {
  copies = [version_at(-1, 999_999_999, []), version_at(5, 1, [])]
  item = Item.of("d/x", copies, version_at(150, 0, [:contains("OOPS")]))
  backups = [
    Backup { name: "first", taken: :before, is_complete: true },
    Backup { name: "second", taken: :during, is_complete: false },
  ]

  Plan {
    ..plan_of(backups, [Item { ..item, choice: :use(0) }]),
    accident: Accident { ..accident(), shrunk_by: 50, deleted_files: true },
  }
}

// The sample, as it was saved while a version's time was a `system.FileTime`.
const first_layout = """
  85f6094716d44049549b5aa1045f10b1c925d563ecc1e6e883ed82a5c077de83503bf9acfcfac0a9fd58200707070707
  0707070707070707070707070707070707070707070707070707070361c1f29d444f4f50536218960043642f78c16593
  00a202ab1c601f00c1e6e883ed82a5c077de83503bf9acfcfac0a9fd5820070707070707070707070707070707070707
  0707070707070707070707070707036062201bffc99a3b01c1e6e883ed82a5c077de83503bf9acfcfac0a9fd58200707
  0707070707070707070707070707070707070707070707070707070707070360620501a203df30044f27724566697273
  74c07bc701467365636f6e64c03cf10083f60e938fcdde18320182241ff46118c81864472f7368617265644c2e736574
  2d61736964652d31
  """

// The sample with its second backup named as incomplete, which the first layout doesn't record.
const second_layout = """
  85f6094716d44049549b5aa1045f10b1c925d563ecc1e6e883ed82a5c077de83503bf9acfcfac0a9fd58200707070707
  0707070707070707070707070707070707070707070707070707070361c1f29d444f4f50536218960043642f78c16593
  00a202ab1c601f00c1e6e883ed82a5c077de83503bf9acfcfac0a9fd5820070707070707070707070707070707070707
  0707070707070707070707070707036062201bffc99a3b01c1e6e883ed82a5c077de83503bf9acfcfac0a9fd58200707
  0707070707070707070707070707070707070707070707070707070707070360620501a204df30044f2772ee76456669
  727374c07bc70100467365636f6e64c03cf1000183f60e938fcdde18320182241ff46118c81864472f7368617265644c
  2e7365742d61736964652d31
  """

// That with a move, which the second layout doesn't record.
const third_layout = """
  873407f609260e4716d44049549b5aa103610ab8159d4e4164416344632f3d64a1045f10b1c925d563ecc1e6e883ed82
  a5c077de83503bf9acfcfac0a9fd58200707070707070707070707070707070707070707070707070707070707070707
  0361c1f29d444f4f50536218960043642f78c1659300a203ab1c601faefa00c1e6e883ed82a5c077de83503bf9acfcfa
  c0a9fd58200707070707070707070707070707070707070707070707070707070707070707036062201bffc99a3b4363
  2f7801c1e6e883ed82a5c077de83503bf9acfcfac0a9fd58200707070707070707070707070707070707070707070707
  0707070707070707070360620501e0a10280a2b1c943642f7943632f79a204df30044f2772ee76456669727374c07bc7
  0100467365636f6e64c03cf1000183f60e938fcdde18320182241ff46118c81864472f7368617265644c2e7365742d61
  736964652d31
  """

// That with a skipped backup, which the third layout doesn't record.
const fourth_layout = """
  883407f609260e4716d44049549b5a99cba103610ab8159d4e4164416344632f3d64a1045f10b1c925d563ecc1e6e883
  ed82a5c077de83503bf9acfcfac0a9fd5820070707070707070707070707070707070707070707070707070707070707
  07070361c1f29d444f4f50536218960043642f78c1659300a203ab1c601faefa00c1e6e883ed82a5c077de83503bf9ac
  fcfac0a9fd58200707070707070707070707070707070707070707070707070707070707070707036062201bffc99a3b
  43632f7801c1e6e883ed82a5c077de83503bf9acfcfac0a9fd5820070707070707070707070707070707070707070707
  07070707070707070707070360620501e0a10280a2b1c943642f7943632f79a205df30044f2772ee769efd4566697273
  74c07bc7010001467365636f6e64c03cf100010083f60e938fcdde18320182241ff46118c81864472f7368617265644c
  2e7365742d61736964652d3161446a756e6b
  """

fn from_hex(lines: Str) -> List<u8> {
  codec.from_hex(lines.replace("\n", "")) else panic("it's hex")
}

test "a plan that an earlier program saved reads the same, with no backup named as incomplete" {
  expect decode(from_hex(first_layout), "plan") == sample_plan()
}

test "a plan from before moves were followed reads the same, with none" {
  var plan = sample_plan()
  plan.backups[1].is_named_incomplete = true
  expect decode(from_hex(second_layout), "plan") == plan
}

fn plan_with_move() -> Plan {
  var plan = sample_plan()
  plan.backups[1].is_named_incomplete = true
  plan.moves = [Move { from: "c", to: "d", given: "c/=d" }]
  plan.items[0].changes[0].old_name = "c/x"
  plan.not_followed = [NotFollowed { path: "c/y", new_name: "d/y" }]
  plan
}

test "a plan from before backups could be skipped reads the same, with none" {
  expect decode(from_hex(third_layout), "plan") == plan_with_move()
}

test "a plan is saved with its moves, and the backups that were skipped or named as incomplete" {
  var plan = plan_with_move()
  plan.skipped = ["junk"]
  plan.backups[0].may_precede_skipped = true
  expect bytes.encode(plan) == from_hex(fourth_layout)
  expect decode(from_hex(fourth_layout), "plan") == plan
}
