// Short ways to write a path's past and a plan, for the modules' tests.
import sha256
import ./history { Accident, Backup, Contents, Found, History, Sign, Version }
import ./periods { Era, Period }
import ./plans { Item, Plan }
import ./stamps { Stamp }

// The accident lasts from second 100 to second 199.
pub fn accident() -> Accident { Accident { period: Period { start: 100, end: 200 } } }

pub fn file(text: Str, second: Int) -> Found {
  var signs = List<Sign>()
  if text.is_empty() { signs.push(:emptied) }
  if text.contains("OOPS") { signs.push(:contains("OOPS")) }
  contents = Contents { kind: :file, size: text.size, digest: sha256.sha256(text) }
  :version(Version { contents, modified: Stamp { seconds: second, nanos: 0 }, signs })
}

pub data Held { backup: Backup, found: Found }

pub fn complete(taken: Era, found: Found) -> Held {
  Held { backup: Backup { name: "", taken, is_complete: true }, found }
}

pub fn partial(taken: Era, found: Found) -> Held {
  Held { backup: Backup { name: "", taken, is_complete: false }, found }
}

pub fn died(taken: Era, found: Found) -> Held {
  Held { backup: Backup { name: "", taken, is_complete: false, is_named_incomplete: true }, found }
}

pub fn past(held: [Held], live: Found, cause: Accident = accident()) -> History {
  History.of(held.map(one => one.backup), held.map(one => one.found), live, cause)
}

pub fn plan_of(backups: [Backup], items: [Item]) -> Plan {
  Plan { live_folder: "/shared", workspace: ".set-aside-1", accident: accident(), backups, items }
}
