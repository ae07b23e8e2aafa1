// Finds the dated backups in a folder, and puts them in order.
import error
import glob
import io
import zone
import ./periods { Period }

// `taken` is all of the day, minute or second that the name gives.
pub data Dated { name: Text, taken: Period }

// Says that each backup's name covers only times after those of all that come before it.
pub spec fn are_in_order(backups: [Dated]) -> Bool {
  every second in 0..backups.size {
    every first in 0..second { backups[first].taken.end <= backups[second].taken.start }
  }
}

spec fn covers(backups: [Dated], entries: [io.Entry], local: zone.Zone) -> Bool {
  every entry in entries {
    if entry.stat.kind is :folder and periods.find_in(entry.name, local) is not none {
      any backup in backups { backup.name == entry.name }
    }
  }
}

// Returns the backups in the order of their names.
fn find_all(root: io.Folder, local: zone.Zone) -> List<Dated> {
  claim if succeeds {
    every backup in result { periods.find_in(backup.name, local) == backup.taken }
  }

  // No dated folder is left out.
  claim if succeeds {
    any io.Folder.list(folder, path) returned listed {
      folder.name == root.name and path == "" and covers(result, listed, local)
    }
  }

  entries = root.list()
  var found = List<Dated>()
  for at, entry in entries {
    invariant covers(found, entries[..at], local)

    date = periods.find_in(entry.name, local)
    is_folder = entry.stat.kind is :folder
    if date is some(taken) and is_folder {
      found.push(Dated { name: entry.name, taken })
    } else if date is not none or is_folder {
      Log.line("skipping {entry.name}, which isn't a folder with a date in its name")
    }
  }

  if found.is_empty() {
    fail error.other("{root.name} has no folder with a date in its name")
  }

  found
}

// `used` is in the order of the backups' dates, and `skipped` in that of their names.
pub data Listing { used: List<Dated>, skipped: List<Dated> }

// `skip` has shell patterns for the names of the backups to leave out.
pub fn list(root: io.Folder, skip: [Text], local: zone.Zone) -> Listing {
  claim if succeeds { are_in_order(result.used) }
  claim if succeeds {
    every backup in result.used {
      periods.find_in(backup.name, local) == backup.taken and not is_named(backup.name, skip)
    }
  }

  claim if succeeds {
    every backup in result.skipped {
      periods.find_in(backup.name, local) == backup.taken and is_named(backup.name, skip)
    }
  }

  // No dated folder is left out of both.
  claim if succeeds {
    any io.Folder.list(folder, path) returned listed {
      folder.name == root.name
        and path == ""
        and covers(result.used + result.skipped, listed, local)
    }
  }

  found = find_all(root, local)
  check_matches(skip, found)
  skipped = found.filter(backup => matches_any(backup.name, skip))
  var used = found.filter(backup => not matches_any(backup.name, skip))
  if used.is_empty() { fail error.other("--skip leaves no backup to restore from") }

  used.sort_by(backup => backup.taken.start)
  for at in 1..used.size {
    // Comparing neighbors is enough to put every pair in order.
    invariant are_in_order(used[..at])

    (first, second) = (used[at - 1], used[at])
    if first.taken.end > second.taken.start {
      fail error.other("the names {first.name} and {second.name} don't say which backup is earlier")
    }
  }

  Listing { used, skipped }
}

// Says that the names leave it open that one of `others` was made after `backup`, and before the
// accident ended.
pub spec fn leaves_room(backup: Dated, others: [Dated], accident: Period) -> Bool {
  any other in others {
    backup.taken.start < other.taken.end and other.taken.start < accident.end
  }
}

pub fn may_precede(backup: Dated, others: [Dated], accident: Period) -> Bool {
  claim result == leaves_room(backup, others, accident)

  others.any(other => {
    other.taken.end > backup.taken.start and accident.era_of(other.taken) is not :after
  })
}

// Returns where the backups are inside the live folder, as in ".snapshots", if they're there.
pub fn path_below(live: Path, backups_root: Path) -> Text? {
  if io.is_same_file(live, backups_root) {
    fail error.other("the live folder can't be the folder of backups")
  }

  io.real_path(backups_root).strip_prefix("{io.real_path(live).trim_suffix("/")}/")
}

// Fails if writing at `path` would change a backup. The zone doesn't matter to having a date.
pub fn check_outside(path: Path, what: Literal, backups_root: Path) {
  for entry in io.list(backups_root) {
    is_backup =
      entry.stat.kind is :folder and periods.find_in(entry.name, zone.Zone.new_utc()) is not none
    if is_backup and io.is_within(path, "{backups_root}/{entry.name}") {
      fail error.other("{what} is part of the backup {entry.name}")
    }
  }
}

// Shell patterns for the names of backups.
pub data Completeness { complete: List<Text>, incomplete: List<Text> }

pub spec fn is_named(name: Str, patterns: [Text]) -> Bool {
  any pattern in patterns { glob.matches_wildcard(pattern, name) }
}

fn matches_any(name: Str, patterns: [Text]) -> Bool {
  claim result == is_named(name, patterns)

  patterns.any(pattern => glob.matches_wildcard(pattern, name))
}

pub fn Completeness.is_named_incomplete(self, name: Str) -> Bool {
  claim result == is_named(name, @incomplete)

  matches_any(name, @incomplete)
}

pub fn Completeness.is_complete(self, name: Str) -> Bool {
  claim result == (is_named(name, @complete) and not is_named(name, @incomplete))

  matches_any(name, @complete) and not @is_named_incomplete(name)
}

// A mistyped --incomplete or --skip would otherwise let a bad backup be trusted.
pub fn check_matches(patterns: [Text], backups: [Dated]) {
  for pattern in patterns {
    if not backups.any(backup => glob.matches_wildcard(pattern, backup.name)) {
      fail error.other("no backup's name matches {pattern}")
    }
  }
}
