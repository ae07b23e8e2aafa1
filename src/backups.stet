// Finds the dated backups in a folder, and puts them in order.
import error
import glob
import io
import zone
import ./periods { Period }

// `taken` is all of the day, minute or second that the name gives.
pub data Dated { name: Text, taken: Period }

pub fn list(root: io.Folder, local: zone.Zone) -> List<Dated> {
  var found = List<Dated>()
  for entry in root.list() {
    date = periods.find_in(entry.name, local)
    is_folder = entry.stat.kind is :folder
    if date is some(taken) and is_folder {
      found.push(Dated { name: entry.name, taken })
    } else if date is not none or is_folder {
      Log.line("skipping {entry.name}, which isn't a folder with a date in its name")
    }
  }

  if found.is_empty() {
    fail error.other("{root.name} has no folder with a date in its name")
  }

  found.sort_by(backup => backup.taken.start)
  for at in 1..found.size {
    (first, second) = (found[at - 1], found[at])
    if first.taken.end > second.taken.start {
      fail error.other("the names {first.name} and {second.name} don't say which backup is earlier")
    }
  }

  found
}

// Shell patterns for the names of backups.
pub data Completeness { complete: List<Text>, incomplete: List<Text> }

pub fn Completeness.is_complete(self, name: Str) -> Bool {
  @complete.any(pattern => glob.matches_wildcard(pattern, name))
    and not @incomplete.any(pattern => glob.matches_wildcard(pattern, name))
}

// A mistyped --incomplete would otherwise let a backup pass for complete.
pub fn Completeness.check_matches(self, backups: [Dated]) {
  for pattern in @complete + @incomplete {
    if not backups.any(backup => glob.matches_wildcard(pattern, backup.name)) {
      fail error.other("no backup's name matches {pattern}")
    }
  }
}
