// The history of one path: what each backup and the live folder hold there, and what that means.
import ./periods { Era, Period }
import ./stamps { Stamp }

pub type Percent = Int where 1 <= it <= 99

// `shrunk_by` is the share of its size that a file has to lose to look damaged.
pub data Accident { period: Period, shrunk_by: Percent? = none, deleted_files: Bool = false }

// A backup that's neither known to be complete nor named as incomplete may be either.
// `may_precede_skipped` means that a skipped backup may have been made after this one, and before
// the accident ended.
pub data Backup {
  name: Text,
  taken: Era,
  is_complete: Bool,
  is_named_incomplete: Bool = false,
  may_precede_skipped: Bool = false,
} where not (is_complete and is_named_incomplete)

pub type Kind = file | link

// The contents of a symbolic link are its target.
pub data Contents { kind: Kind, size: Size, digest: [u8; 32] }

// `backdated` means that the contents are new, though the modification time isn't.
pub type Sign = emptied | zeroed | contains(Text) | shrunk | backdated

// `signs` has those that show in the contents alone. They needn't be the accident's doing.
pub data Version { contents: Contents, modified: Stamp, signs: List<Sign> = [] }

// What a scan found at a path in one tree.
pub type Found =
  | version(Version)
  | nothing
  | obstacle    // A folder or a special file is there, or what's above it isn't a folder.
  | unreadable  // A file is there, and couldn't be read.
  | unlisted    // A folder above it couldn't be read.

// A link counts as a file.
pub fn Found.is_file(self) -> Bool { self is :version(_) | :unreadable }

// A `doubtful` copy is suspiciously small, and its backup isn't known to be complete.
pub type Health = sound | damaged(Sign) | doubtful

pub data Sighting { version: Version, written: Era, health: Health }

// `absent` is evidence that there was no such file, and `unknown` is evidence of nothing. An
// `unlisted` folder may hide a copy.
pub type State = present(Sighting) | absent | unreadable | unlisted | unknown

// `is_only_in_incomplete` means that the backup is named as incomplete, and no other has its copy's
// contents.
pub data Entry { taken: Era, is_only_in_incomplete: Bool, may_precede_skipped: Bool, state: State }

// There's an entry for each backup, oldest first. `is_blocked` means that the live folder has an
// obstacle at this path.
pub data History { entries: List<Entry>, live: State, is_blocked: Bool }

// A sound version from before the accident.
data Good { version: Version, is_only_in_incomplete: Bool }

// The earlier versions that a later one is compared with. `goods` goes back to the latest that
// can't have been cut short, and `previous` is the latest of any kind.
type Earlier { goods: List<Good> = [], previous: Contents? = none }

fn Earlier.good(self) -> read Version? { @goods.last()?.version }

// Some backups stamp each copy with the time of copying. So if a copy is stamped after the accident
// and the live file has its contents, this returns that file's time, which is the better guide.
fn time_of_original(version: Version, live: Found, period: Period) -> Stamp? {
  :version(current) = live else return none
  if version.modified.seconds >= period.end and current.contents == version.contents {
    current.modified
  } else {
    none
  }
}

// A copy is taken to be no newer than its backup, or than its original.
fn era_written(version: Version, backup: Backup, live: Found, period: Period) -> Era {
  if backup.taken is :before { return :before }
  time = time_of_original(version, live, period) else version.modified
  period.era_of_second(time.seconds)
}

// Whether a version has "changed under an old time": its contents aren't the last good version's,
// and yet its time is no later.
fn is_backdated(version: Version, live: Found, earlier: Earlier, period: Period) -> Bool {
  // A smaller copy that only an incomplete backup has may be the start of this version, with the
  // time at which that backup died. So the good version before it has to show the change too.
  witness = earlier.goods.find_last_where(good => {
    not (good.is_only_in_incomplete and good.version.contents.size < version.contents.size)
  }) else return false

  // If the good version is stamped after the accident too, its own time may be that of copying, and
  // can't be compared with an original's.
  time = if earlier.goods[witness].version.modified.seconds < period.end {
    time_of_original(version, live, period) else version.modified
  } else {
    version.modified
  }

  earlier.goods[witness..].all(good => {
    version.contents != good.version.contents and time <= good.version.modified
  })
}

fn has_shrunk(size: Size, from: Size, percent: Percent) -> Bool {
  size < from and (from - size) * 100 >= from * percent
}

// A sign only counts if it's new, since a file that has always been empty isn't damaged.
fn new_sign(
  version: Version,
  written: Era,
  live: Found,
  earlier: Earlier,
  accident: Accident,
) -> Sign? {
  base = earlier.good() else return version.signs.first()
  if version.contents == base.contents { return none }
  if version.signs.first_where(sign => not base.signs.has(sign)) is some(sign) { return sign }
  if accident.shrunk_by is some(percent)
      and has_shrunk(version.contents.size, base.contents.size, percent) {
    return :shrunk
  }

  if written is :before and is_backdated(version, live, earlier, accident.period) {
    return :backdated
  }

  none
}

// Whether a copy is smaller than the good one before it, and the previous copy doesn't agree. Two
// backups are unlikely to stop at the same byte, except that a full disk leaves empty files.
fn is_suspiciously_small(contents: Contents, earlier: Earlier) -> Bool {
  good = earlier.good() else return false
  contents.size < good.contents.size and (contents.size == 0 or earlier.previous != contents)
}

fn judge_copy(
  version: Version,
  backup: Backup,
  live: Found,
  earlier: Earlier,
  accident: Accident,
) -> Sighting {
  written = era_written(version, backup, live, accident.period)
  health: Health = if backup.taken is not :before
      and new_sign(version, written, live, earlier, accident) is some(damage) {
    :damaged(damage)
  } else if written is :before
      and not backup.is_complete
      and is_suspiciously_small(version.contents, earlier) {
    :doubtful
  } else {
    :sound
  }

  Sighting { version, written, health }
}

fn judge_live(live: Found, earlier: Earlier, accident: Accident) -> State {
  match live {
    :version(version) => {
      written = accident.period.era_of_second(version.modified.seconds)
      sign = new_sign(version, written, live, earlier, accident)
      health: Health = if sign is some(damage) { :damaged(damage) } else { :sound }
      :present(Sighting { version, written, health })
    }
    :nothing | :obstacle => :absent
    :unreadable => :unreadable
    :unlisted => :unlisted
  }
}

// Whether this shows that there was no such file at some time before the accident.
pub fn Entry.shows_deletion(self) -> Bool { @taken is :before and @state is :absent }

fn Earlier.add(edit self, entry: Entry) {
  if entry.shows_deletion() { self = Earlier {} }
  if entry.state is :present(seen) {
    @previous = seen.version.contents
    if seen.written is :before and seen.health is :sound {
      if not entry.is_only_in_incomplete { @goods.clear() }
      @goods.push(Good {
        version: seen.version,
        is_only_in_incomplete: entry.is_only_in_incomplete,
      })
    }
  }
}

// A backup that didn't finish may have cut short a file that grew, and left it no smaller than it
// was. Only another backup with the same contents speaks against that.
fn is_only_in_incomplete(backups: [Backup], copies: [Found], at: Size) -> Bool {
  backups[at].is_named_incomplete
    and copies[at] is :version(held)
    and copies.count(found => found is :version(other) and other.contents == held.contents) == 1
}

// Says that `entry` reports just what was found in `backup`.
pub spec fn Entry.reports(self, backup: Backup, found: Found) -> Bool {
  @taken == backup.taken and @may_precede_skipped == backup.may_precede_skipped and match @state {
    :present(seen) => found is :version(version)
      and version == seen.version
      and if backup.taken is :before {
        seen.written is :before
          and (seen.health is :sound or (seen.health is :doubtful and not backup.is_complete))
      }
    :absent => found is :nothing | :obstacle and backup.is_complete
    :unreadable => found is :unreadable
    :unlisted => found is :unlisted
    :unknown => found is :nothing | :obstacle and not backup.is_complete
  }
}

// Says that `version` shows no sign of damage, whichever of the copies it's compared with.
pub spec fn Version.looks_healthy(self, copies: [Found], accident: Accident) -> Bool {
  @signs.is_empty() and every found in copies {
    if found is :version(other) and accident.shrunk_by is some(percent) {
      @contents.size >= other.contents.size
        or @contents.size * 100 > other.contents.size * (100 - percent)
    }
  }
}

// Says that a copy with no sign of damage isn't taken for the accident's work. It may be backdated,
// but then its time is before the accident.
pub spec fn Entry.spares_healthy(self, copies: [Found], accident: Accident) -> Bool {
  if @state is :present(seen) and seen.version.looks_healthy(copies, accident) {
    seen.health is not :damaged(_) or seen.written is :before
  }
}

// Says that a copy whose time is within the accident is taken to be from then, unless its backup is
// from before.
pub spec fn Entry.heeds_time(self, period: Period) -> Bool {
  if @state is :present(seen) and period.start <= seen.version.modified.seconds < period.end {
    @taken is :before or seen.written is :during
  }
}

// Says that the last backup is complete, is from before the accident, and has a copy with no signs.
pub spec fn ends_with_clean_copy(backups: [Backup], copies: [Found]) -> Bool {
  backups.last() is some(Backup { taken: :before, is_complete: true, .. })
    and copies.last() is some(:version(good))
    and good.signs.is_empty()
}

// `copies` has what was found in each of the backups.
pub fn History.of(backups: [Backup], copies: [Found], live: Found, accident: Accident) -> History {
  require copies.size == backups.size
  claim result.entries.size == backups.size
  claim every at in 0..backups.size { result.entries[at].reports(backups[at], copies[at]) }
  claim every at in 0..backups.size {
    result.entries[at].is_only_in_incomplete == is_only_in_incomplete(backups, copies, at)
  }

  claim every at in 0..backups.size { result.entries[at].spares_healthy(copies, accident) }
  claim every at in 0..backups.size { result.entries[at].heeds_time(accident.period) }
  claim if live is not :version(_) { result.live is not :present(_) }
  claim if live is :nothing { result.live is :absent and not result.is_blocked }
  claim if live is :version(version) {
    result.live is :present(seen)
      and seen.version == version
      and seen.written == accident.period.era_of_second(version.modified.seconds)
      and if seen.written is :after and version.looks_healthy(copies, accident) {
        seen.health is :sound
      }
  }

  // A file from before the accident is only taken for damaged if a copy can show that.
  claim if result.live is :present(seen)
      and seen.health is :damaged(_)
      and seen.version.looks_healthy(copies, accident) {
    any at in 0..copies.size {
      copies[at] is :version(held)
        and held.contents != seen.version.contents
        and held.modified >= seen.version.modified
        and not (result.entries[at].is_only_in_incomplete
          and held.contents.size < seen.version.contents.size)
    }
  }

  // The plainest case of damage is noticed.
  claim if ends_with_clean_copy(backups, copies) {
    result.entries.last()
        is some(Entry { state: :present(Sighting { health: :sound, written: :before, .. }), .. })
      and if live is :version(now)
          and copies.last() is some(:version(good))
          and now.contents != good.contents
          and not now.signs.is_empty() {
            result.live is :present(Sighting { health: :damaged(_), .. })
          }
  }

  var entries = List<Entry>(), earlier = Earlier {}
  for at, backup in backups {
    // What's claimed of every entry holds of those so far.
    invariant every done in 0..at { entries[done].reports(backups[done], copies[done]) }

    invariant every good in earlier.goods {
      any done in 0..at {
        copies[done] == :version(good.version)
          and entries[done].is_only_in_incomplete == good.is_only_in_incomplete
      }
    }

    invariant if at > 0 and ends_with_clean_copy(backups[..at], copies[..at]) {
      earlier.good() is some(good)
        and copies[at - 1] == :version(good)
        and entries[at - 1].state is :present(Sighting { health: :sound, written: :before, .. })
    }

    state: State = match copies[at] {
      :version(version) => :present(judge_copy(version, backup, live, earlier, accident))
      :nothing | :obstacle => if backup.is_complete { :absent } else { :unknown }
      :unreadable => :unreadable
      :unlisted => :unlisted
    }

    entry = Entry {
      taken: backup.taken,
      is_only_in_incomplete: is_only_in_incomplete(backups, copies, at),
      may_precede_skipped: backup.may_precede_skipped,
      state,
    }

    earlier.add(entry)
    entries.push(entry)
  }

  History { entries, live: judge_live(live, earlier, accident), is_blocked: live is :obstacle }
}
