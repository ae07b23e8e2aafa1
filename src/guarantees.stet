// What's proved about the whole way from a scan's findings to the backup that's copied from. These
// are worded in terms of the findings, so they don't rely on how the history reads them.
import ./decisions { Choice, decide, source }
import ./history { Accident, Backup, Found, History, Version, ends_with_clean_copy }
import ./plans { Item, Plan }

// `copies` has what each backup holds at a path, oldest first.
pub data Evidence { backups: List<Backup>, copies: List<Found>, live: Found, accident: Accident }
  where copies.size == backups.size

fn Evidence.history(self) -> History { History.of(@backups, @copies, @live, @accident) }

// A complete backup from before the accident has no file at the path.
spec fn Evidence.lacks_before(self, at: Int) -> Bool {
  0 <= at < @backups.size
    and @backups[at].is_complete
    and @backups[at].taken is :before
    and @copies[at] is :nothing | :obstacle
}

// The backup has a copy whose contents no other backup has at the path.
spec fn Evidence.is_only_copy(self, at: Int) -> Bool {
  0 <= at < @copies.size and @copies[at] is :version(held) and every other in 0..@copies.size {
    if other != at and @copies[other] is :version(rival) { rival.contents != held.contents }
  }
}

// From a plan to its findings

// A plan picks just what `source` does, so each claim in this file holds of a plan's items too.
pub proof fn a_plan_decides_from_the_findings(plan: Plan, item: Item, evidence: Evidence) {
  require plan.backups == evidence.backups and plan.accident == evidence.accident
  require item.holds(evidence.copies) and item.live == evidence.live
  claim plan.decision(item) == decide(evidence.history(), evidence.accident)
  claim plan.source(item) == source(evidence.history(), evidence.accident, item.choice)
}

// Healthy work and people's choices are kept

// A healthy file that was written after the accident isn't replaced, whatever anyone chooses.
pub proof fn healthy_later_work_is_kept(evidence: Evidence, live: Version, choice: Choice?) {
  require evidence.live == :version(live) and live.modified.seconds >= evidence.accident.period.end
  require live.looks_healthy(evidence.copies, evidence.accident)
  claim source(evidence.history(), evidence.accident, choice) is none
}

// A healthy file from before the accident is left, unless a copy with other contents is no older.
// Such a copy doesn't count if a backup that didn't finish may have made it by cutting the file
// short.
pub proof fn healthy_earlier_work_is_kept(evidence: Evidence, live: Version) {
  require evidence.live == :version(live) and live.modified.seconds < evidence.accident.period.start
  require live.looks_healthy(evidence.copies, evidence.accident)
  require every at, found in evidence.copies {
    if found is :version(held)
        and held.contents != live.contents
        and held.modified >= live.modified {
      evidence.backups[at].is_named_incomplete
        and evidence.is_only_copy(at)
        and held.contents.size < live.contents.size
    }
  }

  claim decide(evidence.history(), evidence.accident) is :leave(:unharmed)
}

// However damaged a file looks, it's only replaced unasked if its time is within the accident.
pub proof fn only_the_accidents_writes_are_replaced_unasked(evidence: Evidence, live: Version) {
  require evidence.live == :version(live)
  claim if source(evidence.history(), evidence.accident, none) is not none {
    evidence.accident.period.start <= live.modified.seconds < evidence.accident.period.end
  }
}

pub proof fn nothing_is_picked_against_a_choice(evidence: Evidence, choice: Choice) {
  claim if source(evidence.history(), evidence.accident, choice) is some(at) { choice == :use(at) }
}

// Deleted files stay deleted

// If a complete backup from before the accident lacks a file, no choice brings back an older copy.
pub proof fn nothing_returns_from_before_a_deletion(
  evidence: Evidence,
  deletion: Size,
  choice: Choice?,
) {
  require evidence.lacks_before(deletion)
  claim if source(evidence.history(), evidence.accident, choice) is some(at) {
    deletion < at < evidence.copies.size and evidence.copies[at] is :version(_)
  }
}

pub proof fn only_a_complete_backup_shows_a_deletion(evidence: Evidence) {
  claim if decide(evidence.history(), evidence.accident) is :leave(:deleted_before) {
    any at in 0..evidence.backups.size {
      evidence.lacks_before(at)
        and every later in at..evidence.copies.size { evidence.copies[later] is not :version(_) }
    }
  }
}

// A backup that isn't known to be from after the accident may have been made before it. If no copy
// is found from that one on, someone may have deleted the file, whatever the script did later.
pub proof fn a_file_that_may_have_gone_before_a_backup_stays_gone_unasked(
  evidence: Evidence,
  backup: Size,
) {
  require evidence.live is not :version(_)
  require backup < evidence.backups.size and evidence.backups[backup].taken is not :after
  require every at in backup..evidence.copies.size { evidence.copies[at] is not :version(_) }
  claim source(evidence.history(), evidence.accident, none) is none
}

// A backup that lacks a file, and may be from before the accident, rules out older copies whatever
// has had the name since. While a file is there, only a complete backup counts, since one that lost
// it would otherwise hold up its repair.
pub proof fn nothing_returns_unasked_from_before_a_gap(evidence: Evidence, gap: Size) {
  require gap < evidence.backups.size and evidence.backups[gap].taken is not :after
  require evidence.copies[gap] is :nothing | :obstacle
  require evidence.backups[gap].is_complete or evidence.live is not :version(_)
  claim if source(evidence.history(), evidence.accident, none) is some(at) { at > gap }
}

// Nothing is known of what a skipped backup holds, so it may lack a file that someone deleted.
pub proof fn nothing_missing_returns_unasked_from_before_a_skipped_backup(evidence: Evidence) {
  require evidence.live is not :version(_)
  claim if source(evidence.history(), evidence.accident, none) is some(at) {
    not evidence.backups[at].may_precede_skipped
  }
}

// If a file outlived the accident, it wasn't the script that deleted it. A choice can only bring it
// back if a still later backup has a copy that doesn't look healthy.
pub proof fn a_file_deleted_after_the_accident_stays_deleted(
  evidence: Evidence,
  backup: Size,
  choice: Choice?,
) {
  require evidence.live is not :version(_) and backup < evidence.backups.size
  require every at in backup..evidence.backups.size { evidence.backups[at].taken is :after }
  require evidence.copies[backup] is :version(held)
    and held.looks_healthy(evidence.copies, evidence.accident)
  claim source(evidence.history(), evidence.accident, none) is none
  claim if source(evidence.history(), evidence.accident, choice) is not none {
    any later in backup + 1..evidence.copies.size {
      evidence.copies[later] is :version(other)
        and not other.looks_healthy(evidence.copies, evidence.accident)
    }
  }
}

// Only the last good version is restored unasked

pub proof fn the_last_good_version_is_restored(evidence: Evidence) {
  claim if source(evidence.history(), evidence.accident, none) is some(at) {
    at < evidence.copies.size
      and evidence.copies[at] is :version(_)
      and every later in at + 1..evidence.copies.size {
        if evidence.backups[later].taken is :before { evidence.copies[later] is not :version(_) }
      }
  }
}

// Unasked, a restore never goes back past a copy that looks healthy or couldn't be read.
pub proof fn no_healthy_copy_is_passed_over(evidence: Evidence, later: Size) {
  require later < evidence.copies.size
  require evidence.copies[later] is :unreadable
    or (evidence.copies[later] is :version(held)
      and held.looks_healthy(evidence.copies, evidence.accident))
  claim if source(evidence.history(), evidence.accident, none) is some(at) { at >= later }
}

// Unasked, a restore only goes back past a backup from before or during the accident if the scan
// saw what it has there.
pub proof fn nothing_unseen_is_passed_over(evidence: Evidence) {
  claim if source(evidence.history(), evidence.accident, none) is some(at) {
    every later in at + 1..evidence.copies.size {
      evidence.backups[later].taken is :after
        or evidence.copies[later] is :version(_) | :nothing | :obstacle
    }
  }
}

// Contents that only an --incomplete backup has aren't restored unasked, whatever their size, and
// whether the live file is damaged or missing.
pub proof fn a_copy_that_may_be_cut_is_never_restored_unasked(evidence: Evidence) {
  claim if source(evidence.history(), evidence.accident, none) is some(at) {
    not (evidence.backups[at].is_named_incomplete and evidence.is_only_copy(at))
  }
}

// The question about an incomplete backup isn't asked if another backup has the same contents, or
// if --incomplete doesn't name that one.
pub proof fn no_other_copy_is_said_to_be_cut(evidence: Evidence) {
  claim if decide(evidence.history(), evidence.accident) is :ask(:only_in_incomplete, at) {
    evidence.is_only_copy(at) and evidence.backups[at].is_named_incomplete
  }
}

// Some files are restored, which rules out a program that plays safe by restoring nothing

// A file that gained a sign during the accident is restored, if the newest backup has a clean copy.
pub proof fn plain_damage_is_repaired(evidence: Evidence, good: Version, live: Version) {
  require ends_with_clean_copy(evidence.backups, evidence.copies)
  require evidence.copies.last() == :version(good)
  require evidence.live == :version(live) and not live.signs.is_empty()
  require live.contents != good.contents
  require evidence.accident.period.start <= live.modified.seconds < evidence.accident.period.end
  claim source(evidence.history(), evidence.accident, none) == evidence.backups.size - 1
}

// With --missing, a file is restored if only backups after the accident lack it.
pub proof fn a_file_that_only_later_backups_lack_is_restored(evidence: Evidence, last: Size) {
  require evidence.accident.deleted_files and evidence.live is :nothing
  require last < evidence.backups.size and evidence.copies[last] is :version(_)
  require evidence.backups[last] is Backup { taken: :before, is_complete: true, .. }
  require not evidence.backups[last].may_precede_skipped
  require every later in last + 1..evidence.backups.size {
    evidence.backups[later].taken is :after and evidence.copies[later] is :nothing
  }

  claim source(evidence.history(), evidence.accident, none) == last
}

// People work during the accident too. If a file changed or went missing then, the healthy copy
// that was taken just before can be chosen, whatever its time and whatever came before it.
pub proof fn work_from_during_the_accident_can_be_chosen(
  evidence: Evidence,
  backup: Size,
  work: Version,
) {
  require backup < evidence.backups.size and evidence.backups[backup].taken is :during
  require evidence.copies[backup] == :version(work)
  require work.looks_healthy(evidence.copies, evidence.accident)
  require evidence.live is :nothing
    or (evidence.live is :version(live)
      and live.contents != work.contents
      and evidence.accident.period.start <= live.modified.seconds < evidence.accident.period.end)
  require every later in backup + 1..evidence.backups.size {
    evidence.backups[later].taken is not :before
      and (evidence.copies[later] is :nothing or evidence.copies[later] == evidence.live)
  }

  claim source(evidence.history(), evidence.accident, :use(backup)) == backup
}
