// Decides from a path's history whether to restore it, leave it or ask a person.
//
// `decide_present` and `decide_missing` settle a file that's left, has no good version or outlived
// the accident. Any other is restored, unless `reason_to_ask` finds a question.
import ./history { Accident, Contents, Entry, History, Sighting }

// Why a path is left as it is. A person is told about the notable ones.
pub table Reason     | text: Literal                                    | is_notable: Bool = false {
  unharmed           | "the accident didn't change it"
  edited_since       | "it's healthy, and was written after the accident"
  created_since      | "it's new since the accident began"
  deleted_before     | "it was deleted before the accident"
  deleted_since      | "it was deleted after the accident"
  edited_over_damage | "it was damaged and then edited, so it may lack its earlier contents" | true
  no_good_copy       | "it's damaged or missing, and no backup has a good copy" | true
  blocked            | "a folder or another kind of file is in the way" | true
  unreadable         | "it can't be read"                               | true
}

// Why a person has to choose. A plan prints them in this order.
pub table Question   | text: Str {
  changed_during     | "it changed during the accident, but shows no sign of damage"
  damaged_outside    | "it looks damaged, but its time is outside the accident"
  good_since         | "its last good version is from after the accident"
  later_copy         | "a copy that's later than its last good version may be better"
  vanished           | "it's missing, and nothing shows whether it was deleted on purpose"
  deleted_damaged    | "it was deleted after it was damaged"
  made_again         | "it's damaged, but may have been deleted on purpose and made again"
  good_during        | "its only healthy versions were written during the accident"
  only_in_incomplete | "its last good version is only in an incomplete backup, and may be cut short"
}

// `good` is the position of the backup that has the last good version, or failing that the last
// healthy one.
pub type Decision = leave(Reason) | ask(Question, good: Size) | restore(good: Size)

// Returns the position of the first backup since the file's last known deletion before the
// accident. What earlier ones hold is a file that someone meant to be rid of.
fn first_usable(entries: [Entry]) -> Size {
  deletion = entries.find_last_where(entry => entry.shows_deletion()) else return 0
  deletion + 1
}

// A version that was written during the accident may be damaged in a way that no sign catches.
fn is_good(entry: Entry) -> Bool {
  entry.state is :present(seen) and seen.health is :sound and seen.written is not :during
}

fn last_good(entries: [Entry]) -> Size? {
  claim if result is some(good) { good < entries.size }

  at = try entries.find_last_where(is_good)
  if at >= first_usable(entries) { at } else { none }
}

fn holds_file(entry: Entry) -> Bool { entry.state is :present(_) | :unreadable }

fn holds_damage(entry: Entry) -> Bool {
  entry.state is :present(seen) and seen.health is :damaged(_) and seen.written is not :before
}

// Finds the last copy that a person may want in place of what's live, even if it isn't good enough
// to restore unasked.
fn last_alternative(entries: [Entry], live: Contents?) -> Size? {
  at = try entries.find_last_where(entry => {
    entry.state is :present(seen) and seen.version.contents != live and not holds_damage(entry)
  })

  if at >= first_usable(entries) { at } else { none }
}

fn holds_contents(entry: Entry, contents: Contents) -> Bool {
  entry.state is :present(seen) and seen.version.contents == contents
}

// An incomplete backup that lacks the file doesn't show that it was deleted, but nor does it show
// that it was still there for the script to delete.
fn was_gone_before_accident(entries: [Entry]) -> Bool {
  entries.find_last_where(holds_file) is some(last_seen)
    and entries[last_seen + 1..].any(entry => entry.taken is :before)
}

// Whether this backup may have a better version than an earlier one's. For a missing file, a folder
// that can't be read counts as a sign of deletion instead.
fn may_hold_better(entry: Entry, is_missing: Bool) -> Bool {
  if holds_file(entry) { return not holds_damage(entry) }
  not is_missing and entry.taken is not :after and entry.state is :unlisted
}

// Whether someone may have deleted the file before this backup was made. One from during the
// accident may have been made before the script ran, and the script may have made any damaged file
// that has had the name since. While a file is there, only a complete backup counts.
fn may_follow_deletion(entry: Entry, is_missing: Bool) -> Bool {
  if is_missing { return entry.taken is not :after and not holds_file(entry) }
  entry is Entry { taken: :during, state: :absent, .. }
}

// Has every reason to ask before restoring the last good version, which is at `good`. If several
// apply, the first one wins.
fn reason_to_ask(past: History, good: Size, accident: Accident) -> Question? {
  require good < past.entries.size

  (candidate, later) = (past.entries[good], past.entries[good + 1..])
  is_missing = past.live is :absent

  // 1. What happened to the file may not be the accident's doing.
  if past.live is :present(live) {
    // A file that has its good contents only gets here if there's later work that it lacks.
    if holds_contents(candidate, live.version.contents) { return :later_copy }
    if live.health is not :damaged(_) { return :changed_during }
    if live.written is not :during { return :damaged_outside }
  } else if not accident.deleted_files or was_gone_before_accident(past.entries) {
    return :vanished
  }

  // 2. Another version may be the right one.
  if candidate.state is :present(seen) and seen.written is :after { return :good_since }
  if later.any(entry => may_hold_better(entry, is_missing)) { return :later_copy }

  // 3. A later backup suggests that the file was deleted on purpose.
  if later.any(entry => may_follow_deletion(entry, is_missing)) {
    return if is_missing { :vanished } else { :made_again }
  }

  // 4. The backups that the person doesn't trust leave a doubt. A skipped one may lack the file.
  if candidate.is_only_in_incomplete { return :only_in_incomplete }
  if is_missing and candidate.may_precede_skipped { return :vanished }
  none
}

fn restore_or_ask(past: History, good: Size, accident: Accident) -> Decision {
  if reason_to_ask(past, good, accident) is some(question) {
    :ask(question, good)
  } else {
    :restore(good)
  }
}

fn decide_present(past: History, live: Sighting, accident: Accident) -> Decision {
  entries = past.entries
  is_sound = live.health is not :damaged(_)
  if is_sound and live.written is :before { return :leave(:unharmed) }
  if is_sound and live.written is :after {
    was_damaged = last_good(entries) is not none and entries.any(holds_damage)
    return :leave(if was_damaged { :edited_over_damage } else { :edited_since })
  }

  alternative = if live.written is :during {
    last_alternative(entries, live.version.contents)
  } else {
    none
  }

  good = last_good(entries) else {
    if alternative is some(at) { return :ask(:good_during, at) }
    return :leave(match live.written {
      :before => :unharmed
      :during if not is_sound => :no_good_copy
      :during | :after => :created_since
    })
  }

  // Even if the file has its good contents, the script may have undone later work, as by emptying a
  // file that used to be empty.
  has_later_work = alternative is some(at) and at > good
  if holds_contents(entries[good], live.version.contents) and not has_later_work {
    return :leave(:unharmed)
  }

  restore_or_ask(past, good, accident)
}

fn decide_missing(past: History, accident: Accident) -> Decision {
  entries = past.entries
  last_seen = entries.find_last_where(holds_file) else return :leave(:unharmed)
  if last_seen < first_usable(entries) { return :leave(:deleted_before) }
  alternative = last_alternative(entries, none)
  if entries[last_seen].taken is :after {
    if holds_damage(entries[last_seen]) and (last_good(entries) else alternative) is some(good) {
      return :ask(:deleted_damaged, good)
    }

    return :leave(:deleted_since)
  }

  good = last_good(entries) else {
    return if alternative is some(at) { :ask(:good_during, at) } else { :leave(:no_good_copy) }
  }

  restore_or_ask(past, good, accident)
}

pub fn decide(past: History, accident: Accident) -> Decision {
  // A restore is of a healthy version from before the accident, and every later copy is damaged.
  claim if result is :restore(good) {
    good < past.entries.size
      and past.entries[good].state is :present(seen)
      and seen.health is :sound
      and seen.written is :before
      and every later in good + 1..past.entries.size {
        match past.entries[later].state {
          :present(other) => other.health is :damaged(_)
          :unreadable => false
          :unlisted => past.entries[later].taken is :after
          :absent | :unknown => true
        }
      }
  }

  // A file that's there is only replaced unasked if it shows a sign of damage.
  claim if result is :restore(_) {
    match past.live {
      :present(live) => live.health is :damaged(_)
      :absent => accident.deleted_files
      :unreadable | :unlisted | :unknown => false
    }
  }

  // If the script deleted files, a good copy that only backups after the accident lack is restored,
  // unless it may be cut short, or may have been deleted before a backup that was skipped.
  claim every last in 0..past.entries.size {
    if accident.deleted_files
        and past.live is :absent
        and not past.is_blocked
        and past.entries[last].taken is not :after
        and past.entries[last].state is :present(Sighting { health: :sound, written: :before, .. })
        and every later in last + 1..past.entries.size {
          past.entries[later] is Entry { taken: :after, state: :absent | :unlisted | :unknown, .. }
        } {
      if past.entries[last].is_only_in_incomplete {
        result == :ask(:only_in_incomplete, last)
      } else if past.entries[last].may_precede_skipped {
        result == :ask(:vanished, last)
      } else {
        result == :restore(last)
      }
    }
  }

  match past.live {
    :present(live) => decide_present(past, live, accident)
    :absent => {
      missing = decide_missing(past, accident)
      if past.is_blocked and missing is not :leave(_) { :leave(:blocked) } else { missing }
    }
    :unreadable | :unlisted | :unknown => :leave(:unreadable)
  }
}

// A person's answer: keep what's in the live folder, or use the copy in the backup at a position.
pub type Choice = keep | use(Size)

pub fn is_usable(entries: [Entry], backup: Size) -> Bool {
  first_usable(entries) <= backup < entries.size and entries[backup].state is :present(_)
}

// Returns the position of the backup to copy from, or none to do nothing. Every restore is decided
// here, and no choice overrules a decision to leave a file.
pub fn source(past: History, accident: Accident, choice: Choice?) -> Size? {
  match (decide(past, accident), choice) {
    (:leave(_), _) | (:ask(_, _), none) | (_, some(:keep)) => none
    (:restore(good), none) => good
    (_, some(:use(backup))) => if is_usable(past.entries, backup) { backup } else { none }
  }
}
