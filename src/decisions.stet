// Decides from a path's history whether to restore it, leave it or ask a person.
import ./history { Accident, Contents, Entry, History, Sighting }

// Why a path is left as it is. A person is told about the notable ones.
pub table Reason     | text: Literal                                    | is_notable: Bool = false {
  unharmed           | "the accident didn't change it"
  edited_since       | "it's healthy, and was written after the accident"
  created_since      | "it's new since the accident began"
  deleted_before     | "it was deleted before the accident"
  deleted_since      | "it was deleted after the accident"
  edited_over_damage | "it was damaged and then edited, so it may lack its earlier contents" | true
  no_good_copy       | "it's damaged or missing, and no backup has a good copy" | true
  blocked            | "a folder or another kind of file is in the way" | true
  unreadable         | "it can't be read"                               | true
}

// Why a person has to choose.
pub table Question | text: Str {
  changed_during   | "it changed during the accident, but shows no sign of damage"
  damaged_outside  | "it looks damaged, but its time is outside the accident"
  good_since       | "its last good version is from after the accident"
  later_copy       | "a copy that's later than its last good version may be better"
  vanished         | "it's missing, and nothing shows whether it was deleted on purpose"
  deleted_damaged  | "it was deleted after it was damaged"
  made_again       | "it's damaged, but may have been deleted on purpose and made again"
  good_during      | "its only healthy versions were written during the accident"
  may_be_cut       | "its last good version is only in an incomplete backup, and may be cut short"
}

// `good` is the position of the backup that has the last good version, or failing that the last
// healthy one.
pub type Decision = leave(Reason) | ask(Question, good: Size) | restore(good: Size)

// Returns the position of the first backup since the file's last known deletion before the
// accident. What earlier ones hold is a file that someone meant to be rid of.
fn first_usable(entries: [Entry]) -> Size {
  deletion = entries.find_last_where(entry => entry.shows_deletion()) else return 0
  deletion + 1
}

// A version that was written during the accident may be damaged in a way that no sign catches.
fn is_good(entry: Entry) -> Bool {
  entry.state is :present(seen) and seen.health is :sound and seen.written is not :during
}

fn last_good(entries: [Entry]) -> Size? {
  at = try entries.find_last_where(is_good)
  if at >= first_usable(entries) { at } else { none }
}

fn holds_file(entry: Entry) -> Bool { entry.state is :present(_) | :unreadable }

fn holds_damage(entry: Entry) -> Bool {
  entry.state is :present(seen) and seen.health is :damaged(_) and seen.written is not :before
}

// Finds the last copy that a person may want in place of what's live, even if it isn't good enough
// to restore unasked.
fn last_alternative(entries: [Entry], live: Contents?) -> Size? {
  at = try entries.find_last_where(entry => {
    entry.state is :present(seen) and seen.version.contents != live and not holds_damage(entry)
  })

  if at >= first_usable(entries) { at } else { none }
}

// Restores the last good version, unless there's a reason to think that it isn't the right one.
fn restore_if_clear(entries: [Entry], good: Size) -> Decision {
  if entries[good].state is :present(seen) and seen.written is :after {
    return :ask(:good_since, good)
  }

  if entries[good + 1..].any(entry => holds_file(entry) and not holds_damage(entry)) {
    return :ask(:later_copy, good)
  }

  :restore(good)
}

fn decide_present(entries: [Entry], live: Sighting) -> Decision {
  is_sound = live.health is not :damaged(_)
  if is_sound and live.written is :before { return :leave(:unharmed) }
  if is_sound and live.written is :after {
    was_damaged = last_good(entries) is not none and entries.any(holds_damage)
    return :leave(if was_damaged { :edited_over_damage } else { :edited_since })
  }

  alternative = if live.written is :during {
    last_alternative(entries, live.version.contents)
  } else {
    none
  }

  good = last_good(entries) else {
    if alternative is some(at) { return :ask(:good_during, at) }
    return :leave(match live.written {
      :before => :unharmed
      :during if not is_sound => :no_good_copy
      :during | :after => :created_since
    })
  }

  if entries[good].state is :present(seen) and seen.version.contents == live.version.contents {
    // The script may have undone later work, as by emptying a file that used to be empty.
    return if alternative is some(at) and at > good {
      :ask(:later_copy, good)
    } else {
      :leave(:unharmed)
    }
  }

  if is_sound { return :ask(:changed_during, good) }
  if live.written is not :during { return :ask(:damaged_outside, good) }

  decision = restore_if_clear(entries, good)
  if decision is not :restore(_) { return decision }
  later = entries[good + 1..]
  if later.any(entry => entry.taken is not :after and entry.state is :unlisted) {
    return :ask(:later_copy, good)
  }

  // A backup during the accident may have been made before the script ran.
  was_gone = later.any(entry => entry is Entry { taken: :during, state: :absent, .. })
  if was_gone { :ask(:made_again, good) } else { decision }
}

fn decide_missing(entries: [Entry], accident: Accident) -> Decision {
  last_seen = entries.find_last_where(holds_file) else return :leave(:unharmed)
  if last_seen < first_usable(entries) { return :leave(:deleted_before) }
  alternative = last_alternative(entries, none)
  if entries[last_seen].taken is :after {
    if holds_damage(entries[last_seen]) and (last_good(entries) else alternative) is some(good) {
      return :ask(:deleted_damaged, good)
    }

    return :leave(:deleted_since)
  }

  good = last_good(entries) else {
    return if alternative is some(at) { :ask(:good_during, at) } else { :leave(:no_good_copy) }
  }

  // An incomplete backup that lacks the file doesn't show that it was deleted, but nor does it
  // show that it was still there for the script to delete.
  lacking = entries[last_seen + 1..]
  if not accident.deleted_files or lacking.any(entry => entry.taken is :before) {
    return :ask(:vanished, good)
  }

  // Nor does a backup during the accident, which may have been made before the script ran, or a
  // damaged copy after the gap, which the script may have made. If there's also a doubt about which
  // version is good, that's the question to ask.
  decision = restore_if_clear(entries, good)
  has_gap = entries[good + 1..].any(entry => entry.taken is not :after and not holds_file(entry))
  if decision is :restore(_) and has_gap { :ask(:vanished, good) } else { decision }
}

pub fn decide(past: History, accident: Accident) -> Decision {
  // A restore is of a healthy version from before the accident, and every later copy is damaged.
  claim if result is :restore(good) {
    good < past.entries.size
      and past.entries[good].state is :present(seen)
      and seen.health is :sound
      and seen.written is :before
      and every later in good + 1..past.entries.size {
        match past.entries[later].state {
          :present(other) => other.health is :damaged(_)
          :unreadable => false
          :unlisted => past.entries[later].taken is :after
          :absent | :unknown => true
        }
      }
  }

  // A file that's there is only replaced unasked if it shows a sign of damage.
  claim if result is :restore(_) {
    match past.live {
      :present(live) => live.health is :damaged(_)
      :absent => accident.deleted_files
      :unreadable | :unlisted | :unknown => false
    }
  }

  // If the script deleted files, a good copy that only backups after the accident lack is restored,
  // unless it may be cut short, or may have been deleted before a backup that was skipped.
  claim every last in 0..past.entries.size {
    if accident.deleted_files
        and past.live is :absent
        and not past.is_blocked
        and past.entries[last].taken is not :after
        and past.entries[last].state is :present(Sighting { health: :sound, written: :before, .. })
        and every later in last + 1..past.entries.size {
          past.entries[later] is Entry { taken: :after, state: :absent | :unlisted | :unknown, .. }
        } {
      if past.entries[last].may_be_cut {
        result == :ask(:may_be_cut, last)
      } else if past.entries[last].may_precede_skipped {
        result == :ask(:vanished, last)
      } else {
        result == :restore(last)
      }
    }
  }

  decision: Decision = match past.live {
    :present(live) => decide_present(past.entries, live)
    :absent => {
      missing = decide_missing(past.entries, accident)
      if past.is_blocked and missing is not :leave(_) { :leave(:blocked) } else { missing }
    }
    :unreadable | :unlisted | :unknown => :leave(:unreadable)
  }

  // These come last, so that they don't take the place of another question.
  :restore(good) = decision else return decision
  if past.entries[good].may_be_cut { return :ask(:may_be_cut, good) }

  // A skipped backup isn't read, so it may lack a file that someone deleted before the accident.
  if past.live is :absent and past.entries[good].may_precede_skipped {
    return :ask(:vanished, good)
  }

  decision
}

// A person's answer: keep what's in the live folder, or use the copy in the backup at a position.
pub type Choice = keep | use(Size)

pub fn is_usable(entries: [Entry], backup: Size) -> Bool {
  first_usable(entries) <= backup < entries.size and entries[backup].state is :present(_)
}

// Returns the position of the backup to copy from, or none to do nothing. Every restore is decided
// here, and no choice overrules a decision to leave a file.
pub fn source(past: History, accident: Accident, choice: Choice?) -> Size? {
  match (decide(past, accident), choice) {
    (:leave(_), _) | (:ask(_, _), none) | (_, some(:keep)) => none
    (:restore(good), none) => good
    (_, some(:use(backup))) => if is_usable(past.entries, backup) { backup } else { none }
  }
}
