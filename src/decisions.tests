import ./history { Backup, Found }
import ./periods { Era }
import ./samples { Held, accident, complete, died, file, partial, past }

fn decided(held: [Held], live: Found, deleted_files: Bool = false) -> Decision {
  cause = Accident { ..accident(), deleted_files }
  decide(past(held, live, cause), cause)
}

fn sunday() -> Held { complete(:before, file("first", 1)) }
fn monday() -> Held { complete(:before, file("second", 2)) }
fn emptied() -> Found { file("", 150) }

test "a damaged file gets its last good version" {
  expect decided([sunday(), monday(), complete(:after, emptied())], emptied()) == :restore(1)
  expect decided([monday(), partial(:before, :nothing)], emptied()) == :restore(0)

  // An edit on the morning of the accident is only in a later backup.
  expect decided([monday(), complete(:during, file("third", 99))], emptied()) == :restore(1)
}

test "the accident includes its first and last seconds" {
  expect decided([monday()], file("", each(100, 199))) == :restore(0)
  expect decided([monday()], file("", each(99, 200))) == :ask(:damaged_outside, 0)
}

test "healthy work is left" {
  expect decided([monday()], file("edit", 200)) == :leave(:edited_since)
  expect decided([complete(:before, file("OOPS", 1))], file("OOPS, as ever", 200))
    == :leave(:edited_since)
  expect decided([monday()], file("edit", 99)) == :leave(:unharmed)
  expect decided([monday()], file("second", 150)) == :leave(:unharmed)
  expect decided([complete(:before, :nothing)], file("", 250)) == :leave(:created_since)
  expect decided([monday(), complete(:after, emptied())], file("typed again", 250))
    == :leave(:edited_over_damage)
}

test "a file that was emptied before the accident stays empty" {
  expect decided([sunday(), complete(:before, file("", 2))], emptied()) == :leave(:unharmed)
  expect decided([], file("", 99)) == :leave(:unharmed)
}

test "a person decides where the evidence is mixed" {
  expect decided([monday()], file("edit", 150)) == :ask(:changed_during, 0)
  expect decided([monday(), complete(:after, file("edit", 250))], emptied()) == :ask(:good_since, 1)

  later = each(
    complete(:during, file("edit", 120)),
    complete(:before, :unreadable),
    partial(:before, file("sec", 3)),
    complete(:during, file("", 99)),
  )

  expect decided([monday(), later], emptied()) == :ask(:later_copy, 0)
}

test "a healthy copy from during the accident is offered, but never restored unasked" {
  morning = complete(:during, file("work", 120))
  expect decided([morning], each(emptied(), file("junk", 150), :nothing), true)
    == :ask(:good_during, 0)
  expect decided([morning, complete(:after, emptied())], :nothing) == :ask(:deleted_damaged, 0)
  expect decided([monday(), morning], file("second", 150)) == :ask(:later_copy, 0)

  expect decided([morning], file("work", 120)) == :leave(:created_since)
  expect decided([morning], file("more work", 250)) == :leave(:edited_since)
  expect decided([sunday(), monday()], file("second", 150)) == :leave(:unharmed)
  expect decided([complete(:during, emptied())], :nothing) == :leave(:no_good_copy)
}

test "damage that kept the file's time isn't taken for a good version" {
  junk = file("junk", 2)
  expect decided([monday(), complete(:after, junk)], junk) == :ask(:damaged_outside, 0)
}

test "a file that was deleted before the accident stays deleted" {
  held = [sunday(), complete(:before, :nothing), partial(:before, :nothing)]
  expect decided(held, :nothing, each(false, true)) == :leave(:deleted_before)
  expect decided(held, emptied()) == :leave(:no_good_copy)
  expect decided([sunday(), complete(:before, :nothing), monday()], emptied()) == :restore(2)
}

test "absence from an incomplete backup settles nothing" {
  gap = each(partial(:before, :nothing), complete(:before, :unlisted))
  expect decided([sunday(), gap], :nothing, each(false, true)) == :ask(:vanished, 0)
}

test "a missing file is only restored if the script is known to have deleted files" {
  held = [monday(), complete(:after, :nothing)]
  expect decided(held, :nothing) == :ask(:vanished, 0)
  expect decided(held, :nothing, deleted_files: true) == :restore(0)
}

fn gap_during() -> Held {
  each(complete(:during, :nothing), partial(:during, :nothing), complete(:during, :unlisted))
}

test "a person decides if a backup during the accident lacks a missing file" {
  gap = gap_during()
  expect decided([monday(), gap], :nothing, each(false, true)) == :ask(:vanished, 0)
  expect decided([monday(), gap, complete(:after, :nothing)], :nothing, true) == :ask(:vanished, 0)
  expect decided([monday(), complete(:during, emptied()), gap], :nothing, true)
    == :ask(:vanished, 0)
}

test "a missing file is restored if the last backup during the accident has a copy" {
  expect decided([monday(), complete(:during, emptied())], :nothing, true) == :restore(0)
  expect decided([monday(), gap_during(), complete(:during, file("second", 2))], :nothing, true)
    == :restore(2)
}

test "a deleted file doesn't come back unasked because the script used its name" {
  expect decided([monday(), complete(:during, :nothing)], emptied()) == :ask(:made_again, 0)

  // The file that the script made has gone too.
  gap = each(complete(:during, :nothing), partial(:during, :nothing), partial(:before, :nothing))
  expect decided([monday(), gap, complete(:during, emptied())], :nothing, true)
    == :ask(:vanished, 0)
}

test "a damaged file is restored past a gap that can't show a deletion before the accident" {
  gap = each(partial(:during, :nothing), complete(:after, :unlisted), complete(:after, :nothing))
  expect decided([monday(), gap], emptied()) == :restore(0)
}

test "a damaged file gets the same question for an unreadable folder as for an unreadable copy" {
  (taken, found) = (each(Era.before, Era.during), each(Found.unlisted, Found.unreadable))
  unread = each(complete(taken, found), partial(taken, found), died(taken, found))
  expect decided([monday(), unread], emptied()) == :ask(:later_copy, 0)
  expect decided([monday(), unread, complete(:during, :nothing)], emptied()) == :ask(:later_copy, 0)
  expect decided([died(:before, file("first", 1)), unread], emptied()) == :ask(:later_copy, 0)
  expect decided([unread, complete(:during, file("second", 2))], emptied()) == :restore(1)
}

test "a doubt about a missing file's version is still the question that's asked" {
  gap = gap_during()
  expect decided([monday(), complete(:during, file("edit", 120)), gap], :nothing, true)
    == :ask(:later_copy, 0)
  expect decided([monday(), complete(:during, file("edit", 250)), gap], :nothing, true)
    == :ask(:good_since, 1)
}

test "a file that outlived the accident was deleted by someone else" {
  expect decided([monday(), partial(:after, file("second", 2))], :nothing, true)
    == :leave(:deleted_since)

  expect decided([monday(), complete(:after, emptied())], :nothing, true)
    == :ask(:deleted_damaged, 0)

  // It was healthy after the accident, but damaged by the time that it was deleted.
  held = [monday(), complete(:after, file("second", 2)), complete(:after, file("", 250))]
  expect decided(held, :nothing, true) == :ask(:deleted_damaged, 1)
}

test "a person decides about contents that only a backup which died has" {
  live = each(emptied(), :nothing)
  cut = file("second, and th", 3)
  expect decided([monday(), died(each(:before, :during), cut)], live, true)
    == :ask(:only_in_incomplete, 1)
  expect decided([died(:before, cut)], live, true) == :ask(:only_in_incomplete, 0)
  expect decided([monday(), died(:before, file("sequel", 3))], live, true)
    == :ask(:only_in_incomplete, 1)
  expect decided([complete(:before, :unreadable), died(:before, cut)], live, true)
    == :ask(:only_in_incomplete, 1)
  expect decided([monday(), partial(:before, cut)], live, true) == :restore(1)
}

test "any other backup with the same contents will do, whatever their time" {
  last = died(:before, file("first", 3))
  expect decided([each(sunday(), last), last], emptied()) == :restore(1)
  expect decided([sunday(), complete(:before, file("1st", 2)), last], emptied()) == :restore(2)
}

test "a copy that may be cut short changes no other question, nor what's left" {
  only = died(:before, file("first", 1))
  expect decided([only], :nothing) == :ask(:vanished, 0)
  expect decided([only, gap_during()], :nothing, true) == :ask(:vanished, 0)
  expect decided([only, complete(:during, :nothing)], emptied()) == :ask(:made_again, 0)
  expect decided([only], file("edit", 150)) == :ask(:changed_during, 0)
  expect decided([only], file("edit", 250)) == :leave(:edited_since)
  expect decided([only], :obstacle, true) == :leave(:blocked)
}

// The file may have grown by a line that day. A backup that `dies` stops in the last line, and one
// that `restamps` gives its copy the time of copying.
data Night { has_grown: Bool, dies: Bool, restamps: Bool }
type Nights = List<Night> where it.size <= 6

// Returns what the backups before the accident hold, and the file as it is after them.
fn grow(nights: [Night]) -> (List<Held>, Found) {
  var held = List<Held>(), text = "first line", modified = 0
  for at, night in nights {
    if night.has_grown {
      text += "later line"
      modified = at * 10 + 1
    }

    stamp = if night.restamps { at * 10 + 2 } else { modified }
    held.push(
      if night.dies {
        died(:before, file(text[..text.size - 9 + at], stamp))  // No two stop at the same byte.
      } else {
        complete(:before, file(text, stamp))
      }
    )
  }

  (held, file(text, modified))
}

test "a file that only grew is never taken for damaged, nor is a whole copy of it" (
  nights: Nights,
) {
  (held, whole) = grow(nights)
  expect decided(held, whole) == :leave(:unharmed)

  with_whole = held + [complete(each(:during, :after), whole)]
  expect decided(with_whole, whole) == :leave(:unharmed)
  expect decided(with_whole, emptied()) == :restore(held.size)
}

table Wording | text: Str {
  blank       | ""
  short       | "ann"
  long        | "ann,10"
  other       | "XXX,00"
}

type Vouching = complete | unvouched | died
type Quarter = Int where 0 <= it <= 3

// A copy in a backup from before the accident, whose time isn't after it.
data Early { wording: Wording?, time: Quarter, vouching: Vouching }
type Earlies = List<Early> where it.size <= 4

fn Vouching.backup(self, taken: Era, found: Found) -> Held {
  match self {
    :complete => complete(taken, found)
    :unvouched => partial(taken, found)
    :died => died(taken, found)
  }
}

test "backing up an old file again changes nothing about it, whatever time the copies get" (
  earlier: Earlies,
  wording: Wording,
  time: Quarter,
  vouching: Vouching,
) {
  held = earlier.map(early => {
    found = if early.wording is some(had) { file(had.text, early.time * 40) } else { :nothing }
    early.vouching.backup(:before, found)
  })

  live = file(wording.text, time * 30)
  again = vouching.backup(each(:during, :after), each(live, file(wording.text, 250)))
  expect decided(held + [again], live) == decided(held, live)
  expect decided(held + [again, again], live) == decided(held, live)
}

fn then_skipped(held: Held) -> Held {
  Held { ..held, backup: Backup { ..held.backup, may_precede_skipped: true } }
}

test "a person decides about a missing file that a skipped backup may lack" {
  older = then_skipped(sunday())
  expect decided([older], :nothing, true) == :ask(:vanished, 0)
  expect decided([older, complete(:after, :nothing)], :nothing, true) == :ask(:vanished, 0)
  expect decided([older, complete(:during, emptied())], :nothing, true) == :ask(:vanished, 0)
  expect decided([older, monday()], :nothing, true) == :restore(1)
}

test "a skipped backup changes no other decision" {
  older = then_skipped(sunday())
  expect decided([older], emptied(), each(false, true)) == :restore(0)
  expect decided([older], :obstacle, true) == :leave(:blocked)
  expect decided([older, complete(:before, :nothing)], :nothing, true) == :leave(:deleted_before)
  expect decided([older, complete(:during, file("edit", 120))], :nothing, true)
    == :ask(:later_copy, 0)
  expect decided([then_skipped(died(:before, file("first", 1)))], :nothing, true)
    == :ask(:only_in_incomplete, 0)
}

test "what can't be restored is pointed out" {
  expect decided([], emptied()) == :leave(:no_good_copy)
  expect decided([complete(:before, :unreadable)], :nothing) == :leave(:no_good_copy)
  expect decided([monday()], :obstacle, true) == :leave(:blocked)
  expect decided([monday()], each(:unreadable, :unlisted), true) == :leave(:unreadable)
}
