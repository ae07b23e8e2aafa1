import ./samples { accident, complete, file, partial, past }

fn State.health(self) -> Health? {
  if self is :present(seen) { seen.health } else { none }
}

fn live_health(before: Found, live: Found, cause: Accident = accident()) -> Health? {
  past([complete(:before, before)], live, cause).live.health()
}

test "only a complete backup shows that a file was absent" {
  held = [complete(:before, :nothing), partial(:before, :nothing), complete(:before, :unlisted)]
  expect past(held, :nothing).entries.map(entry => entry.state) == [:absent, :unknown, :unlisted]
}

test "a sign only counts if it's new" {
  expect live_health(file("text", 1), file("", 150)) == :damaged(:emptied)
  expect live_health(:nothing, file("", 150)) == :damaged(:emptied)
  expect live_health(file("", 1), file("", 150)) == :sound
  expect live_health(file("OOPS", 1), file("OOPS again", 150)) == :sound
  expect live_health(file("", 1), file("OOPS", 150)) == :damaged(:contains("OOPS"))
}

test "a file has shrunk once it has lost the given share" {
  halved = Accident { ..accident(), shrunk_by: 50 }
  expect live_health(file("1234", 1), file("12", 150), halved) == :damaged(:shrunk)
  expect live_health(file("12345", 1), file("123", 150), halved) == :sound
  expect live_health(file("1234", 1), file("1", 150)) == :sound
}

test "new contents under an old time are a sign" {
  expect live_health(file("text", 10), file("junk", each(9, 10))) == :damaged(:backdated)
  expect live_health(file("text", 10), file("edit", 11)) == :sound
  expect live_health(file("text", 999), file("edit", 250)) == :sound
}

test "a smaller copy in an incomplete backup is doubted until another agrees" {
  whole = complete(:before, file("whole", 1))
  for (text, second_time) in [("who", Health.sound), ("", Health.doubtful)] {
    cut = partial(:before, file(text, 2))
    entries = past([whole, cut, cut], :nothing).entries
    expect entries.map(entry => entry.state.health()) == [:sound, :doubtful, second_time]
  }

  expect past([whole, complete(:before, file("", 2))], :nothing).entries[1].state.health() == :sound
}

test "a copy stamped with the time of copying is dated by its backup or the live file" {
  held = [complete(:before, file("old", 900)), complete(:after, file("new", 900))]
  entries = past(held, file("new", 150)).entries
  expect entries[0].state is :present(Sighting { written: :before, .. })
  expect entries[1].state is :present(Sighting { written: :during, .. })
}

test "a file is only compared with a good version from before the accident, and since any deletion" {
  made_again = [complete(:before, file("", 1)), complete(:before, :nothing)]
  expect past(made_again, file("", 150)).live.health() == :damaged(:emptied)

  halved = Accident { ..accident(), shrunk_by: 50 }
  grown = [complete(:before, file("1234", 1)), complete(:after, file("123456789", 250))]
  expect past(grown, file("123", 260), halved).live.health() == :sound
}

test "an old file may be cut short in a backup from any time" {
  cut = partial(each(Era.all), file("who", 2))
  expect past([complete(:before, file("whole", 1)), cut], :nothing).entries[1].state.health()
    == :doubtful
}
