import zone

fn berlin() -> zone.Zone {
  zone.parse_posix("CET-1CEST,M3.5.0,M10.5.0/3") else panic("the rule is valid")
}

// Gives the start in UTC, and the length in seconds.
fn describe(period: Period?) -> Text {
  found = period else return "none"
  "{zone.format("%F %T", Moment.from_seconds(found.start))} +{found.end - found.start}"
}

test "a time stands for its whole day, minute or second" {
  expect describe(parse("2027-01-05", berlin())) == "2027-01-04 23:00:00 +86400"
  expect describe(parse("2027-01-05 14:30", berlin())) == "2027-01-05 13:30:00 +60"
  expect describe(parse("2027-01-05T14:30:09", berlin())) == "2027-01-05 13:30:09 +1"
}

test "an offset takes the place of the local zone" {
  expect describe(parse("20270105T143009Z", berlin())) == "2027-01-05 14:30:09 +1"
  expect describe(parse("2027-01-05T14:30:09.250Z", berlin())) == "2027-01-05 14:30:09 +1"
  expect describe(parse("2027-01-05T14:30+05:30", berlin())) == "2027-01-05 09:00:00 +60"
  expect describe(parse("2027-01-05T14:30-05:00", berlin())) == "2027-01-05 19:30:00 +60"
}

test "when the clocks change, a period covers all that it could mean" {
  expect describe(parse("2027-10-31T02:30", berlin())) == "2027-10-31 00:30:00 +3660"
  expect describe(parse("2027-03-28T02:30", berlin())) == "2027-03-28 00:30:00 +3660"
  expect describe(parse("2027-10-31", berlin())) == "2027-10-30 22:00:00 +90000"
}

test "anything else is refused" {
  text = each("", "Tuesday", "2027-02-30", "2027-01-05T25:00", "2027-01-05T14", "2027-01-051")
  expect parse(text, berlin()) is none
}

test "a date is found inside a name" {
  expect describe(find_in("daily-2027-01-04_0200.old", berlin())) == "2027-01-04 01:00:00 +60"
  expect describe(find_in("2027-01-04-020005", berlin())) == "2027-01-04 01:00:05 +1"
  expect describe(find_in("host2-20270104-b", berlin())) == "2027-01-03 23:00:00 +86400"
  expect find_in(each("latest", "120270104", "daily.0"), berlin()) is none
}

test "what follows the clock in a name isn't passed over if it changes the time" {
  name = each(
    "2027-01-05T18:00:00+03",
    "2027-01-05 10:00:00-05",
    "2027-01-05 15:00:00 +0000",
    "2027-01-05T15-00-00-000Z",
    "2027-01-05_150000_UTC",
    "2027-01-05 04-00-00 PM",
  )

  expect describe(find_in(name, berlin())) == "2027-01-05 15:00:00 +1"
}

test "a counter, a range or a word after the clock doesn't change the time" {
  suffix = each("-01", "-1234", "-2330", "-250", "_pmwiki", "-amsterdam", "_UTCA")
  expect describe(find_in("2027-01-05_110000{suffix}", berlin())) == "2027-01-05 10:00:00 +1"
  expect parse("2027-01-05T14:00-15:00", berlin()) is none
}

test "no name causes a panic" (before: Text, after: Text) {
  _ = find_in("{before}{each("0000-01-01", "2027-01-05T", "9999-12-31T23:59")}{after}", berlin())
}

type Second = Int where 946_684_800 <= it < 4_102_444_800  // The years 2000 to 2099.
type QuarterHours = Int where -48 <= it <= 56

// If it didn't, a backup could be listed on the wrong side of the accident.
test "a local name covers the second that it was made in" (made: Second) {
  (layout, longest) = each(
    ("%F", 90_000),
    ("daily-%Y%m%d.old", 90_000),
    ("%F_%H%M", 3660),
    ("host2 %F %H:%M", 3660),
    ("%F-%H-%M-%S", 3601),
    ("%Y%m%dT%H%M%S.123", 3601),
    ("%F %I:%M %p", 3660),
    ("%F_%I-%M-%S%P.old", 3601),
  )

  name = berlin().format(layout, Moment.from_seconds(made))
  expect find_in(name, berlin()) is some(period)
    and period.start <= made < period.end <= period.start + longest
}

test "a name with an offset gives its very second" (made: Second, east: QuarterHours) {
  layout = each("%FT%T", "snap-%Y%m%dT%H%M%S", "%FT%T.000", "%FT%T,123456789")
  minutes = east.abs() * 15
  digits = "{(minutes / 60).zero_pad(2)}{each(":", "")}{(minutes % 60).zero_pad(2)}"
  offset = if east == 0 { "Z" } else if east > 0 { "+{digits}" } else { "-{digits}" }
  name = zone.format(layout, Moment.from_seconds(made + east * 900)) + offset
  expect find_in(name, berlin()) == Period { start: made, end: made + 1 }
}

test "so does one with any other common way to write the offset" (
  made: Second,
  east: QuarterHours,
) {
  sign = if east < 0 { "-" } else { "+" }
  (hours, minutes) = ((east.abs() / 4).zero_pad(2), (east.abs() % 4 * 15).zero_pad(2))
  shortest = if minutes == "00" { hours } else { "{hours}:{minutes}" }
  var layouts: List<Text> = [
    "%FT%T{sign}{shortest}",
    "%F %T {sign}{hours}{minutes}",
    "%F_%H%M%S_UTC{sign}{shortest}",
    "%F %I:%M:%S %p GMT{sign}{hours}{minutes}",
  ]

  // After a clock with no colons, a minus sign may just be a dash.
  if east >= 0 {
    layouts += ["%Y%m%dT%H%M%S+{shortest}", "%FT%H-%M-%S+{hours}-{minutes}"]
  }

  if east == 0 {
    layouts += ["%FT%H-%M-%S-250Z", "%F %T UTC", "%F-%H%M%S-utc.old", "%FT%TGMT"]
  }

  for layout in layouts {
    name = zone.format(layout, Moment.from_seconds(made + east * 900))
    expect find_in(name, berlin()) == Period { start: made, end: made + 1 }
  }
}
