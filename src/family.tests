const hour = 3600

// Reads a time such as "2027-03-14 09:30".
fn parse_time(text: Str) -> Time {
  moment = time.parse("{text.replace(" ", "T")}:00Z") else panic("not a time")
  moment.seconds()
}

fn between(start: Str, end: Str) -> Span { Span { start: parse_time(start), end: parse_time(end) } }

fn living_at(utc_offset: Offset) -> Family {
  Family { available: [], utc_offset, clock_changes: [], birthdays: [] }
}

test "an evening west of Greenwich is the next day in UTC" {
  var family = living_at(-6 * hour)
  family.available = [between("2027-01-09 18:00", "2027-01-09 21:00")]
  expect family.available_in(spans.all_time) == [between("2027-01-10 00:00", "2027-01-10 03:00")]
}

test "the same local hours are an hour earlier in UTC once summer time begins" {
  var family = living_at(-6 * hour)
  family.clock_changes = [ClockChange { at: parse_time("2027-03-14 08:00"), utc_offset: -5 * hour }]
  family.available = [
    between("2027-03-13 09:00", "2027-03-13 10:00"),
    between("2027-03-14 02:00", "2027-03-14 03:00"),  // The clock skips this hour.
    between("2027-03-14 09:00", "2027-03-14 10:00"),
  ]

  expect spans.all_time.join(family.available_in(spans.all_time), []) == [
    between("2027-03-13 15:00", "2027-03-13 16:00"),
    between("2027-03-14 14:00", "2027-03-14 15:00"),
  ]
}

test "a local time that the clock repeats is available both times" {
  var family = living_at(-5 * hour)
  family.clock_changes = [ClockChange { at: parse_time("2027-11-07 07:00"), utc_offset: -6 * hour }]
  family.available = [between("2027-11-07 01:00", "2027-11-07 01:30")]
  expect spans.all_time.join(family.available_in(spans.all_time), []) == [
    between("2027-11-07 06:00", "2027-11-07 06:30"),
    between("2027-11-07 07:00", "2027-11-07 07:30"),
  ]
}

test "a birthday is a day on the family's calendar, even in another year than UTC's" {
  var family = living_at(13 * hour)
  family.birthdays = [Birthday { month: 1, day: 1 }, Birthday { month: 6, day: 5 }]
  expect family.birthdays_in(between("2026-12-25 00:00", "2026-12-31 23:00"))
    == [between("2026-12-31 11:00", "2026-12-31 23:00")]

  family.utc_offset = -10 * hour
  family.birthdays = [Birthday { month: 12, day: 31 }]
  expect family.birthdays_in(between("2027-01-01 00:00", "2027-01-08 00:00"))
    == [between("2027-01-01 00:00", "2027-01-01 10:00")]
}

test "February 29 is kept on the 28th in other years" {
  var family = living_at(0)
  family.birthdays = [Birthday { month: 2, day: 29 }]
  expect family.birthdays_in(between("2027-01-01 00:00", "2029-01-01 00:00")) == [
    between("2027-02-28 00:00", "2027-03-01 00:00"),
    between("2028-02-29 00:00", "2028-03-01 00:00"),
  ]
}

test "birthdays work in the first and last years that a time can be in" {
  var family = living_at(0)
  family.birthdays = [Birthday { month: 12, day: 31 }]
  expect family.birthdays_in(spans.all_time).size == 9999 - 1969
}
