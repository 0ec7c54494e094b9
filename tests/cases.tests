// Examples of who gets which call, in plans that have no promises.

import homecall { Bandwidth, Birthday, Miss, Mode, Span, Week }
import /src/helpers { starts }
import ./example_weeks { Weekday, at, evening, example_week, minute }

test "if a first family can't be reached, a crewmate moves for the next" {
  week = example_week([(0, [:monday, :tuesday]), (0, [:wednesday]), (1, []), (1, [:monday])])
  expect starts(week) == [at(:tuesday, 18), at(:wednesday, 18), none, at(:monday, 18)]
  expect homecall.plan(week).misses == [Miss { request: 2, reason: :no_shared_time }]
}

test "if the room is booked for a first family's hours, a crewmate moves for the next" {
  var week =
    example_week([(0, [:monday, :tuesday]), (0, [:wednesday]), (1, [:thursday]), (1, [:monday])])
  week.rooms[0].bookings = [evening(:thursday)]
  expect starts(week) == [at(:tuesday, 18), at(:wednesday, 18), none, at(:monday, 18)]
  expect homecall.plan(week).misses == [Miss { request: 2, reason: :no_room }]
}

test "a first request that's taken is still the first, so nobody moves for the next" {
  week =
    example_week([(0, [:monday]), (1, [:tuesday, :wednesday]), (2, [:monday]), (2, [:tuesday])])
  expect starts(week) == [at(:monday, 18), at(:tuesday, 18), none, none]
  expect homecall.plan(week).misses
    == [Miss { request: 2, reason: :taken }, Miss { request: 3, reason: :taken }]
}

// The first family has a birthday on Friday, and the second crew member's last call was lost.
fn birthday_or_lost_call(first: [Weekday], second: [Weekday]) -> Week {
  var week = example_week([(0, first), (1, second)])
  week.families[0].birthdays = [Birthday { month: 1, day: 8 }]
  week.crew[1].last_call_was_lost = true
  week
}

test "a lost call beats a birthday on which the family isn't available" {
  week = birthday_or_lost_call([:monday], [:monday])
  expect starts(week) == [none, at(:monday, 18)]
  expect homecall.plan(week).misses == [Miss { request: 0, reason: :taken }]
}

test "a lost call beats a birthday that an outage rules out" {
  var week = birthday_or_lost_call([:monday, :friday], [:monday])
  week.outages = [Span { start: at(:friday, 18, 10), end: at(:friday, 18, 11) }]
  expect starts(week) == [none, at(:monday, 18)]
  expect homecall.plan(week).misses == [Miss { request: 0, reason: :taken }]
}

test "a birthday that has a window beats a lost call" {
  expect starts(birthday_or_lost_call([:friday], [:friday])) == [at(:friday, 18), none]
}

test "a birthday that only has bandwidth for voice counts if the request allows voice" {
  var week = birthday_or_lost_call([:friday], [:friday])
  week.bandwidth.push(Bandwidth { span: evening(:friday), kbps: 200 })
  expect starts(week) == [at(:friday, 18), none]

  week.families[0].available.push(evening(:monday))
  week.families[1].available = [evening(:monday)]
  week.requests[0].preference = :video_only
  expect starts(week) == [none, at(:monday, 18)]
}

fn modes(week: Week) -> List<Mode> {
  homecall.plan(week).calls.sorted_by(call => call.request).map(call => call.mode)
}

test "a favored call moves so that another has video, unless it would lose its own" {
  var week = example_week([(0, [:tuesday, :wednesday]), (1, [:monday, :tuesday])])
  week.crew[0].last_call_was_lost = true
  week.bandwidth.push(Bandwidth { span: evening(:monday), kbps: 200 })
  expect starts(week) == [at(:wednesday, 18), at(:tuesday, 18)]
  expect modes(week) == [:video, :video]

  week.bandwidth.push(Bandwidth { span: evening(:wednesday), kbps: 200 })
  expect starts(week) == [at(:tuesday, 18), at(:monday, 18)]
  expect modes(week) == [:video, :voice]
}

test "a birthday call moves later in the day so that another has the birthday too" {
  var week = example_week([(0, []), (1, [:monday, :tuesday])])
  week.families[0].available = [Span { start: at(:tuesday, 18), end: at(:tuesday, 19) }]
  for edit family in week.families { family.birthdays = [Birthday { month: 1, day: 5 }] }
  expect starts(week) == [at(:tuesday, 18, 30), at(:tuesday, 18)]
  expect homecall.plan(week).backups.is_empty()
}

// Each crew member asks for a call of one of `lengths`, in minutes, and every family has `hours`.
fn crowded_week(lengths: [Int], hours: [Span]) -> Week {
  var week = example_week(List.filled_by(lengths.size, member => (Size(member), List<Weekday>())))
  for edit family in week.families { family.available = hours }
  for i, length in lengths { week.requests[i].seconds = length * minute }
  week
}

// They fit as 45 + 40 + 45, 40 + 30 + 25 and 35 + 30.
test "eight calls that only just fit are all booked, or the plan says that it gave up" {
  hours = [
    Span { start: at(:monday, 18), end: at(:monday, 20, 10) },
    Span { start: at(:monday, 20, 15), end: at(:monday, 21, 50) },
    Span { start: at(:monday, 21, 55), end: at(:monday, 23) },
  ]
  plan = homecall.plan(crowded_week([35, 30, 25, 45, 40, 40, 45, 30], hours))
  expect plan.misses.is_empty()
    or (plan.misses == [Miss { request: 7, reason: :taken }] and plan.gave_up == [7])
}

test "seven calls that can't all fit don't make the search give up" {
  hours = Span { start: at(:monday, 18), end: at(:monday, 21, 29) }
  plan = homecall.plan(crowded_week(List.filled(7, 30), [hours]))
  expect plan.misses == [Miss { request: 6, reason: :taken }] and plan.gave_up.is_empty()
}

test "seven calls that can't all have video don't make the search give up" {
  var week =
    crowded_week(List.filled(7, 30), [Span { start: at(:monday, 18), end: at(:monday, 23) }])
  week.bandwidth.push(Bandwidth {
    span: Span { start: at(:monday, 21, 29), end: week.period.end },
    kbps: 200,
  })

  expect modes(week) == List.filled(6, Mode.video) + [Mode.voice]
  expect homecall.plan(week).gave_up.is_empty()
}
