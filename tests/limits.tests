// Examples of the known limits that README.md lists. Each follows the rules, but may surprise a
// planner.

import homecall { Activity, Bandwidth, Birthday, Call, Miss, Room, Span, Time, Week }
import /src/helpers { planned }
import ./example_weeks { Weekday, at, call_at, call_on, example_week }

// It's the start of the week, and the link can carry two video calls at once.
fn unhurried_week(requests: [(Size, List<Weekday>)]) -> Week {
  var week = example_week(requests)
  week.bandwidth[0].kbps = 4000
  week.now = week.period.start
  week
}

test "one person can have two calls while another has none" {
  week = unhurried_week([(0, [:tuesday]), (1, [:tuesday]), (0, [:monday])])
  plan = planned(week)
  expect plan.calls == [call_on(week, 0, :tuesday), call_on(week, 2, :monday)]
  expect plan.misses == [Miss { request: 1, reason: :taken }]
  expect plan.backups.is_empty() and plan.changes.is_empty()
}

test "a later request can miss a birthday for a first call that could be on another day" {
  var week = unhurried_week([(0, [:monday]), (0, [:tuesday]), (1, [:tuesday, :wednesday])])
  week.families[1].birthdays = [Birthday { month: 1, day: 5 }]
  plan = planned(week)
  expect plan.calls == [call_on(week, 0, :monday), call_on(week, 2, :tuesday)]
  expect plan.backups == [call_on(week, 2, :wednesday)]
  expect plan.misses == [Miss { request: 1, reason: :taken }] and plan.changes.is_empty()
}

test "two calls to a family can both be on the first of its two birthdays" {
  var week = unhurried_week([(0, [])])
  week.requests.push(week.requests[0])
  week.spacing = 3600
  week.families[0].birthdays = [Birthday { month: 1, day: 5 }, Birthday { month: 1, day: 8 }]
  week.families[0].available = List.filled_by(7, day => Span {
    start: at(:monday, 24 * day + 18),
    end: at(:monday, 24 * day + 21),
  })

  plan = planned(week)
  expect plan.calls == [call_on(week, 0, :tuesday), call_at(week, 1, at(:tuesday, 19, 30))]
  expect plan.backups == [call_on(week, 0, :friday), call_at(week, 1, at(:friday, 19, 30))]
  expect plan.misses.is_empty() and plan.changes.is_empty()
}

// Each crew member's family is available on Monday from 18:00 to 18:45, and calls may run ten
// minutes over.
fn one_window_each(people: Size) -> Week {
  var week = unhurried_week(List.filled_by(people, member => (Size(member), List<Weekday>())))
  week.overtime = 600
  for edit family in week.families {
    family.available = [Span { start: at(:monday, 18), end: at(:monday, 18, 45) }]
  }

  week
}

// The week's plan has to be just its promised calls.
fn hard_stops_of_promises(week: Week) -> List<Time> {
  plan = planned(week)
  expect plan.calls == week.promised_calls and plan.backups.is_empty()
  expect plan.misses.is_empty() and plan.changes.is_empty()
  plan.hard_stops
}

test "nothing warns of a clash in a call that's under way" {
  var week = Week { ..one_window_each(1), now: at(:monday, 18, 10) }
  week.promised_calls = [call_on(week, 0, :monday)]

  var sleepy = copy week
  night = Span { start: at(:monday, 18, 20), end: at(:tuesday, 6) }
  sleepy.crew[0].timeline.push(Activity { span: night, kind: :sleep })
  expect hard_stops_of_promises(sleepy) == [at(:monday, 18, 30)]

  week.rooms[0].bookings = [Span { start: at(:monday, 18, 15), end: at(:monday, 18, 30) }]
  expect hard_stops_of_promises(week) == [at(:monday, 18, 40)]
}

test "hard stops can swap once a call could no longer start on its birthday" {
  var week = one_window_each(2)
  week.rooms.push(Room { bookings: [] })
  week.families[1].birthdays = [Birthday { month: 1, day: 4 }]
  week.bandwidth.push(Bandwidth {
    span: Span { start: at(:monday, 18, 30), end: at(:monday, 19) },
    kbps: 1600,
  })

  calls: List<Call> = [Call { ..call_on(week, 0, :monday), room: 1 }, call_on(week, 1, :monday)]
  expect homecall.plan(week) == homecall.Plan {
    calls: calls.reversed(),
    backups: [],
    misses: [],
    gave_up: [],
    changes: [],
    hard_stops: [at(:monday, 18, 40), at(:monday, 18, 30)],
  }

  again = Week { ..week, promised_calls: calls, now: at(:monday, 18, 20) }
  expect hard_stops_of_promises(again) == [at(:monday, 18, 40), at(:monday, 18, 30)]
}
