// Examples of hard stops, on a Monday evening.

import homecall { Activity, Bandwidth, Birthday, Call, ClockChange, Room, Span, Time, Week }
import /src/helpers { span }
import ./example_weeks { at, call_at, evening, example_week, whole_week }

fn monday(hour: Int, minutes: Int) -> Time { at(:monday, hour, minutes) }

fn from(start: Time) -> Span { Span { start, end: whole_week.end } }

// Each crew member asks for their own family, and calls may run ten minutes over. The first family
// is available from 18:00 to 18:45, and the others at the times given.
fn overtime_week(others: [List<Span>]) -> Week {
  var week = example_week(List.filled_by(1 + others.size, member => (member, [])))
  week.families[0].available = [span(monday(18, 0), monday(18, 45))]
  for i, available in others { week.families[i + 1].available = available }
  week.bandwidth[0].kbps = 4000
  week.now = week.period.start
  week.overtime = 600
  week
}

// The first call has to be from 18:00 to 18:30, on video in the first room, and nothing may be
// listed as changed.
fn plan_from_six(week: Week) -> homecall.Plan {
  plan = homecall.plan(week)
  expect plan.calls[0] == call_at(week, 0, monday(18, 0)) and plan.changes.is_empty()
  plan
}

test "a call may go on for the overtime, while its family is available" {
  week = overtime_week([])
  expect plan_from_six(week).hard_stops == [monday(18, 40)]
  expect plan_from_six(Week { ..week, overtime: 0 }).hard_stops == [monday(18, 30)]
  expect plan_from_six(Week { ..week, overtime: each(3600, 253_402_300_799) }).hard_stops
    == [monday(18, 45)]
}

test "sleep or work ends overtime" {
  var week = overtime_week([])
  week.crew[0].timeline.push(Activity { span: from(monday(18, 34)), kind: each(:sleep, :work) })
  expect plan_from_six(week).hard_stops == [monday(18, 34)]
}

test "overtime doesn't resume after an outage" {
  week = Week { ..overtime_week([]), outages: [span(monday(18, 36), monday(18, 37))] }
  expect plan_from_six(week).hard_stops == [monday(18, 36)]
}

test "there's no overtime if the room is booked as the call ends" {
  var week = overtime_week([])
  week.rooms[0].bookings = [from(monday(18, 30))]
  expect plan_from_six(week).hard_stops == [monday(18, 30)]
}

test "overtime ends with the period" {
  var week = overtime_week([])
  week.period.end = monday(18, 33)
  expect plan_from_six(week).hard_stops == [monday(18, 33)]
}

test "overtime goes on across passes that touch, but not across a gap" {
  var week = overtime_week([])
  week.coverage = [span(monday(0, 0), monday(18, 35)), from(monday(18, 35))]
  expect plan_from_six(week).hard_stops == [monday(18, 40)]

  week.coverage[1].start += 1
  expect plan_from_six(week).hard_stops == [monday(18, 35)]
}

test "overtime goes by the family's clock" {
  var week = overtime_week([])
  week.families[0].clock_changes = [ClockChange { at: monday(18, 38), utc_offset: 3600 }]
  expect plan_from_six(week).hard_stops == [monday(18, 38)]
}

test "the next call in the room ends overtime" {
  week = overtime_week([[span(monday(18, 35), monday(19, 30))]])
  plan = plan_from_six(week)
  expect plan.calls[1] == call_at(week, 1, monday(18, 35))
  expect plan.hard_stops == [monday(18, 35), monday(19, 15)]
}

fn two_rooms() -> List<Room> {
  [Room { bookings: [from(monday(18, 45))] }, Room { bookings: [] }]
}

test "a call in another room doesn't end overtime" {
  week = Week { ..overtime_week([[span(monday(18, 35), monday(19, 30))]]), rooms: two_rooms() }
  plan = plan_from_six(week)
  expect plan.calls[1] == Call { ..call_at(week, 1, monday(18, 35)), room: 1 }
  expect plan.hard_stops == [monday(18, 40), monday(19, 15)]
}

test "a call to the same family ends overtime, even in another room" {
  var week = Week { ..overtime_week([[]]), rooms: two_rooms() }
  week.requests[1].family = 0
  week.families[0].available = [span(monday(18, 0), monday(19, 30))]
  week.crew[0].timeline[0].span.end = monday(18, 45)
  week.crew[1].timeline[0].span.start = monday(18, 35)
  plan = plan_from_six(week)
  expect plan.calls[1] == Call { ..call_at(week, 1, monday(18, 35)), room: 1 }
  expect plan.hard_stops == [monday(18, 35), monday(19, 15)]
}

test "a call's own backup ends its overtime, and spacing doesn't shorten that" {
  minutes = each(0, 5)
  var week = Week { ..overtime_week([]), spacing: minutes * 60 }
  week.families[0].available = [span(monday(18, 0), monday(19, minutes))]
  plan = plan_from_six(week)
  expect plan.backups == [call_at(week, 0, monday(18, 30 + minutes))]
  expect plan.hard_stops == [monday(18, 30 + minutes)]
}

test "someone else's backup ends overtime" {
  week = overtime_week([[span(monday(17, 0), monday(17, 30)), span(monday(18, 37), monday(19, 7))]])
  plan = plan_from_six(week)
  expect plan.calls[1] == call_at(week, 1, monday(17, 0))
  expect plan.backups == [call_at(week, 1, monday(18, 37))]
  expect plan.hard_stops == [monday(18, 37), monday(17, 30)]
}

test "a made call gets a new hard stop until its booked end has come, and that's no change" {
  var week = Week { ..overtime_week([]), now: monday(18, 10) }
  week.promised_calls = [call_at(week, 0, monday(18, 0))]
  expect plan_from_six(week).hard_stops == [monday(18, 40)]
  expect plan_from_six(Week { ..week, outages: [from(monday(18, 32))] }).hard_stops
    == [monday(18, 32)]
  expect plan_from_six(Week { ..week, now: monday(18, each(30, 35)) }).hard_stops
    == [monday(18, 30)]
}

test "overtime ends when the link can't carry the call in its own mode" {
  var week = overtime_week([])
  week.bandwidth.push(Bandwidth { span: from(monday(18, 34)), kbps: 1500 })
  expect plan_from_six(week).hard_stops == [monday(18, 40)]

  week.bandwidth[1].kbps = 1499
  expect plan_from_six(week).hard_stops == [monday(18, 34)]
}

test "overtime ends where the bandwidth figures do" {
  var week = overtime_week([])
  week.bandwidth[0].span.end = monday(18, 31)
  expect plan_from_six(week).hard_stops == [monday(18, 31)]
}

test "overtime leaves a call or a backup in another room its bandwidth" {
  var times: List<Span> = [span(monday(18, 35), monday(19, 5))]
  if each(false, true) { times.push(span(monday(17, 0), monday(17, 30))) }
  var week = Week { ..overtime_week([times]), rooms: two_rooms() }
  week.bandwidth[0].kbps = 2999
  expect plan_from_six(week).hard_stops[0] == monday(18, 35)
}

// Both calls are from 18:00 to 18:30, and from 18:33 there's only bandwidth for one.
fn side_by_side() -> Week {
  var week = Week { ..overtime_week([[span(monday(18, 0), monday(18, 45))]]), rooms: two_rooms() }
  week.bandwidth.push(Bandwidth { span: from(monday(18, 33)), kbps: 2999 })
  week
}

test "two calls run over together for as long as there's bandwidth for both" {
  expect plan_from_six(side_by_side()).hard_stops == [monday(18, 40), monday(18, 33)]
}

fn stop_for(plan: homecall.Plan, request: Size) -> Time? {
  plan.calls.find_where(call => call.request == request).map(i => plan.hard_stops[i])
}

test "the more favored request's call goes on longer, even if it's a second call" {
  var week = side_by_side()
  if each(false, true) {
    week.crew[1].last_call_was_lost = true
  } else {
    week.families[1].birthdays = [Birthday { month: 1, day: 4 }]
  }

  week.families.push(homecall.Family { ..week.families[0], available: [evening(:friday)] })
  week.requests.insert(1, homecall.Request { ..week.requests[1], family: 2 })
  plan = homecall.plan(week)
  expect stop_for(plan, 0) == monday(18, 33) and stop_for(plan, 2) == monday(18, 40)
}

test "of two made calls that end together in one room, only the more favored goes on" {
  var week = Week { ..overtime_week([[span(monday(18, 0), monday(18, 45))]]), now: monday(18, 10) }
  week.promised_calls = [call_at(week, 1, monday(18, 0)), call_at(week, 0, monday(18, 0))]
  plan = homecall.plan(week)
  expect stop_for(plan, 0) == monday(18, 40) and stop_for(plan, 1) == monday(18, 30)
}

test "a made call may run over before the period begins, but not after it's over" {
  var week = Week { ..overtime_week([]), now: monday(18, 10) }
  week.promised_calls = [call_at(week, 0, monday(18, 0))]
  expect plan_from_six(Week { ..week, period: from(monday(19, 0)) }).hard_stops == [monday(18, 40)]
  expect plan_from_six(Week { ..week, period: span(monday(0, 0), monday(18, 20)) }).hard_stops
    == [monday(18, 30)]
}

test "planning again during a call's overtime can give its room to someone else" {
  var week = Week { ..overtime_week([[span(monday(18, 32), monday(19, 2))]]), now: monday(18, 32) }
  week.promised_calls = [call_at(week, 0, monday(18, 0))]
  plan = plan_from_six(week)
  expect plan.calls[1] == call_at(week, 1, monday(18, 32)) and plan.hard_stops[0] == monday(18, 30)
}
