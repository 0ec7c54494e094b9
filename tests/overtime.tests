// The owner's examples of hard stops, on Monday 2027-01-04, and then some cases that those leave
// out.

import homecall { Activity, Bandwidth, Birthday, Call, ClockChange, Room, Span, Time, Week }
import ./cases { week_of }
import ./midweek { call_at }

fn at(hour: Int, minutes: Int) -> Time { cases.at(:monday, hour, minutes) }

fn span(start: Time, end: Time) -> Span { Span { start, end } }

fn from(start: Time) -> Span { Span { start, end: at(7 * 24, 0) } }

// Each crew member asks for their own family, and calls may run ten minutes over. The first family
// is available from 18:00 to 18:45, and the others at the times given.
fn week_with(others: [List<Span>]) -> Week {
  var week = week_of(List.filled_by(1 + others.size, member => (member, [])))
  week.families[0].available = [span(at(18, 0), at(18, 45))]
  for i, available in others { week.families[i + 1].available = available }
  week.bandwidth[0].kbps = 4000
  week.now = week.period.start
  week.overtime = 600
  week
}

// The first call has to be from 18:00 to 18:30, on video in the first room, and nothing may be
// listed as changed.
fn planned(week: Week) -> homecall.Plan {
  plan = homecall.plan(week)
  expect plan.calls[0] == call_at(week, 0, at(18, 0)) and plan.changes.is_empty()
  plan
}

test "a call may go on for the overtime, while its family is available" {
  week = week_with([])
  expect planned(week).hard_stops == [at(18, 40)]
  expect planned(Week { ..week, overtime: 0 }).hard_stops == [at(18, 30)]
  expect planned(Week { ..week, overtime: each(3600, 253_402_300_799) }).hard_stops == [at(18, 45)]
}

test "sleep or work ends overtime" {
  var week = week_with([])
  week.crew[0].timeline.push(Activity { span: from(at(18, 34)), kind: each(:sleep, :work) })
  expect planned(week).hard_stops == [at(18, 34)]
}

test "overtime doesn't resume after an outage" {
  week = Week { ..week_with([]), outages: [span(at(18, 36), at(18, 37))] }
  expect planned(week).hard_stops == [at(18, 36)]
}

test "there's no overtime if the room is booked as the call ends" {
  var week = week_with([])
  week.rooms[0].bookings = [from(at(18, 30))]
  expect planned(week).hard_stops == [at(18, 30)]
}

test "overtime ends with the period" {
  var week = week_with([])
  week.period.end = at(18, 33)
  expect planned(week).hard_stops == [at(18, 33)]
}

test "overtime goes on across passes that touch, but not across a gap" {
  var week = week_with([])
  week.coverage = [span(at(0, 0), at(18, 35)), from(at(18, 35))]
  expect planned(week).hard_stops == [at(18, 40)]

  week.coverage[1].start += 1
  expect planned(week).hard_stops == [at(18, 35)]
}

test "overtime goes by the family's clock" {
  var week = week_with([])
  week.families[0].clock_changes = [ClockChange { at: at(18, 38), utc_offset: 3600 }]
  expect planned(week).hard_stops == [at(18, 38)]
}

test "the next call in the room ends overtime" {
  week = week_with([[span(at(18, 35), at(19, 30))]])
  plan = planned(week)
  expect plan.calls[1] == call_at(week, 1, at(18, 35))
  expect plan.hard_stops == [at(18, 35), at(19, 15)]
}

fn two_rooms() -> List<Room> {
  [Room { bookings: [from(at(18, 45))] }, Room { bookings: [] }]
}

test "a call in another room doesn't end overtime" {
  week = Week { ..week_with([[span(at(18, 35), at(19, 30))]]), rooms: two_rooms() }
  plan = planned(week)
  expect plan.calls[1] == Call { ..call_at(week, 1, at(18, 35)), room: 1 }
  expect plan.hard_stops == [at(18, 40), at(19, 15)]
}

test "a call to the same family ends overtime, even in another room" {
  var week = Week { ..week_with([[]]), rooms: two_rooms() }
  week.requests[1].family = 0
  week.families[0].available = [span(at(18, 0), at(19, 30))]
  week.crew[0].timeline[0].span.end = at(18, 45)
  week.crew[1].timeline[0].span.start = at(18, 35)
  plan = planned(week)
  expect plan.calls[1] == Call { ..call_at(week, 1, at(18, 35)), room: 1 }
  expect plan.hard_stops == [at(18, 35), at(19, 15)]
}

test "a call's own backup ends its overtime, and spacing doesn't shorten that" {
  minutes = each(0, 5)
  var week = Week { ..week_with([]), spacing: minutes * 60 }
  week.families[0].available = [span(at(18, 0), at(19, minutes))]
  plan = planned(week)
  expect plan.backups == [call_at(week, 0, at(18, 30 + minutes))]
  expect plan.hard_stops == [at(18, 30 + minutes)]
}

test "someone else's backup ends overtime" {
  week = week_with([[span(at(17, 0), at(17, 30)), span(at(18, 37), at(19, 7))]])
  plan = planned(week)
  expect plan.calls[1] == call_at(week, 1, at(17, 0))
  expect plan.backups == [call_at(week, 1, at(18, 37))]
  expect plan.hard_stops == [at(18, 37), at(17, 30)]
}

test "a made call gets a new hard stop until its booked end has come, and that's no change" {
  var week = Week { ..week_with([]), now: at(18, 10) }
  week.promised_calls = [call_at(week, 0, at(18, 0))]
  expect planned(week).hard_stops == [at(18, 40)]
  expect planned(Week { ..week, outages: [from(at(18, 32))] }).hard_stops == [at(18, 32)]
  expect planned(Week { ..week, now: at(18, each(30, 35)) }).hard_stops == [at(18, 30)]
}

test "overtime ends when the link can't carry the call in its own mode" {
  var week = week_with([])
  week.bandwidth.push(Bandwidth { span: from(at(18, 34)), kbps: 1500 })
  expect planned(week).hard_stops == [at(18, 40)]

  week.bandwidth[1].kbps = 1499
  expect planned(week).hard_stops == [at(18, 34)]
}

test "overtime ends where the bandwidth figures do" {
  var week = week_with([])
  week.bandwidth[0].span.end = at(18, 31)
  expect planned(week).hard_stops == [at(18, 31)]
}

test "overtime leaves a call or a backup in another room its bandwidth" {
  var times: List<Span> = [span(at(18, 35), at(19, 5))]
  if each(false, true) { times.push(span(at(17, 0), at(17, 30))) }
  var week = Week { ..week_with([times]), rooms: two_rooms() }
  week.bandwidth[0].kbps = 2999
  expect planned(week).hard_stops[0] == at(18, 35)
}

// Both calls are from 18:00 to 18:30, and from 18:33 there's only bandwidth for one.
fn side_by_side() -> Week {
  var week = Week { ..week_with([[span(at(18, 0), at(18, 45))]]), rooms: two_rooms() }
  week.bandwidth.push(Bandwidth { span: from(at(18, 33)), kbps: 2999 })
  week
}

test "two calls run over together for as long as there's bandwidth for both" {
  expect planned(side_by_side()).hard_stops == [at(18, 40), at(18, 33)]
}

fn stop_for(plan: homecall.Plan, request: Size) -> Time? {
  plan.calls.find_where(call => call.request == request).map(i => plan.hard_stops[i])
}

test "the more favored request's call goes on longer, even if it's a second call" {
  var week = side_by_side()
  if each(false, true) {
    week.crew[1].last_call_was_lost = true
  } else {
    week.families[1].birthdays = [Birthday { month: 1, day: 4 }]
  }

  week.families.push(homecall.Family { ..week.families[0], available: [cases.evening(:friday)] })
  week.requests.insert(1, homecall.Request { ..week.requests[1], family: 2 })
  plan = homecall.plan(week)
  expect stop_for(plan, 0) == at(18, 33) and stop_for(plan, 2) == at(18, 40)
}

test "of two made calls that end together in one room, only the more favored goes on" {
  var week = Week { ..week_with([[span(at(18, 0), at(18, 45))]]), now: at(18, 10) }
  week.promised_calls = [call_at(week, 1, at(18, 0)), call_at(week, 0, at(18, 0))]
  plan = homecall.plan(week)
  expect stop_for(plan, 0) == at(18, 40) and stop_for(plan, 1) == at(18, 30)
}

test "a made call may run over before the period begins, but not after it's over" {
  var week = Week { ..week_with([]), now: at(18, 10) }
  week.promised_calls = [call_at(week, 0, at(18, 0))]
  expect planned(Week { ..week, period: from(at(19, 0)) }).hard_stops == [at(18, 40)]
  expect planned(Week { ..week, period: span(at(0, 0), at(18, 20)) }).hard_stops == [at(18, 30)]
}

test "planning again during a call's overtime can give its room to someone else" {
  var week = Week { ..week_with([[span(at(18, 32), at(19, 2))]]), now: at(18, 32) }
  week.promised_calls = [call_at(week, 0, at(18, 0))]
  plan = planned(week)
  expect plan.calls[1] == call_at(week, 1, at(18, 32)) and plan.hard_stops[0] == at(18, 30)
}
