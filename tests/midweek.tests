// Examples of planning again.

import homecall { Activity, Bandwidth, Call, Miss, Reason, Room, Span, Week }
import /src/helpers { planned }
import ./example_weeks { at, call_at, call_on, evening, example_week }

// The first crew member's last call was lost, and Monday, which they were promised, has an outage.
fn favored_but_displaced() -> Week {
  var week = example_week([(0, [:monday, :tuesday]), (1, [:tuesday, :wednesday])])
  week.crew[0].last_call_was_lost = true
  week.promised_calls = [call_on(week, 0, :monday)]
  week.outages = [evening(:monday)]
  week
}

test "an outage only moves the call that it touches" {
  var week = favored_but_displaced()
  week.promised_calls.push(call_on(week, 1, :wednesday))
  plan = planned(week)
  expect plan.calls == [call_on(week, 0, :tuesday), call_on(week, 1, :wednesday)]
  expect plan.backups.is_empty() and plan.changes == [0]
}

test "a kept first call doesn't move, even so that a more favored request gets a call" {
  var week = favored_but_displaced()
  week.promised_calls.push(call_on(week, 1, :tuesday))
  week.promised_backups = [call_on(week, 1, :wednesday)]
  plan = planned(week)
  expect plan.calls == [call_on(week, 1, :tuesday)] and plan.backups == week.promised_backups
  expect plan.misses == [Miss { request: 0, reason: :taken }] and plan.changes == [0]
}

// The request is for any day from Monday to Thursday, and was promised Monday with a backup on
// Wednesday.
fn promised_monday() -> Week {
  var week = example_week([(0, [:monday, :tuesday, :wednesday, :thursday])])
  week.promised_calls = [call_on(week, 0, :monday)]
  week.promised_backups = [call_on(week, 0, :wednesday)]
  week
}

test "a call that has ended is returned with no backup, whatever the week now says" {
  var week = promised_monday()
  week.now = at(:tuesday, 0)
  if each(false, true) { week.outages = [evening(:monday)] }
  plan = planned(week)
  expect plan.calls == week.promised_calls and plan.backups.is_empty() and plan.changes.is_empty()
}

test "a lost call takes up its backup, and gets another" {
  week = Week { ..promised_monday(), now: at(:tuesday, 0), lost: [0] }
  plan = planned(week)
  expect plan.calls == [call_on(week, 0, :wednesday)]
  expect plan.backups == [call_on(week, 0, :thursday)] and plan.changes == [0]
}

test "a call that's short of bandwidth keeps its start by voice, and keeps its backup" {
  var week = promised_monday()
  week.bandwidth.push(Bandwidth { span: evening(:monday), kbps: 200 })
  plan = planned(week)
  expect plan.calls == [Call { ..call_on(week, 0, :monday), mode: :voice }]
  expect plan.backups == week.promised_backups and plan.changes == [0]
}

test "a call whose room is booked keeps its start in another, and keeps its backup" {
  var week = promised_monday()
  week.rooms = [Room { bookings: [evening(:monday)] }, Room { bookings: [] }]
  plan = planned(week)
  expect plan.calls == [Call { ..call_on(week, 0, :monday), room: 1 }]
  expect plan.backups == week.promised_backups and plan.changes == [0]
}

test "a call whose only room is booked takes up its backup" {
  var week = promised_monday()
  week.rooms[0].bookings = [evening(:monday)]
  plan = planned(week)
  expect plan.calls == [call_on(week, 0, :wednesday)]
  expect plan.backups == [call_on(week, 0, :thursday)] and plan.changes == [0]
}

test "a backup isn't taken up if that would cost someone their first call" {
  var week = example_week([(0, [:monday, :wednesday, :thursday]), (1, [:tuesday, :wednesday])])
  week.crew[0].last_call_was_lost = true
  week.promised_calls = [call_on(week, 0, :monday), call_on(week, 1, :tuesday)]
  week.promised_backups = [call_on(week, 0, :wednesday)]
  week.outages = [evening(:monday), evening(:tuesday)]
  plan = planned(week)
  expect plan.calls == [call_on(week, 0, :thursday), call_on(week, 1, :wednesday)]
  expect plan.backups.is_empty() and plan.changes == [0, 1]
}

test "a call that's under way keeps its room and its backup, and earlier time isn't shared" {
  var week = example_week([(0, []), (1, []), (2, [])])
  for i, end in [at(:monday, 20), at(:monday, 19), at(:monday, 18, 30)] {
    week.families[i].available = [Span { start: at(:monday, 18), end }]
  }

  week.promised_calls = [call_on(week, 0, :monday)]
  week.promised_backups = [call_at(week, 0, at(:monday, 19, 30))]
  week.now = at(:monday, 18, 10)
  plan = planned(week)
  expect plan.calls == [call_on(week, 0, :monday), call_at(week, 1, at(:monday, 18, 30))]
  expect plan.backups == week.promised_backups and plan.changes.is_empty()
  expect plan.misses == [Miss { request: 2, reason: :no_shared_time }]
}

// Both requests are for the same family, and the first was promised 18:00, which has passed.
fn asked_twice() -> Week {
  var week = example_week([(0, [])])
  week.spacing = 3600
  week.families[0].available = [Span { start: at(:monday, 18), end: at(:monday, 21) }]
  week.requests.push(week.requests[0])
  week.promised_calls = [call_on(week, 0, :monday)]
  week.now = at(:monday, 18, 40)
  week
}

test "a made call counts for spacing" {
  week = asked_twice()
  plan = planned(week)
  expect plan.calls == [call_on(week, 0, :monday), call_at(week, 1, at(:monday, 19, 30))]
  expect plan.backups.is_empty() and plan.changes.is_empty()
}

test "a lost call holds nothing" {
  week = Week { ..asked_twice(), lost: [0] }
  plan = planned(week)
  expect plan.calls
    == [call_at(week, 0, at(:monday, 18, 40)), call_at(week, 1, at(:monday, 20, 10))]
  expect plan.backups.is_empty() and plan.changes == [0]
}

// The second crew member was promised Friday, and a second call on Tuesday. The first was promised
// Monday, which has an outage.
fn second_call_in_the_way() -> Week {
  var week = example_week([(0, [:monday, :tuesday]), (1, [:friday]), (1, [:tuesday])])
  week.promised_calls = [
    call_on(week, 0, :monday),
    call_on(week, 1, :friday),
    call_on(week, 2, :tuesday),
  ]
  week.outages = [evening(:monday)]
  week
}

test "a promised second call gives way so that someone has a first call" {
  week = second_call_in_the_way()
  plan = planned(week)
  expect plan.calls == [call_on(week, 0, :tuesday), call_on(week, 1, :friday)]
  expect plan.misses == [Miss { request: 2, reason: :taken }]
  expect plan.backups.is_empty() and plan.changes == [0, 2]
}

test "a promised second call doesn't give way so that someone has video" {
  var week = second_call_in_the_way()
  week.families[0].available.push(evening(:wednesday))
  week.bandwidth.push(Bandwidth { span: evening(:wednesday), kbps: 200 })
  plan = planned(week)
  expect plan.calls[0] == Call { ..call_on(week, 0, :wednesday), mode: :voice }
  expect plan.calls[1..] == week.promised_calls[1..]
  expect plan.backups.is_empty() and plan.changes == [0]
}

test "a promise that's put in the master schedule clashes with its own entry" {
  var week = example_week([(0, [:monday])])
  week.bandwidth[0].kbps = 4000
  week.promised_calls = [call_on(week, 0, :monday)]

  span = evening(:monday)
  reason = each(Reason.no_room, Reason.no_shared_time, Reason.no_bandwidth)
  match reason {
    :no_room => week.rooms[0].bookings.push(span)
    :no_shared_time => week.crew[0].timeline.push(Activity { span, kind: :work })
    else => week.bandwidth.push(Bandwidth { span, kbps: 0 })
  }

  plan = planned(week)
  expect plan.misses == [Miss { request: 0, reason }] and plan.changes == [0]
}
