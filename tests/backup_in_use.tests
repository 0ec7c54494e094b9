// Examples of planning again while a lost call's backup is under way.

import homecall { Room, Span, Week }
import /src/helpers { planned }
import ./example_weeks { at, call_at, call_on, evening, example_week }

// A was promised Monday with a backup at 19:00, and that call was lost. It's now 19:10, which is
// when B's family becomes available.
fn during_the_backup() -> Week {
  var week = example_week([(0, [:monday, :tuesday]), (1, [])])
  week.bandwidth[0].kbps = 4000
  week.families[0].available.push(Span { start: at(:monday, 19), end: at(:monday, 19, 30) })
  week.families[1].available = [Span { start: at(:monday, 19, 10), end: at(:monday, 20) }]
  week.promised_calls = [call_on(week, 0, :monday)]
  week.promised_backups = [call_at(week, 0, at(:monday, 19))]
  week.lost = [0]
  week.now = at(:monday, 19, 10)
  week
}

test "a lost call's backup keeps its room from its start to its last second" {
  now = each(at(:monday, 19), at(:monday, 19, 10), at(:monday, 19, 30) - 1)
  week = Week { ..during_the_backup(), now }
  plan = planned(week)
  expect plan.calls == [call_at(week, 0, at(:monday, 19)), call_at(week, 1, at(:monday, 19, 30))]
  expect plan.backups == [call_on(week, 0, :tuesday)] and plan.changes == [0]
}

test "a backup that's left out of the promises isn't in use" {
  week = Week { ..during_the_backup(), promised_backups: [] }
  expect planned(week).calls == [call_on(week, 0, :tuesday), call_at(week, 1, week.now)]
}

test "a lost call's backup that has ended isn't taken as made" {
  week = Week { ..during_the_backup(), now: at(:monday, 19, 30) }
  expect planned(week).calls == [call_on(week, 0, :tuesday), call_at(week, 1, week.now)]
}

test "a backup isn't in use if its call wasn't lost" {
  week = Week { ..during_the_backup(), lost: [] }
  plan = planned(week)
  expect plan.calls == [call_on(week, 0, :monday), call_at(week, 1, week.now)]
  expect plan.changes.is_empty()
}

test "a backup that's in use keeps its bandwidth" {
  var week = during_the_backup()
  week.rooms.push(Room { bookings: [] })
  week.bandwidth[0].kbps = 1500
  expect planned(week).calls == week.promised_backups + [call_at(week, 1, at(:monday, 19, 30))]
}

test "a backup that's in use is returned whatever the week now says, and may run over" {
  var week = during_the_backup()
  week.requests.truncate(1)
  week.families[0].available = [Span { start: at(:monday, 19, 30), end: at(:monday, 19, 35) }]
  week.overtime = 600
  plan = planned(week)
  expect plan.calls == week.promised_backups and plan.hard_stops == [at(:monday, 19, 35)]
  expect plan.backups.is_empty() and plan.changes == [0]
}

test "someone who is using their backup still has the favor for a lost call" {
  var week = during_the_backup()
  week.crew[0].last_spoke = 1
  week.families[1].available.push(evening(:tuesday))
  expect planned(week).backups == [call_on(week, 0, :tuesday)]
}

// The same, but B's family is available until 20:30.
fn with_a_longer_evening() -> Week {
  var week = during_the_backup()
  week.families[1].available[0].end = at(:monday, 20, 30)
  week
}

test "a backup that was used and has ended is a made call if it's passed as the promised one" {
  var week = Week { ..with_a_longer_evening(), now: at(:monday, 19, 40), lost: [] }
  week.promised_calls = replace(edit week.promised_backups, [])
  plan = planned(week)
  expect plan.calls == [call_at(week, 0, at(:monday, 19)), call_at(week, 1, at(:monday, 19, 40))]
  expect plan.backups.is_empty() and plan.misses.is_empty() and plan.changes.is_empty()
}

test "a call that's listed as lost twice has one backup in use, and is changed once" {
  week = Week { ..with_a_longer_evening(), lost: [0, 0] }
  plan = planned(week)
  expect plan.calls == [call_at(week, 0, at(:monday, 19)), call_at(week, 1, at(:monday, 19, 30))]
  expect plan.backups == [call_on(week, 0, :tuesday), call_at(week, 1, at(:monday, 20))]
  expect plan.misses.is_empty() and plan.changes == [0]
}
