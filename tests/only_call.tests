// Examples of stand-ins: promised calls that are someone's only one, but aren't for their first
// request.

import homecall { Miss, Week }
import /src/helpers { planned }
import ./example_weeks { Weekday, call_on, evening, example_week }

// A asks for Monday and then Tuesday, B for Monday and C for Tuesday, and `more` follow. A was
// promised Tuesday, and B Monday.
fn monday_is_kept(more: [(Size, List<Weekday>)] = []) -> Week {
  requests: List<(Size, List<Weekday>)> = [
    (0, [:monday]),
    (0, [:tuesday]),
    (1, [:monday]),
    (2, [:tuesday]),
  ]
  var week = example_week(requests + more)
  week.bandwidth[0].kbps = 4000
  week.promised_calls = [call_on(week, 1, :tuesday), call_on(week, 2, :monday)]
  week
}

fn taken(requests: [Size]) -> List<Miss> {
  requests.map(request => Miss { request, reason: :taken })
}

test "someone's only promised call is kept if their earlier request has no room" {
  week = monday_is_kept()
  plan = planned(week)
  expect plan.calls == week.promised_calls
  expect plan.misses == taken([0, 3]) and plan.changes.is_empty()
}

test "it gives way if their earlier request has room" {
  var week = monday_is_kept()
  week.families[0].available.push(evening(:wednesday))
  plan = planned(week)
  expect plan.calls
    == [call_on(week, 0, :wednesday), call_on(week, 2, :monday), call_on(week, 3, :tuesday)]
  expect plan.misses == taken([1]) and plan.changes == [1]
}

test "only one of their promises counts as a first call" {
  var week = monday_is_kept([(0, [:wednesday]), (3, [:wednesday])])
  week.promised_calls.push(call_on(week, 4, :wednesday))
  plan = planned(week)
  expect plan.calls == week.promised_calls[..2] + [call_on(week, 5, :wednesday)]
  expect plan.misses == taken([0, 3, 4]) and plan.changes == [4]
}

test "of two such promises that clash, the more favored is kept" {
  var week = monday_is_kept([(3, [:monday]), (3, [:tuesday])])
  week.promised_calls.push(call_on(week, 5, :tuesday))
  expect planned(week).changes == [5]

  week.crew[3].last_call_was_lost = true
  expect planned(week).changes == [1]
}

// Wednesday goes to D, either as a new first call or as D's own only promised call.
test "someone can still lose their only call if their earlier request's room goes to another" {
  var week = monday_is_kept([(3, [:wednesday])])
  if each(false, true) {
    week = monday_is_kept([(3, [:monday]), (3, [:wednesday])])
    week.promised_calls.push(call_on(week, 5, :wednesday))
  }

  week.families[0].available.push(evening(:wednesday))
  week.crew[3].last_call_was_lost = true
  plan = planned(week)
  expect plan.calls.map(call => call.member) == [1, 2, 3] and plan.changes == [1]
}

test "a stand-in keeps its backup, and takes it up if its own time is lost" {
  var week = monday_is_kept()
  week.families[1].available.push(evening(:thursday))
  week.promised_backups = [call_on(week, 1, :thursday)]
  plan = planned(week)
  expect plan.calls == week.promised_calls and plan.backups == week.promised_backups
  expect plan.misses == taken([0, 3]) and plan.changes.is_empty()

  week.outages = [evening(:tuesday)]
  changed = planned(week)
  expect changed.calls == [call_on(week, 1, :thursday), call_on(week, 2, :monday)]
  expect changed.misses == taken([0]) + [Miss { request: 3, reason: :no_link }]
  expect changed.backups.is_empty() and changed.changes == [1]
}
