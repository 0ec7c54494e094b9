import ./family { Birthday }
import ./helpers { asks, span, week_of }
import ./week { Bandwidth }

// Returns when each request's call starts, in the order of the requests.
fn starts(week: Week) -> List<Int?> {
  calls = share(Finder.new(week))
  List.filled_by(week.requests.size, i => calls.first_where(call => call.request == i)?.span.start)
}

test "a first request comes before a second one that's listed earlier" {
  var week = week_of([[span(0, 20)], [span(0, 20)]])
  week.requests = [asks(0, 0), asks(0, 0), asks(1, 1)]
  expect starts(week) == [0, none, 10]
}

test "a first request that fits nowhere doesn't hold up anyone's second call" {
  var week = week_of([[span(0, 20)], []])
  week.requests = [asks(0, 0), asks(0, 0), asks(1, 1)]
  expect starts(week) == [0, 10, none]
}

test "an empty week has no calls" { expect starts(week_of([])).is_empty() }

const new_year = Birthday { month: 1, day: 1 }

test "the order is both favors, a birthday, a lost call, the longest wait, and then the list" {
  var week = week_of(List.filled(6, [span(0, 60)]))
  for member in [0, 1, 3, 4, 5] { week.crew[member].last_spoke = 1 }
  for member in [3, 5] { week.crew[member].last_call_was_lost = true }
  for family in [4, 5] { week.families[family].birthdays = [new_year] }
  expect starts(week) == [40, 50, 30, 20, 10, 0]
}

test "a birthday in another week counts for nothing" {
  var week = week_of([[span(0, 10)], [span(0, 10)]])
  week.families[1].birthdays = [Birthday { month: 1, day: 9 }]
  expect starts(week) == [0, none]
}

test "someone whose last call was lost gets the only video window" {
  var week = week_of([[span(0, 100)], [span(0, 100)]])
  week.bandwidth = [
    Bandwidth { span: span(0, 90), kbps: 10 },
    Bandwidth { span: span(90, 100), kbps: 100 },
  ]
  week.crew[1].last_call_was_lost = true
  expect starts(week) == [0, 90]
}

test "no favor earns a second call ahead of someone's first" {
  var week = week_of([[span(0, 20)], [span(0, 20)]])
  week.requests = [asks(0, 0), asks(0, 0), asks(1, 1)]
  week.families[0].birthdays = [new_year]
  week.crew[0].last_call_was_lost = true
  expect starts(week) == [0, none, 10]
}

test "later requests go first to whoever has the fewest calls" {
  var week = week_of([[span(0, 40)], [span(0, 40)], []])
  week.crew[0].last_call_was_lost = true
  week.requests = [asks(0, 0), asks(0, 0), asks(0, 0), asks(1, 2), asks(1, 1), asks(1, 1)]
  expect starts(week) == [0, 20, none, none, 10, 30]
}
