import ./helpers { asks, span, week_of }

// Returns when each request's call starts, in the order of the requests.
fn starts(week: Week) -> List<Int?> {
  calls = share(Finder.new(week))
  List.filled_by(week.requests.size, i => calls.first_where(call => call.request == i)?.span.start)
}

test "a first request comes before a second one that's listed earlier" {
  var week = week_of([[span(0, 20)], [span(0, 20)]])
  week.requests = [asks(0, 0), asks(0, 0), asks(1, 1)]
  expect starts(week) == [0, none, 10]
}

test "a first request that fits nowhere doesn't hold up anyone's second call" {
  var week = week_of([[span(0, 20)], []])
  week.requests = [asks(0, 0), asks(0, 0), asks(1, 1)]
  expect starts(week) == [0, 10, none]
}

test "an empty week has no calls" { expect starts(week_of([])).is_empty() }
