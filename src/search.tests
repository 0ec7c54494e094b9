import ./helpers { span, week_of }

// Returns when each call starts, in order of time, and how many steps the search left.
fn searched(available: [List<Span>], steps: Size) -> (List<Time>?, Size) {
  week = week_of(available)
  needs = List.filled_by(available.size, request => Need { request })
  var steps_left = steps
  found = fit_together(Finder.new(week), [], needs, edit steps_left)
  (found.map(calls => calls.map(call => call.span.start)), steps_left)
}

test "a call may have to be in the middle of its window" {
  expect searched([[span(5, 25)], [span(20, 30)], [span(0, 10)]], max_steps).0 == [0, 10, 20]
}

test "the search gives up when its steps run out" {
  expect searched(List.filled(3, [span(0, 30)]), 6).0 == [0, 10, 20]
  expect searched(List.filled(3, [span(0, 30)]), 5).0 is none
}

test "every order of seven calls in one room is tried, with steps to spare" {
  (found, steps_left) = searched(List.filled(7, [span(0, 69)]), max_steps)
  expect found is none and steps_left > max_steps / 4
}
