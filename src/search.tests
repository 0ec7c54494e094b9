import ./family { Birthday }
import ./helpers { span, week_of }
import ./week { Room }

// Returns when each call starts, in order of time, and how many steps the search left.
fn searched(available: [List<Span>], steps: Size) -> (List<Time>?, Size) {
  week = week_of(available)
  needs = List.filled_by(available.size, request => Need { request })
  var steps_left = steps
  found = fit_together(Finder.new(week), [], needs, edit steps_left)
  (found.map(calls => calls.map(call => call.span.start)), steps_left)
}

test "a call may have to be in the middle of its window" {
  expect searched([[span(5, 25)], [span(20, 30)], [span(0, 10)]], max_steps).0 == [0, 10, 20]
}

test "the search gives up when its steps run out" {
  expect searched(List.filled(3, [span(0, 30)]), 6).0 == [0, 10, 20]
  expect searched(List.filled(3, [span(0, 30)]), 5) fails OutOfSteps {}
}

test "a search that finds no way with its very last step hasn't given up" {
  (_, spare) = searched(List.filled(3, [span(0, 29)]), 100)
  expect searched(List.filled(3, [span(0, 29)]), 100 - spare) == (none, 0)
  expect searched(List.filled(3, [span(0, 29)]), 99 - spare) fails OutOfSteps {}
}

test "every order of seven calls in one room is tried, with steps to spare" {
  (found, steps_left) = searched(List.filled(7, [span(0, 69)]), max_steps)
  expect found is none and steps_left > max_steps / 4
}

fn modes_for(week: Week, needs: [Need]) -> List<Mode>? {
  var steps_left: Size = max_steps
  calls = try fit_together(Finder.new(week), [], needs, edit steps_left)
  calls.map(call => call.mode)
}

test "video is tried in place of voice if it takes less bandwidth" {
  var week = week_of([[span(0, 10)], [span(0, 10)]])
  week.rooms.push(week.rooms[0])
  week.voice_kbps = 1000
  expect modes_for(week, [Need { request: 0 }, Need { request: 1 }]) == [:video, :video]
}

// Request 0 would also settle for voice on its birthday, in the room that request 1 needs.
test "video is tried in one room even if voice could start earlier in another" {
  var week = week_of([[span(86_395, 86_410)], [span(86_401, 86_411)]])
  week.families[0].birthdays = [Birthday { month: 1, day: 1 }]
  week.rooms.push(Room { bookings: [span(0, 86_400), span(86_410, 86_411)] })
  needs = [Need { request: 0, max_shortfall: 2 }, Need { request: 1 }]
  expect modes_for(week, needs) == [:video, :voice]
}
