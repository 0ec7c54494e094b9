import ./finder { Finder }
import ./helpers { asks, planned, short_call, span, starts, week_of }
import ./sharing

test "a call that starts exactly now isn't made" {
  var week = week_of([[span(50, 60)]])
  week.promised_calls = [short_call(week, 0, 20)]
  expect starts(Week { ..week, now: 20 }) == [50]
  expect starts(Week { ..week, now: 21 }) == [20]
}

test "a made call holds its bandwidth until it ends, even if that's more than is spare" {
  var week = week_of([[], [span(0, 30)]])
  week.rooms.push(week.rooms[0])
  week.bandwidth[0].kbps = each(u32(10), u32(109))
  week.promised_calls = [short_call(week, 0, 0)]
  week.now = 1
  expect starts(week) == [0, 10]
}

test "made calls that clash are both returned" {
  var week = week_of([[], [], [span(0, 30)]])
  week.promised_calls = [short_call(week, 0, 0), short_call(week, 1, 3)]
  week.now = 5
  expect starts(week) == [0, 3, 13]
}

test "a made call's request stays the first, so nobody moves for the next" {
  var week = week_of([[], [span(20, 40)], [span(20, 30)]])
  week.requests[2].member = 0
  week.promised_calls = [short_call(week, 0, 0)]
  week.now = 15
  expect starts(week) == [0, 20, none]
}

test "a made second call counts for turns, but not against its crew member's first request" {
  var week = week_of([[span(20, 50)], [span(20, 50)]])
  week.requests = [asks(0, 0), asks(0, 0), asks(0, 0), asks(1, 1), asks(1, 1)]
  week.promised_calls = [short_call(week, 1, 0)]
  week.now = 15
  expect starts(week) == [20, 0, none, 30, 40]
  expect sharing.share(Finder.new(week)).calls.map(call => call.request) == [0, 3, 1, 4]
}

test "a promise is kept even if a better window has opened" {
  var week = week_of([[span(0, 100)]])
  week.rooms.push(week.rooms[0])
  week.promised_calls = [Call { ..short_call(week, 0, 33), room: 1, mode: :voice }]
  expect planned(week).calls == [week.promised_calls[0]]
}

test "of two promises that no longer fit together, the more favored is kept" {
  var week = week_of([[span(0, 100)], [span(0, 100)]])
  week.promised_calls = [short_call(week, 0, 50), short_call(week, 1, 55)]
  expect starts(week) == [50, 0]

  week.crew[1].last_call_was_lost = true
  expect starts(week) == [0, 55]
}

test "of two promised second calls, the one that's kept is for whoever has fewer calls" {
  var week = week_of([[span(0, 20), span(50, 70)], [span(20, 30), span(50, 70)]])
  week.requests = [asks(0, 0), asks(0, 0), asks(0, 0), asks(1, 1), asks(1, 1)]
  week.promised_calls = [short_call(week, 1, 10), short_call(week, 2, 55), short_call(week, 4, 56)]
  expect starts(week) == [0, 10, none, 20, 56]
}

// Request 1 can only make way by taking request 0's time, and that one has to move too.
test "first calls move along so that a promised second call is kept" {
  var week = week_of([[span(0, 10), span(50, 60)], [span(0, 20)], [span(90, 100)], [span(10, 20)]])
  week.requests[3].member = 2
  week.promised_calls = [short_call(week, 3, 10)]
  expect starts(week) == [50, 0, 90, 10]
}

test "if the search for room beside a promise gives up, the first calls win and one is listed" {
  var week = week_of([[span(50, 60)], [span(0, 10)], [span(90, 100)], [span(0, 10)]])
  week.requests[3].member = 0
  week.promised_calls = [short_call(week, 3, 0)]
  shares = sharing.share(Finder.new(week), 1)
  expect shares.calls.map(call => call.request) == [0, 1, 2] and shares.gave_up == [1]
  expect sharing.share(Finder.new(week)).gave_up.is_empty()
}
