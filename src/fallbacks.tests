import ./helpers { asks, planned, short_call, span, starts, week_of }
import ./spans
import ./week { Bandwidth, Room }

test "a fallback has video in any room before it has voice in its own" {
  var week = week_of([[span(0, 100)]])
  week.rooms = [Room { bookings: [] }, Room { bookings: [] }, Room { bookings: [span(50, 51)] }]
  week.promised_calls = [Call { ..short_call(week, 0, 50), room: 2, mode: :voice }]
  expect planned(week).calls == [short_call(week, 0, 50)]
}

test "a fallback has its own room before one that's listed earlier" {
  var week = week_of([[span(0, 100)]])
  week.rooms.push(week.rooms[0])
  week.bandwidth.push(Bandwidth { span: span(50, 51), kbps: 10 })
  week.promised_calls = [Call { ..short_call(week, 0, 50), room: 1 }]
  expect planned(week).calls == [Call { ..week.promised_calls[0], mode: :voice }]
}

test "a call that's now longer keeps its start, but can't use its backup" {
  var week = week_of([[span(0, 100)]])
  week.promised_calls = [short_call(week, 0, 50)]
  week.promised_backups = [short_call(week, 0, 80)]
  week.requests[0].seconds = 15
  expect planned(week).calls.map(call => call.span) == [span(50, 65)]

  week.outages = [span(64, 65)]
  expect starts(week) == [0]
}

test "a promise that would now run past the end of time has no fallback there" {
  var week = week_of([[span(0, 100)]])
  week.promised_calls = [short_call(week, 0, spans.all_time.end - 10)]
  week.requests[0].seconds = 11
  expect starts(week) == [0]
}

test "a fallback goes before a more favored call's choice, which is made from what's left" {
  var week = week_of([[span(20, 100)], [span(20, 100)]])
  week.promised_calls = [short_call(week, 1, 0)]
  week.promised_backups = [short_call(week, 1, 25)]
  expect starts(week) == [35, 25]
}

test "a call that only made way for another chooses again once that has a fallback" {
  var week = week_of([[span(20, 100)], [span(20, 100)], [span(20, 100)]])
  week.promised_calls = [short_call(week, 0, 0)]
  week.promised_backups = [short_call(week, 0, 80)]
  expect starts(week) == [80, 20, 30]
}

test "later requests take fallbacks in turn, before any of them chooses a window" {
  var week = week_of([[span(20, 30), span(50, 80)], [span(30, 40), span(50, 80)]])
  week.requests = [asks(0, 0), asks(0, 0), asks(0, 0), asks(1, 1), asks(1, 1)]
  week.promised_calls = [short_call(week, 2, 0), short_call(week, 4, 0)]
  week.promised_backups = [short_call(week, 2, 50), short_call(week, 4, 50)]
  expect starts(week) == [20, 70, 50, 30, 60]
}
