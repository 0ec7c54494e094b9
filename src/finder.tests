import ./family { Birthday }
import ./helpers { asks, short_call, span, week_of }
import ./week { Room }

// Returns the best place for the last request, after giving each earlier one its own best place.
fn last_call(week: Week) -> Call? {
  finder = Finder.new(week)
  var calls = List<Call>()
  for request in 0..week.requests.size { calls.push(try finder.best(calls, request)) }
  calls.last()
}

test "a call takes the earliest window that's long enough" {
  week = week_of([[span(50, 90), span(0, 9), span(20, 30)]])
  expect last_call(week)?.span == span(20, 30)
}

test "a call can span a handover between relays, but not a gap" {
  var week = week_of([[span(0, 10)]])
  week.coverage = [span(0, 5), span(5, 10)]
  expect last_call(week)?.span == span(0, 10)

  week.coverage = [span(0, 5), span(6, 10)]
  expect last_call(week) is none
}

test "a later video call beats an earlier voice call" {
  var week = week_of([[span(0, 100)]])
  week.bandwidth.push(Bandwidth { span: span(0, 50), kbps: 99 })
  expect last_call(week) is some(call) and call.mode == :video and call.span == span(50, 60)

  week.requests[0].preference = :voice_only
  expect last_call(week) is some(voice) and voice.mode == :voice and voice.span == span(0, 10)
}

test "a call falls back to voice unless it has to be video" {
  var week = week_of([[span(0, 100)]])
  week.bandwidth[0].kbps = 99
  expect last_call(week)?.mode == :voice

  week.requests[0].preference = :video_only
  expect last_call(week) is none
}

test "a call waits for the room, or takes another" {
  var week = week_of([[span(0, 100)], [span(0, 100)]])
  week.rooms[0].bookings = [span(15, 40)]
  expect last_call(week)?.span == span(40, 50)

  week.rooms.push(Room { bookings: [] })
  expect last_call(week) is some(call) and call.room == 1 and call.span == span(0, 10)
}

test "a second room doesn't put a crew member or a family in two calls at once" {
  var week = week_of([[span(0, 100)], [span(0, 100)]])
  week.rooms.push(Room { bookings: [] })
  week.requests[1] = each(asks(0, 1), asks(1, 0))
  expect last_call(week)?.span == span(10, 20)
}

test "only calls between the same people are spaced out" {
  var week = week_of([[span(0, 100)], [span(0, 100)]])
  week.spacing = 30
  week.requests[1] = asks(0, 0)
  expect last_call(week)?.span == span(40, 50)

  week.requests[1] = asks(0, 1)
  expect last_call(week)?.span == span(10, 20)
}

test "a call waits for the birthday, even inside one window and even if that costs it video" {
  var week = week_of([[span(0, 100_000)]])
  week.families[0].birthdays = [Birthday { month: 1, day: 2 }]
  expect last_call(week) is some(call) and call.span.start == 86_400 and call.mode == :video

  week.bandwidth.push(Bandwidth { span: span(86_000, 100_000), kbps: 99 })
  expect last_call(week) is some(voice) and voice.span.start == 86_400 and voice.mode == :voice
}

test "a birthday with no window still gets a call on another day" {
  var week = week_of([[span(0, 86_409)]])
  week.families[0].birthdays = [Birthday { month: 1, day: 2 }]
  expect last_call(week)?.span == span(0, 10)
}

test "a place is found beside the standing calls and the others together" {
  var week = week_of(List.filled(3, [span(0, 10)]))
  week.rooms = List.filled(3, week.rooms[0])
  week.bandwidth[0].kbps = 210
  finder = Finder.new(week).around([short_call(week, 0, 0)])
  second = finder.best([], 1) else panic("there's room")
  expect second.room == 1 and second.mode == :video
  expect finder.best([second], 2) is some(third) and third.room == 2 and third.mode == :voice
}

test "a standing call that takes the birthday doesn't take its favor" {
  var week = week_of(List.filled(2, [span(0, 10)]))
  week.families[1].birthdays = [Birthday { month: 1, day: 1 }]
  finder = Finder.new(week).around([short_call(week, 0, 0)])
  expect finder.best([], 1) is none and finder.has_birthday(1)
}
