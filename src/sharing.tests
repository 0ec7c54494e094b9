import random
import ./family { Birthday }
import ./helpers { Packing, asks, pack, short_call, span, starts, week_of }
import ./spans { Span }
import ./week { Bandwidth, Room }

test "a first request comes before a second one that's listed earlier" {
  var week = week_of([[span(0, 20)], [span(0, 20)]])
  week.requests = [asks(0, 0), asks(0, 0), asks(1, 1)]
  expect starts(week) == [0, none, 10]
}

test "a first request that fits nowhere doesn't hold up anyone's second call" {
  var week = week_of([[span(0, 20)], []])
  week.requests = [asks(0, 0), asks(0, 0), asks(1, 1)]
  expect starts(week) == [0, 10, none]
}

test "an empty week has no calls" { expect starts(week_of([])).is_empty() }

const new_year = Birthday { month: 1, day: 1 }

test "the order is both favors, a birthday, a lost call, the longest wait, and then the list" {
  var week = week_of(List.filled(6, [span(0, 60)]))
  for member in [0, 1, 3, 4, 5] { week.crew[member].last_spoke = 1 }
  for member in [3, 5] { week.crew[member].last_call_was_lost = true }
  for family in [4, 5] { week.families[family].birthdays = [new_year] }
  expect starts(week) == [40, 50, 30, 20, 10, 0]
}

test "a birthday in another week counts for nothing" {
  var week = week_of([[span(0, 10)], [span(0, 10)]])
  week.families[1].birthdays = [Birthday { month: 1, day: 9 }]
  expect starts(week) == [0, none]
}

test "someone whose last call was lost gets the only video window" {
  var week = week_of([[span(0, 100)], [span(0, 100)]])
  week.bandwidth = [
    Bandwidth { span: span(0, 90), kbps: 10 },
    Bandwidth { span: span(90, 100), kbps: 100 },
  ]
  week.crew[1].last_call_was_lost = true
  expect starts(week) == [0, 90]
}

test "no favor earns a second call ahead of someone's first" {
  var week = week_of([[span(0, 20)], [span(0, 20)]])
  week.requests = [asks(0, 0), asks(0, 0), asks(1, 1)]
  week.families[0].birthdays = [new_year]
  week.crew[0].last_call_was_lost = true
  expect starts(week) == [0, none, 10]
}

test "later requests go first to whoever has the fewest calls" {
  var week = week_of([[span(0, 40)], [span(0, 40)], []])
  week.crew[0].last_call_was_lost = true
  week.requests = [asks(0, 0), asks(0, 0), asks(0, 0), asks(1, 2), asks(1, 1), asks(1, 1)]
  expect starts(week) == [0, 20, none, none, 10, 30]
}

test "a favored call moves out of another family's only window" {
  var week = week_of([[span(0, 10), span(50, 60)], [span(0, 10)]])
  week.crew[0].last_call_was_lost = true
  week.requests.push(asks(0, 0))
  expect starts(week) == [50, 0, none]
}

test "a chain of calls moves along" {
  week = week_of([[span(0, 20)], [span(10, 30)], [span(20, 40)], [span(0, 10)]])
  expect starts(week) == [10, 20, 30, 0]
}

test "two calls move for one that overlaps them both, and a third stays put" {
  week = week_of([[span(0, 100)], [span(0, 100)], [span(0, 100)], [span(5, 15)]])
  expect starts(week) == [30, 40, 20, 5]
}

test "video gives way to voice if that's the only way for both to call" {
  var week = week_of([[span(0, 10)], [span(0, 10)]])
  week.rooms.push(week.rooms[0])
  week.bandwidth[0].kbps = 100
  expect share(Finder.new(week)).calls.map(call => call.mode) == [:voice, :voice]
}

test "a call takes the late end of its window, if the early end would spoil a birthday" {
  var week = week_of([[span(100, 110), span(86_400, 86_415)], [span(86_402, 86_414)]])
  week.families[0].birthdays = [Birthday { month: 1, day: 2 }]
  week.requests[1].seconds = 4
  expect starts(week) == [86_400, 86_410]
}

test "a favored call isn't given up for another" {
  var week = week_of([[span(0, 15)], [span(0, 15)]])
  week.crew[1].last_call_was_lost = true
  expect starts(week) == [none, 0]
}

// The search for moves finds no room for request 2, but then makes some while it places request 3.
test "a window that a move opens goes to the more favored of two who could use it" {
  var week = week_of([[span(15, 27)], [span(28, 33)], [span(18, 32)], [span(23, 36)]])
  for i, seconds in [7, 4, 7, 6] {
    week.requests[i].seconds = seconds
    week.requests[i].preference = :voice_only
  }

  expect starts(week) == [15, 29, 22, none]
}

test "if either of two calls could move, the less favored one gives up video" {
  var week = week_of([[span(0, 10), span(50, 60)], [span(10, 20), span(50, 60)], [span(0, 20)]])
  week.bandwidth.push(Bandwidth { span: span(50, 60), kbps: 10 })
  expect starts(week) == [0, 50, 10]

  week.crew[1].last_call_was_lost = true
  expect starts(week) == [50, 10, 0]
}

test "a call that would drop to voice moves to a video window before the less favored choose" {
  var week = week_of([[span(0, 10), span(50, 60)], [span(0, 10)], [span(50, 60), span(80, 90)]])
  week.rooms.push(week.rooms[0])
  week.bandwidth[0].kbps = 110
  for request in 1..3 { week.requests[request].preference = :video_only }
  expect starts(week) == [50, 0, 80]
}

// All three only fit if request 2 is in the middle of its window, and request 0 at the end of its.
test "a second call doesn't get time that a first request could have by shifting another call" {
  var week = week_of([[span(90, 120)], [span(50, 100)], [span(60, 120)]])
  week.requests.push(asks(1, 1))
  for i, seconds in [20, 20, 30, 20] { week.requests[i].seconds = seconds }
  expect starts(week) == [100, 50, 70, none]
}

// Request 0 has to move for request 2, and by then request 1 has the other good window.
test "a favored call that's moved doesn't lose video to a less favored one" {
  var week = week_of([[span(10, 40)], [span(0, 40)], [span(20, 30)]])
  week.crew[0].last_call_was_lost = true
  week.bandwidth.push(Bandwidth { span: span(0, 20), kbps: 10 })
  expect starts(week) == [30, 0, 20]
}

test "a birthday call that's moved doesn't lose the day to someone who has no birthday" {
  var week = week_of([[span(86_390, 86_420)], [span(86_410, 86_430)], [span(86_400, 86_410)]])
  week.families[0].birthdays = [Birthday { month: 1, day: 2 }]
  expect starts(week) == [86_410, 86_420, 86_400]
}

test "seven first requests that only just fit in one room all get calls" {
  packing = Packing {
    start: 100,
    seconds_a_tick: 1,
    shortest: 10,
    longest: 29,
    max_slack: 99,
    has_gaps: true,
  }

  for seed in 0..300 {
    var rng = random.new(u64(seed)), week = week_of(List.filled(7, []))
    pack(edit rng, edit week, packing)
    expect starts(week).all(start => start is not none)
  }
}

test "a request is listed if the search for its call gives up" {
  week = week_of([[span(0, 10)], [span(0, 10)], [span(50, 60)]])
  expect share(Finder.new(week), 1).gave_up == [1]
  expect share(Finder.new(week)).gave_up.is_empty()
}

// Request 1 goes first, and searches twice: for its birthday with video, and then without.
test "requests are listed in order and once each, if searches for better windows give up" {
  var week = week_of([[span(50, 60)], [span(0, 10), span(86_400, 86_410)], [span(86_400, 86_410)]])
  week.families[1].birthdays = [Birthday { month: 1, day: 2 }]
  week.bandwidth.push(Bandwidth { span: span(0, 60), kbps: 10 })
  shares = share(Finder.new(week), 1)
  expect shares.calls.size == 3 and shares.gave_up == [0, 1]
}

test "no call moves so that a later request has video" {
  var week = week_of([[span(10, 30)], [span(50, 60)], [span(0, 20)]])
  week.requests[2].member = 1
  week.bandwidth.push(Bandwidth { span: span(0, 10), kbps: 10 })
  expect starts(week) == [10, 50, 0]
}

test "a request whose time has passed isn't the first, and a birthday that's over is no favor" {
  var week = week_of([[span(0, 10), span(86_400, 86_410)], [span(0, 10)], [span(86_400, 86_410)]])
  week.requests[2].member = 1
  week.families[0].birthdays = [new_year]
  week.crew[1].last_call_was_lost = true
  week.now = 86_400
  expect starts(week) == [none, none, 86_400]
}

test "a lost call gives its crew member the favor, for their other requests too" {
  var week = week_of([[span(50, 60)], [span(50, 60)], [span(0, 10)]])
  week.requests[2].member = 1
  week.promised_calls = [short_call(week, 2, 0)]
  week.lost = [2]
  week.now = 5
  expect starts(week) == [none, 50, none]
}

// Books each request that has a time in `given`, and returns each one's call after steps 4 to 7.
// The requests are listed with the most favored first.
fn settled_calls(week: Week, given: [Int?]) -> List<Call?> {
  finder = Finder.new(week)
  var calls = List<Call>()
  for request, booked in given {
    start = booked else continue
    calls.push(finder.best(calls, request, span(start, start + 10)) else panic("it has to fit"))
  }

  order = List.filled_by(given.size, request => Size(request))
  var limit = Limit {}
  _ = settle_first_calls(finder, order, [], edit calls, edit limit)
  order.map(request => calls.first_where(call => call.request == request))
}

// Returns when each of those calls starts.
fn settled(week: Week, given: [Int?]) -> List<Int?> {
  settled_calls(week, given).map(call => call?.span.start)
}

test "a request that fits beside all the calls costs nobody theirs" {
  week = week_of([[span(0, 100)], [span(0, 10)]])
  expect settled(week, [none, 0]) == [10, 0]
}

test "a less favored call that's in the way moves, and the others stay put" {
  week = week_of([[span(0, 10)], [span(0, 100)], [span(0, 100)]])
  expect settled(week, [none, 0, 50]) == [0, 10, 50]
}

test "a less favored call is lost if it can't move, and a more favored one never is" {
  week = week_of([[span(0, 10)], [span(0, 10)]])
  expect settled(week, [none, 0]) == [0, none]
  expect settled(week, [0, none]) == [0, none]
}

test "a request that loses its call goes ahead of those that are less favored still" {
  week = week_of([[span(0, 10)], [span(0, 20)], [span(10, 20)]])
  expect settled(week, [none, 0, 10]) == [0, 10, none]
}

// There's only bandwidth for video from the 10th second.
fn late_video(available: [List<Span>]) -> Week {
  var week = week_of(available)
  week.bandwidth.push(Bandwidth { span: span(0, 10), kbps: 10 })
  week
}

test "a call takes video from a less favored one, unless that would be lost" {
  expect settled(late_video([[span(0, 20)], [span(0, 20)]]), [0, 10]) == [10, 0]
  expect settled(late_video([[span(0, 20)], [span(10, 20)]]), [0, 10]) == [0, 10]
}

test "a call takes a free video window before someone else's" {
  expect settled(late_video([[span(0, 30)], [span(0, 20)]]), [0, 10]) == [20, 10]
}

test "a less favored call moves before a more favored one does" {
  week = late_video([[span(10, 20), span(50, 60)], [span(0, 30)], [span(20, 30), span(60, 70)]])
  expect settled(week, [10, 0, 20]) == [10, 20, 60]
}

test "a more favored call can take a less favored one's video, to keep its own as it moves" {
  week = late_video([[span(10, 30)], [span(0, 20)], [span(0, 10), span(20, 30)]])
  expect settled(week, [10, 0, 20]) == [20, 10, 0]
}

// Request 1 gains video in the second room. Then request 0 leaves the first, for request 2.
test "a call that has gained keeps its room when others move" {
  var week = late_video([[span(15, 25), span(50, 60)], [span(0, 20)], [span(0, 10), span(20, 30)]])
  week.rooms.push(Room { bookings: [span(20, 30)] })
  week.bandwidth[1].kbps = 20
  expect settled(week, [15, 0, 0]) == [50, 10, 20]
  expect settled_calls(week, [15, 0, 0]).map(call => call?.room) == [0, 1, 0]
}
