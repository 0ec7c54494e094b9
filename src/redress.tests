import ./helpers { span, week_of }
import ./spans { Span }
import ./week { Bandwidth, Room }

// Books each request that has a time in `given`, and returns each one's call once that's settled.
// The requests are listed with the most favored first.
fn settled_calls(week: Week, given: [Int?]) -> List<Call?> {
  finder = Finder.new(week)
  var calls = List<Call>()
  for request, booked in given {
    start = booked else continue
    calls.push(finder.best(calls, request, span(start, start + 10)) else panic("it has to fit"))
  }

  order = List.filled_by(given.size, request => Size(request))
  var limit = Limit {}
  _ = settle(finder, order, [], edit calls, edit limit)
  order.map(request => calls.first_where(call => call.request == request))
}

// Returns when each of those calls starts.
fn settled(week: Week, given: [Int?]) -> List<Int?> {
  settled_calls(week, given).map(call => call?.span.start)
}

test "a request that fits beside all the calls costs nobody theirs" {
  week = week_of([[span(0, 100)], [span(0, 10)]])
  expect settled(week, [none, 0]) == [10, 0]
}

test "a less favored call that's in the way moves, and the others stay put" {
  week = week_of([[span(0, 10)], [span(0, 100)], [span(0, 100)]])
  expect settled(week, [none, 0, 50]) == [0, 10, 50]
}

test "a less favored call is lost if it can't move, and a more favored one never is" {
  week = week_of([[span(0, 10)], [span(0, 10)]])
  expect settled(week, [none, 0]) == [0, none]
  expect settled(week, [0, none]) == [0, none]
}

test "a request that loses its call goes ahead of those that are less favored still" {
  week = week_of([[span(0, 10)], [span(0, 20)], [span(10, 20)]])
  expect settled(week, [none, 0, 10]) == [0, 10, none]
}

// There's only bandwidth for video from the 10th second.
fn late_video(available: [List<Span>]) -> Week {
  var week = week_of(available)
  week.bandwidth.push(Bandwidth { span: span(0, 10), kbps: 10 })
  week
}

test "a call takes video from a less favored one, unless that would be lost" {
  expect settled(late_video([[span(0, 20)], [span(0, 20)]]), [0, 10]) == [10, 0]
  expect settled(late_video([[span(0, 20)], [span(10, 20)]]), [0, 10]) == [0, 10]
}

test "a call takes a free video window before someone else's" {
  expect settled(late_video([[span(0, 30)], [span(0, 20)]]), [0, 10]) == [20, 10]
}

test "a less favored call moves before a more favored one does" {
  week = late_video([[span(10, 20), span(50, 60)], [span(0, 30)], [span(20, 30), span(60, 70)]])
  expect settled(week, [10, 0, 20]) == [10, 20, 60]
}

test "a more favored call can take a less favored one's video, to keep its own as it moves" {
  week = late_video([[span(10, 30)], [span(0, 20)], [span(0, 10), span(20, 30)]])
  expect settled(week, [10, 0, 20]) == [20, 10, 0]
}

// Request 1 gains video in the second room. Then request 0 leaves the first, for request 2.
test "a call that has gained keeps its room when others move" {
  var week = late_video([[span(15, 25), span(50, 60)], [span(0, 20)], [span(0, 10), span(20, 30)]])
  week.rooms.push(Room { bookings: [span(20, 30)] })
  week.bandwidth[1].kbps = 20
  expect settled(week, [15, 0, 0]) == [50, 10, 20]
  expect settled_calls(week, [15, 0, 0]).map(call => call?.room) == [0, 1, 0]
}
