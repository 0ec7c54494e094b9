import ./helpers { span, week_of }
import ./sharing
import ./week { Bandwidth, Week }

fn misses_in(week: Week) -> List<Miss> {
  finder = Finder.new(week)
  explain(finder, sharing.share(finder).calls)
}

test "the reason is the first thing that's in the way" {
  var week = week_of([[span(0, 10)], [span(0, 10)]])
  expect misses_in(week) == [Miss { request: 1, reason: :taken }]

  week.rooms[0].bookings = [span(9, 10)]
  expect misses_in(week).map(miss => miss.reason) == [:no_room, :no_room]

  week.bandwidth.push(Bandwidth { span: span(0, 1), kbps: 10 })
  week.requests[1].preference = :video_only
  expect misses_in(week).map(miss => miss.reason) == [:no_room, :no_bandwidth]

  week.outages = [span(5, 6)]
  week.families[0].available = [span(0, 9)]
  expect misses_in(week).map(miss => miss.reason) == [:no_shared_time, :no_link]
}

test "a week with no rooms has no calls" {
  week = Week { ..week_of([[span(0, 10)]]), rooms: [] }
  expect misses_in(week) == [Miss { request: 0, reason: :no_room }]
}
