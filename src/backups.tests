import ./helpers { asks, short_call, span, week_of }
import ./sharing
import ./week { Bandwidth, Week }

// Returns each backup's request and when it starts.
fn backups_in(week: Week) -> List<(Int, Int)> {
  finder = Finder.new(week)
  hold(finder, sharing.share(finder).calls)
    .map(backup => (Int(backup.request), Int(backup.span.start)))
}

test "a backup comes after its call, and keeps the spacing" {
  var week = week_of([[span(0, 100)]])
  week.spacing = 25
  expect backups_in(week) == [(0, 35)]
}

test "an earlier window is no use as a backup" {
  var week = week_of([[span(0, 100)]])
  week.bandwidth.push(Bandwidth { span: span(0, 90), kbps: 10 })
  expect backups_in(week).is_empty()
}

test "two calls don't share a backup, and the favored one gets it" {
  var week = week_of([[span(0, 30)], [span(0, 30)]])
  week.crew[1].last_call_was_lost = true
  expect backups_in(week) == [(1, 20)]
}

test "a backup never takes the place of a call" {
  var week = week_of([[span(0, 20)]])
  week.requests = [asks(0, 0), asks(0, 0)]
  expect backups_in(week).is_empty()
}

test "everyone gets one backup before anyone gets two" {
  var week = week_of([[span(0, 50)], [span(0, 50)]])
  week.requests = [asks(0, 0), asks(0, 0), asks(1, 1)]
  expect backups_in(week) == [(0, 30), (2, 40)]
}

test "a made call has a backup until it ends" {
  var week = week_of([[span(0, 100)]])
  week.promised_calls = [short_call(week, 0, 0)]
  expect backups_in(Week { ..week, now: 9 }) == [(0, 10)]
  expect backups_in(Week { ..week, now: 10 }).is_empty()
}

test "a promised backup comes before a more favored call's new one" {
  var week = week_of([[span(0, 30)], [span(0, 30)]])
  week.promised_calls = [short_call(week, 1, 10)]
  week.promised_backups = [short_call(week, 1, 20)]
  expect backups_in(week) == [(1, 20)]
}

test "a promised backup isn't kept if its call now comes after it" {
  var week = week_of([[span(0, 100)]])
  week.promised_calls = [short_call(week, 0, 50)]
  week.promised_backups = [short_call(week, 0, 20)]
  expect backups_in(week) == [(0, 60)]
}

test "everyone keeps one promised backup before anyone keeps two" {
  var week = week_of([[span(0, 50)], [span(0, 50)]])
  week.requests = [asks(0, 0), asks(0, 0), asks(1, 1)]
  week.promised_calls = [short_call(week, 0, 0), short_call(week, 1, 10), short_call(week, 2, 20)]
  week.promised_backups = [
    short_call(week, 0, 30),
    short_call(week, 1, 40),
    short_call(week, 2, 40),
  ]
  expect backups_in(week) == [(0, 30), (2, 40)]
}
