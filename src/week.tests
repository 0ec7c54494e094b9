import ./helpers { span, week_of }

test "open time is where the crew member, the family and the link all overlap" {
  var week = week_of([[span(20, 90)]])
  week.crew[0].timeline = [Activity { span: span(0, 70), kind: :free }]
  week.coverage = [span(50, 100), span(30, 50)]
  week.outages = [span(40, 45)]
  expect week.shared_time(0) == [span(20, 70)]
  expect week.open_time(0) == [span(30, 40), span(45, 70)]
}

test "sleep and work win over free time that's marked on top of them" {
  var week = week_of([[span(0, 100)]])
  week.crew[0].timeline.push(Activity { span: span(10, 40), kind: each(:sleep, :work) })
  expect week.open_time(0) == [span(0, 10), span(40, 100)]
}

test "an empty timeline has no free time" {
  var week = week_of([[span(0, 100)]])
  week.crew[0].timeline = []
  expect week.open_time(0).is_empty()
}

test "time before now isn't shared" {
  var week = week_of([[span(20, 90)]])
  week.now = 30
  expect week.shared_time(0) == [span(30, 90)]

  week.now = each(90, week.period.end + 1)
  expect week.shared_time(0).is_empty()
}
