import ./helpers { span, week_of }

fn call(mode: Mode, time: Span) -> Call {
  Call { request: 0, member: 0, family: 0, room: 0, mode, span: time }
}

fn week_with_figures(take bandwidth: List<Bandwidth>) -> Week { Week { ..week_of([]), bandwidth } }

test "calls that overlap add up, and may use the very last kbps" {
  week = week_with_figures([Bandwidth { span: span(0, 100), kbps: 200 }])
  calls = [call(:video, span(10, 40)), call(:voice, span(30, 60))]
  expect spare_time(week, week.bandwidth, calls, week.period, :video)
    == [span(0, 30), span(40, 100)]
  expect spare_time(week, week.bandwidth, calls, week.period, :voice) == [span(0, 100)]
}

test "the lowest of two figures counts, and time with no figure has nothing spare" {
  week = week_with_figures([
    Bandwidth { span: span(20, 30), kbps: 99 },
    Bandwidth { span: span(10, 50), kbps: 500 },
    Bandwidth { span: span(50, 60), kbps: 100 },
  ])

  expect spare_time(week, week.bandwidth, [], week.period, :video) == [span(10, 20), span(30, 60)]
  expect spare_time(week, week.bandwidth, [], week.period, :voice) == [span(10, 60)]
}

test "only the time that's asked about is returned, even if it's outside the period" {
  week = Week {
    ..week_with_figures([Bandwidth { span: span(0, 100), kbps: 100 }]),
    period: span(50, 100),
  }

  expect spare_time(week, week.bandwidth, [call(:video, span(0, 20))], span(10, 30), :video)
    == [span(20, 30)]
}

test "the largest rates don't overflow" {
  var week = week_with_figures([Bandwidth { span: span(0, 100), kbps: u32.max_value() }])
  week.video_kbps = u32.max_value()
  expect spare_time(week, week.bandwidth, [call(:video, span(0, 50))], week.period, :video)
    == [span(50, 100)]
}

test "only the figures that meet a window are kept" {
  figures = [span(0, 10), span(5, 11), span(20, 30), span(39, 50), span(40, 50)].map(
    time => Bandwidth { span: time, kbps: 1 }
  )
  expect figures_for(figures, [span(10, 20), span(30, 40)]) == [figures[1], figures[3]]
}
