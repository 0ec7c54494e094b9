import ./helpers { span }

const day = Span { start: 10, end: 100 }

test "spans that touch or overlap are joined, in any order" {
  joined = day.join([span(40, 60), span(20, 30), span(30, 45), span(42, 44)], [])
  expect joined == [span(20, 60)]
}

test "a gap of one second isn't joined" {
  expect day.join([span(20, 30), span(31, 40)], []) == [span(20, 30), span(31, 40)]
}

test "a removed span cuts a window in two, unless it's empty" {
  expect day.join([span(0, 200)], [span(50, 51)]) == [span(10, 50), span(51, 100)]
  expect day.join([span(0, 200)], [span(50, 50)]) == [day]
}

test "two lists share the time that's in both" {
  expect day.shared([span(0, 30), span(50, 70)], [span(20, 60)]) == [span(20, 30), span(50, 60)]
  expect day.shared([span(0, 30)], [span(30, 60)]).is_empty()
  expect day.shared([], [day]).is_empty()
}
