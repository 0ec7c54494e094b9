// Stretches of time, and the arithmetic on them that the rest of the library is built from.

// Seconds since 1970 began, up to the end of the year 9999. It's UTC unless a field says otherwise.
pub type Time = Int where 0 <= it <= 253_402_300_799

// The time from `start` up to but not including `end`, so spans that only touch don't overlap.
pub data Span { start: Time, end: Time } where start <= end, "a span can't end before it starts"

pub const all_time = Span { start: 0, end: 253_402_300_799 }

pub fn Span.length(self) -> Time { @end - @start }

pub spec fn Span.has(self, time: Int) -> Bool { @start <= time < @end }

pub spec fn covers(spans: [Span], time: Int) -> Bool {
  any span in spans { span.has(time) }
}

// The two spans have at least one second in common.
pub spec fn overlap(a: Span, b: Span) -> Bool { max(a.start, b.start) < min(a.end, b.end) }

pub spec fn is_inside(span: Span, windows: [Span]) -> Bool {
  every time: Int {
    if span.has(time) { covers(windows, time) }
  }
}

// The spans are in order, none is empty, and no two touch.
pub spec fn are_apart(spans: [Span]) -> Bool {
  every j in 0..spans.size {
    spans[j].start < spans[j].end and every i in 0..j { spans[i].end < spans[j].start }
  }
}

pub proof fn overlap_has_a_second(a: Span, b: Span) {
  about overlap
  claim overlap(a, b) == (a.has(max(a.start, b.start)) and b.has(max(a.start, b.start)))
}

// Windows that are apart have a gap between them, so a span can't be inside two of them.
pub proof fn is_in_one_window(span: Span, windows: [Span]) {
  require are_apart(windows), is_inside(span, windows), span.start < span.end
  claim any window in windows { window.start <= span.start and span.end <= window.end }

  if windows.first_where(window => window.has(span.start)) is some(window) {
    prove not covers(windows, window.end)
  }
}

// Returns the part of this span that's between `start` and `end`, which may be empty.
pub fn Span.clip(self, start: Int, end: Int) -> Span {
  claim every time: Int { result.has(time) == (@has(time) and start <= time < end) }

  first = start.clamp(@start, @end)
  Span { start: first, end: end.clamp(first, @end) }
}

// Returns false only if this span has no time in any of `windows`.
pub fn Span.meets(self, windows: [Span]) -> Bool {
  proved require are_apart(windows)
  claim every time: Int {
    if @has(time) and covers(windows, time) { result }
  }

  next = windows.partition_point(window => window.end <= @start)
  windows.get(next) is some(window) and window.start < @end
}

// Returns the parts of this span that none of `spans` covers. They may overlap, in any order.
pub fn Span.minus(self, spans: [Span]) -> List<Span> {
  claim every time: Int {
    covers(result, time) == (@has(time) and not covers(spans, time))
  }

  claim are_apart(result)

  in_order = spans.sorted_by(span => span.start)
  var gaps = List<Span>(), reached = @start
  for at, span in in_order {
    invariant @start <= reached and are_apart(gaps)
    invariant every gap in gaps { gap.end < reached }
    invariant every done in in_order[..at] { done.end <= reached or done.start == done.end }
    invariant every time: Int {
      covers(gaps, time) == (@has(time) and time < reached and not covers(in_order, time))
    }

    if span.start == span.end { continue }
    gap = @clip(reached, span.start)
    if gap.start < gap.end { gaps.push(gap) }
    reached = max(reached, span.end)
  }

  if reached < @end { gaps.push(Span { start: reached, end: @end }) }
  gaps
}

// Returns the parts of this span that both lists cover.
pub fn Span.shared(self, first: [Span], second: [Span]) -> List<Span> {
  claim every time: Int {
    covers(result, time) == (@has(time) and covers(first, time) and covers(second, time))
  }

  claim are_apart(result)

  @minus(@minus(first) + @minus(second))
}

// Returns the parts of this span that are in one of `spans` and in none of `removed`. Spans that
// touch or overlap are joined.
pub fn Span.join(self, spans: [Span], removed: [Span]) -> List<Span> {
  claim every time: Int {
    covers(result, time) == (@has(time) and covers(spans, time) and not covers(removed, time))
  }

  claim are_apart(result)

  @minus(@minus(spans) + removed)
}
