// Finds when the link can carry one more call.

import ./calls { Call, can_spare, load, rate }
import ./spans { Span, Time, are_apart, covers }
import ./week { Bandwidth, Mode, Week }

// Returns the figures that say anything about `windows`.
pub fn figures_for(figures: [Bandwidth], windows: [Span]) -> List<Bandwidth> {
  proved require are_apart(windows)
  claim agree(result, figures, windows)

  figures.filter(figure => figure.span.meets(windows))
}

// Both lists have the same figures at any time in `windows`.
pub spec fn agree(few: [Bandwidth], all: [Bandwidth], windows: [Span]) -> Bool {
  (every figure in few { all.has(figure) }) and every figure in all {
    every time: Int {
      if figure.span.has(time) and covers(windows, time) { few.has(figure) }
    }
  }
}

// Returns the parts of `within` where `figures` leave bandwidth for a call in `mode` on top of
// `calls`.
pub fn spare_time(
  week: Week,
  figures: [Bandwidth],
  calls: [Call],
  within: Span,
  mode: Mode,
) -> List<Span> {
  claim every time: Int {
    covers(result, time)
      == (within.has(time) and can_spare(figures, load(week, calls, time) + rate(week, mode), time))
  }

  var too_full = List<Span>(), start = within.start
  while start < within.end {
    invariant within.start <= start <= within.end
    invariant every time: Int {
      covers(too_full, time)
        == (within.start <= time < start and any figure in figures {
          figure.span.has(time) and figure.kbps < load(week, calls, time) + rate(week, mode)
        })
    }

    decreases within.end - start

    steady = until_load_changes(calls, Span { start, end: within.end })
    needed = kbps_in_use(week, calls, start) + kbps(week, mode)

    // No call begins or ends in the stretch, so one sum stands for all of it.
    prove every time: Int {
      if steady.has(time) { load(week, calls, time) == load(week, calls, start) }
    }

    too_full.append(short_of(figures, needed, steady))
    start = steady.end
  }

  within.join(figures.map(figure => figure.span), too_full)
}

pub fn kbps(week: Week, mode: Mode) -> u32 {
  match mode {
    :video => week.video_kbps
    :voice => week.voice_kbps
  }
}

fn kbps_in_use(week: Week, calls: [Call], time: Time) -> i128 {
  claim result == load(week, calls, time)

  calls.sum(
    call => i128(if call.span.start <= time < call.span.end { kbps(week, call.mode) } else { 0 })
  )
}

// Cuts `span` short where a call first begins or ends inside it.
fn until_load_changes(calls: [Call], span: Span) -> Span {
  require span.start < span.end
  claim span.start == result.start < result.end <= span.end
  claim every call in calls {
    not result.start < call.span.start < result.end
      and not result.start < call.span.end < result.end
  }

  var end = span.end
  for call in calls {
    if call.span.start > span.start { end = min(end, call.span.start) }
    if call.span.end > span.start { end = min(end, call.span.end) }
  }

  Span { start: span.start, end }
}

// Returns the parts of `span` that have a figure below `needed`.
fn short_of(figures: [Bandwidth], needed: i128, span: Span) -> List<Span> {
  claim every time: Int {
    covers(result, time)
      == (span.has(time)
        and any figure in figures { figure.span.has(time) and figure.kbps < needed })
  }

  figures
    .filter(
      figure => figure.span.start < span.end
        and span.start < figure.span.end
        and figure.kbps < needed
    )
    .map(figure => span.clip(figure.span.start, figure.span.end))
}
