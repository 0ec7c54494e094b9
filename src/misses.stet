// Tells the planner which requests got no call, and what would have to change.

import ./bandwidth
import ./calls { Call, can_spare, fits_nowhere, is_booked, rate }
import ./finder { Finder }
import ./lookup { has_call }
import ./spans { Span, are_apart, is_inside }
import ./week { Mode, Week }

// The first of these that leaves no window long enough for a request.
pub type Reason =
  // The crew member's free time and the family's hours don't overlap for long enough, from now on.
  | no_shared_time
  // They do, but the link isn't up for long enough then.
  | no_link
  // It is, but it has too little to spare, even for this call alone.
  | no_bandwidth
  // It has enough, but the rooms are already booked in the master schedule.
  | no_room
  // It would fit in an empty plan, but the time went to other calls.
  | taken

pub data Miss {
  // A position in the week's `requests`.
  request: Size,
  reason: Reason,
}

// The reason is the first thing that's in the way of the request.
pub spec fn is_explained(week: Week, miss: Miss) -> Bool {
  request = miss.request
  request < week.requests.size and match miss.reason {
    :no_shared_time => not has_shared_time(week, request)
    :no_link => has_shared_time(week, request) and not has_link(week, request)
    :no_bandwidth => has_link(week, request) and not has_bandwidth(week, request)
    :no_room => has_bandwidth(week, request) and fits_nowhere(week, [], request)
    :taken => not fits_nowhere(week, [], request)
  }
}

spec fn has_shared_time(week: Week, request: Int) -> Bool {
  any span: Span {
    lasts_as_asked(week, request, span) and every time: Int {
      if span.has(time) { week.can_both_talk(request, time) }
    }
  }
}

spec fn has_link(week: Week, request: Int) -> Bool {
  any span: Span {
    lasts_as_asked(week, request, span) and every time: Int {
      if span.has(time) { week.can_both_talk(request, time) and week.has_link(time) }
    }
  }
}

spec fn has_bandwidth(week: Week, request: Int) -> Bool {
  has_bandwidth_for(week, request, :video) or has_bandwidth_for(week, request, :voice)
}

spec fn has_bandwidth_for(week: Week, request: Int, mode: Mode) -> Bool {
  any span: Span {
    lasts_as_asked(week, request, span)
      and week.requests[request].preference
        != (if mode is :video { :voice_only } else { :video_only })
      and every time: Int {
        if span.has(time) {
          week.can_both_talk(request, time)
            and week.has_link(time)
            and can_spare(week.bandwidth, rate(week, mode), time)
        }
      }
  }
}

spec fn lasts_as_asked(week: Week, request: Int, span: Span) -> Bool {
  0 <= request < week.requests.size and span.end - span.start == week.requests[request].seconds
}

// Returns a miss for each request that has no call, in the order of the requests.
pub fn explain(finder: Finder, calls: [Call]) -> List<Miss> {
  proved require finder.standing.is_empty()
  claim every request in 0..finder.week.requests.size {
    is_booked(calls, request) != any miss in result { miss.request == request }
  }

  claim every miss in result { is_explained(finder.week, miss) }
  claim every j in 0..result.size {
    every i in 0..j { result[i].request < result[j].request }
  }

  var misses = List<Miss>()
  for request in 0..finder.week.requests.size {
    invariant every miss in misses { miss.request < request }

    if has_call(calls, request) { continue }
    misses.push(Miss { request, reason: reason_for(finder, request) })
  }

  misses
}

fn reason_for(finder: Finder, request: Size) -> Reason {
  require request < finder.week.requests.size
  proved require finder.standing.is_empty()
  claim is_explained(finder.week, Miss { request, reason: result })

  week = finder.week
  asked = week.requests[request]
  if not has_window(week.shared_time(request), asked.seconds) { return :no_shared_time }

  open = week.open_time(request)
  if not has_window(open, asked.seconds) { return :no_link }
  if not can_carry(week, request, open, :video) and not can_carry(week, request, open, :voice) {
    return :no_bandwidth
  }

  if finder.best([], request) is none { :no_room } else { :taken }
}

// Whether the link has bandwidth for the request's call alone, in `mode`, somewhere in `open`.
fn can_carry(week: Week, request: Size, open: [Span], mode: Mode) -> Bool {
  require request < week.requests.size
  proved require every time: Int {
    spans.covers(open, time) == (week.can_both_talk(request, time) and week.has_link(time))
  }

  claim result == has_bandwidth_for(week, request, mode)

  asked = week.requests[request]
  usable =
    week.period.shared(open, bandwidth.spare_time(week, week.bandwidth, [], week.period, mode))
  asked.preference.allows(mode) and has_window(usable, asked.seconds)
}

fn has_window(windows: [Span], seconds: Int) -> Bool {
  proved require are_apart(windows) and seconds > 0
  claim result == any span: Span {
    span.end - span.start == seconds and is_inside(span, windows)
  }

  prove every span: Span {
    if span.start < span.end and is_inside(span, windows) {
      any window in windows { window.start <= span.start and span.end <= window.end }
    }
  } by {
    spans.is_in_one_window(span, windows)
  }

  prove every window in windows {
    if window.length() >= seconds {
      is_inside(Span { start: window.start, end: window.start + seconds }, windows)
    }
  }

  windows.any(window => window.length() >= seconds)
}
