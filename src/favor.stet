// The rules for which window is best. The search is proved against these, and shares no code with
// them.

import ./calls { Call }
import ./week { Week }

// It's a birthday in the period, for the family that the request names.
pub spec fn is_birthday(week: Week, request: Int, time: Int) -> Bool {
  0 <= request < week.requests.size
    and week.period.has(time)
    and week.families[week.requests[request].family].is_birthday(time)
}

pub spec fn has_birthday(week: Week, request: Int) -> Bool {
  any time: Int { is_birthday(week, request, time) }
}

// Of two places for one request, `a` is on a birthday and `b` isn't, or else they're alike in that
// and only `a` is video.
pub spec fn is_better(week: Week, a: Call, b: Call) -> Bool {
  a_is_on_birthday = is_birthday(week, a.request, a.span.start)
  if a_is_on_birthday != is_birthday(week, b.request, b.span.start) { return a_is_on_birthday }
  a.mode is :video and b.mode is :voice
}

// `a` is better than `b`, or as good and earlier.
pub spec fn is_preferred(week: Week, a: Call, b: Call) -> Bool {
  is_better(week, a, b) or (not is_better(week, b, a) and a.span.start < b.span.start)
}
