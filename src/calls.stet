// The rules that calls have to follow. The search is proved against these, and shares no code with
// them.

import ./spans { Span, covers }
import ./week { Mode, Week }

pub data Call {
  // A position in the week's `requests`.
  request: Size,
  // The crew member that the request names.
  member: Size,
  // The family that the request names.
  family: Size,
  // A position in the week's `rooms`.
  room: Size,
  mode: Mode,
  span: Span,
}

pub spec fn rate(week: Week, mode: Mode) -> Int {
  if mode is :video { week.video_kbps } else { week.voice_kbps }
}

// The bandwidth that the calls need together at one time.
pub spec fn load(week: Week, calls: [Call], time: Int) -> Int {
  claim result >= 0

  calls.sum(call => if call.span.has(time) { rate(week, call.mode) } else { 0 })
}

pub spec fn can_spare(week: Week, kbps: Int, time: Int) -> Bool {
  (any figure in week.bandwidth { figure.span.has(time) })
    and every figure in week.bandwidth { not figure.span.has(time) or kbps <= figure.kbps }
}
