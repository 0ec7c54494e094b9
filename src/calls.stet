// The rules that calls have to follow. The search is proved against these, and shares no code with
// them.

import ./spans { Span, covers, overlap }
import ./week { Bandwidth, Mode, Week }

pub data Call {
  // A position in the week's `requests`.
  request: Size,
  // The crew member that the request names.
  member: Size,
  // The family that the request names.
  family: Size,
  // A position in the week's `rooms`.
  room: Size,
  mode: Mode,
  span: Span,
} where span.start < span.end

pub spec fn rate(week: Week, mode: Mode) -> Int {
  if mode is :video { week.video_kbps } else { week.voice_kbps }
}

// The bandwidth that the calls need together at one time.
pub spec fn load(week: Week, calls: [Call], time: Int) -> Int {
  claim result >= 0

  calls.sum(call => if call.span.has(time) { rate(week, call.mode) } else { 0 })
}

pub spec fn can_spare(figures: [Bandwidth], kbps: Int, time: Int) -> Bool {
  (any figure in figures { figure.span.has(time) })
    and every figure in figures { not figure.span.has(time) or kbps <= figure.kbps }
}

// The call is what its request asks for, and the week has a place for it, if other calls and
// bandwidth are left aside.
pub spec fn is_allowed(week: Week, call: Call) -> Bool {
  call.request < week.requests.size
    and call.member == week.requests[call.request].member
    and call.family == week.requests[call.request].family
    and call.span.end - call.span.start == week.requests[call.request].seconds
    and week.requests[call.request].preference
      != (if call.mode is :video { :voice_only } else { :video_only })
    and call.room < week.rooms.size
    and every time: Int {
      if call.span.has(time) {
        week.can_both_talk(call.request, time)
          and week.has_link(time)
          and not covers(week.rooms[call.room].bookings, time)
      }
    }
}

// The two calls need the same room or the same people at once, or are between the same people and
// too close together.
pub spec fn clash(week: Week, a: Call, b: Call) -> Bool {
  gap = if a.member == b.member and a.family == b.family { week.spacing } else { 0 }
  (a.room == b.room or a.member == b.member or a.family == b.family)
    and a.span.start < b.span.end + gap
    and b.span.start < a.span.end + gap
}

// The call could be added to `calls` without breaking a rule.
pub spec fn fits(week: Week, calls: [Call], call: Call) -> Bool {
  is_allowed(week, call)
    and (every other in calls { not clash(week, other, call) })
    and every time: Int {
      if call.span.has(time) {
        can_spare(week.bandwidth, load(week, calls, time) + rate(week, call.mode), time)
      }
    }
}

// The top of carryover.stet explains this term, along with the others for promised calls.
pub spec fn is_made(week: Week, call: Call) -> Bool {
  call.span.start < week.now
    and if week.lost.has(call.request) {
      week.promised_backups.has(call) and week.now < call.span.end
    } else {
      week.promised_calls.has(call)
    }
}

// The calls can all take place together. Nothing is asked of a made one, but the others have to
// leave it what it holds.
pub spec fn are_safe(week: Week, calls: [Call]) -> Bool {
  (every call in calls { is_made(week, call) or is_allowed(week, call) })
    and (every j in 0..calls.size {
      every i in 0..j {
        (is_made(week, calls[i]) and is_made(week, calls[j])) or not clash(week, calls[i], calls[j])
      }
    })
    and every time: Int {
      not is_in_new_call(week, calls, time)
        or can_spare(week.bandwidth, load(week, calls, time), time)
    }
}

// One of the calls that isn't made is under way.
pub spec fn is_in_new_call(week: Week, calls: [Call], time: Int) -> Bool {
  any call in calls { call.span.has(time) and not is_made(week, call) }
}

// No request has two promised calls or two backups, their requests are listed, and any lost call
// has begun.
pub spec fn has_sound_promises(week: Week) -> Bool {
  are_for_different_requests(week.promised_calls)
    and are_for_different_requests(week.promised_backups)
    and (every call in week.promised_calls { call.request < week.requests.size })
    and (every backup in week.promised_backups { backup.request < week.requests.size })
    and every call in week.promised_calls {
      call.span.start < week.now or not week.lost.has(call.request)
    }
}

pub spec fn is_booked(calls: [Call], request: Int) -> Bool {
  any call in calls { call.request == request }
}

pub spec fn are_for_different_requests(calls: [Call]) -> Bool {
  every j in 0..calls.size {
    every i in 0..j { calls[i].request != calls[j].request }
  }
}

// No time, room or mode would let the request be added to `calls`.
pub spec fn fits_nowhere(week: Week, calls: [Call], request: Int) -> Bool {
  every call: Call { call.request != request or not fits(week, calls, call) }
}

// The request would fit in an empty plan, or counts as fitting because its call is made.
pub spec fn is_possible(week: Week, request: Int) -> Bool {
  not fits_nowhere(week, [], request)
    or any call: Call { call.request == request and is_made(week, call) }
}

// It's the earliest of its crew member's requests that's possible.
pub spec fn is_first(week: Week, request: Int) -> Bool {
  0 <= request < week.requests.size and is_possible(week, request) and every earlier in 0..request {
    week.requests[earlier].member != week.requests[request].member or not is_possible(week, earlier)
  }
}

// The positions are in order, and none is there twice.
pub spec fn is_rising(requests: [Size]) -> Bool {
  every j in 0..requests.size {
    every i in 0..j { requests[i] < requests[j] }
  }
}

// `backup` is a later try at the same request as one of `calls`.
pub spec fn backs_up(backup: Call, calls: [Call]) -> Bool {
  any call in calls {
    call.request == backup.request and call.span.end <= backup.span.start
  }
}

// No time after the call is left for its request, beside `held`.
pub spec fn has_no_later_place(week: Week, held: [Call], call: Call) -> Bool {
  every place: Call {
    place.request != call.request or place.span.start < call.span.end or not fits(week, held, place)
  }
}

pub proof fn is_not_past(week: Week, call: Call) {
  about is_allowed(week, call)
  claim if is_allowed(week, call) { call.span.start >= week.now }

  prove call.span.has(call.span.start)
}

pub proof fn clashes_with_itself(week: Week, calls: [Call], call: Call) {
  require fits(week, calls, call)
  claim not calls.has(call)
}

pub proof fn adding_is_safe(week: Week, calls: [Call], call: Call) {
  require are_safe(week, calls), fits(week, calls, call)
  claim are_safe(week, calls + [call])
}

pub proof fn removing_is_safe(week: Week, calls: [Call], at: Int) {
  require are_safe(week, calls), 0 <= at < calls.size
  claim are_safe(week, calls.without(at))
  claim if is_allowed(week, calls[at]) { fits(week, calls.without(at), calls[at]) }
}

// `few` has some of `many`, in any order.
pub spec fn is_part_of(few: [Call], many: [Call]) -> Bool {
  are_for_different_requests(few) and every call in few { many.has(call) }
}

pub proof fn part_is_lighter(week: Week, few: [Call], many: [Call]) {
  require is_part_of(few, many)
  claim every time: Int { load(week, few, time) <= load(week, many, time) }
  decreases few.size

  if few.last() is some(last) and many.find_where(call => call == last) is some(at) {
    part_is_lighter(week, few[..few.size - 1], many.without(at))
  }
}

pub proof fn part_is_no_obstacle(week: Week, few: [Call], many: [Call]) {
  require is_part_of(few, many)
  claim if are_safe(week, many) { are_safe(week, few) }
  claim every call: Call {
    if fits(week, many, call) { fits(week, few, call) }
  }

  claim every request: Int {
    if fits_nowhere(week, few, request) { fits_nowhere(week, many, request) }
  }

  part_is_lighter(week, few, many)
}

pub proof fn leaving_out_is_safe(week: Week, before: [Call], left_out: [Call], after: [Call]) {
  require are_safe(week, before + left_out + after)
  claim are_safe(week, before + after) and are_safe(week, before + left_out)

  prove every time: Int {
    load(week, before + after, time) <= load(week, before + left_out + after, time)
  }
}

pub proof fn adding_opens_nothing(week: Week, calls: [Call], more: [Call]) {
  claim every call: Call {
    if fits(week, calls + more, call) { fits(week, calls, call) }
  }

  claim every request: Int {
    if fits_nowhere(week, calls, request) { fits_nowhere(week, calls + more, request) }
  }

  claim every call: Call {
    if has_no_later_place(week, calls, call) { has_no_later_place(week, calls + more, call) }
  }
}

// A call that isn't made fits beside any of the others that it's safe with.
pub proof fn fits_beside_the_rest(week: Week, all: [Call], others: [Call], call: Call) {
  require are_safe(week, all), all.has(call), not is_made(week, call)
  require is_part_of(others, all), not others.has(call)
  claim fits(week, others, call)

  if all.find_where(other => other == call) is some(at) {
    removing_is_safe(week, all, at)
    part_is_no_obstacle(week, others, all.without(at))
  }
}

pub proof fn calls_to_come_do_no_harm(week: Week, calls: [Call]) {
  spec to_come = calls.filter(call => call.span.start >= week.now)

  require are_safe(week, calls)

  claim every call in to_come { is_allowed(week, call) }
  claim every call in to_come {
    every activity in week.crew[call.member].timeline {
      if activity.kind is :sleep | :work { not overlap(call.span, activity.span) }
    }
  }

  claim every call in to_come {
    every outage in week.outages { not overlap(call.span, outage) }
  }

  claim every call in to_come {
    every booking in week.rooms[call.room].bookings { not overlap(call.span, booking) }
  }

  claim every figure in week.bandwidth {
    every time: Int {
      if figure.span.has(time) and any call in to_come { call.span.has(time) } {
        load(week, calls, time) <= figure.kbps
      }
    }
  }
}
