// Finds the windows where a request fits, fits_nowhere, given the calls that are already booked.

import ./bandwidth
import ./calls { Call, clash, fits }
import ./spans { Span, all_time, are_apart, covers }
import ./week { Bandwidth, Mode, Request, Week }

// What's worked out once for a request, since the search asks about it many times.
type Prospect {
  // When both ends can talk and the link is up.
  open: List<Span>,
  // The bandwidth figures for that time, which is usually a small part of the week.
  figures: List<Bandwidth>,
  birthdays: List<Span>,
}

spec fn Prospect.is_right(self, week: Week, request: Int) -> Bool {
  bandwidth.agree(@figures, week.bandwidth, @open) and every time: Int {
    covers(@open, time) == (week.can_both_talk(request, time) and week.has_link(time))
  }
}

fn Prospect.new(week: Week, request: Size) -> Prospect {
  require request < week.requests.size
  claim result.is_right(week, request)

  open = week.open_time(request)
  figures = bandwidth.figures_for(week.bandwidth, open)
  birthdays = week.families[week.requests[request].family].birthdays_in(week.period)
  Prospect { open, figures, birthdays }
}

pub type Finder { pub readonly week: read Week, prospects: List<Prospect> }
  claim @prospects.size == @week.requests.size
  claim every request, prospect in @prospects { prospect.is_right(@week, request) }

pub fn Finder.new(week: Week) -> Finder {
  claim identical(result.week, week)

  Finder {
    week,
    prospects: List.filled_by(week.requests.size, request => Prospect.new(week, request)),
  }
}

// Whether the request's family has a birthday in the week.
pub fn Finder.has_birthday(self, request: Size) -> Bool {
  require request < @week.requests.size

  not @prospects[request].birthdays.is_empty()
}

// Scores how far a call falls short of what was hoped for, so the lowest is the best. A voice call
// on a birthday beats video on another day.
pub fn Finder.shortfall(self, call: Call) -> u8 {
  require call.request < @week.requests.size

  is_on_birthday =
    @prospects[call.request].birthdays.any(day => day.start <= call.span.start < day.end)
  misses_birthday = @has_birthday(call.request) and not is_on_birthday
  misses_video = call.mode is :voice and @week.requests[call.request].preference.allows(:video)
  (if misses_birthday { 2 } else { 0 }) + (if misses_video { 1 } else { 0 })
}

// Returns the best place for a request inside `within`, or none if it fits nowhere there.
pub fn Finder.best(self, calls: [Call], request: Size, within: Span = all_time) -> Call? {
  require request < @week.requests.size
  claim if result is some(call) { is_for(call, request, within) and fits(@week, calls, call) }
  claim if result is none {
    every call: Call {
      not is_for(call, request, within) or not fits(@week, calls, call)
    }
  }

  @options(calls, request, within).min_by(call => (@shortfall(call), call.span.start))
}

pub spec fn is_for(call: Call, request: Int, within: Span) -> Bool {
  call.request == request and within.start <= call.span.start and call.span.end <= within.end
}

// Returns the places that are worth comparing, in each mode and room.
pub fn Finder.options(self, calls: [Call], request: Size, within: Span) -> List<Call> {
  require request < @week.requests.size
  claim every call in result { is_for(call, request, within) and fits(@week, calls, call) }
  claim if result.is_empty() {
    every call: Call {
      not is_for(call, request, within) or not fits(@week, calls, call)
    }
  }

  @options_in(calls, request, within, :video) + @options_in(calls, request, within, :voice)
}

fn Finder.options_in(self, calls: [Call], request: Size, within: Span, mode: Mode) -> List<Call> {
  require request < @week.requests.size
  claim every call in result { is_for(call, request, within) and fits(@week, calls, call) }
  claim if result.is_empty() {
    every call: Call {
      not is_for(call, request, within) or call.mode != mode or not fits(@week, calls, call)
    }
  }

  asked = @week.requests[request]
  var options = List<Call>()
  if not asked.preference.allows(mode) { return options }

  prospect = @prospects[request]
  usable = within.shared(prospect.open, bandwidth.spare_time(@week, prospect.figures, calls, mode))
  for room in 0..@week.rooms.size {
    invariant every call in options { is_for(call, request, within) and fits(@week, calls, call) }
    invariant if options.is_empty() {
      every call: Call {
        not is_for(call, request, within)
          or call.mode != mode
          or call.room >= room
          or not fits(@week, calls, call)
      }
    }

    taken = @week.rooms[room].bookings + held_against(@week, calls, request, room)
    places = placements(within.join(usable, taken), asked.seconds, prospect.birthdays)
    prove every span in places {
      span.has(span.start)
        and span.has(span.end - 1)
        and within.has(span.start)
        and within.has(span.end - 1)
    }

    options.append(places.map(span => Call {
      request,
      member: asked.member,
      family: asked.family,
      room,
      mode,
      span,
    }))
  }

  options
}

// Returns the time that `calls` take away from a request in one room.
fn held_against(week: Week, calls: [Call], request: Size, room: Size) -> List<Span> {
  require request < week.requests.size
  claim every call: Call {
    if call.member == week.requests[request].member
        and call.family == week.requests[request].family
        and call.room == room {
      (any other in calls { clash(week, other, call) })
        == (any time: Int { call.span.has(time) and covers(result, time) })
    }
  }

  calls.map(other => held_by(week, other, week.requests[request], room))
}

// Returns the time that one call takes away from a request in one room, which may be empty.
fn held_by(week: Week, other: Call, asked: Request, room: Size) -> Span {
  claim every call: Call {
    if call.member == asked.member and call.family == asked.family and call.room == room {
      clash(week, other, call) == any time: Int { call.span.has(time) and result.has(time) }
    }
  }

  (same_member, same_family) = (other.member == asked.member, other.family == asked.family)
  if other.room != room and not same_member and not same_family { return Span { start: 0, end: 0 } }

  gap = if same_member and same_family { week.spacing } else { 0 }
  held = all_time.clip(other.span.start - gap, other.span.end + gap)

  // If two spans overlap at all, they overlap where the later one starts.
  prove every call: Call {
    first = max(call.span.start, held.start)
    (call.span.start < other.span.end + gap and other.span.start < call.span.end + gap)
      == (call.span.has(first) and held.has(first))
  }

  held
}

// Returns spans of the given length at each end of a window, and where a birthday begins in one.
// The late end is never a request's own choice, but it can leave room for someone else's call.
fn placements(windows: [Span], seconds: spans.Time, birthdays: [Span]) -> List<Span> {
  proved require are_apart(windows)
  claim every span in result {
    span.end - span.start == seconds and spans.is_inside(span, windows)
  }

  claim if result.is_empty() {
    every span: Span {
      if span.end - span.start == seconds > 0 { not spans.is_inside(span, windows) }
    }
  }

  prove every span: Span {
    if span.start < span.end and spans.is_inside(span, windows) {
      any window in windows { window.start <= span.start and span.end <= window.end }
    }
  } by {
    spans.is_in_one_window(span, windows)
  }

  var places = List<Span>()
  for at, window in windows {
    invariant if places.is_empty() {
      every short in windows[..at] { short.length() < seconds }
    }

    if window.length() < seconds { continue }
    latest = window.end - seconds
    midnights = birthdays.map(day => day.start).filter(start => window.start < start <= latest)
    places.push(Span { start: window.start, end: window.start + seconds })
    places.append(midnights.map(start => Span { start, end: start + seconds }))
    if latest > window.start { places.push(Span { start: latest, end: window.end }) }
  }

  places
}
