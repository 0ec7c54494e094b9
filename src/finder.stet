// Finds the windows where a request fits, given the calls that are already booked.

import ./bandwidth
import ./calls as rules {
  Call, are_for_different_requests, are_safe, can_spare, clash, fits, is_allowed, load, rate,
}
import ./favor { has_birthday, is_better, is_birthday, is_preferred }
import ./spans { Span, all_time, are_apart, covers }
import ./week { Bandwidth, Mode, Request, Week }

// What's worked out once for a request, since the search asks about it many times.
type Prospect {
  // When both ends can talk and the link could carry their call alone, in each mode.
  video_time: List<Span>,
  voice_time: List<Span>,
  // The bandwidth figures and each room's bookings for when they can talk, which is usually a small
  // part of what the caller passed.
  figures: List<Bandwidth>,
  bookings: List<List<Span>>,
  birthdays: List<Span>,
}

spec fn Prospect.is_right(self, week: Week, request: Int) -> Bool {
  (every time: Int {
    covers(@video_time, time) == is_usable(week, [], request, :video, time)
  })
    and (every time: Int {
      covers(@voice_time, time) == is_usable(week, [], request, :voice, time)
    })
    and bandwidth.agree(@figures, week.bandwidth, @video_time)
    and bandwidth.agree(@figures, week.bandwidth, @voice_time)
    and @bookings.size == week.rooms.size
    and (every room, booked in @bookings {
      every time: Int {
        if week.can_both_talk(request, time) and week.has_link(time) {
          covers(booked, time) == covers(week.rooms[room].bookings, time)
        }
      }
    })
    and are_apart(@birthdays)
    and every time: Int { covers(@birthdays, time) == is_birthday(week, request, time) }
}

// Both ends can talk, and the link can carry their call in `mode` on top of `calls`.
spec fn is_usable(week: Week, calls: [Call], request: Int, mode: Mode, time: Int) -> Bool {
  week.can_both_talk(request, time)
    and week.has_link(time)
    and can_spare(week.bandwidth, load(week, calls, time) + rate(week, mode), time)
}

fn Prospect.new(week: Week, request: Size) -> Prospect {
  require request < week.requests.size
  claim result.is_right(week, request)

  open = week.open_time(request)
  figures = bandwidth.figures_for(week.bandwidth, open)
  bookings = week.rooms.map(room => room.bookings_for(open))
  birthdays = week.families[week.requests[request].family].birthdays_in(week.period)
  video_time =
    week.period.shared(open, bandwidth.spare_time(week, figures, [], week.period, :video))
  voice_time =
    week.period.shared(open, bandwidth.spare_time(week, figures, [], week.period, :voice))
  Prospect { video_time, voice_time, figures, bookings, birthdays }
}

// Returns the time in `within` that would suit a call, if rooms and people were left aside. A
// search asks at every step, so this only works through the figures that meet one of `calls`.
fn Prospect.usable_time(
  self,
  week: Week,
  calls: [Call],
  request: Size,
  within: Span,
  mode: Mode,
) -> List<Span> {
  proved require @is_right(week, request)
  claim every time: Int {
    covers(result, time) == (within.has(time) and is_usable(week, calls, request, mode, time))
  }

  alone = if mode is :video { @video_time } else { @voice_time }
  busy = within.shared(alone, calls.map(call => call.span))
  prove every time: Int {
    if within.has(time) and covers(alone, time) and not covers(busy, time) {
      load(week, calls, time) == 0
    }
  }

  if busy.is_empty() { return within.join(alone, []) }

  figures = bandwidth.figures_for(@figures, busy)
  spare = bandwidth.spare_time(week, figures, calls, week.period, mode)
  within.join(alone, within.join(busy, spare))
}

fn Prospect.is_birthday(self, time: spans.Time) -> Bool {
  @birthdays.any(day => day.start <= time < day.end)
}

fn Prospect.can_start_on_birthday(self, week: Week, request: Size) -> Bool {
  require request < week.requests.size
  proved require @is_right(week, request)
  claim result == has_birthday(week, request)

  not @birthdays.is_empty()
    and Mode.all.any(
      mode => @options_in(week, [], request, all_time, mode)
        .any(call => @is_birthday(call.span.start))
    )
}

pub type Finder {
  pub readonly week: read Week,
  // The standing calls, as carryover.stet has it. Every place that's found is beside these too.
  pub readonly standing: List<Call>,
  prospects: Frozen<List<Prospect>>,
  birthday_favors: List<Bool>,
}
  claim are_safe(@week, @standing)
  claim @prospects.value.size == @week.requests.size
    and @birthday_favors.size == @week.requests.size
  claim every request, prospect in @prospects.value { prospect.is_right(@week, request) }
  claim every request, is_favored in @birthday_favors { is_favored == has_birthday(@week, request) }

pub fn Finder.new(week: Week) -> Finder {
  claim identical(result.week, week) and result.standing == []

  prospects = List.filled_by(week.requests.size, request => Prospect.new(week, request))
  birthday_favors = List.filled_by(
    week.requests.size,
    request => prospects[request].can_start_on_birthday(week, request),
  )
  Finder { week, standing: [], prospects: Frozen.of(prospects), birthday_favors }
}

// Returns a finder for the time that `calls` leave. Favor still goes by an empty plan.
pub fn Finder.around(self, calls: [Call]) -> Finder {
  proved require are_safe(@week, @standing + calls)
  claim identical(result.week, @week) and result.standing == @standing + calls

  Finder { ..self, standing: @standing + calls }
}

// The call could be added to `calls` and the standing ones.
pub spec fn Finder.fits(self, calls: [Call], call: Call) -> Bool {
  fits(@week, @standing + calls, call)
}

// The calls can all take place, beside the standing ones.
pub spec fn Finder.are_safe(self, calls: [Call]) -> Bool {
  are_safe(@week, @standing + calls) and every call in calls { is_allowed(@week, call) }
}

// The calls are safe, and each is for a different one of `wanted`.
pub spec fn Finder.is_sound(self, wanted: [Size], calls: [Call]) -> Bool {
  @are_safe(calls)
    and are_for_different_requests(calls)
    and every call in calls { wanted.has(call.request) }
}

// They'd be sound if `more` stood too.
pub spec fn Finder.is_sound_beside(self, more: [Call], wanted: [Size], calls: [Call]) -> Bool {
  are_safe(@week, @standing + more + calls)
    and are_for_different_requests(calls)
    and every call in calls { wanted.has(call.request) and is_allowed(@week, call) }
}

pub proof fn Finder.adding_is_safe(self, calls: [Call], call: Call) {
  require @are_safe(calls), @fits(calls, call)
  claim @are_safe(calls + [call])
}

pub proof fn Finder.removing_is_safe(self, calls: [Call], at: Size) {
  require @are_safe(calls), at < calls.size
  claim @are_safe(calls.without(at)) and @fits(calls.without(at), calls[at])

  rules.removing_is_safe(@week, @standing + calls, @standing.size + at)
}

// Whether the request's call could start on a birthday, in an empty plan.
pub fn Finder.has_birthday(self, request: Size) -> Bool {
  require request < @week.requests.size

  claim result == has_birthday(@week, request)

  @birthday_favors[request]
}

// Scores how far a call falls short of what was hoped for, so the lowest is the best. A voice call
// on a birthday beats video on another day.
pub fn Finder.shortfall(self, call: Call) -> u8 {
  require call.request < @week.requests.size

  claim result == exact_shortfall(@week, call)

  is_on_birthday = @prospects.value[call.request].is_birthday(call.span.start)
  misses_birthday = @has_birthday(call.request) and not is_on_birthday
  misses_video = call.mode is :voice and @week.requests[call.request].preference.allows(:video)
  (if misses_birthday { 2 } else { 0 }) + (if misses_video { 1 } else { 0 })
}

pub spec fn exact_shortfall(week: Week, call: Call) -> Int {
  misses_birthday =
    has_birthday(week, call.request) and not is_birthday(week, call.request, call.span.start)
  misses_video = call.mode is :voice
    and week.requests.get(call.request) is some(asked)
    and asked.preference != :voice_only
  (if misses_birthday { 2 } else { 0 }) + (if misses_video { 1 } else { 0 })
}

// Shortfalls rank a request's places as the rules do.
pub proof fn lower_is_better(week: Week, a: Call, b: Call) {
  about exact_shortfall(week, a), exact_shortfall(week, b)

  require a.request == b.request, fits(week, [], a), fits(week, [], b)

  claim is_better(week, a, b) == (exact_shortfall(week, a) < exact_shortfall(week, b))
}

// Returns the best place for a request inside `within`, or none if it fits nowhere there.
pub fn Finder.best(self, calls: [Call], request: Size, within: Span = all_time) -> Call? {
  require request < @week.requests.size
  claim if result is some(call) { is_for(call, request, within) and @fits(calls, call) }
  claim if result is none {
    every call: Call { not is_for(call, request, within) or not @fits(calls, call) }
  }

  claim if result is some(best) {
    every call: Call {
      if is_for(call, request, within) and @fits(calls, call) {
        not is_preferred(@week, call, best)
      }
    }
  }

  @options(calls, request, within).min_by(call => (@shortfall(call), call.span.start))
}

// Whether the call fits just as it is.
pub fn Finder.can_add(self, calls: [Call], call: Call) -> Bool {
  require call.request < @week.requests.size
  claim result == @fits(calls, call)

  @options(calls, call.request, call.span).has(call)
}

// Whether the link could carry another call in `mode` at any time during `call`, which has to fit.
pub fn Finder.can_share_link(self, calls: [Call], call: Call, mode: Mode) -> Bool {
  require call.request < @week.requests.size

  figures = bandwidth.figures_for(@prospects.value[call.request].figures, [call.span])
  not bandwidth.spare_time(@week, figures, @standing + calls + [call], call.span, mode).is_empty()
}

pub spec fn is_for(call: Call, request: Int, within: Span) -> Bool {
  call.request == request and within.start <= call.span.start and call.span.end <= within.end
}

// One of `options` is in the call's mode and room, is no later, and is on a birthday if the call
// is.
spec fn is_matched(week: Week, call: Call, options: [Call]) -> Bool {
  any option in options {
    option.mode == call.mode
      and option.room == call.room
      and option.span.start <= call.span.start
      and (is_birthday(week, call.request, option.span.start)
        or not is_birthday(week, call.request, call.span.start))
  }
}

// Returns the places that are worth comparing, in order of mode, room and time.
pub fn Finder.options(self, calls: [Call], request: Size, within: Span) -> List<Call> {
  require request < @week.requests.size
  claim every call in result { is_for(call, request, within) and @fits(calls, call) }
  claim if result.is_empty() {
    every call: Call { not is_for(call, request, within) or not @fits(calls, call) }
  }

  claim every call: Call {
    if is_for(call, request, within) and @fits(calls, call) { is_matched(@week, call, result) }
  }

  (prospect, others) = (@prospects.value[request], @standing + calls)
  prospect.options_in(@week, others, request, within, :video)
    + prospect.options_in(@week, others, request, within, :voice)
}

fn Prospect.options_in(
  self,
  week: Week,
  calls: [Call],
  request: Size,
  within: Span,
  mode: Mode,
) -> List<Call> {
  require request < week.requests.size
  proved require @is_right(week, request)
  claim every call in result { is_for(call, request, within) and fits(week, calls, call) }
  claim every call: Call {
    if is_for(call, request, within) and call.mode == mode and fits(week, calls, call) {
      is_matched(week, call, result)
    }
  }

  asked = week.requests[request]
  var options = List<Call>()
  if not asked.preference.allows(mode) { return options }

  usable = @usable_time(week, calls, request, within, mode)
  for room in 0..week.rooms.size {
    invariant every call: Call {
      if is_for(call, request, within)
          and call.mode == mode
          and call.room < room
          and fits(week, calls, call) {
        is_matched(week, call, options)
      }
    }

    options.append(@options_in_room(week, calls, request, within, mode, room, usable))
  }

  options
}

// `usable` is the time in `within` that would suit the call, if rooms and people were left aside.
fn Prospect.options_in_room(
  self,
  week: Week,
  calls: [Call],
  request: Size,
  within: Span,
  mode: Mode,
  room: Size,
  usable: [Span],
) -> List<Call> {
  require request < week.requests.size and room < week.rooms.size
  proved require @is_right(week, request)
  proved require week.requests[request].preference.allows(mode)
  proved require every time: Int {
    covers(usable, time) == (within.has(time) and is_usable(week, calls, request, mode, time))
  }

  claim every call in result { is_for(call, request, within) and fits(week, calls, call) }
  claim every call: Call {
    if is_for(call, request, within)
        and call.mode == mode
        and call.room == room
        and fits(week, calls, call) {
      is_matched(week, call, result)
    }
  }

  asked = week.requests[request]
  taken = @bookings[room] + held_against(week, calls, request, room)
  windows = within.join(usable, taken)
  places = placements(windows, asked.seconds, @birthdays)
  prove every span in places {
    span.has(span.start)
      and span.has(span.end - 1)
      and within.has(span.start)
      and within.has(span.end - 1)
  }

  places.map(span => Call { request, member: asked.member, family: asked.family, room, mode, span })
}

// Returns the time that `calls` take away from a request in one room.
fn held_against(week: Week, calls: [Call], request: Size, room: Size) -> List<Span> {
  require request < week.requests.size
  claim every call: Call {
    if call.member == week.requests[request].member
        and call.family == week.requests[request].family
        and call.room == room {
      (any other in calls { clash(week, other, call) })
        == (any time: Int { call.span.has(time) and covers(result, time) })
    }
  }

  calls.map(other => held_by(week, other, week.requests[request], room))
}

// Returns the time that one call takes away from a request in one room, which may be empty.
fn held_by(week: Week, other: Call, asked: Request, room: Size) -> Span {
  claim every call: Call {
    if call.member == asked.member and call.family == asked.family and call.room == room {
      clash(week, other, call) == any time: Int { call.span.has(time) and result.has(time) }
    }
  }

  (same_member, same_family) = (other.member == asked.member, other.family == asked.family)
  if other.room != room and not same_member and not same_family { return Span { start: 0, end: 0 } }

  gap = if same_member and same_family { week.spacing } else { 0 }
  held = all_time.clip(other.span.start - gap, other.span.end + gap)

  // If two spans overlap at all, they overlap where the later one starts.
  prove every call: Call {
    first = max(call.span.start, held.start)
    (call.span.start < other.span.end + gap and other.span.start < call.span.end + gap)
      == (call.span.has(first) and held.has(first))
  }

  held
}

// Returns spans of the given length at each end of a window, and where a birthday begins in one.
// The late end is never a request's own choice, but it can leave room for someone else's call.
fn placements(windows: [Span], seconds: spans.Time, birthdays: [Span]) -> List<Span> {
  proved require are_apart(windows)
  claim every span in result {
    span.end - span.start == seconds and spans.is_inside(span, windows)
  }

  claim every span: Span {
    if span.end - span.start == seconds > 0 and spans.is_inside(span, windows) {
      has_match(span, result, birthdays)
    }
  }

  prove every span: Span {
    if span.start < span.end and spans.is_inside(span, windows) {
      any window in windows { window.start <= span.start and span.end <= window.end }
    }
  } by {
    spans.is_in_one_window(span, windows)
  }

  var places = List<Span>()
  for at, window in windows {
    invariant every span: Span {
      if span.end - span.start == seconds
          and any done in windows[..at] { done.start <= span.start and span.end <= done.end } {
        has_match(span, places, birthdays)
      }
    }

    if window.length() < seconds { continue }
    latest = window.end - seconds
    midnights = birthdays.map(day => day.start).filter(start => window.start < start <= latest)
    places.push(Span { start: window.start, end: window.start + seconds })
    places.append(midnights.map(start => Span { start, end: start + seconds }))
    if latest > window.start { places.push(Span { start: latest, end: window.end }) }
  }

  places
}

// One of `places` is no later than `span`, and starts on a birthday if that does.
spec fn has_match(span: Span, places: [Span], birthdays: [Span]) -> Bool {
  any place in places {
    place.start <= span.start
      and (covers(birthdays, place.start) or not covers(birthdays, span.start))
  }
}
