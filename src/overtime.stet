// Works out how long each call may run over, once the calls and backups are settled.

import ./bandwidth
import ./calls { Call, can_spare, load, rate }
import ./finder { Finder }
import ./spans { Span, Time, covers }
import ./turns
import ./week { Week }

// Returns the calls as they'd be if each went on until its hard stop.
pub spec fn at_longest(calls: [Call], stops: [Time]) -> [Call] {
  range_list(0, calls.size).map(i => until(calls[i], stops.get(i) else 0))
}

spec fn until(call: Call, stop: Time) -> Call {
  Call { ..call, span: Span { start: call.span.start, end: max(call.span.end, stop) } }
}

// The week has the call's crew member, family and room.
spec fn is_listed(week: Week, call: Call) -> Bool {
  call.member < week.crew.size and call.family < week.families.size and call.room < week.rooms.size
}

// The week lets the call go on at `time`, if other calls and bandwidth are left aside.
spec fn is_open(week: Week, call: Call, time: Int) -> Bool {
  is_listed(week, call)
    and time < week.period.end
    and week.crew[call.member].is_free(time)
    and week.families[call.family].is_available(time)
    and week.has_link(time)
    and not covers(week.rooms[call.room].bookings, time)
}

spec fn are_rivals(a: Call, b: Call) -> Bool {
  a.room == b.room or a.member == b.member or a.family == b.family
}

// The call could be under way at `time`, on top of `held`.
spec fn can_go_on(week: Week, held: [Call], call: Call, time: Int) -> Bool {
  is_open(week, call, time)
    and (every other in held { not (other.span.has(time) and are_rivals(other, call)) })
    and can_spare(week.bandwidth, load(week, held, time) + rate(week, call.mode), time)
}

// The call at position `at` breaks no rule at `time`, beside the rest of `held`.
spec fn is_safe_at(week: Week, held: [Call], at: Int, time: Int) -> Bool {
  0 <= at < held.size
    and is_open(week, held[at], time)
    and (every i, other in held {
      i == at or not (other.span.has(time) and are_rivals(other, held[at]))
    })
    and can_spare(week.bandwidth, load(week, held, time), time)
}

// `held` begins with `calls` at their longest, and none of them breaks a rule in its overtime.
pub spec fn is_safe(week: Week, calls: [Call], held: [Call]) -> Bool {
  calls.size <= held.size and every at, call in calls {
    every time: Int {
      if call.span.end <= time < held[at].span.end { is_safe_at(week, held, at, time) }
    }
  }
}

// The call has ended, has all of its overtime, or couldn't go on for a second after `stop`.
pub spec fn has_to_stop(week: Week, held: [Call], call: Call, stop: Int) -> Bool {
  call.span.end <= week.now
    or stop == call.span.end + week.overtime
    or not can_go_on(week, held, call, stop)
}

// Returns when each of `calls` has to hang up. They take their overtime in order of favor, and hold
// it against the rest, so all of them can go on until their hard stops.
pub fn hard_stops(finder: Finder, calls: [Call], backups: [Call]) -> List<Time> {
  spec week = finder.week
  proved require every call in calls { call.request < week.requests.size and is_listed(week, call) }

  spec longest = at_longest(calls, result) + backups
  claim result.size == calls.size
  claim every i, call in calls { call.span.end <= result[i] <= call.span.end + week.overtime }
  claim every i, call in calls { call.span.end > week.now or result[i] == call.span.end }
  claim is_safe(week, calls, longest)
  claim every i, call in calls { has_to_stop(week, longest, call, result[i]) }

  var held = calls + backups
  order = turns.positions_in_order(finder, calls)
  for done, at in order {
    invariant held.size == calls.size + backups.size and held[calls.size..] == backups
    invariant every i, call in calls {
      held[i] == until(call, held[i].span.end)
        and held[i].span.end <= call.span.end + week.overtime
        and (held[i] == call or (order[..done].has(i) and call.span.end > week.now))
    }

    // Those that have had their turns are safe together, and still couldn't go on any longer.
    invariant is_safe(week, calls, held)
    invariant every i in order[..done] { has_to_stop(week, held, calls[i], held[i].span.end) }

    stop = hard_stop(finder.week, held, calls[at])
    spec before = held
    proof running_over_is_safe(week, calls, held, at, stop)
    held[at].span.end = stop
    prove held == before.with_item_at(at, until(calls[at], stop))
  }

  stops = held[..calls.size].map(call => call.span.end)
  prove at_longest(calls, stops) == held[..calls.size]
  prove at_longest(calls, stops) + backups == held
  stops
}

// Returns the first moment from the call's end on at which it can't go on beside `held`.
fn hard_stop(week: Week, held: [Call], call: Call) -> Time {
  proved require is_listed(week, call)
  claim call.span.end <= result <= call.span.end + week.overtime
  claim call.span.end > week.now or result == call.span.end
  claim every time: Int {
    if call.span.end <= time < result { can_go_on(week, held, call, time) }
  }

  claim has_to_stop(week, held, call, result)

  end = call.span.end
  latest = min(end + week.overtime, week.period.end)
  if end <= week.now or latest <= end { return end }

  extra = Span { start: end, end: latest }
  blocked = closed_time(week, call, extra) + held_by_rivals(held, call)

  // Bandwidth takes the longest to work out, so it's only done for the time that's left.
  open = Span { start: end, end: first_blocked(extra, blocked) }
  spare = bandwidth.spare_time(week, week.bandwidth, held, open, call.mode)
  first_blocked(open, open.minus(spare))
}

// Returns spans that cover the parts of `within` that the week itself rules out for the call.
fn closed_time(week: Week, call: Call, within: Span) -> List<Span> {
  proved require is_listed(week, call) and within.end <= week.period.end
  claim every time: Int {
    if within.has(time) { covers(result, time) != is_open(week, call, time) }
  }

  within.minus(week.crew[call.member].free_in(within))
    + within.minus(week.families[call.family].available_in(within))
    + within.minus(week.coverage)
    + week.outages
    + week.rooms[call.room].bookings
}

// Returns the time in which any of `held` has the call's room, crew member or family.
fn held_by_rivals(held: [Call], call: Call) -> List<Span> {
  claim every time: Int {
    covers(result, time) == any other in held { other.span.has(time) and are_rivals(other, call) }
  }

  held
    .filter(
      other => other.room == call.room or other.member == call.member or other.family == call.family
    )
    .map(other => other.span)
}

// Returns the first moment of `span` that's in one of `blocked`, or else its end.
fn first_blocked(span: Span, blocked: [Span]) -> Time {
  claim result == span.end or (span.has(result) and covers(blocked, result))
  claim every time: Int {
    if span.start <= time < result { not covers(blocked, time) }
  }

  var first = span.end
  for block in blocked {
    start = max(block.start, span.start)
    if start < block.end { first = min(first, start) }
  }

  first
}

proof fn running_over_is_safe(week: Week, calls: [Call], held: [Call], at: Size, stop: Time) {
  require is_safe(week, calls, held), at < calls.size, held[at] == calls[at]
  require every i, call in calls { held[i].span.start == call.span.start }
  require every time: Int {
    if calls[at].span.end <= time < stop { can_go_on(week, held, calls[at], time) }
  }

  spec after = held.with_item_at(at, until(calls[at], stop))
  claim is_safe(week, calls, after)
  claim every call: Call {
    every time: Int {
      if can_go_on(week, after, call, time) { can_go_on(week, held, call, time) }
    }
  }
}
