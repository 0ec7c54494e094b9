// What all the tests share, and small weeks for the tests in this folder. The weeks for the tests
// of whole plans are in tests/example_weeks.tests.

import random
import /homecall
import ./calls { Call }
import ./family { Family }
import ./spans { Span, Time }
import ./week { Activity, Bandwidth, CrewMember, Request, Room, Week }

pub fn span(start: Time, end: Time) -> Span { Span { start, end } }

// The first two days of 1970, so that a test's times can be small numbers.
const two_days = Span { start: 0, end: 2 * 86_400 }

pub fn family_free(take available: List<Span>) -> Family {
  Family { available, utc_offset: 0, clock_changes: [], birthdays: [] }
}

pub fn asks(member: Size, family: Size) -> Request {
  Request { member, family, seconds: 10, preference: :video_or_voice }
}

// Ten seconds of video in the first room.
pub fn short_call(week: Week, request: Size, start: Time) -> Call {
  Request { member, family, .. } = week.requests[request]
  Call { request, member, family, room: 0, mode: :video, span: span(start, start + 10) }
}

// A week in which each crew member asks for ten seconds with their own family, who are available
// at the times given. There's one room, and nothing else is in the way.
pub fn week_of(available: [List<Span>]) -> Week {
  member = CrewMember {
    timeline: [Activity { span: two_days, kind: :free }],
    last_call_was_lost: false,
    last_spoke: 0,
  }

  Week {
    period: two_days,
    crew: List.filled(available.size, member),
    families: available.map(times => family_free(times)),
    requests: List.filled_by(available.size, i => asks(i, i)),
    rooms: [Room { bookings: [] }],
    coverage: [two_days],
    outages: [],
    bandwidth: [Bandwidth { span: two_days, kbps: 1000 }],
    video_kbps: 100,
    voice_kbps: 10,
    spacing: 0,
  }
}

// How `pack` draws a week. The lengths and the slack are numbers of ticks.
pub data Packing {
  start: Time,
  seconds_a_tick: Int,
  shortest: Int,
  longest: Int,
  // The most that a family's hours reach past each end of its call.
  max_slack: Int,
  // Whether the link may drop for a second between two calls.
  has_gaps: Bool = false,
}

// Lays the week's calls end to end in some order, with a relay pass for each and no other coverage.
// Each request's own family is available at its call's time and more, so they only just fit.
pub fn pack(edit rng: random.Rng, edit week: Week, packing: Packing) {
  Packing { seconds_a_tick, shortest, longest, max_slack, .. } = packing
  var calls = List<(Time, Span)>(), start = packing.start
  week.coverage = []
  for _ in 0..week.requests.size {
    end = start + seconds_a_tick * (shortest + rng.below(longest - shortest + 1))
    before = seconds_a_tick * rng.below(max_slack + 1)
    after = seconds_a_tick * rng.below(max_slack + 1)
    calls.push((end - start, span(start - before, end + after)))
    week.coverage.push(span(start, end))
    start = if packing.has_gaps { end + rng.below(2) } else { end }
  }

  rng.shuffle(edit calls)
  for i, (seconds, hours) in calls {
    week.requests[i].seconds = seconds
    week.families[i].available = [hours]
  }
}

// Returns the plan, with its calls and their hard stops in the order of their requests. No search
// may give up.
pub fn planned(week: Week) -> homecall.Plan {
  plan = homecall.plan(week)
  expect plan.gave_up.is_empty()
  order = List.filled_by(plan.calls.size, i => i).sorted_by(i => plan.calls[i].request)
  homecall.Plan {
    ..plan,
    calls: order.map(i => plan.calls[i]),
    hard_stops: order.map(i => plan.hard_stops[i]),
  }
}

// Returns when each request's call starts, in the order of the requests. No search may give up.
pub fn starts(week: Week) -> List<Int?> {
  calls = planned(week).calls
  List.filled_by(week.requests.size, i => calls.first_where(call => call.request == i)?.span.start)
}
