// What all the tests share, and small weeks for the tests in this folder. The weeks for the tests
// of whole plans are in tests/example_weeks.tests.

import /homecall
import ./calls { Call }
import ./family { Family }
import ./spans { Span, Time }
import ./week { Activity, Bandwidth, CrewMember, Request, Room, Week }

pub fn span(start: Time, end: Time) -> Span { Span { start, end } }

// The first two days of 1970, so that a test's times can be small numbers.
const two_days = Span { start: 0, end: 2 * 86_400 }

pub fn family_free(take available: List<Span>) -> Family {
  Family { available, utc_offset: 0, clock_changes: [], birthdays: [] }
}

pub fn asks(member: Size, family: Size) -> Request {
  Request { member, family, seconds: 10, preference: :video_or_voice }
}

// Ten seconds of video in the first room.
pub fn short_call(week: Week, request: Size, start: Time) -> Call {
  Request { member, family, .. } = week.requests[request]
  Call { request, member, family, room: 0, mode: :video, span: span(start, start + 10) }
}

// A week in which each crew member asks for ten seconds with their own family, who are available
// at the times given. There's one room, and nothing else is in the way.
pub fn week_of(available: [List<Span>]) -> Week {
  member = CrewMember {
    timeline: [Activity { span: two_days, kind: :free }],
    last_call_was_lost: false,
    last_spoke: 0,
  }

  Week {
    period: two_days,
    crew: List.filled(available.size, member),
    families: available.map(times => family_free(times)),
    requests: List.filled_by(available.size, i => asks(i, i)),
    rooms: [Room { bookings: [] }],
    coverage: [two_days],
    outages: [],
    bandwidth: [Bandwidth { span: two_days, kbps: 1000 }],
    video_kbps: 100,
    voice_kbps: 10,
    spacing: 0,
  }
}

// Returns the plan, with its calls and their hard stops in the order of their requests. No search
// may give up.
pub fn planned(week: Week) -> homecall.Plan {
  plan = homecall.plan(week)
  expect plan.gave_up.is_empty()
  order = List.filled_by(plan.calls.size, i => i).sorted_by(i => plan.calls[i].request)
  homecall.Plan {
    ..plan,
    calls: order.map(i => plan.calls[i]),
    hard_stops: order.map(i => plan.hard_stops[i]),
  }
}

// Returns when each request's call starts, in the order of the requests. No search may give up.
pub fn starts(week: Week) -> List<Int?> {
  calls = planned(week).calls
  List.filled_by(week.requests.size, i => calls.first_where(call => call.request == i)?.span.start)
}
