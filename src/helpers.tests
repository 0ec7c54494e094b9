// What the tests share.

import time
import ./calls { Call }
import ./family { Family }
import ./spans { Span, Time }
import ./week { Activity, Bandwidth, CrewMember, Request, Room, Week }

// Reads a time such as "2027-03-14 09:30".
pub fn at(text: Str) -> Time {
  moment = time.parse("{text.replace(" ", "T")}:00Z") else panic("not a time")
  moment.seconds()
}

pub fn between(start: Str, end: Str) -> Span { Span { start: at(start), end: at(end) } }

pub fn span(start: Time, end: Time) -> Span { Span { start, end } }

// The first two days of 1970, so that a test's times can be small numbers.
pub const period = Span { start: 0, end: 2 * 86_400 }

pub fn family_free(take available: List<Span>) -> Family {
  Family { available, utc_offset: 0, clock_changes: [], birthdays: [] }
}

pub fn asks(member: Size, family: Size) -> Request {
  Request { member, family, seconds: 10, preference: :video_or_voice }
}

// Ten seconds of video in the first room.
pub fn call_at(week: Week, request: Size, start: Time) -> Call {
  Request { member, family, .. } = week.requests[request]
  Call { request, member, family, room: 0, mode: :video, span: span(start, start + 10) }
}

// A week in which each crew member asks for ten seconds with their own family, who are available
// at the times given. There's one room, and nothing else is in the way.
pub fn week_of(available: [List<Span>]) -> Week {
  member = CrewMember {
    timeline: [Activity { span: period, kind: :free }],
    last_call_was_lost: false,
    last_spoke: 0,
  }

  Week {
    period,
    crew: List.filled(available.size, member),
    families: available.map(times => family_free(times)),
    requests: List.filled_by(available.size, i => asks(i, i)),
    rooms: [Room { bookings: [] }],
    coverage: [period],
    outages: [],
    bandwidth: [Bandwidth { span: period, kbps: 1000 }],
    video_kbps: 100,
    voice_kbps: 10,
    spacing: 0,
  }
}
