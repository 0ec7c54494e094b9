// Builds the weeks and calls for examples, in the week from Monday 2027-01-04.

import homecall { Activity, Bandwidth, Call, CrewMember, Request, Room, Span, Week }
import /src/helpers { family_free }

pub const minute = 60
pub const whole_week = Span { start: 1_799_020_800, end: 1_799_020_800 + 7 * 86_400 }

pub type Weekday = monday | tuesday | wednesday | thursday | friday

pub fn at(day: Weekday, hour: Int, minutes: Int = 0) -> Int {
  whole_week.start + Int(day) * 86_400 + (hour * 60 + minutes) * minute
}

pub fn evening(day: Weekday) -> Span { Span { start: at(day, 18), end: at(day, 18, 30) } }

// Each request is a crew member, and the evenings on which its own family is available. It's for 30
// minutes in either mode. There's one room, and nothing else is in the way.
pub fn example_week(requests: [(Size, List<Weekday>)]) -> Week {
  member = CrewMember {
    timeline: [Activity { span: whole_week, kind: :free }],
    last_call_was_lost: false,
    last_spoke: 0,
  }

  Week {
    period: whole_week,
    crew: List.filled(requests.size, member),
    families: requests.map(((_, days)) => family_free(days.map(day => evening(day)))),
    requests: List.filled_by(requests.size, i => Request {
      member: requests[i].0,
      family: i,
      seconds: 30 * minute,
      preference: :video_or_voice,
    }),
    rooms: [Room { bookings: [] }],
    coverage: [whole_week],
    outages: [],
    bandwidth: [Bandwidth { span: whole_week, kbps: 2000 }],
    video_kbps: 1500,
    voice_kbps: 64,
    spacing: 0,
  }
}

// Half an hour of video in the first room.
pub fn call_at(week: Week, request: Size, start: Int) -> Call {
  Request { member, family, .. } = week.requests[request]
  Call { request, member, family, room: 0, mode: :video, span: Span { start, end: start + 1800 } }
}

pub fn call_on(week: Week, request: Size, day: Weekday) -> Call {
  call_at(week, request, at(day, 18))
}
