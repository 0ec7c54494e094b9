// What the ground planner passes in, and the time that it leaves open for each request.

import ./calls { Call }
import ./family { Family }
import ./spans { Span, Time, are_apart, covers }

pub type ActivityKind = free | work | sleep
pub data Activity { span: Span, kind: ActivityKind }

pub data CrewMember {
  // A call has to be in time that's marked free, and that isn't also marked as work or sleep. Leave
  // the promised calls and backups out, so that their time is still free. Otherwise they no longer
  // fit, and are moved or canceled.
  timeline: List<Activity>,
  // Whether their last call was dropped or never connected.
  last_call_was_lost: Bool,
  // When they last spoke to their family. Among equals, the longest wait goes first.
  last_spoke: Time,
}

// A private room, with the times that are already taken in the master schedule. Leave the promised
// calls and backups out. A booking may be anyone's, so they would clash with their own, and be
// moved or canceled.
pub data Room { bookings: List<Span> }

// What the link can spare for all calls together. Where figures overlap, the lowest counts, and
// where there's none, nothing is spare. Don't subtract what the promised calls and backups need. It
// would count twice, so they or other calls could be dropped to voice, moved or canceled.
pub data Bandwidth { span: Span, kbps: u32 }

// The kilobits a second that one call needs.
pub type Rate = u32 where it > 0

pub type Mode = video | voice
pub type Preference = video_or_voice | voice_only | video_only

pub table Preference.allows(self, mode: Mode) -> Bool {
  :voice_only | :video => false
  :video_only | :voice => false
  _           | _      => true
}

pub data Request {
  // A position in the week's `crew`.
  member: Size,
  // A position in the week's `families`.
  family: Size,
  // How long the call is. It's never shortened to make it fit.
  seconds: Time,
  preference: Preference,
} where seconds > 0, "a call has to last at least a second"

// All that a plan depends on. Any list of spans, activities or figures may be in any order.
pub data Week {
  // The time to plan, which may be longer or shorter than a week.
  period: Span,
  crew: List<CrewMember>,
  families: List<Family>,
  // Each crew member's requests are in the order that they want them.
  requests: List<Request>,
  rooms: List<Room>,
  // When a relay is in view.
  coverage: List<Span>,
  // When the link is down, even if a relay is in view.
  outages: List<Span>,
  bandwidth: List<Bandwidth>,
  // What one video call needs.
  video_kbps: Rate,
  // What one voice call needs.
  voice_kbps: Rate,
  // The least number of seconds between a crew member's calls or backups to the same family.
  spacing: Time,
  // The present time. Nothing new starts before it.
  now: Time = 0,
  // An earlier plan's calls and backups, in any order. Its requests have to keep their positions.
  // Leave them out of the rooms' bookings, the timelines and the bandwidth figures.
  promised_calls: List<Call> = [],
  promised_backups: List<Call> = [],
  // The positions in `requests` of those whose promised calls began, and were lost. A lost call's
  // backup that's under way is taken as in use, so leave it out of the promises if it isn't. If it
  // was used and has ended, pass it as the promised call, and don't list that as lost.
  lost: List<Size> = [],
  // The most seconds that a call may go on after its booked end. It only affects hard stops.
  overtime: Time = 0,
}
  where every request in requests { request.member < crew.size },
    "a request names a crew member who isn't listed",
    every request in requests { request.family < families.size },
    "a request names a family that isn't listed"

pub spec fn CrewMember.is_free(self, time: Int) -> Bool {
  (any activity in @timeline { activity.kind is :free and activity.span.has(time) })
    and every activity in @timeline { activity.kind is :free or not activity.span.has(time) }
}

// The crew member has the favor for a lost call.
pub spec fn Week.is_owed_a_call(self, member: Int) -> Bool {
  (@crew.get(member) is some(listed) and listed.last_call_was_lost) or any request in @lost {
    @requests.get(request) is some(asked) and asked.member == member
  }
}

pub fn Week.has_lost_a_call(self, member: Size) -> Bool {
  require member < @crew.size
  claim result == @is_owed_a_call(member)

  @crew[member].last_call_was_lost
    or @lost.any(request => @requests.get(request) is some(asked) and asked.member == member)
}

pub spec fn Week.has_link(self, time: Int) -> Bool {
  covers(@coverage, time) and not covers(@outages, time)
}

// Both ends of the call that's asked for can talk, and it isn't too late.
pub spec fn Week.can_both_talk(self, request: Int, time: Int) -> Bool {
  0 <= request < @requests.size
    and @period.has(time)
    and time >= @now
    and @crew[@requests[request].member].is_free(time)
    and @families[@requests[request].family].is_available(time)
}

pub fn CrewMember.free_in(self, period: Span) -> List<Span> {
  claim every time: Int {
    covers(result, time) == (period.has(time) and @is_free(time))
  }

  free = @timeline.filter(activity => activity.kind is :free).map(activity => activity.span)
  busy = @timeline.filter(activity => activity.kind is not :free).map(activity => activity.span)
  period.join(free, busy)
}

// Returns the bookings that say anything about `windows`.
pub fn Room.bookings_for(self, windows: [Span]) -> List<Span> {
  proved require are_apart(windows)
  claim every time: Int {
    if covers(windows, time) { covers(result, time) == covers(@bookings, time) }
  }

  @bookings.filter(booking => booking.meets(windows))
}

// Returns the time in which both ends of a request can talk.
pub fn Week.shared_time(self, request: Size) -> List<Span> {
  require request < @requests.size
  claim every time: Int { covers(result, time) == @can_both_talk(request, time) }
  claim are_apart(result)

  asked = @requests[request]
  @period.clip(@now, @period.end)
    .shared(@crew[asked.member].free_in(@period), @families[asked.family].available_in(@period))
}

// Returns the time in which both ends of a request can talk, and the link is up.
pub fn Week.open_time(self, request: Size) -> List<Span> {
  require request < @requests.size
  claim every time: Int {
    covers(result, time) == (@can_both_talk(request, time) and @has_link(time))
  }

  claim are_apart(result)

  @period.shared(@shared_time(request), @period.join(@coverage, @outages))
}
