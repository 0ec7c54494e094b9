// Draws small, crowded weeks from a seed, for the tests that compare plans with the model. Some
// tests keep a seed that found a bug, so a change to what's drawn here can lose their cases.

import homecall {
  Activity, Bandwidth, Birthday, Call, ClockChange, CrewMember, Family, Mode, Preference, Request,
  Room, Span, Week,
}
import random
import ./model { birthdays_on }

// The weeks are around the midnight that begins January 2, 1970.
const midnight = 86_400
const forty_seconds = Span { start: midnight - 20, end: midnight + 20 }

fn some_span(edit rng: random.Rng, longest: Int) -> Span {
  start = forty_seconds.start - 4 + rng.below(40)
  Span { start, end: start + rng.below(longest) }
}

fn some_spans(edit rng: random.Rng, most: Int, longest: Int) -> List<Span> {
  List.filled_by(rng.below(most + 1), _ => some_span(edit rng, longest))
}

fn some_member(edit rng: random.Rng) -> CrewMember {
  var timeline = some_spans(edit rng, 2, 8)
    .map(span => Activity { span, kind: if span.start % 2 == 0 { :sleep } else { :work } })
  for span in [
    some_span(edit rng, 40),
    Span { start: forty_seconds.start, end: midnight + rng.below(30) },
  ] {
    timeline.push(Activity { span, kind: :free })
  }

  CrewMember { timeline, last_call_was_lost: rng.below(4) == 0, last_spoke: rng.below(2) }
}

fn some_family(edit rng: random.Rng) -> Family {
  Family {
    available: some_spans(edit rng, 2, 14) + [some_span(edit rng, 30)],
    utc_offset: rng.below(7) - 3,
    clock_changes: List.filled_by(rng.below(3), i => ClockChange {
      at: forty_seconds.start + 15 * i + rng.below(15),
      utc_offset: rng.below(7) - 3,
    }),
    birthdays: if rng.below(3) == 0 { [Birthday { month: 1, day: 1 + rng.below(3) }] } else { [] },
  }
}

// Returns a week of 40 seconds for two to five crew members, in which anything may be in the way.
pub fn some_week(seed: u64) -> Week {
  var rng = random.new(seed)
  people = 2 + rng.below(4)
  requests = List.filled_by(people + rng.below(5), _ => {
    member = rng.below(people)
    Request {
      member,
      family: if rng.below(4) == 0 { rng.below(people) } else { member },
      seconds: 2 + rng.below(6),
      preference: if rng.below(2) == 0 { :video_or_voice } else { Preference.all[rng.below(3)] },
    }
  })

  figures = some_spans(edit rng, 3, 20)
    + [Span { start: forty_seconds.start + rng.below(4), end: forty_seconds.end }]
  Week {
    period: forty_seconds,
    crew: List.filled_by(people, _ => some_member(edit rng)),
    families: List.filled_by(people, _ => some_family(edit rng)),
    requests,
    rooms: List.filled_by(1 + rng.below(2), _ => Room { bookings: some_spans(edit rng, 2, 6) }),
    coverage: some_spans(edit rng, 4, 30)
      + [Span { start: forty_seconds.start, end: midnight + rng.below(20) }],
    outages: some_spans(edit rng, 2, 4),
    bandwidth: figures.map(span => Bandwidth { span, kbps: u32(1 + rng.below(7)) }),
    video_kbps: 3,
    voice_kbps: 1,
    spacing: rng.below(6),
  }
}

// Returns a week of 12 seconds, in which three to five crew members have so few windows that calls
// often have to move. Each asks for two calls.
pub fn some_tight_week(seed: u64) -> Week {
  var rng = random.new(seed)
  tight = Span { start: midnight - 6, end: midnight + 6 }
  requests = List.filled_by(3 + rng.below(3), i => Request {
    member: i,
    family: i,
    seconds: 1 + rng.below(3),
    preference: if rng.below(4) == 0 { Preference.all[rng.below(3)] } else { :video_or_voice },
  })

  Week {
    period: tight,
    crew: requests.map(_ => CrewMember {
      timeline: [Activity { span: tight, kind: :free }],
      last_call_was_lost: rng.below(4) == 0,
      last_spoke: rng.below(2),
    }),
    families: requests.map(request => Family {
      available: List.filled_by(1 + rng.below(2), _ => {
        start = tight.start + rng.below(9)
        Span { start, end: start + request.seconds + rng.below(4) }
      }),
      utc_offset: 0,
      clock_changes: [],
      birthdays: if rng.below(4) == 0 {
        [Birthday { month: 1, day: 1 + rng.below(2) }]
      } else {
        []
      },
    }),
    requests: requests + requests,
    rooms: List.filled_by(1 + rng.below(4) / 3, _ => Room { bookings: some_spans(edit rng, 2, 3) }),
    coverage: [tight],
    outages: [],
    bandwidth: List.filled_by(4, i => Bandwidth {
      span: Span { start: tight.start + 3 * i, end: tight.start + 3 * i + 3 },
      kbps: u32(2 + rng.below(4)),
    }),
    video_kbps: 3,
    voice_kbps: if rng.below(8) == 0 { u32(2 + rng.below(3)) } else { 1 },
    spacing: 0,
  }
}

// Returns the same week as `some_tight_week`, but with one more room if the seed is even.
pub fn some_roomier_week(seed: u64) -> Week {
  var week = some_tight_week(seed)
  if seed % 2 == 0 { week.rooms.push(week.rooms[0]) }
  week
}

fn shifted(span: Span, seconds: Int) -> Span {
  Span { start: span.start + seconds, end: span.end + seconds }
}

// Returns a day's number since 1970. Most are at the end of a year or of February.
fn some_day(edit rng: random.Rng) -> Int {
  year = rng.choice([1972, 2000, 2027, 2028, 2100, 9998, 1971 + rng.below(8028)]) else 2027
  day_of_year = rng.choice([0, 58, 59, 60, rng.below(365)]) else 0
  leap_days = (year - 1969) / 4 - (year - 1901) / 100 + (year - 1601) / 400
  (year - 1970) * 365 + leap_days + day_of_year
}

// Returns the same week as `some_week`, but on any date and in real time zones. Most families reach
// midnight during it, some from across the date line, and some clocks jump by an hour.
pub fn some_dated_week(seed: u64) -> Week {
  var week = some_week(seed), rng = random.new(~seed)
  (day, zone) = (some_day(edit rng), some_zone(edit rng))
  shift = day * 86_400 - zone - midnight

  week.period = shifted(week.period, shift)
  week.coverage = week.coverage.map(span => shifted(span, shift))
  week.outages = week.outages.map(span => shifted(span, shift))
  for edit figure in week.bandwidth { figure.span = shifted(figure.span, shift) }
  for edit room in week.rooms {
    room.bookings = room.bookings.map(span => shifted(span, shift))
  }

  for edit member in week.crew {
    for edit activity in member.timeline { activity.span = shifted(activity.span, shift) }
  }

  across = if zone > 0 { zone - 86_400 } else { zone + 86_400 }
  week.families = week.families.map(family => {
    home = match rng.below(4) {
      0 => some_zone(edit rng)
      1 if zone.abs() > 2 * 3600 => across
      else => zone
    }

    jump = 3600 * (rng.below(3) - 1)
    Family {
      available: family.available.map(span => shifted(span, shift + home))
        + family.available.map(span => shifted(span, shift + home + jump)),
      utc_offset: family.utc_offset + home,
      clock_changes: family.clock_changes.map(change => ClockChange {
        at: change.at + shift,
        utc_offset: change.utc_offset + home + jump,
      }),
      birthdays: List.filled_by(rng.below(3), _ => some_birthday(edit rng, day)),
    }
  })

  week
}

// Returns an offset from -12 to +14 hours, in quarters of an hour.
fn some_zone(edit rng: random.Rng) -> Int { (rng.below(105) - 48) * 900 }

fn some_birthday(edit rng: random.Rng, near: Int) -> Birthday {
  if rng.below(5) == 0 { return Birthday { month: 2, day: 29 } }
  birthdays_on(near - 2 + rng.below(4))[0]
}

fn some_moment(edit rng: random.Rng, week: Week) -> Span {
  start = week.period.start + rng.below(week.period.end - week.period.start)
  Span { start, end: start + 1 + rng.below(3) }
}

// Changes one thing about the week.
fn disturb(edit rng: random.Rng, edit week: Week) {
  span = some_moment(edit rng, week)
  request = rng.below(week.requests.size)
  match rng.below(8) {
    0 | 1 => week.outages.push(span)
    2 => week.rooms[rng.below(week.rooms.size)].bookings.push(span)
    3 => week.bandwidth.push(Bandwidth { span, kbps: u32(1 + rng.below(3)) })
    4 => week.requests[request].seconds = 1 + rng.below(4)
    5 => week.families[week.requests[request].family].available.push(span)
    6 => week.crew[week.requests[request].member].last_call_was_lost = true
    else => week.outages = []
  }
}

// Returns the week with its own plan as the promises, after some time has passed and a few things
// have changed. In some, the promises are nudged so that they clash or make no sense.
pub fn later_in(start: Week, seed: u64) -> Week {
  var week = copy start, rng = random.new(seed +% 1)
  plan = homecall.plan(week)
  is_nudged = rng.below(3) == 0
  week.promised_calls =
    plan.calls.map(call => if is_nudged { nudged(edit rng, call) } else { call })
  week.promised_backups =
    plan.backups.map(call => if is_nudged { nudged(edit rng, call) } else { call })
  rng.shuffle(edit week.promised_calls)
  rng.shuffle(edit week.promised_backups)

  if rng.below(2) == 0 {
    week.now = min(some_moment(edit rng, week).start, some_moment(edit rng, week).start)
  }

  for call in copy week.promised_calls {
    if call.span.start < week.now and rng.below(2) == 0 { week.lost.push(call.request) }
  }

  for _ in 0..rng.below(5) { disturb(edit rng, edit week) }
  week
}

fn nudged(edit rng: random.Rng, call: Call) -> Call {
  by = rng.below(7) - 3
  span = Span { start: call.span.start + by, end: call.span.end + by }
  Call { ..call, span, mode: if rng.below(4) == 0 { Mode.voice } else { call.mode } }
}

// Returns a week whose promises were made while about half of its requests were impossible. Each
// crew member's first request is a longer call, and their second is to another family.
pub fn opened_up(seed: u64) -> Week {
  var start = some_roomier_week(seed), rng = random.new(~seed)
  people = start.crew.size
  for i in 0..people {
    start.requests[i].seconds += rng.below(3)
    start.requests[people + i].family = rng.below(people)
  }

  requests = start.requests
  for edit request in start.requests {
    if rng.below(2) == 0 { request.seconds = start.period.end - start.period.start + 1 }
  }

  Week { ..later_in(start, seed), requests }
}
