// Checks that more rooms cost nobody a call, on a link that carries one call at a time.

import homecall { Activity, Bandwidth, Call, Room, Span, Week }
import random
import /src/finder { Finder }
import /src/helpers { Packing, pack }
import /src/sharing
import ./example_weeks { Weekday, at, call_at, evening, example_week }

// Each crew member asks for some minutes of video, while their family is available.
fn evening_of(requests: [(Int, Span)]) -> Week {
  var week = example_week(List.filled_by(requests.size, member => (Size(member), List<Weekday>())))
  week.bandwidth[0].kbps = 1600
  for i, (minutes, hours) in requests {
    week.requests[i].seconds = minutes * 60
    week.requests[i].preference = :video_only
    week.families[i].available = [hours]
  }

  week
}

fn with_rooms(week: Week, rooms: Size) -> Week {
  var roomier = copy week
  roomier.rooms.grow_to(rooms, Room { bookings: [] })
  roomier
}

test "seven crew all get calls, however many empty rooms there are" {
  end = at(:monday, 21, 5)
  var week = evening_of([
    (20, Span { start: at(:monday, 19, 25), end: at(:monday, 21) }),
    (20, Span { start: at(:monday, 19, 20), end: at(:monday, 20, 10) }),
    (45, Span { start: at(:monday, 18, 5), end }),
    (20, Span { start: at(:monday, 18), end }),
    (20, Span { start: at(:monday, 18), end }),
    (30, Span { start: at(:monday, 18, 5), end }),
    (30, Span { start: at(:monday, 19, 25), end }),
  ])
  for edit member in week.crew {
    member.timeline = [Activity { span: Span { start: at(:monday, 18), end }, kind: :free }]
  }

  plan = homecall.plan(with_rooms(week, each(1, 2, 3, 7)))
  expect plan.calls.size == 7 and plan.gave_up.is_empty()
}

// Seven calls of 20 to 45 minutes just fill the link's time, from 18:00 on.
fn full_evening(edit rng: random.Rng) -> Week {
  var week = evening_of(List.filled(7, (30, evening(:monday))))
  start = at(:monday, 18)
  packing = Packing { start, seconds_a_tick: 300, shortest: 4, longest: 9, max_slack: 39 }
  pack(edit rng, edit week, packing)
  week
}

// Returns an evening that may be too short, with one of several links that carry a single call.
fn some_evening(seed: u64) -> Week {
  var rng = random.new(seed), week = full_evening(edit rng)
  if rng.below(4) == 0 { week.coverage[6].end -= 1 }
  match rng.below(4) {
    0 => {
      week.bandwidth[0].kbps = 127
      for edit request in week.requests { request.preference = :video_or_voice }
    }
    1 => {
      week.bandwidth[0].kbps = 1563
      week.requests[rng.below(7)].preference = :video_or_voice
    }
    2 => {
      week.voice_kbps = 1000
      week.bandwidth.push(Bandwidth { span: evening(:monday), kbps: 1000 })
      for edit request in week.requests { request.preference = :video_or_voice }
    }
    else => {}
  }

  week
}

fn check_empty_rooms(seed: u64) {
  week = some_evening(seed)
  roomier = with_rooms(week, 2 + Int(seed % 6))
  expect homecall.plan(roomier) == homecall.plan(week)

  // Searches that are cut short give up in just the same places.
  max_steps = Int(seed % 200)
  expect sharing.share(Finder.new(roomier), max_steps) == sharing.share(Finder.new(week), max_steps)
}

test "several empty rooms give the same plan as one" (seed: u64) { check_empty_rooms(seed) }

test "several empty rooms give the same plan as one, for 500 fixed evenings" {
  set_time_limit(120s)
  for seed in 0..500 { check_empty_rooms(u64(seed)) }
}

test "no search gives up with an empty room beside one that's partly booked" {
  set_time_limit(120s)
  for seed in 0..300 {
    var rng = random.new(u64(seed)), week = with_rooms(full_evening(edit rng), 2)
    week.coverage[6].end -= seed % 2
    week.rooms[0].bookings = List.filled_by(3, _ => {
      start = at(:monday, 18, 5 * rng.below(36))
      Span { start, end: start + 300 }
    })

    plan = homecall.plan(week)
    expect plan.calls.size == 7 - seed % 2 and plan.gave_up.is_empty()
  }
}

// The link can carry this voice call beside a video call, so the rooms aren't alike.
test "no search gives up beside a promised second call that holds one of the rooms" {
  set_time_limit(120s)
  for seed in 0..300 {
    var rng = random.new(u64(seed)), week = with_rooms(full_evening(edit rng), 3)
    week.requests.push(homecall.Request {
      member: 0,
      family: 0,
      seconds: 1800,
      preference: :voice_only,
    })

    start = max(week.families[0].available[0].start, at(:monday, 18))
    week.promised_calls = [Call { ..call_at(week, 7, start), mode: :voice }]

    plan = homecall.plan(week)
    expect plan.misses.all(miss => miss.request == 7) and plan.gave_up.is_empty()
  }
}
