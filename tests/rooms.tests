// Checks that more rooms cost nobody a call, on a link that carries one call at a time.

import homecall { Activity, Room, Span, Week }
import ./cases { Weekday, at, week_of }

// Each crew member asks for some minutes of video, while their family is available.
fn evening_of(requests: [(Int, Span)]) -> Week {
  var week = week_of(List.filled_by(requests.size, member => (Size(member), List<Weekday>())))
  week.bandwidth[0].kbps = 1600
  for i, (minutes, hours) in requests {
    week.requests[i].seconds = minutes * 60
    week.requests[i].preference = :video_only
    week.families[i].available = [hours]
  }

  week
}

fn with_rooms(week: Week, rooms: Size) -> Week {
  var roomier = copy week
  roomier.rooms.grow_to(rooms, Room { bookings: [] })
  roomier
}

test "seven crew all get calls, however many empty rooms there are" {
  end = at(:monday, 21, 5)
  var week = evening_of([
    (20, Span { start: at(:monday, 19, 25), end: at(:monday, 21) }),
    (20, Span { start: at(:monday, 19, 20), end: at(:monday, 20, 10) }),
    (45, Span { start: at(:monday, 18, 5), end }),
    (20, Span { start: at(:monday, 18), end }),
    (20, Span { start: at(:monday, 18), end }),
    (30, Span { start: at(:monday, 18, 5), end }),
    (30, Span { start: at(:monday, 19, 25), end }),
  ])
  for edit member in week.crew {
    member.timeline = [Activity { span: Span { start: at(:monday, 18), end }, kind: :free }]
  }

  plan = homecall.plan(with_rooms(week, each(1, 2, 3, 7)))
  expect plan.calls.size == 7 and plan.gave_up.is_empty()
}
