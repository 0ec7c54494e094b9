// Works out how long each call may run over, once the calls and backups are settled.

import ./calls { Call }
import ./spans { Span, Time, all_time }
import ./week { Week }

// Returns when each of `calls` has to hang up.
pub fn hard_stops(week: Week, calls: [Call], backups: [Call]) -> List<Time> {
  held = calls + backups
  calls.map(call => hard_stop(week, held, call))
}

// Returns the first moment from the call's end on at which it can't go on beside `held`.
fn hard_stop(week: Week, held: [Call], call: Call) -> Time {
  end = call.span.end
  latest = min(end + week.overtime, week.period.end)
  if end <= week.now or latest <= end { return end }

  extra = Span { start: end, end: latest }
  rivals = held.filter(
    other => other.room == call.room or other.member == call.member or other.family == call.family
  )
  taken = week.rooms[call.room].bookings + rivals.map(other => other.span)
  shared = extra.shared(
    week.crew[call.member].free_in(extra),
    week.families[call.family].available_in(extra),
  )
  open = extra.shared(shared, extra.join(week.coverage, week.outages + taken))
  if open.first() is some(window) and window.start == end { window.end } else { end }
}
