// Works out how long each call may run over, once the calls and backups are settled.

import ./bandwidth
import ./calls { Call }
import ./finder { Finder }
import ./spans { Span, Time }
import ./turns
import ./week { Week }

// Returns when each of `calls` has to hang up. They take their overtime in order of favor, and hold
// it against the rest, so all of them can go on until their hard stops.
pub fn hard_stops(finder: Finder, calls: [Call], backups: [Call]) -> List<Time> {
  var held = calls + backups
  for at in turns.positions_in_order(finder, calls) {
    held[at].span.end = hard_stop(finder.week, held, held[at])
  }

  held[..calls.size].map(call => call.span.end)
}

// Returns the first moment from the call's end on at which it can't go on beside `held`.
fn hard_stop(week: Week, held: [Call], call: Call) -> Time {
  end = call.span.end
  latest = min(end + week.overtime, week.period.end)
  if end <= week.now or latest <= end { return end }

  extra = Span { start: end, end: latest }
  rivals = held.filter(
    other => other.room == call.room or other.member == call.member or other.family == call.family
  )
  blocked = extra.minus(week.crew[call.member].free_in(extra))
    + extra.minus(week.families[call.family].available_in(extra))
    + extra.minus(week.coverage)
    + extra.minus(bandwidth.spare_time(week, week.bandwidth, held, extra, call.mode))
    + week.outages
    + week.rooms[call.room].bookings
    + rivals.map(other => other.span)
  if extra.minus(blocked).first() is some(open) and open.start == end { open.end } else { end }
}
