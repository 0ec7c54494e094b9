// Tells the planner which requests got no call, and what would have to change.

import ./bandwidth
import ./calls { Call, is_booked }
import ./finder { Finder }
import ./spans { Span }
import ./week { Mode }

// The first of these that leaves no window long enough for a request.
pub type Reason =
  // The crew member's free time and the family's hours don't overlap for long enough.
  | no_shared_time
  // They do, but the link isn't up for long enough then.
  | no_link
  // It is, but it has too little to spare, even for this call alone.
  | no_bandwidth
  // It has enough, but the rooms are already booked in the master schedule.
  | no_room
  // It would fit in an empty plan, but the time went to other calls.
  | taken

pub data Miss {
  // A position in the week's `requests`.
  request: Size,
  reason: Reason,
}

// Returns a miss for each request that has no call, in the order of the requests.
pub fn explain(finder: Finder, calls: [Call]) -> List<Miss> {
  claim every request in 0..finder.week.requests.size {
    is_booked(calls, request) != any miss in result { miss.request == request }
  }

  var misses = List<Miss>()
  for request in 0..finder.week.requests.size {
    if calls.any(call => call.request == request) { continue }
    misses.push(Miss { request, reason: reason_for(finder, request) })
  }

  misses
}

fn reason_for(finder: Finder, request: Size) -> Reason {
  require request < finder.week.requests.size

  week = finder.week
  asked = week.requests[request]
  if not has_window(week.shared_time(request), asked.seconds) { return :no_shared_time }

  open = week.open_time(request)
  if not has_window(open, asked.seconds) { return :no_link }

  can_be_carried = Mode.all.any(mode => {
    usable = week.period.shared(open, bandwidth.spare_time(week, week.bandwidth, [], mode))
    asked.preference.allows(mode) and has_window(usable, asked.seconds)
  })

  if not can_be_carried { return :no_bandwidth }
  if finder.best([], request) is none { :no_room } else { :taken }
}

fn has_window(windows: [Span], seconds: Int) -> Bool {
  windows.any(window => window.length() >= seconds)
}
