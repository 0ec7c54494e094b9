// Keeps what an earlier plan promised, as far as the week still allows.

import ./calls as rules { Call, are_for_different_requests, is_booked, is_made }
import ./favor
import ./finder { Finder }
import ./moves
import ./search { Limit }
import ./turns
import ./week { Week }

// Returns the promised calls that began before now, and weren't lost.
pub fn made_calls(week: Week) -> List<Call> {
  proved require rules.has_sound_promises(week)
  claim every call: Call { result.has(call) == is_made(week, call) }
  claim are_for_different_requests(result)

  week.promised_calls.filter(call => call.span.start < week.now and not week.lost.has(call.request))
}

// Returns the promised calls for `requests` that still fit, taken in order of favor.
pub fn keep_first_calls(finder: Finder, requests: [Size]) -> List<Call> {
  spec week = finder.week
  proved require every request in requests { request < week.requests.size }
  proved require rules.has_sound_promises(week)
  claim finder.is_sound(requests, result)
  claim every call in result { week.promised_calls.has(call) }
  claim every promise in week.promised_calls {
    if requests.has(promise.request) and not result.has(promise) {
      not finder.fits(favor.favored_over(week, result, promise.request), promise)
    }
  }

  var kept = List<Call>()
  for request in turns.in_order(finder, requests) {
    promise = call_for(finder.week.promised_calls, request) else continue
    if finder.can_add(kept, promise) { kept.push(promise) }
  }

  kept
}

// Returns the promised calls for `requests` that still fit, taken in turn, provided that each of
// `served` can still have a call. It moves `first_calls`, which are theirs, out of the way.
pub fn keep_second_calls(
  finder: Finder,
  requests: [Size],
  served: [Size],
  edit first_calls: List<Call>,
  edit limit: Limit,
) -> List<Call> {
  spec week = finder.week
  proved require every request in requests { request < week.requests.size }
  proved require every request in served { request < week.requests.size }
  proved require rules.has_sound_promises(week) and finder.is_sound(served, first_calls)
  proved require every request in served { is_booked(first_calls, request) }
  claim finder.is_sound(requests, result) and finder.is_sound_beside(result, served, first_calls)
  claim every call in result { week.promised_calls.has(call) }
  claim every request in served { is_booked(first_calls, request) }

  promised = finder.week.promised_calls
  var kept = List<Call>()
  var waiting = requests.filter(request => call_for(promised, request) is not none)

  // Turns only go by who has calls, so it doesn't matter that these may since have moved.
  var counted = finder.standing + first_calls
  while not waiting.is_empty() {
    decreases waiting.size

    request = turns.take_next(finder, counted, edit waiting)
    promise = call_for(promised, request) else panic("only those with promises are waiting")
    first_calls =
      moves.make_way(finder.around(kept), served, first_calls, promise, edit limit) else continue
    kept.push(promise)
    counted.push(promise)
  }

  kept
}

pub fn call_for(calls: [Call], request: Size) -> Call? {
  calls.first_where(call => call.request == request)
}
