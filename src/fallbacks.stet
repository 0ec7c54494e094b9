// Finds the next best thing to a promise that can't be kept.

import ./calls as rules { Call, are_for_different_requests, are_safe, is_booked }
import ./favor { is_fallback }
import ./finder { Finder }
import ./moves
import ./promises { call_for }
import ./search { Limit }
import ./spans { Span, Time }
import ./turns
import ./week { Mode, Week }

// Returns a fallback for each of `served` in order, if it has one that lets the rest still have
// calls. It leaves just the calls for the rest in `calls`, and moves them out of the way.
pub fn take_for_first_calls(
  finder: Finder,
  served: [Size],
  edit calls: List<Call>,
  edit limit: Limit,
) -> List<Call> {
  spec week = finder.week
  proved require every request in served {
    request < week.requests.size and is_booked(calls, request)
  }

  proved require finder.is_sound(served, calls)
  claim finder.is_sound(served, result + calls)
  claim every call in result { is_fallback(week, call) }
  claim every request in served { is_booked(result + calls, request) }

  var taken = List<Call>()
  for request in served {
    others = served.filter(other => other != request and calls.any(call => call.request == other))
    for place in places_for(finder.week, request) {
      calls = moves.make_way(finder.around(taken), others, calls, place, edit limit) else continue
      taken.push(place)
      break
    }
  }

  taken
}

// Gives each of `requests` that has no call a fallback in turn, if one fits. No call moves for it.
pub fn book_in_turn(finder: Finder, requests: [Size], edit calls: List<Call>) {
  spec week = finder.week
  proved require every request in requests { request < week.requests.size }
  proved require finder.standing.is_empty()
  proved require are_safe(week, calls) and are_for_different_requests(calls)
  claim are_safe(week, calls) and are_for_different_requests(calls)
  claim (old calls).is_prefix_of(calls)
  claim every i in (old calls).size..calls.size {
    requests.has(calls[i].request) and is_fallback(week, calls[i])
  }

  var waiting = requests.filter(
    request => call_for(calls, request) is none
      and call_for(finder.week.promised_calls, request) is not none
  )
  while not waiting.is_empty() {
    decreases waiting.size

    request = turns.take_next(finder, calls, edit waiting)
    places = places_for(finder.week, request)
    calls.push(places.first_where(place => finder.can_add(calls, place)) else continue)
  }
}

// Returns a request's fallbacks in the order that they're tried, whether or not they fit.
fn places_for(week: Week, request: Size) -> List<Call> {
  require request < week.requests.size
  claim every place in result { place.request == request and is_fallback(week, place) }

  promise = call_for(week.promised_calls, request) else return []
  var places = List<Call>()

  // The request may now ask for a longer call, which could run past the end of time.
  if Time.of(promise.span.start + week.requests[request].seconds) is some(end) {
    span = Span { start: promise.span.start, end }
    for mode in [Mode.video, Mode.voice] {
      places.push(Call { ..promise, mode, span })
      for room in 0..week.rooms.size {
        if room != promise.room { places.push(Call { ..promise, room, mode, span }) }
      }
    }
  }

  if call_for(week.promised_backups, request) is some(backup) { places.push(backup) }
  places
}
