// Finds the next best thing to a promise that can't be kept.

import ./calls as rules { Call, are_for_different_requests, are_safe, is_booked }
import ./carryover { is_fallback }
import ./finder { Finder }
import ./lookup { call_for, has_call, with_calls }
import ./moves
import ./search { Limit }
import ./spans { Span, Time }
import ./turns
import ./week { Mode, Week }

// Returns a fallback for each of `order` that has one of `calls`, if it has one that lets the rest
// still have theirs. It leaves just the rest in `calls`, and moves them out of the way.
pub fn take_for_first_calls(
  finder: Finder,
  order: [Size],
  edit calls: List<Call>,
  edit limit: Limit,
) -> List<Call> {
  spec week = finder.week
  proved require every request in order { request < week.requests.size }
  proved require finder.is_sound(order, calls)
  claim finder.is_sound(order, result + calls) and finder.is_sound_beside(result, order, calls)
  claim are_safe(week, finder.standing + result)
  claim every call in result { is_fallback(week, call) }
  claim every request: Int {
    (is_booked(result, request) or is_booked(calls, request)) == is_booked(old calls, request)
  }

  claim every call in result { not is_booked(calls, call.request) }

  var taken = List<Call>()
  for request in order {
    invariant finder.is_sound(order, taken) and finder.is_sound_beside(taken, order, calls)
    invariant every call in taken {
      is_fallback(week, call) and not is_booked(calls, call.request)
    }

    invariant every listed: Int {
      (is_booked(taken, listed) or is_booked(calls, listed)) == is_booked(old calls, listed)
    }

    if not has_call(calls, request) { continue }
    others = order.filter(other => other != request and has_call(calls, other))
    (place, moved) =
      find_fallback(finder.around(taken), request, others, calls, edit limit) else continue

    proof finder.adding_is_safe(taken, place)
    taken.push(place)
    calls = moved
  }

  taken
}

// Returns the first of a request's fallbacks that leaves room for `others`, and their calls.
fn find_fallback(
  finder: Finder,
  request: Size,
  others: [Size],
  calls: [Call],
  edit limit: Limit,
) -> (Call, List<Call>)? {
  spec week = finder.week
  proved require request < week.requests.size
    and every other in others { other < week.requests.size }
  claim if result is some((place, moved)) {
    place.request == request
      and is_fallback(week, place)
      and finder.fits([], place)
      and finder.is_sound_beside([place], others, moved)
      and every other in others { is_booked(moved, other) }
  }

  for place in places_for(finder.week, request) {
    if moves.make_way(finder, others, calls, place, edit limit) is some(moved) {
      return (place, moved)
    }
  }

  none
}

// Gives each of `requests` that has no call a fallback in turn, if one fits. No call moves for it.
pub fn book_in_turn(finder: Finder, requests: [Size], edit calls: List<Call>) {
  spec week = finder.week
  proved require every request in requests { request < week.requests.size }
  proved require finder.standing.is_empty()
  proved require are_safe(week, calls) and are_for_different_requests(calls)
  claim are_safe(week, calls) and are_for_different_requests(calls)
  claim (old calls).is_prefix_of(calls)
  claim every i in (old calls).size..calls.size {
    requests.has(calls[i].request) and is_fallback(week, calls[i])
  }

  var waiting = with_calls(requests, finder.week.promised_calls)
  while not waiting.is_empty() {
    invariant every request in waiting { requests.has(request) }
    decreases waiting.size

    request = turns.take_next(finder, calls, edit waiting)
    if has_call(calls, request) { continue }
    for place in places_for(finder.week, request) {
      if not finder.can_add(calls, place) { continue }
      proof rules.adding_is_safe(week, calls, place)
      calls.push(place)
      break
    }
  }
}

// Returns a request's fallbacks in the order that they're tried, whether or not they fit.
fn places_for(week: Week, request: Size) -> List<Call> {
  require request < week.requests.size
  claim every place in result { place.request == request and is_fallback(week, place) }

  promise = call_for(week.promised_calls, request) else return []
  var places = List<Call>()

  // The request may now ask for a longer call, which could run past the end of time.
  if Time.of(promise.span.start + week.requests[request].seconds) is some(end) {
    span = Span { start: promise.span.start, end }
    for mode in [Mode.video, Mode.voice] {
      places.push(Call { ..promise, mode, span })
      for room in 0..week.rooms.size {
        if room != promise.room { places.push(Call { ..promise, room, mode, span }) }
      }
    }
  }

  if call_for(week.promised_backups, request) is some(backup) { places.push(backup) }
  places
}
