// Gives a call to a first request that was passed over for less favored ones. The search for moves
// can give up on fitting a request in, and then come upon a way while it makes room for another.

import ./calls { Call, fits_nowhere, is_booked }
import ./favor { favored_over, is_favored, is_in_order }
import ./finder { Finder }
import ./lookup { has_call }
import ./moves
import ./turns
import ./week { Week }

// Returns a place for the first of `order` that has no call, but fits beside the more favored
// calls.
pub fn find_passed_over(finder: Finder, order: [Size], calls: [Call]) -> Call? {
  spec week = finder.week
  proved require every request in order { request < week.requests.size }
  proved require finder.is_sound(order, calls)
  claim if result is some(place) {
    order.has(place.request)
      and not is_booked(calls, place.request)
      and finder.fits(favored_over(week, calls, place.request), place)
  }

  claim if result is none {
    every request in order {
      is_booked(calls, request)
        or fits_nowhere(week, finder.standing + favored_over(week, calls, request), request)
    }
  }

  for request in order {
    if has_call(calls, request) { continue }
    if finder.best(turns.calls_above(finder, calls, request), request) is some(place) {
      return place
    }
  }

  none
}

// Returns `calls` with one for the request of `place`. If there's no room beside them all, it takes
// `place`, and the less favored calls fit around it or are lost.
pub fn admit(finder: Finder, order: [Size], calls: [Call], place: Call) -> List<Call> {
  spec week = finder.week
  spec favored = favored_over(week, calls, place.request)
  proved require every request in order { request < week.requests.size }
  proved require finder.is_sound(order, calls) and finder.fits(favored, place)
  proved require order.has(place.request) and not is_booked(calls, place.request)
  claim finder.is_sound(order, result) and is_booked(result, place.request)
  claim every call in calls {
    if is_favored(week, call.request, place.request) { result.has(call) }
  }

  if finder.best(calls, place.request) is some(call) {
    proof finder.adding_is_safe(calls, call)
    return calls + [call]
  }

  proof favor.fewer_calls_are_no_obstacle(week, finder.standing, calls, place.request)
  proof finder.adding_is_safe(favored, place)
  moves.fit_around(finder, order, turns.calls_above(finder, calls, place.request) + [place], calls)
}

// A request only loses its call if a more favored one gains one.
pub spec fn only_gives_way(week: Week, before: [Call], after: [Call]) -> Bool {
  every lost in before {
    is_booked(after, lost.request) or any gained in after {
      is_favored(week, gained.request, lost.request) and not is_booked(before, gained.request)
    }
  }
}

// Moving calls keeps that rule, if the same requests have them.
pub proof fn moving_costs_no_call(week: Week, start: [Call], before: [Call], after: [Call]) {
  require only_gives_way(week, start, before)
  require every request: Int { is_booked(after, request) == is_booked(before, request) }
  claim only_gives_way(week, start, after)

  prove every call in before { is_booked(after, call.request) }
}

// Admitting one more request keeps that rule, counted from the start.
pub proof fn giving_way_adds_up(
  week: Week,
  start: [Call],
  before: [Call],
  after: [Call],
  admitted: Size,
) {
  require admitted < week.requests.size
  require every call in before { call.request < week.requests.size }
  require only_gives_way(week, start, before)
  require is_booked(after, admitted) and not is_booked(before, admitted)
  require every call in before {
    is_booked(after, call.request) or is_favored(week, admitted, call.request)
  }

  claim only_gives_way(week, start, after)

  // If `admitted` had a call at the start, it gave that up for one that's more favored still.
  prove any gained in after {
    not is_booked(start, gained.request)
      and (gained.request == admitted or is_favored(week, gained.request, admitted))
  }
}

// Reads the requests that have no call as the ones in a binary number. So a request outweighs all
// the less favored ones together.
pub spec fn unserved(order: [Size], calls: [Call]) -> Int {
  claim result >= 0

  last = order.last() else return 0
  2 * unserved(order[..order.size - 1], calls) + (if is_booked(calls, last) { 0 } else { 1 })
}

pub proof fn admitting_is_progress(
  week: Week,
  order: [Size],
  before: [Call],
  after: [Call],
  admitted: Size,
) {
  require is_in_order(week, order) and admitted < week.requests.size
  require every request in order { request < week.requests.size }
  require is_booked(after, admitted) and not is_booked(before, admitted)
  require every request: Int {
    if is_booked(before, request) and is_favored(week, request, admitted) {
      is_booked(after, request)
    }
  }

  claim if order.has(admitted) { unserved(order, after) < unserved(order, before) }
  claim if every request in order { is_favored(week, request, admitted) } {
    unserved(order, after) <= unserved(order, before)
  }

  decreases order.size

  if not order.is_empty() {
    admitting_is_progress(week, order[..order.size - 1], before, after, admitted)
  }
}
