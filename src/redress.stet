// Gives first requests what they're due once all have had a turn. A call may have missed a good
// window that another could do without. And the search for moves can give up on fitting a request
// in, and then come upon a way while it makes room for a less favored one.

import ./calls as rules {
  Call, are_for_different_requests, are_safe, fits, fits_nowhere, is_booked,
}
import ./carryover
import ./fallbacks
import ./favor { favored_over, is_favored, is_in_order }
import ./finder { Finder }
import ./lookup { has_call, with_calls }
import ./moves
import ./promises
import ./search { Limit }
import ./turns
import ./week { Week }
import ./windows

// Upgrades calls and admits requests, until any of `order` that has no call wouldn't fit even if
// all the less favored ones gave theirs up. `order` has the most favored first. It returns the
// promised calls for `later` that it has kept beside them, which never cost one of `order` its
// call.
pub fn settle(
  finder: Finder,
  order: [Size],
  later: [Size],
  edit calls: List<Call>,
  edit limit: Limit,
) -> List<Call> {
  spec week = finder.week
  proved require every request in order { request < week.requests.size }
  proved require is_in_order(week, order) and finder.is_sound(order, calls)
  proved require every request in later { request < week.requests.size }
  proved require rules.has_sound_promises(week)
  claim are_placed(finder, order, later, calls, result)
  claim if calls.is_empty() { promises.keeps_all_that_fit(finder, later, result) }
  claim only_gives_way(week, old calls, calls)
  claim terminates
  claim every request in order {
    is_booked(calls, request)
      or fits_nowhere(week, finder.standing + favored_over(week, calls, request), request)
  }

  loop {
    // Each pass admits a request, and only less favored ones give way to it.
    invariant only_gives_way(week, old calls, calls)
    decreases unserved(order, calls)

    spec before = calls
    seconds = choose_windows(finder, order, later, edit calls, edit limit)
    proof moving_costs_no_call(week, old calls, before, calls)
    place = find_passed_over(finder, order, calls) else return seconds
    admitted = admit(finder, order, calls, place)
    proof giving_way_adds_up(week, old calls, calls, admitted, place.request)
    proof admitting_is_progress(week, order, before, admitted, place.request)
    calls = admitted
  }
}

// The calls are sound beside `seconds`, which are promised calls for `later`, and none but a
// fallback could gain by moving.
pub spec fn are_placed(
  finder: Finder,
  order: [Size],
  later: [Size],
  calls: [Call],
  seconds: [Call],
) -> Bool {
  finder.is_sound(later, seconds)
    and (every call in seconds { finder.week.promised_calls.has(call) })
    and finder.is_sound_beside(seconds, order, calls)
    and every at, call in calls {
      carryover.is_fallback(finder.week, call)
        or favor.has_no_better_place(
          finder.week,
          finder.standing + seconds + calls.without(at),
          call,
        )
    }
}

// Settles where each of `calls` goes, and returns the promised calls for `later` that are kept.
// Promises and then fallbacks come before anyone's choice of window.
fn choose_windows(
  finder: Finder,
  order: [Size],
  later: [Size],
  edit calls: List<Call>,
  edit limit: Limit,
) -> List<Call> {
  spec week = finder.week
  proved require every request in order { request < week.requests.size }
  proved require every request in later { request < week.requests.size }
  proved require is_in_order(week, order) and finder.is_sound(order, calls)
  proved require rules.has_sound_promises(week)
  claim finder.is_sound(order, calls) and are_placed(finder, order, later, calls, result)
  claim if calls.is_empty() { promises.keeps_all_that_fit(finder, later, result) }
  claim every request: Int { is_booked(calls, request) == is_booked(old calls, request) }

  served = with_calls(order, calls)
  seconds = promises.keep_second_calls(finder, later, served, edit calls, edit limit)
  prove finder.is_sound_beside(seconds, order, calls)
  prove every request: Int { is_booked(calls, request) == is_booked(old calls, request) }
  taken = fallbacks.take_for_first_calls(finder.around(seconds), order, edit calls, edit limit)

  left = finder.around(seconds + taken)
  others = with_calls(order, calls)
  spec rest = calls
  prove left.standing == finder.standing + seconds + taken
  prove left.is_sound(others, calls)
  prove is_in_order(week, others)
  if not (seconds.is_empty() and taken.is_empty()) {
    windows.book_from_scratch(left, others, edit calls, edit limit)
  }

  windows.gain_by_moving_others(left, others, edit calls, edit limit)

  // This only finds a window if one of those searches ran out of steps.
  windows.gain_in_unused_time(left, others, edit calls)
  prove every request: Int { is_booked(calls, request) == is_booked(rest, request) }
  proof fallbacks_join_in(finder, order, later, seconds, taken, calls)
  calls = taken + calls
  prove every request in served { is_booked(calls, request) }
  prove if calls.is_empty() { served.is_empty() } by {
    if not served.is_empty() { prove is_booked(calls, served[0]) }
  }

  seconds
}

// A request only loses its call if a more favored one gains one.
spec fn only_gives_way(week: Week, before: [Call], after: [Call]) -> Bool {
  every lost in before {
    is_booked(after, lost.request) or any gained in after {
      is_favored(week, gained.request, lost.request) and not is_booked(before, gained.request)
    }
  }
}

// Returns a place for the first of `order` that has no call, but fits beside the more favored
// calls.
fn find_passed_over(finder: Finder, order: [Size], calls: [Call]) -> Call? {
  spec week = finder.week
  proved require every request in order { request < week.requests.size }
  proved require finder.is_sound(order, calls)
  claim if result is some(place) {
    order.has(place.request)
      and not is_booked(calls, place.request)
      and finder.fits(favored_over(week, calls, place.request), place)
  }

  claim if result is none {
    every request in order {
      is_booked(calls, request)
        or fits_nowhere(week, finder.standing + favored_over(week, calls, request), request)
    }
  }

  for request in order {
    if has_call(calls, request) { continue }
    if finder.best(turns.calls_above(finder, calls, request), request) is some(place) {
      return place
    }
  }

  none
}

// Returns `calls` with one for the request of `place`. If there's no room beside them all, it takes
// `place`, and the less favored calls fit around it or are lost.
fn admit(finder: Finder, order: [Size], calls: [Call], place: Call) -> List<Call> {
  spec week = finder.week
  spec favored = favored_over(week, calls, place.request)
  proved require every request in order { request < week.requests.size }
  proved require finder.is_sound(order, calls) and finder.fits(favored, place)
  proved require order.has(place.request) and not is_booked(calls, place.request)
  claim finder.is_sound(order, result) and is_booked(result, place.request)
  claim every call in calls {
    if is_favored(week, call.request, place.request) { result.has(call) }
  }

  if finder.best(calls, place.request) is some(call) {
    proof finder.adding_is_safe(calls, call)
    return calls + [call]
  }

  proof favor.fewer_calls_are_no_obstacle(week, finder.standing, calls, place.request)
  proof finder.adding_is_safe(favored, place)
  moves.fit_around(finder, order, turns.calls_above(finder, calls, place.request) + [place], calls)
}

proof fn fallbacks_join_in(
  finder: Finder,
  order: [Size],
  later: [Size],
  seconds: [Call],
  taken: [Call],
  rest: [Call],
) {
  spec week = finder.week

  require finder.is_sound(later, seconds), every call in seconds { week.promised_calls.has(call) }
  require are_safe(week, finder.standing + seconds + taken + rest)
  require are_for_different_requests(taken), are_for_different_requests(rest)
  require every call in taken {
    order.has(call.request)
      and rules.is_allowed(week, call)
      and carryover.is_fallback(week, call)
      and not is_booked(rest, call.request)
  }

  require every call in rest { order.has(call.request) and rules.is_allowed(week, call) }
  require favor.cannot_gain(week, finder.standing + seconds + taken, rest)

  claim finder.is_sound(order, taken + rest)
  claim are_placed(finder, order, later, taken + rest, seconds)

  rules.leaving_out_is_safe(week, finder.standing, seconds, taken + rest)
}

// Moving calls keeps that rule, if the same requests have them.
proof fn moving_costs_no_call(week: Week, start: [Call], before: [Call], after: [Call]) {
  require only_gives_way(week, start, before)
  require every request: Int { is_booked(after, request) == is_booked(before, request) }
  claim only_gives_way(week, start, after)

  prove every call in before { is_booked(after, call.request) }
}

// Admitting one more request keeps that rule, counted from the start.
proof fn giving_way_adds_up(
  week: Week,
  start: [Call],
  before: [Call],
  after: [Call],
  admitted: Size,
) {
  require admitted < week.requests.size
  require every call in before { call.request < week.requests.size }
  require only_gives_way(week, start, before)
  require is_booked(after, admitted) and not is_booked(before, admitted)
  require every call in before {
    is_booked(after, call.request) or is_favored(week, admitted, call.request)
  }

  claim only_gives_way(week, start, after)

  // If `admitted` had a call at the start, it gave that up for one that's more favored still.
  prove any gained in after {
    not is_booked(start, gained.request)
      and (gained.request == admitted or is_favored(week, gained.request, admitted))
  }
}

// Reads the requests that have no call as the ones in a binary number. So a request outweighs all
// the less favored ones together.
spec fn unserved(order: [Size], calls: [Call]) -> Int {
  claim result >= 0

  last = order.last() else return 0
  2 * unserved(order[..order.size - 1], calls) + (if is_booked(calls, last) { 0 } else { 1 })
}

proof fn admitting_is_progress(
  week: Week,
  order: [Size],
  before: [Call],
  after: [Call],
  admitted: Size,
) {
  require is_in_order(week, order) and admitted < week.requests.size
  require every request in order { request < week.requests.size }
  require is_booked(after, admitted) and not is_booked(before, admitted)
  require every request: Int {
    if is_booked(before, request) and is_favored(week, request, admitted) {
      is_booked(after, request)
    }
  }

  claim if order.has(admitted) { unserved(order, after) < unserved(order, before) }
  claim if every request in order { is_favored(week, request, admitted) } {
    unserved(order, after) <= unserved(order, before)
  }

  decreases order.size

  if not order.is_empty() {
    admitting_is_progress(week, order[..order.size - 1], before, after, admitted)
  }
}
