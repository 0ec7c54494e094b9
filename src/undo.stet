// Undoes moves that turn out not to be needed. A search puts each call that it takes in at its
// earliest place, whether or not that call ends up in anyone's way.

import ./calls as rules { Call, are_for_different_requests, are_safe, is_booked }
import ./finder { Finder, exact_shortfall }
import ./lookup { has_call }
import ./moves { are_no_worse }

// Returns `moved`, but with each call back where it was in `before`, unless it has gained by moving
// or is in the way of one that has.
pub fn put_back(finder: Finder, wanted: [Size], before: [Call], moved: [Call]) -> List<Call> {
  spec week = finder.week
  proved require finder.is_sound(wanted, before) and finder.is_sound(wanted, moved)
  claim finder.is_sound(wanted, result) and are_no_worse(week, moved, result)

  var calls = put_back_together(finder, wanted, before, moved)

  // Where three calls share bandwidth, one can be blocked by another that then doesn't return.
  for was in before { calls = put_back_together(finder, wanted, [was], calls) }
  calls
}

// Tries to put all the calls back at once, since two that have swapped can't return one at a time.
// It leaves out one that's blocked, and tries again, until the rest fit.
fn put_back_together(finder: Finder, wanted: [Size], before: [Call], moved: [Call]) -> List<Call> {
  spec week = finder.week
  proved require finder.is_sound(wanted, before) and finder.is_sound(wanted, moved)
  claim finder.is_sound(wanted, result) and are_no_worse(week, moved, result)

  var returning = before.filter(
    was => not moved.has(was)
      and moved.any(
        call => call.request == was.request and finder.shortfall(was) <= finder.shortfall(call)
      )
  )

  loop {
    invariant are_for_different_requests(returning)
    invariant every was in returning {
      before.has(was) and any call in moved {
        call.request == was.request and exact_shortfall(week, was) <= exact_shortfall(week, call)
      }
    }

    decreases returning.size

    var calls = without_requests_of(finder, moved, returning)
    blocked = add_until_blocked(finder, returning, edit calls) else return calls
    _ = returning.remove(blocked)
  }
}

// Returns `calls`, less those whose requests are among `others`.
fn without_requests_of(finder: Finder, calls: [Call], others: [Call]) -> List<Call> {
  proved require finder.are_safe(calls) and are_for_different_requests(calls)
  claim finder.are_safe(result) and are_for_different_requests(result)
  claim every call in result { calls.has(call) and not is_booked(others, call.request) }
  claim every call in calls { result.has(call) or is_booked(others, call.request) }

  calls.filter(call => not has_call(others, call.request))
}

// Adds each of `places` in turn, and returns the position of the first that doesn't fit.
fn add_until_blocked(finder: Finder, places: [Call], edit calls: List<Call>) -> Size? {
  spec week = finder.week
  proved require every place in places { place.request < week.requests.size }
  proved require finder.are_safe(calls)
  claim if result is some(at) { at < places.size }
  claim if result is none { calls == old calls + places and finder.are_safe(calls) }

  for at, place in places {
    if not finder.can_add(calls, place) { return at }
    calls.push(place)
  }

  none
}
