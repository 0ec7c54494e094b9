// Decides who gets which window.

import ./calls as rules {
  Call, are_for_different_requests, are_safe, fits_nowhere, is_booked, is_first, is_made, is_rising,
}
import ./fallbacks
import ./favor
import ./finder { Finder }
import ./spans { Time }
import ./week { Week }
import ./moves
import ./promises
import ./redress
import ./search { Limit }
import ./turns

pub data Shares {
  calls: List<Call>,
  // The first requests for which a search ran out of steps.
  gave_up: List<Size>,
}

// Returns calls for as many requests as fit. Every first request is settled before any other.
pub fn share(finder: Finder, max_steps: Size = search.max_steps) -> Shares {
  spec week = finder.week
  proved require finder.standing.is_empty() and rules.has_sound_promises(week)
  claim are_safe(week, result.calls) and are_for_different_requests(result.calls)
  claim every request in 0..week.requests.size {
    is_booked(result.calls, request) or fits_nowhere(week, result.calls, request)
  }

  claim every call in result.calls { call.request < week.requests.size }
  claim every call in week.promised_calls {
    if is_made(week, call) { result.calls.has(call) }
  }

  claim every request in 0..week.requests.size {
    if is_first(week, request) and not is_booked(result.calls, request) {
      fits_nowhere(week, favor.made_or_first(week, result.calls), request)
    }
  }

  // No first request loses out to a less favored one.
  claim every request in 0..week.requests.size {
    if is_first(week, request) and not is_booked(result.calls, request) {
      fits_nowhere(week, favor.ahead_of_first(week, result.calls, request), request)
    }
  }

  claim favor.keeps_first_promises(week, result.calls)
  claim favor.first_calls_cannot_gain(week, result.calls)
  claim every i, call in result.calls {
    if not is_first(week, call.request) and not favor.is_carried_over(week, call) {
      favor.is_fair_second(week, result.calls[..i], call)
    }
  }

  claim every request in result.gave_up { is_first(week, request) }
  claim is_rising(result.gave_up)

  made = promises.made_calls(finder.week)
  (first_requests, later_requests) = split_requests(finder, made)
  var limit = Limit { steps: max_steps }
  kept = promises.keep_first_calls(finder.around(made), first_requests)
  settled =
    settle_first_requests(finder.around(made + kept), first_requests, later_requests, edit limit)

  var calls = settled.filter(call => first_requests.has(call.request))
    + settled.filter(call => not first_requests.has(call.request))
  fallbacks.book_in_turn(finder, later_requests, edit calls)
  turns.book_in_turn(finder, later_requests, edit calls)
  Shares { calls, gave_up: first_requests.filter(request => limit.reached_by.has(request)) }
}

// Returns the standing calls, calls for as many of the other first requests as fit, and the
// promised second calls that those leave room for.
fn settle_first_requests(
  finder: Finder,
  first_requests: [Size],
  later_requests: [Size],
  edit limit: Limit,
) -> List<Call> {
  waiting = first_requests.filter(request => finder.standing.all(call => call.request != request))
  order = turns.in_order(finder, waiting)
  var calls = moves.arrange(finder, order, edit limit)

  // A request that was turned down may fit after all, now that calls have moved.
  seconds = redress.settle(finder, order, later_requests, edit calls, edit limit)
  finder.standing + calls + seconds
}

// Returns each crew member's first request, and then all the others.
fn split_requests(finder: Finder, made: [Call]) -> (List<Size>, List<Size>) {
  spec week = finder.week
  proved require finder.standing.is_empty()
  proved require every call: Call { made.has(call) == is_made(week, call) }
  claim is_rising(result.0) and every request in result.0 { is_first(week, request) }
  claim every request in result.1 { request < week.requests.size and not is_first(week, request) }
  claim every request in 0..week.requests.size { result.0.has(request) or result.1.has(request) }

  var first = List<Size>(), later = List<Size>()
  requests = finder.week.requests
  for at, request in requests {
    invariant every earlier in first { earlier < at and is_first(week, earlier) }
    invariant every earlier in 0..at {
      not rules.is_possible(week, earlier)
        or any listed in first { requests[listed].member == requests[earlier].member }
    }

    has_first = first.any(earlier => requests[earlier].member == request.member)
    if not has_first and (made.any(call => call.request == at) or finder.best([], at) is not none) {
      first.push(at)
    } else {
      later.push(at)
    }
  }

  (first, later)
}
