// Decides who gets which window.

import ./calls as rules {
  Call, are_for_different_requests, are_safe, fits_nowhere, is_booked, is_first, is_rising,
}
import ./favor
import ./finder { Finder }
import ./spans { Time }
import ./week { Week }
import ./moves
import ./redress
import ./search { Limit }
import ./turns

pub data Shares {
  calls: List<Call>,
  // The first requests for which a search ran out of steps.
  gave_up: List<Size>,
}

// Returns calls for as many requests as fit. Every first request is settled before any other.
pub fn share(finder: Finder, max_steps: Size = search.max_steps) -> Shares {
  spec week = finder.week
  proved require finder.standing.is_empty()
  claim are_safe(week, result.calls) and are_for_different_requests(result.calls)
  claim every request in 0..week.requests.size {
    is_booked(result.calls, request) or fits_nowhere(week, result.calls, request)
  }

  claim every request in 0..week.requests.size {
    if is_first(week, request) and not is_booked(result.calls, request) {
      fits_nowhere(week, result.calls.filter(call => is_first(week, call.request)), request)
    }
  }

  // No first request loses out to a less favored one.
  claim every request in 0..week.requests.size {
    if is_first(week, request) and not is_booked(result.calls, request) {
      fits_nowhere(
        week,
        favor.favored_over(
          week,
          result.calls.filter(call => is_first(week, call.request)),
          request,
        ),
        request,
      )
    }
  }

  claim favor.cannot_gain(
    week,
    finder.standing,
    result.calls.filter(call => is_first(week, call.request)),
  )
  claim every i, call in result.calls {
    if not is_first(week, call.request) { favor.is_fair_second(week, result.calls[..i], call) }
  }

  claim every request in result.gave_up { is_first(week, request) }
  claim is_rising(result.gave_up)

  (first_requests, later_requests) = split_requests(finder)
  order = turns.in_order(finder, first_requests)
  var limit = Limit { steps: max_steps }
  var calls = arrange(finder, order, edit limit)

  // A request that was turned down may fit after all, now that calls have moved.
  redress.settle(finder, order, edit calls, edit limit)
  prove every request in first_requests {
    is_booked(calls, request) or fits_nowhere(week, calls, request)
  } by {
    favor.fewer_calls_are_no_obstacle(week, calls, request)
  }

  spec first_calls = calls
  turns.book_in_turn(finder, later_requests, edit calls)

  spec later_calls = calls[first_calls.size..]
  prove calls == first_calls + later_calls
  prove first_calls.filter(call => is_first(week, call.request)) == first_calls
  prove later_calls.filter(call => is_first(week, call.request)) == []
  proof rules.adding_opens_nothing(week, first_calls, later_calls)
  prove every i in first_calls.size..calls.size {
    favor.is_fair_second(week, calls[..i], calls[i])
  } by {
    prove calls[..i] == first_calls + calls[first_calls.size..i]
    rules.adding_opens_nothing(week, first_calls, calls[first_calls.size..i])
  }

  Shares { calls, gave_up: first_requests.filter(request => limit.reached_by.has(request)) }
}

// Accepts each request in turn, if the ones before it can be arranged to leave it a place. So an
// accepted call may be moved, but is never lost to a less favored one.
fn arrange(finder: Finder, requests: [Size], edit limit: Limit) -> List<Call> {
  spec week = finder.week
  proved require every request in requests { request < week.requests.size }
  proved require favor.is_in_order(week, requests)
  claim finder.is_sound(requests, result)

  // Whoever has a call after any one turn still has one at the end.
  claim every moves.make_room(_, _, _, _) returned moved {
    every request: Int {
      if moved is some(calls) and is_booked(calls, request) { is_booked(result, request) }
    }
  }

  var accepted = List<Size>(), calls = List<Call>()
  for request in requests {
    invariant every earlier in accepted { requests.has(earlier) }

    wanted = accepted + [request]
    calls = moves.make_room(finder, wanted, calls, edit limit) else continue
    accepted = wanted
  }

  calls
}

// Returns each crew member's first request, and then all the others.
fn split_requests(finder: Finder) -> (List<Size>, List<Size>) {
  spec week = finder.week
  proved require finder.standing.is_empty()
  claim is_rising(result.0) and every request in result.0 { is_first(week, request) }
  claim every request in result.1 { request < week.requests.size and not is_first(week, request) }
  claim every request in 0..week.requests.size { result.0.has(request) or result.1.has(request) }

  var first = List<Size>(), later = List<Size>()
  requests = finder.week.requests
  for at, request in requests {
    invariant every earlier in first { earlier < at and is_first(week, earlier) }
    invariant every earlier in 0..at {
      fits_nowhere(week, [], earlier)
        or any listed in first { requests[listed].member == requests[earlier].member }
    }

    has_first = first.any(earlier => requests[earlier].member == request.member)
    if has_first or finder.best([], at) is none { later.push(at) } else { first.push(at) }
  }

  (first, later)
}
