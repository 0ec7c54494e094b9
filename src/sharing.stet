// Decides who gets which window.

import ./calls as rules {
  Call, are_for_different_requests, are_safe, fits_nowhere, is_booked, is_first,
}
import ./finder { Finder }
import ./spans { Time }
import ./week { Week }

// Returns calls for as many requests as fit. Every first request is settled before any other.
pub fn share(finder: Finder) -> List<Call> {
  spec week = finder.week
  claim are_safe(week, result) and are_for_different_requests(result)
  claim every request in 0..week.requests.size {
    is_booked(result, request) or fits_nowhere(week, result, request)
  }

  claim every request in 0..week.requests.size {
    if is_first(week, request) and not is_booked(result, request) {
      fits_nowhere(week, result.filter(call => is_first(week, call.request)), request)
    }
  }

  (first_requests, later_requests) = split_requests(finder.week)
  var calls = List<Call>()
  book_in_turn(finder, first_requests, edit calls)
  spec first_calls = calls
  book_in_turn(finder, later_requests, edit calls)

  spec later_calls = calls[first_calls.size..]
  prove calls == first_calls + later_calls
  prove first_calls.filter(call => is_first(week, call.request)) == first_calls
  prove later_calls.filter(call => is_first(week, call.request)) == []
  prove calls.filter(call => is_first(week, call.request)) == first_calls
  proof rules.adding_opens_nothing(week, first_calls, later_calls)
  calls
}

// Returns each crew member's first request, and then all the others.
fn split_requests(week: Week) -> (List<Size>, List<Size>) {
  claim every request in result.0 { is_first(week, request) }
  claim every request in result.1 { request < week.requests.size and not is_first(week, request) }
  claim every request in 0..week.requests.size { result.0.has(request) or result.1.has(request) }

  var first = List<Size>(), later = List<Size>()
  for at, request in week.requests {
    invariant every done in first { is_first(week, done) }
    invariant every done in later { done < at and not is_first(week, done) }
    invariant every done in 0..at { first.has(done) or later.has(done) }

    has_asked = week.requests[..at].any(earlier => earlier.member == request.member)
    if has_asked { later.push(at) } else { first.push(at) }
  }

  (first, later)
}

// Gives each of `requests` that has no call yet the best window that's left, if there is one.
fn book_in_turn(finder: Finder, requests: [Size], edit calls: List<Call>) {
  spec week = finder.week
  proved require every request in requests { request < week.requests.size }
  proved require are_safe(week, calls) and are_for_different_requests(calls)
  claim are_safe(week, calls) and are_for_different_requests(calls)
  claim (old calls).is_prefix_of(calls)
  claim every i in (old calls).size..calls.size { requests.has(calls[i].request) }
  claim every request in requests {
    is_booked(calls, request) or fits_nowhere(week, calls, request)
  }

  var waiting = copy requests
  while not waiting.is_empty() {
    invariant are_safe(week, calls) and are_for_different_requests(calls)
    invariant (old calls).is_prefix_of(calls)
    invariant every i in (old calls).size..calls.size { requests.has(calls[i].request) }
    invariant every request in waiting { requests.has(request) }
    invariant every request in requests {
      waiting.has(request) or is_booked(calls, request) or fits_nowhere(week, calls, request)
    }

    decreases waiting.size

    request = take_next(finder, calls, edit waiting)
    if calls.any(call => call.request == request) { continue }
    call = finder.best(calls, request) else continue

    proof rules.adding_is_safe(week, calls, call)
    proof rules.adding_opens_nothing(week, calls, [call])
    calls.push(call)
  }
}

// Removes and returns the request whose turn is next.
fn take_next(finder: Finder, calls: [Call], edit waiting: List<Size>) -> Size {
  require not waiting.is_empty()
  proved require every request in waiting { request < finder.week.requests.size }
  claim any at in 0..(old waiting).size {
    result == (old waiting)[at] and waiting == (old waiting).without(at)
  }

  next = waiting.find_min_by(request => turn(finder, calls, request)) else panic("it isn't empty")
  waiting.remove(next)
}

// A request's place in line. The fields are compared in this order, and the lowest goes first.
type Turn {
  calls_held: Size,
  has_no_birthday: Bool,
  last_call_went_through: Bool,
  last_spoke: Time,
  request: Size,
}

Turn is Ordered

fn turn(finder: Finder, calls: [Call], request: Size) -> Turn {
  require request < finder.week.requests.size

  member = finder.week.requests[request].member
  Turn {
    calls_held: calls.count(call => call.member == member),
    has_no_birthday: not finder.has_birthday(request),
    last_call_went_through: not finder.week.crew[member].last_call_was_lost,
    last_spoke: finder.week.crew[member].last_spoke,
    request,
  }
}
