// Whose turn it is to choose a window.

import ./calls as rules { Call, are_for_different_requests, are_safe, fits_nowhere, is_booked }
import ./favor { favored_over, is_ahead, is_favored, is_in_order, is_in_turn }
import ./finder { Finder }
import ./lookup { has_call }
import ./spans { Time }

// Gives each of `requests` that has no call yet the best window that's left, if there is one.
pub fn book_in_turn(finder: Finder, requests: [Size], edit calls: List<Call>) {
  spec week = finder.week
  spec standing = finder.standing
  proved require every request in requests { request < week.requests.size }
  proved require are_safe(week, standing + calls) and are_for_different_requests(calls)
  claim are_safe(week, standing + calls) and are_for_different_requests(calls)
  claim (old calls).is_prefix_of(calls)
  claim every i in (old calls).size..calls.size {
    requests.has(calls[i].request) and rules.is_allowed(week, calls[i])
  }

  claim every request in requests {
    is_booked(calls, request) or fits_nowhere(week, standing + calls, request)
  }

  // Standing calls take no part in the turns.
  claim if standing.is_empty() {
    every i in (old calls).size..calls.size { is_in_turn(week, requests, calls[..i], calls[i]) }
  }

  var waiting = copy requests
  while not waiting.is_empty() {
    invariant every request in waiting { requests.has(request) }
    invariant every request in requests {
      waiting.has(request)
        or is_booked(calls, request)
        or fits_nowhere(week, standing + calls, request)
    }

    decreases waiting.size

    request = take_next(finder, calls, edit waiting)
    if has_call(calls, request) { continue }
    call = finder.best(calls, request) else continue

    proof rules.adding_opens_nothing(week, standing + calls, [call])
    calls.push(call)
  }
}

// Returns the requests in the order of their turns, if nobody has a call yet.
pub fn in_order(finder: Finder, requests: [Size]) -> List<Size> {
  proved require every request in requests { request < finder.week.requests.size }
  claim is_permutation(result, requests)
  claim is_in_order(finder.week, result)

  requests.sorted_by(request => turn(finder, [], request))
}

// Returns the calls' positions, starting with the one whose request is the most favored.
pub fn positions_in_order(finder: Finder, calls: [Call]) -> List<Size> {
  proved require every call in calls { call.request < finder.week.requests.size }
  claim every at: Size { result.has(at) == (at < calls.size) }
  claim every j in 0..result.size {
    every i in 0..j { result[i] != result[j] }
  }

  List.filled_by(calls.size, at => Size(at)).sorted_by(at => turn(finder, [], calls[at].request))
}

// Whether request `a` goes before `b`, if nobody has a call yet.
fn outranks(finder: Finder, a: Size, b: Size) -> Bool {
  require a < finder.week.requests.size and b < finder.week.requests.size
  claim result == is_favored(finder.week, a, b)

  turn(finder, [], a) < turn(finder, [], b)
}

// Returns the calls whose requests go before `request`, if nobody has a call yet.
pub fn calls_above(finder: Finder, calls: [Call], request: Size) -> List<Call> {
  require request < finder.week.requests.size
  proved require every call in calls { call.request < finder.week.requests.size }
  claim result == favored_over(finder.week, calls, request)

  calls.filter(call => outranks(finder, call.request, request))
}

// Removes and returns the request whose turn is next.
pub fn take_next(finder: Finder, calls: [Call], edit waiting: List<Size>) -> Size {
  require not waiting.is_empty()
  proved require every request in waiting { request < finder.week.requests.size }
  claim any at in 0..(old waiting).size {
    result == (old waiting)[at] and waiting == (old waiting).without(at)
  }

  claim every request in waiting { not is_ahead(finder.week, calls, request, result) }

  next = waiting.find_min_by(request => turn(finder, calls, request)) else panic("it isn't empty")
  waiting.remove(next)
}

// A request's place in line. The fields are compared in this order, and the lowest goes first.
type Turn {
  calls_held: Size,
  has_no_birthday: Bool,
  last_call_went_through: Bool,
  last_spoke: Time,
  request: Size,
}

Turn is Ordered

fn turn(finder: Finder, calls: [Call], request: Size) -> Turn {
  require request < finder.week.requests.size

  member = finder.week.requests[request].member
  Turn {
    calls_held: calls.count(call => call.member == member),
    has_no_birthday: not finder.has_birthday(request),
    last_call_went_through: not finder.week.has_lost_a_call(member),
    last_spoke: finder.week.crew[member].last_spoke,
    request,
  }
}
