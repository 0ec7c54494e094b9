// Looks up a request's call in a list of calls, backups or promises. Claims say `is_booked`
// instead, so that they share no code with what they check.

import ./calls { Call, is_booked }

pub fn has_call(calls: [Call], request: Size) -> Bool {
  claim result == is_booked(calls, request)

  calls.any(call => call.request == request)
}

pub fn call_for(calls: [Call], request: Size) -> Call? {
  calls.first_where(call => call.request == request)
}

// Returns the requests that have one of `calls`, in the same order.
pub fn with_calls(requests: [Size], calls: [Call]) -> List<Size> {
  claim result == requests.filter(request => is_booked(calls, request))

  requests.filter(request => has_call(calls, request))
}

// Returns the requests that have none of `calls`, in the same order.
pub fn without_calls(requests: [Size], calls: [Call]) -> List<Size> {
  claim every request: Size {
    result.has(request) == (requests.has(request) and not is_booked(calls, request))
  }

  requests.filter(request => not has_call(calls, request))
}
