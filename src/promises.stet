// Keeps what an earlier plan promised, as far as the week still allows.

import ./calls as rules { Call, are_for_different_requests, fits_nowhere, is_booked, is_made }
import ./carryover
import ./favor
import ./finder { Finder }
import ./lookup { call_for, with_calls }
import ./moves
import ./search { Limit }
import ./turns
import ./week { Week }

// Returns the promised calls that began before now and weren't lost, and the backups that are in
// use for those that were.
pub fn made_calls(week: Week) -> List<Call> {
  proved require rules.has_sound_promises(week)
  claim every call: Call { result.has(call) == is_made(week, call) }
  claim are_for_different_requests(result)

  begun = week.promised_calls.filter(
    call => call.span.start < week.now and not week.lost.has(call.request)
  )
  in_use = week.promised_backups.filter(
    backup => backup.span.start < week.now < backup.span.end and week.lost.has(backup.request)
  )
  begun + in_use
}

// Returns the promised calls for `requests` that still fit, taken in order of favor.
pub fn keep_in_order_of_favor(finder: Finder, requests: [Size]) -> List<Call> {
  spec week = finder.week
  proved require every request in requests { request < week.requests.size }
  proved require rules.has_sound_promises(week)
  claim finder.is_sound(requests, result)
  claim every call in result { week.promised_calls.has(call) }
  claim every promise in week.promised_calls {
    if requests.has(promise.request) and not result.has(promise) {
      not finder.fits(favor.favored_over(week, result, promise.request), promise)
    }
  }

  var kept = List<Call>()
  order = turns.in_order(finder, requests)
  for at, request in order {
    invariant finder.is_sound(requests, kept)
    invariant every call in kept {
      week.promised_calls.has(call) and order[..at].has(call.request)
    }

    invariant every promise in week.promised_calls {
      if order[..at].has(promise.request) and not kept.has(promise) {
        not finder.fits(favor.favored_over(week, kept, promise.request), promise)
      }
    }

    promise = call_for(finder.week.promised_calls, request) else continue
    prove every other in week.promised_calls { other.request != request or other == promise }
    if not finder.can_add(kept, promise) {
      // All that were kept so far are more favored.
      prove if not kept.has(promise) { favor.favored_over(week, kept, request) == kept } by {
        prove every call in kept {
          call.request != request and not favor.is_favored(week, request, call.request)
        }

        prove every call in kept { favor.is_favored(week, call.request, request) }
      }

      continue
    }

    proof rules.clashes_with_itself(week, finder.standing + kept, promise)
    proof finder.adding_is_safe(kept, promise)
    prove every other: Call {
      if finder.fits(favor.favored_over(week, kept + [promise], other.request), other) {
        finder.fits(favor.favored_over(week, kept, other.request), other)
      }
    } by {
      spec more = favor.favored_over(week, [promise], other.request)
      prove finder.standing + favor.favored_over(week, kept + [promise], other.request)
        == finder.standing + favor.favored_over(week, kept, other.request) + more
      rules.adding_opens_nothing(
        week,
        finder.standing + favor.favored_over(week, kept, other.request),
        more,
      )
    }

    kept.push(promise)
  }

  kept
}

// Returns the earliest request that has any room, for each crew member who has no standing call.
pub fn next_choices(finder: Finder) -> List<Size> {
  spec week = finder.week
  claim every request: Size {
    result.has(request)
      == (carryover.is_next_choice(week, finder.standing, request)
        and not fits_nowhere(week, finder.standing, request))
  }

  var choices = List<Size>()
  requests = finder.week.requests
  for at, request in requests {
    invariant every earlier: Size {
      choices.has(earlier)
        == (earlier < at
          and carryover.is_next_choice(week, finder.standing, earlier)
          and not fits_nowhere(week, finder.standing, earlier))
    }

    invariant every earlier in 0..at {
      fits_nowhere(week, finder.standing, earlier)
        or (any call in finder.standing { call.member == requests[earlier].member })
        or any listed in choices { requests[listed].member == requests[earlier].member }
    }

    if finder.standing.any(call => call.member == request.member) { continue }
    if choices.any(earlier => requests[earlier].member == request.member) { continue }
    if finder.best([], at) is not none { choices.push(at) }
  }

  choices
}

// Returns the promised calls for `requests` that still fit, taken in turn, provided that each of
// `served` can still have a call. It moves `first_calls`, which are theirs, out of the way.
pub fn keep_second_calls(
  finder: Finder,
  requests: [Size],
  served: [Size],
  edit first_calls: List<Call>,
  edit limit: Limit,
) -> List<Call> {
  spec week = finder.week
  proved require every request in requests { request < week.requests.size }
  proved require every request in served { request < week.requests.size }
  proved require rules.has_sound_promises(week) and finder.is_sound(served, first_calls)
  proved require every request in served { is_booked(first_calls, request) }
  claim finder.is_sound(requests, result) and finder.is_sound_beside(result, served, first_calls)
  claim every call in result { week.promised_calls.has(call) }
  claim every request in served { is_booked(first_calls, request) }
  claim if served.is_empty() { keeps_all_that_fit(finder, requests, result) }

  promised = finder.week.promised_calls
  var kept = List<Call>()
  var waiting = with_calls(requests, promised)

  // Turns only go by who has calls, so it doesn't matter that these may since have moved.
  var counted = finder.standing + first_calls
  while not waiting.is_empty() {
    invariant every request in waiting { requests.has(request) and is_booked(promised, request) }
    invariant finder.is_sound(requests, kept) and every call in kept { promised.has(call) }
    invariant if served.is_empty() {
      every promise in promised {
        if requests.has(promise.request) {
          waiting.has(promise.request) or kept.has(promise) or not finder.fits(kept, promise)
        }
      }
    }

    decreases waiting.size

    request = turns.take_next(finder, counted, edit waiting)
    promise = call_for(promised, request) else panic("only those with promises are waiting")
    prove every other in promised { other.request != request or other == promise }
    first_calls =
      moves.make_way(finder.around(kept), served, first_calls, promise, edit limit) else continue

    proof rules.clashes_with_itself(week, finder.standing + kept, promise)
    proof finder.adding_is_safe(kept, promise)
    proof rules.adding_opens_nothing(week, finder.standing + kept, [promise])
    kept.push(promise)
    counted.push(promise)
  }

  kept
}

pub spec fn keeps_all_that_fit(finder: Finder, requests: [Size], kept: [Call]) -> Bool {
  every promise in finder.week.promised_calls {
    if requests.has(promise.request) { kept.has(promise) or not finder.fits(kept, promise) }
  }
}
