// Decides who gets which window.

part proofs/sharing

import ./calls as rules {
  Call, are_for_different_requests, are_safe, fits_nowhere, is_booked, is_first, is_made, is_rising,
}
import ./carryover
import ./fallbacks
import ./favor
import ./finder { Finder }
import ./lookup { has_call, without_calls }
import ./moves
import ./promises
import ./redress
import ./search { Limit }
import ./turns
import ./week { Week }

pub data Shares {
  calls: List<Call>,
  // The first requests for which a search ran out of steps.
  gave_up: List<Size>,
}

// Returns calls for as many requests as fit. The firm calls and the stand-ins are settled first,
// then the other first requests, and then the later ones.
pub fn share(finder: Finder, max_steps: Size = search.max_steps) -> Shares {
  spec week = finder.week
  proved require finder.standing.is_empty() and rules.has_sound_promises(week)
  claim are_safe(week, result.calls) and are_for_different_requests(result.calls)
  claim every request in 0..week.requests.size {
    is_booked(result.calls, request) or fits_nowhere(week, result.calls, request)
  }

  claim every call in result.calls { call.request < week.requests.size }
  claim every call: Call {
    if is_made(week, call) { result.calls.has(call) }
  }

  claim every request in 0..week.requests.size {
    if is_first(week, request) and not is_booked(result.calls, request) {
      fits_nowhere(week, favor.made_first_or_stand_ins(week, result.calls), request)
    }
  }

  // No first request loses out to a less favored one.
  claim favor.passes_over_nobody(week, result.calls)

  claim favor.keeps_first_promises(week, result.calls)
  claim favor.keeps_stand_ins(week, result.calls)
  claim favor.keeps_second_promises(week, result.calls)
  claim favor.first_calls_cannot_gain(week, result.calls)
  claim every i, call in result.calls {
    if not is_first(week, call.request) and not carryover.is_carried_over(week, call) {
      favor.is_fair_second(week, result.calls[..i], call)
    }
  }

  claim every request in result.gave_up { is_first(week, request) }
  claim is_rising(result.gave_up)

  made = promises.made_calls(finder.week)
  (first_requests, later_requests) = split_requests(finder, made)
  var limit = Limit { steps: max_steps }
  firm = keep_firm_calls(finder, made, first_requests)
  stand_ins = keep_stand_ins(finder.around(firm))
  standing = firm + stand_ins
  settled =
    settle_first_requests(finder.around(standing), first_requests, later_requests, edit limit)

  prove every call: Call {
    if is_made(week, call) { settled.has(call) }
  }

  var calls = move_to_front(settled, first_requests + stand_ins.map(call => call.request))
  proof rules.part_is_no_obstacle(week, calls, settled)
  fallbacks.book_in_turn(finder, later_requests, edit calls)

  spec carried = calls
  prove every call in carried {
    if is_first(week, call.request) {
      settled.has(call)
    } else {
      carryover.is_carried_over(week, call)
    }
  }

  turns.book_in_turn(finder, later_requests, edit calls)

  proof later_calls_change_nothing(week, settled, calls)
  proof unmet_requests_fit_nowhere(week, calls)
  prove every i in carried.size..calls.size {
    favor.is_fair_second(week, calls[..i], calls[i])
  } by {
    later_calls_change_nothing(week, settled, calls[..i])
    unmet_requests_fit_nowhere(week, calls[..i])
  }

  Shares { calls, gave_up: first_requests.filter(request => limit.reached_by.has(request)) }
}

// Returns the made calls, and the first requests' promises that are kept beside them.
fn keep_firm_calls(finder: Finder, made: [Call], first_requests: [Size]) -> List<Call> {
  spec week = finder.week
  proved require finder.standing.is_empty() and rules.has_sound_promises(week)
  proved require are_for_different_requests(made)
    and every call: Call { made.has(call) == is_made(week, call) }
  proved require every request: Size { first_requests.has(request) == is_first(week, request) }
  claim are_safe(week, result) and are_the_firm_calls(week, result)
  claim every call in made { result.has(call) }

  prove every call in made { is_made(week, call) }
  kept = promises.keep_in_order_of_favor(finder.around(made), first_requests)
  proof firm_calls_are_kept(week, made, kept)
  made + kept
}

// The calls are all firm, and no other promise for a first request could be kept.
spec fn are_the_firm_calls(week: Week, calls: [Call]) -> Bool {
  are_for_different_requests(calls)
    and favor.keeps_first_promises(week, calls)
    and every call in calls { carryover.is_firm(week, call) }
}

// Returns the promised calls that are kept in place of a first call, for crew members who have no
// standing call and no room for an earlier request.
fn keep_stand_ins(finder: Finder) -> List<Call> {
  spec week = finder.week
  spec firm = finder.standing
  proved require rules.has_sound_promises(week) and are_the_firm_calls(week, firm)
  claim are_safe(week, firm + result) and are_the_firm_calls_and_stand_ins(week, firm + result)

  kept = promises.keep_in_order_of_favor(finder, promises.next_choices(finder))

  prove carryover.firm_calls(week, firm) == firm
  proof added_calls_are_not_firm(week, firm, firm + kept)
  proof carryover.stand_ins_are_the_same(week, firm, firm + kept)
  proof promises_stay_kept(week, firm, firm + kept)
  proof stand_ins_are_kept(week, firm, kept)
  kept
}

// The calls are firm or are stand-ins, and no other of those could be kept.
spec fn are_the_firm_calls_and_stand_ins(week: Week, calls: [Call]) -> Bool {
  are_for_different_requests(calls)
    and favor.keeps_first_promises(week, calls)
    and favor.keeps_stand_ins(week, calls)
    and every call in calls {
      carryover.is_firm(week, call) or carryover.is_stand_in(week, calls, call)
    }
}

// Returns the standing calls, the promised second calls that are kept, and calls for as many of the
// other first requests as fit.
fn settle_first_requests(
  finder: Finder,
  first_requests: [Size],
  later_requests: [Size],
  edit limit: Limit,
) -> List<Call> {
  spec week = finder.week
  proved require rules.has_sound_promises(week)
    and are_the_firm_calls_and_stand_ins(week, finder.standing)
  proved require every request: Size { first_requests.has(request) == is_first(week, request) }
  proved require every request: Size {
    later_requests.has(request) == (request < week.requests.size and not is_first(week, request))
  }

  claim are_safe(week, result) and are_for_different_requests(result) and are_fair(week, result)
  claim every call in finder.standing { result.has(call) }
  claim every call in result {
    is_first(week, call.request) or carryover.is_made_or_kept(week, call)
  }

  order = turns.in_order(finder, without_calls(first_requests, finder.standing))
  later = without_calls(later_requests, finder.standing)
  var calls = moves.book_first_requests(finder, order, edit limit)

  // A request that was turned down may fit after all, now that calls have moved.
  seconds = redress.settle(finder, order, later, edit calls, edit limit)

  prove every call in calls {
    is_first(week, call.request) and not is_booked(finder.standing, call.request)
  }

  spec all = finder.standing + seconds + calls
  proof added_calls_are_not_firm(week, finder.standing, all)
  proof carryover.stand_ins_are_the_same(week, finder.standing, all)
  proof promises_stay_kept(week, finder.standing, all)
  proof stand_ins_stay_kept(week, finder.standing, all)
  proof second_promises_are_kept(week, finder.standing, seconds, calls)
  proof nobody_is_passed_over(week, finder.standing, seconds, calls)
  proof nobody_can_gain(week, finder.standing + seconds, calls)
  finder.standing + seconds + calls
}

// Returns the calls for `requests`, and then the rest.
fn move_to_front(calls: [Call], requests: [Size]) -> List<Call> {
  proved require are_for_different_requests(calls)
  claim rules.is_part_of(result, calls) and every call in calls { result.has(call) }

  front = calls.filter(call => requests.has(call.request))
  back = calls.filter(call => not requests.has(call.request))
  front + back
}

// Returns each crew member's first request, and then all the others.
fn split_requests(finder: Finder, made: [Call]) -> (List<Size>, List<Size>) {
  spec week = finder.week
  proved require finder.standing.is_empty()
  proved require every call: Call { made.has(call) == is_made(week, call) }
  claim is_rising(result.0) and every request in result.0 { is_first(week, request) }
  claim every request in result.1 { request < week.requests.size and not is_first(week, request) }
  claim every request in 0..week.requests.size { result.0.has(request) or result.1.has(request) }

  var first = List<Size>(), later = List<Size>()
  requests = finder.week.requests
  for at, request in requests {
    invariant every earlier in first { earlier < at and is_first(week, earlier) }
    invariant every earlier in 0..at {
      not rules.is_possible(week, earlier)
        or any listed in first { requests[listed].member == requests[earlier].member }
    }

    has_first = first.any(earlier => requests[earlier].member == request.member)
    if not has_first and (has_call(made, at) or finder.best([], at) is not none) {
      first.push(at)
    } else {
      later.push(at)
    }
  }

  (first, later)
}

// The calls give each first request what it's due.
spec fn are_fair(week: Week, calls: [Call]) -> Bool {
  favor.keeps_first_promises(week, calls)
    and favor.keeps_stand_ins(week, calls)
    and favor.keeps_second_promises(week, calls)
    and favor.passes_over_nobody(week, calls)
    and favor.first_calls_cannot_gain(week, calls)
}
