// Decides who gets which window. The steps have the numbers that README.md gives them, in "How
// calls are chosen", and carryover.stet explains the terms. Step 10 is in backups.stet.

part proofs/sharing

import ./calls as rules {
  Call, are_for_different_requests, are_safe, fits_nowhere, is_booked, is_first, is_made, is_rising,
}
import ./carryover
import ./fallbacks
import ./favor
import ./finder { Finder }
import ./lookup { has_call, with_calls, without_calls }
import ./moves
import ./promises
import ./redress
import ./search { Limit }
import ./turns
import ./week { Week }
import ./windows

pub data Shares {
  calls: List<Call>,
  // The first requests for which a search ran out of steps.
  gave_up: List<Size>,
}

// Returns calls for as many requests as fit. The firm calls and the stand-ins are settled first,
// then the other first requests, and then the later ones.
pub fn share(finder: Finder, max_steps: Size = search.max_steps) -> Shares {
  spec week = finder.week
  proved require finder.standing.is_empty() and rules.has_sound_promises(week)
  claim are_safe(week, result.calls) and are_for_different_requests(result.calls)
  claim every request in 0..week.requests.size {
    is_booked(result.calls, request) or fits_nowhere(week, result.calls, request)
  }

  claim every call in result.calls { call.request < week.requests.size }
  claim every call: Call {
    if is_made(week, call) { result.calls.has(call) }
  }

  claim every request in 0..week.requests.size {
    if is_first(week, request) and not is_booked(result.calls, request) {
      fits_nowhere(week, favor.made_first_or_stand_ins(week, result.calls), request)
    }
  }

  // No first request loses out to a less favored one.
  claim favor.passes_over_nobody(week, result.calls)

  claim favor.keeps_first_promises(week, result.calls)
  claim favor.keeps_stand_ins(week, result.calls)
  claim favor.keeps_second_promises(week, result.calls)
  claim favor.first_calls_cannot_gain(week, result.calls)
  claim every i, call in result.calls {
    if not is_first(week, call.request) and not carryover.is_carried_over(week, call) {
      favor.is_fair_second(week, result.calls[..i], call)
    }
  }

  claim every request in result.gave_up { is_first(week, request) }
  claim is_rising(result.gave_up)

  made = promises.made_calls(finder.week)
  (first_requests, later_requests) = split_requests(finder, made)
  var limit = Limit { steps: max_steps }

  // Steps 1 and 2.
  firm = keep_firm_calls(finder, made, first_requests)
  stand_ins = keep_stand_ins(finder.around(firm))
  left = finder.around(firm + stand_ins)

  // Step 3.
  order = turns.in_order(left, without_calls(first_requests, left.standing))
  var first_calls = moves.book_first_requests(left, order, edit limit)

  // Steps 4 to 7.
  later = without_calls(later_requests, left.standing)
  second_calls = settle_first_calls(left, order, later, edit first_calls, edit limit)
  proof settling_is_fair(left, order, later, first_calls, second_calls)
  settled = left.standing + second_calls + first_calls
  prove every call: Call {
    if is_made(week, call) { settled.has(call) }
  }

  var calls = move_to_front(settled, first_requests + stand_ins.map(call => call.request))
  proof rules.part_is_no_obstacle(week, calls, settled)

  // Step 8.
  fallbacks.book_in_turn(finder, later_requests, edit calls)
  spec carried = calls

  // Step 9.
  turns.book_in_turn(finder, later_requests, edit calls)
  proof later_turns_are_fair(week, later_requests, settled, carried, calls)

  Shares { calls, gave_up: first_requests.filter(request => limit.reached_by.has(request)) }
}

// Settles where `calls` go, which are for the first requests in `order`, with the most favored
// first. It returns the promised calls for `later` that are kept beside them.
fn settle_first_calls(
  finder: Finder,
  order: [Size],
  later: [Size],
  edit calls: List<Call>,
  edit limit: Limit,
) -> List<Call> {
  spec week = finder.week
  proved require every request in order { request < week.requests.size }
  proved require favor.is_in_order(week, order) and finder.is_sound(order, calls)
  proved require every request in later { request < week.requests.size }
  proved require rules.has_sound_promises(week)
  claim are_placed(finder, order, later, calls, result)
  claim if calls.is_empty() { promises.keeps_all_that_fit(finder, later, result) }
  claim redress.only_gives_way(week, old calls, calls)
  claim terminates
  claim every request in order {
    is_booked(calls, request)
      or fits_nowhere(week, finder.standing + favor.favored_over(week, calls, request), request)
  }

  loop {
    // Each pass admits a request, and only less favored ones give way to it.
    invariant finder.is_sound(order, calls) and redress.only_gives_way(week, old calls, calls)
    decreases redress.unserved(order, calls)

    spec before = calls

    // Step 4.
    served = with_calls(order, calls)
    second_calls = promises.keep_second_calls(finder, later, served, edit calls, edit limit)
    prove every request: Int { is_booked(calls, request) == is_booked(before, request) }

    // Step 5.
    taken =
      fallbacks.take_for_first_calls(finder.around(second_calls), order, edit calls, edit limit)

    // Step 6. Its last part only finds a window if a search ran out of steps.
    left = finder.around(second_calls + taken)
    choosing = with_calls(order, calls)
    spec rest = calls
    prove left.standing == finder.standing + second_calls + taken
    prove left.is_sound(choosing, calls)
    prove favor.is_in_order(week, choosing)
    if not (second_calls.is_empty() and taken.is_empty()) {
      windows.book_from_scratch(left, choosing, edit calls, edit limit)
    }

    windows.gain_by_moving_others(left, choosing, edit calls, edit limit)
    windows.gain_in_unused_time(left, choosing, edit calls)
    prove every request: Int { is_booked(calls, request) == is_booked(rest, request) }
    proof fallbacks_join_in(finder, order, later, second_calls, taken, calls)
    calls = taken + calls

    // Steps 4 to 6 cost no request its call.
    prove every request: Int { is_booked(calls, request) == is_booked(before, request) }
    proof redress.moving_costs_no_call(week, old calls, before, calls)
    prove if calls.is_empty() { served.is_empty() }

    // Step 7.
    place = redress.find_passed_over(finder, order, calls) else return second_calls
    admitted = redress.admit(finder, order, calls, place)
    proof redress.giving_way_adds_up(week, old calls, calls, admitted, place.request)
    proof redress.admitting_is_progress(week, order, before, admitted, place.request)
    calls = admitted
  }
}

// Returns each crew member's first request, and then all the others.
fn split_requests(finder: Finder, made: [Call]) -> (List<Size>, List<Size>) {
  spec week = finder.week
  proved require finder.standing.is_empty()
  proved require every call: Call { made.has(call) == is_made(week, call) }
  claim is_rising(result.0) and every request in result.0 { is_first(week, request) }
  claim every request in result.1 { request < week.requests.size and not is_first(week, request) }
  claim every request in 0..week.requests.size { result.0.has(request) or result.1.has(request) }

  var first = List<Size>(), later = List<Size>()
  requests = finder.week.requests
  for at, request in requests {
    invariant every earlier in first { earlier < at and is_first(week, earlier) }
    invariant every earlier in 0..at {
      not rules.is_possible(week, earlier)
        or any listed in first { requests[listed].member == requests[earlier].member }
    }

    has_first = first.any(earlier => requests[earlier].member == request.member)
    if not has_first and (has_call(made, at) or finder.best([], at) is not none) {
      first.push(at)
    } else {
      later.push(at)
    }
  }

  (first, later)
}

// Returns the made calls, and the first requests' promises that are kept beside them.
fn keep_firm_calls(finder: Finder, made: [Call], first_requests: [Size]) -> List<Call> {
  spec week = finder.week
  proved require finder.standing.is_empty() and rules.has_sound_promises(week)
  proved require are_for_different_requests(made)
    and every call: Call { made.has(call) == is_made(week, call) }
  proved require every request: Size { first_requests.has(request) == is_first(week, request) }
  claim are_safe(week, result) and are_the_firm_calls(week, result)
  claim every call in made { result.has(call) }

  kept = promises.keep_in_order_of_favor(finder.around(made), first_requests)
  proof firm_calls_are_kept(week, made, kept)
  made + kept
}

// Returns the promised calls that are kept in place of a first call, for crew members who have no
// standing call and no room for an earlier request.
fn keep_stand_ins(finder: Finder) -> List<Call> {
  spec week = finder.week
  spec firm = finder.standing
  proved require rules.has_sound_promises(week) and are_the_firm_calls(week, firm)
  claim are_safe(week, firm + result) and are_the_firm_calls_and_stand_ins(week, firm + result)

  kept = promises.keep_in_order_of_favor(finder, promises.next_choices(finder))

  prove carryover.firm_calls(week, firm) == firm
  proof added_calls_are_not_firm(week, firm, firm + kept)
  proof carryover.stand_ins_are_the_same(week, firm, firm + kept)
  proof promises_stay_kept(week, firm, firm + kept)
  proof stand_ins_are_kept(week, firm, kept)
  kept
}

// Returns the calls for `requests`, and then the rest.
fn move_to_front(calls: [Call], requests: [Size]) -> List<Call> {
  proved require are_for_different_requests(calls)
  claim rules.is_part_of(result, calls) and every call in calls { result.has(call) }

  front = calls.filter(call => requests.has(call.request))
  back = calls.filter(call => not requests.has(call.request))
  front + back
}
