// Each step of sharing is proved of the calls that it's given. This file says what the steps
// settle, and shows that it still holds once the calls have been joined, reordered and added to.

part of sharing

// The calls are all firm, and no other promise for a first request could be kept.
spec fn are_the_firm_calls(week: Week, calls: [Call]) -> Bool {
  are_for_different_requests(calls)
    and favor.keeps_first_promises(week, calls)
    and every call in calls { carryover.is_firm(week, call) }
}

// The calls are firm or are stand-ins, and no other of those could be kept.
spec fn are_the_firm_calls_and_stand_ins(week: Week, calls: [Call]) -> Bool {
  are_for_different_requests(calls)
    and favor.keeps_first_promises(week, calls)
    and favor.keeps_stand_ins(week, calls)
    and every call in calls {
      carryover.is_firm(week, call) or carryover.is_stand_in(week, calls, call)
    }
}

// The calls are sound beside `second_calls`, which are promised calls for `later`, and none but a
// fallback could gain by moving.
spec fn are_placed(
  finder: Finder,
  order: [Size],
  later: [Size],
  calls: [Call],
  second_calls: [Call],
) -> Bool {
  finder.is_sound(later, second_calls)
    and (every call in second_calls { finder.week.promised_calls.has(call) })
    and finder.is_sound_beside(second_calls, order, calls)
    and every at, call in calls {
      carryover.is_fallback(finder.week, call)
        or favor.has_no_better_place(
          finder.week,
          finder.standing + second_calls + calls.without(at),
          call,
        )
    }
}

// The calls give each first request what it's due.
spec fn are_fair(week: Week, calls: [Call]) -> Bool {
  favor.keeps_first_promises(week, calls)
    and favor.keeps_stand_ins(week, calls)
    and favor.keeps_second_promises(week, calls)
    and favor.passes_over_nobody(week, calls)
    and favor.first_calls_cannot_gain(week, calls)
}

proof fn joining_keeps_requests_apart(a: [Call], b: [Call]) {
  require are_for_different_requests(a), are_for_different_requests(b)
  require every call in b { not is_booked(a, call.request) }
  claim are_for_different_requests(a + b)
}

proof fn firm_calls_are_kept(week: Week, made: [Call], kept: [Call]) {
  require are_for_different_requests(made), are_for_different_requests(kept)
  require rules.has_sound_promises(week), every call in made { is_made(week, call) }
  require every call in kept {
    is_first(week, call.request) and week.promised_calls.has(call) and rules.is_allowed(week, call)
  }

  require every promise in week.promised_calls {
    if is_first(week, promise.request) and not kept.has(promise) {
      not rules.fits(week, made + favor.favored_over(week, kept, promise.request), promise)
    }
  }

  claim are_the_firm_calls(week, made + kept)

  prove every call in kept { not made.has(call) }
  prove are_for_different_requests(made + kept)
  prove every promise in week.promised_calls {
    if is_first(week, promise.request) and not (made + kept).has(promise) {
      not rules.fits(week, favor.ahead_of_promise(week, made + kept, promise.request), promise)
    }
  } by {
    spec favored = favor.favored_over(week, kept, promise.request)
    prove favor.ahead_of_promise(week, made, promise.request) == made
    prove every call in kept { not is_made(week, call) and carryover.is_firm(week, call) }
    filter_same(
      kept,
      call => is_made(week, call)
        or (carryover.is_firm(week, call)
          and favor.is_favored(week, call.request, promise.request)),
      call => favor.is_favored(week, call.request, promise.request),
    )
    prove favor.ahead_of_promise(week, kept, promise.request) == favored
    prove favor.ahead_of_promise(week, made + kept, promise.request) == made + favored
  }
}

proof fn promises_stay_kept(week: Week, few: [Call], many: [Call]) {
  require rules.is_part_of(few, many), favor.keeps_first_promises(week, few)
  claim favor.keeps_first_promises(week, many)

  prove every promise in week.promised_calls {
    if rules.fits(week, favor.ahead_of_promise(week, many, promise.request), promise) {
      rules.fits(week, favor.ahead_of_promise(week, few, promise.request), promise)
    }
  } by {
    rules.part_is_no_obstacle(
      week,
      favor.ahead_of_promise(week, few, promise.request),
      favor.ahead_of_promise(week, many, promise.request),
    )
  }
}

proof fn stand_ins_are_kept(week: Week, firm: [Call], kept: [Call]) {
  spec all = firm + kept

  require are_the_firm_calls(week, firm),
    are_for_different_requests(kept),
    carryover.have_the_same_stand_ins(week, firm, all)
  require every call in kept {
    carryover.is_stand_in(week, firm, call) and not is_booked(firm, call.request)
  }

  require every promise in week.promised_calls {
    if carryover.is_stand_in(week, firm, promise)
        and rules.fits(week, firm, promise)
        and not kept.has(promise) {
      not rules.fits(week, firm + favor.favored_over(week, kept, promise.request), promise)
    }
  }

  claim favor.keeps_stand_ins(week, all)

  prove every promise in week.promised_calls {
    if carryover.is_stand_in(week, all, promise) and not all.has(promise) {
      not rules.fits(week, favor.ahead_of_stand_in(week, all, promise.request), promise)
    }
  } by {
    spec favored = favor.favored_over(week, kept, promise.request)
    spec ahead = favor.ahead_of_stand_in(week, all, promise.request)
    favor.fewer_calls_are_no_obstacle(week, firm, kept, promise.request)
    prove every call in favored { kept.has(call) }
    joining_keeps_requests_apart(firm, favored)
    prove every call in firm { ahead.has(call) }
    prove every call in favored { ahead.has(call) }
    rules.part_is_no_obstacle(week, firm, ahead)
    rules.part_is_no_obstacle(week, firm + favored, ahead)
  }
}

proof fn stand_ins_stay_kept(week: Week, few: [Call], many: [Call]) {
  require rules.is_part_of(few, many),
    carryover.have_the_same_stand_ins(week, few, many),
    favor.keeps_stand_ins(week, few)
  claim favor.keeps_stand_ins(week, many)

  prove every promise in week.promised_calls {
    if rules.fits(week, favor.ahead_of_stand_in(week, many, promise.request), promise) {
      rules.fits(week, favor.ahead_of_stand_in(week, few, promise.request), promise)
    }
  } by {
    rules.part_is_no_obstacle(
      week,
      favor.ahead_of_stand_in(week, few, promise.request),
      favor.ahead_of_stand_in(week, many, promise.request),
    )
  }
}

// A first call that's added later can't be as it was promised, or it would have been kept.
proof fn added_calls_are_not_firm(week: Week, standing: [Call], all: [Call]) {
  require rules.is_part_of(standing, all),
    favor.keeps_first_promises(week, standing),
    are_safe(week, all)
  require every call in all { standing.has(call) or rules.is_allowed(week, call) }
  claim every call in all {
    if not standing.has(call) { not carryover.is_firm(week, call) }
  } by {
    if not standing.has(call) {
      spec ahead = favor.ahead_of_promise(week, standing, call.request)
      prove are_for_different_requests(ahead)
      prove every other in ahead { standing.has(other) and all.has(other) }
      rules.fits_beside_the_rest(week, all, ahead, call)
    }
  }
}

proof fn fallbacks_join_in(
  finder: Finder,
  order: [Size],
  later: [Size],
  second_calls: [Call],
  taken: [Call],
  rest: [Call],
) {
  spec week = finder.week

  require finder.is_sound(later, second_calls),
    every call in second_calls { week.promised_calls.has(call) }
  require are_safe(week, finder.standing + second_calls + taken + rest)
  require are_for_different_requests(taken), are_for_different_requests(rest)
  require every call in taken {
    order.has(call.request)
      and rules.is_allowed(week, call)
      and carryover.is_fallback(week, call)
      and not is_booked(rest, call.request)
  }

  require every call in rest { order.has(call.request) and rules.is_allowed(week, call) }
  require favor.cannot_gain(week, finder.standing + second_calls + taken, rest)

  claim finder.is_sound(order, taken + rest)
  claim are_placed(finder, order, later, taken + rest, second_calls)

  rules.leaving_out_is_safe(week, finder.standing, second_calls, taken + rest)
}

// Once steps 1 to 7 are done, each first request has what it's due.
proof fn settling_is_fair(
  finder: Finder,
  order: [Size],
  later: [Size],
  calls: [Call],
  second_calls: [Call],
) {
  spec week = finder.week
  spec standing = finder.standing
  spec all = standing + second_calls + calls

  require rules.has_sound_promises(week), are_the_firm_calls_and_stand_ins(week, standing)
  require every request: Size {
    order.has(request) == (is_first(week, request) and not is_booked(standing, request))
  }

  require every request: Size {
    later.has(request)
      == (request < week.requests.size
        and not is_first(week, request)
        and not is_booked(standing, request))
  }

  require are_placed(finder, order, later, calls, second_calls)
  require if calls.is_empty() { promises.keeps_all_that_fit(finder, later, second_calls) }
  require every request in order {
    is_booked(calls, request)
      or fits_nowhere(week, standing + favor.favored_over(week, calls, request), request)
  }

  claim are_safe(week, all) and are_for_different_requests(all) and are_fair(week, all)
  claim every call in all {
    is_first(week, call.request) or carryover.is_made_or_kept(week, call)
  }

  prove every call in calls {
    is_first(week, call.request) and not is_booked(standing, call.request)
  }

  added_calls_are_not_firm(week, standing, all)
  carryover.stand_ins_are_the_same(week, standing, all)
  promises_stay_kept(week, standing, all)
  stand_ins_stay_kept(week, standing, all)
  second_promises_are_kept(week, standing, second_calls, calls)
  nobody_is_passed_over(week, standing, second_calls, calls)
  nobody_can_gain(week, standing + second_calls, calls)
}

proof fn second_promises_are_kept(
  week: Week,
  standing: [Call],
  second_calls: [Call],
  calls: [Call],
) {
  spec all = standing + second_calls + calls

  require are_the_firm_calls_and_stand_ins(week, standing),
    are_for_different_requests(standing + second_calls)
  require every call in second_calls { week.promised_calls.has(call) }
  require every call in calls {
    is_first(week, call.request) and not carryover.is_firm(week, call)
  }

  require if calls.is_empty() {
    every promise in week.promised_calls {
      is_first(week, promise.request)
        or all.has(promise)
        or not rules.fits(week, standing + second_calls, promise)
    }
  }

  claim favor.keeps_second_promises(week, all)

  if calls.is_empty() {
    rules.part_is_no_obstacle(
      week,
      standing + second_calls,
      carryover.made_or_kept_calls(week, all),
    )
  }
}

proof fn nobody_is_passed_over(week: Week, standing: [Call], second_calls: [Call], calls: [Call]) {
  spec all = standing + second_calls + calls

  require are_the_firm_calls_and_stand_ins(week, standing), are_for_different_requests(calls)
  require carryover.have_the_same_stand_ins(week, standing, all)
  require every call in calls {
    is_first(week, call.request) and not is_booked(standing, call.request)
  }

  require every request in 0..week.requests.size {
    if is_first(week, request)
        and not is_booked(standing, request)
        and not is_booked(calls, request) {
      fits_nowhere(week, standing + favor.favored_over(week, calls, request), request)
    }
  }

  claim favor.passes_over_nobody(week, all)

  prove every request in 0..week.requests.size {
    if fits_nowhere(week, standing + favor.favored_over(week, calls, request), request) {
      fits_nowhere(week, favor.ahead_of_first(week, all, request), request)
    }
  } by {
    spec favored = favor.favored_over(week, calls, request)
    prove every call in standing { favor.ahead_of_first(week, all, request).has(call) }
    prove every call in favored { favor.ahead_of_first(week, all, request).has(call) }
    rules.part_is_no_obstacle(week, standing + favored, favor.ahead_of_first(week, all, request))
  }
}

proof fn nobody_can_gain(week: Week, made_or_kept: [Call], calls: [Call]) {
  spec all = made_or_kept + calls

  require are_for_different_requests(all)
  require every call in made_or_kept { carryover.is_made_or_kept(week, call) }
  require every call in calls { is_first(week, call.request) }
  require every at, call in calls {
    carryover.is_fallback(week, call)
      or favor.has_no_better_place(week, made_or_kept + calls.without(at), call)
  }

  claim favor.first_calls_cannot_gain(week, all)

  prove every at, call in calls {
    if not carryover.is_fallback(week, call) {
      favor.has_no_better_place(week, favor.beside_first(week, all, call), call)
    }
  } by {
    spec others = all.without(made_or_kept.size + at)
    rules.part_is_no_obstacle(week, others, favor.beside_first(week, all, call))
  }
}

// Steps 8 and 9 add to `settled`, to give `carried` and then `calls`.
proof fn later_turns_are_fair(
  week: Week,
  later: [Size],
  settled: [Call],
  carried: [Call],
  calls: [Call],
) {
  require every request: Size {
    later.has(request) == (request < week.requests.size and not is_first(week, request))
  }

  require are_fair(week, settled), rules.is_part_of(settled, carried)
  require every call: Call {
    if is_made(week, call) { settled.has(call) }
  }

  require every call in carried {
    if is_first(week, call.request) {
      settled.has(call)
    } else {
      carryover.is_carried_over(week, call)
    }
  }

  require carried.is_prefix_of(calls), are_for_different_requests(calls)
  require every i in carried.size..calls.size {
    later.has(calls[i].request) and favor.is_in_turn(week, later, calls[..i], calls[i])
  }

  claim are_fair(week, calls)
  claim every request in 0..week.requests.size {
    if is_first(week, request) and not is_booked(calls, request) {
      fits_nowhere(week, favor.made_first_or_stand_ins(week, calls), request)
        and fits_nowhere(week, calls, request)
    }
  }

  claim every i, call in calls {
    if not is_first(week, call.request) and not carryover.is_carried_over(week, call) {
      favor.is_fair_second(week, calls[..i], call)
    }
  }

  later_calls_change_nothing(week, settled, calls)
  unmet_requests_fit_nowhere(week, calls)
  prove every i in carried.size..calls.size {
    favor.is_fair_second(week, calls[..i], calls[i])
  } by {
    later_calls_change_nothing(week, settled, calls[..i])
    unmet_requests_fit_nowhere(week, calls[..i])
  }
}

proof fn later_calls_change_nothing(week: Week, few: [Call], many: [Call]) {
  require rules.is_part_of(few, many), are_fair(week, few), are_for_different_requests(many)
  require every call in many {
    if is_made(week, call) or is_first(week, call.request) { few.has(call) }
  }

  claim are_fair(week, many)

  promises_stay_kept(week, few, many)
  carryover.stand_ins_are_the_same(week, few, many)
  stand_ins_stay_kept(week, few, many)
  second_promises_stay_kept(week, few, many)
  still_nobody_is_passed_over(week, few, many)
  still_nobody_can_gain(week, few, many)
}

proof fn second_promises_stay_kept(week: Week, few: [Call], many: [Call]) {
  require rules.is_part_of(few, many), favor.keeps_second_promises(week, few)
  claim favor.keeps_second_promises(week, many)

  rules.part_is_no_obstacle(
    week,
    carryover.made_or_kept_calls(week, few),
    carryover.made_or_kept_calls(week, many),
  )
}

proof fn still_nobody_is_passed_over(week: Week, few: [Call], many: [Call]) {
  require rules.is_part_of(few, many), favor.passes_over_nobody(week, few)
  require carryover.have_the_same_stand_ins(week, few, many)
  claim favor.passes_over_nobody(week, many)

  prove every request in 0..week.requests.size {
    if fits_nowhere(week, favor.ahead_of_first(week, few, request), request) {
      fits_nowhere(week, favor.ahead_of_first(week, many, request), request)
    }
  } by {
    rules.part_is_no_obstacle(
      week,
      favor.ahead_of_first(week, few, request),
      favor.ahead_of_first(week, many, request),
    )
  }
}

proof fn still_nobody_can_gain(week: Week, few: [Call], many: [Call]) {
  require rules.is_part_of(few, many), favor.first_calls_cannot_gain(week, few)
  require every call in many {
    if is_first(week, call.request) { few.has(call) }
  }

  claim favor.first_calls_cannot_gain(week, many)

  prove every call in few {
    if favor.has_no_better_place(week, favor.beside_first(week, few, call), call) {
      favor.has_no_better_place(week, favor.beside_first(week, many, call), call)
    }
  } by {
    rules.part_is_no_obstacle(
      week,
      favor.beside_first(week, few, call),
      favor.beside_first(week, many, call),
    )
  }
}

proof fn unmet_requests_fit_nowhere(week: Week, calls: [Call]) {
  require are_for_different_requests(calls), favor.passes_over_nobody(week, calls)
  claim every request in 0..week.requests.size {
    if is_first(week, request) and not is_booked(calls, request) {
      fits_nowhere(week, favor.made_first_or_stand_ins(week, calls), request)
        and fits_nowhere(week, calls, request)
    }
  } by {
    rules.part_is_no_obstacle(
      week,
      favor.ahead_of_first(week, calls, request),
      favor.made_first_or_stand_ins(week, calls),
    )
    rules.part_is_no_obstacle(week, favor.made_first_or_stand_ins(week, calls), calls)
  }
}
