// The rules for which window is best, and whose turn it is to choose. The search is proved against
// these, and shares no code with them.

import ./calls {
  Call, are_safe, are_for_different_requests, load, fits, fits_nowhere, has_no_later_place,
  is_booked, is_first, is_made,
}
import ./carryover { is_carried_over, is_firm, is_made_or_kept, is_stand_in, made_or_kept_calls }
import ./week { Week }

// It's a birthday in the period, for the family that the request names.
pub spec fn is_birthday(week: Week, request: Int, time: Int) -> Bool {
  0 <= request < week.requests.size
    and week.period.has(time)
    and week.families[week.requests[request].family].is_birthday(time)
}

// In an empty plan, the request's call could start on a birthday.
pub spec fn has_birthday(week: Week, request: Int) -> Bool {
  any call: Call {
    call.request == request and fits(week, [], call) and is_birthday(week, request, call.span.start)
  }
}

// Of two places for one request, `a` is on a birthday and `b` isn't, or else they're alike in that
// and only `a` is video.
pub spec fn is_better(week: Week, a: Call, b: Call) -> Bool {
  a_is_on_birthday = is_birthday(week, a.request, a.span.start)
  if a_is_on_birthday != is_birthday(week, b.request, b.span.start) { return a_is_on_birthday }
  a.mode is :video and b.mode is :voice
}

// `a` is better than `b`, or as good and earlier.
pub spec fn is_preferred(week: Week, a: Call, b: Call) -> Bool {
  is_better(week, a, b) or (not is_better(week, b, a) and a.span.start < b.span.start)
}

// None of `calls` could be on a birthday, or on video, by moving to time that the others and the
// `standing` ones leave.
pub spec fn cannot_gain(week: Week, standing: [Call], calls: [Call]) -> Bool {
  every at, call in calls {
    has_no_better_place(week, standing + calls.without(at), call)
  }
}

pub spec fn has_no_better_place(week: Week, others: [Call], call: Call) -> Bool {
  every place: Call {
    if place.request == call.request and fits(week, others, place) {
      not is_better(week, place, call)
    }
  }
}

// Beside `others`, the call's request has no better place, and no earlier one that's as good. Only
// places from the time `earliest` count.
pub spec fn is_best_choice(week: Week, others: [Call], call: Call, earliest: Int) -> Bool {
  every place: Call {
    if place.request == call.request
        and place.span.start >= earliest
        and fits(week, others, place) {
      not is_preferred(week, place, call)
    }
  }
}

// Request `a` is favored over `b`: for a birthday, a lost call, a longer wait, or being listed
// first.
pub spec fn is_favored(week: Week, a: Int, b: Int) -> Bool {
  if not (0 <= a < week.requests.size and 0 <= b < week.requests.size) { return false }
  if has_birthday(week, a) != has_birthday(week, b) { return has_birthday(week, a) }

  a_is_owed = week.is_owed_a_call(week.requests[a].member)
  if a_is_owed != week.is_owed_a_call(week.requests[b].member) { return a_is_owed }

  (one, other) = (week.crew[week.requests[a].member], week.crew[week.requests[b].member])
  if one.last_spoke != other.last_spoke { one.last_spoke < other.last_spoke } else { a < b }
}

// The most favored request is first.
pub spec fn is_in_order(week: Week, requests: [Size]) -> Bool {
  every j in 0..requests.size {
    every i in 0..j { not is_favored(week, requests[j], requests[i]) }
  }
}

// Returns the calls whose requests are favored over `request`.
pub spec fn favored_over(week: Week, calls: [Call], request: Int) -> [Call] {
  calls.filter(call => is_favored(week, call.request, request))
}

// Returns the made calls, those for first requests, and the stand-ins.
pub spec fn made_first_or_stand_ins(week: Week, calls: [Call]) -> [Call] {
  calls.filter(
    call => is_made(week, call) or is_first(week, call.request) or is_stand_in(week, calls, call)
  )
}

// Returns the calls that a first request has to leave alone: the firm ones, the stand-ins, and the
// first calls that are more favored.
pub spec fn ahead_of_first(week: Week, calls: [Call], request: Int) -> [Call] {
  calls.filter(
    call => is_firm(week, call)
      or is_stand_in(week, calls, call)
      or (is_first(week, call.request) and is_favored(week, call.request, request))
  )
}

// A first request that has no call fits nowhere beside the calls that are ahead of it.
pub spec fn passes_over_nobody(week: Week, calls: [Call]) -> Bool {
  every request in 0..week.requests.size {
    if is_first(week, request) and not is_booked(calls, request) {
      fits_nowhere(week, ahead_of_first(week, calls, request), request)
    }
  }
}

// Returns the calls that a first request's promise has to fit beside: the made ones, and the other
// firm ones that are more favored.
pub spec fn ahead_of_promise(week: Week, calls: [Call], request: Int) -> [Call] {
  calls.filter(
    call => is_made(week, call) or (is_firm(week, call) and is_favored(week, call.request, request))
  )
}

// Each promised first call is among `calls`, if it fits beside those that are ahead of it.
pub spec fn keeps_first_promises(week: Week, calls: [Call]) -> Bool {
  every promise in week.promised_calls {
    if is_first(week, promise.request) and not calls.has(promise) {
      not fits(week, ahead_of_promise(week, calls, promise.request), promise)
    }
  }
}

// Returns the calls that a stand-in has to fit beside: the firm ones, and the more favored
// stand-ins.
pub spec fn ahead_of_stand_in(week: Week, calls: [Call], request: Int) -> [Call] {
  calls.filter(
    call => is_firm(week, call)
      or (is_stand_in(week, calls, call) and is_favored(week, call.request, request))
  )
}

// Each stand-in is among `calls`, if it fits beside those that are ahead of it.
pub spec fn keeps_stand_ins(week: Week, calls: [Call]) -> Bool {
  every promise in week.promised_calls {
    if is_stand_in(week, calls, promise) and not calls.has(promise) {
      not fits(week, ahead_of_stand_in(week, calls, promise.request), promise)
    }
  }
}

// If all the first calls are made or kept, so is each promised second call that fits beside those
// that are.
pub spec fn keeps_second_promises(week: Week, calls: [Call]) -> Bool {
  if every call in calls {
    is_made_or_kept(week, call) or not is_first(week, call.request)
  } {
    every promise in week.promised_calls {
      is_first(week, promise.request)
        or calls.has(promise)
        or not fits(week, made_or_kept_calls(week, calls), promise)
    }
  } else {
    true
  }
}

// No first call could be on a birthday, or on video, by moving to time that's left by the other
// first calls and the made or kept ones. That isn't asked of one that's carried over.
pub spec fn first_calls_cannot_gain(week: Week, calls: [Call]) -> Bool {
  every call in calls {
    if is_first(week, call.request) and not is_carried_over(week, call) {
      has_no_better_place(week, beside_first(week, calls, call), call)
    }
  }
}

pub spec fn beside_first(week: Week, calls: [Call], call: Call) -> [Call] {
  calls.filter(
    other => other.request != call.request
      and (is_first(week, other.request) or is_made_or_kept(week, other))
  )
}

// Request `a` is from someone who has fewer of `held`, or has as many and is favored.
pub spec fn is_ahead(week: Week, held: [Call], a: Int, b: Int) -> Bool {
  if not (0 <= a < week.requests.size and 0 <= b < week.requests.size) { return false }

  ones = held.count(call => call.member == week.requests[a].member)
  others = held.count(call => call.member == week.requests[b].member)
  ones < others or (ones == others and is_favored(week, a, b))
}

// The call was its request's best choice after `earlier`, and any of `requests` that was ahead of
// it in line had a call already, or had no place left.
pub spec fn is_in_turn(week: Week, requests: [Size], earlier: [Call], call: Call) -> Bool {
  is_best_choice(week, earlier, call, 0) and every request in requests {
    if is_ahead(week, earlier, request, call.request) {
      is_booked(earlier, request) or fits_nowhere(week, earlier, request)
    }
  }
}

// A call for a later request was its best choice after `earlier`. By then each first request, and
// each other that was ahead of it in line, had a call or had no place left.
pub spec fn is_fair_second(week: Week, earlier: [Call], call: Call) -> Bool {
  is_best_choice(week, earlier, call, 0) and every request in 0..week.requests.size {
    if is_first(week, request) or is_ahead(week, earlier, request, call.request) {
      is_booked(earlier, request) or fits_nowhere(week, earlier, request)
    }
  }
}

// The backup was the best choice after its call, beside the calls and the `earlier` backups. Any
// call that was ahead of it in line had ended, had a backup already, or had no later place left.
pub spec fn is_fair_backup(week: Week, calls: [Call], earlier: [Call], backup: Call) -> Bool {
  every call in calls {
    (call.request != backup.request or is_best_choice(week, calls + earlier, backup, call.span.end))
      and if is_ahead(week, earlier, call.request, backup.request) {
        call.span.end <= week.now
          or is_booked(earlier, call.request)
          or has_no_later_place(week, calls + earlier, call)
      }
  }
}

// Each promised backup is among `backups`, if it follows a call that hasn't ended, and fits beside
// the calls and the other backups that were promised.
pub spec fn keeps_promised_backups(week: Week, calls: [Call], backups: [Call]) -> Bool {
  kept = backups.filter(backup => week.promised_backups.has(backup))
  every promise in week.promised_backups {
    if any call in calls {
      call.request == promise.request and week.now < call.span.end <= promise.span.start
    } {
      backups.has(promise) or not fits(week, calls + kept, promise)
    }
  }
}

pub proof fn fewer_calls_are_no_obstacle(
  week: Week,
  standing: [Call],
  calls: [Call],
  request: Int,
) {
  spec favored = favored_over(week, calls, request)
  claim if are_safe(week, standing + calls) { are_safe(week, standing + favored) }
  claim if are_for_different_requests(calls) { are_for_different_requests(favored) }
  claim every call: Call {
    if fits(week, standing + calls, call) { fits(week, standing + favored, call) }
  }

  prove every time: Int {
    load(week, standing + favored, time) <= load(week, standing + calls, time)
  }

  prove every call in standing + favored { (standing + calls).has(call) }
}
