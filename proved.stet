// What's proved about two plans together.

// This covers what `plan` requires, so it shows that the second week is accepted.
must not panic

import ./homecall
import ./src/calls as rules {
  Call, are_for_different_requests, are_safe, backs_up, fits, fits_nowhere, has_no_later_place,
  is_booked, is_first, is_made, is_part_of,
}
import ./src/carryover
import ./src/favor
import ./src/refusals
import ./src/week { Week }

// Planning again with nothing changed, and the last plan as the promises, is accepted and changes
// no call or backup. That holds even if a search gave up, or a lost call's favor has lapsed.
pub fn plan_twice(week: Week) -> (homecall.Plan, homecall.Plan) {
  proved require refusals.are_acceptable(week)
  claim have_the_same(result.0.calls, result.1.calls)
  claim have_the_same(result.0.backups, result.1.backups)
  claim result.1.changes.is_empty()

  // allow(slow-guard): This function is only proved, and never run.
  first = homecall.plan(week)
  again = Week { ..week, promised_calls: first.calls, promised_backups: first.backups, lost: [] }

  // A plan's calls and backups are always acceptable as promises.
  proof is_acceptable(week, again)

  // allow(slow-guard): This function is only proved, and never run.
  second = homecall.plan(again)

  proof nothing_else_differs(week, again)
  proof first_calls_stay(again, second.calls)
  proof later_calls_stay(again, second.calls)
  proof backups_stay(again, second.calls, second.backups)
  prove if second.changes.first() is some(request) { not second.changes.has(request) }
  (first, second)
}

spec fn have_the_same(a: [Call], b: [Call]) -> Bool {
  (every call in a { b.has(call) }) and every call in b { a.has(call) }
}

// `again` is `week` with other promises, of which the same ones are made.
spec fn follows(week: Week, again: Week) -> Bool {
  identical(again, Week {
    ..week,
    promised_calls: again.promised_calls,
    promised_backups: again.promised_backups,
    lost: [],
  })
    and (every call: Call {
      if is_made(week, call) { again.promised_calls.has(call) }
    })
    and every call in again.promised_calls { is_made(week, call) or call.span.start >= week.now }
}

// The calls and backups are safe, and leave nothing over for anyone.
spec fn is_full(week: Week, calls: [Call], backups: [Call]) -> Bool {
  are_safe(week, calls + backups)
    and are_for_different_requests(calls)
    and are_for_different_requests(backups)
    and (every backup in backups { backs_up(backup, calls) and backup.span.start >= week.now })
    and (every request in 0..week.requests.size {
      is_booked(calls, request) or fits_nowhere(week, calls, request)
    })
    and (every request in 0..week.requests.size {
      if is_first(week, request) and not is_booked(calls, request) {
        fits_nowhere(week, favor.made_first_or_stand_ins(week, calls), request)
      }
    })
    and every call in calls {
      if call.span.end <= week.now {
        not is_booked(backups, call.request)
      } else {
        is_booked(backups, call.request) or has_no_later_place(week, calls + backups, call)
      }
    }
}

proof fn is_acceptable(week: Week, again: Week) {
  require refusals.are_acceptable(week), follows(week, again)
  require is_full(week, again.promised_calls, again.promised_backups)
  claim refusals.are_acceptable(again)
}

proof fn nothing_else_differs(week: Week, again: Week) {
  spec calls = again.promised_calls
  spec held = calls + again.promised_backups

  require follows(week, again), is_full(week, calls, again.promised_backups)

  claim is_full(again, calls, again.promised_backups)

  prove every call: Call { is_made(again, call) == is_made(week, call) }
  the_same_calls_fit(week, again, [])
  the_same_calls_fit(week, again, calls)
  the_same_calls_fit(week, again, held)
  the_same_calls_fit(week, again, favor.made_first_or_stand_ins(week, calls))
  prove every request: Int {
    rules.is_possible(again, request) == rules.is_possible(week, request)
  }

  prove every request: Int { is_first(again, request) == is_first(week, request) }
  stand_ins_still_count(week, again)
  rules.part_is_no_obstacle(
    again,
    favor.made_first_or_stand_ins(week, calls),
    favor.made_first_or_stand_ins(again, calls),
  )
}

// There are more firm calls the second time, but none is for someone who had a stand-in.
proof fn stand_ins_still_count(week: Week, again: Week) {
  spec calls = again.promised_calls
  spec firm = carryover.firm_calls(week, calls)

  require follows(week, again), are_safe(week, calls), are_for_different_requests(calls)
  require every call: Call { is_made(again, call) == is_made(week, call) }
  require every request: Int { is_first(again, request) == is_first(week, request) }

  claim every call in calls {
    if carryover.is_stand_in(week, calls, call)
        and not is_made(week, call)
        and not is_first(week, call.request) {
      carryover.is_stand_in(again, calls, call)
    }
  }

  the_same_calls_fit(week, again, firm)
  rules.part_is_no_obstacle(again, firm, carryover.firm_calls(again, calls))
  prove every call in calls {
    if not firm.has(call) {
      fits(week, firm, call) and rules.is_possible(week, call.request)
    }
  } by {
    if not firm.has(call) { rules.fits_beside_the_rest(week, calls, firm, call) }
  }
}

proof fn the_same_calls_fit(week: Week, again: Week, calls: [Call]) {
  require follows(week, again)
  claim every call: Call {
    rules.is_allowed(again, call) == rules.is_allowed(week, call)
  }

  claim every time: Int {
    rules.load(again, calls, time) == rules.load(week, calls, time)
  }

  claim every call: Call { fits(again, calls, call) == fits(week, calls, call) }
}

proof fn first_calls_stay(week: Week, calls: [Call]) {
  spec promised = week.promised_calls

  require is_full(week, promised, week.promised_backups)
  require are_safe(week, calls), are_for_different_requests(calls)
  require every call in promised {
    if is_made(week, call) { calls.has(call) }
  }

  require week.lost.is_empty(),
    favor.keeps_first_promises(week, calls),
    favor.keeps_stand_ins(week, calls)

  claim every call in promised {
    if is_first(week, call.request) { calls.has(call) }
  }

  claim every call in calls {
    if is_first(week, call.request) { promised.has(call) }
  }

  rules.leaving_out_is_safe(week, promised, week.promised_backups, [])
  prove every call in promised {
    if is_first(week, call.request) { calls.has(call) }
  } by {
    if not calls.has(call) {
      rules.fits_beside_the_rest(
        week,
        promised,
        favor.ahead_of_promise(week, calls, call.request),
        call,
      )
    }
  }

  carryover.stand_ins_are_the_same(week, promised, calls)
  prove every call in promised {
    if carryover.is_stand_in(week, promised, call) { calls.has(call) }
  } by {
    if not calls.has(call) {
      rules.fits_beside_the_rest(
        week,
        promised,
        favor.ahead_of_stand_in(week, calls, call.request),
        call,
      )
    }
  }

  prove every call in calls {
    if is_first(week, call.request) { promised.has(call) }
  } by {
    if not promised.has(call) {
      prove not is_booked(promised, call.request)
      rules.fits_beside_the_rest(week, calls, favor.made_first_or_stand_ins(week, promised), call)
    }
  }
}

proof fn later_calls_stay(week: Week, calls: [Call]) {
  spec promised = week.promised_calls

  require is_full(week, promised, week.promised_backups)
  require are_safe(week, calls), are_for_different_requests(calls)
  require every call in promised {
    if is_made(week, call) or is_first(week, call.request) { calls.has(call) }
  }

  require every call in calls {
    if is_first(week, call.request) { promised.has(call) }
  }

  require week.lost.is_empty(), favor.keeps_second_promises(week, calls)

  claim have_the_same(promised, calls)

  rules.leaving_out_is_safe(week, promised, week.promised_backups, [])
  prove every call in promised { calls.has(call) } by {
    if not calls.has(call) {
      rules.fits_beside_the_rest(week, promised, carryover.made_or_kept_calls(week, calls), call)
    }
  }

  prove every call in calls { promised.has(call) } by {
    if not promised.has(call) { prove not is_booked(promised, call.request) }
  }
}

proof fn backups_stay(week: Week, calls: [Call], backups: [Call]) {
  spec promised = week.promised_backups

  require is_full(week, week.promised_calls, promised), is_full(week, calls, backups)
  require have_the_same(week.promised_calls, calls)
  require favor.keeps_promised_backups(week, calls, backups)

  claim have_the_same(promised, backups)

  spec kept = backups.filter(backup => promised.has(backup))
  prove every backup in promised { backups.has(backup) } by {
    if not backups.has(backup) {
      backup_fits_beside_the_rest(week, week.promised_calls, promised, calls, kept, backup)
    }
  }

  prove every backup in backups { promised.has(backup) } by {
    if not promised.has(backup) {
      prove not is_booked(promised, backup.request)
      backup_fits_beside_the_rest(week, calls, backups, week.promised_calls, promised, backup)
    }
  }
}

proof fn backup_fits_beside_the_rest(
  week: Week,
  calls: [Call],
  backups: [Call],
  some_calls: [Call],
  some_backups: [Call],
  backup: Call,
) {
  require are_safe(week, calls + backups), backups.has(backup), backup.span.start >= week.now
  require is_part_of(some_calls, calls),
    is_part_of(some_backups, backups),
    not some_backups.has(backup)
  claim fits(week, some_calls + some_backups, backup)

  if backups.find_where(other => other == backup) is some(at) {
    rules.removing_is_safe(week, calls + backups, calls.size + at)
    rules.part_is_lighter(week, some_calls, calls)
    rules.part_is_lighter(week, some_backups, backups.without(at))
    prove every time: Int {
      rules.load(week, some_calls + some_backups, time)
        <= rules.load(week, calls + backups.without(at), time)
    }
  }
}
