// Holds a second time for each call, out of what's left once every call is booked.

import ./calls as rules {
  Call, are_for_different_requests, are_safe, backs_up, has_no_later_place, is_booked,
}
import ./favor { is_fair_backup }
import ./finder { Finder }
import ./spans { Span, all_time }
import ./turns

// Returns a later time for each call that hasn't ended, if it has one left. Crew members take turns
// as they do for calls, so everyone is offered one backup before anyone is offered two.
pub fn hold(finder: Finder, calls: [Call]) -> List<Call> {
  spec week = finder.week
  proved require finder.standing.is_empty()
  proved require every call in calls { call.request < week.requests.size }
  proved require are_safe(week, calls) and are_for_different_requests(calls)
  claim are_safe(week, calls + result) and are_for_different_requests(result)
  claim every backup in result { backs_up(backup, calls) }
  claim every backup in result { rules.is_allowed(week, backup) }
  claim every call in calls {
    if call.span.end <= week.now { not is_booked(result, call.request) }
  }

  claim every call in calls {
    call.span.end <= week.now
      or is_booked(result, call.request)
      or has_no_later_place(week, calls + result, call)
  }

  claim every i, backup in result { is_fair_backup(week, calls, result[..i], backup) }

  var backups = List<Call>(), held = copy calls
  var waiting = calls.filter(call => call.span.end > finder.week.now).map(call => call.request)
  while not waiting.is_empty() {
    invariant held == calls + backups
    invariant are_safe(week, held) and are_for_different_requests(backups)
    invariant every request in waiting {
      is_booked(calls, request) and not is_booked(backups, request)
    }

    invariant every j in 0..waiting.size {
      every i in 0..j { waiting[i] != waiting[j] }
    }

    invariant every call in calls {
      call.span.end <= week.now
        or waiting.has(call.request)
        or is_booked(backups, call.request)
        or has_no_later_place(week, held, call)
    }

    invariant every i, backup in backups { is_fair_backup(week, calls, backups[..i], backup) }
    decreases waiting.size

    request = turns.take_next(finder, backups, edit waiting)
    call = calls.first_where(call => call.request == request) else panic("it came from a call")
    afterward = Span { start: call.span.end, end: all_time.end }
    backup = finder.best(held, request, afterward) else continue

    prove is_fair_backup(week, calls, backups, backup)
    proof rules.adding_opens_nothing(week, held, [backup])
    held.push(backup)
    backups.push(backup)
  }

  backups
}
