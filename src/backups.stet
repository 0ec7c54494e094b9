// Holds a second time for each call, out of what's left once every call is booked.

import ./calls as rules {
  Call, are_for_different_requests, are_safe, backs_up, has_no_later_place, is_booked,
}
import ./favor { is_fair_backup }
import ./finder { Finder }
import ./lookup { call_for, without_calls }
import ./spans { Span, all_time }
import ./turns

// Returns a later time for each call that hasn't ended, if it has one left. Crew members take turns
// as they do for calls, so everyone is offered one backup before anyone is offered two. But those
// that were promised come before any that weren't.
pub fn hold(finder: Finder, calls: [Call]) -> List<Call> {
  spec week = finder.week
  proved require finder.standing.is_empty() and rules.has_sound_promises(week)
  proved require every call in calls { call.request < week.requests.size }
  proved require are_safe(week, calls) and are_for_different_requests(calls)
  claim are_safe(week, calls + result) and are_for_different_requests(result)
  claim every backup in result { backs_up(backup, calls) }
  claim every backup in result { rules.is_allowed(week, backup) }
  claim every call in calls {
    if call.span.end <= week.now { not is_booked(result, call.request) }
  }

  claim every call in calls {
    call.span.end <= week.now
      or is_booked(result, call.request)
      or has_no_later_place(week, calls + result, call)
  }

  claim favor.keeps_promised_backups(week, calls, result)
  claim every i, backup in result {
    week.promised_backups.has(backup) or is_fair_backup(week, calls, result[..i], backup)
  }

  unfinished = calls.filter(call => call.span.end > finder.week.now)
  var backups = keep_promised(finder, calls, unfinished), held = calls + backups
  spec kept = backups
  var waiting = without_calls(unfinished.map(call => call.request), backups)
  while not waiting.is_empty() {
    invariant held == calls + backups
    invariant are_safe(week, held) and are_for_different_requests(backups)
    invariant every request in waiting {
      is_booked(unfinished, request) and not is_booked(backups, request)
    }

    invariant every backup in backups {
      backs_up(backup, unfinished) and rules.is_allowed(week, backup)
    }

    invariant every j in 0..waiting.size {
      every i in 0..j { waiting[i] != waiting[j] }
    }

    invariant every call in calls {
      call.span.end <= week.now
        or waiting.has(call.request)
        or is_booked(backups, call.request)
        or has_no_later_place(week, held, call)
    }

    decreases waiting.size

    request = turns.take_next(finder, backups, edit waiting)
    call = call_for(calls, request) else panic("it came from a call")
    afterward = Span { start: call.span.end, end: all_time.end }
    backup = finder.best(held, request, afterward) else continue

    prove is_fair_backup(week, calls, backups, backup)
    proof rules.adding_opens_nothing(week, held, [backup])
    held.push(backup)
    backups.push(backup)
  }

  spec promised = backups.filter(backup => week.promised_backups.has(backup))
  prove backups == kept + backups[kept.size..]
  prove kept.filter(backup => week.promised_backups.has(backup)) == kept
  spec more = backups[kept.size..].filter(backup => week.promised_backups.has(backup))
  prove calls + promised == calls + kept + more
  proof rules.adding_opens_nothing(week, calls + kept, more)
  backups
}

// Returns the promised backups for `unfinished` that still fit after their calls, taken in turn.
fn keep_promised(finder: Finder, calls: [Call], unfinished: [Call]) -> List<Call> {
  spec week = finder.week
  proved require finder.standing.is_empty() and rules.has_sound_promises(week)
  proved require every call in unfinished { call.request < week.requests.size }
  proved require are_safe(week, calls) and are_for_different_requests(unfinished)
  claim are_safe(week, calls + result) and are_for_different_requests(result)
  claim every backup in result {
    week.promised_backups.has(backup)
      and rules.is_allowed(week, backup)
      and backs_up(backup, unfinished)
  }

  claim every promise in week.promised_backups {
    result.has(promise)
      or not backs_up(promise, unfinished)
      or not rules.fits(week, calls + result, promise)
  }

  promised = finder.week.promised_backups.filter(
    promise => unfinished.any(
      call => call.request == promise.request and call.span.end <= promise.span.start
    )
  )

  var kept = List<Call>(), held = copy calls, waiting = promised.map(promise => promise.request)
  while not waiting.is_empty() {
    invariant held == calls + kept and are_safe(week, held) and are_for_different_requests(kept)
    invariant every backup in kept { promised.has(backup) and rules.is_allowed(week, backup) }
    invariant every promise in promised {
      waiting.has(promise.request) or kept.has(promise) or not rules.fits(week, held, promise)
    }

    decreases waiting.size

    request = turns.take_next(finder, kept, edit waiting)
    promise = call_for(promised, request) else panic("it came from a promise")
    prove every other in promised { other.request != request or other == promise }
    if not finder.can_add(held, promise) { continue }

    proof rules.clashes_with_itself(week, held, promise)
    proof rules.adding_is_safe(week, held, promise)
    proof rules.adding_opens_nothing(week, held, [promise])
    held.push(promise)
    kept.push(promise)
  }

  kept
}
