// Tells the planner whose promises weren't kept.

import ./calls { Call, is_made, is_rising }
import ./lookup { has_call, with_calls }
import ./week { Week }

// The request's promised call or backup isn't in the plan. A backup doesn't count if its made call
// has ended.
pub spec fn is_changed(week: Week, calls: [Call], backups: [Call], request: Int) -> Bool {
  (any promise in week.promised_calls { promise.request == request and not calls.has(promise) })
    or ((any promise in week.promised_backups {
      promise.request == request and not backups.has(promise)
    })
      and not any call in week.promised_calls {
        call.request == request and is_made(week, call) and call.span.end <= week.now
      })
}

pub fn list(week: Week, calls: [Call], backups: [Call]) -> List<Size> {
  proved require every call: Call {
    if is_made(week, call) { calls.has(call) }
  }

  proved require every call in calls { is_made(week, call) or call.span.start >= week.now }
  claim is_rising(result)
  claim every request: Size {
    result.has(request)
      == (request < week.requests.size and is_changed(week, calls, backups, request))
  }

  ended = calls.filter(call => call.span.end <= week.now)
  broken = week.promised_calls.filter(call => not calls.has(call)) + week.promised_backups.filter(
    backup => not backups.has(backup) and not has_call(ended, backup.request)
  )

  with_calls(List.filled_by(week.requests.size, request => Size(request)), broken)
}
