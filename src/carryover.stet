// The terms for the calls that a plan takes from an earlier one, whose calls and backups are its
// promises.
//
// - A call is *made* if it began before now. Either it was promised and wasn't lost, or it's a lost
//   call's promised backup and hasn't ended. It's returned whatever the week now says.
// - A promised call that isn't made is *kept* if the plan has it just as it was promised.
// - A call is *firm* if it's made, or is kept for a first request.
// - A *stand-in* is the promised call of someone who has no firm call, if none of their earlier
//   requests has room beside the firm calls. If it's kept, it counts as a kept first call and not
//   as a second call. It isn't firm, since the firm calls decide which promises are stand-ins.
// - A *fallback* starts when its request was promised, or is that request's promised backup.
// - A call is *carried over* if it's made, kept or a fallback. The others choose their windows.
// - The *standing* calls are those that one step of planning has to leave alone, because earlier
//   steps have settled them. So a `Finder` has more of them as planning goes on: first the made
//   calls, then the other firm ones, the stand-ins, the kept second calls and the fallbacks.

import ./calls {
  Call, are_for_different_requests, fits_nowhere, is_first, is_made, part_is_no_obstacle,
}
import ./week { Week }

pub spec fn is_made_or_kept(week: Week, call: Call) -> Bool {
  is_made(week, call) or week.promised_calls.has(call)
}

pub spec fn made_or_kept_calls(week: Week, calls: [Call]) -> [Call] {
  calls.filter(call => is_made_or_kept(week, call))
}

pub spec fn is_firm(week: Week, call: Call) -> Bool {
  is_made(week, call) or (is_first(week, call.request) and week.promised_calls.has(call))
}

pub spec fn firm_calls(week: Week, calls: [Call]) -> [Call] {
  calls.filter(call => is_firm(week, call))
}

// The request's crew member has none of `calls`, and no earlier request that has room beside them.
pub spec fn is_next_choice(week: Week, calls: [Call], request: Int) -> Bool {
  0 <= request < week.requests.size
    and (every call in calls { call.member != week.requests[request].member })
    and every earlier in 0..request {
      week.requests[earlier].member != week.requests[request].member
        or fits_nowhere(week, calls, earlier)
    }
}

// This goes by the firm ones among `calls`, whether or not `call` is among them too.
pub spec fn is_stand_in(week: Week, calls: [Call], call: Call) -> Bool {
  week.promised_calls.has(call) and is_next_choice(week, firm_calls(week, calls), call.request)
}

pub spec fn is_fallback(week: Week, call: Call) -> Bool {
  week.promised_backups.has(call) or any promise in week.promised_calls {
    promise.request == call.request and promise.span.start == call.span.start
  }
}

pub spec fn is_carried_over(week: Week, call: Call) -> Bool {
  is_made_or_kept(week, call) or is_fallback(week, call)
}

// Which promises are stand-ins only depends on the firm calls.
pub proof fn stand_ins_are_the_same(week: Week, a: [Call], b: [Call]) {
  require are_for_different_requests(a), are_for_different_requests(b)
  require every call: Call {
    if is_firm(week, call) { a.has(call) == b.has(call) }
  }

  claim have_the_same_stand_ins(week, a, b)

  part_is_no_obstacle(week, firm_calls(week, a), firm_calls(week, b))
  part_is_no_obstacle(week, firm_calls(week, b), firm_calls(week, a))
}

pub spec fn have_the_same_stand_ins(week: Week, a: [Call], b: [Call]) -> Bool {
  every call: Call { is_stand_in(week, a, call) == is_stand_in(week, b, call) }
}
