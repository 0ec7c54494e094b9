// Keeps what an earlier plan promised, as far as the week still allows.

import ./calls as rules { Call, are_for_different_requests, is_made }
import ./week { Week }

// Returns the promised calls that began before now, and weren't lost.
pub fn made_calls(week: Week) -> List<Call> {
  proved require rules.has_sound_promises(week)
  claim every call: Call { result.has(call) == is_made(week, call) }
  claim are_for_different_requests(result)

  week.promised_calls.filter(call => call.span.start < week.now and not week.lost.has(call.request))
}
