// What promises have to be like to be accepted. `plan` requires each of these by itself, since a C
// caller is told which `require` it broke, but not which part of a `where`. So the names are the
// reasons that it's given.

import ./calls { Call }
import ./lookup { has_call }
import ./week { Week }

pub fn name_listed_requests(promises: [Call], week: Week) -> Bool {
  promises.all(promise => promise.request < week.requests.size)
}

pub fn name_listed_rooms(promises: [Call], week: Week) -> Bool {
  promises.all(promise => promise.room < week.rooms.size)
}

pub fn name_their_requests_people(promises: [Call], week: Week) -> Bool {
  promises.all(
    promise => week.requests.get(promise.request) is some(asked)
      and promise.member == asked.member
      and promise.family == asked.family
  )
}

pub fn name_no_request_twice(promises: [Call]) -> Bool {
  every j in 0..promises.size {
    every i in 0..j { promises[i].request != promises[j].request }
  }
}

pub fn backups_have_calls(week: Week) -> Bool {
  week.promised_backups.all(backup => has_call(week.promised_calls, backup.request))
}

pub fn lost_calls_were_promised(week: Week) -> Bool {
  week.lost.all(request => has_call(week.promised_calls, request))
}

pub fn lost_calls_began_before_now(week: Week) -> Bool {
  week.promised_calls.all(call => call.span.start < week.now or not week.lost.has(call.request))
}

// All that `plan` requires.
pub spec fn are_acceptable(week: Week) -> Bool {
  name_listed_requests(week.promised_calls, week)
    and name_listed_requests(week.promised_backups, week)
    and name_listed_rooms(week.promised_calls, week)
    and name_listed_rooms(week.promised_backups, week)
    and name_their_requests_people(week.promised_calls, week)
    and name_their_requests_people(week.promised_backups, week)
    and name_no_request_twice(week.promised_calls)
    and name_no_request_twice(week.promised_backups)
    and backups_have_calls(week)
    and lost_calls_were_promised(week)
    and lost_calls_began_before_now(week)
}
