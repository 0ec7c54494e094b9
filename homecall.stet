// Finds private times for a spacecraft's crew to call their families.
// To follow the steps of planning, start at `share` in src/sharing.stet.

pub module

// A panic would stop the planner's C program, so none may be reachable.
must not panic

import ./src/backups
import ./src/calls as rules {
  are_for_different_requests, are_safe, backs_up, fits_nowhere, is_booked, is_first, is_made,
}
import ./src/carryover
import ./src/changes
import ./src/family
import ./src/favor
import ./src/finder { Finder }
import ./src/misses
import ./src/overtime
import ./src/refusals
import ./src/sharing
import ./src/spans { covers, overlap }
import ./src/week as input

pub type Time = spans.Time
pub type Span = spans.Span

pub type Week = input.Week
pub type CrewMember = input.CrewMember
pub type Activity = input.Activity
pub type ActivityKind = input.ActivityKind
pub type Family = family.Family
pub type Offset = family.Offset
pub type ClockChange = family.ClockChange
pub type Birthday = family.Birthday
pub type Month = family.Month
pub type Day = family.Day
pub type Request = input.Request
pub type Preference = input.Preference
pub type Room = input.Room
pub type Bandwidth = input.Bandwidth
pub type Rate = input.Rate
pub type Mode = input.Mode

pub type Call = rules.Call
pub type Miss = misses.Miss
pub type Reason = misses.Reason

pub data Plan {
  // At most one for each request. Those for first requests and the promises that stand in for them
  // come first, then the other made and kept calls, and then the rest in the order of their turns.
  calls: List<Call>,
  // At most one for each call: a later time for the same request, in case the call is lost. Each
  // has its own room and bandwidth, so any or all of them can be used.
  backups: List<Call>,
  // The requests that got no call, in order.
  misses: List<Miss>,
  // The positions of the first requests for which a search gave up, whether it sought a call, a
  // better window or room beside a promise. They're in order, and each is there once.
  gave_up: List<Size>,
  // The positions of the requests whose promised call or backup wasn't kept, in order and each
  // once. A backup that's freed because its made call has ended doesn't count.
  changes: List<Size>,
  // When each of `calls` has to hang up, in the same order. It's from the call's booked end to the
  // week's `overtime` after that. These aren't promises, and the next plan may move them.
  hard_stops: List<Time>,
}

// Plans the week's calls. It keeps nothing, and the same week always gives the same plan.
export fn plan(week: Week) -> Plan {
  require refusals.name_listed_requests(week.promised_calls, week)
  require refusals.name_listed_requests(week.promised_backups, week)
  require refusals.name_listed_rooms(week.promised_calls, week)
  require refusals.name_listed_rooms(week.promised_backups, week)
  require refusals.name_their_requests_people(week.promised_calls, week)
  require refusals.name_their_requests_people(week.promised_backups, week)
  require refusals.name_no_request_twice(week.promised_calls)
  require refusals.name_no_request_twice(week.promised_backups)
  require refusals.backups_have_calls(week)
  require refusals.lost_calls_were_promised(week)
  require refusals.lost_calls_began_before_now(week)

  spec held = result.calls + result.backups

  claim terminates

  // A made call is returned as it was, and nothing else starts before now.
  claim every call: Call {
    if is_made(week, call) { result.calls.has(call) }
  }

  claim every call in result.calls { is_made(week, call) or call.span.start >= week.now }
  claim every backup in result.backups { backup.span.start >= week.now }

  // Every other call and backup follows the rules, even if all of them are used.
  claim are_safe(week, held)
  claim are_for_different_requests(result.calls) and are_for_different_requests(result.backups)
  claim every backup in result.backups { backs_up(backup, result.calls) }

  // A promised first call is kept if it still fits beside the made calls and the more favored kept
  // ones.
  claim favor.keeps_first_promises(week, result.calls)

  // If that leaves someone with no call, their promise never gives way to a new call while none of
  // their earlier requests has room. Such a stand-in counts as a kept first call below.
  claim favor.keeps_stand_ins(week, result.calls)

  // A promised second call that still fits only gives way if there's a new first call to arrange.
  claim favor.keeps_second_promises(week, result.calls)

  // The changes are just the requests whose promises weren't kept.
  claim rules.is_rising(result.changes)
  claim every request: Size {
    result.changes.has(request) == changes.is_changed(week, result.calls, result.backups, request)
  }

  // Each request has either a call or a reason why not.
  claim every request in 0..week.requests.size {
    is_booked(result.calls, request) != any miss in result.misses { miss.request == request }
  }

  // Each miss names the first thing that's in the way, and they're in order.
  claim every miss in result.misses { misses.is_explained(week, miss) }
  claim every j in 0..result.misses.size {
    every i in 0..j { result.misses[i].request < result.misses[j].request }
  }

  // A request is only turned down if there's no place left for it.
  claim every request in 0..week.requests.size {
    is_booked(result.calls, request) or fits_nowhere(week, result.calls, request)
  }

  // A first request that has no call wouldn't fit even if all the calls for later requests were
  // given up, but for the made ones and the stand-ins.
  claim every request in 0..week.requests.size {
    if is_first(week, request) and not is_booked(result.calls, request) {
      fits_nowhere(week, favor.made_first_or_stand_ins(week, result.calls), request)
    }
  }

  // Nor would it fit if the less favored first requests gave up their calls too, but for the firm
  // ones.
  claim every request in 0..week.requests.size {
    if is_first(week, request) and not is_booked(result.calls, request) {
      fits_nowhere(week, favor.ahead_of_first(week, result.calls, request), request)
    }
  }

  // No first call misses a birthday or video for the sake of a second call or a backup.
  claim favor.first_calls_cannot_gain(week, result.calls)

  // Later requests take turns, and each gets the best window that's left.
  claim every i, call in result.calls {
    if not is_first(week, call.request) and not carryover.is_carried_over(week, call) {
      favor.is_fair_second(week, result.calls[..i], call)
    }
  }

  // A call that has ended has no backup. Any other only goes without one if no later time is left.
  // Backups are given in turn too.
  claim every call in result.calls {
    if call.span.end <= week.now { not is_booked(result.backups, call.request) }
  }

  claim every call in result.calls {
    call.span.end <= week.now
      or is_booked(result.backups, call.request)
      or rules.has_no_later_place(week, held, call)
  }

  claim every i, backup in result.backups {
    week.promised_backups.has(backup)
      or favor.is_fair_backup(week, result.calls, result.backups[..i], backup)
  }

  // A promised backup only gives way to a call, or to another that was promised.
  claim favor.keeps_promised_backups(week, result.calls, result.backups)

  // Searches are only listed for first requests, in order and each once.
  claim every request in result.gave_up { is_first(week, request) }
  claim rules.is_rising(result.gave_up)

  // Each call has a hard stop, within the overtime. For one that has ended, that's its booked end.
  claim result.hard_stops.size == result.calls.size
  claim every i, call in result.calls {
    call.span.end <= result.hard_stops[i] <= call.span.end + week.overtime
  }

  claim every i, call in result.calls {
    if call.span.end <= week.now { result.hard_stops[i] == call.span.end }
  }

  // All the calls can go on until their hard stops, beside the backups, and none any longer.
  spec longest = overtime.at_longest(result.calls, result.hard_stops) + result.backups
  claim overtime.is_safe(week, result.calls, longest)
  claim every i, call in result.calls {
    overtime.has_to_stop(week, longest, call, result.hard_stops[i])
  }

  // The rest say what must never happen, without the rules' own definitions. It's too late to
  // change a call that has begun.
  spec to_come = held.filter(call => call.span.start >= week.now)

  // Nobody is woken up or called away from work.
  claim every call in to_come {
    every activity in week.crew[call.member].timeline {
      if activity.kind is :sleep | :work { not overlap(call.span, activity.span) }
    }
  }

  // No call is cut off by an outage.
  claim every call in to_come {
    every outage in week.outages { not overlap(call.span, outage) }
  }

  // Nobody walks in on a call.
  claim every call in to_come {
    every booking in week.rooms[call.room].bookings { not overlap(call.span, booking) }
  }

  claim every j in 0..held.size {
    every i in 0..j {
      if held[i].span.start >= week.now or held[j].span.start >= week.now {
        held[i].room != held[j].room or not overlap(held[i].span, held[j].span)
      }
    }
  }

  // While any call to come is under way, all of them together take no more than the link can spare.
  claim every figure in week.bandwidth {
    every time: Int {
      if figure.span.has(time) and any call in to_come { call.span.has(time) } {
        rules.load(week, held, time) <= figure.kbps
      }
    }
  }

  // Nobody is given the room of a lost call's backup that's under way. It's one of the calls, so
  // the claims on bandwidth and overtime count it too.
  claim every backup in week.promised_backups {
    if week.lost.has(backup.request) and backup.span.start < week.now < backup.span.end {
      result.calls.has(backup) and result.changes.has(backup.request) and every call in to_come {
        call.room != backup.room or not overlap(call.span, backup.span)
      }
    }
  }

  // Nobody's goodbye runs into their sleep or work, an outage, or anyone else's use of the room.
  claim every i, call in result.calls {
    every time: Int {
      if call.span.end <= time < result.hard_stops[i] {
        (every activity in week.crew[call.member].timeline {
          activity.kind is :free or not activity.span.has(time)
        })
          and not covers(week.outages, time)
          and not covers(week.rooms[call.room].bookings, time)
          and every j, other in longest {
            j == i or other.room != call.room or not other.span.has(time)
          }
      }
    }
  }

  // Nor does it overload the link, even if everyone else runs over too.
  claim every i, call in result.calls {
    every figure in week.bandwidth {
      every time: Int {
        if call.span.end <= time < result.hard_stops[i] and figure.span.has(time) {
          rules.load(week, longest, time) <= figure.kbps
        }
      }
    }
  }

  finder = Finder.new(week)
  sharing.Shares { calls, gave_up } = sharing.share(finder)
  later_times = backups.hold(finder, calls)
  proof rules.calls_to_come_do_no_harm(week, calls + later_times)
  Plan {
    calls,
    backups: later_times,
    misses: misses.explain(finder, calls),
    gave_up,
    changes: changes.list(week, calls, later_times),
    hard_stops: overtime.hard_stops(finder, calls, later_times),
  }
}

// Returns the unbroken stretches of `period` in which a relay is in view and there's no outage, in
// order. Passes that touch or overlap are joined, and may come in any order.
export fn usable_coverage(period: Span, coverage: [Span], outages: [Span]) -> List<Span> {
  claim every time: Int {
    covers(result, time)
      == (period.has(time) and covers(coverage, time) and not covers(outages, time))
  }

  claim spans.are_apart(result)
  claim terminates

  period.join(coverage, outages)
}
