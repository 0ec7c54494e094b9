// Checks plans that have no promises against the model.

import homecall { Call, Reason, Week }
import /src/finder { Finder }
import /src/sharing
import ./drawn_weeks { some_dated_week, some_tight_week, some_week }
import ./model {
  backups_for, best_place, can_all_fit, can_any_go_back, first_requests, has_call, later_requests,
  places, possible_requests, quality, reason, take_turns,
}

fn check_plan(week: Week) {
  plan = homecall.plan(week)
  held = plan.calls + plan.backups

  // Everything that's held follows the rules, given all the rest.
  for i, call in held {
    expect places(week, held[..i] + held[i + 1..], call.request).has(call)
  }

  for miss in plan.misses {
    expect places(week, plan.calls, miss.request).is_empty()
    expect miss.reason == reason(week, miss.request)
  }

  // No call could be on a birthday, or on video, by moving to time that's left over.
  for i, call in plan.calls {
    others = plan.calls[..i] + plan.calls[i + 1..]
    expect places(week, others, call.request)
      .all(place => quality(week, place) <= quality(week, call))
  }

  // A call only goes without a backup if no later time is left.
  for call in plan.calls.filter(call => not has_call(plan.backups, call.request)) {
    expect places(week, held, call.request).all(place => place.span.start < call.span.end)
  }

  expect plan.backups == backups_for(week, plan.calls)
  check_fairness(week, plan.calls)

  // These weeks are small enough to search in full.
  expect plan.gave_up.is_empty()
  check_searches(week, plan.calls)
}

fn check_fairness(week: Week, calls: [Call]) {
  firsts = first_requests(week)
  first_calls = calls.filter(call => firsts.has(call.request))
  for request in firsts.filter(request => not has_call(calls, request)) {
    expect places(week, first_calls, request).is_empty()
  }

  // If nobody has to move, the favored choose first, and each gets just what they chose. Calls
  // only move so that someone gets a call, a birthday or video.
  unmoved = take_turns(week, [], firsts)
  has_gain = first_calls.any(
    call => unmoved.any(
      was => was.request == call.request and quality(week, was) < quality(week, call)
    )
  )
  if unmoved.size == firsts.size and not has_gain { expect first_calls == unmoved }

  expect calls == take_turns(week, first_calls, later_requests(week, firsts))

  // Someone with no call at all couldn't have used the time of anyone's second call, for any
  // request.
  one_each = calls.filter(call => calls.first_where(other => other.member == call.member) == call)
  for request, asked in week.requests {
    if calls.any(call => call.member == asked.member) { continue }
    expect places(week, one_each, request).is_empty()
  }

  // A first request is never turned down for the sake of less favored ones.
  for i, request in firsts {
    if has_call(calls, request) { continue }
    expect places(week, calls.filter(call => firsts[..i].has(call.request)), request).is_empty()
  }
}

// Checks what has to hold if no search gave up.
fn check_searches(week: Week, calls: [Call]) {
  firsts = first_requests(week)

  // A first request is only turned down if no arrangement of the more favored calls has room.
  for i, request in firsts {
    if has_call(calls, request) { continue }
    favored = firsts[..i].filter(other => has_call(calls, other))
    expect not can_all_fit(week, [], [request] + favored)
  }

  // A first call only misses a birthday or video if having it would cost someone their first call,
  // or a more favored call its birthday or video.
  served = firsts.filter_map(request => calls.first_where(call => call.request == request))
  for i, call in served {
    others = (served[..i] + served[i + 1..]).map(other => other.request)
    better =
      places(week, [], call.request).filter(place => quality(week, place) > quality(week, call))
    expect better.all(place => not can_all_fit(week, [place], others, served[..i]))
  }

  // Calls that aren't in the way of that stay put.
  unmoved = take_turns(week, [], firsts)
  if unmoved.size == firsts.size { expect not can_any_go_back(week, unmoved, served) }
}

test "a plan agrees with the model" (seed: u64) { check_plan(some_week(seed)) }

test "the plans for 3,000 fixed weeks agree with the model" {
  set_time_limit(120s)
  for seed in 0..3000 { check_plan(some_week(u64(seed))) }
}

test "the plan for a week that once passed over a favored request agrees with the model" {
  check_plan(some_week(92_557))
}

test "the plan for a week in which a call makes way for one that moves on agrees with the model" {
  check_plan(some_tight_week(12_189))
}

test "a plan on any date and in any time zones agrees with the model" (seed: u64) {
  check_plan(some_dated_week(seed))
}

test "the plans for 2,000 fixed weeks on other dates agree with the model" {
  set_time_limit(120s)
  for seed in 0..2000 { check_plan(some_dated_week(u64(seed))) }
}

test "a plan for a tight week agrees with the model" (seed: u64) {
  check_plan(some_tight_week(seed))
}

test "the plans for 5,000 fixed tight weeks agree with the model" {
  set_time_limit(120s)
  for seed in 0..5000 { check_plan(some_tight_week(u64(seed))) }
}

// In the last week, a call is kept from going back by one that doesn't go back itself.
test "the plans for fixed tight weeks with two more rooms agree with the model" {
  set_time_limit(120s)
  for seed in List.filled_by(1000, i => i) + [52_486] {
    var week = some_tight_week(u64(seed))
    week.rooms.append([week.rooms[0], week.rooms[0]])
    check_plan(week)
  }
}

test "a plan that's made partway through its week agrees with the model" (seed: u64) {
  week = some_week(seed)
  check_plan(Week { ..week, now: week.period.start + Int(seed % 45) })
}

// Returns whether a search gave up.
fn check_short_searches(week: Week, max_steps: Size) -> Bool {
  shares = sharing.share(Finder.new(week), max_steps)
  check_fairness(week, shares.calls)
  if shares.gave_up.is_empty() { check_searches(week, shares.calls) }
  not shares.gave_up.is_empty()
}

test "searches that have few steps find all that the model does, or say that they gave up" {
  set_time_limit(120s)
  var cut_short = 0
  for seed in 0..3000 {
    if check_short_searches(some_tight_week(u64(seed)), seed % 30) { cut_short += 1 }
  }

  expect 500 < cut_short < 2500
}

test "the fixed weeks give each of the five reasons" {
  var reasons = Set<Reason>()
  for seed in 0..300 {
    for miss in homecall.plan(some_week(u64(seed))).misses { reasons.add(miss.reason) }
  }

  expect Reason.all.all(each_reason => reasons.has(each_reason))
}

test "a lone request gets the earliest of its best places" (seed: u64) {
  var week = if each(false, true) { some_dated_week(seed) } else { some_week(seed) }
  week.requests.truncate(1)
  expect homecall.plan(week).calls.first() == best_place(week, places(week, [], 0))
}

// Plans the week with and without the requests that no plan could hold.
fn check_impossible_requests(week: Week) {
  possible = possible_requests(week)
  without = homecall.plan(Week { ..week, requests: possible.map(i => week.requests[i]) })
  plan = homecall.plan(week)
  expect plan.calls == without.calls.map(call => Call { ..call, request: possible[call.request] })
  expect plan.backups
    == without.backups.map(call => Call { ..call, request: possible[call.request] })
}

test "asking for an impossible call changes nobody's calls or backups" (seed: u64) {
  check_impossible_requests(if each(false, true) { some_dated_week(seed) } else { some_week(seed) })
}

test "the order of timelines, passes, outages and figures doesn't matter" (seed: u64) {
  week = some_week(seed)
  var turned = copy week
  for edit member in turned.crew { member.timeline.reverse() }
  for edit family in turned.families { family.available.reverse() }
  for edit room in turned.rooms { room.bookings.reverse() }
  turned.coverage.reverse()
  turned.outages.reverse()
  turned.bandwidth.reverse()
  expect homecall.plan(turned) == homecall.plan(week)
}

// Makes promises acceptable, and leaves their times and modes as they were drawn.
fn acceptable(week: Week, promises: [Call]) -> List<Call> {
  if week.rooms.is_empty() { return [] }

  List.filled_by(min(promises.size, week.requests.size), request => Call {
    ..promises[request],
    request,
    member: week.requests[request].member,
    family: week.requests[request].family,
    room: promises[request].room % week.rooms.size,
  })
}

test "any week at all is planned without a panic, and the same without its overtime" (drawn: Week) {
  var week = copy drawn
  week.promised_calls = acceptable(week, drawn.promised_calls)
  week.promised_backups =
    acceptable(week, drawn.promised_backups.first_items(week.promised_calls.size))
  week.lost = week.promised_calls
    .filter(call => call.span.start < week.now and drawn.lost.has(call.request))
    .map(call => call.request)

  plan = homecall.plan(week)
  expect plan.calls.size + plan.misses.size == week.requests.size
  expect homecall.plan(Week { ..week, overtime: 0 })
    == homecall.Plan { ..plan, hard_stops: plan.calls.map(call => call.span.end) }
}

test "two crew members and one room both get calls if any arrangement allows it" {
  for seed in 0..3000 {
    var week = some_week(u64(seed))
    week.rooms.truncate(1)
    week.requests = first_requests(week).first_items(2).map(request => week.requests[request])
    everyone = List.filled_by(week.requests.size, request => Size(request))
    expect homecall.plan(week).misses.is_empty() == can_all_fit(week, [], everyone)
  }
}
