// Checks plans that have promises against the model, in the order of the ticket's steps.

import homecall { Call, Week }
import /src/backups
import /src/finder { Finder }
import /src/sharing
import ./drawn_weeks { later_in, opened_up, some_dated_week, some_roomier_week, some_week }
import ./model {
  backups_for, call_for, can_all_fit, can_any_go_back, fallbacks, first_requests, fits, made_calls,
  next_in_line, places, quality, reason, requests_of, take_turns,
}

fn in_order(calls: [Call]) -> List<Call> { calls.sorted_by(call => call.request) }

fn later_requests(week: Week, firsts: [Size]) -> List<Size> {
  List.filled_by(week.requests.size, i => Size(i)).filter(i => not firsts.has(i))
}

// Returns `calls`, and the promised calls for `requests` that fit in turn.
fn with_kept(week: Week, calls: [Call], requests: [Size]) -> List<Call> {
  var kept = copy calls, waiting = copy requests
  while next_in_line(week, [], edit waiting) is some(request) {
    promise = call_for(week.promised_calls, request) else continue
    if fits(week, kept, promise) { kept.push(promise) }
  }

  kept
}

// Returns the promises for later requests that count as kept first calls.
fn stand_ins(week: Week, firsts: [Size]) -> List<Call> {
  kept = with_kept(week, made_calls(week), firsts)
  var seen = kept.map(call => call.member), requests = List<Size>()
  for request, asked in week.requests {
    if seen.has(asked.member) or places(week, kept, request).is_empty() { continue }
    seen.push(asked.member)
    requests.push(request)
  }

  with_kept(week, kept, requests)[kept.size..]
}

// Step 1. It returns the made calls and the kept first calls.
fn made_and_kept(week: Week, firsts: [Size]) -> List<Call> {
  with_kept(week, made_calls(week), firsts) + stand_ins(week, firsts)
}

// Steps 1 to 4. It returns the calls that are made, kept or a first call's fallback, and the other
// first requests that get calls.
fn carried_over(week: Week, firsts: [Size]) -> (List<Call>, List<Size>) {
  var fixed = made_and_kept(week, firsts), served = List<Size>()
  for request in firsts.filter(request => call_for(fixed, request) is none) {
    if can_all_fit(week, fixed, [request] + served) { served.push(request) }
  }

  var waiting = later_requests(week, firsts)
  while next_in_line(week, requests_of(fixed) + served, edit waiting) is some(request) {
    promise = call_for(week.promised_calls, request) else continue
    if fits(week, fixed, promise) and can_all_fit(week, fixed + [promise], served) {
      fixed.push(promise)
    }
  }

  for request in copy served {
    others = served.filter(other => other != request)
    place = fallbacks(week, fixed, request)
        .first_where(place => can_all_fit(week, fixed + [place], others))
      else continue
    fixed.push(place)
    served = others
  }

  (fixed, served)
}

// Step 5, by the rules for a plan that has no promises.
fn check_windows(week: Week, fixed: [Call], chosen: [Call]) {
  for i, call in chosen {
    others = requests_of(chosen[..i] + chosen[i + 1..])
    better =
      places(week, fixed, call.request).filter(place => quality(week, place) > quality(week, call))
    expect better.all(place => not can_all_fit(week, fixed + [place], others, chosen[..i]))
  }

  var unmoved = List<Call>()
  for call in chosen {
    unmoved = take_turns(week, fixed + unmoved, [call.request])[fixed.size..]
  }

  if unmoved.size < chosen.size { return }

  expect not can_any_go_back(week, fixed + unmoved, fixed + chosen)
  if chosen.map(call => quality(week, call)) == unmoved.map(call => quality(week, call)) {
    expect chosen == unmoved
  }
}

// Checks the calls against steps 1 to 6, which they have to follow if no search gave up.
fn check_steps(week: Week, calls: [Call]) {
  firsts = first_requests(week)
  (fixed, served) = carried_over(week, firsts)
  chosen = served.filter_map(request => call_for(calls, request))
  expect chosen.size == served.size
  check_windows(week, fixed, chosen)

  var expected = fixed + chosen
  var waiting = later_requests(week, firsts).filter(request => call_for(fixed, request) is none)
  var rest = List<Size>()
  while next_in_line(week, requests_of(expected), edit waiting) is some(request) {
    match fallbacks(week, expected, request).first() {
      some(place) => expected.push(place)
      none => rest.push(request)
    }
  }

  expect in_order(calls) == in_order(take_turns(week, expected, rest))
}

// Checks the ticket's three rules, which have to hold even if a search gave up.
fn check_musts(week: Week, calls: [Call], held_back: [Call]) {
  (made, firsts) = (made_calls(week), first_requests(week))
  kept = made_and_kept(week, firsts)
  expect kept.all(call => calls.has(call))

  again =
    homecall.plan(Week { ..week, promised_calls: calls, promised_backups: held_back, lost: [] })
  expect in_order(again.calls) == in_order(calls) and in_order(again.backups) == in_order(held_back)
  expect again.changes.is_empty()

  held = calls + held_back
  for i, call in held {
    expect made.has(call) or fits(week, held[..i] + held[i + 1..], call)
  }

  for i, request in firsts {
    if call_for(calls, request) is not none { continue }
    ahead = calls.filter(call => kept.has(call) or firsts[..i].has(call.request))
    expect places(week, ahead, request).is_empty()
  }
}

fn check_plan(week: Week) {
  plan = homecall.plan(week)
  expect plan.gave_up.is_empty()
  check_musts(week, plan.calls, plan.backups)
  check_steps(week, plan.calls)
  expect plan.backups == backups_for(week, plan.calls)
  expect plan.misses.all(miss => miss.reason == reason(week, miss.request))

  firsts = first_requests(week)
  listed_first = firsts + requests_of(stand_ins(week, firsts))
  expect plan.calls.map(call => not listed_first.has(call.request)).is_sorted()

  var changes = List<Size>()
  for request in 0..week.requests.size {
    (call, backup) =
      (call_for(week.promised_calls, request), call_for(week.promised_backups, request))
    promise = call else continue
    has_ended = made_calls(week).has(promise) and promise.span.end <= week.now
    if call != call_for(plan.calls, request)
        or (backup is not none and not has_ended and backup != call_for(plan.backups, request)) {
      changes.push(request)
    }
  }

  expect plan.changes == changes
}

test "planning again agrees with the model" (seed: u64) {
  week = match each(0..3) {
    0 => some_week(seed)
    1 => some_dated_week(seed)
    else => some_roomier_week(seed)
  }

  check_plan(later_in(week, seed))
}

test "planning 3,000 fixed weeks again agrees with the model" {
  set_time_limit(120s)
  for seed in 0..3000 { check_plan(later_in(some_week(u64(seed)), u64(seed))) }
}

test "planning 5,000 fixed tight weeks again agrees with the model" {
  set_time_limit(120s)
  for seed in 0..5000 {
    check_plan(later_in(some_roomier_week(u64(seed)), u64(seed)))
  }
}

test "planning again agrees with the model, at each second of a lost call's backup" {
  set_time_limit(120s)
  var in_use = 0
  for seed in 0..700 {
    start = if seed % 3 == 0 { some_roomier_week(u64(seed)) } else { some_week(u64(seed)) }
    var week = later_in(start, u64(seed))
    backup = week.promised_backups.first() else continue
    for now in backup.span.start..=backup.span.end {
      week.now = now
      week.lost = requests_of(week.promised_calls.filter(call => call.span.start < now))
      check_plan(week)
      if made_calls(week).has(backup) { in_use += 1 }
    }
  }

  expect in_use > 500
}

test "planning again once more requests are possible agrees with the model" (seed: u64) {
  check_plan(opened_up(seed))
}

test "planning 5,000 fixed weeks again once more requests are possible agrees with the model" {
  set_time_limit(120s)
  weeks = List.filled_by(5000, seed => opened_up(u64(seed)))
  expect weeks.count(week => not stand_ins(week, first_requests(week)).is_empty()) > 200
  for week in weeks { check_plan(week) }
}

// Returns whether a search gave up.
fn check_short_searches(week: Week, max_steps: Size) -> Bool {
  finder = Finder.new(week)
  shares = sharing.share(finder, max_steps)
  check_musts(week, shares.calls, backups.hold(finder, shares.calls))
  if shares.gave_up.is_empty() { check_steps(week, shares.calls) }
  not shares.gave_up.is_empty()
}

test "searches that have few steps keep the promises that the model does, or say that they gave up" {
  set_time_limit(120s)
  var cut_short = 0
  for seed in 0..5000 {
    if check_short_searches(later_in(some_roomier_week(u64(seed)), u64(seed)), seed % 7) {
      cut_short += 1
    }
  }

  expect 500 < cut_short < 4500
}

test "first calls aren't lost if a search gives up as they choose again" {
  seed = u64(each(11_048, 25_968, 32_397))
  week = later_in(some_roomier_week(seed), seed)
  expect check_short_searches(week, 1)

  calls = sharing.share(Finder.new(week), 1).calls
  (_, served) = carried_over(week, first_requests(week))
  expect served.all(request => call_for(calls, request) is not none)
}

test "a kept second call gives way if moves open a window for a request that was given up on" {
  seed = u64(each(32_559, 96_656, 159_221))
  expect check_short_searches(later_in(some_roomier_week(seed), seed), 1)
}
