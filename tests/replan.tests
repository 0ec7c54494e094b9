// Checks plans that have promises against the model. The steps are those of README.md.

import homecall { Call, Week }
import /src/backups
import /src/finder { Finder }
import /src/sharing
import ./drawn_weeks { later_in, opened_up, some_dated_week, some_roomier_week, some_week }
import ./model {
  backups_for, call_for, can_all_fit, can_any_go_back, carried_over, changes,
  firm_calls_and_stand_ins, first_requests, fits, has_call, made_calls, places, quality, reason,
  requests_of, stand_ins, take_turns, with_later_calls,
}

fn by_request(calls: [Call]) -> List<Call> { calls.sorted_by(call => call.request) }

// Checks the windows that `chosen` took in step 6, around the calls in `fixed`.
fn check_windows(week: Week, fixed: [Call], chosen: [Call]) {
  for i, call in chosen {
    others = requests_of(chosen[..i] + chosen[i + 1..])
    better =
      places(week, fixed, call.request).filter(place => quality(week, place) > quality(week, call))
    expect better.all(place => not can_all_fit(week, fixed + [place], others, chosen[..i]))
  }

  var unmoved = List<Call>()
  for call in chosen {
    unmoved = take_turns(week, fixed + unmoved, [call.request])[fixed.size..]
  }

  if unmoved.size < chosen.size { return }

  expect not can_any_go_back(week, fixed + unmoved, fixed + chosen)
  if chosen.map(call => quality(week, call)) == unmoved.map(call => quality(week, call)) {
    expect chosen == unmoved
  }
}

// Checks the calls against steps 1 to 9, which they have to follow if no search gave up.
fn check_steps(week: Week, calls: [Call]) {
  firsts = first_requests(week)
  (fixed, served) = carried_over(week, firsts)
  chosen = served.filter_map(request => call_for(calls, request))
  expect chosen.size == served.size
  check_windows(week, fixed, chosen)
  expect by_request(calls) == by_request(with_later_calls(week, firsts, fixed + chosen))
}

// Checks what has to hold even if a search gave up: the calls from steps 1 and 2 are there,
// planning again changes nothing, every call is safe, and no first request is passed over.
fn check_guarantees(week: Week, calls: [Call], held_back: [Call]) {
  (made, firsts) = (made_calls(week), first_requests(week))
  kept = firm_calls_and_stand_ins(week, firsts)
  expect kept.all(call => calls.has(call))

  again =
    homecall.plan(Week { ..week, promised_calls: calls, promised_backups: held_back, lost: [] })
  expect by_request(again.calls) == by_request(calls)
    and by_request(again.backups) == by_request(held_back)
  expect again.changes.is_empty()

  held = calls + held_back
  for i, call in held {
    expect made.has(call) or fits(week, held[..i] + held[i + 1..], call)
  }

  for i, request in firsts {
    if has_call(calls, request) { continue }
    ahead = calls.filter(call => kept.has(call) or firsts[..i].has(call.request))
    expect places(week, ahead, request).is_empty()
  }
}

fn check_replan(week: Week) {
  plan = homecall.plan(week)
  expect plan.gave_up.is_empty()
  check_guarantees(week, plan.calls, plan.backups)
  check_steps(week, plan.calls)
  expect plan.backups == backups_for(week, plan.calls)
  expect plan.misses.all(miss => miss.reason == reason(week, miss.request))

  firsts = first_requests(week)
  listed_first = firsts + requests_of(stand_ins(week, firsts))
  expect plan.calls.map(call => not listed_first.has(call.request)).is_sorted()
  expect plan.changes == changes(week, plan.calls, plan.backups)
}

test "planning again agrees with the model" (seed: u64) {
  week = match each(0..3) {
    0 => some_week(seed)
    1 => some_dated_week(seed)
    else => some_roomier_week(seed)
  }

  check_replan(later_in(week, seed))
}

test "planning 3,000 fixed weeks again agrees with the model" {
  set_time_limit(120s)
  for seed in 0..3000 { check_replan(later_in(some_week(u64(seed)), u64(seed))) }
}

test "planning 5,000 fixed tight weeks again agrees with the model" {
  set_time_limit(120s)
  for seed in 0..5000 {
    check_replan(later_in(some_roomier_week(u64(seed)), u64(seed)))
  }
}

test "planning again agrees with the model, at each second of a lost call's backup" {
  set_time_limit(120s)
  var in_use = 0
  for seed in 0..700 {
    start = if seed % 3 == 0 { some_roomier_week(u64(seed)) } else { some_week(u64(seed)) }
    var week = later_in(start, u64(seed))
    backup = week.promised_backups.first() else continue
    for now in backup.span.start..=backup.span.end {
      week.now = now
      week.lost = requests_of(week.promised_calls.filter(call => call.span.start < now))
      check_replan(week)
      if made_calls(week).has(backup) { in_use += 1 }
    }
  }

  expect in_use > 500
}

test "planning again once more requests are possible agrees with the model" (seed: u64) {
  check_replan(opened_up(seed))
}

test "planning 5,000 fixed weeks again once more requests are possible agrees with the model" {
  set_time_limit(120s)
  weeks = List.filled_by(5000, seed => opened_up(u64(seed)))
  expect weeks.count(week => not stand_ins(week, first_requests(week)).is_empty()) > 200
  for week in weeks { check_replan(week) }
}

// Returns whether a search gave up.
fn check_short_replan(week: Week, max_steps: Size) -> Bool {
  finder = Finder.new(week)
  shares = sharing.share(finder, max_steps)
  check_guarantees(week, shares.calls, backups.hold(finder, shares.calls))
  if shares.gave_up.is_empty() { check_steps(week, shares.calls) }
  not shares.gave_up.is_empty()
}

test "searches that have few steps keep the promises that the model does, or say that they gave up" {
  set_time_limit(120s)
  var cut_short = 0
  for seed in 0..5000 {
    if check_short_replan(later_in(some_roomier_week(u64(seed)), u64(seed)), seed % 7) {
      cut_short += 1
    }
  }

  expect 500 < cut_short < 4500
}

test "first calls aren't lost if a search gives up as they choose again" {
  seed = u64(each(11_048, 25_968, 32_397))
  week = later_in(some_roomier_week(seed), seed)
  expect check_short_replan(week, 1)

  calls = sharing.share(Finder.new(week), 1).calls
  (_, served) = carried_over(week, first_requests(week))
  expect served.all(request => has_call(calls, request))
}

test "a kept second call gives way if moves open a window for a request that was given up on" {
  seed = u64(each(32_559, 96_656, 159_221))
  expect check_short_replan(later_in(some_roomier_week(seed), seed), 1)
}
