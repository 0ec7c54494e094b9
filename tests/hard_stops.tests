// Checks hard stops against the model.

import homecall { Bandwidth, Call, Plan, Week }
import ./drawn_weeks { later_in, some_dated_week, some_roomier_week, some_week }
import ./model { can_run_over, run_over }

// What became of a week's overtime. It's cut short if the ticket's list alone would do harm.
type Outcome = unused | as_listed | cut_short

fn check_hard_stops(week: Week) -> Outcome {
  plan = homecall.plan(week)
  expect plan.hard_stops.map(stop => Int(stop)) == model.hard_stops(week, plan.calls, plan.backups)

  // Overtime changes nothing else.
  ends = plan.calls.map(call => call.span.end)
  expect homecall.plan(Week { ..week, overtime: 0 }) == Plan { ..plan, hard_stops: ends }

  // The ticket's list has no bandwidth, and goes by the other calls' booked times.
  unlimited = Week {
    ..week,
    bandwidth: [
      Bandwidth { span: homecall.Span { start: 0, end: week.period.end }, kbps: u32.max_value() },
    ],
  }

  listed = plan.calls.map(call => run_over(unlimited, plan.calls + plan.backups, call))
  for i, call in plan.calls {
    others = listed[..i] + listed[i + 1..] + plan.backups
    for time in call.span.end..listed[i].span.end {
      if not can_run_over(week, others, call, time) { return :cut_short }
    }
  }

  expect plan.hard_stops == listed.map(call => call.span.end)
  if plan.hard_stops == ends { :unused } else { :as_listed }
}

// Half of these are planned again, with calls that are made or lost.
fn week_with_overtime(seed: u64) -> Week {
  week = match seed % 3 {
    0 => some_week(seed)
    1 => some_dated_week(seed)
    else => some_roomier_week(seed)
  }

  Week { ..if seed % 4 < 2 { week } else { later_in(week, seed) }, overtime: 1 + Int(seed % 7) }
}

test "hard stops agree with the model" (seed: u64) {
  _ = check_hard_stops(week_with_overtime(seed))
}

test "the hard stops for 6,000 fixed weeks agree with the model" {
  set_time_limit(120s)
  outcomes = List.filled_by(6000, seed => check_hard_stops(week_with_overtime(u64(seed))))
  for outcome in Outcome.all { expect outcomes.count(other => other == outcome) > 300 }
}
