// Checks hard stops against the model.

import homecall { Bandwidth, Call, Plan, Week }
import ./drawn_weeks { later_in, some_dated_week, some_roomier_week, some_week }
import ./model { can_run_over, run_over }

// What became of a week's overtime. It's cut short if the calls couldn't all go on for as long as
// each could with bandwidth and the others' overtime left aside.
type Outcome = unused | in_full | cut_short

fn check_hard_stops(week: Week) -> Outcome {
  plan = homecall.plan(week)
  expect plan.hard_stops.map(stop => Int(stop)) == model.hard_stops(week, plan.calls, plan.backups)

  // Overtime changes nothing else.
  ends = plan.calls.map(call => call.span.end)
  expect homecall.plan(Week { ..week, overtime: 0 }) == Plan { ..plan, hard_stops: ends }

  // Find how long each call could go on if only the week and the others' booked times stopped it,
  // and bandwidth never did. If it's safe for all of them to, those have to be their hard stops.
  unlimited = Week {
    ..week,
    bandwidth: [
      Bandwidth { span: homecall.Span { start: 0, end: week.period.end }, kbps: u32.max_value() },
    ],
  }

  longest = plan.calls.map(call => run_over(unlimited, plan.calls + plan.backups, call))
  for i, call in plan.calls {
    others = longest[..i] + longest[i + 1..] + plan.backups
    for time in call.span.end..longest[i].span.end {
      if not can_run_over(week, others, call, time) { return :cut_short }
    }
  }

  expect plan.hard_stops == longest.map(call => call.span.end)
  if plan.hard_stops == ends { :unused } else { :in_full }
}

// Half of these are planned again, with calls that are made or lost.
fn week_with_overtime(seed: u64) -> Week {
  week = match seed % 3 {
    0 => some_week(seed)
    1 => some_dated_week(seed)
    else => some_roomier_week(seed)
  }

  Week { ..if seed % 4 < 2 { week } else { later_in(week, seed) }, overtime: 1 + Int(seed % 7) }
}

test "hard stops agree with the model" (seed: u64) {
  _ = check_hard_stops(week_with_overtime(seed))
}

test "the hard stops for 6,000 fixed weeks agree with the model" {
  set_time_limit(120s)
  outcomes = List.filled_by(6000, seed => check_hard_stops(week_with_overtime(u64(seed))))
  for outcome in Outcome.all { expect outcomes.count(other => other == outcome) > 300 }
}
