// Finds private times for a spacecraft's crew to call their families.

pub module

// A panic would stop the planner's C program, so every index and sum has to be proved.
must only panic explicitly

import ./src/spans

pub type Time = spans.Time
pub type Span = spans.Span

// Returns the unbroken stretches of `period` in which a relay is in view and there's no outage, in
// order. Passes that touch or overlap are joined, and may come in any order.
export fn usable_coverage(period: Span, coverage: [Span], outages: [Span]) -> List<Span> {
  period.join(coverage, outages)
}
