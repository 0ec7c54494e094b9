// A family's availability and birthdays, and how their local times become UTC.

import time { Date }
import ./spans { Span, Time, are_apart, covers }

const seconds_per_day = 86_400

// How many seconds a clock is ahead of UTC. It's negative west of Greenwich.
pub type Offset = Int where -86_400 < it < 86_400

// From the UTC time `at`, a family's clock has a new offset, as when summer time begins.
pub data ClockChange { at: Time, utc_offset: Offset }

pub type Month = Int where 1 <= it <= 12
pub type Day = Int where 1 <= it <= 31

// February 29 is kept on the 28th in years that don't have it.
pub data Birthday { month: Month, day: Day }
  where day <= time.days_in_month(2000, month), "that month has no such day"

pub data Family {
  // When they're awake and can talk, by their own clock: what `timegm` gives for the local time.
  available: List<Span>,
  // Their clock's offset until its first change.
  utc_offset: Offset,
  // These have to be in order of time.
  clock_changes: List<ClockChange>,
  // The birthdays that they'd like a call on, which may include the crew member's own.
  birthdays: List<Birthday>,
}
  where every i in 1..clock_changes.size { clock_changes[i - 1].at < clock_changes[i].at },
    "a family's clock changes have to be in order of time"

pub spec fn Family.offset_at(self, moment: Int) -> Int {
  match @clock_changes.find_last_where(change => change.at <= moment) {
    some(last) => @clock_changes[last].utc_offset
    none => @utc_offset
  }
}

pub spec fn Family.is_available(self, moment: Int) -> Bool {
  covers(@available, moment + @offset_at(moment))
}

// The family's clock shows one of their birthdays.
pub spec fn Family.is_birthday(self, moment: Int) -> Bool {
  any birthday in @birthdays { birthday.is_at(moment + @offset_at(moment)) }
}

// It's this birthday when a clock shows `local`, in a year that a Time can be in.
spec fn Birthday.is_at(self, local: Int) -> Bool {
  0 <= local < 253_402_300_799 and @is_on(time.date_of_epoch_day(local / 86_400))
}

spec fn Birthday.is_on(self, date: Date) -> Bool {
  date.month == @month
    and date.day
      == if @month == 2 and @day == 29 and not time.is_leap_year(date.year) { 28 } else { @day }
}

// Returns the parts of `period`, in UTC, in which the family can talk.
pub fn Family.available_in(self, period: Span) -> List<Span> {
  claim every moment: Int {
    covers(result, moment) == (period.has(moment) and @is_available(moment))
  }

  @to_utc(@available, period)
}

// Returns the parts of `period`, in UTC, in which it's a birthday by the family's clock.
pub fn Family.birthdays_in(self, period: Span) -> List<Span> {
  claim every moment: Int {
    covers(result, moment) == (period.has(moment) and @is_birthday(moment))
  }

  claim are_apart(result)

  var days = List<Span>()

  // Near the new year, the family's year may not be the year in UTC.
  (first, last) = (year_of(period.start) - 1, year_of(period.end) + 1)
  for year in first..last + 1 {
    invariant every local: Int {
      covers(days, local)
        == (first <= year_at(local) < year and any birthday in @birthdays { birthday.is_at(local) })
    }

    days.append(@birthdays.map(birthday => birthday.local_day(year)))
  }

  prove every moment: Int {
    if period.has(moment) { first <= year_at(moment + @offset_at(moment)) <= last }
  }

  period.join(@to_utc(days, period), [])
}

spec fn year_at(local: Int) -> Int { time.date_of_epoch_day(local / 86_400).year }

fn year_of(moment: Time) -> time.Year { Date.from_day_number(moment / seconds_per_day).year }

// Returns an empty span for a year that a Time can't be in.
fn Birthday.local_day(self, year: Int) -> Span {
  claim every local: Int {
    result.has(local) == (year_at(local) == year and @is_at(local))
  }

  if not 1970 <= year <= 9999 { return Span { start: 0, end: 0 } }
  date = Date { year, month: @month, day: min(@day, time.days_in_month(year, @month)) }
  start = date.day_number() * seconds_per_day
  spans.all_time.clip(start, start + seconds_per_day)
}

// Returns the parts of `period` in which the family's clock shows a time in `local`. So an hour
// that the clock repeats counts twice, and one that it skips doesn't count.
fn Family.to_utc(self, local: [Span], period: Span) -> List<Span> {
  claim every moment: Int {
    covers(result, moment) == (period.has(moment) and covers(local, moment + @offset_at(moment)))
  }

  var utc = List<Span>(), end = period.end
  for at, change in reverse @clock_changes {
    invariant every moment: Int {
      if period.has(moment) {
        (moment >= end) == (any later in @clock_changes[at..] { later.at <= moment })
      }
    }

    invariant every moment: Int {
      covers(utc, moment)
        == (period.has(moment) and moment >= end and covers(local, moment + @offset_at(moment)))
    }

    utc.append(shift(local, change.utc_offset, period.clip(change.at, end)))
    end = min(end, change.at)
  }

  utc + shift(local, @utc_offset, period.clip(period.start, end))
}

fn shift(local: [Span], offset: Offset, within: Span) -> List<Span> {
  claim every moment: Int {
    covers(result, moment) == (within.has(moment) and covers(local, moment + offset))
  }

  local.map(span => within.clip(span.start - offset, span.end - offset))
}
