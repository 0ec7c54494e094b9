// The rules of README.md and NOTES.md, tried a second at a time. This calls nothing of the
// library's, even where it looks the same, so that one slip can't change both. The step
// numbers are README.md's.

import homecall { Bandwidth, Birthday, Call, Family, Mode, Reason, Room, Span, Week }

fn is_leap(year: Int) -> Bool {
  if year % 100 == 0 { year % 400 == 0 } else { year % 4 == 0 }
}

// Returns the birthdays that are kept on a day, by counting off years and months from 1970.
pub fn birthdays_on(day: Int) -> List<Birthday> {
  var year = 1970, left = day % 146_097  // The calendar repeats after 400 years.
  while left >= 366 or (left == 365 and not is_leap(year)) {
    left -= if is_leap(year) { 366 } else { 365 }
    year += 1
  }

  lengths = [31, if is_leap(year) { 29 } else { 28 }, 31, 30, 31, 30, 31, 31, 30, 31, 30, 31]
  var month = 1
  while left >= lengths[month - 1] {
    left -= lengths[month - 1]
    month += 1
  }

  today = Birthday { month, day: left + 1 }
  if today == Birthday { month: 2, day: 28 } and not is_leap(year) {
    return [today, Birthday { month: 2, day: 29 }]
  }

  [today]
}

fn is_in(span: Span, time: Int) -> Bool { span.start <= time and time < span.end }

fn local_time(family: Family, time: Int) -> Int {
  var offset = family.utc_offset
  for change in family.clock_changes {
    if change.at <= time { offset = change.utc_offset }
  }

  time + offset
}

fn is_birthday(family: Family, time: Int) -> Bool {
  family.birthdays.any(birthday => birthdays_on(local_time(family, time) / 86_400).has(birthday))
}

fn is_second_fine(week: Week, others: [Call], call: Call, time: Int) -> Bool {
  if time < week.now { return false }

  doing = week.crew[call.member].timeline.filter(activity => is_in(activity.span, time))
  if doing.is_empty() or doing.any(activity => activity.kind != :free) { return false }

  family = week.families[call.family]
  if not family.available.any(span => is_in(span, local_time(family, time))) { return false }
  if not week.coverage.any(span => is_in(span, time)) { return false }
  if week.outages.any(span => is_in(span, time)) { return false }
  if week.rooms[call.room].bookings.any(span => is_in(span, time)) { return false }

  var needed = if call.mode == :video { week.video_kbps } else { week.voice_kbps }
  for other in others {
    is_same_pair = other.member == call.member and other.family == call.family
    if is_same_pair and other.span.start - week.spacing <= time < other.span.end + week.spacing {
      return false
    }

    if not is_in(other.span, time) { continue }
    if other.room == call.room or other.member == call.member or other.family == call.family {
      return false
    }

    needed += if other.mode == :video { week.video_kbps } else { week.voice_kbps }
  }

  figures = week.bandwidth.filter(figure => is_in(figure.span, time))
  not figures.is_empty() and figures.all(figure => needed <= figure.kbps)
}

// Returns every call that could be added to `others` for a request.
pub fn places(week: Week, others: [Call], request: Size) -> List<Call> {
  asked = week.requests[request]
  var found = List<Call>()
  for mode in Mode.all {
    if asked.preference == (if mode == :video { :voice_only } else { :video_only }) { continue }
    for room in 0..week.rooms.size {
      var run = 0
      for time in week.period.start..week.period.end {
        span = Span { start: time + 1 - asked.seconds, end: time + 1 }
        call = Call { request, member: asked.member, family: asked.family, room, mode, span }
        run = if is_second_fine(week, others, call, time) { run + 1 } else { 0 }
        if run >= asked.seconds { found.push(call) }
      }
    }
  }

  found
}

pub fn fits(week: Week, others: [Call], call: Call) -> Bool {
  places(week, others, call.request).has(call)
}

pub fn call_for(calls: [Call], request: Size) -> Call? {
  calls.first_where(call => call.request == request)
}

pub fn has_call(calls: [Call], request: Size) -> Bool { calls.any(call => call.request == request) }

pub fn requests_of(calls: [Call]) -> List<Size> { calls.map(call => call.request) }

pub fn made_calls(week: Week) -> List<Call> {
  week.promised_calls
    .filter_map(call => {
      if not week.lost.has(call.request) { return call }
      backup = try call_for(week.promised_backups, call.request)
      if is_in(backup.span, week.now) { backup } else { none }
    })
    .filter(call => call.span.start < week.now)
}

// Returns a request's fallbacks that fit beside `others`, with the one that it wants most first.
fn fallbacks(week: Week, others: [Call], request: Size) -> List<Call> {
  promise = call_for(week.promised_calls, request) else return []
  found = places(week, others, request)
  found
      .filter(place => place.span.start == promise.span.start)
      .sorted_by(place => (place.mode != :video, place.room != promise.room, place.room))
    + found.filter(place => week.promised_backups.has(place))
}

// Clears one obstacle after another, from the last to the first, until the request fits.
pub fn reason(week: Week, request: Size) -> Reason {
  var eased = copy week
  if not places(eased, [], request).is_empty() { return :taken }

  eased.rooms = [Room { bookings: [] }]
  if not places(eased, [], request).is_empty() { return :no_room }

  eased.bandwidth = [Bandwidth { span: week.period, kbps: u32.max_value() }]
  if not places(eased, [], request).is_empty() { return :no_bandwidth }

  eased.coverage = [week.period]
  eased.outages = []
  if not places(eased, [], request).is_empty() { :no_link } else { :no_shared_time }
}

// Being on a birthday matters most, and then video. Higher is better.
pub fn quality(week: Week, call: Call) -> (Bool, Bool) {
  (is_birthday(week.families[call.family], call.span.start), call.mode == :video)
}

// Returns the requests that would fit in an empty plan, or whose calls are made.
pub fn possible_requests(week: Week) -> List<Size> {
  List
    .filled_by(week.requests.size, i => Size(i))
    .filter(i => not places(week, [], i).is_empty() or has_call(made_calls(week), i))
}

// Returns the earliest possible request of each crew member, with the most favored first.
pub fn first_requests(week: Week) -> List<Size> {
  possible = possible_requests(week)
  var requests = List<Size>()
  for member in 0..week.crew.size {
    if possible.first_where(i => week.requests[i].member == member) is some(i) { requests.push(i) }
  }

  requests.sorted_by(request => rank(week, request))
}

pub fn later_requests(week: Week, firsts: [Size]) -> List<Size> {
  List.filled_by(week.requests.size, i => Size(i)).filter(i => not firsts.has(i))
}

// The lowest is the most favored.
fn rank(week: Week, request: Size) -> (Bool, Bool, Int, Int) {
  asked = week.requests[request]
  (member, family) = (week.crew[asked.member], week.families[asked.family])
  has_birthday = not family.birthdays.is_empty()
    and places(week, [], request).any(place => is_birthday(family, place.span.start))
  has_lost = member.last_call_was_lost
    or week.promised_calls.any(call => call.member == asked.member and week.lost.has(call.request))
  (not has_birthday, not has_lost, member.last_spoke, request)
}

pub fn best_place(week: Week, choices: [Call]) -> Call? {
  choices.max_by(place => (quality(week, place), -place.span.start, -place.room))
}

// Removes and returns the most favored request among those whose crew members have the fewest of
// the requests in `held`.
fn next_in_line(week: Week, held: [Size], edit waiting: List<Size>) -> Size? {
  waiting.sort_by(
    request => (
      held.count(other => week.requests[other].member == week.requests[request].member),
      rank(week, request),
    )
  )

  if waiting.is_empty() { none } else { waiting.remove(0) }
}

// Returns `calls`, and then what `requests` get by taking turns. Nothing is moved.
pub fn take_turns(week: Week, calls: [Call], requests: [Size]) -> List<Call> {
  var booked = copy calls, waiting = copy requests
  while next_in_line(week, requests_of(booked), edit waiting) is some(request) {
    if best_place(week, places(week, booked, request)) is some(call) { booked.push(call) }
  }

  booked
}

// Returns `calls`, and the promised calls for `requests` that fit in turn.
fn with_kept(week: Week, calls: [Call], requests: [Size]) -> List<Call> {
  var kept = copy calls, waiting = copy requests
  while next_in_line(week, [], edit waiting) is some(request) {
    promise = call_for(week.promised_calls, request) else continue
    if fits(week, kept, promise) { kept.push(promise) }
  }

  kept
}

// Step 2. It returns the promises for later requests that count as kept first calls.
pub fn stand_ins(week: Week, firsts: [Size]) -> List<Call> {
  kept = with_kept(week, made_calls(week), firsts)
  var seen = kept.map(call => call.member), requests = List<Size>()
  for request, asked in week.requests {
    if seen.has(asked.member) or places(week, kept, request).is_empty() { continue }
    seen.push(asked.member)
    requests.push(request)
  }

  with_kept(week, kept, requests)[kept.size..]
}

// Steps 1 and 2.
pub fn firm_calls_and_stand_ins(week: Week, firsts: [Size]) -> List<Call> {
  with_kept(week, made_calls(week), firsts) + stand_ins(week, firsts)
}

// Steps 1 to 5. It returns the calls that are carried over so far, and the other first requests
// that get calls.
pub fn carried_over(week: Week, firsts: [Size]) -> (List<Call>, List<Size>) {
  var fixed = firm_calls_and_stand_ins(week, firsts), served = List<Size>()
  for request in firsts.filter(request => not has_call(fixed, request)) {
    if can_all_fit(week, fixed, [request] + served) { served.push(request) }
  }

  var waiting = later_requests(week, firsts)
  while next_in_line(week, requests_of(fixed) + served, edit waiting) is some(request) {
    promise = call_for(week.promised_calls, request) else continue
    if fits(week, fixed, promise) and can_all_fit(week, fixed + [promise], served) {
      fixed.push(promise)
    }
  }

  for request in copy served {
    others = served.filter(other => other != request)
    place = fallbacks(week, fixed, request)
        .first_where(place => can_all_fit(week, fixed + [place], others))
      else continue
    fixed.push(place)
    served = others
  }

  (fixed, served)
}

// Steps 8 and 9. It returns `settled`, and then the calls for the later requests that it lacks.
pub fn with_later_calls(week: Week, firsts: [Size], settled: [Call]) -> List<Call> {
  var calls = copy settled, rest = List<Size>()
  var waiting = later_requests(week, firsts).filter(request => not has_call(settled, request))
  while next_in_line(week, requests_of(calls), edit waiting) is some(request) {
    match fallbacks(week, calls, request).first() {
      some(place) => calls.push(place)
      none => rest.push(request)
    }
  }

  take_turns(week, calls, rest)
}

// Step 10. It returns the backups that `calls` get by taking turns, first to keep promised ones and
// then to choose.
pub fn backups_for(week: Week, calls: [Call]) -> List<Call> {
  var backups = List<Call>()
  for is_keeping in [true, false] {
    var waiting = requests_of(
      calls.filter(call => week.now < call.span.end and not has_call(backups, call.request))
    )
    while next_in_line(week, requests_of(backups), edit waiting) is some(request) {
      var afterward = places(week, calls + backups, request).filter(
        place => calls.all(call => call.request != request or call.span.end <= place.span.start)
      )
      if is_keeping { afterward.retain(place => week.promised_backups.has(place)) }
      if best_place(week, afterward) is some(backup) { backups.push(backup) }
    }
  }

  backups
}

// Returns the requests whose promises aren't kept by `calls` and `backups`.
pub fn changes(week: Week, calls: [Call], backups: [Call]) -> List<Size> {
  var changed = List<Size>()
  for request in 0..week.requests.size {
    promise = call_for(week.promised_calls, request) else continue
    backup = call_for(week.promised_backups, request)
    has_ended = made_calls(week).has(promise) and promise.span.end <= week.now
    if call_for(calls, request) != promise
        or (backup is not none and not has_ended and backup != call_for(backups, request)) {
      changed.push(request)
    }
  }

  changed
}

// Whether a call could go on at `time`, when spacing doesn't count.
pub fn can_run_over(week: Week, others: [Call], call: Call, time: Int) -> Bool {
  time < week.period.end and is_second_fine(Week { ..week, spacing: 0 }, others, call, time)
}

// Returns the call as it would be if it went on for as long as it may beside `others`.
pub fn run_over(week: Week, others: [Call], call: Call) -> Call {
  var longer = call
  while week.now < call.span.end
      and longer.span.end < call.span.end + week.overtime
      and can_run_over(week, others, call, longer.span.end) {
    longer.span.end += 1
  }

  longer
}

// Returns the calls' hard stops, if they run over in order of favor.
pub fn hard_stops(week: Week, calls: [Call], backups: [Call]) -> List<Int> {
  var longer = copy calls
  for call in calls.sorted_by(call => rank(week, call.request)) {
    i = calls.find(call) else panic("it's one of them")
    longer[i] = run_over(week, longer[..i] + longer[i + 1..] + backups, call)
  }

  longer.map(call => Int(call.span.end))
}

// Tries every arrangement, to see whether all of `requests` can be added to `calls`. One that has a
// call in `favored` has to keep that call's birthday and video.
pub fn can_all_fit(week: Week, calls: [Call], requests: [Size], favored: [Call] = []) -> Bool {
  request = requests.first() else return true
  requests.all(other => not places_at_no_loss(week, calls, other, favored).is_empty())
    and places_at_no_loss(week, calls, request, favored)
      .any(call => can_all_fit(week, calls + [call], requests[1..], favored))
}

fn places_at_no_loss(week: Week, calls: [Call], request: Size, favored: [Call]) -> List<Call> {
  found = places(week, calls, request)
  was = favored.first_where(call => call.request == request) else return found
  (had_birthday, had_video) = quality(week, was)
  found.filter(place => {
    (has_birthday, has_video) = quality(week, place)
    (has_birthday or not had_birthday) and (has_video or not had_video)
  })
}

// Tries every set of the calls that have moved since `before`, to see whether they could return
// together at no loss.
pub fn can_any_go_back(week: Week, before: [Call], calls: [Call]) -> Bool {
  var sets: List<List<Call>> = [[]]
  for call in calls {
    was = before.first_where(was => was.request == call.request) else panic("it had a call")
    if was != call and quality(week, was) >= quality(week, call) {
      sets.append(sets.map(set => set + [was]))
    }
  }

  sets[1..].any(set => {
    tried = set + calls.filter(call => set.all(was => was.request != call.request))
    set.all(was => places(week, tried.filter(call => call != was), was.request).has(was))
  })
}
