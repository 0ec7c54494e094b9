// Moves first calls out of the way of something else: another first request, a promised second
// call, a fallback or a better window. Without this, someone who can call at any time could take
// the only window that another family has.

import ./calls as rules { Call, are_safe, is_booked }
import ./favor { is_in_order }
import ./finder { Finder, exact_shortfall }
import ./lookup { call_for, has_call }
import ./search { Limit, Need }
import ./spans { all_time }
import ./turns
import ./week { Week }

// One arrangement that's being tried, in which some requests may have lost their calls.
type Attempt {
  // The calls that this attempt has forced in, and so won't move again.
  pinned: List<Call>,
  // Those, and the others that fit around them.
  calls: List<Call>,
}

// Accepts each request in turn, if the ones before it can be arranged to leave it a place. So an
// accepted call may be moved, but is never lost to a less favored one.
pub fn book_first_requests(finder: Finder, requests: [Size], edit limit: Limit) -> List<Call> {
  spec week = finder.week
  proved require every request in requests { request < week.requests.size }
  proved require is_in_order(week, requests)
  claim finder.is_sound(requests, result)

  // Whoever has a call after any one turn still has one at the end.
  claim every make_room(_, _, _, _) returned moved {
    every request: Int {
      if moved is some(calls) and is_booked(calls, request) { is_booked(result, request) }
    }
  }

  var accepted = List<Size>(), calls = List<Call>()
  for request in requests {
    invariant every earlier in accepted { requests.has(earlier) }
    invariant finder.is_sound(accepted, calls)

    wanted = accepted + [request]
    calls = make_room(finder, wanted, calls, edit limit) else continue
    accepted = wanted
  }

  calls
}

// Returns calls for all of `wanted`, or none if no way was found. `wanted` has the most favored
// first, and `calls` has some of them. If the search gives up, `limit` records one that it lacks.
//
// The request that has no call is pinned in each of its windows, and whoever was there looks for
// another. If one of those finds none, it's pinned in its turn. Each request is only pinned in one
// round, which copes with a large crew but can miss a way. So `rearrange` has the last word.
pub fn make_room(finder: Finder, wanted: [Size], calls: [Call], edit limit: Limit) -> List<Call>? {
  spec week = finder.week
  proved require every request in wanted { request < week.requests.size }
  proved require finder.is_sound(wanted, calls)
  claim if result is some(moved) {
    finder.is_sound(wanted, moved) and every request in wanted { is_booked(moved, request) }
  }

  // No call is dropped.
  claim if result is some(moved) {
    every call in calls { is_booked(moved, call.request) }
  }

  claim if every request in wanted { is_booked(calls, request) } { result is not none }

  lacking = wanted.first_where(request => not has_call(calls, request)) else return copy calls

  var start = Attempt { pinned: [], calls: copy calls }
  turns.book_in_turn(finder, wanted, edit start.calls)

  var attempts: List<Attempt> = [start], pinned_before = List<Size>()
  while not attempts.is_empty() {
    invariant every attempt in attempts { attempt.is_sound(finder, wanted) }
    decreases (wanted.count(request => not pinned_before.has(request)), attempts.size)

    finished = attempts.filter(attempt => wanted.all(request => has_call(attempt.calls, request)))

    // Without this step, the proof that `shortfalls` can be called takes too long.
    prove every attempt in finished {
      every call in attempt.calls { call.request < week.requests.size }
    }

    if finished.min_by(attempt => attempt.shortfalls(finder, wanted)) is some(best) {
      return best.calls
    }

    spec unpinned = wanted.count(request => not pinned_before.has(request))
    var next = List<Attempt>()
    for attempt in attempts {
      invariant wanted.count(request => not pinned_before.has(request)) <= unpinned
      invariant next.is_empty()
        or wanted.count(request => not pinned_before.has(request)) < unpinned

      stuck = wanted.first_where(request => not has_call(attempt.calls, request))
        else panic("none is finished")
      if pinned_before.has(stuck) { continue }
      pinned_before.push(stuck)
      places = finder.options(attempt.pinned, stuck, all_time)
      next.append(places.map(place => attempt.pin(finder, wanted, place)))
    }

    attempts = next
  }

  rearrange(finder, wanted, calls, Need { request: lacking }, edit limit)
}

// Returns calls for all of `wanted` that meet `need`, or none if there's no way or the search runs
// out of steps. If they run out, `limit` records the request of `need`. The calls in `fixed` are
// left alone, and those in `protected` may move, but not to anything worse.
//
// The search starts with `need` alone, and only takes in the requests that it leaves without a good
// enough place. The other calls in `before` fit around those.
pub fn rearrange(
  finder: Finder,
  wanted: [Size],
  before: [Call],
  need: Need,
  edit limit: Limit,
  fixed: [Call] = [],
  protected: [Call] = [],
) -> List<Call>? {
  spec week = finder.week
  proved require every request in wanted { request < week.requests.size }
  proved require finder.is_sound(wanted, fixed) and finder.is_sound(wanted, before)
  proved require finder.is_sound(wanted, protected) and wanted.has(need.request)
  claim if result is some(moved) {
    finder.is_sound(wanted, moved) and every request in wanted { is_booked(moved, request) }
  }

  claim if result is some(moved) { are_no_worse(week, fixed, moved) }
  claim if result is some(moved) { are_no_worse(week, protected, moved) }

  var needs: List<Need> = [need], steps_left = limit.steps
  while steps_left > 0 {
    decreases steps_left

    steps_left -= 1
    found = search.fit_together(finder, fixed, needs, edit steps_left) catch _ { break }
    moved = fit_around(finder, wanted, try found, before)
    needs.push(find_unmet(finder, wanted, protected, moved) else return moved)
  }

  limit.reached_by.push(need.request)
  none
}

// Returns the need of a request that `moved` leaves with no call, or with a worse one than it has
// in `protected`.
fn find_unmet(finder: Finder, wanted: [Size], protected: [Call], moved: [Call]) -> Need? {
  spec week = finder.week
  proved require finder.is_sound(wanted, protected) and finder.is_sound(wanted, moved)
  claim if result is some(need) { wanted.has(need.request) }
  claim if result is none {
    are_no_worse(week, protected, moved) and every request in wanted { is_booked(moved, request) }
  }

  for was in protected {
    max_shortfall = finder.shortfall(was)
    if not moved.any(
      call => call.request == was.request and finder.shortfall(call) <= max_shortfall
    ) {
      return Need { request: was.request, max_shortfall }
    }
  }

  request = try wanted.first_where(request => not has_call(moved, request))
  Need { request }
}

// Each of `before` has a call in `after` that's at least as good.
pub spec fn are_no_worse(week: Week, before: [Call], after: [Call]) -> Bool {
  every was in before {
    any call in after {
      call.request == was.request and exact_shortfall(week, call) <= exact_shortfall(week, was)
    }
  }
}

spec fn Attempt.is_sound(self, finder: Finder, wanted: [Size]) -> Bool {
  finder.is_sound(wanted, @pinned)
    and finder.is_sound(wanted, @calls)
    and @pinned.is_prefix_of(@calls)
}

// Lists the calls' shortfalls in the order of `wanted`, so that the most favored gives up the
// least.
fn Attempt.shortfalls(self, finder: Finder, wanted: [Size]) -> List<u8> {
  proved require every call in @calls { call.request < finder.week.requests.size }

  wanted.filter_map(request => call_for(@calls, request).map(call => finder.shortfall(call)))
}

// Returns the attempt with `place` forced in.
fn Attempt.pin(self, finder: Finder, wanted: [Size], place: Call) -> Attempt {
  spec week = finder.week
  proved require every request in wanted { request < week.requests.size }
  proved require @is_sound(finder, wanted) and finder.fits(@pinned, place)
  proved require wanted.has(place.request) and not is_booked(@calls, place.request)
  claim result.is_sound(finder, wanted)

  pinned = @pinned + [place]
  Attempt { pinned, calls: fit_around(finder, wanted, pinned, @calls) }
}

// Returns `pinned`, and calls for the rest of `wanted` where they fit. Those in `before` keep their
// times if they can do so at no loss, and the others choose again.
pub fn fit_around(finder: Finder, wanted: [Size], pinned: [Call], before: [Call]) -> List<Call> {
  spec week = finder.week
  proved require every request in wanted { request < week.requests.size }
  proved require finder.is_sound(wanted, pinned)
  proved require every call in before { wanted.has(call.request) }
  claim finder.is_sound(wanted, result) and pinned.is_prefix_of(result)

  var calls = copy pinned
  for call in before {
    invariant finder.is_sound(wanted, calls) and pinned.is_prefix_of(calls)

    if has_call(calls, call.request) { continue }
    kept = finder.best(calls, call.request, call.span) else continue
    if finder.shortfall(kept) > finder.shortfall(call) { continue }

    calls.push(kept)
  }

  turns.book_in_turn(finder, wanted, edit calls)
  calls
}

// Returns calls for all of `wanted` beside `place`, or none if that doesn't fit or no way was
// found. Those in `calls` stay where they can.
pub fn make_way(
  finder: Finder,
  wanted: [Size],
  calls: [Call],
  place: Call,
  edit limit: Limit,
) -> List<Call>? {
  spec week = finder.week
  proved require every request in wanted { request < week.requests.size }
  proved require place.request < week.requests.size
  claim if result is some(moved) {
    finder.fits([], place)
      and finder.is_sound_beside([place], wanted, moved)
      and every request in wanted { is_booked(moved, request) }
  }

  claim if wanted.is_empty() and finder.fits([], place) { result is not none }

  if not finder.can_add([], place) { return none }

  left = finder.around([place])
  before = calls.filter(call => wanted.has(call.request))
  make_room(left, wanted, fit_around(left, wanted, [], before), edit limit)
}
