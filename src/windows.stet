// Gives first calls their best windows, once it's settled who has one. None of these steps costs a
// request its call.

import ./calls { Call, is_booked }
import ./favor { cannot_gain, favored_over, has_no_better_place, is_in_order }
import ./finder { Finder, exact_shortfall }
import ./lookup { has_call, with_calls }
import ./moves
import ./search { Limit, Need }
import ./turns
import ./undo
import ./week { Week }

// Books `served` again as if they had no calls, since those were only moved aside for promises and
// fallbacks. They stay as they are if a search gives up, since that would lose one of them.
pub fn book_from_scratch(
  finder: Finder,
  served: [Size],
  edit calls: List<Call>,
  edit limit: Limit,
) {
  spec week = finder.week
  proved require every request in served {
    request < week.requests.size and is_booked(calls, request)
  }

  proved require is_in_order(week, served) and finder.is_sound(served, calls)
  claim finder.is_sound(served, calls) and every request in served { is_booked(calls, request) }

  chosen = moves.book_first_requests(finder, served, edit limit)
  if served.all(request => has_call(chosen, request)) { calls = chosen }
}

// Gives each call in turn its birthday or video, if the other calls can be moved to allow it at no
// loss to the more favored ones.
pub fn gain_by_moving_others(
  finder: Finder,
  order: [Size],
  edit calls: List<Call>,
  edit limit: Limit,
) {
  spec week = finder.week
  proved require every request in order { request < week.requests.size }
  proved require finder.is_sound(order, calls)
  claim finder.is_sound(order, calls)
  claim every request: Int { is_booked(calls, request) == is_booked(old calls, request) }

  served = with_calls(order, calls)
  settled = calls
  for request in served {
    invariant finder.is_sound(served, calls) and every listed in served { is_booked(calls, listed) }

    moved = find_moves_for_gain(finder, served, calls, request, edit limit) else continue
    calls = undo.put_back(finder, served, calls, moved)
  }

  // A call may have made way for one that has since moved on.
  calls = undo.put_back(finder, served, settled, calls)
}

// Returns `calls` with the best place that `request` can have at no loss to the more favored ones,
// or none if no better one was found.
fn find_moves_for_gain(
  finder: Finder,
  served: [Size],
  calls: [Call],
  request: Size,
  edit limit: Limit,
) -> List<Call>? {
  spec week = finder.week
  proved require every listed in served { listed < week.requests.size and is_booked(calls, listed) }
  proved require finder.is_sound(served, calls) and served.has(request)
  claim if result is some(moved) {
    finder.is_sound(served, moved) and every listed in served { is_booked(moved, listed) }
  }

  claim if result is some(moved) {
    moves.are_no_worse(week, favored_over(week, calls, request), moved)
  }

  at = calls.find_where(call => call.request == request) else panic("it has a call")
  others = calls[..at] + calls[at + 1..]
  proof finder.removing_is_safe(calls, at)
  best_free = finder.best(others, request) else panic("it fits where it is")
  favored = turns.calls_above(finder, calls, request)

  proof finder.adding_is_safe(others, best_free)
  proof favor.fewer_calls_are_no_obstacle(week, finder.standing, calls, request)
  for max_shortfall in 0..finder.shortfall(calls[at]) {
    // Nobody is moved if a free window is as good.
    if finder.shortfall(best_free) <= max_shortfall {
      prove every call in favored { (others + [best_free]).has(call) }
      return others + [best_free]
    }

    // The more favored calls only move if it isn't enough for the others to.
    need = Need { request, max_shortfall }
    var moved = moves.rearrange(finder, served, calls, need, edit limit, fixed: favored)
    if moved is none and not favored.is_empty() {
      moved = moves.rearrange(finder, served, calls, need, edit limit, protected: favored)
    }

    if moved is not none { return moved }
  }

  none
}

// Moves calls into better windows that nobody is using, until none can gain.
pub fn gain_in_unused_time(finder: Finder, wanted: [Size], edit calls: List<Call>) {
  spec week = finder.week
  proved require finder.is_sound(wanted, calls)
  claim finder.is_sound(wanted, calls) and cannot_gain(week, finder.standing, calls)
  claim every request: Int { is_booked(calls, request) == is_booked(old calls, request) }
  claim terminates

  while find_unused_window(finder, calls) is some((at, better)) {
    decreases total_shortfall(week, calls)

    proof gaining_is_progress(week, calls, at, better)

    // Taking a call away breaks no rule, and the better one fits among the rest.
    proof finder.removing_is_safe(calls, at)
    _ = calls.remove(at)
    proof finder.adding_is_safe(calls, better)
    calls.push(better)
  }
}

// Returns the position of a call that has a better place, and that place.
fn find_unused_window(finder: Finder, calls: [Call]) -> (Size, Call)? {
  proved require finder.are_safe(calls)
  claim if result is none { cannot_gain(finder.week, finder.standing, calls) }
  claim if result is some((at, better)) {
    at < calls.size
      and better.request == calls[at].request
      and finder.fits(calls.without(at), better)
      and exact_shortfall(finder.week, better) < exact_shortfall(finder.week, calls[at])
  }

  for at, call in calls {
    invariant every done in 0..at {
      has_no_better_place(finder.week, finder.standing + calls.without(done), calls[done])
    }

    others = calls[..at] + calls[at + 1..]
    best = finder.best(others, call.request) else panic("it fits where it is")
    if finder.shortfall(best) < finder.shortfall(call) { return (at, best) }
  }

  none
}

spec fn total_shortfall(week: Week, calls: [Call]) -> Int {
  claim result >= 0

  calls.sum(call => exact_shortfall(week, call))
}

proof fn gaining_is_progress(week: Week, calls: [Call], at: Size, better: Call) {
  require at < calls.size and exact_shortfall(week, better) < exact_shortfall(week, calls[at])
  claim total_shortfall(week, calls.without(at) + [better]) < total_shortfall(week, calls)
}
