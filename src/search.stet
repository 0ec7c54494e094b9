// Tries every way to fit a few first requests together. That can take exponential time, so it gives
// up after a fixed number of steps.
//
// If calls fit together at all, they still do when each is moved as early as it can go. So it's
// enough to try each order in which they could start, and to give each call its earliest place.

import ./bandwidth
import ./calls as rules { Call, are_for_different_requests, are_safe, fits }
import ./finder { Finder }
import ./lookup { has_call }
import ./spans { Span, Time, all_time }
import ./week { Mode, Week }

// A step looks for one request's places. This many can try every order of seven calls in one room,
// or in any rooms if the link only carries one at a time.
pub const max_steps = 20_000

// The steps that each search may take, and the requests for which one has run out of them.
pub data Limit { steps: Size = max_steps, reached_by: List<Size> = [] }

pub data OutOfSteps {}

// A request that has to get a call. By default, any call will do.
pub data Need { request: Size, max_shortfall: u8 = u8.max_value() }

// Part of an arrangement. The calls that it still lacks will start no earlier than `reached`.
type Draft { calls: List<Call>, reached: Time }

// Returns `fixed` and calls for all of `needs`, or none if they don't fit together. It fails if the
// steps run out before it can tell.
pub fn fit_together(
  finder: Finder,
  fixed: [Call],
  needs: [Need],
  edit steps_left: Size,
) -> List<Call>? {
  spec week = finder.week
  proved require every need in needs { need.request < week.requests.size }
  proved require finder.are_safe(fixed) and are_for_different_requests(fixed)
  claim if succeeds and result is some(calls) { adds_safely(finder, fixed, needs, calls) }
  claim steps_left <= old steps_left

  var drafts: List<Draft> = [Draft { calls: copy fixed, reached: 0 }]
  while drafts.pop() is some(draft) {
    invariant every listed in drafts { adds_safely(finder, fixed, needs, listed.calls) }
    decreases steps_left

    waiting = needs.filter(need => not has_call(draft.calls, need.request))
    if waiting.is_empty() { return draft.calls }
    if steps_left < waiting.size { fail OutOfSteps {} }
    steps_left -= waiting.size

    for place in reverse draft.next_places(finder, waiting) {
      proof finder.adding_is_safe(draft.calls, place)
      drafts.push(Draft { calls: draft.calls + [place], reached: place.span.start })
    }
  }

  none
}

// The calls are safe together, and are `fixed` and then some for `needs`.
spec fn adds_safely(finder: Finder, fixed: [Call], needs: [Need], calls: [Call]) -> Bool {
  finder.are_safe(calls)
    and are_for_different_requests(calls)
    and fixed.is_prefix_of(calls)
    and every i in fixed.size..calls.size {
      any need in needs { need.request == calls[i].request }
    }
}

// Returns the calls that could start next. There are none if one of `waiting` has no place left.
fn Draft.next_places(self, finder: Finder, waiting: [Need]) -> List<Call> {
  proved require every need in waiting { need.request < finder.week.requests.size }
  claim every place in result {
    (any need in waiting { need.request == place.request }) and finder.fits(@calls, place)
  }

  var places = List<Call>()
  for need in waiting {
    found = @earliest_places(finder, need)
    if found.is_empty() { return [] }
    places.append(found)
  }

  // If another call could be over before this one starts, that one may as well go first.
  soon = places.filter(place => places.all(other => place.span.start < other.span.end))
  @in_fewer_rooms(finder, soon, places)
}

// A call's room only matters to the calls that overlap it. So if a call leaves no bandwidth for the
// others in `rivals`, this keeps just the room in which it can start first.
fn Draft.in_fewer_rooms(self, finder: Finder, places: [Call], rivals: [Call]) -> List<Call> {
  proved require every place in places { place.request < finder.week.requests.size }
  claim every place in result { places.has(place) }

  var next = List<Call>()
  for rooms in places.chunks_by(place => (place.request, place.mode)) {
    if rooms.size > 1
        and rooms.min_by(place => place.span.start) is some(earliest)
        and @fills_link(finder, earliest, rivals) {
      next.push(earliest)
    } else {
      next.extend(rooms)
    }
  }

  next
}

// Whether `place` would leave too little bandwidth, throughout, for any mode that the other
// requests have among `rivals`.
fn Draft.fills_link(self, finder: Finder, place: Call, rivals: [Call]) -> Bool {
  require place.request < finder.week.requests.size

  others = rivals.filter(other => other.request != place.request)
  lightest = others.min_by(other => bandwidth.kbps(finder.week, other.mode)) else return false
  not finder.can_share_link(@calls, place, lightest.mode)
}

// Returns the earliest place that meets the need in each room and mode. It leaves out the mode that
// takes more bandwidth, wherever the other can start as early.
fn Draft.earliest_places(self, finder: Finder, need: Need) -> List<Call> {
  require need.request < finder.week.requests.size
  claim every place in result { place.request == need.request and finder.fits(@calls, place) }

  var places = finder.options(@calls, need.request, Span { start: @reached, end: all_time.end })
  places.retain(place => finder.shortfall(place) <= need.max_shortfall)
  places.dedup_by(place => (place.mode, place.room))

  lighter: Mode = if finder.week.voice_kbps <= finder.week.video_kbps { :voice } else { :video }
  light = places.filter(place => place.mode == lighter)
  light + places.filter(
    place => light.all(other => other.room != place.room or place.span.start < other.span.start)
  )
}
