// Tries every way to fit a few first requests together. That can take exponential time, so it gives
// up after a fixed number of steps.
//
// If calls fit together at all, they still do when each is moved as early as it can go. So it's
// enough to try each order in which they could start, and to give each call its earliest place.

import ./calls as rules { Call, fits, is_booked, is_sound }
import ./finder { Finder }
import ./spans { Span, Time, all_time }
import ./week { Mode }

// A step looks for one request's places. This many can try every order of seven calls in one room.
pub const max_steps = 20_000

// Part of an arrangement. The calls that it still lacks will start no earlier than `reached`.
type Draft { calls: List<Call>, reached: Time }

// Returns calls for all of `needs`, or none if they don't fit together or the steps run out.
pub fn fit_together(finder: Finder, needs: [Size], edit steps_left: Size) -> List<Call>? {
  spec week = finder.week
  proved require every request in needs { request < week.requests.size }
  claim if result is some(calls) { is_sound(week, needs, calls) }
  claim steps_left <= old steps_left

  var drafts: List<Draft> = [Draft { calls: [], reached: 0 }]
  while drafts.pop() is some(draft) {
    invariant every listed in drafts { is_sound(week, needs, listed.calls) }
    decreases steps_left

    waiting = needs.filter(request => not draft.calls.any(call => call.request == request))
    if waiting.is_empty() { return draft.calls }
    if steps_left < waiting.size { return none }
    steps_left -= waiting.size

    for place in reverse draft.next_places(finder, waiting) {
      invariant every listed in drafts { is_sound(week, needs, listed.calls) }

      proof rules.adding_is_safe(week, draft.calls, place)
      drafts.push(Draft { calls: draft.calls + [place], reached: place.span.start })
    }
  }

  none
}

// Returns the calls that could start next. There are none if one of `waiting` has no place left.
fn Draft.next_places(self, finder: Finder, waiting: [Size]) -> List<Call> {
  proved require every request in waiting { request < finder.week.requests.size }
  claim every place in result {
    waiting.has(place.request) and fits(finder.week, @calls, place)
  }

  var places = List<Call>()
  for request in waiting {
    found = @earliest_places(finder, request)
    if found.is_empty() { return [] }
    places.append(found)
  }

  // If another call could be over before this one starts, that one may as well go first.
  places.filter(place => places.all(other => place.span.start < other.span.end))
}

// Returns the request's earliest place in each room and mode. It leaves out the mode that needs
// more bandwidth, wherever the other can start as early.
fn Draft.earliest_places(self, finder: Finder, request: Size) -> List<Call> {
  require request < finder.week.requests.size
  claim every place in result {
    place.request == request and fits(finder.week, @calls, place)
  }

  var places = finder.options(@calls, request, Span { start: @reached, end: all_time.end })
  places.dedup_by(place => (place.mode, place.room))

  lighter: Mode = if finder.week.voice_kbps <= finder.week.video_kbps { :voice } else { :video }
  light = places.filter(place => place.mode == lighter)
  light + places.filter(
    place => light.all(other => other.room != place.room or place.span.start < other.span.start)
  )
}
