// What the tests share.

import time
import ./spans { Span, Time }

// Reads a time such as "2027-03-14 09:30".
pub fn at(text: Str) -> Time {
  moment = time.parse("{text.replace(" ", "T")}:00Z") else panic("not a time")
  moment.seconds()
}

pub fn between(start: Str, end: Str) -> Span { Span { start: at(start), end: at(end) } }
