# Notes

## Open questions
- **Should calls that aren't in the way also stay put when others move so that a first request gets a call?** Here that's only promised of moves for a birthday or video. A move for a call can shift another, or change its room, when it needn't. The same undoing could follow those moves too, which would change some plans.

## What must always hold
1. No call or backup cuts into my sleep or work, or comes when my family isn't available by their own clock.
2. No call or backup runs into an outage or a gap in relay coverage.
3. Nobody else has the room while I'm in it, and I'm never in two calls at once.
4. Calls and backups together never need more than the spare bandwidth.
5. Nobody gets a second call in a window that my first request could have used.
6. My request is only turned down if there's no time left where it fits, and a backup never takes a call's place.
7. My first request is never turned down while someone less favored has time that it could have used.
8. My call has a backup if any later time is left.
9. If I get no call, the reason that's given is the first thing that's in the way.
10. Planning always ends, and input that's accepted never makes it panic.
11. If the plan lists no search that gave up, my first request only goes without a call when no arrangement of the more favored first calls has room for it.
12. In such a plan, my first call only misses a birthday or video if having it would cost someone their first call, or a more favored call its birthday or video.

## Other rules
- An empty plan is the same week with no other call or backup. A first request that's missed as `taken` is still its crew member's first. Someone with no request that would fit in an empty plan has no first request.
- A second call is one for a later request, whichever is earlier by the clock.
- The caller lists the rooms, and may list just one.
- A favored call may be moved off its birthday or dropped to voice so that another first request gets a call.
- A request is listed as given up on if any search for it gave up, even if it got its call or its window afterward.
- Time that a timeline doesn't mark as free isn't free, and sleep or work wins where it overlaps free time.
- Passes are joined only if they touch or overlap. A gap of one second is an outage.
- Where bandwidth figures overlap, the lowest counts. Where there's none, nothing is spare.
- A call is never shortened, keeps one mode and one room throughout, and may start at any second.
- An empty span is accepted, and has no effect.
- A local hour that a clock change repeats is available both times, and one that it skips isn't available. Clock changes that are out of order are refused.
- A birthday counts if the request could start on it in any mode that it allows. That goes for first requests, later ones and backups. The order is: both favors, a birthday, a lost call, neither.
- Birthdays go by the family's clock. A call is on the birthday if it starts on it. February 29 is kept on the 28th in other years. A clock that shows a time before 1970, or the last second of 9999 or later, shows no birthday.
- Ties go to the request that's listed first, and then to the room that's listed first.
- `spacing` only separates calls and backups between the same crew member and the same family.
- A backup may use another room or mode than its call. Everyone is offered one backup before anyone is offered two.
- Each plan starts afresh. To plan around calls that are already fixed, pass them in as work and room bookings, take them out of the spare bandwidth, and leave out their requests.
