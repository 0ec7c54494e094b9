# Notes

## Open questions
There are none.

## What must always hold
1. No call or backup cuts into my sleep or work, or comes when my family isn't available by their own clock.
2. No call or backup runs into an outage or a gap in relay coverage.
3. Nobody else has the room while I'm in it, and I'm never in two calls at once.
4. Calls and backups together never need more than the spare bandwidth.
5. Nobody gets a second call in a window that my first request could have used.
6. My request is only turned down if there's no time left where it fits, and a backup never takes a call's place.
7. My first request is never turned down while someone less favored has time that it could have used.
8. My call has a backup if any later time is left.
9. If I get no call, the reason that's given is the first thing that's in the way.
10. Planning always ends, and input that's accepted never makes it panic.
11. If the plan lists no search that gave up, my first request only goes without a call when no arrangement of the more favored first calls has room for it.
12. In such a plan, my first call only misses a birthday or video if having it would cost someone their first call, or a more favored call its birthday or video.

## Other rules
- A crew member's first request is the earliest of theirs in the list that would fit in an empty plan (the same week with no other call or backup). It's still their first if it's missed as `taken`. If none would fit, they have no first request.
- A second call is one for a later request, whichever is earlier by the clock.
- The caller lists the rooms, and may list just one.
- A favored call may be moved off its birthday or dropped to voice so that another first request gets a call.
- Once it's settled who has a first call, each gets the best that it can, in order of favor. A more favored call may change its time or room for that, even if it loses its backup, but keeps its own birthday and video. Calls that aren't in the way stay put, and no call moves for a later request or a backup.
- A search has a limit. The plan lists each first request for which one gave up, whether it sought a call or a better window, in order and once each. That doesn't change the reason for a miss.
- Time that a timeline doesn't mark as free isn't free, and sleep or work wins where it overlaps free time.
- Passes are joined only if they touch or overlap. A gap of one second is an outage.
- Where bandwidth figures overlap, the lowest counts. Where there's none, nothing is spare.
- A call is never shortened, keeps one mode and one room throughout, and may start at any second.
- An empty span is accepted, and has no effect.
- A local hour that a clock change repeats is available both times, and one that it skips isn't available. Clock changes that are out of order are refused.
- A request is favored for a birthday only if it could start on one in an empty plan, in any mode that it allows. That goes for first requests, later ones and backups. The order is: both favors, a birthday, a lost call, neither.
- Birthdays go by the family's clock. A call is on the birthday if it starts on it. February 29 is kept on the 28th in other years. A clock that shows a time before 1970, or the last second of 9999 or later, shows no birthday.
- Ties go to the request that's listed first, and then to the room that's listed first.
- `spacing` only separates calls and backups between the same crew member and the same family.
- A backup may use another room or mode than its call. Everyone is offered one backup before anyone is offered two.
- Each plan starts afresh. To plan around calls that are already fixed, pass them in as work and room bookings, take them out of the spare bandwidth, and leave out their requests.
