# Notes

## Open questions
- **What is a "second call"?** Here a crew member's first request is the first of theirs in the list, and a second call is one for any later request, whichever comes earlier in the week. So a member who wins a contested window with their first request can still have another call at a time that the loser couldn't use. If that other call is earlier, then by the clock it's their second call that has the loser's only window. The other reading would make them give up their first choice for having asked twice, or else a call that's in nobody's way.
- **If a first request can't be met, should the next one count as first?** Here it doesn't, so no call moves for it. Its crew member may get no call, while someone who could have moved gets two.
- **Is there one private room?** The spec says "the private room", but calls can only combine if there are several. The caller lists the rooms, and may list just one.
- **Does a birthday come before a lost call?** The spec favors both. Here the order is: both, a birthday, a lost call, neither. That holds even if no window is on the birthday, so someone can lose a second week running to a call on another day. A birthday could count only if it has a window.
- **May a favored call be made worse so that someone else can call at all?** Here it may: it can be moved off its birthday or dropped to voice for another crew member's first request, but never for a second call or a backup.
- **Should a favored call move, at no loss, so that someone else gets a birthday or video?** Here it keeps the earliest of its best windows, even if that's another family's only one on their birthday. Moving it would give more good calls, but leave less time for its backup.
- **Is it all right for a search to give up?** Here it does after a fixed number of steps, and the plan doesn't say so. That can cost a first request its call or a better window, mostly when more than seven compete. The plan could report it, which changes the C interface, or the search could run on with no limit on its time.

## What must always hold
1. No call or backup cuts into my sleep or work, or comes when my family isn't available by their own clock.
2. No call or backup runs into an outage or a gap in relay coverage.
3. Nobody else has the room while I'm in it, and I'm never in two calls at once.
4. Calls and backups together never need more than the spare bandwidth.
5. Nobody gets a second call in a window that my first request could have used.
6. My request is only turned down if there's no time left where it fits, and a backup never takes a call's place.
7. My first request is never turned down while someone less favored has time that it could have used.
8. My call has a backup if any later time is left.
9. If I get no call, the reason that's given is the first thing that's in the way.
10. Planning always ends, and input that's accepted never makes it panic.
11. Unless a search runs out of steps, my first request gets a call if the more favored calls can be arranged to leave it room. And I only miss a birthday or video for someone less favored if that saves a first call.

## Other rules
- Time that a timeline doesn't mark as free isn't free, and sleep or work wins where it overlaps free time.
- Passes are joined only if they touch or overlap. A gap of one second is an outage.
- Where bandwidth figures overlap, the lowest counts. Where there's none, nothing is spare.
- A call is never shortened, keeps one mode and one room throughout, and may start at any second.
- An empty span is accepted, and has no effect.
- A local hour that a clock change repeats is available both times, and one that it skips isn't available. Clock changes that are out of order are refused.
- A request is favored if one of its family's birthdays falls in the period, by their clock, even if no window does. A call is on the birthday if it starts on it. February 29 is kept on the 28th in other years. A clock that shows a time before 1970, or the last second of 9999 or later, shows no birthday.
- Ties go to the request that's listed first, and then to the room that's listed first.
- `spacing` only separates calls and backups between the same crew member and the same family.
- A backup may use another room or mode than its call. Everyone is offered one backup before anyone is offered two.
- Each plan starts afresh. To plan around calls that are already fixed, pass them in as work and room bookings, take them out of the spare bandwidth, and leave out their requests.
