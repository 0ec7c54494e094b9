# Notes

README.md explains the terms that are used here, such as a first request, a made call and a stand-in.

## What must always hold
A made call is returned whatever the week now says, so rules 1 to 6 are about every other call and backup, counting what the made calls hold. Rules 1 to 4 hold in overtime too, even a made call's, and even if every call goes on until its hard stop.

1. No call or backup cuts into my sleep or work, or comes when my family isn't available by their own clock.
2. No call or backup runs into an outage or a gap in relay coverage.
3. Nobody else has the room while I'm in it, even if I'm there for my lost call's backup, and I'm never in two calls at once.
4. Calls and backups together, including a lost call's backup that's in use, never need more than the spare bandwidth.
5. Nothing new starts before now.
6. Nobody gets a second call in a window that my first request could have used.
7. My request is only turned down if there's no time left where it fits, and the reason that's given is the first thing that's in the way.
8. My first request is never turned down while someone less favored has time that it could have used, unless their call is made or is a kept first call. If no search gave up, it's only turned down when no arrangement of the more favored first calls has room for it, around the made calls and the kept first calls.
9. If no search gave up, my first call only misses a birthday or video if having it would cost someone their first call, or a more favored call its birthday or video. That's around the calls that are carried over, and isn't promised of those calls themselves.
10. My call has a backup if any later time is left, unless it has ended, and a backup never takes a call's place.
11. My promised first call is never moved or dropped if it still fits beside the made calls and the more favored kept ones. If my only promised call is for a later request and still fits, it never gives way to a new call while none of my earlier requests has room beside the made calls and the kept calls for first requests.
12. Planning again with nothing changed, and the last plan as the promises, changes no call or backup.
13. Overtime changes nothing in a plan but its hard stops, and my hard stop is never before my call's booked end, nor more than the overtime after it.
14. Planning always ends, and input that's accepted never makes it panic.

## Other rules
- An empty plan is the same week from now on, with no other call or backup, not even a made one. Someone with no request that would fit in one has no first request.
- A first request stays the first if it's missed as `taken`, or if its crew member has a stand-in or has made a second call. A call for a later request is a second call even if it's earlier by the clock.
- A favored call may be moved off its birthday or dropped to voice so that another first request gets a call.
- Time that a timeline doesn't mark as free isn't free, and sleep or work wins where it overlaps free time.
- Passes are joined only if they touch or overlap. A gap of one second is an outage.
- Where bandwidth figures overlap, the lowest counts. Where there's none, nothing is spare.
- A call keeps one mode and one room throughout, and may start at any second. Its backup may use another room or mode.
- An empty span is accepted, and has no effect.
- A local hour that a clock change repeats is available both times, and one that it skips isn't available. Clock changes that are out of order are refused.
- A call is on a birthday if it starts on it. A request has the birthday favor if it could start on one in any mode that it allows, and that goes for later requests and for backups too, even a made call's.
- A clock that shows a time before 1970, or the last second of 9999 or later, shows no birthday.
- A call that starts exactly now hasn't begun, and one that ends exactly now has ended.
- A promise doesn't fit if its request now asks for another length, or rules out its mode. Its start can still be a fallback.
- A fallback at the promised start tries video in each room before voice in any, even if voice was promised. It tries its own room first, and then the others as they're listed.
- A made call takes the bandwidth that the week now gives for its mode.
- A call may be listed as lost twice. Its favor goes to all of its crew member's requests.
- A made call that's under way before the period begins may still run over.
- Of two made calls that end together and share a room, crew member or family, the more favored has its overtime first.
