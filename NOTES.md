# Notes

## Open questions
- **Should my promise be kept if someone's stand-in takes my earlier request's only room?** Say that A's earlier request has room beside the made calls and the kept calls for first requests, and then D's stand-in takes that room. The ticket finds everyone's request before it keeps any, so here A's promise is still a second call, and can give way to a new one. Rule 19 is read to match. If stand-ins were counted there too, A's promise would be kept, at the cost of that new first call.

## What must always hold
A promised call that began before now, and wasn't lost, is "made". So is a lost call's promised backup that began before now and hasn't ended. A made call is returned whatever the week now says, so rules 1 to 5 are about every other call and backup, counting what the made calls hold. Rules 1 to 4 hold in overtime too, even a made call's, and even if every call goes on until its hard stop.

A "stand-in" is a promise for a later request that's kept in place of a first call, as README.md describes. It counts as a kept first call, and not as a second call.

1. No call or backup cuts into my sleep or work, or comes when my family isn't available by their own clock.
2. No call or backup runs into an outage or a gap in relay coverage.
3. Nobody else has the room while I'm in it, and I'm never in two calls at once.
4. Calls and backups together never need more than the spare bandwidth.
5. Nobody gets a second call in a window that my first request could have used.
6. My request is only turned down if there's no time left where it fits, and a backup never takes a call's place.
7. My first request is never turned down while someone less favored has time that it could have used, unless their call is made, or is a first call that's kept as promised.
8. My call has a backup if any later time is left, unless it has ended.
9. If I get no call, the reason that's given is the first thing that's in the way.
10. Planning always ends, and input that's accepted never makes it panic.
11. If the plan lists no search that gave up, my first request only goes without a call when no arrangement of the more favored first calls has room for it, around the made calls and the kept first calls.
12. In such a plan, my first call only misses a birthday or video if having it would cost someone their first call, or a more favored call its birthday or video. That's around whatever is made, kept or a fallback, and isn't promised of those calls themselves.
13. Nothing new starts before now.
14. My promised first call is never moved or dropped if it still fits beside the made calls and the more favored kept ones.
15. Planning again with nothing changed, and the last plan as the promises, changes no call or backup.
16. Overtime changes nobody's call or backup, nor anything else in a plan but its hard stops.
17. My hard stop is never before my call's booked end, nor more than the overtime after it.
18. While I'm using my lost call's backup, nobody is given its room or bandwidth.
19. My only promised call, if it still fits, never gives way to a new call while none of my earlier requests has room beside the made calls and the kept calls for first requests.

## Other rules
- An empty plan is the same week from now on, with no other call or backup, not even a made one. A first request that's missed as `taken` is still its crew member's first. Someone with no request that would fit in an empty plan has no first request.
- A second call is one for a later request, whichever is earlier by the clock, unless it's a stand-in.
- Someone who has a stand-in still has their first request, which is missed as `taken`.
- A first request doesn't give way because its crew member has made a second call.
- The caller lists the rooms, and may list just one.
- A favored call may be moved off its birthday or dropped to voice so that another first request gets a call.
- A request is listed as given up on if any search for it gave up, even if it got its call or its window afterward.
- Time that a timeline doesn't mark as free isn't free, and sleep or work wins where it overlaps free time.
- Passes are joined only if they touch or overlap. A gap of one second is an outage.
- Where bandwidth figures overlap, the lowest counts. Where there's none, nothing is spare.
- A call is never shortened, keeps one mode and one room throughout, and may start at any second.
- An empty span is accepted, and has no effect.
- A local hour that a clock change repeats is available both times, and one that it skips isn't available. Clock changes that are out of order are refused.
- A birthday counts if the request could start on it in any mode that it allows. That goes for first requests, later ones and backups. The order is: both favors, a birthday, a lost call, neither.
- Birthdays go by the family's clock. A call is on the birthday if it starts on it. February 29 is kept on the 28th in other years. A clock that shows a time before 1970, or the last second of 9999 or later, shows no birthday.
- Ties go to the request that's listed first, and then to the room that's listed first.
- `spacing` only separates calls and backups between the same crew member and the same family.
- A backup may use another room or mode than its call. Everyone is offered one backup before anyone is offered two.
- A call that isn't promised may change its time or room when it needn't, as calls move so that a first request gets one.
- A call that starts exactly now hasn't begun, and one that ends exactly now has ended.
- A promise doesn't fit if its request now asks for another length, or rules out its mode. Its start can still be a fallback.
- A fallback at the promised start tries video in each room before voice in any, even if voice was promised. After its own room, it tries the others as they're listed.
- A made call takes the bandwidth that the week now gives for its mode.
- A made call's request only has the birthday favor, for its backup, if it could still start on the birthday.
- A call may be listed as lost twice. Its favor goes to all of its crew member's requests.
- Only the period's end stops overtime. A made call that's under way before the period begins may still run over.
- Of two made calls that end together and share a room, crew member or family, the more favored has its overtime first.
