# Notes

## Open questions
- **What is a "second call"?** Here a crew member's first request is the first of theirs in the list, and a second call is one for any later request, whichever comes earlier in the week. So a member who wins a contested window with their first request can still have another call at a time that the loser couldn't use. The other reading would make them give up their first choice for having asked twice.
- **Is there one private room?** The spec says "the private room", but calls can only combine if there are several. The caller lists the rooms, and may list just one.
- **Does a birthday come before a lost call?** The spec favors both. Here the order is: both, a birthday, a lost call, neither.

## What must always hold
1. No call or backup cuts into my sleep or work, or comes when my family isn't available by their own clock.
2. No call or backup runs into an outage or a gap in relay coverage.
3. Nobody else has the room while I'm in it, and I'm never in two calls at once.
4. Calls and backups together never need more than the spare bandwidth.
5. Nobody gets a second call in a window that my first request could have used.
6. My request is only turned down if there's no time left where it fits.
