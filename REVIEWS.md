# Reviews

## 2027-01-08, at 9f0169c

One bug, which is about speed. I found no wrong plan.

### Bug: room bookings outside the period make a crowded week take up to minutes

**Input.** Build a week with `make_week` in hosts/c/large.c. Then give each room the rest of the year's master schedule, which is eight half-hour bookings a day. None of them is in the period.

```c
for (size_t r = 0; r < week.rooms.size; r++)
  for (int h = 8; h < 16; h++)
    for (int64_t d = 7; d < 365; d++)
      PUSH(week.rooms.data[r].bookings, START + d * DAY + h * HOUR, START + d * DAY + h * HOUR + 1800);
```

**Right answer.** The same plan in about the same time, since those bookings can't affect it. The header asks for "the times that are already taken in the master schedule", in any order, and nothing tells the caller to trim them. The last ticket says that seven crew should take milliseconds.

**What it did.** It gave the same calls and backups, but took 25 to 145 times as long, in a release build:

| Scenario | Without those bookings | With them |
|-|-|-|
| `{"", 7, 7, 4, 3, 1, 135, 15 * MINUTE}`, seven crew with one free evening | 0.09 s | 13 s |
| large.c's "a crowded week", for 13 | 0.2 s | 13 s |
| large.c's "a crowded week with 40 crew" | 7 s | 175 s |

With the bookings sorted by time, the last two still take 9 s and 74 s. large.c's ordinary week only goes from 2 ms to 9 ms.

### For the owner to decide

I saw each of these, and each follows the written rules. Unless it says otherwise, times are on Monday, there's one room, and calls last 30 minutes.

1. **A backup that's in use isn't protected.** A's 18:00 call is lost, and A takes the 19:00 backup. Planning again at 19:10 with that call in `lost` puts a new request of B's in A's room at 19:10, and gives A another call on Tuesday. It works if the caller passes the backup as A's promised call and leaves `lost` empty, but README.md doesn't say to.
2. **Nor is a call in its overtime.** A's call ends at 18:30, with a hard stop of 18:40. Planning again at 18:32 gives B the room at 18:32, and `changes` is empty, so nobody tells A.
3. **Nothing warns of a clash in a call that's under way.** At 18:10, A's sleep is moved to 18:20. The 18:00 call's hard stop is 18:30, and `changes` is empty. If the room is booked from 18:15 to 18:30 instead, the hard stop is 18:40.
4. **One person can have two calls while another has none.** A's and B's first requests both need Tuesday at 18:00, and A's second fits on Monday. A gets both, and B nothing. Likewise, if A was promised 18:00 and 19:00 to one family, and B's lost call could only be made up at 18:00, A keeps both.
5. **Hard stops can swap with no change to the schedule.** A and B call at 18:00 in two rooms, and there's only bandwidth for one to run over. It's A's birthday, so A has until 18:40. Planning again at 18:20 gives that to B, and stops A at 18:30, since A's call could no longer start on the birthday. NOTES.md only gives that rule for backups. Clearing `lost` can swap them too.
6. **A search can give up with nine crew in one room, and cost a call.** In full afternoons that were built so that every first request fits, someone went without in none of 66,000 for 7 crew, 37 of 28,000 for 9, and 747 of 4,900 for 13. In most of those, someone got a later request's call. `gave_up` was never empty then, but once it left out a request that had missed.
7. **A long period takes minutes.** A year of daily calls for 7 took 319 s, where one week of them takes 6 ms. README.md says to plan in parts.

### What else I tried

All of it went through the released C interface, and found nothing.

- 315,000 small, crowded plans, against a brute-force model written for this review. It checked who gets calls, birthdays and video, kept promises, fallbacks, later calls, backups, `changes` and hard stops, and that overtime changes nothing else. Each week was planned four times, with time passing, lost calls, changed requests and promises that clash. They had ties, shared families, clock changes, and voice that needs more than video.
- The largest period, call, rate, spacing and overtime together, and bad enums, bools and positions.
- A bandwidth figure for each second, which took 0.2 s for an ordinary week and up to 9 s for a crowded one.
- Six threads at once, each planning, planning again and being refused, with the caller under the address sanitizer.
