# Reviews

## 2027-01-08, at 9f0169c

One bug, which is about speed. I found no wrong plan.

### Bug: room bookings outside the period make a crowded week take up to minutes

**Input.** Build a week with `make_week` in hosts/c/large.c. Then give each room the rest of the year's master schedule, which is eight half-hour bookings a day. None of them is in the period.

```c
for (size_t r = 0; r < week.rooms.size; r++)
  for (int h = 8; h < 16; h++)
    for (int64_t d = 7; d < 365; d++)
      PUSH(week.rooms.data[r].bookings, START + d * DAY + h * HOUR, START + d * DAY + h * HOUR + 1800);
```

**Right answer.** The same plan in about the same time, since those bookings can't affect it. The header asks for "the times that are already taken in the master schedule", in any order, and nothing tells the caller to trim them. The last ticket says that seven crew should take milliseconds.

**What it did.** It gave the same calls and backups, but took 25 to 145 times as long, in a release build:

| Scenario | Without those bookings | With them |
|-|-|-|
| `{"", 7, 7, 4, 3, 1, 135, 15 * MINUTE}`, seven crew with one free evening | 0.09 s | 13 s |
| large.c's "a crowded week", for 13 | 0.2 s | 13 s |
| large.c's "a crowded week with 40 crew" | 7 s | 175 s |

With the bookings sorted by time, the last two still take 9 s and 74 s. large.c's ordinary week only goes from 2 ms to 9 ms.

### For the owner to decide

I saw each of these, and each follows the written rules. Unless it says otherwise, times are on Monday, there's one room, and calls last 30 minutes.

1. **A backup that's in use isn't protected.** A's 18:00 call is lost, and A takes the 19:00 backup. Planning again at 19:10 with that call in `lost` puts a new request of B's in A's room at 19:10, and gives A another call on Tuesday. It works if the caller passes the backup as A's promised call and leaves `lost` empty, but README.md doesn't say to.
2. **Nor is a call in its overtime.** A's call ends at 18:30, with a hard stop of 18:40. Planning again at 18:32 gives B the room at 18:32, and `changes` is empty, so nobody tells A.
3. **Nothing warns of a clash in a call that's under way.** At 18:10, A's sleep is moved to 18:20. The 18:00 call's hard stop is 18:30, and `changes` is empty. If the room is booked from 18:15 to 18:30 instead, the hard stop is 18:40.
4. **One person can have two calls while another has none.** A's and B's first requests both need Tuesday at 18:00, and A's second fits on Monday. A gets both, and B nothing. Likewise, if A was promised 18:00 and 19:00 to one family, and B's lost call could only be made up at 18:00, A keeps both.
5. **Hard stops can swap with no change to the schedule.** A and B call at 18:00 in two rooms, and there's only bandwidth for one to run over. It's A's birthday, so A has until 18:40. Planning again at 18:20 gives that to B, and stops A at 18:30, since A's call could no longer start on the birthday. NOTES.md only gives that rule for backups. Clearing `lost` can swap them too.
6. **A search can give up with nine crew in one room, and cost a call.** In full afternoons that were built so that every first request fits, someone went without in none of 66,000 for 7 crew, 37 of 28,000 for 9, and 747 of 4,900 for 13. In most of those, someone got a later request's call. `gave_up` was never empty then, but once it left out a request that had missed.
7. **A long period takes minutes.** A year of daily calls for 7 took 319 s, where one week of them takes 6 ms. README.md says to plan in parts.

### What else I tried

All of it went through the released C interface, and found nothing.

- 315,000 small, crowded plans, against a brute-force model written for this review. It checked who gets calls, birthdays and video, kept promises, fallbacks, later calls, backups, `changes` and hard stops, and that overtime changes nothing else. Each week was planned four times, with time passing, lost calls, changed requests and promises that clash. They had ties, shared families, clock changes, and voice that needs more than video.
- The largest period, call, rate, spacing and overtime together, and bad enums, bools and positions.
- A bandwidth figure for each second, which took 0.2 s for an ordinary week and up to 9 s for a crowded one.
- Six threads at once, each planning, planning again and being refused, with the caller under the address sanitizer.

## 2027-01-08, a second review, at 4c4ac16

I found no new bug. The code hasn't changed since the review above, so its bug is still open.

### For the owner to decide

I saw each of these, and each follows the written rules. The first three can cost someone a call. Unless it says otherwise, there's one room, calls last 30 minutes, and a day's name means 18:00 to 18:30 on it.

1. **More free time can cancel someone's only promised call.** A asks for Monday and then for Tuesday, B for Monday, and C for Tuesday. A's last call was lost, and Tuesday is a birthday for A. A has to work on Monday, so Tuesday is A's first call, B has Monday, and C has none. Then A's work is canceled. Planning again gives Tuesday to C and leaves A with nothing, though A is the most favored and the promise still fits. Monday now counts as A's first request, but B keeps it, and Tuesday counts as a second call. A is listed in `changes`. A fresh plan would give A Monday. Should NOTES.md's rule 14 cover a call that was a first call when it was promised?
2. **Putting the plan in the master schedule cancels it.** The header says that a room's `bookings` are "the times that are already taken in the master schedule", and nothing says to leave the plan's own calls out. If they're passed back in, each promise clashes with its own booking. A lone Monday call becomes `no_room`, and in a lifelike week for seven, all ten calls were listed as changed.
3. **Adding an empty room can cost a first call, with seven crew or even five.** The link has 1,600 kbps spare, which carries one video call. Seven crew are free on Monday from 18:00 to 21:05, and ask for video only, as below. With one room, all seven get calls. With two, the last is `taken`, and is listed in `gave_up`. In 3,000 such evenings that were built so that all seven fit, someone went without in none with one room, 26 with three rooms, and 108 with a room each. Where voice was allowed, someone lost video instead, about as often. `gave_up` was never empty then.

   | Request | 0 | 1 | 2 | 3 | 4 | 5 | 6 |
   |-|-|-|-|-|-|-|-|
   | Minutes | 20 | 20 | 45 | 20 | 20 | 30 | 30 |
   | The family is available from | 19:25 | 19:20 | 18:05 | 18:00 | 18:00 | 18:05 | 19:25 |
   | until | 21:00 | 20:10 | 21:05 | 21:05 | 21:05 | 21:05 | 21:05 |

4. **A family's second birthday in a week gets no call.** The birthdays are on Tuesday and Friday, the family is available each day from 18:00 to 21:00, the spacing is an hour, and A asks twice. Both calls are on Tuesday, and Friday only gets their backups.
5. **A birthday can be missed for a call that could be on any day.** A asks for Monday, and then for another family on Tuesday, which is their birthday. B's family is available each evening from Tuesday on. B gets Tuesday at 18:00, and A's birthday request is `taken`, since no call moves for a later request.
6. **Planning again can take much longer than README.md's 0.2 s.** I planned one to three full evenings, and then took away the first evening's link, its bandwidth or one of its rooms. For seven crew, that took up to 0.7 s, or 3.6 s with a room each and a bandwidth figure for each minute. For 13 it took up to 4.5 s. The first plans of those weeks took about 10 ms or less.
7. **A period with no end is slow.** With `period.end` at its largest, and four more birthdays in each family, none of them in that week, large.c's crowded week for 13 goes from 0.3 s to 19 s.

### What else I tried

All of it went through the released C interface, and found nothing.

- 6,000 lifelike plans and replans, each compared with the same week put in other ways: lists split, repeated and shuffled, an extra room that's always booked, a wider period, clock changes that change nothing, and rates a million times as large.
- 13,000 replans in which only `now` moved. No call changed, and nothing was listed.
- 126,000 evenings that were built so that everyone can have video, for up to seven crew in up to seven rooms. Nobody lost a call or video without a word in `gave_up`. In 4,000 full or overbooked evenings for seven in one room, with birthdays, no search gave up.
- The time for 4,300 lifelike weeks for 7 or 13 crew, with up to seven rooms and seven requests each. The slowest took 1.3 s.
- Under the address sanitizer: failing each of a plan's 5,148 allocations in turn, 3,000 heap limits, and 3,000 replans that were lent the last plan's own lists, from the same heap or another, and wrote over that plan.
- Eight edge values in each of 37 fields, a thread with a 32 KB stack, and the header as C99 and C++.
