# homecall

homecall is a library for C that finds private times for a spacecraft's crew to call their families. You pass in the crew's timelines, relay coverage, spare bandwidth, the private rooms and each family's hours. It returns calls, a backup time and a hard stop for each, and a reason for each request that didn't fit. When the week changes, you pass the plan back in, and it keeps what it can and lists the changes. It keeps no state and does no input or output, so the master schedule stays yours.

## Planning a week

This program plans one call, and then plans again after an outage. Save it as example.c in this folder, and run the commands below it.

```c
#include <stdio.h>
#include "homecall.h"

#define LIST(array) {.data = (array), .size = sizeof(array) / sizeof *(array)}
enum { HOUR = 3600 };

static bool plan_and_print(homecall_Heap *heap, const homecall_Week *week, homecall_Plan *plan) {
  homecall_TryStatus status = homecall_try_plan(heap, week, plan);
  if (status != homecall_RETURNED) {
    fprintf(stderr, "%s\n", status == homecall_HEAP_LOST ? "the heap was lost" : homecall_stopped());
    return false;
  }
  for (size_t i = 0; i < plan->calls.size; i++) {
    printf("A call at %d:00 UTC\n", (int)(plan->calls.data[i].span.start / HOUR % 24));
  }
  for (size_t i = 0; i < plan->changes.size; i++) printf("Request %d has changed\n", (int)plan->changes.data[i]);
  return true;
}

int main(void) {
  const int64_t day = 1799020800;  // 2027-01-04 00:00, in seconds since 1970
  homecall_Activity timeline[] = {{.span = {day + 17 * HOUR, day + 21 * HOUR}, .kind = homecall_ActivityKind_free}};
  homecall_CrewMember crew[] = {{.timeline = LIST(timeline)}};
  homecall_Span lunchtime[] = {{day + 12 * HOUR, day + 15 * HOUR}};  // By the family's own clock.
  homecall_Family families[] = {{.available = LIST(lunchtime), .utc_offset = -6 * HOUR}};
  homecall_Request requests[] = {{.member = 0, .family = 0, .seconds = 20 * 60}};
  homecall_Room rooms[1] = {0};
  homecall_Span coverage[] = {{day, day + 24 * HOUR}};
  homecall_Bandwidth bandwidth[] = {{.span = {day, day + 24 * HOUR}, .kbps = 2000}};
  homecall_Week week = {
    .period = {day, day + 24 * HOUR}, .crew = LIST(crew), .families = LIST(families),
    .requests = LIST(requests), .rooms = LIST(rooms), .coverage = LIST(coverage),
    .bandwidth = LIST(bandwidth), .video_kbps = 1500, .voice_kbps = 64, .spacing = HOUR,
  };

  homecall_Heap first_heap = {0}, second_heap = {0};  // Each plan has its own.
  homecall_Plan first, second;
  bool is_planned = plan_and_print(&first_heap, &week, &first);
  if (is_planned) {
    // At noon we learn that the link will be down for an hour, so we plan again.
    homecall_Span outages[] = {{day + 18 * HOUR, day + 19 * HOUR}};
    week.outages = (homecall_SpanList)LIST(outages);
    week.now = day + 12 * HOUR;
    week.promised_calls = (homecall_CallList){.data = first.calls.data, .size = first.calls.size};
    week.promised_backups = (homecall_CallList){.data = first.backups.data, .size = first.backups.size};
    is_planned = plan_and_print(&second_heap, &week, &second);
  }

  homecall_free_heap(&first_heap);  // These free the plans too.
  homecall_free_heap(&second_heap);
  return is_planned ? 0 : 1;
}
```
```sh
stet release homecall.stet --lib c -o out
cc -O2 -Iout example.c out/homecall_rt.c out/homecall_try.c out/libhomecall.a -pthread -o out/example
out/example
```
```text
A call at 18:00 UTC
A call at 19:00 UTC
Request 0 has changed
```

out/homecall.h describes every field. hosts/c/planner.c is a fuller caller that builds the same way. It prints with report.h, which is beside it, and hosts/c/planner.expected is its output. If you only need to join relay passes and take out the outages, call `homecall_usable_coverage`.

Times are whole seconds since 1970, and a span includes its start but not its end. Only a family's `available` is in local time. Leave `capacity` 0 in your own lists, which the library only reads.

Use the `homecall_try_` forms. They refuse bad input, such as a span that ends before it starts, where the plain forms abort the process. `homecall_stopped()` then names the rule that was broken, though for a bad enum or bool it only says "Where at the boundary". A list's pointer and size aren't checked, so a wrong one can crash either form.

### Warning: a heap can be lost

- **A heap can't be used again once you've freed it, or once a call with it has stopped.** Each later call gives `homecall_HEAP_LOST` until you set the heap to `(homecall_Heap){0}`. To keep one heap for many plans, free each with `homecall_try_drop_Plan` instead.
- A call that stops, as it does for bad input, frees everything in its heap. So give a plan that you have to keep a heap of its own.
- After `homecall_HEAP_LOST`, `homecall_stopped()` is NULL or the reason for this thread's last stopped call, so look at the status first.

## Planning again

Keep the requests in their positions, and set these fields of the week. Left as zero, they have no effect.

- `now` is the present time. Earlier time counts as not shared.
- `promised_calls` and `promised_backups` are the last plan's `calls` and `backups`, which are now its *promises*.
- `lost` has the positions of the requests whose promised calls began and were lost. Those calls hold nothing, and their crew members are favored. Clear it once the new plan becomes the promises, and set `last_call_was_lost` if the favor should last.

The plan's `changes` says whom to tell. It lists the requests whose promised call or backup wasn't kept, in order and each once. A backup that's freed because its call has ended doesn't count, and nor does a call or backup that's new.

Promises are refused if they name a request or room that isn't listed, name other people than their request does, give a request two calls or two backups, or have a backup without a call. So is a lost call that wasn't promised, or didn't begin before now. The reason is the name of a check in src/refusals.stet.

### Warning: keep the promises out of the master schedule that you pass in

**Leave the promised calls and backups out of the bookings, the timelines and the bandwidth figures.** The library counts what they hold, and can't tell their entries from anyone else's. Otherwise a promise clashes with its own entry, and is moved or canceled. Its bandwidth also counts twice, so it or another call may be dropped to voice, moved or canceled.

### Warning: say whether a backup was used

If a lost call's promised backup began before now and hasn't ended, it's taken as in use. It becomes that request's call, and the request is listed in `changes` and keeps its favor. **The input can't show whether a backup was taken up,** so you have to say:

- If it wasn't, leave it out of `promised_backups`. Otherwise it counts as their call while it lasts, and they aren't given another.
- If it was used and has ended, pass it as the promised call in place of the lost one, and leave the request out of `lost`. Otherwise the call is planned again.

## How calls are chosen

- A crew member's *first request* is the earliest of theirs in the list that would fit in an empty plan, or whose call is made. Its call is a *first call*, and a call for a later request is a *second call*.
- *Favor* goes to a request that could start on a birthday in an empty plan, then to someone whose last call was lost, then to the longest wait, and then to the request that's listed first. When requests go *in turn*, whoever has the fewest calls goes first, and then the most favored.
- A window is *better* if it's on a birthday, or failing that, on video. The *best* is the earliest of those that can't be bettered, and a tie goes to the room that's listed first.
- A call is *made* if it was promised, began before now and wasn't lost, or if it's a backup in use. It's returned unchanged, and holds its room, people and bandwidth until it ends. It counts for spacing and turns.
- To *keep* a promise is to keep its time, room and mode, even if a better window has opened. A *fallback* is the promised start in any mode and room, or else the promised backup exactly. A call that's made, kept or a fallback is *carried over*.

A plan is made in these steps, which `share` in src/sharing.stet follows. With no promises, only steps 3, 6, 7, 9 and 10 do anything.

1. Promised first calls that still fit beside the made calls are kept, in order of favor.
2. For everyone who then has no call, the earliest of their requests that has any room is found. Once all are found, their promised calls are kept in order of favor, if they still fit. Such a *stand-in* counts as a kept first call, and not as a second call.
3. The other first requests take their best windows, in order of favor. If one finds none, the calls from this step are moved to make room, but are never dropped for it.
4. Promised second calls that still fit are kept in turn, if the calls from step 3 can all be arranged around them. So they give way for a call, but never for a birthday or video.
5. In order of favor, each call from step 3 takes a fallback, if the others can still be arranged.
6. The rest take their best windows in what's left. Then, in order of favor, each gets a better one if the others can be moved to allow it, and no more favored one loses its birthday or video. A more favored call only moves if moving the less favored ones isn't enough, which can cost it its backup. Calls that aren't in the way stay put.
7. If the moves in steps 3 to 6 have opened a window for a first request that was turned down, it gets a call, even if a less favored one loses its own. Planning then goes back to step 4.
8. Later requests that have no call take fallbacks in turn. From here on, no call moves.
9. The remaining later requests take their best windows in turn.
10. Each call that hasn't ended gets a later time as its backup, if one is left. Promised backups that still fit are kept first, and then the others take their best windows. Both go in turn, by who has the fewest backups. Backups hold their rooms and bandwidth, so all of them can be used.

### Running over

Set the week's `overtime` to the most seconds that a call may run over. The plan's `hard_stops` then says when each of `calls` has to hang up. That's its booked end plus the overtime, or the first moment from its booked end on at which one of these happens, if that's sooner:

- The period is over, the crew member isn't free, or the family isn't available.
- There's an outage or no relay coverage, or its room is booked.
- Another call or any backup, including its own, needs its room, crew member or family.
- The link can't spare its bandwidth, beside the other calls and the backups.

First and second calls alike take their overtime in order of favor. Spacing doesn't shorten it, and backups have no hard stops. Each plan works hard stops out afresh, and one that moves isn't listed in `changes`.

### When a search gives up

Finding an arrangement can take exponential time, so each search stops after 20,000 steps. The plan is still safe, and its `gave_up` lists the first requests for which any search stopped.

If the list is empty, a first request that's `taken` has no room however the more favored first calls are arranged around the made calls and the kept first calls, and you can tell the family so. Otherwise check the listed requests by hand. There may be a call or a better window for them, or a promised second call or a fallback may have given way to them needlessly. A first request that isn't listed may then have missed out too.

## Known limits

- **One person can have two calls while another has none.** A first call doesn't give way just because its crew member has a second.
- **A later request can miss a birthday** for a first call that could have been on another day, since no call moves for it.
- **A family's second birthday in a week may get no call.** Two requests both take the first birthday if they fit there.
- **Someone who had a promise can be left with no call.** If an earlier request of theirs has room in step 2, their promise is only a second call. That room may go to someone else, even to a stand-in, and the promise may give way too.
- **Nothing warns of a clash in a made call,** even if it now runs into sleep, an outage or a booking. Its hard stop only looks at the time from its booked end on.
- **A plan doesn't know that a call is running over.** Once its booked end has come, that's its hard stop, and its room, people and bandwidth may go to another call at once.
- **Hard stops can swap though the schedule hasn't changed.** A call that's under way loses its birthday favor once its request could no longer start on that day, and clearing `lost` ends a favor too.
- **Searches often give up on an overbooked week for 13,** and sometimes for seven whose calls can overlap in several rooms. They can try every order of seven first requests in one room, or in several empty ones if the link carries one call at a time.
- **Crowded weeks are slow.** In hosts/c/large.c, an ordinary week for 7 takes a few milliseconds, and overbooked ones take about 0.3 s for 13 and 10 s for 40. Planning again can take seconds too, if many first calls are disturbed.
- **A long period is slow, and so is one with no end.** Time grows with the cube of the period's length, so plan in parts: six months of daily calls for 7 take 40 s. With no end to its period, that overbooked week for 13 takes 1 s, or 19 s if each family has four more birthdays a year.

## What's proved

These hold for every week that's accepted.

- **Calls are safe.** Each backup, and each call that isn't made, starts no earlier than now, is as long as was asked, and is in a mode that was allowed. It's inside the crew member's free time, relay coverage and the family's hours, and overlaps no sleep, work, outage or other use of its room. Its crew member and family are in no other call then, and it keeps the `spacing` from others between the same two. The spare bandwidth is never exceeded during it. All this counts the made calls, and holds even if every backup is used.
- **Each request has either one call or a miss.** A missed request fits nowhere beside the plan's calls, and its reason is the first thing that's in the way: shared time, the link, bandwidth, the rooms, and then other calls.
- **First requests come first.** One that's missed wouldn't fit even if every call were given up but the made ones, the kept first calls and the more favored first calls. A first call that isn't carried over has no better window in the time that's left by the other first calls and the made and kept calls.
- **Promises are kept.** Made calls are returned, and steps 1 and 2 keep all that they should. So does step 4 if there's no new first call to arrange. A promised backup is kept if it follows a call that hasn't ended, and fits beside the calls and the other kept backups. `changes` is exact.
- **Planning again with nothing changed changes nothing.** If you pass a plan back as the promises, clear `lost` and leave even `now` as it was, you get the same calls and backups, perhaps in another order, even if a search gave up.
- **Later requests and backups are shared fairly.** The calls of step 9 and the new backups of step 10 go in turn, and each is the best that's left. A backup is later than its call. A call that has ended has none, and any other only goes without if no later time is left.
- **Hard stops follow "Running over",** even if every call goes on until its own, except that the order of favor is only tested.
- **Moves cost no call needlessly.** In steps 3 and 7, a first request only loses its call if a more favored one gains one, and in steps 4 to 6 none does. When others move so that a call gets a better window, no more favored one is made worse. These are proved of those steps, and not of the plan as a whole.
- **Birthdays go by the family's clock,** from 1970 to 9999, with February 29 kept on the 28th in other years.
- `gave_up` has only first requests, in order and each once. `homecall_usable_coverage` gives exactly the covered time that has no outage, joined and in order.
- Both functions end, and neither panics on input that it accepts. There's no proved limit on time or memory, and running out of memory aborts a plain form.

The proofs rely on what Stet's standard library says of itself, including its calendar, and on the caller keeping to the header's rules. The claims are in homecall.stet and proved.stet, and most of their terms are in src/calls.stet, src/carryover.stet and src/favor.stet.

## What's only tested

Thousands of small, crowded weeks are planned and planned again, and compared with the second-by-second model in tests/model.tests. That checks most of what's proved again, and is the only check, beside examples, of these:

- If `gave_up` is empty, steps 3 to 6 find an arrangement whenever there is one. That's also tried with searches that are cut short.
- When no call has to move, each first request gets the earliest of its best windows, and ties between rooms go as described. No call that moved in step 6 could go back at no loss, in weeks where none moved in step 3.
- Each request takes the right fallback, and second calls, fallbacks, promised backups and overtime are given in the right order.
- First calls and stand-ins are listed before the other calls.
- Overtime changes nothing in a plan but its hard stops, and asking for an impossible call changes nobody's calls or backups.

Drawn evenings for seven check that several empty rooms give the same plan as one, if the link carries one call at a time.

The rest has only examples. That includes which requests `gave_up` lists, which calls move in steps 3 and 6, the refusals, the heaps and the program above. In step 3, a call may change its time or room when it needn't. hosts/c/long_schedule.c checks that a year of entries outside the period neither changes a plan nor slows it much.

To run every check, use `stet prove --thorough` and then `stet test --thorough --scripts`.
