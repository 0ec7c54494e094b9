# homecall

A library for C that finds private times for a spacecraft's crew to call their families. You pass in the crew's timelines, relay coverage, spare bandwidth, the private rooms, and each family's hours and clock offsets. It returns calls, a backup time and a hard stop for each, a reason for each request that didn't fit, and a list of any that its search gave up on. In midweek you can pass an earlier plan back in, and it keeps what it can of that and lists the changes. It keeps no state and does no input or output, so the master schedule stays yours.

## Using it

Save this as example.c:

```c
#include <stdio.h>
#include "homecall.h"

#define LIST(array) {.data = (array), .size = sizeof(array) / sizeof *(array)}
enum { HOUR = 3600 };

static bool print_plan(const homecall_Week *week) {
  homecall_Heap heap = {0};  // Each plan gets a new heap, since a freed one can't be used again.
  homecall_Plan plan;
  homecall_TryStatus status = homecall_try_plan(&heap, week, &plan);
  if (status == homecall_RETURNED) {
    for (size_t i = 0; i < plan.calls.size; i++) {
      printf("A call at %d:00 UTC\n", (int)(plan.calls.data[i].span.start / HOUR % 24));
    }
  } else {
    fprintf(stderr, "%s\n", status == homecall_HEAP_LOST ? "the heap was lost" : homecall_stopped());
  }
  homecall_free_heap(&heap);  // This frees the plan.
  return status == homecall_RETURNED;
}

int main(void) {
  const int64_t day = 1799020800;  // 2027-01-04 00:00, in seconds since 1970
  homecall_Activity timeline[] = {{.span = {day + 17 * HOUR, day + 21 * HOUR}, .kind = homecall_ActivityKind_free}};
  homecall_CrewMember crew[] = {{.timeline = LIST(timeline)}};
  homecall_Span lunchtime[] = {{day + 12 * HOUR, day + 15 * HOUR}};  // By the family's own clock.
  homecall_Family families[] = {{.available = LIST(lunchtime), .utc_offset = -6 * HOUR}};
  homecall_Request requests[] = {{.member = 0, .family = 0, .seconds = 20 * 60}};
  homecall_Room rooms[1] = {0};
  homecall_Span coverage[] = {{day, day + 24 * HOUR}};
  homecall_Bandwidth bandwidth[] = {{.span = {day, day + 24 * HOUR}, .kbps = 2000}};
  homecall_Week week = {
    .period = {day, day + 24 * HOUR}, .crew = LIST(crew), .families = LIST(families),
    .requests = LIST(requests), .rooms = LIST(rooms), .coverage = LIST(coverage),
    .bandwidth = LIST(bandwidth), .video_kbps = 1500, .voice_kbps = 64, .spacing = HOUR,
  };

  if (!print_plan(&week)) return 1;

  // The link will be down for an hour, so plan again.
  homecall_Span outages[] = {{day + 18 * HOUR, day + 19 * HOUR}};
  week.outages = (homecall_SpanList)LIST(outages);
  if (!print_plan(&week)) return 1;
}
```
```sh
stet release homecall.stet --lib c -o out
cc -O2 -Iout example.c out/homecall_rt.c out/homecall_try.c out/libhomecall.a -pthread -o out/example
out/example
```
```text
A call at 18:00 UTC
A call at 19:00 UTC
```

hosts/c/planner.c is a fuller caller, which builds the same way and plans again in midweek, and hosts/c/planner.expected is what it prints. out/homecall.h describes every field.

- Times are whole seconds since 1970. A span includes its start and not its end. Only a family's `available` is in local time.
- Leave `capacity` 0 in your own lists. The library only reads them.
- Bad input, such as a span that ends before it starts, is refused with the rule that it broke. For a bad enum or bool, the reason is just "Where at the boundary". Use the `homecall_try_` forms, since the plain ones abort the process instead.
- **A heap can't be used again once you've freed it, or once a call with it has stopped.** Each later call gives `homecall_HEAP_LOST`, and plans nothing, until you set the heap to `(homecall_Heap){0}`. To keep one heap for many plans, free each with `homecall_try_drop_Plan` instead.
- A call that stops, as it does for bad input, frees everything in its heap, including earlier plans. So give a plan that you have to keep a heap of its own.
- `homecall_stopped()` says why this thread's last stopped call did. After `homecall_HEAP_LOST`, it's NULL or an older call's reason, so look at the status first.
- `homecall_usable_coverage` joins relay passes and takes out the outages, if that's all you need.

## How calls are chosen

With no promises, a plan is made like this.

1. Each crew member's first request is settled before any other. That's the earliest of theirs in the list that would fit in an empty plan, with no other call or backup. Birthdays go first, then people whose last call was lost, and then the longest wait. A birthday only counts if the call could start on it in an empty plan.
2. A request takes its best window: on the birthday if there is one, then video before voice, and then the earliest.
3. If a first request finds no window, earlier calls are moved to make room, but never dropped for it. If those moves open a window for a more favored request that was turned down, it gets that window, even if a less favored one then loses its call.
4. In order of favor, a first call that's off its birthday or on voice gets a better window, if the other first calls can be moved to allow it and no more favored one loses its own birthday or video. A more favored call only moves if moving the less favored ones isn't enough, and that can cost it its backup. Calls that aren't in the way stay put.
5. Later requests get what's left, starting with whoever has the fewest calls. No call moves for one, or for a backup.
6. Each call gets a later backup time if one is left. Backups hold their rooms and bandwidth, so all of them can be used.

## Planning again

Keep the requests in their positions, and set these fields of the week. Left as zero, they have no effect.

- `now` is the present time. Nothing new starts before it, and earlier time counts as not shared.
- `promised_calls` and `promised_backups` are the last plan's `calls` and `backups`.
- `lost` has the positions of the requests whose promised calls began and were lost. Those calls hold nothing, and their crew members have the favor for a lost call. Clear it once the new plan becomes the promises, and set `last_call_was_lost` if the favor should last.

**Leave the promised calls and backups out of the bookings, the timelines and the bandwidth figures,** even once they're in your master schedule. The library counts what they hold, and can't tell their entries from anyone else's. Otherwise:

- A promise clashes with its own booking, or with its own time if that's no longer marked as free. It's moved, or else canceled, which for a call is a miss such as `no_room` or `no_shared_time`. Its request is listed in `changes`.
- Its bandwidth counts twice, so it or another call may be dropped to voice, moved or canceled.

A promised call that began before now, and wasn't lost, is *made*. It's returned unchanged, whatever the week now says. It holds its room, people and bandwidth until it ends, and then has no backup. It counts for spacing and turns, and its request counts as fitting an empty plan.

If a lost call's promised backup began before now and hasn't ended, it's taken as in use, and is that request's made call. The request is listed in `changes`, and keeps the favor for a lost call. **The input can't show whether a backup was taken up,** so:

- If it wasn't, leave it out of `promised_backups`. Otherwise it counts as their call while it lasts, and they aren't given another.
- If it was used and has ended, pass it as the promised call in place of the lost one, and leave the request out of `lost`. Otherwise the call is planned again.

To *keep* a promise is to keep its time, room and mode, even if a better window has opened. A *fallback* is the promised start in any mode and room (video first, then its own room), or else the promised backup exactly. The rest of the plan follows in this order:

- Promised first calls that still fit are kept, in order of favor.
- For each crew member who then has no made or kept call, the earliest-listed of their requests that has any room beside those calls is found. Then, in order of favor, each such request's promised call is kept, if it has one that still fits. This *stand-in* counts as a kept first call from here on, and not as a second call.
- Who else gets a first call is settled as above, around the made and kept calls.
- Promised second calls that still fit are kept in turn, if all those first calls can still be arranged. So they give way for a call, but never for a birthday or video.
- In order of favor, each of those first calls takes a fallback, if the others can still be arranged. The others then get their best windows in what's left.
- Later requests without calls take fallbacks in turn, and then the rest are served as above.
- Promised backups that still fit after their calls are kept in turn, and then others are given.

**This can still leave someone who had a promise with no call.** If an earlier request of theirs has room when stand-ins are found, their promise is a second call. That room may then go to someone else, and the promise may give way too.

The plan's `changes` says whom to tell. It lists the requests whose promised call or backup wasn't kept, by position and each once. A backup that's freed because its made call has ended doesn't count, and nor does a call or backup that's new.

Promises that make no sense are refused, and `homecall_stopped()` names the check that failed:

| Check | It refuses |
|-|-|
| `name_listed_requests`, `name_listed_rooms` | a promise whose request or room isn't listed |
| `name_their_requests_people` | a promise whose crew member or family isn't its request's |
| `name_no_request_twice` | two promised calls, or two backups, for one request |
| `backups_have_calls` | a backup without a call |
| `lost_calls_were_promised`, `lost_calls_began_before_now` | a lost call that wasn't promised, or didn't begin before now |

## Running over

Set the week's `overtime` to the most seconds that a call may run over. Left as zero, there's none. The plan's `hard_stops` says when each call has to hang up, in the order of `calls`. Overtime changes nothing else in the plan.

Every call may go on until its hard stop, in its own room and mode. That's its booked end plus the overtime, or the first moment from its booked end on at which one of these happens, if that's sooner:

- The period is over, the crew member isn't free, or the family isn't available.
- There's an outage, or no relay coverage.
- Its room is booked.
- Another call or any backup, including its own, needs its room, crew member or family.
- The link can't spare its bandwidth, beside the other calls and the backups.

Calls take their overtime in order of favor, as in step 1, whether they're first or second calls. So if there's only bandwidth for one of two to go on, the less favored one stops. Spacing goes by booked times, and doesn't shorten overtime. Backups have no hard stops.

Hard stops aren't promises. Each plan works them out afresh, even for a call that's under way, and one that moves isn't in `changes`.

**A plan doesn't know that a call is running over.** Once a call's booked end has come, it counts as ended, and that end is its hard stop. So if you plan again during its overtime, its room, people and bandwidth may go to another call at once.

## When a search gives up

Finding an arrangement can take exponential time, so each search stops after 20,000 steps. That's enough to try every order of seven first requests in one room. If the link carries only one of their calls at a time, several empty rooms give first calls to the same people as one does, and a search only gives up if it would with one. The steps often aren't enough for an overbooked week for 13, and sometimes aren't for seven whose calls can overlap in several rooms. The plan's `gave_up` lists the first requests for which a search stopped, by their positions in `requests`. The plan is safe to use either way.

- **If the list is empty,** a first request that's `taken` has no room however the more favored first calls are arranged around the made calls and the kept first calls, and you can tell the family so.
- **If a listed request has no call,** its reason is still `taken`, but that only means that no time was found. Look by hand before you tell the family that there's none.
- **If a listed request has a call** that's off its birthday or on voice, there may be a better window for it.
- **If a search for room beside a promised second call or a fallback gives up,** the first calls win, and one of them is listed. That promise might have been kept.
- What one request gets affects the others, so while the list isn't empty, a first request that isn't on it may have missed out too. Start with the listed ones.

## What's proved

These hold for every week that's accepted. But a made call's booked time isn't checked again, so the plan doesn't warn you if it now runs into sleep, an outage or a booking.

About all the other calls and the backups, even if every backup is used, and counting what the made calls hold:
- Each starts no earlier than now, and is as long as was asked, in a mode that was allowed, inside the crew member's free time and relay coverage, and inside the family's hours by their own clock.
- None overlaps sleep, work, an outage, or another booking or call in its room. No crew member or family is in two at once, and those between the same people keep the spacing.
- Together they never exceed the spare bandwidth, at any second that one of them is under way.

About who gets what. The steps are those of "How calls are chosen". A better window is one on a birthday, or if that's the same, one on video.
- Each request has either one call or a miss, and a miss means that it fits nowhere beside the plan's calls. Its reason is the first thing that's in the way: shared time, the link, bandwidth, the rooms, and then other calls.
- A first request that got no call wouldn't fit anywhere, even if all later requests and all less favored first requests gave up their calls. Made calls, kept first calls and more favored first calls stay where they are for this. That moving the more favored ones wouldn't help is only tested, and only holds if `gave_up` is empty.
- Once a first request is accepted, it only loses its call if a more favored request gains one. This is proved of the two steps that move calls, and not of the plan as a whole.
- No first call has a better window in the time that's left by the other first calls and the made and kept calls. So none misses a birthday or video for the sake of a backup or a new second call. This isn't promised of a call that's made, kept or a fallback.
- When a first call is moved to a better window in step 4, nobody loses their first call, and no more favored one is made worse. This is proved of each such move, and not of the plan as a whole.
- `gave_up` has only first requests, in order and each once. That it has all that it should is only tested.
- Later requests take turns, by fewest calls and then by favor. Each gets the best window that's left at its turn, and nobody who could use a turn is skipped. This isn't promised of a call that's made, kept or a fallback.
- A backup is later than its call, and a call only goes without one if it has ended or no later time is left. Backups that weren't promised are given in turn too, by fewest backups and then by favor, and each is the best that's left.
- It's a birthday exactly when the family's own clock shows that date, with February 29 kept on the 28th in other years. That holds for clocks from 1970 to 9999.

About promises:
- A made call is returned unchanged, and has no backup once it has ended.
- A lost call's backup that's in use is returned as a made call, and its request is listed as changed. Nobody is given its room or bandwidth.
- A promised first call is kept if it still fits beside the made calls and the more favored kept ones.
- If that leaves someone with no call, and none of their earlier requests has room beside the made calls and the kept calls for first requests, their promise is kept if it fits beside those and the more favored stand-ins. So it never gives way to a new call.
- A promised second call that fits beside the made and kept calls is kept, if there's no new first call to arrange. When it gives way to one is only tested.
- Keeping second calls and taking fallbacks costs no first request its call, even if a search gives up. This is proved of those steps, and not of the plan as a whole.
- A promised backup is kept if it follows a call that hasn't ended, and fits beside the calls and the other kept backups.
- `changes` has exactly the requests that "Planning again" says it lists.
- If you pass the last plan back as the promises, clear `lost` and change nothing else, not even `now`, you get the same calls and backups, and no changes. That holds even if a search gave up. They may come in another order, and hard stops may move once a lost call's favor is gone.

About hard stops, including those of made calls:
- Each call has one. It's never before the booked end, nor more than the overtime after it, and it's the booked end if that has come.
- Even if every call goes on until its hard stop and every backup is used, nothing on the list in "Running over" happens in anyone's overtime. So overtime never runs into sleep, work, an outage or another use of the room, and never exceeds the spare bandwidth.
- A call that hasn't ended only gets less than the full overtime if something on that list happens at its hard stop, counting the other calls' overtime. Whose overtime goes first is only tested.

About the library's two functions:
- `homecall_usable_coverage` gives exactly the covered time that has no outage, joined and in order.
- Both end, and neither panics on input that it accepts. There's no proved limit on their time or memory, and running out of memory still aborts a plain form.

The proofs rely on what Stet's standard library says of itself, including its calendar, and on the C caller keeping to the header's rules. The claims on `plan` are in homecall.stet, the one on planning twice is in proved.stet, and most of their terms are defined in src/calls.stet and src/favor.stet.

## What's only tested

Whole plans are compared with a second-by-second model on thousands of small, crowded weeks, on dates up to the year 9998 and in real time zones. That checks most of the rules above again, and is the only check, beside examples, of these:
- When no call has to move, each first request gets just the window that it would choose in order of favor, which is the earliest of its best.
- A tie between rooms goes to the one that's listed first, unless calls have had to move.
- If `gave_up` is empty, a first request is only turned down if no arrangement of the more favored calls has room for it.
- If it's empty, a first call only misses a birthday or video if having it would cost someone their first call, or a more favored call its birthday or video. A birthday on voice counts as better than video on another day. Both of these rules are also tried with searches that are cut short after a few steps.
- No call that moved in step 4 could go back at no loss, alone or with others. That's checked in weeks where nobody moved in step 3.
- Asking for a call that no plan could hold changes nobody's calls or backups.

Those weeks are also planned again, after time has passed, calls are lost and things have changed, and with promises that clash. That checks the rules on first calls and their windows around whatever is made, kept or a fallback, and is the only check, beside examples, of these:
- If `gave_up` is empty, a promised second call or a first call's fallback only gives way if the first calls can't be arranged around it.
- Which fallback a request takes, and the order in which second calls, fallbacks and promised backups have their turns.
- Calls for first requests and stand-ins are listed before the others.

Both kinds of week are also planned with overtime, which is the only check, beside examples, of these:
- Overtime changes nothing in a plan but its hard stops. That's also tried on weeks that are drawn freely.
- Calls take their overtime in order of favor.

Full evenings for seven are drawn, on links that carry one call at a time. That's the only check that several empty rooms give the same plan as one, and that a search only gives up there if it would with one.

These have only examples:
- If a search for room beside a promise gives up, one of the first calls is listed.
- Each kind of bad promise is refused, with its reason.
- In step 4, the less favored calls move before a more favored one does.
- A request is listed in `gave_up` under its own position.
- In step 3, calls that aren't in the way usually stay put, though one may change its time or room when it needn't.
- Bookings and other entries outside the period change nothing in a plan, and hardly slow it. hosts/c/long_schedule.c tries a year of them: the bookings add a few milliseconds, and all the lists together about 50.
- A promise that's also in the bookings, a timeline or the bandwidth figures clashes with itself.
- The C interface, including what happens to a heap, and the program at the top of this page.

Input from C is checked at run time, on every call. Bad input aborts a plain form, and is refused by a `homecall_try_` form. A list's pointer and size aren't checked, so a wrong one can crash either form.

hosts/c/large.c times it, with ten minutes of overtime. Its week for 7 crew takes a few milliseconds to plan or to plan again, its overbooked one for 13 about 0.3 s, and its overbooked one for 40 about 7 s. Other weeks have taken 0.1 s for 7 crew who compete for video, and 3 s for 13 with a bandwidth figure for each minute. Planning again is usually quicker than the first time, but has taken 0.2 s for a tight week for 7 in which every first call was disturbed. Time grows with the cube of the period's length, so plan a long one in parts: a year of weekly calls for 7 takes 2 s, and six months of daily ones 40 s.
