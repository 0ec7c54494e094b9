// Builds weeks of a real size and beyond, and times and checks their plans.
#ifndef SCENARIOS_H
#define SCENARIOS_H

#include <stdio.h>
#include <stdlib.h>
#include <time.h>

#include "homecall.h"

enum { MINUTE = 60, HOUR = 3600, DAY = 86400, ORBIT = 93 * MINUTE };
static const int64_t START = 1799020800;  // 2027-01-04 00:00 UTC

// Adds an item to one of the library's list types, and leaves its capacity 0, as C's own have to.
#define PUSH(list, ...)                                                       \
  do {                                                                        \
    (list).data = realloc((list).data, ((list).size + 1) * sizeof *(list).data); \
    if (!(list).data) abort();                                                \
    (list).data[(list).size++] = (__typeof__(*(list).data)){__VA_ARGS__};     \
  } while (0)

typedef struct {
  const char *name;
  int crew, days, rooms, requests_each;
  int free_days;     // The crew have free time on only this many days,
  int free_minutes;  // and for this long on each.
  int figure_every;  // The seconds between bandwidth figures.
} Scenario;

static inline homecall_Week make_week(Scenario scenario) {
  int64_t end = START + (int64_t)scenario.days * DAY;
  homecall_Week week = {
    .period = {START, end}, .video_kbps = 1500, .voice_kbps = 64, .spacing = HOUR, .overtime = 10 * MINUTE,
  };

  for (int i = 0; i < scenario.crew; i++) {
    homecall_CrewMember member = {.last_call_was_lost = i % 5 == 4, .last_spoke = START - i % 3 * DAY};
    homecall_Family family = {.utc_offset = (i % 7 - 3) * HOUR};
    for (int day = 0; day < scenario.days; day++) {
      int64_t midnight = START + (int64_t)day * DAY, evening = midnight + 17 * HOUR;
      PUSH(member.timeline, {midnight - 2 * HOUR, midnight + 6 * HOUR}, homecall_ActivityKind_sleep);
      for (int64_t task = midnight + 7 * HOUR; task < evening; task += 30 * MINUTE) {
        PUSH(member.timeline, {task, task + 30 * MINUTE}, homecall_ActivityKind_work);
      }
      if (day < scenario.free_days) {
        PUSH(member.timeline, {evening, evening + scenario.free_minutes * MINUTE}, homecall_ActivityKind_free);
      }
      PUSH(family.available, midnight + 8 * HOUR, midnight + 22 * HOUR);
    }
    if (i % 6 == 2) PUSH(family.birthdays, .month = 1, .day = 5);
    PUSH(week.crew, member.timeline, member.last_call_was_lost, member.last_spoke);
    PUSH(week.families, family.available, family.utc_offset, family.clock_changes, family.birthdays);
    for (int n = 0; n < scenario.requests_each; n++) {
      PUSH(week.requests, .member = i, .family = i, .seconds = (15 + i % 4 * 5) * MINUTE);
    }
  }

  for (int i = 0; i < scenario.rooms; i++) PUSH(week.rooms, .bookings = {0});
  for (int64_t orbit = START; orbit < end; orbit += ORBIT) {
    PUSH(week.coverage, orbit, orbit + 32 * MINUTE);
    PUSH(week.coverage, orbit + 30 * MINUTE, orbit + 60 * MINUTE);
    PUSH(week.coverage, orbit + 60 * MINUTE, orbit + 85 * MINUTE);
    PUSH(week.outages, orbit + 44 * MINUTE, orbit + 44 * MINUTE + 40);
  }
  for (int64_t at = START; at < end; at += scenario.figure_every) {
    PUSH(week.bandwidth, {at, at + scenario.figure_every}, 800 + at / (50 * MINUTE) % 4 * 900);
  }
  return week;
}

static inline bool overlap(homecall_Span a, homecall_Span b) { return a.start < b.end && b.start < a.end; }

static inline homecall_Span until_hard_stop(const homecall_Plan *plan, size_t i) {
  return (homecall_Span){plan->calls.data[i].span.start, plan->hard_stops.data[i]};
}

static inline bool is_sound(const homecall_Week *week, const homecall_Plan *plan) {
  if (plan->hard_stops.size != plan->calls.size) return false;
  for (size_t i = 0; i < plan->calls.size; i++) {
    homecall_Call call = plan->calls.data[i];
    homecall_Span longest = until_hard_stop(plan, i);
    if (longest.end < call.span.end || longest.end > call.span.end + week->overtime) return false;
    for (size_t j = 0; j < week->outages.size; j++) {
      if (overlap(longest, week->outages.data[j])) return false;
    }
    for (size_t j = 0; j < i; j++) {
      if (call.room == plan->calls.data[j].room && overlap(longest, until_hard_stop(plan, j))) return false;
    }
  }
  return plan->calls.size > 0 && plan->calls.size + plan->misses.size == week->requests.size;
}

static inline homecall_Plan timed_plan(const char *name, const homecall_Week *week) {
  clock_t began = clock();
  homecall_Plan plan = homecall_plan(week);
  printf("%s: %zu calls, %zu backups, %zu misses, %zu given up on and %zu changes in %.0f ms\n", name,
    plan.calls.size, plan.backups.size, plan.misses.size, plan.gave_up.size, plan.changes.size,
    1000.0 * (clock() - began) / CLOCKS_PER_SEC);
  fflush(stdout);
  if (!is_sound(week, &plan)) exit(1);
  return plan;
}

#endif
