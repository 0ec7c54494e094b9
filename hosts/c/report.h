// Prints a plan, and whom to tell of its changes, in a planner's words.
#ifndef REPORT_H
#define REPORT_H

#include <stdio.h>
#include <time.h>

#include "homecall.h"

// What to call the crew members, families and rooms, in the order of the week's lists.
typedef struct {
  const char **crew, **families, **rooms;
} Names;

static const char *const reasons[] = {
  [homecall_Reason_no_shared_time] = "they're never free together for long enough",
  [homecall_Reason_no_link] = "the link is down when they're free",
  [homecall_Reason_no_bandwidth] = "there's too little bandwidth when they're free",
  [homecall_Reason_no_room] = "the rooms are booked when they're free",
  [homecall_Reason_taken] = "the time went to other calls",
};

static inline void print_moment(time_t moment) {
  char text[32];
  strftime(text, sizeof text, "%a %H:%M:%S", gmtime(&moment));
  printf("%s UTC", text);
}

static inline void print_time(const Names *names, const homecall_Call *call) {
  print_moment(call->span.start);
  printf(", %s in %s\n", call->mode == homecall_Mode_video ? "video" : "voice", names->rooms[call->room]);
}

static inline const homecall_Call *find_call(homecall_CallList calls, size_t request) {
  for (size_t i = 0; i < calls.size; i++) {
    if ((size_t)calls.data[i].request == request) return &calls.data[i];
  }
  return NULL;
}

static inline void print_plan(const Names *names, const homecall_Week *week, const homecall_Plan *plan) {
  for (size_t i = 0; i < week->requests.size; i++) {
    const homecall_Call *call = find_call(plan->calls, i), *backup = find_call(plan->backups, i);
    if (!call) continue;
    printf("%s calls %s: ", names->crew[call->member], names->families[call->family]);
    print_time(names, call);
    printf("  hard stop: ");
    print_moment(plan->hard_stops.data[call - plan->calls.data]);
    printf("\n  backup: ");
    if (backup) print_time(names, backup);
    else puts("none");
  }

  for (size_t i = 0; i < plan->misses.size; i++) {
    homecall_Miss miss = plan->misses.data[i];
    homecall_Request request = week->requests.data[miss.request];
    printf("%s can't call %s: %s\n", names->crew[request.member], names->families[request.family], reasons[miss.reason]);
  }

  if (plan->gave_up.size > 0) puts("The search gave up on these requests, so check them by hand:");
  for (size_t i = 0; i < plan->gave_up.size; i++) {
    int64_t position = plan->gave_up.data[i];
    homecall_Request request = week->requests.data[position];
    printf("  request %lld, from %s to %s\n", (long long)position, names->crew[request.member], names->families[request.family]);
  }
}

static inline void print_change(const Names *names, const char *what, const homecall_Call *was, const homecall_Call *is) {
  if (!was) return;
  if (is && is->span.start == was->span.start && is->span.end == was->span.end && is->room == was->room &&
      is->mode == was->mode) return;

  printf("  the %s was ", what);
  print_time(names, was);
  printf("    and is now ");
  if (is) print_time(names, is);
  else puts("off");
}

static inline void print_changes(const Names *names, const homecall_Week *week, const homecall_Plan *plan) {
  if (plan->changes.size == 0) puts("Every promise was kept.");
  for (size_t i = 0; i < plan->changes.size; i++) {
    size_t position = plan->changes.data[i];
    homecall_Request request = week->requests.data[position];
    printf("Tell %s and %s:\n", names->crew[request.member], names->families[request.family]);
    print_change(names, "call", find_call(week->promised_calls, position), find_call(plan->calls, position));
    print_change(names, "backup", find_call(week->promised_backups, position), find_call(plan->backups, position));
  }
}

#endif
