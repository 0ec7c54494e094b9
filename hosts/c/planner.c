// A ground planner's program, which plans a weekend of calls for a crew of three and prints them.
// Then the schedule changes, so it plans again and says whom to tell.
#define _DEFAULT_SOURCE
#include <stdio.h>
#include <time.h>

#include "homecall.h"

// Lends an array to the library. The capacity stays 0, which says that the memory is ours.
#define LIST(array) {.data = (array), .size = sizeof(array) / sizeof *(array)}

enum { MINUTE = 60, HOUR = 3600, SAT = 13, SUN = 14 };

// A time in March 2027, on any clock.
static int64_t at(int day, int hour, int minute) {
  return timegm(&(struct tm){.tm_year = 127, .tm_mon = 2, .tm_mday = day, .tm_hour = hour, .tm_min = minute});
}

static homecall_Span hours(int day, int from, int to) { return (homecall_Span){at(day, from, 0), at(day, to, 0)}; }

static const char *crew_names[] = {"Amara", "Kenji", "Lucia"};
static const char *family_names[] = {"Houston", "Tsukuba", "Madrid", "Honolulu"};
static const char *room_names[] = {"the cabin", "the cupola"};

static const char *reasons[] = {
  [homecall_Reason_no_shared_time] = "they're never free together for long enough",
  [homecall_Reason_no_link] = "the link is down when they're free",
  [homecall_Reason_no_bandwidth] = "there's too little bandwidth when they're free",
  [homecall_Reason_no_room] = "the rooms are booked when they're free",
  [homecall_Reason_taken] = "the time went to other calls",
};

static void print_moment(time_t moment) {
  char text[32];
  strftime(text, sizeof text, "%a %H:%M:%S", gmtime(&moment));
  printf("%s UTC", text);
}

static void print_time(const homecall_Call *call) {
  print_moment(call->span.start);
  printf(", %s in %s\n", call->mode == homecall_Mode_video ? "video" : "voice", room_names[call->room]);
}

static const homecall_Call *find(homecall_CallList calls, size_t request) {
  for (size_t i = 0; i < calls.size; i++) {
    if ((size_t)calls.data[i].request == request) return &calls.data[i];
  }
  return NULL;
}

static void print_plan(const homecall_Week *week, const homecall_Plan *plan) {
  for (size_t i = 0; i < week->requests.size; i++) {
    const homecall_Call *call = find(plan->calls, i), *backup = find(plan->backups, i);
    if (!call) continue;
    printf("%s calls %s: ", crew_names[call->member], family_names[call->family]);
    print_time(call);
    printf("  hard stop: ");
    print_moment(plan->hard_stops.data[call - plan->calls.data]);
    printf("\n  backup: ");
    if (backup) print_time(backup);
    else puts("none");
  }

  for (size_t i = 0; i < plan->misses.size; i++) {
    homecall_Miss miss = plan->misses.data[i];
    homecall_Request request = week->requests.data[miss.request];
    printf("%s can't call %s: %s\n", crew_names[request.member], family_names[request.family], reasons[miss.reason]);
  }

  if (plan->gave_up.size > 0) puts("The search gave up on these requests, so check them by hand:");
  for (size_t i = 0; i < plan->gave_up.size; i++) {
    int64_t position = plan->gave_up.data[i];
    homecall_Request request = week->requests.data[position];
    printf("  request %lld, from %s to %s\n", (long long)position, crew_names[request.member], family_names[request.family]);
  }
}

static void print_change(const char *what, const homecall_Call *was, const homecall_Call *is) {
  if (!was) return;
  if (is && is->span.start == was->span.start && is->span.end == was->span.end && is->room == was->room &&
      is->mode == was->mode) return;

  printf("  the %s was ", what);
  print_time(was);
  printf("    and is now ");
  if (is) print_time(is);
  else puts("off");
}

static void print_changes(const homecall_Week *week, const homecall_Plan *plan) {
  if (plan->changes.size == 0) puts("Every promise was kept.");
  for (size_t i = 0; i < plan->changes.size; i++) {
    size_t position = plan->changes.data[i];
    homecall_Request request = week->requests.data[position];
    printf("Tell %s and %s:\n", crew_names[request.member], family_names[request.family]);
    print_change("call", find(week->promised_calls, position), find(plan->calls, position));
    print_change("backup", find(week->promised_backups, position), find(plan->backups, position));
  }
}

// Lends one of an earlier plan's lists back to the library.
static homecall_CallList lend(homecall_CallList calls) { return (homecall_CallList){.data = calls.data, .size = calls.size}; }

int main(void) {
  homecall_Activity timeline[] = {
    {.span = hours(SAT, 0, 6), .kind = homecall_ActivityKind_sleep},
    {.span = hours(SAT, 7, 12), .kind = homecall_ActivityKind_work},
    {.span = hours(SAT, 12, 15), .kind = homecall_ActivityKind_free},
    {.span = hours(SAT, 22, 30), .kind = homecall_ActivityKind_sleep},
    {.span = hours(SUN, 12, 16), .kind = homecall_ActivityKind_free},
  };
  homecall_CrewMember crew[] = {
    {.timeline = LIST(timeline), .last_spoke = at(7, 15, 0)},
    {.timeline = LIST(timeline), .last_spoke = at(1, 11, 0), .last_call_was_lost = true},
    {.timeline = LIST(timeline), .last_spoke = at(6, 18, 0)},
  };

  // These are local times. Houston's clocks go forward on Sunday, which is also a birthday there.
  homecall_Span awake[] = {hours(SAT, 8, 22), hours(SUN, 8, 22)};
  homecall_ClockChange summer_time[] = {{.at = at(SUN, 8, 0), .utc_offset = -5 * HOUR}};
  homecall_Birthday birthdays[] = {{.month = 3, .day = 14}};
  homecall_Family families[] = {
    {.available = LIST(awake), .utc_offset = -6 * HOUR, .clock_changes = LIST(summer_time), .birthdays = LIST(birthdays)},
    {.available = LIST(awake), .utc_offset = 9 * HOUR},
    {.available = LIST(awake), .utc_offset = 1 * HOUR},
    {.available = LIST(awake), .utc_offset = -10 * HOUR},
  };

  homecall_Request requests[] = {
    {.member = 0, .family = 0, .seconds = 30 * MINUTE, .preference = homecall_Preference_video_or_voice},
    {.member = 0, .family = 3, .seconds = 15 * MINUTE, .preference = homecall_Preference_voice_only},
    {.member = 1, .family = 1, .seconds = 30 * MINUTE, .preference = homecall_Preference_video_or_voice},
    {.member = 2, .family = 2, .seconds = 20 * MINUTE, .preference = homecall_Preference_video_or_voice},
    {.member = 2, .family = 2, .seconds = 20 * MINUTE, .preference = homecall_Preference_video_or_voice},
  };

  homecall_Span medical_conference[] = {hours(SAT, 12, 13)}, photography[] = {hours(SUN, 12, 16)};
  homecall_Room rooms[] = {{.bookings = LIST(medical_conference)}, {.bookings = LIST(photography)}};

  // Each 93-minute orbit has two passes that overlap, and then a gap.
  homecall_Span coverage[62];
  for (int orbit = 0; orbit < 31; orbit++) {
    coverage[2 * orbit] = (homecall_Span){at(SAT, 0, 93 * orbit), at(SAT, 0, 93 * orbit + 42)};
    coverage[2 * orbit + 1] = (homecall_Span){at(SAT, 0, 93 * orbit + 40), at(SAT, 0, 93 * orbit + 80)};
  }
  homecall_Span outages[] = {{at(SUN, 13, 0), at(SUN, 13, 20)}};

  // A science downlink takes most of the bandwidth on Sunday afternoon.
  homecall_Bandwidth bandwidth[] = {{.span = hours(SAT, 0, 48), .kbps = 2000}, {.span = hours(SUN, 14, 18), .kbps = 200}};

  homecall_Week week = {
    .period = hours(SAT, 0, 48),
    .crew = LIST(crew),
    .families = LIST(families),
    .requests = LIST(requests),
    .rooms = LIST(rooms),
    .coverage = LIST(coverage),
    .outages = LIST(outages),
    .bandwidth = LIST(bandwidth),
    .video_kbps = 1500,
    .voice_kbps = 64,
    .spacing = HOUR,
    .overtime = 10 * MINUTE,
  };

  // This form reports bad input, where plain homecall_plan would abort the process. A refusal frees
  // all that's in its heap, so each plan has its own.
  homecall_Heap first_heap = {0}, second_heap = {0};
  homecall_Plan first, second;
  bool is_planned = homecall_try_plan(&first_heap, &week, &first) == homecall_RETURNED;
  if (is_planned) {
    print_plan(&week, &first);

    // Kenji's call dropped, and another downlink now takes most of the bandwidth from 14:00.
    int64_t lost[] = {2};
    homecall_Bandwidth less[] = {bandwidth[0], bandwidth[1], {.span = hours(SAT, 14, 15), .kbps = 200}};
    week.now = at(SAT, 13, 0);
    week.lost = (homecall_IntList)LIST(lost);
    week.bandwidth = (homecall_BandwidthList)LIST(less);
    week.promised_calls = lend(first.calls);
    week.promised_backups = lend(first.backups);
    is_planned = homecall_try_plan(&second_heap, &week, &second) == homecall_RETURNED;
  }

  if (is_planned) {
    puts("\nPlanned again on Saturday at 13:00 UTC:");
    print_plan(&week, &second);
    print_changes(&week, &second);
  } else {
    fprintf(stderr, "can't plan: %s\n", homecall_stopped());
  }

  homecall_free_heap(&first_heap);  // These free the plans too.
  homecall_free_heap(&second_heap);
  return is_planned ? 0 : 1;
}
