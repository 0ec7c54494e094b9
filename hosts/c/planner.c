// A ground planner's program, which plans a weekend of calls for a crew of three and prints them.
// Then the schedule changes, so it plans again and says whom to tell. The printing is in report.h.
#define _DEFAULT_SOURCE
#include <stdio.h>
#include <time.h>

#include "homecall.h"
#include "report.h"

// Lends an array to the library. The capacity stays 0, which says that the memory is ours.
#define LIST(array) {.data = (array), .size = sizeof(array) / sizeof *(array)}

enum { MINUTE = 60, HOUR = 3600, SAT = 13, SUN = 14 };

// A time in March 2027, on any clock.
static int64_t at(int day, int hour, int minute) {
  return timegm(&(struct tm){.tm_year = 127, .tm_mon = 2, .tm_mday = day, .tm_hour = hour, .tm_min = minute});
}

static homecall_Span hours(int day, int from, int to) { return (homecall_Span){at(day, from, 0), at(day, to, 0)}; }

static const char *crew_names[] = {"Amara", "Kenji", "Lucia"};
static const char *family_names[] = {"Houston", "Tsukuba", "Madrid", "Honolulu"};
static const char *room_names[] = {"the cabin", "the cupola"};
static const Names names = {crew_names, family_names, room_names};

// Lends one of an earlier plan's lists back to the library.
static homecall_CallList lend(homecall_CallList calls) { return (homecall_CallList){.data = calls.data, .size = calls.size}; }

int main(void) {
  homecall_Activity timeline[] = {
    {.span = hours(SAT, 0, 6), .kind = homecall_ActivityKind_sleep},
    {.span = hours(SAT, 7, 12), .kind = homecall_ActivityKind_work},
    {.span = hours(SAT, 12, 15), .kind = homecall_ActivityKind_free},
    {.span = hours(SAT, 22, 30), .kind = homecall_ActivityKind_sleep},
    {.span = hours(SUN, 12, 16), .kind = homecall_ActivityKind_free},
  };
  homecall_CrewMember crew[] = {
    {.timeline = LIST(timeline), .last_spoke = at(7, 15, 0)},
    {.timeline = LIST(timeline), .last_spoke = at(1, 11, 0), .last_call_was_lost = true},
    {.timeline = LIST(timeline), .last_spoke = at(6, 18, 0)},
  };

  // These are local times. Houston's clocks go forward on Sunday, which is also a birthday there.
  homecall_Span awake[] = {hours(SAT, 8, 22), hours(SUN, 8, 22)};
  homecall_ClockChange summer_time[] = {{.at = at(SUN, 8, 0), .utc_offset = -5 * HOUR}};
  homecall_Birthday birthdays[] = {{.month = 3, .day = 14}};
  homecall_Family families[] = {
    {.available = LIST(awake), .utc_offset = -6 * HOUR, .clock_changes = LIST(summer_time), .birthdays = LIST(birthdays)},
    {.available = LIST(awake), .utc_offset = 9 * HOUR},
    {.available = LIST(awake), .utc_offset = 1 * HOUR},
    {.available = LIST(awake), .utc_offset = -10 * HOUR},
  };

  homecall_Request requests[] = {
    {.member = 0, .family = 0, .seconds = 30 * MINUTE, .preference = homecall_Preference_video_or_voice},
    {.member = 0, .family = 3, .seconds = 15 * MINUTE, .preference = homecall_Preference_voice_only},
    {.member = 1, .family = 1, .seconds = 30 * MINUTE, .preference = homecall_Preference_video_or_voice},
    {.member = 2, .family = 2, .seconds = 20 * MINUTE, .preference = homecall_Preference_video_or_voice},
    {.member = 2, .family = 2, .seconds = 20 * MINUTE, .preference = homecall_Preference_video_or_voice},
  };

  homecall_Span medical_conference[] = {hours(SAT, 12, 13)}, photography[] = {hours(SUN, 12, 16)};
  homecall_Room rooms[] = {{.bookings = LIST(medical_conference)}, {.bookings = LIST(photography)}};

  // Each 93-minute orbit has two passes that overlap, and then a gap.
  homecall_Span coverage[62];
  for (int orbit = 0; orbit < 31; orbit++) {
    coverage[2 * orbit] = (homecall_Span){at(SAT, 0, 93 * orbit), at(SAT, 0, 93 * orbit + 42)};
    coverage[2 * orbit + 1] = (homecall_Span){at(SAT, 0, 93 * orbit + 40), at(SAT, 0, 93 * orbit + 80)};
  }
  homecall_Span outages[] = {{at(SUN, 13, 0), at(SUN, 13, 20)}};

  // A science downlink takes most of the bandwidth on Sunday afternoon.
  homecall_Bandwidth bandwidth[] = {{.span = hours(SAT, 0, 48), .kbps = 2000}, {.span = hours(SUN, 14, 18), .kbps = 200}};

  homecall_Week week = {
    .period = hours(SAT, 0, 48),
    .crew = LIST(crew),
    .families = LIST(families),
    .requests = LIST(requests),
    .rooms = LIST(rooms),
    .coverage = LIST(coverage),
    .outages = LIST(outages),
    .bandwidth = LIST(bandwidth),
    .video_kbps = 1500,
    .voice_kbps = 64,
    .spacing = HOUR,
    .overtime = 10 * MINUTE,
  };

  // This form reports bad input, where plain homecall_plan would abort the process. A refusal frees
  // all that's in its heap, so each plan has its own.
  homecall_Heap first_heap = {0}, second_heap = {0};
  homecall_Plan first, second;
  bool is_planned = homecall_try_plan(&first_heap, &week, &first) == homecall_RETURNED;
  if (is_planned) {
    print_plan(&names, &week, &first);

    // Kenji's call dropped, and another downlink now takes most of the bandwidth from 14:00.
    int64_t lost[] = {2};
    homecall_Bandwidth less[] = {bandwidth[0], bandwidth[1], {.span = hours(SAT, 14, 15), .kbps = 200}};
    week.now = at(SAT, 13, 0);
    week.lost = (homecall_IntList)LIST(lost);
    week.bandwidth = (homecall_BandwidthList)LIST(less);
    week.promised_calls = lend(first.calls);
    week.promised_backups = lend(first.backups);
    is_planned = homecall_try_plan(&second_heap, &week, &second) == homecall_RETURNED;
  }

  if (is_planned) {
    puts("\nPlanned again on Saturday at 13:00 UTC:");
    print_plan(&names, &week, &second);
    print_changes(&names, &week, &second);
  } else {
    fprintf(stderr, "can't plan: %s\n", homecall_stopped());
  }

  homecall_free_heap(&first_heap);  // These free the plans too.
  homecall_free_heap(&second_heap);
  return is_planned ? 0 : 1;
}
