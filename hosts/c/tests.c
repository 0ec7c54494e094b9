// Tests what only a C caller can see: that values cross intact, and that bad input is refused.
#include <stdio.h>
#include <stdlib.h>
#include <string.h>

#include "homecall.h"

#define LIST(array) {.data = (array), .size = sizeof(array) / sizeof *(array)}
#define EXPECT(condition) expect(condition, #condition, __LINE__)

static void expect(bool is_true, const char *what, int line) {
  if (is_true) return;
  fprintf(stderr, "tests.c:%d: failed: %s\n", line, what);
  exit(1);
}

// One crew member, whose family is an hour ahead of UTC and then two.
static homecall_Activity timeline[] = {
  {.span = {0, 86400}, .kind = homecall_ActivityKind_free},
  {.span = {0, 28800}, .kind = homecall_ActivityKind_sleep},
};
static homecall_CrewMember crew[] = {{.timeline = LIST(timeline)}};
static homecall_Span available[] = {{30000, 40000}};
static homecall_ClockChange changes[] = {{.at = 50000, .utc_offset = 7200}, {.at = 60000, .utc_offset = 3600}};
static homecall_Birthday birthdays[] = {{.month = 2, .day = 29}};
static homecall_Family families[] = {{
  .available = LIST(available), .utc_offset = 3600, .clock_changes = LIST(changes), .birthdays = LIST(birthdays),
}};
static homecall_Request requests[] = {{.member = 0, .family = 0, .seconds = 1200}};
static homecall_Room rooms[1];
static homecall_Span coverage[] = {{29500, 50000}, {20000, 29500}};
static homecall_Span outages[] = {{28900, 29000}};
static homecall_Bandwidth bandwidth[] = {{.span = {0, 86400}, .kbps = 2000}};
static homecall_Week week = {
  .period = {0, 86400},
  .crew = LIST(crew),
  .families = LIST(families),
  .requests = LIST(requests),
  .rooms = LIST(rooms),
  .coverage = LIST(coverage),
  .outages = LIST(outages),
  .bandwidth = LIST(bandwidth),
  .video_kbps = 1500,
  .voice_kbps = 64,
};

static void test_a_plan(void) {
  homecall_Plan plan = homecall_plan(&week);
  EXPECT(plan.calls.size == 1);
  homecall_Call call = plan.calls.data[0];
  EXPECT(call.span.start == 29000 && call.span.end == 30200 && call.mode == homecall_Mode_video);
  EXPECT(plan.backups.size == 1 && plan.backups.data[0].span.start == 30200);
  EXPECT(plan.gave_up.size == 0);
  EXPECT(plan.hard_stops.size == 1 && plan.hard_stops.data[0] == 30200);
  homecall_drop_Plan(&plan);
}

static void test_overtime(void) {
  homecall_Week relaxed = week;
  relaxed.spacing = 900;
  relaxed.overtime = 600;
  homecall_Plan plan = homecall_plan(&relaxed);
  EXPECT(plan.hard_stops.size == 1 && plan.hard_stops.data[0] == 30800);
  homecall_drop_Plan(&plan);
}

static void test_a_miss(void) {
  homecall_Week no_relays = week;
  no_relays.coverage.size = 0;
  homecall_Plan plan = homecall_plan(&no_relays);
  EXPECT(plan.calls.size == 0 && plan.backups.size == 0 && plan.misses.size == 1);
  EXPECT(plan.misses.data[0].request == 0 && plan.misses.data[0].reason == homecall_Reason_no_link);
  homecall_drop_Plan(&plan);
}

// Twenty calls of different lengths are a second too long for their window, in any order.
static void test_a_search_that_gives_up(void) {
  homecall_CrewMember many[20];
  homecall_Request asked[20];
  homecall_Span window[] = {{30000, 30000 - 1}};
  for (int i = 0; i < 20; i++) {
    many[i] = crew[0];
    asked[i] = (homecall_Request){.member = i, .seconds = 100 + i};
    window[0].end += asked[i].seconds;
  }

  homecall_Week crowded = week;
  crowded.crew = (homecall_CrewMemberList)LIST(many);
  crowded.requests = (homecall_RequestList)LIST(asked);
  crowded.coverage = (homecall_SpanList)LIST(window);
  homecall_Plan plan = homecall_plan(&crowded);
  EXPECT(plan.misses.size == 1 && plan.misses.data[0].reason == homecall_Reason_taken);
  EXPECT(plan.gave_up.size == 1 && plan.gave_up.data[0] == 19);
  homecall_drop_Plan(&plan);
}

static void test_a_week_with_nothing_in_it(void) {
  homecall_Plan plan = homecall_plan(&(homecall_Week){.video_kbps = 1, .voice_kbps = 1});
  EXPECT(plan.calls.size == 0);
  homecall_drop_Plan(&plan);
}

static void test_usable_coverage(void) {
  homecall_SpanList usable = homecall_usable_coverage(
    &week.period, (homecall_SpanSlice)LIST(coverage), (homecall_SpanSlice)LIST(outages));
  EXPECT(usable.size == 2);
  EXPECT(usable.data[0].start == 20000 && usable.data[0].end == 28900);
  EXPECT(usable.data[1].start == 29000 && usable.data[1].end == 50000);
  homecall_drop_SpanList(&usable);
}

static bool is_refused(const char *reason) {
  homecall_Heap heap = {0};
  homecall_Plan plan;
  bool has_stopped = homecall_try_plan(&heap, &week, &plan) != homecall_RETURNED;
  homecall_free_heap(&heap);
  if (has_stopped && !strstr(homecall_stopped(), reason)) fprintf(stderr, "%s\n", homecall_stopped());
  return has_stopped && strstr(homecall_stopped(), reason);
}

// Changes one field of the week, expects a refusal that gives the reason, and changes it back.
#define EXPECT_REFUSED(field, value, reason) \
  do {                                       \
    __typeof__(field) good = field;          \
    field = value;                           \
    EXPECT(is_refused(reason));              \
    field = good;                            \
  } while (0)

static void test_bad_input(void) {
  EXPECT_REFUSED(timeline[1].span.start, 30000, "valid Span");
  EXPECT_REFUSED(timeline[1].kind, 3, "at the boundary");
  EXPECT_REFUSED(outages[0].end, 1800000000000, "valid Time");  // Milliseconds, by mistake.
  EXPECT_REFUSED(requests[0].member, 1, "request.member < crew.size");
  EXPECT_REFUSED(requests[0].family, 1, "request.family < families.size");
  EXPECT_REFUSED(requests[0].seconds, 0, "valid Request");
  EXPECT_REFUSED(changes[1].at, 50000, "valid Family");
  EXPECT_REFUSED(families[0].utc_offset, 86400, "valid Offset");
  EXPECT_REFUSED(birthdays[0].day, 30, "valid Birthday");
  EXPECT_REFUSED(week.voice_kbps, 0, "valid Rate");
  EXPECT_REFUSED(week.overtime, -1, "valid Time");
  EXPECT_REFUSED(week.overtime, 253402300800, "valid Time");
}

// The request is for Monday to Thursday at 18:00, and was promised Monday with a backup on Wednesday.
static void test_bad_promises(void) {
  enum { MONDAY = 1799020800, DAY = 86400, EVENING = MONDAY + 18 * 3600, LENGTH = 1800 };
  homecall_Span period[] = {{MONDAY, MONDAY + 7 * DAY}}, evenings[4];
  for (int i = 0; i < 4; i++) evenings[i] = (homecall_Span){EVENING + i * DAY, EVENING + i * DAY + LENGTH};
  homecall_Activity always[] = {{.span = period[0], .kind = homecall_ActivityKind_free}};
  homecall_CrewMember two_members[] = {{.timeline = LIST(always)}, {.timeline = LIST(always)}};
  homecall_Family two_families[] = {{.available = LIST(evenings)}, {.available = LIST(evenings)}};
  homecall_Request asked[] = {{.seconds = LENGTH}};
  homecall_Bandwidth spare[] = {{.span = period[0], .kbps = 2000}};
  homecall_Call calls[] = {{.span = evenings[0]}, {.span = evenings[0]}};
  homecall_Call backups[] = {{.span = evenings[2]}, {.span = evenings[3]}};
  int64_t lost[] = {0};

  homecall_Week usual = week;
  week = (homecall_Week){
    .period = period[0], .crew = LIST(two_members), .families = LIST(two_families), .requests = LIST(asked),
    .rooms = LIST(rooms), .coverage = LIST(period), .bandwidth = LIST(spare), .video_kbps = 1500, .voice_kbps = 64,
    .now = MONDAY, .promised_calls = {.data = calls, .size = 1}, .promised_backups = {.data = backups, .size = 1},
  };
  EXPECT(!is_refused(""));
  EXPECT_REFUSED(calls[0].request, 1, "name_listed_requests(week.promised_calls");
  EXPECT_REFUSED(backups[0].request, 1, "name_listed_requests(week.promised_backups");
  EXPECT_REFUSED(calls[0].room, 1, "name_listed_rooms(week.promised_calls");
  EXPECT_REFUSED(backups[0].room, 1, "name_listed_rooms(week.promised_backups");
  EXPECT_REFUSED(calls[0].member, 1, "name_their_requests_people(week.promised_calls");
  EXPECT_REFUSED(calls[0].family, 1, "name_their_requests_people(week.promised_calls");
  EXPECT_REFUSED(backups[0].member, 1, "name_their_requests_people(week.promised_backups");
  EXPECT_REFUSED(backups[0].family, 1, "name_their_requests_people(week.promised_backups");
  EXPECT_REFUSED(week.promised_calls.size, 2, "name_no_request_twice(week.promised_calls");
  EXPECT_REFUSED(week.promised_backups.size, 2, "name_no_request_twice(week.promised_backups");
  EXPECT_REFUSED(week.promised_calls.size, 0, "backups_have_calls");

  week.lost = (homecall_IntList)LIST(lost);
  week.now = EVENING + 1;
  EXPECT(!is_refused(""));
  EXPECT_REFUSED(week.now, EVENING, "lost_calls_began_before_now");
  EXPECT_REFUSED(lost[0], 1, "lost_calls_were_promised");
  week = usual;
}

static bool is_the_usual_plan(const homecall_Plan *plan) {
  return plan->calls.size == 1 && plan->calls.data[0].span.start == 29000;
}

// This has to run before any call has stopped, while homecall_stopped() is still NULL.
static void test_a_freed_heap_is_lost_until_it_is_reset(void) {
  homecall_Heap heap = {0};
  homecall_Plan plan;
  EXPECT(homecall_try_plan(&heap, &week, &plan) == homecall_RETURNED);
  homecall_free_heap(&heap);
  EXPECT(homecall_try_plan(&heap, &week, &plan) == homecall_HEAP_LOST);
  EXPECT(homecall_stopped() == NULL);

  heap = (homecall_Heap){0};
  EXPECT(homecall_try_plan(&heap, &week, &plan) == homecall_RETURNED && is_the_usual_plan(&plan));
  homecall_free_heap(&heap);
}

static void test_one_heap_serves_many_plans(void) {
  homecall_Heap heap = {0};
  homecall_Plan kept, plan;
  EXPECT(homecall_try_plan(&heap, &week, &kept) == homecall_RETURNED);
  for (int i = 0; i < 1000; i++) {
    EXPECT(homecall_try_plan(&heap, &week, &plan) == homecall_RETURNED && is_the_usual_plan(&plan));
    EXPECT(homecall_try_drop_Plan(&heap, &plan) == homecall_RETURNED);
  }

  EXPECT(is_the_usual_plan(&kept));
  EXPECT(homecall_try_drop_Plan(&heap, &kept) == homecall_RETURNED);
  EXPECT(heap.size == 0);
  homecall_free_heap(&heap);
}

static void test_a_refusal_loses_its_own_heap_and_no_other(void) {
  homecall_Heap heap = {0}, other = {0};
  homecall_Plan kept, plan;
  EXPECT(homecall_try_plan(&other, &week, &kept) == homecall_RETURNED);
  EXPECT(homecall_try_plan(&heap, &week, &plan) == homecall_RETURNED);

  homecall_Week bad = week;
  bad.voice_kbps = 0;
  EXPECT(homecall_try_plan(&heap, &bad, &plan) == homecall_PANICKED);
  EXPECT(heap.size == 0);
  EXPECT(homecall_try_plan(&heap, &week, &plan) == homecall_HEAP_LOST);
  EXPECT(strstr(homecall_stopped(), "valid Rate"));  // This is still the refusal's reason.
  EXPECT(is_the_usual_plan(&kept));

  heap = (homecall_Heap){0};
  EXPECT(homecall_try_plan(&heap, &week, &plan) == homecall_RETURNED && is_the_usual_plan(&plan));
  homecall_free_heap(&heap);
  homecall_free_heap(&other);
}

static void test_running_out_of_memory_gives_a_reason(void) {
  homecall_Heap heap = {.limit = 1};
  homecall_Plan plan;
  EXPECT(homecall_try_plan(&heap, &week, &plan) == homecall_OUT_OF_MEMORY);
  EXPECT(homecall_stopped() && strstr(homecall_stopped(), "Memory"));
  homecall_free_heap(&heap);
}

int main(void) {
  test_a_freed_heap_is_lost_until_it_is_reset();
  test_one_heap_serves_many_plans();
  test_a_refusal_loses_its_own_heap_and_no_other();
  test_running_out_of_memory_gives_a_reason();
  test_bad_input();
  test_bad_promises();
  test_a_plan();
  test_overtime();
  test_a_miss();
  test_a_search_that_gives_up();
  test_a_week_with_nothing_in_it();
  test_usable_coverage();
}
