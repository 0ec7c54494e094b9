// Checks that the parts of a master schedule that are outside the period neither change a plan nor
// slow it.
#include <stdio.h>
#include <stdlib.h>
#include <string.h>
#include <time.h>

#include "homecall.h"
#include "scenarios.h"

enum { OTHER_DAYS = 358 };

// Books each room for half an hour at each hour from 08:00 to 15:00, on each day from `first`.
static void add_bookings(homecall_Week *week, int64_t first, bool is_sorted) {
  for (size_t room = 0; room < week->rooms.size; room++) {
    for (int i = 0; i < 8 * OTHER_DAYS; i++) {
      int day = is_sorted ? i / 8 : i % OTHER_DAYS, hour = 8 + (is_sorted ? i % 8 : i / OTHER_DAYS);
      int64_t start = first + day * DAY + hour * HOUR;
      PUSH(week->rooms.data[room].bookings, start, start + 30 * MINUTE);
    }
  }
}

// Fills every other list of spans for those days too, from the last day to the first.
static void add_the_rest(homecall_Week *week, int64_t first) {
  for (int64_t midnight = first + (OTHER_DAYS - 1) * DAY; midnight >= first; midnight -= DAY) {
    for (size_t i = 0; i < week->families.size; i++) {
      PUSH(week->families.data[i].available, midnight + 8 * HOUR, midnight + 20 * HOUR);
    }
    for (int64_t at = midnight; at < midnight + DAY; at += 2 * HOUR) {
      for (size_t i = 0; i < week->crew.size; i++) {
        PUSH(week->crew.data[i].timeline, {at, at + HOUR}, homecall_ActivityKind_work);
        PUSH(week->crew.data[i].timeline, {at + HOUR, at + 2 * HOUR}, homecall_ActivityKind_free);
      }
      PUSH(week->coverage, at, at + 85 * MINUTE);
      PUSH(week->outages, at + 44 * MINUTE, at + 45 * MINUTE);
      PUSH(week->bandwidth, {at, at + 2 * HOUR}, 1700);
    }
  }
}

static bool are_same_calls(homecall_CallList a, homecall_CallList b) {
  if (a.size != b.size) return false;
  for (size_t i = 0; i < a.size; i++) {
    homecall_Call one = a.data[i], other = b.data[i];
    if (one.request != other.request || one.room != other.room || one.mode != other.mode ||
        one.span.start != other.span.start || one.span.end != other.span.end) return false;
  }
  return true;
}

#define ARE_SAME_NUMBERS(a, b) \
  ((a).size == (b).size && ((a).size == 0 || memcmp((a).data, (b).data, (a).size * sizeof *(a).data) == 0))

static bool are_same_plans(const homecall_Plan *a, const homecall_Plan *b) {
  if (!are_same_calls(a->calls, b->calls) || !are_same_calls(a->backups, b->backups)) return false;
  for (size_t i = 0; i < a->misses.size; i++) {
    if (a->misses.data[i].reason != b->misses.data[i].reason) return false;
  }
  return ARE_SAME_NUMBERS(a->gave_up, b->gave_up) && ARE_SAME_NUMBERS(a->hard_stops, b->hard_stops);
}

// The times are the processor's, and are only compared with each other, so a slow machine passes too.
static void expect_no_effect(const char *name, const homecall_Week *week, const homecall_Plan *usual, clock_t usual_time) {
  clock_t began = clock();
  homecall_Plan plan = timed_plan(name, week);
  bool is_slower = clock() - began > 2 * usual_time + CLOCKS_PER_SEC / 5;
  if (is_slower || !are_same_plans(&plan, usual)) {
    fprintf(stderr, "%s: the plan %s\n", name, is_slower ? "took much longer" : "changed");
    exit(1);
  }
  homecall_drop_Plan(&plan);
}

int main(void) {
  const Scenario scenarios[] = {
    {"seven crew with one free evening", 7, 7, 4, 3, 1, 135, 15 * MINUTE},
    {"a crowded week", 13, 7, 2, 3, 2, 90, 15 * MINUTE},
  };

  for (size_t i = 0; i < sizeof scenarios / sizeof *scenarios; i++) {
    homecall_Week week = make_week(scenarios[i]);  // These are left for the process's end to free.
    clock_t began = clock();
    homecall_Plan usual = timed_plan(scenarios[i].name, &week);
    clock_t usual_time = clock() - began;

    for (int is_before = 0; is_before < 2; is_before++) {
      puts(is_before ? "  before the period" : "  after the period");
      int64_t first = is_before ? START - OTHER_DAYS * DAY : week.period.end;
      for (int is_sorted = 0; is_sorted < 2; is_sorted++) {
        week = make_week(scenarios[i]);
        add_bookings(&week, first, is_sorted);
        expect_no_effect(is_sorted ? "    sorted bookings" : "    unsorted bookings", &week, &usual, usual_time);
      }

      add_the_rest(&week, first);
      expect_no_effect("    the whole schedule", &week, &usual, usual_time);
    }
    homecall_drop_Plan(&usual);
  }
}
