// Plans weeks of a real size and beyond, and plans them again after outages. It checks the results,
// and says how long each took.
#include "homecall.h"
#include "scenarios.h"

int main(void) {
  const Scenario scenarios[] = {
    {"an ordinary week", 7, 7, 1, 3, 7, 180, 15 * MINUTE},
    {"a crowded week", 13, 7, 2, 3, 2, 90, 15 * MINUTE},
    {"the same, with a figure for each minute", 13, 7, 2, 3, 2, 90, MINUTE},
    {"six months", 7, 180, 2, 26, 180, 180, 15 * MINUTE},
    {"a crowded week with 40 crew", 40, 7, 3, 3, 3, 90, 15 * MINUTE},
  };

  for (size_t i = 0; i < sizeof scenarios / sizeof *scenarios; i++) {
    homecall_Week week = make_week(scenarios[i]);  // This is left for the process's end to free.
    homecall_Plan plan = timed_plan(scenarios[i].name, &week);

    week.promised_calls = (homecall_CallList){.data = plan.calls.data, .size = plan.calls.size};
    week.promised_backups = (homecall_CallList){.data = plan.backups.data, .size = plan.backups.size};
    homecall_Plan same = timed_plan("  again, with nothing changed", &week);
    if (same.changes.size > 0 || same.calls.size != plan.calls.size || same.backups.size != plan.backups.size) return 1;

    for (size_t j = 0; j < plan.calls.size; j += 3) {
      PUSH(week.outages, plan.calls.data[j].span.start, plan.calls.data[j].span.start + MINUTE);
    }
    homecall_Plan changed = timed_plan("  again, with an outage in every third call", &week);
    if (changed.changes.size < plan.calls.size / 3) return 1;

    homecall_drop_Plan(&changed);
    homecall_drop_Plan(&same);
    homecall_drop_Plan(&plan);
  }
  return 0;
}
