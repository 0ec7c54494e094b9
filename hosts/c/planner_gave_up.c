// Prints a plan in which searches gave up, since planner.c's crew is too small for that.
#include "homecall.h"
#include "report.h"

#define LIST(array) {.data = (array), .size = sizeof(array) / sizeof *(array)}

int main(void) {
  const char *crew[] = {"Amara", "Kenji", "Lucia"}, *families[] = {"Houston", "Tsukuba", "Madrid", "Honolulu"};
  Names names = {.crew = crew, .families = families};
  homecall_Request requests[] = {{.member = 0, .family = 3}, {.member = 1, .family = 1}, {.member = 2, .family = 0}};
  int64_t gave_up[] = {0, 2};
  print_plan(&names, &(homecall_Week){.requests = LIST(requests)}, &(homecall_Plan){.gave_up = LIST(gave_up)});
}
