// Has the planner print a plan in which searches gave up, since its own crew is too small for that.
#define main planner_main
#include "planner.c"
#undef main

int main(void) {
  homecall_Request requests[] = {{.member = 0, .family = 3}, {.member = 1, .family = 1}, {.member = 2, .family = 0}};
  int64_t gave_up[] = {0, 2};
  print_plan(&(homecall_Week){.requests = LIST(requests)}, &(homecall_Plan){.gave_up = LIST(gave_up)});
}
