// Plays a whole storm on a grid of streets, knowing only the messages that the library sends, and
// plans after every report. Usage: large_storm HOUSEHOLDS
#include <stdio.h>
#include <stdlib.h>
#include <time.h>
#include "expect.h"
#include "phonetree.h"
#include "storm.h"

enum { SIDE = 40, STREETS = GRID_STREETS(SIDE), MAX_CALLS = 3, MAX_DOORS = 4 };
enum { MAX_LIST = MAX_CALLS > MAX_DOORS ? MAX_CALLS : MAX_DOORS, BLOCK = 80, OFFERED_BLOCKS = 16 };

// A household to call or visit. A door has the streets of its route and its way home.
typedef struct {
  int64_t household;
  size_t leg_count;
  int64_t legs[2 * OFFERED_BLOCKS];
} Stop;

typedef struct {
  bool is_safe, is_away, has_dead_line, never_reports;
  // How far they offer to walk once they're safe, or 0 if they won't.
  uint32_t offered_meters;
  // The last message, less what has been reported.
  bool is_walking;
  size_t list_size;
  Stop list[MAX_LIST];
} Resident;

static Resident residents[MAX_HOUSEHOLDS];
static bool is_closed[STREETS];
static int count;
static phonetree_Tree tree;
static phonetree_Moment now;
static long plans, rounds, doors, silences;
static clock_t planning, slowest_plan;

static void add_legs(Stop *stop, const phonetree_Route *route) {
  EXPECT(stop->leg_count + route->legs.size <= 2 * OFFERED_BLOCKS);
  for (size_t i = 0; i < route->legs.size; i++) stop->legs[stop->leg_count++] = route->legs.data[i].street;
}

static void receive(const phonetree_Assignment *assignment) {
  Resident *volunteer = &residents[assignment->volunteer];
  const phonetree_Task *task = &assignment->task;
  volunteer->list_size = 0;
  volunteer->is_walking = task->kind == phonetree_Task_visit;
  if (task->kind == phonetree_Task_calls) {
    EXPECT(task->calls.size <= MAX_CALLS);
    for (size_t i = 0; i < task->calls.size; i++) {
      volunteer->list[volunteer->list_size++] = (Stop){.household = task->calls.data[i]};
    }
  } else if (task->kind == phonetree_Task_visit) {
    const phonetree_Round *round = &task->visit;
    EXPECT(volunteer->offered_meters > 0);
    EXPECT(round->doors.size <= MAX_DOORS && round->meters <= 2 * OFFERED_BLOCKS * BLOCK);
    for (size_t i = 0; i < round->doors.size; i++) {
      const phonetree_Door *door = &round->doors.data[i];
      Stop *stop = &volunteer->list[volunteer->list_size++];
      *stop = (Stop){.household = door->household};
      add_legs(stop, &door->route);
      add_legs(stop, &door->way_home);
    }
    rounds++;
    doors += (long)round->doors.size;
  }
}

static void plan(void) {
  clock_t start = clock();
  phonetree_Plan made = phonetree_Tree_plan(&tree, now);
  clock_t taken = clock() - start;
  plans++;
  planning += taken;
  if (taken > slowest_plan) slowest_plan = taken;

  silences += (long)made.gone_silent.size;
  for (size_t i = 0; i < made.assignments.size; i++) receive(&made.assignments.data[i]);
  phonetree_drop_Plan(&made);
}

// A volunteer tries the first household on their list.
static void work(int id) {
  Resident *volunteer = &residents[id];
  phonetree_Person reporter = {.kind = phonetree_Person_neighbor, .neighbor = id};
  int64_t target = volunteer->list[0].household;
  volunteer->list_size--;
  for (size_t i = 0; i < volunteer->list_size; i++) volunteer->list[i] = volunteer->list[i + 1];

  if (!volunteer->is_walking && residents[target].has_dead_line) {
    EXPECT_OK(phonetree_Tree_report_miss(&tree, target, phonetree_Miss_dead_line, &reporter, now));
  } else if (residents[target].is_away) {
    phonetree_Miss miss = volunteer->is_walking ? phonetree_Miss_nobody_home : phonetree_Miss_no_answer;
    EXPECT_OK(phonetree_Tree_report_miss(&tree, target, miss, &reporter, now));
  } else {
    phonetree_Source visit = {.kind = phonetree_Source_visit, .visit = reporter};
    phonetree_Source call = {.kind = phonetree_Source_call, .call = reporter};
    report_safe(&tree, target, volunteer->is_walking ? visit : call, now, residents[target].offered_meters);
    residents[target].is_safe = true;
  }
  plan();
}

// Checks the list of unreached homes against the messages, and returns how many aren't stranded.
static int check(void) {
  int safe = 0, given = 0, held = 0, hopeful = 0;
  for (int id = 0; id < count; id++) {
    const Resident *resident = &residents[id];
    safe += resident->is_safe;
    given += (int)resident->list_size;
    for (const Stop *stop = resident->list; stop < resident->list + resident->list_size; stop++) {
      for (size_t i = 0; i < stop->leg_count; i++) EXPECT(!is_closed[stop->legs[i]]);
    }
  }

  phonetree_UnreachedList rows = phonetree_Tree_unreached(&tree);
  for (size_t i = 0; i < rows.size; i++) {
    const phonetree_Unreached *row = &rows.data[i];
    EXPECT(!residents[row->household].is_safe);
    hopeful += !row->is_stranded;
    if (row->holder.kind != phonetree_Person_neighbor) continue;
    const Resident *holder = &residents[row->holder.neighbor];
    for (size_t j = 0; j < holder->list_size; j++) held += holder->list[j].household == row->household;
  }
  EXPECT(safe + (int)rows.size == count && held == given);
  phonetree_drop_UnreachedList(&rows);
  return hopeful;
}

static void set_up(void) {
  static phonetree_Stretch streets[STREETS];
  lay_out_grid(streets, SIDE, BLOCK);
  tree = new_tree(streets, STREETS);

  phonetree_Text tags[] = {{"en", 2, 0}, {"es", 2, 0}, {"vi", 2, 0}};
  for (int id = 0; id < count; id++) {
    phonetree_Household household = {.id = id, .place = random_below(SIDE * SIDE)};
    household.languages = (phonetree_TextList){tags + (random_below(5) ? 0 : 1 + random_below(2)), 1, 0};
    household.has_phone = random_below(20) > 0;
    household.is_early = random_below(10) == 0;
    EXPECT_OK(phonetree_Tree_sign_up(&tree, &household));
    residents[id].is_away = random_below(20) == 0;
    residents[id].has_dead_line = random_below(10) == 0;
    residents[id].never_reports = random_below(5) == 0;
    residents[id].offered_meters = random_below(10) == 0 ? OFFERED_BLOCKS * BLOCK : 0;
  }
}

int main(int argc, char **argv) {
  count = argc == 2 ? atoi(argv[1]) : 0;
  EXPECT(10 <= count && count <= MAX_HOUSEHOLDS);
  set_up();
  phonetree_Source own_message = {.kind = phonetree_Source_own_message};
  for (int id = 0; id < 10; id++) {
    report_safe(&tree, id, own_message, now, residents[id].offered_meters);
    residents[id].is_safe = true;
  }

  int minutes = 0;
  do {
    EXPECT(++minutes < 24 * 60);
    now = minutes * INT64_C(60000000);
    for (int i = 0; i < 10 && minutes <= 120; i++) {
      int street = random_below(STREETS);
      EXPECT_OK(phonetree_Tree_close_street(&tree, street));
      is_closed[street] = true;
    }
    plan();
    for (int id = 0; id < count; id++) {
      if (residents[id].list_size > 0 && !residents[id].never_reports && random_below(3) == 0) work(id);
    }
  } while (check() > 0);

  int safe = 0;
  for (int id = 0; id < count; id++) safe += residents[id].is_safe;
  printf("%d of %d safe after %d minutes, and the rest stranded. %ld rounds of %ld doors, %ld silences.\n", safe,
         count, minutes, rounds, doors, silences);
  printf("%ld plans took %.2f ms each, and at most %.1f ms.\n", plans, 1000.0 * planning / CLOCKS_PER_SEC / plans,
         1000.0 * slowest_plan / CLOCKS_PER_SEC);
  EXPECT(safe > count * 8 / 10 && doors > rounds && silences > 0);
  phonetree_drop_Tree(&tree);
}
