// A daemon recovers from a restart by making all its plans again, so homes that no volunteer can
// take mustn't make each plan slow. This times the plans of storms that leave half of the homes
// waiting, each for another reason, against those of one that doesn't. Usage: restart HOUSEHOLDS
#include <math.h>
#include <stdio.h>
#include <stdlib.h>
#include <time.h>
#include "expect.h"
#include "phonetree.h"
#include "storm.h"

enum { SIDE = 70, PLACES = SIDE * SIDE, STREETS = GRID_STREETS(SIDE), BLOCK = 40, OFFER = 1500 };
enum { STARTERS = 10, MAX_SLOWDOWN = 5 };

// What keeps volunteers from the far half of the grid.
typedef struct {
  const char *name;
  // The streets across the middle are closed, or are longer than anyone offers to walk.
  bool is_flooded, is_remote;
  // The far side's lines are dead, or its homes speak another language and won't volunteer.
  bool has_dead_lines, speaks_spanish;
  // Those who start the tree speak both languages.
  bool has_interpreters;
} Storm;

typedef struct {
  bool is_far, has_dead_line;
  // How far they offer to walk once they're safe, or 0 if they won't.
  uint32_t offered_meters;
} Resident;

static Resident residents[MAX_HOUSEHOLDS];
static int count;
static phonetree_Tree tree;
static phonetree_Moment now;
static long plans;
static double seconds, max_seconds;

static bool is_far(int64_t place) { return place >= PLACES / 2; }

static bool crosses_middle(const phonetree_Stretch *street) { return is_far(street->from) != is_far(street->to); }

// This is processor time, so a busy machine doesn't fail the test.
static void plan(void) {
  clock_t start = clock();
  phonetree_Plan made = phonetree_Tree_plan(&tree, now);
  seconds += (double)(clock() - start) / CLOCKS_PER_SEC;
  plans++;
  EXPECT(seconds <= max_seconds);
  phonetree_drop_Plan(&made);
}

// A third of those who have a task report on its first household.
static void work(int id) {
  phonetree_Task task = phonetree_Tree_task_of(&tree, id);
  phonetree_Person reporter = {.kind = phonetree_Person_neighbor, .neighbor = id};
  if (task.kind != phonetree_Task_nothing && random_below(3) == 0) {
    int64_t target = task.kind == phonetree_Task_visit ? task.visit.doors.data[0].household : task.calls.data[0];
    if (task.kind == phonetree_Task_visit) {
      phonetree_Source visit = {.kind = phonetree_Source_visit, .visit = reporter};
      report_safe(&tree, target, visit, now, residents[target].offered_meters);
    } else if (residents[target].has_dead_line) {
      EXPECT_OK(phonetree_Tree_report_miss(&tree, target, phonetree_Miss_dead_line, &reporter, now));
    } else {
      phonetree_Source call = {.kind = phonetree_Source_call, .call = reporter};
      report_safe(&tree, target, call, now, residents[target].offered_meters);
    }
    plan();
  }
  phonetree_drop_Task(&task);
}

static void lay_out_streets(const Storm *storm) {
  static phonetree_Stretch streets[STREETS];
  lay_out_grid(streets, SIDE, BLOCK);
  for (int i = 0; i < STREETS && storm->is_remote; i++) {
    if (crosses_middle(&streets[i])) streets[i].meters = OFFER + 1;
  }

  tree = new_tree(streets, STREETS);
  for (int i = 0; i < STREETS && storm->is_flooded; i++) {
    if (crosses_middle(&streets[i])) EXPECT_OK(phonetree_Tree_close_street(&tree, i));
  }
}

static void sign_up(const Storm *storm) {
  phonetree_Text tags[] = {{"en", 2, 0}, {"es", 2, 0}};
  phonetree_Source own_message = {.kind = phonetree_Source_own_message};
  for (int id = 0, starters = 0; id < count; id++) {
    phonetree_Household household = {.id = id, .place = random_below(PLACES), .has_phone = true};
    household.is_early = random_below(10) == 0;
    Resident *resident = &residents[id];
    resident->is_far = is_far(household.place);
    bool speaks_spanish = resident->is_far && storm->speaks_spanish;
    resident->has_dead_line = random_below(10) == 0 || (resident->is_far && storm->has_dead_lines);
    bool will_walk = random_below(10) == 0 && !speaks_spanish;
    resident->offered_meters = will_walk ? OFFER : 0;
    bool is_starter = will_walk && !resident->is_far && starters++ < STARTERS;
    bool is_interpreter = is_starter && storm->has_interpreters;
    household.languages = (phonetree_TextList){tags + speaks_spanish, is_interpreter ? 2 : 1, 0};
    household.declines_to_call = speaks_spanish;
    EXPECT_OK(phonetree_Tree_sign_up(&tree, &household));
    if (is_starter) report_safe(&tree, id, own_message, now, resident->offered_meters);
  }
}

static bool is_over(void) {
  phonetree_UnreachedList rows = phonetree_Tree_unreached(&tree);
  bool are_stranded = true;
  for (size_t i = 0; i < rows.size; i++) are_stranded &= rows.data[i].is_stranded;
  phonetree_drop_UnreachedList(&rows);
  return are_stranded;
}

// Plays a storm to its end, and returns how long its plans took. Each has the same households.
static double play(Storm storm, double limit) {
  printf("%s: ", storm.name);
  random_state = RANDOM_SEED, now = 0, plans = 0, seconds = 0, max_seconds = limit;
  lay_out_streets(&storm);
  sign_up(&storm);

  for (int minutes = 0; !is_over(); minutes++) {
    EXPECT(minutes < 24 * 60);
    now = minutes * INT64_C(60000000);
    plan();
    for (int id = 0; id < count; id++) work(id);
  }

  for (int id = 0; id < count; id++) {
    const Resident *resident = &residents[id];
    bool is_cut_off = resident->is_far && (storm.is_flooded || storm.is_remote);
    bool needs_knock = resident->has_dead_line || (storm.speaks_spanish && !storm.has_interpreters);
    EXPECT(phonetree_Tree_answer_of(&tree, id).is_some == !(is_cut_off && needs_knock));
  }
  phonetree_drop_Tree(&tree);
  printf("%ld plans took %.1f s.\n", plans, seconds);
  return seconds;
}

int main(int argc, char **argv) {
  count = argc == 2 ? atoi(argv[1]) : 0;
  EXPECT(1000 <= count && count <= MAX_HOUSEHOLDS);
  double limit = MAX_SLOWDOWN * play((Storm){.name = "Nobody cut off"}, INFINITY);
  play((Storm){.name = "A flood", .is_flooded = true, .has_dead_lines = true}, limit);
  play((Storm){.name = "Too far to walk, and no caller", .is_remote = true, .speaks_spanish = true}, limit);
  play((Storm){.name = "Too few callers", .is_flooded = true, .speaks_spanish = true, .has_interpreters = true}, limit);
}
