// A daemon recovers from a restart by making all its plans again, so homes that no volunteer can
// take mustn't make each plan slow. This times the plans of storms that leave half of the homes
// waiting, each for another reason, against those of one that doesn't. Usage: restart HOUSEHOLDS
#include <math.h>
#include <stdio.h>
#include <stdlib.h>
#include <time.h>
#include "phonetree.h"

#define EXPECT(condition) ((condition) ? (void)0 : (printf("FAILED, line %d: %s\n", __LINE__, #condition), exit(1)))
#define EXPECT_OK(call) EXPECT((call).kind == phonetree_NothingOrRefusal_ok)

enum { SIDE = 70, PLACES = SIDE * SIDE, STREETS = 2 * SIDE * (SIDE - 1), BLOCK = 40, OFFER = 1500 };
enum { MAX_HOUSEHOLDS = 20000, STARTERS = 10, MAX_SLOWDOWN = 5 };

// What keeps volunteers from the far half of the grid.
typedef struct {
  const char *name;
  // The streets across the middle are closed, or are longer than anyone offers to walk.
  bool is_flooded, is_remote;
  // The far side's lines are dead, or its homes speak another language and won't volunteer.
  bool has_dead_lines, speaks_spanish;
  // Those who start the tree speak both languages.
  bool has_interpreters;
} Storm;

typedef struct {
  bool is_far, has_dead_line, will_walk;
} Resident;

static Resident residents[MAX_HOUSEHOLDS];
static int count;
static phonetree_Tree tree;
static phonetree_Moment now;
static uint64_t random_state;
static long plans;
static double seconds, max_seconds;

static int random_below(int limit) {
  random_state = random_state * 6364136223846793005u + 1442695040888963407u;
  return (int)((random_state >> 33) % (uint64_t)limit);
}

static bool is_far(int64_t place) { return place >= PLACES / 2; }

// This is processor time, so a busy machine doesn't fail the test.
static void plan(void) {
  clock_t start = clock();
  phonetree_Plan made = phonetree_Tree_plan(&tree, now);
  seconds += (double)(clock() - start) / CLOCKS_PER_SEC;
  plans++;
  EXPECT(seconds <= max_seconds);
  phonetree_drop_Plan(&made);
}

static void report_safe(int64_t id, phonetree_Source source) {
  phonetree_Answer answer = {.condition = phonetree_Condition_safe, .source = source, .at = now};
  EXPECT_OK(phonetree_Tree_report_answer(&tree, id, &answer));
  phonetree_Offer offer = {.will_call = true, .will_visit = true, .max_meters = OFFER};
  if (residents[id].will_walk) EXPECT_OK(phonetree_Tree_report_offer(&tree, id, &offer));
}

// A third of those who have a task report on its first household.
static void work(int id) {
  phonetree_Task task = phonetree_Tree_task_of(&tree, id);
  phonetree_Person reporter = {.kind = phonetree_Person_neighbor, .neighbor = id};
  if (task.kind != phonetree_Task_nothing && random_below(3) == 0) {
    if (task.kind == phonetree_Task_visit) {
      int64_t target = task.visit.doors.data[0].household;
      report_safe(target, (phonetree_Source){.kind = phonetree_Source_visit, .visit = reporter});
    } else if (residents[task.calls.data[0]].has_dead_line) {
      EXPECT_OK(phonetree_Tree_report_miss(&tree, task.calls.data[0], phonetree_Miss_dead_line, &reporter, now));
    } else {
      report_safe(task.calls.data[0], (phonetree_Source){.kind = phonetree_Source_call, .call = reporter});
    }
    plan();
  }
  phonetree_drop_Task(&task);
}

static void lay_out_streets(const Storm *storm) {
  static phonetree_Stretch streets[STREETS];
  int size = 0;
  for (int place = 0; place < PLACES; place++) {
    int ends[] = {place % SIDE + 1 < SIDE ? place + 1 : PLACES, place + SIDE};
    for (int i = 0; i < 2; i++) {
      if (ends[i] >= PLACES) continue;
      streets[size] = (phonetree_Stretch){.street = size, .from = place, .to = ends[i], .meters = BLOCK};
      if (storm->is_remote && is_far(place) != is_far(ends[i])) streets[size].meters = OFFER + 1;
      size++;
    }
  }

  phonetree_Policy policy = phonetree_default_policy();
  phonetree_TreeOrBadPolicy made = phonetree_Tree_new((phonetree_StretchSlice){streets, STREETS}, &policy);
  EXPECT(made.kind == phonetree_TreeOrBadPolicy_ok);
  tree = made.ok;
  for (int i = 0; i < STREETS && storm->is_flooded; i++) {
    if (is_far(streets[i].from) != is_far(streets[i].to)) EXPECT_OK(phonetree_Tree_close_street(&tree, i));
  }
}

static void sign_up(const Storm *storm) {
  phonetree_Text tags[] = {{"en", 2, 0}, {"es", 2, 0}};
  for (int id = 0, starters = 0; id < count; id++) {
    phonetree_Household household = {.id = id, .place = random_below(PLACES), .has_phone = true};
    household.is_early = random_below(10) == 0;
    Resident *resident = &residents[id];
    resident->is_far = is_far(household.place);
    bool speaks_spanish = resident->is_far && storm->speaks_spanish;
    resident->has_dead_line = random_below(10) == 0 || (resident->is_far && storm->has_dead_lines);
    resident->will_walk = random_below(10) == 0 && !speaks_spanish;
    bool is_starter = resident->will_walk && !resident->is_far && starters++ < STARTERS;
    bool is_interpreter = is_starter && storm->has_interpreters;
    household.languages = (phonetree_TextList){tags + speaks_spanish, is_interpreter ? 2 : 1, 0};
    household.declines_to_call = speaks_spanish;
    EXPECT_OK(phonetree_Tree_sign_up(&tree, &household));
    if (is_starter) report_safe(id, (phonetree_Source){.kind = phonetree_Source_own_message});
  }
}

static bool is_over(void) {
  phonetree_UnreachedList rows = phonetree_Tree_unreached(&tree);
  bool are_stranded = true;
  for (size_t i = 0; i < rows.size; i++) are_stranded &= rows.data[i].is_stranded;
  phonetree_drop_UnreachedList(&rows);
  return are_stranded;
}

// Plays a storm to its end, and returns how long its plans took. Each has the same households.
static double play(Storm storm, double limit) {
  printf("%s: ", storm.name);
  random_state = 1, now = 0, plans = 0, seconds = 0, max_seconds = limit;
  lay_out_streets(&storm);
  sign_up(&storm);

  for (int minutes = 0; !is_over(); minutes++) {
    EXPECT(minutes < 24 * 60);
    now = minutes * INT64_C(60000000);
    plan();
    for (int id = 0; id < count; id++) work(id);
  }

  for (int id = 0; id < count; id++) {
    const Resident *resident = &residents[id];
    bool is_cut_off = resident->is_far && (storm.is_flooded || storm.is_remote);
    bool needs_knock = resident->has_dead_line || (storm.speaks_spanish && !storm.has_interpreters);
    EXPECT(phonetree_Tree_answer_of(&tree, id).is_some == !(is_cut_off && needs_knock));
  }
  phonetree_drop_Tree(&tree);
  printf("%ld plans took %.1f s.\n", plans, seconds);
  return seconds;
}

int main(int argc, char **argv) {
  count = argc == 2 ? atoi(argv[1]) : 0;
  EXPECT(1000 <= count && count <= MAX_HOUSEHOLDS);
  double limit = MAX_SLOWDOWN * play((Storm){.name = "Nobody cut off"}, INFINITY);
  play((Storm){.name = "A flood", .is_flooded = true, .has_dead_lines = true}, limit);
  play((Storm){.name = "Too far to walk, and no caller", .is_remote = true, .speaks_spanish = true}, limit);
  play((Storm){.name = "Too few callers", .is_flooded = true, .speaks_spanish = true, .has_interpreters = true}, limit);
}
