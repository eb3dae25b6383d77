// What the tests that play a large storm have in common.
#ifndef STORM_H
#define STORM_H

#include "expect.h"
#include "phonetree.h"

#define GRID_STREETS(side) (2 * (side) * ((side) - 1))

enum { MAX_HOUSEHOLDS = 20000, RANDOM_SEED = 1 };

static uint64_t random_state = RANDOM_SEED;

// The same storm is played on every machine.
static inline int random_below(int limit) {
  random_state = random_state * 6364136223846793005u + 1442695040888963407u;
  return (int)((random_state >> 33) % (uint64_t)limit);
}

// Fills in the GRID_STREETS(side) streets of a square grid. Its places are numbered row by row, and
// each block is a street whose number is its index.
static inline void lay_out_grid(phonetree_Stretch *streets, int side, uint32_t block_meters) {
  int places = side * side, size = 0;
  for (int place = 0; place < places; place++) {
    int ends[] = {place % side + 1 < side ? place + 1 : places, place + side};
    for (int i = 0; i < 2; i++) {
      if (ends[i] >= places) continue;
      streets[size] = (phonetree_Stretch){.street = size, .from = place, .to = ends[i], .meters = block_meters};
      size++;
    }
  }
}

static inline phonetree_Tree new_tree(const phonetree_Stretch *streets, size_t size) {
  phonetree_Policy policy = phonetree_default_policy();
  phonetree_TreeOrBadPolicy made = phonetree_Tree_new((phonetree_StretchSlice){streets, size}, &policy);
  EXPECT(made.kind == phonetree_TreeOrBadPolicy_ok);
  return made.ok;
}

// Reports a household safe. Unless `offered_meters` is 0, it then offers to call and to walk that far.
static inline void report_safe(phonetree_Tree *tree, int64_t id, phonetree_Source source, phonetree_Moment at,
                               uint32_t offered_meters) {
  phonetree_Answer answer = {.condition = phonetree_Condition_safe, .source = source, .at = at};
  EXPECT_OK(phonetree_Tree_report_answer(tree, id, &answer));
  phonetree_Offer offer = {.will_call = true, .will_visit = true, .max_meters = offered_meters};
  if (offered_meters > 0) EXPECT_OK(phonetree_Tree_report_offer(tree, id, &offer));
}

#endif
