// Tries the mistakes that only a caller in C can make.
#include "expect.h"
#include "phonetree.h"

static phonetree_Tree tree_of_one(void) {
  phonetree_Policy policy = phonetree_default_policy();
  phonetree_TreeOrBadPolicy made = phonetree_Tree_new((phonetree_StretchSlice){0}, &policy);
  EXPECT(made.kind == phonetree_TreeOrBadPolicy_ok);
  phonetree_Text english = {"en", 2, 0};
  phonetree_Household household = {.id = 1, .languages = {&english, 1, 0}};
  EXPECT_OK(phonetree_Tree_sign_up(&made.ok, &household));
  return made.ok;
}

static void a_zeroed_policy_is_refused(void) {
  phonetree_Policy policy = {0};
  EXPECT(phonetree_Tree_new((phonetree_StretchSlice){0}, &policy).kind == phonetree_TreeOrBadPolicy_failed);
}

static void a_field_that_is_left_out_makes_nobody_safe(void) {
  phonetree_Tree tree = tree_of_one();
  phonetree_Answer no_source = {.condition = phonetree_Condition_safe};
  phonetree_NothingOrRefusal result = phonetree_Tree_report_answer(&tree, 1, &no_source);
  EXPECT(result.kind == phonetree_NothingOrRefusal_failed && result.failed.kind == phonetree_Refusal_only_hearsay);

  phonetree_Answer no_condition = {.source = {.kind = phonetree_Source_own_message}};
  EXPECT_OK(phonetree_Tree_report_answer(&tree, 1, &no_condition));
  phonetree_AnswerOrNone kept = phonetree_Tree_answer_of(&tree, 1);
  EXPECT(kept.is_some && kept.value.condition == phonetree_Condition_needs_help);
  phonetree_drop_Tree(&tree);
}

// Without phonetree_TRY, this would abort the process.
static void an_impossible_time_stops_the_call(void) {
  phonetree_Heap heap = {0};
  static phonetree_Tree tree;
  EXPECT(phonetree_TRY(&heap, tree = tree_of_one()) == phonetree_RETURNED);
  EXPECT(phonetree_TRY(&heap, phonetree_Tree_plan(&tree, INT64_MAX)) != phonetree_RETURNED);
  phonetree_free_heap(&heap);
}

int main(void) {
  a_zeroed_policy_is_refused();
  a_field_that_is_left_out_makes_nobody_safe();
  an_impossible_time_stops_the_call();
}
