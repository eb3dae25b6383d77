#include <inttypes.h>
#include <stdio.h>
#include "phonetree.h"

int main(void) {
  // Make a tree for a neighborhood of one street.
  phonetree_Stretch street = {.street = 1, .from = 0, .to = 1, .meters = 100};
  phonetree_Policy policy = phonetree_default_policy();
  phonetree_TreeOrBadPolicy made = phonetree_Tree_new((phonetree_StretchSlice){&street, 1}, &policy);
  if (made.kind != phonetree_TreeOrBadPolicy_ok) return 1;
  phonetree_Tree tree = made.ok;

  // Sign up three households. The third asks to be checked early.
  phonetree_Text english = {"en", 2, 0};
  for (int64_t id = 1; id <= 3; id++) {
    phonetree_Household household = {
      .id = id, .place = id % 2, .languages = {&english, 1, 0}, .has_phone = true, .is_early = id == 3};
    if (phonetree_Tree_sign_up(&tree, &household).kind != phonetree_NothingOrRefusal_ok) return 1;
  }

  // Report that household 1 has texted that it's safe.
  phonetree_Moment now = 0;
  phonetree_Answer safe = {
    .condition = phonetree_Condition_safe, .source = {.kind = phonetree_Source_own_message}, .at = now};
  if (phonetree_Tree_report_answer(&tree, 1, &safe).kind != phonetree_NothingOrRefusal_ok) return 1;

  // Plan, and send the calls. A real daemon also sends the other tasks and the warnings.
  phonetree_Plan plan = phonetree_Tree_plan(&tree, now);
  for (size_t i = 0; i < plan.assignments.size; i++) {
    const phonetree_Assignment *message = &plan.assignments.data[i];
    if (message->task.kind != phonetree_Task_calls) continue;
    for (size_t j = 0; j < message->task.calls.size; j++) {
      printf("to %" PRId64 ": please call %" PRId64 "\n", message->volunteer, message->task.calls.data[j]);
    }
  }

  phonetree_drop_Plan(&plan);
  phonetree_drop_Tree(&tree);
}
