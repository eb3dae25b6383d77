// A messaging daemon in miniature. It plays one morning on nine households, and prints the messages
// that a real daemon would send.
#include <inttypes.h>
#include <stdio.h>
#include <stdlib.h>
#include "phonetree.h"

#define COUNT(array) (sizeof(array) / sizeof *(array))

enum { ADA, BEN, CRUZ, DIAZ, EVE, FOX, GRAY, HALE, ITO };
static const char *const names[] = {"Ada", "Ben", "Cruz", "Diaz", "Eve", "Fox", "Gray", "Hale", "Ito"};

enum { ELM, MILL, OAK, QUAY };
static const char *const street_names[] = {"Elm Street", "Mill Lane", "Oak Road", "Quay Walk"};

enum { SQUARE, CHURCH, BRIDGE, HARBOR };
static const phonetree_Stretch streets[] = {
  {.street = ELM, .from = SQUARE, .to = BRIDGE, .meters = 200},
  {.street = MILL, .from = SQUARE, .to = CHURCH, .meters = 250},
  {.street = OAK, .from = CHURCH, .to = BRIDGE, .meters = 300},
  {.street = QUAY, .from = BRIDGE, .to = HARBOR, .meters = 120},
};

static phonetree_Text tags[] = {{"en", 2, 0}, {"es", 2, 0}};
#define ENGLISH {tags, 1, 0}
#define SPANISH {tags + 1, 1, 0}
#define BOTH {tags, 2, 0}

static const phonetree_Household households[] = {
  {.id = ADA, .place = SQUARE, .languages = ENGLISH, .has_phone = true},
  {.id = BEN, .place = CHURCH, .languages = ENGLISH, .has_phone = true},
  {.id = CRUZ, .place = SQUARE, .languages = BOTH, .has_phone = true},
  {.id = DIAZ, .place = CHURCH, .languages = SPANISH, .has_phone = true, .declines_to_call = true},
  {.id = EVE, .place = BRIDGE, .languages = ENGLISH, .has_phone = true, .is_early = true},
  {.id = FOX, .place = BRIDGE, .languages = ENGLISH, .has_phone = true},
  {.id = GRAY, .place = BRIDGE, .languages = ENGLISH, .has_phone = false},
  {.id = HALE, .place = HARBOR, .languages = ENGLISH, .has_phone = false},
  {.id = ITO, .place = HARBOR, .languages = ENGLISH, .has_phone = false},
};

static phonetree_Tree tree;
static phonetree_Moment now;  // In microseconds.

static void happens(int minute, const char *what) {
  now = minute * INT64_C(60000000);
  printf("8:%02d %s\n", minute, what);
}

static void print_route(const phonetree_Route *route) {
  printf(" (%" PRId64 " m)", route->meters);
  for (size_t i = 0; i < route->legs.size; i++) {
    printf("%s %s", i ? ", then" : " by", street_names[route->legs.data[i].street]);
  }
}

static void print_round(const phonetree_Round *round) {
  printf(" please visit, starting from %s's door", names[round->from]);
  for (size_t i = 0; i < round->doors.size; i++) {
    printf("\n       %s", names[round->doors.data[i].household]);
    print_route(&round->doors.data[i].route);
  }
  printf("\n       and then walk home");
  print_route(&round->doors.data[round->doors.size - 1].way_home);
}

static void print_assignment(const phonetree_Assignment *assignment) {
  const phonetree_Task *task = &assignment->task;
  printf("     to %s:", names[assignment->volunteer]);
  switch (task->kind) {
    case phonetree_Task_nothing:
      printf(" nothing more for now");
      break;
    case phonetree_Task_calls:
      printf(" please call");
      for (size_t i = 0; i < task->calls.size; i++) printf("%s %s", i ? "," : "", names[task->calls.data[i]]);
      break;
    case phonetree_Task_visit:
      print_round(&task->visit);
      break;
  }
  printf("\n");
}

static void print_warning(const phonetree_Warning *warning) {
  printf("     to %s: keep off", names[warning->volunteer]);
  for (size_t i = 0; i < warning->closed_streets.size; i++) {
    printf("%s %s", i ? "," : "", street_names[warning->closed_streets.data[i]]);
  }
  if (warning->route.is_some) {
    printf(". From the door, walk home");
    print_route(&warning->route.value);
    printf("\n");
  } else {
    printf(". There's no open way home\n");
    printf("     to the coordinator: %s has no open way home\n", names[warning->volunteer]);
  }
}

// A daemon does this after each report, and once a minute.
static void send_messages(void) {
  phonetree_Plan plan = phonetree_Tree_plan(&tree, now);
  for (size_t i = 0; i < plan.gone_silent.size; i++) {
    printf("     to the coordinator: %s has gone silent\n", names[plan.gone_silent.data[i]]);
  }
  for (size_t i = 0; i < plan.assignments.size; i++) print_assignment(&plan.assignments.data[i]);
  for (size_t i = 0; i < plan.warnings.size; i++) print_warning(&plan.warnings.data[i]);
  phonetree_drop_Plan(&plan);
}

static void print_refusal(phonetree_Refusal refusal) {
  if (refusal.kind == phonetree_Refusal_only_hearsay) printf("     refused: that's only hearsay\n");
  else printf("     refused: reason %d\n", refusal.kind);
}

static void after_report(phonetree_NothingOrRefusal result) {
  if (result.kind == phonetree_NothingOrRefusal_ok) send_messages();
  else print_refusal(result.failed);
}

static phonetree_Person neighbor(int64_t id) {
  return (phonetree_Person){.kind = phonetree_Person_neighbor, .neighbor = id};
}

static void answer(int64_t id, phonetree_Condition condition, phonetree_Source source) {
  phonetree_Answer given = {.condition = condition, .source = source, .at = now};
  after_report(phonetree_Tree_report_answer(&tree, id, &given));
}

static void answer_for_building(int64_t id, phonetree_Condition condition, phonetree_Source source) {
  phonetree_Answer given = {.condition = condition, .source = source, .at = now};
  phonetree_IntListOrRefusal result = phonetree_Tree_report_building(&tree, id, &given);
  if (result.kind != phonetree_IntListOrRefusal_ok) {
    print_refusal(result.failed);
    return;
  }

  printf("     taken for");
  for (size_t i = 0; i < result.ok.size; i++) printf("%s %s", i ? "," : "", names[result.ok.data[i]]);
  printf("\n");
  phonetree_drop_IntList(&result.ok);
  send_messages();
}

static void print_overview(void) {
  phonetree_UnreachedList unreached = phonetree_Tree_unreached(&tree);
  for (size_t i = 0; i < unreached.size; i++) {
    const phonetree_Unreached *row = &unreached.data[i];
    const char *holder = row->holder.kind == phonetree_Person_neighbor ? names[row->holder.neighbor] : "the coordinator";
    printf("     unreached: %s, with %s%s\n", names[row->household], holder, row->is_stranded ? " (stranded)" : "");
  }
  phonetree_drop_UnreachedList(&unreached);

  phonetree_HelpNeededList needy = phonetree_Tree_needing_help(&tree);
  for (size_t i = 0; i < needy.size; i++) printf("     needs help: %s\n", names[needy.data[i].household]);
  phonetree_drop_HelpNeededList(&needy);
}

static void play_morning(void) {
  const phonetree_Condition safe = phonetree_Condition_safe;
  const phonetree_Source own_message = {.kind = phonetree_Source_own_message};
  const phonetree_Person cruz = neighbor(CRUZ);

  happens(0, "Ada texts that she's safe.");
  answer(ADA, safe, own_message);
  happens(2, "Cruz texts that he's safe.");
  answer(CRUZ, safe, own_message);
  happens(5, "Cruz reaches Diaz, who is safe.");
  answer(DIAZ, safe, (phonetree_Source){.kind = phonetree_Source_call, .call = cruz});
  happens(6, "Cruz has heard that Eve is fine.");
  answer(EVE, safe, (phonetree_Source){.kind = phonetree_Source_hearsay, .hearsay = cruz});
  happens(8, "Cruz finds that Fox's line is dead.");
  after_report(phonetree_Tree_report_miss(&tree, FOX, phonetree_Miss_dead_line, &cruz, now));
  happens(20, "There has been no word from Ada.");
  send_messages();
  happens(21, "The coordinator asks who is left.");
  print_overview();
  happens(23, "Cruz reaches Eve, who needs help.");
  answer(EVE, phonetree_Condition_needs_help, (phonetree_Source){.kind = phonetree_Source_call, .call = cruz});
  happens(25, "Cruz reaches Ben, who is safe.");
  answer(BEN, safe, (phonetree_Source){.kind = phonetree_Source_call, .call = cruz});
  happens(26, "Cruz offers to walk up to a kilometer.");
  phonetree_Offer offer = {.will_call = true, .will_visit = true, .max_meters = 1000};
  after_report(phonetree_Tree_report_offer(&tree, CRUZ, &offer));
  happens(27, "Elm Street is flooded.");
  after_report(phonetree_Tree_close_street(&tree, ELM));
  happens(37, "Cruz sees that Gray is safe.");
  answer(GRAY, safe, (phonetree_Source){.kind = phonetree_Source_visit, .visit = cruz});
  happens(38, "Fox borrows a phone, and texts that all is well.");
  answer(FOX, safe, own_message);
  happens(40, "Cruz sees that everyone in Hale's building is safe.");
  answer_for_building(HALE, safe, (phonetree_Source){.kind = phonetree_Source_visit, .visit = cruz});
  happens(41, "The coordinator asks who is left.");
  print_overview();
  happens(42, "Elm Street is clear again.");
  after_report(phonetree_Tree_open_street(&tree, ELM));
  happens(43, "A tree falls across Mill Lane, while Cruz is walking home.");
  after_report(phonetree_Tree_close_street(&tree, MILL));
  happens(45, "Elm Street floods again.");
  after_report(phonetree_Tree_close_street(&tree, ELM));
}

int main(void) {
  phonetree_Policy policy = phonetree_default_policy();
  phonetree_TreeOrBadPolicy made = phonetree_Tree_new((phonetree_StretchSlice){streets, COUNT(streets)}, &policy);
  if (made.kind != phonetree_TreeOrBadPolicy_ok) return EXIT_FAILURE;
  tree = made.ok;

  for (size_t i = 0; i < COUNT(households); i++) {
    if (phonetree_Tree_sign_up(&tree, &households[i]).kind != phonetree_NothingOrRefusal_ok) return EXIT_FAILURE;
  }

  play_morning();
  phonetree_drop_Tree(&tree);
}
