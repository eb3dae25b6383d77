# Neighborhood Phone Tree
A library for a messaging daemon in C. It decides who should call or visit whom after a storm, hands on a silent caller's list, and tracks every household to an answer. The daemon keeps the messages and the clock.

Every household starts with the coordinator. Each one that says it's safe becomes a caller, and gets up to three others who share a language. Two unanswered calls, a dead line or a language that no caller speaks lead to a knock by a neighbor who has offered to walk. A visitor is sent on a *round* of up to four nearby doors. After three unanswered knocks, or if nobody can get there, the household is shown to the coordinator as *stranded*. A visitor is given time to walk home, and is warned if their way back closes. One answer can stand for a whole *building*, which is all the households at a place.

## Try it
This is [hosts/c/first.c](hosts/c/first.c). It makes a tree, signs up three households, reports an answer and asks for a plan.
```c
#include <inttypes.h>
#include <stdio.h>
#include "phonetree.h"

int main(void) {
  // Make a tree for a neighborhood of one street.
  phonetree_Stretch street = {.street = 1, .from = 0, .to = 1, .meters = 100};
  phonetree_Policy policy = phonetree_default_policy();
  phonetree_TreeOrBadPolicy made = phonetree_Tree_new((phonetree_StretchSlice){&street, 1}, &policy);
  if (made.kind != phonetree_TreeOrBadPolicy_ok) return 1;
  phonetree_Tree tree = made.ok;

  // Sign up three households. The third asks to be checked early.
  phonetree_Text english = {"en", 2, 0};
  for (int64_t id = 1; id <= 3; id++) {
    phonetree_Household household = {
      .id = id, .place = id % 2, .languages = {&english, 1, 0}, .has_phone = true, .is_early = id == 3};
    if (phonetree_Tree_sign_up(&tree, &household).kind != phonetree_NothingOrRefusal_ok) return 1;
  }

  // Report that household 1 has texted that it's safe.
  phonetree_Moment now = 0;
  phonetree_Answer safe = {
    .condition = phonetree_Condition_safe, .source = {.kind = phonetree_Source_own_message}, .at = now};
  if (phonetree_Tree_report_answer(&tree, 1, &safe).kind != phonetree_NothingOrRefusal_ok) return 1;

  // Plan, and send the calls. A real daemon also sends the other tasks and the warnings.
  phonetree_Plan plan = phonetree_Tree_plan(&tree, now);
  for (size_t i = 0; i < plan.assignments.size; i++) {
    const phonetree_Assignment *message = &plan.assignments.data[i];
    if (message->task.kind != phonetree_Task_calls) continue;
    for (size_t j = 0; j < message->task.calls.size; j++) {
      printf("to %" PRId64 ": please call %" PRId64 "\n", message->volunteer, message->task.calls.data[j]);
    }
  }

  phonetree_drop_Plan(&plan);
  phonetree_drop_Tree(&tree);
}
```
Build the library and run the program from the top of this project. The first build takes several minutes, since it checks every proof.
```sh
stet release phonetree.stet --lib c -o out
cc -O2 -iquote out hosts/c/first.c out/phonetree_rt.c out/libphonetree.a -pthread -o out/first
out/first
```
It prints:
```text
to 1: please call 3
to 1: please call 2
```
To start a real daemon, copy [hosts/c/demo.c](hosts/c/demo.c), which builds in the same way. It plays [a whole morning](hosts/c/demo.txt), with a silent caller, a round of visits and flooded streets.

## Calling it
Each name below begins with `phonetree_Tree_`, and out/phonetree.h describes them all.

| When | Call |
|-|-|
| To begin | `new`, with the streets and a policy such as `phonetree_default_policy()`, and then `sign_up` for each household |
| A household is safe or needs help | `report_answer` |
| A whole building is safe or needs help | `report_building`, naming any of its households |
| A call or a knock fails | `report_miss` |
| Someone offers to call or walk, or withdraws | `report_offer` |
| A street closes or opens | `close_street`, `open_street` |
| **After any of those, and once a minute** | `plan`. Send each warning and assignment that it returns. An assignment replaces that volunteer's last one |
| The coordinator wants the picture | `unreached`, `needing_help` |
| Someone asks | `task_of`, `answer_of`, `route` |

- Households, places and streets go by your own numbers. A street is one or more stretches, each between two places and with its length. Give homes that are partway along a street their own place, so that closing it cuts them off.
- Times and durations are in microseconds. The defaults are in [policy.stet](policy.stet).
- Give `plan` a clock that doesn't jump. Date each report by when the answer was given or the try was made, on that same clock, and keep the date if it comes again.
- **Never date an answer later than your own clock.** The library keeps an answer's date, and can't tell that it's ahead. Such a "safe" can undo a newer need for help, and such a need gets a true "safe" refused until that date has passed.
- `report_building` takes the answer for the named household, and then for the others at its place. A need for help goes to them all, whatever they had answered, and a "safe" only to those that are unreached. It returns the households that it was taken for, which you free with `phonetree_drop_IntList`. Apart from a visitor who lives there, the others still have to answer or offer to become callers. Give separate buildings separate places, or an answer for one counts for them all.
- **Only a visitor's report makes a whole building safe.** A household's own "safe", by message or on a call, is taken for it alone. If a resident saw everyone, report that as their `visit`, and name their own household. It then counts as their own answer too, so they become a caller. A need for help goes to the building from any source.
- A visit is a `Round`. Send its doors in order, each with its route, and then the last one's way home. The first route starts at the door of the household `from`, which in a new round is the visitor's own. `meters` is the length as it was first sent, even once doors are crossed off.
- A visitor may report on their doors in any order, and gets no message for that. After someone else's answer, they're sent what's left. For one door a trip, set the policy's `doors_per_round` to 1.
- **A miss for a round that has been called off is refused** as `not_theirs`, even if no plan has told its visitor yet. It uses up no try, and doesn't show where they are. So one who has reported on no other door counts as home, and gets no warning.
- A warning is for a visitor who is walking home. It names the closed streets on their way, and gives an open route. If it has none, alert the coordinator. That volunteer then gets no task until they make a new offer.
- A report that's refused says why, and changes nothing.
- A caller's miss counts as a call, and a visitor's as a knock. One from a visitor that seems to be about the phone is refused as `not_a_knock`, so ask them whether they've been to the door.
- Free each result with its `phonetree_drop_` function, and use a tree from one thread at a time.
- Text that isn't UTF-8, an unknown `kind` or an impossible time aborts the process, so check those first. If every call on a tree is inside `phonetree_TRY` with one heap, the process survives, but the tree is lost.
- A tree lives in memory, and the same calls always give the same results. To recover from a restart, log your calls, including each `plan`, and make them again without sending anything.

## Limits
### Answers
- Word from someone who hasn't signed up is refused as `unknown_household`, even if it's a need for help, so **report it as the coordinator's hearsay.**
- **A false alarm for a building is cleared one household at a time,** since a "safe" for the building replaces only the named household's answer.
- An old "safe" for a building goes to every household there that's unreached when it comes, even one that signed up after its date or where nobody has been home since.
- A building's need for help keeps its source for every household, so `needing_help` can show a message or a call for one that nobody has heard from.

### Calls and knocks
- A dead line is never called again, since there's no way to say that the phones are back.
- A household whose line is dead still becomes a caller if it says that it's safe from a borrowed phone, so its list may wait until it's found silent.
- A caller who is working can be found silent, since they earn no time by reporting on a household that a plan has already taken off their list, or by being given an early one.
- A caller's held-up "no answer" can count as a knock if they've since been sent to that door, which gets their real miss refused and puts off the next knock.
- An early knock can wait while a walker who can't reach it starts on an ordinary door, since a plan never swaps visitors to cover more early households.
- A visitor who never reports isn't found silent while closures keep replacing their round, since each new round is timed afresh.

### The library doesn't know where anyone is
- The time home is an estimate, at a second for each meter, so someone who is slower gets no warning once it's up, and may be given a task.
- A visitor is taken to start home from the last door to be crossed off, even by someone else's answer. If their round was called off, it's the last door that they reported on, though they may have walked on since.
- A warning's route starts at that door, wherever they've got to. If they say where they are, ask for a `route` from there.
- That door's way home may not be the *sent way*, which is the last door's in the round as a plan last sent it. A closed street on either brings a warning, and after that only the warning's route is watched. The time home goes by that door's way alone, so someone on a longer sent way gets no warning once it's up.
- A visitor whose round is called off before they've reported on any door counts as home, unless others answer for every door before the next plan. Any new round starts at their home.
- So a visitor who is cut off on the way to their first door is only told to stop, and nobody hears that they have no way home.
- A visitor who still has a round, or has been found silent, gets no warning even if closures cut them off.
- What's left of a round starts at the last door that the visitor reported on in its turn, or else at their home, so it may include streets that they've already walked.
- A visitor's hearsay about their next door counts as their being there, so their round may lose a street that they're still on.

## Speed
In simulated storms, a plan took 0.1 ms on average for 500 households, 0.3 ms for 2,000 and 1 to 1.5 ms for 5,000. A restart makes every plan again, which for 5,000 households took 5 s, or 7 s with half of them behind a flood.

A plan that gives out thousands of tasks at once grows with the square of the households. Having half of them call the rest, or sending a fifth out on rounds when each can reach every door, took up to 0.2 s for 2,000, 0.8 s for 5,000 and 15 s for 20,000. Warning 2,500 visitors at once took under 0.2 s. A need for help for a building of 19,000 households, of which 4,000 had a task, took 70 ms.

## What's proved
The numbers are those of the rules in [NOTES.md](NOTES.md). Each says how much of its rule is proved, for any map, any policy and any run of calls that return. The gaps are listed after them.

1. A household is safe only by an answer that the daemon reported as its own word or a visitor's. Only an answer with a later date can undo a need for help, and a household's own message is refused for no other reason. `needing_help` lists exactly those who need help, in the order that they signed up.
2. The list of unreached homes has every household that has no answer, once, and no other. Each is in the task of the one volunteer that its row names, or else of none and with the coordinator.
3. A plan names exactly the volunteers who have been quiet for the policy's time, plus a second for each meter of a visitor's round, and takes their tasks away. While a task goes on, only their own report on it earns more time, and no report takes any away. A silent volunteer gets nothing more until they offer again, or give an answer of their own that isn't dated before they were named. Their report of seeing their own household is such an answer.
4. Early households head each caller's list and the list of unreached homes. After a plan, one that's due a call or a knock is left without a volunteer only if each volunteer who could make it is busy with early households (for a round, its first door), had already set out on a round, or is walking home.
5. No route or way home of a door that a volunteer has or is sent includes a closed street, and a street stays closed until it's opened.
6. After a plan, no household that's due a call or a knock is left without a volunteer while one who could make it has no task and isn't walking home. A caller's accepted miss uses up a call, and a visitor's a knock. The same miss with the same date never counts twice. The waits between tries and their number are the policy's. Whatever date a volunteer's miss has, the wait starts between their being given the household and the next plan after the report. A household is shown as stranded exactly when nobody can phone it, and either its knocks are used up or no walker has an open way there within what they offered. Its row says that it needs a knock exactly when the phone can't reach it, or there are callers on duty and none can talk to it. Among households that are as early and have had as many knocks, the list has those that the phone can't reach, then those that no caller can talk to, and then the calls.
7. A volunteer with a task is safe. A caller is willing, and has no more calls than the policy allows. A visitor has offered to walk, and is only sent to households that nobody can phone.
8. Nobody who is walking home has a task, is sent one or is named as silent. A visitor starts home from the last door that's left, once their own miss or anyone's answer crosses it off. But if their round is called off, they start from the door that they last reported on, if there is one. Reports count for that until the next plan. Nothing else starts a walk. A walk follows that door's way home, and lasts a second for each meter from the next plan, unless a warning replaces or ends it.
9. After a plan, nobody who is walking home has a closed street on the way home that they were last sent, in a round or a warning, or on the way that rule 8 puts them on. The plan has one warning for each of them who had a closed street on either, in the order of their numbers, and no other. It names just the closed streets on those ways. Any route that it gives is open, leads from the door to their home, and becomes their way home. If it gives none, their offer is withdrawn, and a plan changes no other offer.
10. A round has no more doors than the policy allows, and none twice. Its length is that of all its routes and its last way home when it was made, and is at most twice its visitor's offer. That limit is checked at run time as the round is made, and proved from then on. A plan adds no door to a round that's under way. A report on a door crosses off that door alone, and what's left still leads from door to door, and home from each.
11. Early households head each round. A plan makes no round with an ordinary door while it leaves an early household without a volunteer, if that one is due a call or a knock that the round's visitor could make.
12. Once a need for help is accepted for a building, every household there needs help, with a date that's no earlier. An answer for a building changes no answer at another place, and a "safe" replaces none but the named household's. It's refused exactly when that household's would be. Otherwise it's taken for that one, and then for the others in the order that they signed up: all of them for a need for help, and the unreached for a visitor's "safe". The call returns just those, and each counts in turn as a report of its own under the rules above. A visitor whose own household it's taken for as safe goes on duty, unless it's dated before their silence. That the others still have to answer or offer to become callers is only tested.

A plan also has a message for everyone whose task isn't what they were last told, and a report that's refused changes nothing.

### Where the proofs stop
- They take the daemon's word for who said what and when, and for the map. Nobody is handed on or tried again until it calls `plan`.
- They take it that the daemon sends each round's last way home, and each warning.
- They cover a route until its door is crossed off or its round is called off, and a walk home until its estimated time is up. A round that replaces one that was called off is a new task, with a new timer.
- They're about one call at a time. A household that waits for a busy volunteer isn't stranded, and it's only tested that its turn comes.
- They take the code's word for who may call whom (a shared language above all), who has been heard from and so may be given a task, who made a report, which rounds use a street that has just closed, and which policies are valid. Those are only tested.
- They don't say that a call returns. A failed check below, or running out of memory, aborts the process.

## What's checked at run time
Routes come from the graph package. Each one is checked as it's built, to see that it joins its two ends with no leg left out. A round's length is checked against the offer as each door is added, which is why a new one keeps rule 10's limit.

## What's only tested
- That each storm ends with every home answered or stranded.
- The rest of the unreached list's order, that a plan follows that order among early households and among the rest, and which of the able volunteers is chosen.
- Which doors a round takes on: that each is the nearest that fits and is within the policy's walk of the last, and that a round only stops short when none fits.
- That a plan keeps ordinary doors off a round for an early call even if it goes on to find another caller.
- That what's left of a round, with its way home, is no longer than the round was.
- Which reason a refusal gives, that a caller's list has no household twice, and that a plan sends no needless message.
- That a route is found wherever there is one, and is the shortest. That includes a warning's, and so its word that there's no way home. Routes are compared with a plain search.
- That a warning names each street only once, with the sent way's first, and in walking order.
- The calls from C. test/hosts.sh runs the callers in hosts/c/, one of which plays a storm on 2,000 households.
- That a restart is quick. hosts/c/restart.c plays storms that leave half of 5,000 homes waiting, and holds each one's plans to five times those of a storm that doesn't.

Besides examples, random storms check the rules against a plain record of the reports and messages. Each has its own policy, and has reports that are dated early or late, misses that come again, misses of the wrong kind, doors that are reported out of order, answers for buildings and closures on the way home. The record makes each round again in a plain way, and compares the two.
