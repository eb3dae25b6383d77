# Neighborhood Phone Tree
After a storm, neighbors who signed up for a check-in want nobody forgotten. This library decides who should call or visit whom, hands on the work of anyone who goes silent, and tracks every household to an answer. It's written in Stet, for a messaging daemon in C. The daemon keeps the clock, reports what it hears, and sends the messages that the library plans.

## How it works
The numbers here are those of the default policy, in [policy.stet](policy.stet).

A household is *unreached* until there's an answer that it's safe or needs help. It starts out with the *coordinator*, who is the person running the check-in. Those who asked to be checked *early* go first.

A household is *on duty* when it's safe and has been heard from itself, by an answer or an offer to help. Only those on duty are given tasks, so one that a neighbor only saw gets none. A volunteer who doesn't report on their task for 20 minutes is *silent*. Their task is handed on, and they're off duty until they answer or offer again.

A household on duty is a caller, unless it has no phone or has declined. It gets up to three others who share a language. Two unanswered calls, a dead line, no phone or a language that no caller speaks lead to a knock by a neighbor who has offered to walk. That visitor is sent on a *round* of up to four nearby doors. They're then given time to walk home, and are warned if their way back closes.

After three unanswered knocks, or if nobody can get there, a household is shown to the coordinator as *stranded*. One that needs help goes on another list for the coordinator, and volunteers aren't sent to it.

## Try it
This is [hosts/c/first.c](hosts/c/first.c). It makes a tree, signs up three households, reports an answer and asks for a plan.
```c
#include <inttypes.h>
#include <stdio.h>
#include "phonetree.h"

int main(void) {
  // Make a tree for a neighborhood of one street.
  phonetree_Stretch street = {.street = 1, .from = 0, .to = 1, .meters = 100};
  phonetree_Policy policy = phonetree_default_policy();
  phonetree_TreeOrBadPolicy made = phonetree_Tree_new((phonetree_StretchSlice){&street, 1}, &policy);
  if (made.kind != phonetree_TreeOrBadPolicy_ok) return 1;
  phonetree_Tree tree = made.ok;

  // Sign up three households. The third asks to be checked early.
  phonetree_Text english = {"en", 2, 0};
  for (int64_t id = 1; id <= 3; id++) {
    phonetree_Household household = {
      .id = id, .place = id % 2, .languages = {&english, 1, 0}, .has_phone = true, .is_early = id == 3};
    if (phonetree_Tree_sign_up(&tree, &household).kind != phonetree_NothingOrRefusal_ok) return 1;
  }

  // Report that household 1 has texted that it's safe.
  phonetree_Moment now = 0;
  phonetree_Answer safe = {
    .condition = phonetree_Condition_safe, .source = {.kind = phonetree_Source_own_message}, .at = now};
  if (phonetree_Tree_report_answer(&tree, 1, &safe).kind != phonetree_NothingOrRefusal_ok) return 1;

  // Plan, and send the calls. A real daemon also sends the other tasks and the warnings.
  phonetree_Plan plan = phonetree_Tree_plan(&tree, now);
  for (size_t i = 0; i < plan.assignments.size; i++) {
    const phonetree_Assignment *message = &plan.assignments.data[i];
    if (message->task.kind != phonetree_Task_calls) continue;
    for (size_t j = 0; j < message->task.calls.size; j++) {
      printf("to %" PRId64 ": please call %" PRId64 "\n", message->volunteer, message->task.calls.data[j]);
    }
  }

  phonetree_drop_Plan(&plan);
  phonetree_drop_Tree(&tree);
}
```
Build the library and run the program from the top of this project. The first build takes several minutes, since it checks every proof.
```sh
stet release phonetree.stet --lib c -o out
cc -O2 -iquote out hosts/c/first.c out/phonetree_rt.c out/libphonetree.a -pthread -o out/first
out/first
```
It prints:
```text
to 1: please call 3
to 1: please call 2
```
To start a real daemon, copy [hosts/c/demo.c](hosts/c/demo.c), which builds in the same way. It plays [a whole morning](hosts/c/demo.txt), with a silent caller, a round of visits and flooded streets.

## Calling it
Each name below begins with `phonetree_Tree_`, and out/phonetree.h describes them all.

| When | Call |
|-|-|
| To begin | `new`, with the streets and a policy such as `phonetree_default_policy()`, and then `sign_up` for each household |
| A household is safe or needs help | `report_answer` |
| A whole building is safe or needs help | `report_building`, naming any of its households |
| A call or a knock fails | `report_miss` |
| Someone offers to call or walk, or withdraws | `report_offer` |
| A street closes or opens | `close_street`, `open_street` |
| **After any of those, and once a minute** | `plan`. Send each warning and assignment that it returns. An assignment replaces that volunteer's last one |
| The coordinator wants the picture | `unreached`, `needing_help` |
| Someone asks | `task_of`, `answer_of`, `route` |

### Setting up
- Households, places and streets go by your own numbers. A street is one or more stretches, each between two places and with its length.
- Give homes that are partway along a street their own place, so that closing it cuts them off.
- A *building* is all the households at a place. Give separate buildings separate places, or an answer for one counts for them all.

### Times
- Times and durations are in microseconds.
- Give `plan` a clock that doesn't jump. A jump counts as time passing, so every volunteer with a task can be found silent at once.
- Date each report by when the answer was given or the try was made, on that same clock, and keep the date if it comes again.
- **Never date an answer later than your own clock.** The library keeps an answer's date, and can't tell that it's ahead. Such a "safe" can undo a newer need for help, and such a need gets a true "safe" refused until that date has passed.

### Reports
- A report that's refused says why, and changes nothing.
- A failed try is a *miss*. A caller's counts as a call, and a visitor's as a knock. One from a visitor that seems to be about the phone is refused as `not_a_knock`, so ask them whether they've been to the door.
- **A miss for a round that has been called off is refused** as `not_theirs`, even if no plan has told its visitor yet. It uses up no try, and doesn't show where they are.
- `report_building` takes the answer for the named household, and then for the others there in the order that they signed up. It returns those that it was taken for. A need for help goes to them all, from any source and whatever they had answered.
- **Only a visitor's report makes the others in a building safe,** and only those that are unreached. A household's own "safe", by message or on a call, is taken for it alone. If a resident saw everyone, report that as their `visit`, and name their own household. It then counts as their own answer too, so they go on duty.

### Messages
- A visit is a `Round`. Send its doors in order, each with its route, and then the last one's way home. The first route starts at the door of the household `from`, which in a new round is the visitor's own. `meters` is the length as it was first sent, even once doors are crossed off.
- A visitor may report on their doors in any order, and gets no message for that. After someone else's answer, they're sent what's left. For one door a trip, set the policy's `doors_per_round` to 1.
- A warning is for a visitor who is walking home. It names the closed streets on their way, and gives an open route. If it has none, alert the coordinator. That volunteer then gets no task until they make a new offer.

### Memory and restarts
- Free each result with its `phonetree_drop_` function, which for `report_building` is `phonetree_drop_IntList`. Use a tree from one thread at a time.
- Text that isn't UTF-8, an unknown `kind` or an impossible time such as `INT64_MAX` aborts the process, so check those first. If every call on a tree is inside `phonetree_TRY` with one heap, the process survives, but the tree is lost.
- A tree lives in memory, and the same calls always give the same results. To recover from a restart, log your calls, including each `plan`, and make them again without sending anything.

## Limits
### Answers
- Word from someone who hasn't signed up is refused as `unknown_household`, even if it's a need for help, so **report it as the coordinator's hearsay.**
- **A false alarm for a building is cleared one household at a time,** since a "safe" for the building replaces only the named household's answer.
- An old "safe" for a building goes to every household there that's unreached when it comes, even one that signed up after its date or where nobody has been home since.
- A building's need for help keeps its source for every household, so `needing_help` can show a message or a call for one that nobody has heard from.

### Calls and knocks
- A dead line is never called again, since there's no way to say that the phones are back.
- A household whose line is dead still becomes a caller if it says that it's safe from a borrowed phone, so its list may wait until it's found silent.
- A caller who is working can be found silent, since they earn no time by reporting on a household that a plan has already taken off their list, or by being given an early one.
- A caller's held-up "no answer" can count as a knock if they've since been sent to that door, which gets their real miss refused and puts off the next knock.
- An early knock can wait while a walker who can't reach it starts on an ordinary door, since a plan never swaps visitors to cover more early households.
- A visitor who never reports isn't found silent while closures keep replacing their round, since each new round is timed afresh.

### The library doesn't know where anyone is
- The time home is an estimate, at a second for each meter, so someone who is slower gets no warning once it's up, and may be given a task.
- A visitor is taken to start home from the last door to be crossed off, even by someone else's answer. If their round was called off, it's the last door that they reported on, though they may have walked on since.
- A warning's route starts at that door, wherever they've got to. If they say where they are, ask for a `route` from there.
- That door's way home may not be the *sent way*, which is the last door's in the round as a plan last sent it. A closed street on either brings a warning, and after that only the warning's route is watched. The time home goes by that door's way alone, so someone on a longer sent way gets no warning once it's up.
- A visitor whose round is called off before they've reported on any door counts as home, unless others answer for every door before the next plan. Any new round starts at their home.
- So a visitor who is cut off on the way to their first door is only told to stop, and nobody hears that they have no way home.
- A visitor who still has a round, or has been found silent, gets no warning even if closures cut them off.
- What's left of a round starts at the last door that the visitor reported on in its turn, or else at their home, so it may include streets that they've already walked.
- A visitor's hearsay about their next door counts as their being there, so their round may lose a street that they're still on.

## Speed
In simulated storms, a plan took 0.1 ms on average for 500 households, 0.3 ms for 2,000 and 1 to 1.5 ms for 5,000. A restart makes every plan again, which for 5,000 households took 5 s, or 7 s with half of them behind a flood.

A plan that gives out thousands of tasks at once grows with the square of the households. Having half of them call the rest, or sending a fifth out on rounds when each can reach every door, took up to 0.2 s for 2,000, 0.8 s for 5,000 and 15 s for 20,000. Warning 2,500 visitors at once took under 0.2 s. A need for help for a building of 19,000 households, of which 4,000 had a task, took 70 ms.

## What's proved
Stet's compiler proves the following for any map, any policy and any run of calls that return. The headings follow the rules in [NOTES.md](NOTES.md).

### 1. Who counts as safe
- A household is safe only by an answer that was reported as its own word or a visitor's.
- Only an answer with a later date can undo a need for help. Once a household has signed up, its own message is refused for no other reason.
- `needing_help` lists exactly those who need help, in the order that they signed up.
- A report that's refused changes nothing.

### 2. Nobody is forgotten
- `unreached` lists each household that has no answer, once, and no other.
- Each of those is with the coordinator or with the one volunteer that its row names.
- A plan has a message for everyone whose task isn't what they were last told.

### 3. Silent volunteers
- A plan names exactly the volunteers who have been quiet for the policy's time, and takes their tasks away. A visitor also gets a second for each meter of their round.
- While a task goes on, only its volunteer's own report on it earns more time, and no report takes any away.
- A silent volunteer gets nothing more until they offer again, or give an answer of their own that isn't dated before they were named.

### 4. Early households
- They head each caller's list, each round and the list of unreached homes.
- After a plan, one that's due a try waits only if everyone who could make it is busy with early households, had already set out on a round, or is walking home. A new round counts as early if its first door is.
- A new round has no ordinary door if an early household is left waiting for a try that's due and that its visitor could make.

### 5. Closed streets
- No route or way home in a round has a closed street, and a street stays closed until it's opened.
- After a plan, nobody who is walking home has a closed street on their way home or their sent way.
- A plan warns each of them who had a closed street on either, once, and nobody else. The warnings go by the volunteers' numbers, and name just the closed streets on those ways.
- A warning's route is open, leads home from the door, and becomes their way home. If there's none, their offer is withdrawn, and a plan changes no other offer.

### 6. From calls to knocks
- After a plan, no household that's due a try waits while someone who could make it has no task and isn't walking home.
- Each accepted miss uses up one try, and the same miss with the same date never counts twice.
- The number of tries and the waits between them are the policy's. Whatever date a volunteer's miss has, the wait starts between their being given the household and the next plan.
- A household is shown as stranded exactly when nobody can phone it, and either its knocks are used up or no walker has an open way there within what they offered.
- It's shown as needing a knock exactly when the phone can't reach it, or there are callers on duty and none can talk to it.
- Among households that are as early and have had as many knocks, `unreached` lists those that the phone can't reach, then those that no caller can talk to, and then the calls.

### 7. What a volunteer is asked for
- A volunteer with a task is on duty. A caller is willing, and has no more calls than the policy allows.
- A visitor has offered to walk, and is only sent to households that nobody can phone.
- A round has no more doors than the policy allows, has none twice, and gains none once it's under way.
- A new round, with its last way home, is at most twice as long as its visitor's offer. That's checked at run time as each round is made, and proved from then on.
- A report on a door crosses off that door alone. What's left still leads from door to door, and home from each.

### 8. The walk home
- Nobody who is walking home has a task, is sent one or is named as silent.
- A visitor starts home from their last door once their own miss or anyone's answer crosses it off. If their round is called off, they start from the door that they last reported on before the next plan, if there is one. Nothing else starts a walk.
- A walk follows that door's way home, and lasts a second for each meter from the next plan, unless a warning replaces or ends it.

### 9. Buildings
- Once a need for help is accepted for a building, every household there needs help, with a date that's no earlier.
- An answer for a building changes no answer at another place, and a "safe" replaces none but the named household's.
- It's refused exactly when the named household's would be. Otherwise it's taken for the households that [Reports](#reports) describes, and counts for each in turn as a report of its own.
- A visitor whose own household it's taken for as safe goes on duty, unless it's dated before their silence.

### Where the proofs stop
- They take the daemon's word for who said what and when, and for the map. Nobody is handed on or tried again until it calls `plan`.
- They take it that the daemon sends each round's last way home, and each warning.
- They cover a route until its door is crossed off or its round is called off, and a walk home until its estimated time is up.
- They're about one call at a time. A household that waits for a busy volunteer isn't stranded, and it's only tested that its turn comes.
- They take the code's word for who may call whom (a shared language above all), who is on duty, who made a report, which rounds use a street that has just closed, and which policies are valid. Those are only tested.
- They don't say that a call returns. A failed check below, or running out of memory, aborts the process.

## What's checked at run time
Routes come from the graph package. Each one is checked as it's built, to see that it joins its two ends with no leg left out. A round's length is checked against the offer as each door is added.

## What's only tested
- Each storm ends with every home answered or stranded.
- The rest of the unreached list's order is as NOTES.md says, and so is the choice among the able volunteers. A plan follows that order.
- Each door that a round takes on is the nearest that fits, and a round only stops short when none fits.
- An early call keeps ordinary doors off a round even if the plan goes on to find another caller.
- What's left of a round, with its way home, is no longer than the round was.
- After an answer for a building, the others there still have to answer or offer to become callers.
- Each refusal gives the right reason, a caller's list has no household twice, and a plan sends no needless message.
- A route is found wherever there is one, and is the shortest. So a warning's word that there's no way home is only tested too. Routes are compared with a plain search.
- A warning names each street only once, with the sent way's first, and in walking order.
- The calls work from C. test/hosts.sh runs the programs in hosts/c/, which include the one above and a storm on 2,000 households.
- A restart is quick. hosts/c/restart.c plays storms that leave half of 5,000 homes waiting, and holds each one's plans to five times those of a storm that doesn't.

Besides examples, random storms check the rules against a plain record of the reports and messages. Each has its own policy, and has reports that are dated early or late, misses that come again, misses of the wrong kind, doors that are reported out of order, answers for buildings and closures on the way home. The record makes each round again in a plain way, and the two are compared.

To check everything, run `stet prove --thorough` and then `stet test --thorough --scripts`. [AGENTS.md](AGENTS.md) says what's in each file.
