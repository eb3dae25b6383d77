# Notes

## Open questions about the spec
None.

## Rules that must always hold
1. We count as safe only on our own word or a visitor's report.
2. Until we're reached, exactly one volunteer or the coordinator has us, and we're on the list of unreached homes.
3. If our volunteer goes silent, we're handed on.
4. If we asked to be checked early, we go first.
5. Nobody is sent along a street that's marked closed.
6. If the phone doesn't reach us, someone is sent to knock, or the coordinator is shown that it's up to them.
7. A volunteer is asked for little: a few calls in a language that they speak, or one walk that they offered (a round is one walk), and only while they're safe themselves.
8. Nobody is given a task, or found silent, while they're walking home. In the rules above, they count as busy.
9. After a plan, nobody who is walking home has a closed street on the way home that they were last sent, in a round or a warning.
10. No round, with its way home, is longer than twice what its visitor offered, or has more doors than the policy allows.
11. Early households head each round, and none that's due a call or a knock waits because a new round took on ordinary doors.
12. Once a need for help is accepted for a building, every household there is listed as needing help. An answer for a building changes no answer at another place, and a "safe" replaces none but the named household's.

Rules 1 to 9 hold for every door, route and way home of a round.

## Other rules
The numbers are the default policy's.
- A reached neighbor becomes a caller if it's safe, has a phone and didn't decline at sign-up. Nobody is sent out on foot without offering.
- A household that needs help is no longer unreached, and goes on the coordinator's list. Volunteers aren't sent to it.
- Anyone who says that they saw a household gives a visitor's report, whether or not they were sent. The daemon has to tell that apart from hearsay.
- Word that a household needs help always counts, even as hearsay or if it's older than word that it's safe. Only first-hand word with a later time undoes it, so the daemon should date an answer by when it was given.
- An answer that's dated ahead keeps its date. Such a need for help stands until an answer with a still later date, and such a "safe" undoes a newer need if it comes after it.
- An offer isn't an answer. It takes effect once the household is safe, and replaces any earlier offer.
- A household that has only been seen by a visitor isn't made a caller until it answers or offers. But a visitor's report that's taken for their own household counts as its own answer, for that and for coming back from silence.
- A volunteer is silent after 20 minutes with no accepted report on their own task. A visitor also gets a second for each meter of their round's length.
- A round that replaces one that was called off is timed afresh, however often that happens. Losing a door doesn't restart the timer.
- The clock that's passed to `plan` mustn't jump. A jump ahead, or back and then forward again, counts as time passing, so every volunteer with a task can be found silent at once.
- A report earns time from its own date. One that's dated earlier takes none away, and one that's dated ahead counts from the next plan.
- A silent volunteer stays safe, and is named once to the coordinator. They get no more tasks until they offer again, or give an answer of their own that's dated no earlier than the plan that named them. An answer that they bring late for someone else still counts.
- A failed call or knock counts only from whoever has the household, and gives it back to the coordinator until its next try.
- A miss for a round that has been called off is refused as `not_theirs`, even if no plan has told its visitor yet.
- A miss with the same household, reporter, kind and date as one that has been counted is refused as `already_counted`. So the daemon should date it by when the try was made, and not by when the message came.
- A caller's miss counts as a call and a visitor's as a knock, whichever of `no_answer` and `nobody_home` they say. The coordinator's is of the kind that they say.
- A miss doesn't name its task, so one that's held up until its volunteer has the household again counts as the new try.
- A visitor's `dead_line` is refused as `not_a_knock`, and they keep the door. So is their `no_answer` if it's dated no later than the last failed call, since it may be that call's report again.
- An unanswered call is tried again after 10 minutes, and a knock after an hour. The wait starts at the miss's date, but no sooner than its volunteer was given the household. A miss that's dated ahead counts as made at the next plan, and word of an older one shortens no wait.
- A household with no phone gets a knock at once. So does one that shares no language with any caller on duty. Its row says that it needs a knock, unless there's no caller on duty at all.
- Language tags match whole, in either case, so "ES" is "es" and "es-MX" isn't. A blank tag is a language like any other.
- A caller gets a new list on finishing the last. Only an early household is added to a list that's under way.
- An early household pushes ordinary calls off a list, but doesn't turn back a visitor who has set out. Others are checked while it waits for its next try. Lists aren't shared out again, so it may be third on one while a new caller starts on ordinary households.
- Among early households, and then among the rest, those with fewer failed knocks go first, then those that the phone can't reach, then those that share no language with any caller on duty, then those with fewer failed calls, and then those who signed up first.
- A call goes to whoever would get to it soonest. A round's first door goes to someone who shares a language if possible, then to someone who's free, and then to the nearest.
- Streets can be walked both ways.
- Every new round starts at the visitor's home, even if they're already out when a street closes.
- Homes at the same place can visit each other whatever is closed. A home at a place that's on no street can only be visited from there.

### An answer for a building
- A household's building is all the households at its place. The answer is taken for the named one, and then for the others that it goes to, in the order that they signed up. The call returns them in that order.
- "Safe" only goes to those that are unreached, and only if it's a visitor's report, so a household's own word makes nobody else safe. A need for help goes to them all, from any source and whatever they had answered. One whose own need is dated no earlier keeps it, and is still returned.
- Each counts as a report of its own would, for lists, rounds, timers, the walk home and the list of those who need help. So the door that a visitor last reported on is the last of theirs in that order.
- The others keep the answer as it was given, so its source may be the named household's message or a call to it. They get it even if the named household keeps a later need for help.
- It doesn't show that the others would get a message, so they aren't made callers unless they answer or offer. An offer that they made earlier counts.
- A visitor who lives there is heard from only if the answer is taken for their own household. So a "safe" that names a neighbor doesn't bring back one who already has an answer.
- If the answer is refused for the named household, the call is refused for the same reason, and changes nothing.
- A household that signs up there later starts out unreached.

### Rounds
- A visit is a round of up to 4 doors, in order. Each has the shortest open route from the door before, or from home, and a shortest open way home. The first door's way home is its route backwards.
- A round's length is all its routes plus the last door's way home, as first sent. It stays the same as doors are crossed off.
- Once a plan has chosen a visitor and a first door, it adds doors until the round is full or none fits, and only then goes on to another household. A round that has been sent gains no doors, even early ones.
- A household fits, whatever its language, if it's due a knock, has no volunteer, is within 200 meters' walk of the last door, and would keep the length within twice what the visitor offered. The nearest to the last door is added, with ties in the order of the unreached list.
- No ordinary household is added while an early one that this visitor could knock for is due and has no volunteer, whether or not it fits. The same goes for an early one that they could call, even if the same plan goes on to find it another caller.
- The visitor may report on the doors in any order. An accepted miss or anyone's answer crosses off that door alone.
- Their own report on the first door that's left puts its route behind them. Any other door is walked past: its route joins the front of the next door's, or is dropped if there's no next.
- Their own reports bring no message. After someone else's answer, they're sent what's left, unless their own reports have already left them with just that.
- Silence hands on all that's left, and starts no walk home.
- A round is called off if a street closes on the route or the way home of any door that's left, if its visitor needs help, or if their new offer doesn't cover half its length. Its households go back to the coordinator.

### The walk home
- When no door is left, a visitor walks home from the one that was crossed off last, by its way home. A later answer doesn't start that walk again, or move it.
- If a round is called off and its visitor has reported on any of its doors, they walk home from the one that they last reported on, by its way home. An answer that they bring before a plan has told them counts for this. So does one for a door that was already crossed off, and "last" goes by when the reports came, not by their dates.
- If they've reported on none, the next plan takes them to be at home, unless others have answered for every door by then. In that case they walk home from the last of those.
- The walk takes a second for each meter, counted from the next plan, whatever the report's date. If the clock goes back to before that plan, it's counted from the new time.
- A plan at or after its end finds them home, and may give them a task. So a route of no length holds nobody up.
- Until then they're busy, even for an early household. Others who are free get the work, and no household is stranded because it waits for them.
- Starting and ending the walk send no message. A visitor is told that they have nothing more to do if their round was called off or someone else answered for its last door, unless they've reported on every door that they knew of.
- The *sent way* is the last door's way home in the round as a plan last sent it. A visitor's own reports bring no message, so they don't change it.
- A plan warns each volunteer who is still walking home and has a closed street anywhere on the sent way or on their door's way home, whenever it closed, and even if they've since withdrawn or need help. Warnings are ordered by the volunteer's number. Each names the sent way's closed streets and then the other's, each once and in walking order.
- A warning gives the shortest open route from the door to their home, even if it's longer than they offered. That becomes their way home, timed from the same plan even if it's the same way, and is then the only one that's watched.
- If there's no open route, the warning says so, and that ends the walk and its warnings. Their answer stands, and they aren't named as silent. But their offer is withdrawn, so only a new offer brings them back.
