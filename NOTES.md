# Notes

## Open questions about the spec
None.

## Rules that must always hold
1. We count as safe only on our own word or a visitor's report.
2. Until we're reached, exactly one volunteer or the coordinator has us, and we're on the list of unreached homes.
3. If our volunteer goes silent, we're handed on.
4. If we asked to be checked early, we go first. We head each round, and don't wait for a call or a knock that's due because a new round took on ordinary doors.
5. Nobody is sent along a street that's marked closed, on any route or way home of a round. After a plan, nobody who is walking home has a closed street on the way home that they were last sent, in a round or a warning.
6. If the phone doesn't reach us, someone is sent to knock, or the coordinator is shown that it's up to them.
7. A volunteer is asked for little, and only while they're safe themselves: a few calls in a language that they speak, or one round if they offered to walk. No round, with its way home, is longer than twice that offer, or has more doors than the policy allows.
8. Nobody is given a task, or found silent, while they're walking home. In the rules above, they count as busy.
9. Once a need for help is accepted for a building, every household there is listed as needing help. An answer for a building changes no answer at another place, and a "safe" replaces none but the named household's.

## Other rules
These are the ones that SPEC.md and README.md don't give. The numbers are the default policy's.

### Answers and offers
- Anyone who says that they saw a household gives a visitor's report, whether or not they were sent. The daemon has to tell that apart from hearsay.
- Word that a household needs help counts even as hearsay, or if it's older than word that it's safe.
- A household keeps its own need for help if that's dated no earlier than a new one. A report for its building still returns it, and still goes to the others.
- A visitor who lives in a building is heard from only if its answer is taken for their own household. So a "safe" that names a neighbor doesn't bring back one who already has an answer.
- An offer isn't an answer. It takes effect once the household is safe, even by a visitor's report, and replaces any earlier offer or what was said at sign-up.

### Silence
- A report earns time from its own date, or from the next plan if it's dated ahead.
- A silent volunteer stays safe, and is named once. An answer that they bring late for someone else still counts.

### Misses
- A miss counts only from whoever has the household, and gives it back to the coordinator until its next try. It doesn't name its task, so one that's held up until its volunteer has the household again counts as the new try.
- A miss with the same household, reporter, kind and date as one that has been counted is refused as `already_counted`.
- The coordinator's miss is of the kind that they say.
- A visitor's miss is taken to be about the phone if it's a `dead_line`, or a `no_answer` that's dated no later than the last failed call.
- An unanswered call is tried again after 10 minutes, and a knock after an hour. The wait starts at the miss's date, but no sooner than its volunteer was given the household. A miss that's dated ahead counts as made at the next plan, and word of an older one shortens no wait.

### Who goes next, and with whom
- Among early households, and then among the rest, those with fewer failed knocks go first, then those that the phone can't reach, then those that share no language with any caller on duty, then those with fewer failed calls, and then those who signed up first.
- Language tags match whole, in either case, so "ES" is "es" and "es-MX" isn't. A blank tag is a language like any other.
- A call goes to whoever would get to it soonest. A round's first door goes to someone who shares a language if possible, then to someone who's free, and then to the nearest.
- A caller gets a new list on finishing the last. Only an early household joins a list that's under way, and it may push ordinary calls off.
- Others are checked while an early household waits for its next try. Lists aren't shared out again, so it may be third on one while a new caller starts on ordinary households.

### Rounds
- Streets can be walked both ways. Homes at the same place can visit each other whatever is closed, and a home at a place that's on no street can only be visited from there.
- Each door has the shortest open route from the door before, or from home, and a shortest open way home. The first door's way home is its route backwards.
- Once a plan has chosen a visitor and a first door, it adds doors until the round is full or none fits, and only then goes on to another household.
- A household fits, whatever its language, if it's due a knock, has no volunteer, is within 200 meters' walk of the last door, and would keep the length within twice what the visitor offered. The nearest to the last door is added, with ties in the order of the unreached list.
- No ordinary household is added while an early one that this visitor could call or knock for is due and has no volunteer, whether or not it fits.
- A visitor's own report on the first door that's left puts its route behind them. Any other door that's crossed off is walked past: its route joins the front of the next door's, or is dropped if there's no next.
- They aren't sent what's left of a round if their own reports have already left them with just that.
- A round is called off if a street closes on the route or the way home of any door that's left, if its visitor needs help, or if their new offer doesn't cover half its length. Its households go back to the coordinator.

### The walk home
- The door that a visitor last reported on goes by when the reports came, and not by their dates. It may be one that was already crossed off. In a report for a building, it's the last of theirs that the answer is taken for.
- Once a round's last door has been crossed off, a later answer doesn't start the walk again or move it.
- A plan at or after a walk's end finds its visitor home, so a route of no length holds nobody up. If the clock goes back to before the walk's start, it's counted from the new time.
- Starting and ending the walk send no message. A visitor is told that they have nothing more to do if their round was called off or someone else answered for its last door, unless they've reported on every door that they knew of.
- A visitor who is walking home is warned whenever the street closed, and even if they've since withdrawn or need help.
- A warning's route may be longer than they offered. It's timed from that plan, even if it's the way that they were already on.
- A warning with no route ends the walk and its warnings. Its visitor isn't named as silent.
