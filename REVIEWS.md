# Reviews
Each describes the library at the commit that it names. Bugs 1 to 4 and cases 1 and 8 have since been fixed, and the owner has accepted case 3.

## 2027-01-08, at 426fd16
Two bugs were found. Everything here was seen through a caller in C, against the released library.

Times are minutes, and the policy is the default. Unless a case says otherwise, everyone speaks "en", and household 1, at place 0, says at 0 that it's safe, and offers to call and to walk 700 m.

*The loop* is the neighborhood of `tree_with_doors` in tests/helpers.tests. Street 1 joins places 0 and 1 (500 m), 2 joins 1 and 2 (100 m), 3 joins 2 and 3 (200 m), and 4 joins 3 and 0 (550 m). Households 2 (place 1), 3 (place 3), 4 (place 2) and 5 (place 1) have no phone. The plan at 0 sends 1 to 2, 5, 4 and 3, and home by street 4.

### Bug 1: a visitor isn't warned when the way home that they were sent closes
**Input.** A city block: street 1 joins places 0 and 1 (200 m), 2 joins 1 and 2 (300 m), 3 joins 2 and 3 (200 m), and 4 joins 3 and 0 (300 m). Households 2 and 3 are both at place 2, and have no phone.
1. The plan at 0 sends 1 to 2 and 3. The last door's way home, which is the one that README.md says to send and that the demo sends, is by streets 3 and 4.
2. At 9, `report_building` names 3, with 1's report as a visitor that it's safe. It returns 3, 2. Plan at 9.
3. Street 4 closes. Plan at 10.

**Right answer.** A warning for 1 that names street 4, with the route by streets 2 and 1. Rule 9 says that nobody who is walking home has a closed street on the way that they were last given, and SPEC.md that nobody is sent along one. Naming 2 in step 2, which is the same news, does bring that warning.

**What it did.** The plan at 10 is empty, so 1 walks on toward the closed street. If street 1 closes instead, 1 is warned, though it isn't on the way home that they were sent.

It isn't rare. On a 10 by 10 grid of equal blocks, listed in random order, with a random home, a random building of two flats and a random street of the sent way closed, 417 of 1,000 visitors got no warning. With the streets listed row by row, all were warned.

These also leave a closed street on the only way home that 1 was sent, and never name it:
- **A round that's called off.** On the same block, 1 reports seeing 2 safe at 9, by `report_answer`, and there's a plan. Street 4 closes. The plan at 10 tells 1 that there's nothing more to do, and has no warning. On the loop it's the same if 1 sees 2, 5 and 4 in turn, and street 4 closes at 14.
- **Two reports that cross.** On the loop, 1 sees 2 at 9, 5 at 10, 4 at 13 and 3 at 17, but the report on 4 comes just after the one on 3. There's a plan after each. Street 4 closes, and the plan at 18 is empty. With the reports in order, it warns of street 4.

NOTES.md does say which door a visitor walks home from, and the library follows that. It's that rule and README.md's advice on what to send that together break rule 9.

### Bug 2: a household that needs a knock because of its language waits behind the calls
**Input.** One street joins places 0 and 1 (100 m). Households 2 to 31 sign up at place 1, have phones, and decline to call. Household 32 then signs up there, has a phone, and speaks only "es". Plan at 0. Every 3 minutes, 1 reports the first household on its list safe by a call, and there's a plan.

**Right answer.** The plan at 0 sends 1 to 32. NOTES.md says that a household that shares no language with any caller on duty gets a knock at once, like one with no phone, and that those who need a knock go before calls. If 32 has no phone, the plan at 0 does send 1 there.

**What it did.** It gave 1 all 30 calls first, and sent 1 to 32 at minute 90.

It happens with a second caller free, and among early households too. Take households 2, 3 and then 4 ("es") at place 1, all with phones, and all early or all not. Household 9 is safe and only calls. The plan at 0 asks 9 to call 2 and 1 to call 3, and leaves 4 with nobody. With no phone, 4 gets 1's visit while 9 makes both calls. `unreached` lists 4 last, with neither `needs_knock` nor `is_stranded`, so the coordinator can't tell that no call will come. (The comment on `needs_knock` leaves language out, but NOTES.md doesn't.)

### For the owner to decide
Each is as the notes or the ticket say, but could hurt someone. All are on the loop.
1. **"Every flat is flooded" misses the flats that were safe earlier.** 1 sees 2's building safe at 9, and 5 offers to walk. At 30 the coordinator sees that 2's building needs help. Only 2 is listed. 5 stays safe, and is sent out to knock when another household signs up. Rule 12 demands that, but otherwise word of a need for help always counts.
2. **An old report on a building makes later households safe.** 1 sees 2's building safe at 9, and 6 then signs up there. The same report, still dated 9, comes again and makes 6 safe. Likewise, after 1 finds nobody home at 5 at minute 10, a report on the building dated 1 makes 5 safe.
3. **A resident's own "everyone here is safe" is taken for that household alone,** though the ticket takes any answer for the building. The call succeeds and returns just 2. This is the open question in NOTES.md.
4. **The list of those who need help can show a message that was never sent.** If 5 texts that its building needs help, 2 is listed with `own_message` too. The coordinator may think that 2 has been heard from.
5. **A visitor who is cut off can go unnoticed.** Streets 1 and 4 close while 1 is on the way to the first door. 1's "nobody home" at 9 is refused, and the plan only tells 1 to stop. Nobody is told that 1 has no way home.
6. **Other visitors who are out get no warning either.** If 1 goes to 3 first and reports at 9, and streets 3 and 4 then close, 1 is cut off, keeps the round, and the plan is empty. If 1 sees 2 at 9 and is found silent at 52, closing street 1 brings nothing.
7. **A visitor's hearsay counts as being at the door.** At minute 1, 1 passes on hearsay that 2's building needs help. The round now starts from there, and street 1, which 1 has only just set out on, is no longer on its route.

The owner has already accepted two other gaps, which are still as described: a "safe" that's dated ahead undoes a need for help, and a clock that goes back and forward again finds a volunteer silent.

### What else was tried
- 10,000 random runs, 1,000 of them with the address sanitizer, on maps with ties, loops, doubled streets and lengths from 0 to 2^32 - 1. They had the largest and smallest ids, extreme policies, misdated reports and batches with no plan between. Answers, refusals of answers, buildings and both lists' households matched a plain record, and new rounds' routes matched a plain search. No run aborted, no assignment had a closed street or a call twice, and a second plan at the same time was always empty.
- Size. An answer for a building of 15,000 took 34 ms, and a plan that gave out 15,000 calls took 7 s, in line with README.md. With every phone down and offers of any distance, `unreached` took 1 s for 5,000 homes on 4,900 places, 16 s for 20,000 on 19,600, and 34 s for 5,000 on 90,000 (0.3 s with offers of 1,500 m). README.md gives no time for it. The slow cases are far larger than a neighborhood, so they aren't counted as a bug.

## 2027-01-08, again, at d1504bf
Two more bugs were found, both milder than those above, which are still open. This review looked where that one didn't, with the same defaults, and again through callers in C against the released library.

### Bug 3: a resident who reports their building safe, as README.md says to, doesn't become a caller
**Input.** One street joins places 0 and 1 (100 m). Households 1 and 2 are at place 0, and 3 (early) and 4 are at place 1. All have phones, and nobody has answered or offered. At 0, household 1 texts that everyone in its building is safe in the lobby. README.md says "If a resident saw everyone, report that as their `visit`", so `report_building` names 1, safe, with 1 as the visitor. It returns 1, 2. Plan at 0.

**Right answer.** The plan asks 1 to call 3 and 4. Household 1 has itself told the daemon that it's safe. SPEC.md turns reached neighbors into callers, README.md says that each one that says it's safe becomes one, and the ticket only holds back "the others". Reported as 1's own message, the same text does make 1 a caller, but leaves 2 unreached.

**What it did.** The plans at 0 and at 600 are empty, and 3 and 4 are shown as stranded. So the ticket's own example, the lobby, doesn't start the tree.

The library follows the note on a household that "has only been seen by a visitor", though here the visitor is that household. A daemon gets the right answer if it also reports 1's own message, but nothing tells it to.

### Bug 4: a restart takes five minutes if many homes are cut off
**Input.** A 70 by 70 grid of 40 m blocks, with 5,000 households at random places, which is the largest storm in README.md. A flood closes every street across the middle, and every line on the far side is dead. A tenth of the near side's lines are dead too. A tenth of the households are early, and a tenth offer to walk 1,500 m once they're safe. Ten walkers on the near side start it off. Each minute, a third of those with a task report on one household, with a plan after each report. After 61 minutes and 5,316 plans, 2,525 homes are stranded and the rest are safe. Then make the same calls again, which is README.md's way to recover from a restart.

**Right answer.** Seconds. With no flood, the storm has 5,551 plans, and they take 4 s in all.

**What it did.** The plans took 275 s in one run and 304 s in another, and a daemon that's recovering can hand out no work for that long. For 2,000 households it was 32 s, against 0.5 s with no flood.

Each plan is within the worst time that README.md gives, but that time isn't rare here. Once the storm is over, a plan with nothing to do still takes 0.25 s, so each further hour adds 15 s to a restart. Live, the daemon keeps up: the busiest minute had 34 s of planning.

### For the owner to decide
These go on from the seven above. Each follows the notes or a test, but could hurt someone.

8. **A late "safe" can take a flat in a flooded building off the list of those who need help.** On the loop, 5 says at 2 that it needs help. At 30 the coordinator sees that 2's building needs help, which returns just 2, so 5's need keeps its old date. A held-up "safe" from 5, dated 10, is then accepted, and only 2 is listed.
9. **A need for help is refused if its reporter hasn't signed up.** On the loop, a passer-by that the daemon numbers 99 sees that 2 needs help. That's refused as `unknown_household`, and nobody is listed. A test asks for this, but NOTES.md says that such word "always counts". Neither it nor README.md says to report a stranger's word as the coordinator's.
10. **A held-up failed call can count as a knock that nobody made.** 1 has only said that it's safe, and is asked at 0 to call 2, which is early and 100 m away. At 5, 1 offers to walk instead of calling, and is sent there. Its "no answer", dated 3, then arrives, and counts as a knock though it's dated before the visit was given. 1's real "nobody home" at 7 is refused, and 2 isn't tried again until 63.
11. **A caller who is working can be found silent.** 1 is asked at 0 to call 2, 3 and 4, and rings 2, which texts the daemon itself at 14. There's a plan. 1's report on 2 at 15 is accepted but earns no time, and 1 is named as silent at 20. It does earn time if there's no plan between, but README.md says to plan after each report. Likewise, a caller who is given an early household at 19 is silent at 20, and their "dead line" for it at 21 is refused.
12. **A household whose line is dead becomes a caller.** The coordinator finds 1's line dead, and 1 then texts that it's safe from a borrowed phone, as Fox does in the demo. 1 is given an early household, which waits 20 minutes for the silence.
13. **A dead line is for good.** If 2's line is dead at 1 because the network is down, and nobody walks, 2 is still stranded at 600 with a caller free. There's no way to say that the phones are back.
14. **An early knock can wait while a walker starts on an ordinary door.** Early households 2 and 3 have no phone. Walker 1 can reach both, and walker 9 only 2 and the ordinary 4. The plan sends 1 to 2, since 1 is nearer, and 9 to 4, and 3 waits. Sending 9 to 2 and 1 to 3 would have put both first.
15. **A visitor who never reports isn't named while closures keep changing their round.** On the loop, streets 1 and 4 take turns to be closed, changing every 30 minutes. After three hours without a word, 1 is still being sent rounds.

### What else was tried
- 4,000 random storms, seen only through the messages, with three languages, late and repeated reports, and streets that close and reopen. Each household's holder matched the messages, the unreached list was in the notes' order, warnings' routes were the shortest, no "stop" was needless, and every storm ended with each home answered or stranded.
- 400 of those were replayed in another process, with the address and leak sanitizers, each call on a new thread, the tree moved in memory between calls, and the streets and language tags overwritten and freed after use. The results were the same, with no report from a sanitizer.
- About 2,000 memory limits under `phonetree_TRY`. Each run returned or stopped cleanly.
- Policies with no real limit on a list or a round. A round of 2,000 doors took 0.1 s to make and 0.6 s to answer for as a building. A duration of `INT64_MAX`, for "never", aborts in `new`, as README.md says of an impossible time. It doesn't give the limit, which is 2^60.
- The header lists 15 of the Tree's claims as "not proved", such as that a street stays closed. They're the `every method` claims. `stet prove` did refuse a scratch copy in which `sign_up` opens a street, so the label seems only to mislead.
