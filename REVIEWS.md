# Reviews

## 2027-01-08, at 426fd16
Two bugs were found. Everything here was seen through a caller in C, against the released library.

Times are minutes, and the policy is the default. Unless a case says otherwise, everyone speaks "en", and household 1, at place 0, says at 0 that it's safe, and offers to call and to walk 700 m.

*The loop* is the neighborhood of `tree_with_doors` in tests/helpers.tests. Street 1 joins places 0 and 1 (500 m), 2 joins 1 and 2 (100 m), 3 joins 2 and 3 (200 m), and 4 joins 3 and 0 (550 m). Households 2 (place 1), 3 (place 3), 4 (place 2) and 5 (place 1) have no phone. The plan at 0 sends 1 to 2, 5, 4 and 3, and home by street 4.

### Bug 1: a visitor isn't warned when the way home that they were sent closes
**Input.** A city block: street 1 joins places 0 and 1 (200 m), 2 joins 1 and 2 (300 m), 3 joins 2 and 3 (200 m), and 4 joins 3 and 0 (300 m). Households 2 and 3 are both at place 2, and have no phone.
1. The plan at 0 sends 1 to 2 and 3. The last door's way home, which is the one that README.md says to send and that the demo sends, is by streets 3 and 4.
2. At 9, `report_building` names 3, with 1's report as a visitor that it's safe. It returns 3, 2. Plan at 9.
3. Street 4 closes. Plan at 10.

**Right answer.** A warning for 1 that names street 4, with the route by streets 2 and 1. Rule 9 says that nobody who is walking home has a closed street on the way that they were last given, and SPEC.md that nobody is sent along one. Naming 2 in step 2, which is the same news, does bring that warning.

**What it did.** The plan at 10 is empty, so 1 walks on toward the closed street. If street 1 closes instead, 1 is warned, though it isn't on the way home that they were sent.

It isn't rare. On a 10 by 10 grid of equal blocks, listed in random order, with a random home, a random building of two flats and a random street of the sent way closed, 417 of 1,000 visitors got no warning. With the streets listed row by row, all were warned.

These also leave a closed street on the only way home that 1 was sent, and never name it:
- **A round that's called off.** On the same block, 1 reports seeing 2 safe at 9, by `report_answer`, and there's a plan. Street 4 closes. The plan at 10 tells 1 that there's nothing more to do, and has no warning. On the loop it's the same if 1 sees 2, 5 and 4 in turn, and street 4 closes at 14.
- **Two reports that cross.** On the loop, 1 sees 2 at 9, 5 at 10, 4 at 13 and 3 at 17, but the report on 4 comes just after the one on 3. There's a plan after each. Street 4 closes, and the plan at 18 is empty. With the reports in order, it warns of street 4.

NOTES.md does say which door a visitor walks home from, and the library follows that. It's that rule and README.md's advice on what to send that together break rule 9.

### Bug 2: a household that needs a knock because of its language waits behind the calls
**Input.** One street joins places 0 and 1 (100 m). Households 2 to 31 sign up at place 1, have phones, and decline to call. Household 32 then signs up there, has a phone, and speaks only "es". Plan at 0. Every 3 minutes, 1 reports the first household on its list safe by a call, and there's a plan.

**Right answer.** The plan at 0 sends 1 to 32. NOTES.md says that a household that shares no language with any caller on duty gets a knock at once, like one with no phone, and that those who need a knock go before calls. If 32 has no phone, the plan at 0 does send 1 there.

**What it did.** It gave 1 all 30 calls first, and sent 1 to 32 at minute 90.

It happens with a second caller free, and among early households too. Take households 2, 3 and then 4 ("es") at place 1, all with phones, and all early or all not. Household 9 is safe and only calls. The plan at 0 asks 9 to call 2 and 1 to call 3, and leaves 4 with nobody. With no phone, 4 gets 1's visit while 9 makes both calls. `unreached` lists 4 last, with neither `needs_knock` nor `is_stranded`, so the coordinator can't tell that no call will come. (The comment on `needs_knock` leaves language out, but NOTES.md doesn't.)

### For the owner to decide
Each is as the notes or the ticket say, but could hurt someone. All are on the loop.
1. **"Every flat is flooded" misses the flats that were safe earlier.** 1 sees 2's building safe at 9, and 5 offers to walk. At 30 the coordinator sees that 2's building needs help. Only 2 is listed. 5 stays safe, and is sent out to knock when another household signs up. Rule 12 demands that, but otherwise word of a need for help always counts.
2. **An old report on a building makes later households safe.** 1 sees 2's building safe at 9, and 6 then signs up there. The same report, still dated 9, comes again and makes 6 safe. Likewise, after 1 finds nobody home at 5 at minute 10, a report on the building dated 1 makes 5 safe.
3. **A resident's own "everyone here is safe" is taken for that household alone,** though the ticket takes any answer for the building. The call succeeds and returns just 2. This is the open question in NOTES.md.
4. **The list of those who need help can show a message that was never sent.** If 5 texts that its building needs help, 2 is listed with `own_message` too. The coordinator may think that 2 has been heard from.
5. **A visitor who is cut off can go unnoticed.** Streets 1 and 4 close while 1 is on the way to the first door. 1's "nobody home" at 9 is refused, and the plan only tells 1 to stop. Nobody is told that 1 has no way home.
6. **Other visitors who are out get no warning either.** If 1 goes to 3 first and reports at 9, and streets 3 and 4 then close, 1 is cut off, keeps the round, and the plan is empty. If 1 sees 2 at 9 and is found silent at 52, closing street 1 brings nothing.
7. **A visitor's hearsay counts as being at the door.** At minute 1, 1 passes on hearsay that 2's building needs help. The round now starts from there, and street 1, which 1 has only just set out on, is no longer on its route.

The owner has already accepted two other gaps, which are still as described: a "safe" that's dated ahead undoes a need for help, and a clock that goes back and forward again finds a volunteer silent.

### What else was tried
- 10,000 random runs, 1,000 of them with the address sanitizer, on maps with ties, loops, doubled streets and lengths from 0 to 2^32 - 1. They had the largest and smallest ids, extreme policies, misdated reports and batches with no plan between. Answers, refusals of answers, buildings and both lists' households matched a plain record, and new rounds' routes matched a plain search. No run aborted, no assignment had a closed street or a call twice, and a second plan at the same time was always empty.
- Size. An answer for a building of 15,000 took 34 ms, and a plan that gave out 15,000 calls took 7 s, in line with README.md. With every phone down and offers of any distance, `unreached` took 1 s for 5,000 homes on 4,900 places, 16 s for 20,000 on 19,600, and 34 s for 5,000 on 90,000 (0.3 s with offers of 1,500 m). README.md gives no time for it. The slow cases are far larger than a neighborhood, so they aren't counted as a bug.
