# Neighborhood Phone Tree
A library for a messaging daemon in C. It decides who should call or visit whom after a storm, hands on a silent caller's list, and tracks every household to an answer. The daemon keeps the messages and the clock.

Every household starts with the coordinator. Each one that says it's safe becomes a caller, and gets up to three others who share a language. Two unanswered calls, or a dead line, lead to a knock by a neighbor who has offered to walk. After three unanswered knocks, or if nobody can get there, the household is shown to the coordinator as *stranded*.

## Try it
```sh
stet release phonetree.stet --lib c -o out
cc -O2 -iquote out hosts/c/demo.c out/phonetree_rt.c out/libphonetree.a -pthread -o out/demo
out/demo
```
[hosts/c/demo.c](hosts/c/demo.c) is the caller to start from. It plays one morning, which begins:
```text
8:00 Ada texts that she's safe.
     to Ada: please call Eve, Ben, Cruz
8:02 Cruz texts that he's safe.
     to Ada: please call Eve, Ben
     to Cruz: please call Diaz, Fox
```

## Calling it
Each name below begins with `phonetree_Tree_`, and out/phonetree.h describes them all.

| When | Call |
|-|-|
| To begin | `new`, with the streets and a policy such as `phonetree_default_policy()`, and then `sign_up` for each household |
| A household is safe or needs help | `report_answer` |
| A call or a knock fails | `report_miss` |
| Someone offers to call or walk, or withdraws | `report_offer` |
| A street closes or opens | `close_street`, `open_street` |
| **After any of those, and once a minute** | `plan`. Send each assignment that it returns, which replaces that volunteer's last one |
| The coordinator wants the picture | `unreached`, `needing_help` |
| Someone asks | `task_of`, `answer_of`, `route` |

- Households, places and streets go by your own numbers. A street is one or more stretches, each between two places and with its length. Give homes that are partway along a street their own place, so that closing it cuts them off.
- Times and durations are in microseconds. The defaults are in [policy.stet](policy.stet).
- A report that's refused says why, and changes nothing.
- Free each result with its `phonetree_drop_` function, and use a tree from one thread at a time.
- Text that isn't UTF-8, an unknown `kind` or an impossible time aborts the process, unless the call is inside `phonetree_TRY`.
- A tree lives in memory, and the same calls always give the same results. To recover from a restart, log your calls, including each `plan`, and make them again without sending anything.

In simulated storms, a plan took 0.2 ms on average for 500 households, 2 ms for 2,000 and 8 ms for 5,000.

## What's proved
- A household is safe only by an answer that the daemon reported as its own word or a visitor's. An answer from before a need for help can't undo that need.
- The list of unreached homes has every household that has no answer, and no other. Each is in the task of the one volunteer that its row names, or else of none and with the coordinator.
- No route that a volunteer has or is sent includes a closed street, and a street stays closed until it's opened.
- Early households head each caller's list and the list of unreached homes. After a plan, none that's due a call is waiting while someone who could make it is free or has an ordinary call.
- A volunteer with a task is safe. A caller is willing, and has no more calls than the policy allows.
- A plan leaves nothing with a volunteer whom it finds overdue, and has a message for everyone whose task isn't what they were last told. Working out who's overdue is only tested.

That a route is no longer than its visitor offered is checked each time that one is given out.

## What's only tested
Matching languages, the waits between tries, the step from calls to knocks, putting early households first for a knock, who is stranded, and that a route is the shortest and joins up. Besides examples, random storms check these against a plain record of the reports and messages, and check that each storm ends with every home answered or stranded. Routes are compared with a plain search. test/hosts.sh runs the callers in hosts/c/, one of which plays a storm on 2,000 households.
