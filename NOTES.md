# Notes

## Open questions about the spec
- **Does every reached neighbor become a caller?** We assume so, if it's safe, has a phone and didn't decline at sign-up. Nobody is sent out on foot without offering.
- **What if a household answers that it isn't safe?** It's no longer unreached, and goes on the coordinator's list of those who need help. Volunteers aren't sent to it.
- **Who is a visitor?** Anyone who says that they saw the household, whether or not they were sent. The daemon has to tell that apart from hearsay.
- **How far does "go first" go?** An early household pushes ordinary calls off a list, but doesn't turn back a visitor who has set out.

## Rules that must always hold
1. We count as safe only on our own word or a visitor's report.
2. Until we're reached, exactly one volunteer or the coordinator has us, and we're on the list of unreached homes.
3. If our volunteer goes silent, we're handed on.
4. If we asked to be checked early, we go first.
5. Nobody is sent along a street that's marked closed.
6. If the phone doesn't reach us, someone is sent to knock, or the coordinator is shown that nobody can be.
7. A volunteer is asked for little: a few calls in a language that they speak, or one walk that they offered, and only while they're safe themselves.
