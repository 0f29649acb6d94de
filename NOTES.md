# Notes

## Open questions
- **Who may connect?** SPEC.md names no sign-in, so there is none. Anyone who can reach the port acts as a clerk, and the log doesn't say who sent a request. Keep the port on the court's own network.
- **Is it acceptable that draws can be predicted?** SPEC.md has the seed announced at the start of term, so anyone who knows the pool can work out the next panel. A clerk could steer one by first drawing a panel that nobody needs, or by summoning or deferring someone. Each of those shows in the log, but none is prevented. Announcing only a hash of the seed until the term ends would keep outsiders from predicting.
- **Does an excusal ever last for the whole term?** SPEC.md says that excusals return jurors to later draws, so here none does. A long deferral keeps someone out for the term.

## Rules that must always hold
1. A juror is never on two open panels, or twice on one.
2. A draw gives exactly the number asked for, or it's refused with the number available and the pool is unchanged.
3. A deferred juror is never drawn before the deferral date.
4. A juror who has served is never drawn again this term.
5. Nobody drops out of the pool: a juror who is sent back, isn't chosen or has reached the deferral date can be drawn again.
6. The seed and the log give every panel again, member for member and in the same order, whatever the clerks did at the same time.
7. What a clerk was told is done stays done, through a crash or a power cut.

## Other rules
- Juror IDs and panel names are compared exactly. A panel's name can't be used again, even after it's closed.
- A request that lists several jurors is done for all of them or for none.
- Jurors can be summoned at any time in the term.
- A deferral replaces any earlier one, even with an earlier date. Its date can't be before today, and deferring to today cancels it.
- A request's date is the court's date when its line arrived. If the clock is set back to before a deferral date, that deferral holds again.
- A line that's cut off by a lost connection isn't run.
- Refused requests change nothing, so they aren't in the log.
- A replay shows that a log agrees with the seed. It doesn't show that the log is the one that the server wrote, since nothing signs it. Compare its panels with the court's own records.
