# Notes

## Open questions
- **Who may connect?** SPEC.md names no sign-in, so there is none. Anyone who can reach the port acts as a clerk, and the log doesn't say who sent a request. Such a caller can also end the term, by filling the log, or hold every connection for 12 hours. Keep the port on the court's own network.
- **Is it acceptable that draws can be predicted?** SPEC.md has the seed announced at the start of term, so anyone who knows the pool can work out the next panel. A clerk could steer one by first drawing a panel that nobody needs, or by summoning or deferring someone. Each of those shows in the log, but none is prevented. And whoever gives out IDs can find one with the lowest ticket in under a second, which looks like any other summons. Announcing only a hash of the seed until the term ends, and taking out `SEED`, would stop those who don't know it.
- **Does an excusal ever last for the whole term?** SPEC.md says that excusals return jurors to later draws, so here none does. So someone who was excused from a case can be drawn for that case's next panel. A long deferral keeps someone out for the term.
- **Should the log be signed?** A replay shows that a log agrees with the seed, and not that the server wrote it. One still matches with its last draws dropped, a panel renamed, or a date changed or a deferral removed where no panel depends on it. For now, compare it with the court's own records. The server could instead give each clerk a running hash of the log.
- **Should a mistake in `SERVE` or `CLOSE` be correctable?** Both are final. If a `SERVE` is refused for a mistyped ID and the `CLOSE` after it runs, the chosen jurors go back to the pool and can be drawn while they sit. Deferring them is the only cure. `SERVE` could instead be allowed on a closed panel, for those who haven't been drawn since.
- **Should a deferral take a juror off an open panel?** It does, even a deferral to today that was only meant to cancel one, and that panel's clerk isn't told. The juror can then be drawn for another, and `PANEL` lists them on both, though `MEMBERS` doesn't. It could instead be refused until they're excused.
- **What should happen when the log is full?** SPEC.md has no limit, but the log is kept in memory. Once it's full nothing can change, and open panels can't be closed. Nine draws of a whole pool of 100,000 fill it, where 1,500 panels of 60 use under a third. A limit on a panel's size would make that harder to do by accident.

## Rules that must always hold
1. A juror is never on two open panels, or twice on one.
2. A draw gives exactly the number asked for, or it's refused with the number available and the pool is unchanged.
3. A deferred juror is never drawn before the deferral date.
4. A juror who has served is never drawn again this term.
5. Nobody drops out of the pool: a juror who is sent back, isn't chosen or has reached the deferral date can be drawn again.
6. The seed and the log give every panel again, member for member and in the same order, whatever the clerks did at the same time.
7. What a clerk was told is done stays done, through a crash or a power cut.

## Other rules
- Juror IDs and panel names are compared exactly. A panel's name can't be used again, even after it's closed.
- A request that lists several jurors is done for all of them or for none.
- Jurors can be summoned at any time in the term.
- A deferral replaces any earlier one, even with an earlier date. Its date can't be before today, and deferring to today cancels it.
- A request's date is the court's date when the server starts on it, by that machine's clock and the `--zone` that it was last started with. If the clock is set back to before a deferral date, that deferral holds again.
- A line that's cut off by a lost connection isn't run, and whole lines that were still waiting may not be.
- Refused requests change nothing, so they aren't in the log.
