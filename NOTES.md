# Notes

## Open questions
None. README.md's limits say how the earlier ones were settled.

## Rules that must always hold
1. A juror is never on two open panels, or twice on one.
2. A draw gives exactly the number needed, or it's refused with the number that it could choose among and the pool is unchanged. Each `DRAW` and `EXTEND` is a draw.
3. A deferred juror is never drawn before the deferral date.
4. A juror who has been recorded as serving, before or after their panel closed, is never drawn again this term.
5. Nobody drops out of the pool: a juror who is sent back, isn't chosen or has reached the deferral date can be drawn again, for any trial that hasn't drawn them, until they're recorded as serving.
6. The seed and the log give every panel again, member for member and in the same order, whatever the clerks did at the same time.
7. What a clerk was told is done stays done, through a crash or a power cut.
8. A juror is only ever recorded as serving for a panel that drew them, and never while they're on another open one.
9. Terms and logs that an earlier build wrote still load and replay, with the same panels.
10. No juror is ever drawn twice for one trial, however they left its panel.

## Other rules
- Juror IDs and panel names are compared exactly. A panel's name can't be used again, even after it's closed.
- A request that lists several jurors is done for all of them or for none.
- `SERVE` on a closed panel records jurors who were still on it when it closed, even if they've since been deferred, or been on other panels and come back. It changes no panel. That goes for panels that an earlier build closed too.
- If it's refused, the reply names the first juror in the line who can't be recorded, with the first reason that applies of `not-on-panel` (when it closed), `already-served` (since then, for any panel) and `on-panel` (another that's open now).
- A deferral takes a juror off an open panel whatever its date, even today's, and the reply then names that panel.
- `EXTEND` is refused with the first that applies of `no-such-panel`, `panel-closed`, `already-drawn` and `too-few`, and `DRAW … FOR` with the first of `panel-exists`, `no-such-panel` and `too-few`. As for any request, `log-full` comes before those.
- Jurors can be summoned at any time in the term.
- A deferral replaces any earlier one, even with an earlier date. Its date can't be before today, and deferring to today cancels it.
- A request's date is the court's date when the server starts on it, by that machine's clock and the `--zone` that it was last started with. If the clock is set back to before a deferral date, that deferral holds again.
- A line that's cut off by a lost connection isn't run, and whole lines that were still waiting may not be.
- Refused requests change nothing, so they aren't in the log.
