# Notes

## Open questions
A repeated `DEFER` names its panel again until that closes, or the juror gets another date or joins a panel. The ticket for that doesn't mention two cases. Are these right?
- **The juror has since been recorded as serving,** by a late `SERVE` for an earlier panel. It's `ERR already-served juror`, as for any deferral, since a deferral would bring them back to the pool (rule 4). So that reply doesn't say which courtroom to tell.
- **The date has since passed,** as when a deferral to today is sent again after midnight. It still gets `OK off-panel panel` and is logged, where any other deferral to that date gets `date-past`.

## Rules that must always hold
1. A juror is never on two open panels, or twice on one.
2. A draw gives exactly the number needed, or it's refused with the number that it could choose among and the pool is unchanged. Each `DRAW` and `EXTEND` is a draw.
3. A deferred juror is never drawn, or put back on a panel, before the deferral date.
4. A juror who has been recorded as serving, before or after their panel closed, is never drawn again this term, or put back on a panel.
5. Nobody drops out of the pool: a juror who is sent back, isn't chosen or has reached the deferral date can be drawn again, for any trial that hasn't drawn them, until they're recorded as serving.
6. The seed and the log give every panel again, member for member and in the same order, whatever the clerks did at the same time.
7. What a clerk was told is done stays done, through a crash or a power cut.
8. A juror is only ever recorded as serving for a panel that drew them, and never while they're on another open one.
9. Terms and logs that an earlier build wrote still load and replay, with the same panels.
10. No juror is ever drawn twice for one trial, however they left its panel. Putting them back isn't a draw.
11. A juror is only ever put back on a panel that drew them.
12. A refused request changes nothing.
13. Two commands that are joined by just a carriage return are never carried out as one.

## Other rules
- Juror IDs and panel names are compared exactly. A panel's name can't be used again, even after it's closed.
- A request that lists several jurors is done for all of them or for none.
- `SERVE` on a closed panel records jurors who were still on it when it closed, even if they've since been deferred, or been on other panels and come back. It changes no panel. That goes for panels that an earlier build closed too.
- If it's refused, the reply names the first juror in the line who can't be recorded, with the first reason that applies of `already-served` (this panel drew them, and they've served for any), `not-on-panel` (when it closed) and `on-panel` (another that's open now).
- A deferral takes a juror off an open panel whatever its date, even today's, and the reply then names that panel.
- `EXTEND` is refused with the first that applies of `no-such-panel`, `panel-closed`, `already-drawn` and `too-few`, and `DRAW … FOR` with the first of `panel-exists`, `no-such-panel` and `too-few`. As for any request, `log-full` comes before those.
- `RESEAT` is refused with `no-such-panel` or `panel-closed`, or else for the first juror in the line who can't be put back. `not-drawn` comes before any other reason about that juror.
- `RESEAT` refuses a juror who is on another open panel (`on-panel`), has been recorded as serving for any panel (`already-served`) or is deferred to a later date (`deferred`).
- `RESEAT` takes a juror who was excused or deferred off the panel, even if they've since been on other panels and come back. Any deferral must have ended or been canceled.
- Jurors can be summoned at any time in the term.
- A deferral replaces any earlier one, even with an earlier date. Its date can't be before today, unless it's a repeat that names a panel, and deferring to today cancels it.
- A request's date is the court's date when the server starts on it, by that machine's clock and the `--zone` that it was last started with. If the clock is set back to before a deferral date, that deferral holds again.
- A line that's cut off by a lost connection isn't run, and whole lines that were still waiting may not be.
- `carriage-return` is only for a clerk's line. In a log that's replayed, any carriage return between a request's words counts as a space.
- Refused requests aren't in the log.
