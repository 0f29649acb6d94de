# Notes

## Rules that must always hold
1. A juror is never on two open panels, or twice on one.
2. A draw gives exactly the number needed, or it's refused with the number that it could choose among. Each `DRAW` and `EXTEND` is a draw.
3. A juror is never drawn, or put back on a panel, before their deferral date, or once they've been recorded as serving, whether that was before or after their panel closed.
4. Nobody drops out of the pool: a juror who is sent back, isn't chosen or has reached the deferral date can be drawn again, for any trial that hasn't drawn them, until they're recorded as serving.
5. No juror is ever drawn twice for one trial, however they left its panel. Putting them back isn't a draw.
6. A juror is only ever put back on a panel, or recorded as serving for it, if it drew them and they aren't on another open one.
7. A refused request changes nothing, so one that lists several jurors is done for all of them or for none.
8. The seed and the log give every panel again, member for member and in the same order, whatever the clerks did at the same time.
9. What a clerk was told is done stays done, through a crash or a power cut.
10. Terms and logs that an earlier build wrote still load and replay, with the same panels.
11. Two commands that are joined by just a carriage return are never carried out as one.

## Other rules
- Juror IDs and panel names are compared exactly. A panel's name can't be used again, even after it's closed.
- Jurors can be summoned at any time in the term.
- `log-full` comes before any other reason to refuse a well-formed request. After it, `EXTEND` gets the first that applies of `no-such-panel`, `panel-closed`, `already-drawn` and `too-few`, and `DRAW … FOR` the first of `panel-exists`, `no-such-panel` and `too-few`.
- `RESEAT` takes a juror who was excused or deferred off the panel, even if they've since been on other panels and come back. `no-such-panel` and `panel-closed` come before any reason about a juror, and `not-drawn` before any other about the same juror.
- A late `SERVE` changes no panel, and works whichever build closed it. A juror who can't be recorded gets the first that applies of `already-served`, `not-on-panel` and `on-panel`.
- A deferral replaces any earlier one, even with an earlier date, and its date can't be before today. Deferring to today cancels it, and still takes the juror off an open panel.
- A repeated `DEFER` that names its panel does so even after its date has passed. Once the juror has been recorded as serving, it gets `already-served`.
- A request's date is the court's date when the server starts on it, by that machine's clock and the `--zone` that it was last started with. If the clock is set back to before a deferral date, that deferral holds again.
- A line that's cut off by a lost connection isn't run, and whole lines that were still waiting may not be.
- In a log that's replayed, any carriage return between a request's words counts as a space.
