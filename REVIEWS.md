# Reviews

## 2027-01-07, of d3de5ee (after `RESEAT`)

**No bug found.**

### What I tried, on the built server
- 54,000 random requests in 150 terms, against a separate model written from README.md and NOTES.md. The terms went through three earlier builds, upgrades, kills and changes of date (by `--zone`), with odd seeds and names such as `FOR` and `OK`. Every reply, log and replay agreed.
- Sixteen clerks at once, killed or stopped while busy, 20 times. Each confirmed request was in the log, and the log replayed.
- The edges of sizes, dates and the line's length, stray bytes, a bad line in a long batch, and a half-closed connection. README.md's examples.
- With 100,000 jurors: 600 clerks drawing at once, 1,400 draws in one batch, a stop partway through a batch, and twenty 4 MB batches at once.
- Full logs of 900,000 entries and of 333,000 panels. Each restarts in under 2 s, replays in under 6 s and stays under 600 MB.
- Data files that were cut short, altered, removed or unable to grow, a folder replaced while in use, a second server through a link, and a wrong seed. Logs that were piped, doubled, empty or had CR LF.

### For the owner to decide
I saw each of these. None is a wrong answer by the rules as they stand, but each could hurt someone. The seed is `spring`, and the small cases begin with `SUMMON A B C D E F G H` and `DRAW lee 3`, which gives G, C and B.

1. **A `RESEAT` that's sent again can undo a later strike.** `EXCUSE lee G`, `RESEAT lee G`, `EXCUSE lee G` and the same `RESEAT lee G` each get `OK`, and G is on the panel. README.md says that a `RESEAT` with no reply can be sent again, and "gets `already-seated` if the first went through". That only holds if the juror hasn't left in between.
2. **A replay takes the log's dates on trust,** even when they go backward. A log that defers A to 2027-03-01, draws A in an entry dated 2027-03-01 and then goes on at 2027-01-07 gets `MATCH`. So a changed date can hide a draw before a deferral ended. Should the replay point out a date that goes back?
3. **Confirmed requests can be lost without the warning that README.md promises.** After `SERVE lee G` got `OK`, I killed the server and cut the journal just before that record. It started in silence, and `JUROR G` gave `on-panel lee`. A cut inside a record does warn. The server can't tell the first kind from a normal crash, so the office would have to compare `LOG` with its own records.
4. **For a moment after the data folder is moved, requests are still confirmed.** I moved it and put a copy in its place, and the first `DRAW` got `OK`, but was saved only in the moved folder. After a restart the panel was missing, with no warning. Three seconds after a move, the reply is `ERR down`. README.md could say to stop the server before moving or copying the folder.
5. **The draw that fills the log gets `log-full` when it's sent again,** and not `panel-exists`, so a clerk who lost the first reply may think that it failed. I saw this with the ninth draw of a whole pool of 100,000. That panel can't be closed, either.
6. **`RESEAT` refuses a juror who is on another panel, has served or is deferred,** as NOTES.md's open questions say. So one who was struck and then drawn elsewhere can't be put back if the first panel closes before the other clerk sends them back. A late `SERVE` refuses them too, and they stay in the pool.

The limits that the owner has already accepted are as README.md gives them: anyone who connects acts as a clerk, a log with its last draws dropped still matches, and I could easily find an ID that was drawn first.

## 2027-01-07, of 4a3aa55 (a second look at the same code)

**No bug found.**

### What I tried, where the review above didn't
- A real midnight in the court's zone, with twelve clerks asking for draws across it and 2,000 deferrals ending. Nobody was drawn early or held late, connections from the day before got the new date, and the log replayed.
- Going back to each of four earlier builds, and then forward again. Each either read the whole term or refused to start, as README.md says, and nothing was lost.
- Upgrading a term of 100,000 jurors and six closed panels of that size from each of those builds (under 0.3 s), and then a late `SERVE`. A new build that's started after an old one's crash, or with a wrong seed, zone or port, leaves the term as the old build can read it.
- Sixty rounds of kills and stops, timed to fall in a start, an upgrade or the last snapshot. SIGINT, SIGHUP and other signals, a handover by `STET_TAKE_OVER` while busy, a copy of a folder in use, and one term's folder inside another's.
- Slow clerks: silent for two minutes, sending a byte at a time, stalled in the middle of a line, and a batch that ran for 48 s and ended in half a line. `LOG` while others wrote. A `LOG` that a stop cut short doesn't replay.
- The largest roll at one juror a line (5 s), panel names that look like URLs, a browser's request, and logs with a byte order mark, in UTF-16 or with a stray last line.

### For the owner to decide
I saw each of these, and the numbers go on from the list above. The cases begin as those do, with G, C and B on `lee`.

7. **If the reply to a `DEFER` is lost, nobody learns which courtroom to tell.** I sent `DEFER G 2027-03-01` and dropped the connection. Sent again, it got a plain `OK`, and not `OK off-panel lee`. Neither `JUROR G` nor the log's entry names the panel, though `MEMBERS lee` no longer has G. README.md doesn't say what to do when a `DEFER` gets no reply.
8. **A carriage return by itself counts as a space, so a command can be summoned as a juror.** `SUMMON I␍SUMMON J␍␊` gets one `OK`, and adds I, J and a juror called `SUMMON`, whom `DRAW cho 8` then drew. A juror can be deferred, but never removed. Should such a line be refused?
9. **README.md's check by hand can give the wrong panel, with no error, if the seed has `%`, `\` or `$`.** Those are allowed in a seed, but the shell and `printf` change them. With the seed `50%off`, the server rightly draws H, B and C, and that command with the seed put in prints B, E and D. A challenger would think that the draw was rigged.
10. **A `SERVE` that's sent again looks as if it had failed.** On an open panel, the second `SERVE lee G` gets `ERR not-on-panel G`, just as for a mistyped ID. `JUROR G` shows `served`, but README.md doesn't say to look there.
11. **A mistyped `--data` begins the term again with the same seed.** It warns as it starts, but clerks see nothing, and once the roll is sent again, `DRAW cho 3` gives G, C and B, who are on `lee` in the real folder. The warning advises `DATA_THERE=1`, which README.md doesn't mention.
12. **`RESEAT` costs more the larger the panel.** On a panel of 100,000, 5,000 lines of one juror each took 14 s, where the same `EXCUSE`s took 0.2 s. That's within README.md's 10 ms each, and no real panel is so large.
