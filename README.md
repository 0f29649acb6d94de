# Jury pool

This is a server from which a court's clerks draw jurors for trials. If a draw is challenged, it lets the court show that nobody chose who was drawn.

A court sits for a period that's called a *term*, and summons a *pool* of residents for it. When a trial needs jurors, a clerk draws a *panel*, which is the group that's sent to the courtroom for the jury to be chosen from. Those who are chosen *serve*, and are finished for the term. The rest go back to the pool, as does anyone who is *excused* or struck from the panel. A juror who is *deferred* can't be drawn until a named date.

The draws are decided by the *seed*, which is a piece of text that the court announces at the start of term. The server carries out requests one at a time, and keeps a *log* of those that it didn't refuse. Anyone with the seed and the log can *replay* the term, and get every panel again.

## One trial, from summons to replay

Build the program, and start a term with the seed `spring`:

    $ stet build
    $ tmp/main serve --listen 127.0.0.1:7000 --data data --seed spring --zone America/Chicago
    listening on 127.0.0.1:7000

It keeps the term in the folder `data`. The first time, it also warns that it's starting with no data, which is right for a new term.

A clerk sends one request on each line, and any client that sends lines will do. Open bash in another terminal, in the same folder, and connect. Here `ask` sends a request and prints its reply.

    $ exec 3<>/dev/tcp/127.0.0.1/7000
    $ ask() { echo "$*" >&3; head -n 1 <&3; }

Summon eight jurors, whose IDs are A to H, and draw a panel of three with the name `lee`. Another courtroom can't then have six, since only five are left.

    $ ask SUMMON A B C D E F G H
    OK
    $ ask DRAW lee 3
    OK G C B
    $ ask DRAW cho 6
    ERR too-few 5

The judge sends B back, and C is chosen. Record that before you close the panel, which returns G to the pool too.

    $ ask EXCUSE lee B
    OK
    $ ask SERVE lee C
    OK
    $ ask CLOSE lee
    OK

Now suppose that the draw is challenged. Save the log, and replay it with the announced seed, which you type when `read -r seed` waits for it.

    $ echo LOG >&3
    $ (read -r ok count; echo "$ok $count"; head -n "$count") <&3 > term.log
    $ read -r seed
    spring
    $ tmp/main replay --seed="$seed" term.log
    lee G C B
    MATCH: 1 panel from 5 requests

The replay drew the same panel, in the same order. Leave the server running for the later examples, or stop it with Ctrl-C.

The rest of this page covers the requests, some harder days in court, looking after the server, and [what's proved](#whats-proved). NOTES.md has the finer rules.

## The protocol

A request is one line of words, and its reply is `OK …` or `ERR reason …`. A client may send up to 4 MB of lines before it reads their replies, which come in order. A refusal doesn't stop the lines after it, so wait for the `OK` to a `SERVE` before you `CLOSE` its panel.

| Request | What it does | After `OK` |
|-|-|-|
| `SUMMON juror…` | Adds jurors to the pool | |
| `DRAW panel size` | Opens a panel with a new name, which begins a trial | Its jurors, in the order drawn |
| `DRAW panel size FOR other` | Opens a panel in the same trial as the panel `other`, which may have closed | Its jurors, in the order drawn |
| `EXTEND panel total` | Draws onto an open panel until `total` have been drawn for it, counting those who have left | The new jurors, in the order drawn |
| `EXCUSE panel juror…` | Sends jurors back to the pool | |
| `RESEAT panel juror…` | Puts jurors back, in their old places, on an open panel that drew them | |
| `DEFER juror yyyy-mm-dd` | Takes a juror off any panel, and out of draws before that date | `off-panel panel`, if it took them off one, or repeats a deferral that did. Tell that courtroom |
| `SERVE panel juror…` | Records who was chosen, which finishes their term. The panel may have closed | |
| `CLOSE panel` | Returns the rest of the panel to the pool | |
| `PANEL panel` | | `open` or `closed`, and its jurors as drawn |
| `MEMBERS panel` | | The jurors who are still on it |
| `JUROR juror` | | `available`, `deferred date`, `on-panel panel` or `served` |
| `TRIAL panel` | | The panels of its trial, in the order opened |
| `AVAILABLE` | | How many could be drawn now for a new trial |
| `AVAILABLE panel` | | How many are now eligible for its trial |
| `SEED` | | The term's seed |
| `LOG` | | A count, and then that many lines |

A *trial* is a group of panels. A juror is *eligible* for it if they're available and none of its panels has ever drawn them, however they left. A trial only draws eligible jurors, and other trials can still draw the rest.

A line ends with a line feed. Tabs and carriage returns count as spaces, except that a line is refused if a carriage return comes straight before any word but the first, since that may be two commands. A carriage return that's followed by a space is just a gap, so it can still join two commands. With ␍ for one, `SUMMON I␍ SUMMON J` summons I, J and a juror called SUMMON.

A juror's ID has up to 32 capitals, digits and hyphens. A panel's name has up to 64 letters, digits and `-_.:/`.

| After `ERR` | Meaning |
|-|-|
| `too-few n` | The draw was refused, because only n jurors are eligible |
| `already-drawn n` | n jurors have been drawn for the panel, and the total isn't above that |
| `already-summoned juror`, `already-served juror`, `no-such-juror juror`, `not-on-panel juror`, `on-panel juror panel`, `not-drawn juror`, `already-seated juror`, `deferred juror date`, `panel-exists panel`, `panel-closed panel`, `no-such-panel panel`, `date-past` | The request doesn't fit the pool as it is |
| `carriage-return` | A carriage return comes straight before a word that isn't the first. Only `line-too-long` and `unknown-command` come before this reason |
| `wrong-arguments`, `bad-juror`, `bad-panel`, `bad-size`, `bad-date`, `repeated-juror juror` | The request is malformed |
| `pool-full` | The term would have over 100,000 jurors |
| `log-full` | The log's entries and the jurors that they list have reached a million in all. The term can still be read, but not changed |
| `unknown-command`, `line-too-long`, `busy`, `down` | The line is blank or isn't a command, it's over 64 KB, the server has no room for the connection, or it can't save. The connection is closed |
| `unconfirmed` | The request may or may not have been saved. The connection is closed |

## When a reply is lost

Apart from `unconfirmed`, an `ERR` means that the line which got it changed nothing. A line that gets no reply may or may not have been carried out.

If a `DRAW` gets `unconfirmed` or no reply, send it again with the same name. It can't draw a second panel, and if it gets `panel-exists`, `PANEL` shows the first. An `EXTEND` can be sent again with the same total, and if it gets `already-drawn`, `PANEL` shows who was added.

Once the log is full, every request that would change something gets `log-full`, and that includes the draw that filled it, if it's sent again. `PANEL` shows that the draw went through.

A `RESEAT` that's sent again gets `already-seated` if the first went through and the juror is still on the panel. But if they were struck again in between, it gets `OK` and puts them back again, so ask the courtroom before you repeat one.

A `DEFER` can be sent again with the same date. If the first took the juror off a panel, it gets `OK off-panel panel` each time, even after a restart, and is logged each time, so the log mustn't be full. That lasts until the panel closes, or the juror is deferred to another date, is drawn or put back on any panel, or is recorded as serving. Early builds didn't save that panel, so repeating a deferral that one of them carried out gets a plain `OK`.

A `SERVE` can be sent again too, whether its panel is open or closed, and gets `already-served` if the first went through. That's the reason for any juror whom the panel drew and who has been recorded as serving, for it or for another.

## When a jury wasn't recorded

If a panel was closed before its `SERVE`, the chosen jurors went back to the pool, and can be drawn for another trial. Send the `SERVE` as soon as you notice. It works for anyone who was still on the panel when it closed, even if they've since been deferred, or been on other panels and come back. The panel stays closed.

It's done for all of the jurors named or for none, and a refusal names the first who can't be recorded:

| After `ERR` | Meaning |
|-|-|
| `already-served juror` | This panel drew them, and they've been recorded as serving, for it or for another |
| `not-on-panel juror` | They weren't on the panel when it closed |
| `on-panel juror panel` | They're now on that open panel, whose clerk has to send them back first |

## When a draw is challenged

Save the log and replay it, as in the first example. The replay needs no server. It prints each panel once, in the order opened, with all of its jurors as `PANEL` lists them. If an entry doesn't match, it prints only `MISMATCH` and the reason, and exits with 1.

There and in the checks by hand below, `read -r seed` waits for you to type the seed. Type it exactly as it was announced, with no quotes added, and don't put it in the command itself, where the shell could change it.

If the log matches, each entry that's dated before the one just above it gets a line between the panels and `MATCH`, and the exit code is still 0:

    WARNING: entry 4 goes back from 2027-03-01 to 2027-01-07

A true log can go back, when the server's clock or zone is put right. But so can one whose dates were changed, to hide that a deferred juror was drawn early. So check the dates of that entry and those above it against the office's own records. False dates that never go back aren't noticed.

A draw can also be checked without this program. Each `DRAW` and `EXTEND` in the log is one draw, and they're numbered from 1 through the term. In the nth, each eligible juror's ticket is the SHA-256 digest of `seed n juror`. It takes those with the lowest tickets, lowest first.

    $ read -r seed
    spring
    $ for j in A B C D E F G H; do echo "$(printf %s "$seed 1 $j" | sha256sum) $j"; done | LC_ALL=C sort | head -3 | cut -c69-
    G
    C
    B

## When a trial needs more jurors

Top up an open panel with `EXTEND`. Its total counts everyone who was ever drawn for the panel, so add the number that you need to the number that `PANEL` lists. For a fresh panel, as after a mistrial, use `DRAW … FOR`. This goes on from the first example:

    $ ask DRAW cho 3
    OK E B A
    $ ask EXCUSE cho B
    OK
    $ ask AVAILABLE cho
    OK 4
    $ ask EXTEND cho 5
    OK G F
    $ ask DRAW cho-2 2 FOR cho
    OK D H
    $ ask TRIAL cho
    OK cho cho-2

The log has the top-up as `EXTEND cho 5 = G F`. To check it by hand, count the log's lines that have an `=`, up to and including that one, which makes it draw 3. Then list who was eligible. C had served, and this trial had already drawn E, B and A, so B is left out though they were back in the pool. Anyone who was deferred or on another open panel would be left out too.

    $ read -r seed
    spring
    $ for j in D F G H; do echo "$(printf %s "$seed 3 $j" | sha256sum) $j"; done | LC_ALL=C sort | head -2 | cut -c69-
    G
    F

## When a juror has to be put back

If a strike is overturned, or the wrong juror was excused, use `RESEAT` while the panel is still open. They're then a member like the rest. It isn't a draw, so it takes no draw's number, and changes neither what `PANEL` lists nor the total that `EXTEND` counts. This puts back the juror who was excused from `cho` above:

    $ ask MEMBERS cho
    OK E A G F
    $ ask RESEAT cho B
    OK
    $ ask MEMBERS cho
    OK E B A G F

It's done for all of the jurors named or for none, and a refusal names the first who can't be put back:

| After `ERR` | Meaning |
|-|-|
| `not-drawn juror` | This panel never drew them, even if another panel of its trial did |
| `already-seated juror` | They're on this panel now |
| `on-panel juror panel` | They're now on that open panel, whose clerk has to send them back first |
| `already-served juror` | They've been recorded as serving, for this panel or another |
| `deferred juror date` | They're deferred to that date. If the court has withdrawn the deferral, defer them to today first |

## Looking after the server

A data folder holds one term, and keeps the seed that it began with. `--zone` is the court's time zone, which decides when a deferral date begins.

A seed has 1 to 256 ASCII characters, with no spaces. The shell may change one that has punctuation, so enter it with `read -r seed` and pass `--seed="$seed"`, as a challenger does. `SEED` shows the one that the server got.

If `--data` is mistyped, the server begins a new term in that folder, with only a warning as it starts. So once a term has begun, start the server with `DATA_THERE=1` in its environment. It then refuses a folder that's missing or holds no term.

Stop the server before you move or copy its folder. A request that comes just after a move can be confirmed, and saved only in the moved folder.

Stop the server with SIGTERM before an upgrade, since a new build won't recover from an old one's crash. Don't force it with `DATA_NEW_RULES=1`, which could carry out a `SERVE` that the old build had refused. An earlier build may not be able to read what a later one saves, so copy the folder first if you may want to go back.

The server and the replay have these exit codes:

| Exit code | Meaning |
|-|-|
| 0 | The server was stopped cleanly, or the log matches, with or without warnings |
| 1 | The log doesn't match or can't be read, the server can't listen, or there was a failure that isn't listed below |
| 2 | An option is wrong, or the server won't start on this folder, because it has another seed, another build crashed in it, or it holds no term and `DATA_THERE=1` is set |
| 3 | Another server is using the folder |
| 4 | The folder's data is damaged |

Stet's runtime also exits with 101 after a panic, and with 102 if it runs out of memory.

## Limits

- There's no sign-in, so keep the port on the court's own network. Anyone who can reach it acts as a clerk, and the log doesn't say who sent a request.
- The seed is announced, so anyone who knows the pool can predict the draws. Fix the jurors' IDs before you announce the seed, since it's easy to find an ID that will be drawn first. A clerk could also steer a draw by first drawing, summoning or deferring, which the log would show.
- The log isn't signed, so compare it with the office's own records. A replay shows that a log agrees with the seed, and it would still match with its last draws dropped, a panel renamed, or a `FOR` that made no difference taken out.
- An excused juror is never drawn again for that trial, though `RESEAT` can put them back, and any other trial can draw them. A plain `DRAW` begins a new trial whatever its name, so use `EXTEND` or `DRAW … FOR` for the same case. Trials can't be joined afterward, and each panel from before there were trials is one by itself. To keep someone out for the term, defer them past its end.
- Recorded service is final, and a closed panel never reopens.
- Once the log is full, nothing can be changed, and open panels can't be closed. A panel can be any size, so nine draws of a whole pool of 100,000 fill it, where 1,500 panels of 60 use under a third.
- The server saves each request in a file of its folder that's called the journal. If the disk damages the end of that after a crash, the server starts without those requests, even ones that it had confirmed. It warns if a record is cut short, but gives no warning if whole records are lost. So after trouble with the disk, compare `LOG` with the office's own records.

## What's proved

A rule that's *proved* has been checked by the compiler for every possible input. One that's *only tested* has been tried on examples, on random terms or with simulated failures.

The court's four main rules are proved:
- A juror is never on two open panels.
- A draw gives exactly the number asked for, or it's refused and changes nothing. If there are too few jurors, the refusal says how many there are.
- A deferred juror is never drawn before their date. Working out the court's date from the clock is only tested.
- The seed and the log give the same panels again, member for member and in the same order. That's proved from the start of term, so it relies on the term coming back as it was after each restart. For a term that an earlier build began, it's only tested.

It's also proved that a juror who has been recorded as serving is never drawn again, and that a request which the rules allow is carried out unless the log is full.

What surrounds those rules is only tested: the connections, clerks acting at the same time, saving the term and loading it again, and what the replay prints. To check it all, run `stet prove --thorough` and then `stet test --thorough --scripts`.

### In detail

The proofs cover reading a request's line, carrying it out, answering a query, and the replay. They stop at the connection, the clock and the disk, and they assume that memory doesn't run out. src/promises.stet says what each request has to do.

Two things apply throughout. Where a rule says that a request is carried out, or why it's refused, it assumes that the log isn't full. And a rule marked † is proved from the start of term, but isn't checked again when a saved term is loaded, so after a restart it relies on the term coming back as it was.

#### Any request
- A line is read as a request or a query if it's a correct way to write that one, and never otherwise. One with a carriage return straight before any word but the first is never read as either.
- Reading a line, carrying out a request and replaying a log always finish, and never crash.
- A well-formed request is carried out if the rules allow it. Otherwise it's refused for a reason that's true, and changes nothing. `pool-full` and `log-full` come only at the limits above.
- `SUMMON`, `EXCUSE`, `RESEAT`, `SERVE` and `DEFER` affect only the jurors named. No juror is ever lost.
- A juror only joins a panel that has drawn them. They never join one while they're on another, after serving or before their deferral date.
- A deferral stops keeping a juror out of draws on its date, and only another deferral changes it.

#### Draws
- A `DRAW` or an `EXTEND` gives exactly the number needed, or is refused with the first reason that applies. `too-few` has the number eligible, and `already-drawn` the number drawn for the panel.
- A draw takes the eligible jurors with the lowest tickets, lowest first, and nobody twice.
- No juror is drawn twice for one trial. †
- Each draw's number is its place among the log's draws. †
- Only a `DRAW` adds a panel. That panel begins a trial or joins the one named, and never leaves it.
- Only an `EXTEND` adds to the jurors drawn for a panel, and they go after its earlier ones.

#### Putting jurors back
- `RESEAT` puts back those named if the panel is open and drew them all, and none is on an open panel, has served or is deferred to a later date.
- Otherwise the refusal says that the panel is missing or closed, or names the first juror who can't be put back, with the first reason that applies.
- It takes no draw's number, and doesn't change what `PANEL` lists.

#### Closing and serving
- `CLOSE` returns everyone who is still on the panel to the pool, and nobody else. The panel remembers just who they were, and never changes again.
- `SERVE` on a closed panel records those named if it remembers them all, and none has served or is on an open panel.
- Whether the panel is open or closed, a refused `SERVE` names the first juror who can't be recorded, with the first reason that applies. That's `already-served` just if the panel drew them and they've served.
- A `SERVE` that was carried out gets `already-served` if it's sent straight back. †
- Only `SERVE` records a juror as serving, and never while they're on another open panel. Service is final.
- A juror is only recorded as serving for a panel that drew them. †

#### What a clerk is shown
- A request that's carried out gets `OK`, followed by any jurors that it drew. A deferral's reply names a panel if it took the juror off that panel.
- If this build carried that deferral out, repeating it names the panel again, on any day, until the panel closes or the juror gets another date, joins a panel or is recorded as serving. No other reply says `off-panel`. †
- `MEMBERS` never shows a juror on two panels at once, or anyone on a closed one.
- `MEMBERS` shows each juror who is on the panel, once, in the order drawn. †
- `AVAILABLE` gives the number who could be drawn, for a new trial or for the panel's. `TRIAL` gives just that trial's panels, in the order opened. `JUROR` and `PANEL` give the true state of a juror or a panel, or say that there's no such one. `SEED` gives the term's seed.

#### A challenge
- Every request that's carried out is added to the log with the jurors that it drew, and no entry is ever changed. `LOG` gives all of it.
- That reply replays with the term's seed, and gives the same panels, member for member and in the same order. † If an earlier build began the term, this is only tested.
- A replay accepts a log only if a server with that seed would have logged just those entries, on the dates that they give. So it rejects a panel that the seed doesn't give, and a request that would have been refused. It can't show that those dates are true, or that the log is the court's own (see Limits).

#### An upgrade
- Only one step is proved. A term from before `SERVE` worked on closed panels is converted once it has been read, and that keeps its seed, its log, its jurors, and each panel as it was drawn, open or closed. Reading what any earlier build saved is only tested.

## What's only tested

These are tested, and no proof covers them:
- The connection: splitting what arrives into lines, passing each to the proved code, and sending the reply, or `ERR busy` when there's no room.
- Working out the court's date, on which every deferral depends.
- The words after `ERR` when a request is refused, and which reason a malformed line gets.
- What `replay` prints, including its warnings about dates, and its exit code.
- That clerks who act at the same time get what they would in turn.
- That a term comes back as it was after a restart or an upgrade, and that confirmed requests survive a crash, a power cut or a full disk.
- Working out from an older term's log who was on each panel when it closed, and that each of its panels loads as a trial by itself, and can have jurors put back.
- That this page's examples run as shown, and that its commands for a replay and for both checks by hand agree with the server, for each character that a seed can have.
- That each juror is equally likely to be drawn.
- The largest term, on real sockets. A draw from 100,000 jurors takes about 60 ms, even for a trial that has drawn most of them, and as long again in a replay, so 1,500 of them replay in over a minute. A `RESEAT` on a panel of 100,000 takes under 10 ms. A full log takes 200 to 650 MB of memory.

Random terms are also compared with a plain model.

## What's checked as it runs

When a saved term is loaded, the server checks that nobody is on a panel that's closed or missing, that the panel which began each trial is there, and that the count behind `log-full` and the number of `EXTEND`s agree with the log.
