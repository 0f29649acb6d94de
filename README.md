# Jury pool

A TCP server from which clerks draw jury panels. It carries out requests one at a time and logs them, so that the term's seed and its log give every panel again if a draw is challenged. NOTES.md has the open questions and the finer rules.

## Running it

    stet build
    tmp/main serve --listen 127.0.0.1:7000 --data data --seed spring --zone America/Chicago

A data folder holds one term, and keeps the seed that it began with. `--zone` is the court's time zone, which decides when a deferral date begins. There's no sign-in, so listen only where clerks can reach it. Stop it with SIGTERM before an upgrade, since a new build won't recover from an old one's crash.

Any client that sends lines will do. In another terminal, with bash alone:

    $ exec 3<>/dev/tcp/127.0.0.1/7000
    $ printf 'SUMMON A B C D E F G H\nDRAW lee 3\nDRAW cho 6\nSERVE lee C\nCLOSE lee\n' >&3
    $ head -n 5 <&3
    OK
    OK G C B
    ERR too-few 5
    OK
    OK

## The protocol

A request is one line of words, and its reply is `OK …` or `ERR reason …`.

| Request | What it does | After `OK` |
|-|-|-|
| `SUMMON juror…` | Adds jurors to the pool | |
| `DRAW panel size` | Opens a panel with a new name | Its jurors, in the order drawn |
| `EXCUSE panel juror…` | Sends jurors back to the pool | |
| `DEFER juror yyyy-mm-dd` | Takes a juror off any panel, and out of draws before that date | |
| `SERVE panel juror…` | Records who was chosen, which finishes their term | |
| `CLOSE panel` | Returns the rest of the panel to the pool | |
| `PANEL panel` | | `open` or `closed`, and its jurors as drawn |
| `MEMBERS panel` | | The jurors who are still on it |
| `JUROR juror` | | `available`, `deferred date`, `on-panel panel` or `served` |
| `AVAILABLE` | | How many could be drawn now |
| `SEED` | | The term's seed |
| `LOG` | | A count, and then that many lines |

A juror's ID has up to 32 capitals, digits and hyphens. A panel's name has up to 64 letters, digits and `-_.:/`.

| After `ERR` | Meaning |
|-|-|
| `too-few n` | The draw was refused, because only n jurors are available |
| `already-summoned juror`, `already-served juror`, `no-such-juror juror`, `not-on-panel juror`, `panel-exists panel`, `panel-closed panel`, `no-such-panel panel`, `date-past` | The request doesn't fit the pool as it is |
| `wrong-arguments`, `bad-juror`, `bad-panel`, `bad-size`, `bad-date`, `repeated-juror juror` | The request is malformed |
| `pool-full` | The term would have over 100,000 jurors |
| `log-full` | The log's entries and the jurors that they list have reached a million in all. The term can still be read, but not changed |
| `unknown-command`, `line-too-long`, `busy`, `down` | The line is blank or isn't a command, it's over 64 KB, the server has no room for the connection, or it can't save. The connection is closed |
| `unconfirmed` | The request may or may not have been saved. The connection is closed |

Apart from `unconfirmed`, an `ERR` means that nothing changed. If a `DRAW` gets `unconfirmed` or no reply, send it again with the same name. It can't draw a second panel, and if it gets `panel-exists`, `PANEL` shows the first.

## When a draw is challenged

Save the log, and replay it with the announced seed. The replay needs no server, and exits with 1 at the first entry that doesn't match.

    $ echo LOG >&3
    $ (read -r ok count; echo "$ok $count"; head -n "$count") <&3 > term.log
    $ tmp/main replay --seed spring term.log
    lee G C B
    MATCH: 1 panel from 4 requests

A panel can also be checked without this program. For the term's nth panel, each available juror's ticket is the SHA-256 digest of `seed n juror`. The panel is those with the lowest tickets, lowest first.

    $ for j in A B C D E F G H; do echo "$(printf "spring 1 $j" | sha256sum) $j"; done | sort | head -3 | cut -c69-
    G
    C
    B

## What's proved

These are about the rules that run on a request once it has been parsed and dated.
- A draw never takes a juror who is on an open panel, has served or is deferred to a later date, and never takes anyone twice. So a juror is never on two open panels.
- Unless its name is taken or the log is full, a draw gives exactly the number asked for, or is refused with the number available. A refused request changes nothing.
- In the pool, excusing, serving and deferring affect only the jurors named. Closing a panel returns everyone who is still on it, and nobody else. A deferred juror can be drawn from that date. No juror is ever lost, and service is final.
- Every request that's carried out is added to the log with the jurors that it drew, and no entry is ever changed. If a replay agrees with the server before a request, it accepts that request's entry and agrees afterward.

## What's only tested

- That panels follow the tickets above, and that each juror is equally likely.
- Parsing, passing each request to the right rule, replies, and working out the court's date.
- Writing the log as text, reading it back, and replaying it from end to end. Random terms are also compared with a plain model.
- Clerks who act at the same time, and that confirmed requests survive a crash, a power cut or a full disk.
- The largest term, on real sockets. A draw from 100,000 jurors takes about 60 ms, and a full log about 300 MB of memory.
