// Drawing more jurors for the same trial, with EXTEND and DRAW … FOR.
import tasks
import server/scenarios
import ../main {
  expect_replies, logged_requests, mismatch_in, replay_log, report_of, restart_after, send,
  sent_log, set_clock, summon_eight, with_server,
}

with scenarios

test "a trial's panels share no juror, whichever came first, and other trials can still draw them" {
  with_server(() => {
    summon_eight()
    expect_replies("clerk", [
      ("DRAW lee 3", "OK G C B"),
      ("DRAW lee 1 FOR kim", "ERR panel-exists lee"),
      ("DRAW lee-2 9 FOR lee-2", "ERR no-such-panel lee-2"),
      ("CLOSE lee", "OK"),
      ("DRAW lee-2 6 FOR lee", "ERR too-few 5"),
      ("DRAW lee-2 2 FOR lee", "OK E A"),
      ("EXCUSE lee-2 E A", "OK"),
      ("DRAW lee-3 4 FOR lee", "ERR too-few 3"),
      ("DRAW lee-3 4 FOR lee-2", "ERR too-few 3"),
      ("DRAW lee-3 3 FOR lee-2", "OK F D H"),
      ("CLOSE lee-3", "OK"),
      ("DRAW lee-4 1 FOR lee", "ERR too-few 0"),
      ("AVAILABLE", "OK 8"),
    ])

    expect send("clerk", "DRAW cho 8").starts_with("OK")
    expect logged_requests()[3] == "DRAW lee-2 2 FOR lee = E A"
    expect replay_log(sent_log()).exit_code == 0
  })
}

test "any of a trial's panels gives them all in the order opened, and how many are eligible today" {
  with_server(() => {
    set_clock("2027-03-01T09:00:00-06:00")
    summon_eight()
    expect_replies("clerk", [
      ("DRAW lee 3", "OK G C B"),
      ("DRAW cho 1", "OK E"),
      ("DRAW retrial 1 FOR lee", "OK A"),
      ("DRAW FOR 1 FOR retrial", "OK F"),
      ("CLOSE lee", "OK"),
      ("DEFER H 2027-03-02", "OK"),
      ("TRIAL cho", "OK cho"),
      ("AVAILABLE cho", "OK 4"),
    ])

    name = each("lee", "retrial", "FOR")
    expect send("clerk", "TRIAL {name}") == "OK lee retrial FOR"
    expect send("clerk", "AVAILABLE {name}") == "OK 1"

    set_clock("2027-03-02T09:00:00-06:00")
    expect send("later", "SUMMON I") == "OK"
    expect send("later", "AVAILABLE {name}") == "OK 3"
  })
}

test "a panel is topped up, and its trial goes on with new panels, without anyone who has left" {
  with_server(() => {
    set_clock("2027-03-01T09:00:00-06:00")

    // K's ticket for the second draw is lower than A's.
    expect_replies("clerk", [
      ("SUMMON A B C D E F G H I J K L", "OK"),
      ("DRAW lee 4", "OK G K C I"),
      ("EXCUSE lee K C", "OK"),
      ("SERVE lee G", "OK"),
      ("AVAILABLE", "OK 10"),
      ("AVAILABLE lee", "OK 8"),
      ("EXTEND lee 13", "ERR too-few 8"),
      ("EXTEND lee 9", "OK E B J L A"),
      ("PANEL lee", "OK open G K C I E B J L A"),
      ("MEMBERS lee", "OK I E B J L A"),
    ])

    // Refusals aren't numbered, so cho is the third draw.
    expect_replies("clerk", [
      ("EXTEND lee 9", "ERR already-drawn 9"),
      ("EXTEND lee 2", "ERR already-drawn 9"),
      ("EXTEND lee 0", "ERR bad-size"),
      ("EXTEND lee 9223372036854775807", "ERR too-few 3"),
      ("EXTEND kim 3", "ERR no-such-panel kim"),
      ("AVAILABLE kim", "ERR no-such-panel kim"),
      ("TRIAL kim", "ERR no-such-panel kim"),
      ("DRAW kim 1 WITH lee", "ERR wrong-arguments"),
      ("DRAW cho 2", "OK C F"),
    ])

    // A deferral that's canceled doesn't bring a juror back to the trial.
    expect_replies("clerk", [
      ("DEFER E 2099-01-01", "OK off-panel lee"),
      ("DEFER E 2027-03-01", "OK"),
      ("JUROR E", "OK available"),
      ("AVAILABLE lee", "OK 2"),
      ("DEFER D 2099-01-01", "OK"),
      ("EXTEND lee 11", "ERR too-few 1"),
      ("CLOSE lee", "OK"),
      ("EXTEND lee 9", "ERR panel-closed lee"),
      ("SERVE lee B", "OK"),
    ])

    restart_after(each(:shutdown, :power_cut))
    expect_replies("after", [
      ("DRAW cho 1 FOR kim", "ERR panel-exists cho"),
      ("DRAW lee-2 1 FOR kim", "ERR no-such-panel kim"),
      ("DRAW lee-2 2 FOR lee", "ERR too-few 1"),
      ("DRAW lee-2 1 FOR lee", "OK H"),
      ("CLOSE cho", "OK"),
      ("EXCUSE lee-2 H", "OK"),
      ("DRAW lee-3 1 FOR lee-2", "OK F"),
      ("EXCUSE lee-3 F", "OK"),
      ("EXTEND lee-2 2", "ERR too-few 0"),
      ("TRIAL lee-2", "OK lee lee-2 lee-3"),
      ("TRIAL cho", "OK cho"),
      ("DRAW kim 3", "OK F C L"),
    ])

    log = sent_log()
    expect log.lines()[0] == "OK 17"
    expect log.lines()[5] == "5 2027-03-01 EXTEND lee 9 = E B J L A"
    expect log.lines()[12] == "12 2027-03-01 DRAW lee-2 1 FOR lee = H"
    expect report_of(sent_log()).lines() == [
      "lee G K C I E B J L A",
      "cho C F",
      "lee-2 H",
      "lee-3 F",
      "kim F C L",
      "MATCH: 5 panels from 17 requests",
    ]

    for (before, after, entry) in [("= E B J L A", "= E B J L K", 5), (" FOR lee =", " =", 12)] {
      expect mismatch_in(log.replace(before, after))
        .starts_with("MISMATCH: entry {entry} doesn't match")
    }
  })
}

test "clerks who draw for one trial at once share no juror, and the same top-up is done once" {
  with_server(() => {
    summon_eight()
    expect_replies("clerk", [("DRAW lee 3", "OK G C B"), ("EXCUSE lee G C B", "OK")])
    requests: List<Text> = ["EXTEND lee 5", "EXTEND lee 5", "DRAW lee-2 3 FOR lee"]
    replies = simulate(only: [], () => tasks.map_index(3, i => send("clerk-{i}", requests[i])))

    expect replies[..2].sorted() + [replies[2]] is ["ERR already-drawn 5", "OK E A", "OK F D H"]
      | ["ERR already-drawn 5", "OK F D", "OK E A H"]
    expect replay_log(sent_log()).exit_code == 0
  })
}

test "when a panel is topped up and closed at once, nobody is left on it" {
  with_server(() => {
    summon_eight()
    expect send("clerk", "DRAW lee 3") == "OK G C B"
    replies = simulate(only: [], () => {
      tasks.all(() => send("first", "EXTEND lee 4"), () => send("second", "CLOSE lee"))
    })

    expect send("clerk", "AVAILABLE") == "OK 8"
    expect (replies.0, replies.1, send("clerk", "SERVE lee E")) is ("OK E", "OK", "OK")
      | ("ERR panel-closed lee", "OK", "ERR not-on-panel E")
  })
}
