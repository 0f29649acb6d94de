// RESEAT: who can be put back on a panel.
import tasks
import server/scenarios
import ../main {
  expect_replies, mismatch_in, replay_log, report_of, restart_after, send, sent_log, set_clock,
  summon_eight, with_server,
}

with scenarios

test "jurors who have left a panel are put back in their old places, and that isn't a draw" {
  with_server(() => {
    set_clock("2027-03-01T09:00:00-06:00")
    expect_replies("clerk", [
      ("SUMMON A B C D E F G H I J K L", "OK"),
      ("DRAW lee 5", "OK G K C I J"),
      ("EXCUSE lee K C J", "OK"),
      ("AVAILABLE", "OK 10"),
      ("RESEAT lee J K", "OK"),
      ("MEMBERS lee", "OK G K I J"),
      ("PANEL lee", "OK open G K C I J"),
      ("JUROR K", "OK on-panel lee"),
      ("AVAILABLE", "OK 8"),
      ("AVAILABLE lee", "OK 7"),
    ])

    // It's done for all of those named or for none.
    expect_replies("clerk", [
      ("RESEAT lee K", "ERR already-seated K"),
      ("RESEAT lee C A", "ERR not-drawn A"),
      ("JUROR C", "OK available"),
      ("RESEAT lee Z G", "ERR not-drawn Z"),
      ("RESEAT kim C", "ERR no-such-panel kim"),
      ("RESEAT lee", "ERR wrong-arguments"),
      ("RESEAT lee C C", "ERR repeated-juror C"),
      ("RESEAT lee c", "ERR bad-juror"),
      ("RESEAT = C", "ERR bad-panel"),
    ])

    // The top-up is the term's second draw, and K is put back a second time.
    expect_replies("clerk", [
      ("EXTEND lee 5", "ERR already-drawn 5"),
      ("EXTEND lee 7", "OK E B"),
      ("EXCUSE lee K E", "OK"),
      ("RESEAT lee E K", "OK"),
      ("SERVE lee K", "OK"),
    ])

    restart_after(each(:shutdown, :power_cut))
    expect_replies("after", [
      ("MEMBERS lee", "OK G I J E B"),
      ("DRAW lee-2 2 FOR lee", "OK A F"),
      ("EXCUSE lee-2 A", "OK"),
      ("RESEAT lee A", "ERR not-drawn A"),
      ("CLOSE lee", "OK"),
      ("RESEAT lee C", "ERR panel-closed lee"),
      ("SERVE lee J", "OK"),
      ("SERVE lee C", "ERR not-on-panel C"),
    ])

    log = sent_log()
    expect log.lines()[0] == "OK 12" and log.lines()[4] == "4 2027-03-01 RESEAT lee J K"
    expect report_of(sent_log())
      == "lee G K C I J E B\nlee-2 A F\nMATCH: 2 panels from 12 requests\n"

    expect mismatch_in(log.replace("RESEAT lee J K", "RESEAT lee J K A"))
      == "MISMATCH: entry 4 would have been refused: not-drawn A\n"
  })
}

test "a juror isn't put back while they're on another open panel, or once they've served" {
  with_server(() => {
    summon_eight()
    expect_replies("clerk", [
      ("DRAW lee 4", "OK G C B D"),
      ("SERVE lee D", "OK"),
      ("EXCUSE lee G C B", "OK"),
      ("DRAW cho 5", "OK E B A H G"),
      ("RESEAT lee C B D E", "ERR on-panel B cho"),
      ("RESEAT lee C D B E", "ERR already-served D"),
      ("RESEAT lee C E D B", "ERR not-drawn E"),
      ("RESEAT cho D", "ERR not-drawn D"),
      ("MEMBERS lee", "OK"),
      ("MEMBERS cho", "OK E B A H G"),
      ("SERVE cho G", "OK"),
      ("RESEAT lee G", "ERR already-served G"),
    ])

    // Both panels drew B, so either can have them, but only one at a time.
    expect_replies("clerk", [
      ("EXCUSE cho B", "OK"),
      ("RESEAT lee B", "OK"),
      ("RESEAT cho B", "ERR on-panel B lee"),
      ("EXCUSE lee B", "OK"),
      ("RESEAT cho B", "OK"),
      ("CLOSE cho", "OK"),
      ("RESEAT lee B", "OK"),
      ("SERVE cho B", "ERR on-panel B lee"),
    ])
  })
}

test "a deferred juror isn't put back until the deferral has ended or been canceled" {
  with_server(() => {
    set_clock("2027-03-01T09:00:00-06:00")
    summon_eight()
    expect_replies("clerk", [
      ("DRAW lee 3", "OK G C B"),
      ("DEFER G 2099-01-01", "OK off-panel lee"),
      ("EXCUSE lee C", "OK"),
      ("DEFER C 2027-03-02", "OK"),
      ("DEFER A 2027-03-02", "OK"),
      ("RESEAT lee A", "ERR not-drawn A"),
      ("RESEAT lee G C", "ERR deferred G 2099-01-01"),
      ("DEFER G 2027-03-01", "OK"),
      ("RESEAT lee G C", "ERR deferred C 2027-03-02"),
      ("RESEAT lee G", "OK"),
    ])

    set_clock("2027-03-02T00:00:01-06:00")
    expect_replies("later", [
      ("RESEAT lee C", "OK"),
      ("MEMBERS lee", "OK G C B"),
      ("DEFER C 2027-03-09", "OK off-panel lee"),
    ])

    // The replay goes by each entry's own date.
    expect replay_log(sent_log()).exit_code == 0
    expect mismatch_in(sent_log().replace("2027-03-02 RESEAT", "2027-03-01 RESEAT"))
      == "MISMATCH: entry 9 would have been refused: deferred C 2027-03-02\n"
  })
}

test "when a juror is put back and wanted elsewhere at once, only one of those happens" {
  with_server(() => {
    summon_eight()
    expect_replies("clerk", [
      ("DRAW lee 3", "OK G C B"),
      ("EXCUSE lee B", "OK"),
      ("DRAW cho 2", "OK E B"),
      ("EXCUSE cho B", "OK"),
    ])

    (rival, if_reseat_wins, if_rival_wins) = each(
      ("RESEAT lee B", ("OK", "ERR already-seated B"), ("ERR already-seated B", "OK")),
      ("RESEAT cho B", ("OK", "ERR on-panel B lee"), ("ERR on-panel B cho", "OK")),
      ("DRAW day 5", ("OK", "ERR too-few 4"), ("ERR on-panel B day", "OK B A F D H")),
      ("DEFER B 9999-12-31", ("OK", "OK off-panel lee"), ("ERR deferred B 9999-12-31", "OK")),
      ("CLOSE lee", ("OK", "OK"), ("ERR panel-closed lee", "OK")),
    )
    replies = simulate(only: [], () => {
      tasks.all(() => send("first", "RESEAT lee B"), () => send("second", rival))
    })

    expect replies == if_reseat_wins or replies == if_rival_wins
    expect replay_log(sent_log()).exit_code == 0
  })
}
