// SERVE, for a panel that has already closed.
import tasks
import server/scenarios
import ../main {
  expect_replies, logged_requests, mismatch_in, report_of, restart_after, send, sent_log,
  summon_eight, with_server,
}

with scenarios

test "a jury can be recorded after its panel has closed, and is never drawn again" {
  with_server(() => {
    summon_eight()
    expect_replies("clerk", [
      ("DRAW lee 5", "OK G C B D F"),
      ("EXCUSE lee D", "OK"),
      ("SERVE lee G C X", "ERR not-on-panel X"),
      ("CLOSE lee", "OK"),
      ("SERVE lee C", "OK"),
      ("JUROR C", "OK served"),
      ("AVAILABLE", "OK 7"),
      ("PANEL lee", "OK closed G C B D F"),
      ("MEMBERS lee", "OK"),
    ])

    // It's only for those who were on the panel when it closed, and for all of those named or none.
    expect_replies("clerk", [
      ("SERVE lee B D", "ERR not-on-panel D"),
      ("JUROR B", "OK available"),
      ("SERVE lee A", "ERR not-on-panel A"),
      ("SERVE lee C", "ERR already-served C"),
      ("EXCUSE lee B", "ERR panel-closed lee"),
      ("CLOSE lee", "ERR panel-closed lee"),
    ])

    // Another panel has to send them back first.
    expect_replies("clerk", [
      ("DRAW cho 5", "OK E B A H G"),
      ("SERVE lee F G", "ERR on-panel G cho"),
      ("JUROR F", "OK available"),
      ("EXCUSE cho G", "OK"),
      ("SERVE lee G", "OK"),
      ("MEMBERS cho", "OK E B A H"),
      ("PANEL cho", "OK open E B A H G"),
      ("DEFER B 2099-01-01", "OK off-panel cho"),
      ("DEFER B 2099-02-01", "OK"),
    ])

    restart_after(each(:shutdown, :power_cut))
    expect_replies("after", [
      ("SERVE lee B", "OK"),
      ("JUROR B", "OK served"),
      ("CLOSE cho", "OK"),
      ("DRAW kim 6", "ERR too-few 5"),
      ("DRAW kim 5", "OK A F D E H"),
    ])

    logged = logged_requests()
    expect logged.size == 13 and logged[4] == "SERVE lee C" and logged[8] == "DEFER B 2099-01-01"
    expect report_of(sent_log())
      == "lee G C B D F\ncho E B A H G\nkim A F D E H\nMATCH: 3 panels from 13 requests\n"

    expect mismatch_in(sent_log().replace("SERVE lee C", "SERVE lee D"))
      == "MISMATCH: entry 5 would have been refused: not-on-panel D\n"
  })
}

test "a late SERVE is refused for the first juror who can't be recorded, with the first reason" {
  with_server(() => {
    summon_eight()
    expect_replies("clerk", [
      ("DRAW lee 7", "OK G C B D F H E"),
      ("SERVE lee G", "OK"),
      ("DEFER C 2099-01-01", "OK off-panel lee"),
      ("EXCUSE lee E", "OK"),
      ("CLOSE lee", "OK"),
      ("DRAW cho 4", "OK E B A H"),
      ("SERVE cho H", "OK"),
      ("SERVE lee D G B", "ERR already-served G"),
      ("SERVE lee D C B", "ERR not-on-panel C"),
      ("SERVE lee D E B", "ERR not-on-panel E"),
      ("SERVE lee D X B", "ERR not-on-panel X"),
      ("SERVE lee D H B X", "ERR already-served H"),
      ("SERVE lee D B H X", "ERR on-panel B cho"),
      ("SERVE day D", "ERR no-such-panel day"),
      ("CLOSE cho", "OK"),
      ("SERVE lee D B", "OK"),
      ("SERVE cho B", "ERR already-served B"),
      ("SERVE cho E", "OK"),
      ("SERVE lee E", "ERR already-served E"),
      ("SERVE cho G", "ERR not-on-panel G"),
    ])
  })
}

test "when a juror is recorded late and drawn at once, only one of those happens" {
  with_server(() => {
    summon_eight()
    expect_replies("clerk", [("DRAW lee 3", "OK G C B"), ("CLOSE lee", "OK")])
    replies = simulate(only: [], () => {
      tasks.all(() => send("first", "SERVE lee B"), () => send("second", "DRAW cho 2"))
    })

    expect replies is ("OK", "OK E A") | ("ERR on-panel B cho", "OK E B")
  })
}
