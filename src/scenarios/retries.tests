// A request that's sent again, as it is when its reply was lost.
import server/scenarios { wait }
import ../main {
  expect_replies, logged_requests, replay_log, report_of, restart_after, send, sent_log,
  summon_eight, with_server,
}

with scenarios

test "a request that's sent again says what became of the first" {
  with_server(() => {
    summon_eight()
    expect_replies("clerk", [
      ("DRAW lee 3", "OK G C B"),
      ("SUMMON I\r J\r", "OK"),
      ("DEFER G 2099-03-01", "OK off-panel lee"),
      ("DEFER G 2099-03-01", "OK off-panel lee"),
    ])

    restart_after(each(:shutdown, :crash))
    expect_replies("after", [
      ("DEFER G 2099-03-01", "OK off-panel lee"),
      ("DEFER G 2099-04-01", "OK"),
      ("DEFER G 2099-03-01", "OK"),
      ("EXCUSE lee B", "OK"),
      ("DEFER B 2099-03-01", "OK"),
      ("DEFER B 2099-03-01", "OK"),
    ])

    // It's only a SERVE, for a panel that drew them, that says that a juror has served.
    expect_replies("after", [
      ("EXTEND lee 5", "OK E J"),
      ("SERVE lee C", "OK"),
      ("SERVE lee C", "ERR already-served C"),
      ("SERVE lee E C", "ERR already-served C"),
      ("JUROR E", "OK on-panel lee"),
      ("SERVE lee B C", "ERR not-on-panel B"),
      ("EXCUSE lee C", "ERR not-on-panel C"),
      ("DRAW cho 1", "OK I"),
      ("SERVE cho C", "ERR not-on-panel C"),
    ])

    expect_replies("after", [
      ("DEFER E 2099-03-01", "OK off-panel lee"),
      ("CLOSE lee", "OK"),
      ("DEFER E 2099-03-01", "OK"),
      ("SERVE lee C", "ERR already-served C"),
    ])

    expect send("after", "LOG").lines()[0] == "OK 17"
    expect report_of(sent_log()) == "lee G C B E J\ncho I\nMATCH: 2 panels from 17 requests\n"
  })
}

// Sends a request while something fails, and then sends it again. It has to get `done` once, though
// that reply may be lost, and `repeated` after that. The test runs many times, each with a
// different fault: a crash, a power loss, a full disk or a failed sync, at each write and sync in
// turn.
fn retry_after_fault(request: Str, done: Str, repeated: Str) {
  reply = simulate(() => send("clerk", request))

  wait(1m)
  retry = send("retry", request)
  match reply {
    "ERR down" => expect retry == done
    "ERR unconfirmed" | "" => expect retry == repeated or retry == done
    else => expect (reply, retry) == (done, repeated)
  }
}

test "whatever fails, a confirmed draw is kept, a retry draws no second panel, and the log replays" {
  with_server(() => {
    summon_eight()
    retry_after_fault("DRAW lee 3", done: "OK G C B", repeated: "ERR panel-exists lee")

    expect send("retry", "DRAW cho 2") == "OK E A"
    restart_after(:power_cut)
    expect report_of(sent_log()) == "lee G C B\ncho E A\nMATCH: 2 panels from 3 requests\n"
  })
}

test "whatever fails, a draw for a trial that's sent again is carried out once" {
  with_server(() => {
    (request, refusal) = each(
      ("EXTEND lee 5", "ERR already-drawn 5"),
      ("DRAW lee-2 2 FOR lee", "ERR panel-exists lee-2"),
    )
    summon_eight()
    expect_replies("clerk", [("DRAW lee 3", "OK G C B"), ("EXCUSE lee B", "OK")])
    retry_after_fault(request, done: "OK E A", repeated: refusal)

    restart_after(:power_cut)
    expect send("after", "DRAW lee-3 3 FOR lee") == "OK F D H"
    expect replay_log(sent_log()).exit_code == 0
  })
}

test "whatever fails, a RESEAT that's sent again is carried out once, for all of its jurors" {
  with_server(() => {
    summon_eight()
    expect_replies("clerk", [("DRAW lee 3", "OK G C B"), ("EXCUSE lee G B", "OK")])
    retry_after_fault("RESEAT lee B G", done: "OK", repeated: "ERR already-seated B")

    restart_after(:power_cut)
    expect send("after", "MEMBERS lee") == "OK G C B"
    expect logged_requests()[3..] == ["RESEAT lee B G"]
  })
}

test "whatever fails, a DEFER that's sent again says which courtroom to tell" {
  with_server(() => {
    summon_eight()
    expect send("clerk", "DRAW lee 3") == "OK G C B"
    retry_after_fault("DEFER G 2099-03-01", done: "OK off-panel lee", repeated: "OK off-panel lee")

    expect send("retry", "MEMBERS lee") == "OK C B"
    expect replay_log(sent_log()).exit_code == 0
  })
}

test "whatever fails, a SERVE that's sent again is carried out once, or says that it was" {
  with_server(() => {
    summon_eight()
    expect send("clerk", "DRAW lee 3") == "OK G C B"
    retry_after_fault("SERVE lee B G", done: "OK", repeated: "ERR already-served B")

    expect logged_requests()[2..] == ["SERVE lee B G"]
  })
}
