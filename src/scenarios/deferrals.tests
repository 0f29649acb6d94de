// DEFER: when a deferral holds, and which courtroom is told of it.
import tasks
import server/scenarios
import ../main {
  expect_replies, logged_requests, replay_log, send, sent_log, set_clock, summon_eight, with_server,
}

with scenarios

test "a deferral ends at midnight where the court is, and holds again if the clock goes back" {
  with_server(() => {
    set_clock("2027-03-01T09:00:00-06:00")
    expect send("office", "SUMMON A") == "OK"
    expect send("office", "DEFER A 2027-03-02") == "OK"

    set_clock("2027-03-01T23:59:00-06:00")
    expect send("clerk", "JUROR A") == "OK deferred 2027-03-02"
    expect send("clerk", "DRAW lee 1") == "ERR too-few 0"

    set_clock("2027-03-02T00:00:01-06:00")
    expect send("clerk", "JUROR A") == "OK available"
    expect send("clerk", "DRAW lee 1") == "OK A"
    expect send("clerk", "CLOSE lee") == "OK"

    set_clock("2027-03-01T23:59:00-06:00")
    expect send("clerk", "DRAW cho 1") == "ERR too-few 0"
  })
}

test "a deferral takes a juror off a panel, outlasts that panel, and can be corrected" {
  with_server(() => {
    set_clock("2027-03-01T09:00:00-06:00")
    summon_eight()
    expect send("clerk", "DRAW lee 3") == "OK G C B"
    expect send("clerk", "DEFER C 9999-12-31") == "OK off-panel lee"
    expect send("clerk", "MEMBERS lee") == "OK G B"
    expect send("clerk", "SERVE lee B") == "OK"
    expect send("clerk", "CLOSE lee") == "OK"
    expect send("clerk", "AVAILABLE") == "OK 6"

    expect send("clerk", "DEFER B 2027-03-05") == "ERR already-served B"
    expect send("clerk", "DEFER Z 2027-03-05") == "ERR no-such-juror Z"
    expect send("clerk", "DEFER C 2027-02-28") == "ERR date-past"
    expect send("clerk", "DEFER C 2027-03-01") == "OK"
    expect send("clerk", "AVAILABLE") == "OK 7"
  })
}

test "a deferral names the panel that it took the juror off, whatever its date, and no other" {
  with_server(() => {
    set_clock("2027-03-01T09:00:00-06:00")
    date = each("2027-03-01", "2099-01-01")
    summon_eight()
    expect send("clerk", "DRAW lee 3") == "OK G C B"
    expect send("clerk", "EXCUSE lee B") == "OK"
    expect send("clerk", "DRAW cho 2") == "OK E B"
    expect send("office", "DEFER B 2027-02-28") == "ERR date-past"
    expect send("office", "DEFER B {date}") == "OK off-panel cho"
    expect send("clerk", "MEMBERS cho") == "OK E"
    expect logged_requests().last() == "DEFER B {date}"

    expect send("clerk", "CLOSE lee") == "OK"
    for id in ["A", "G"] { expect send("office", "DEFER {id} {date}") == "OK" }
    expect send("office", "DEFER B {date}") == "OK off-panel cho"
  })
}

test "a deferral names its panel again, even on a later day, until something ends that" {
  with_server(() => {
    set_clock("2027-03-01T23:59:00-06:00")
    summon_eight()
    expect_replies("clerk", [
      ("DRAW lee 3", "OK G C B"),
      ("CLOSE lee", "OK"),
      ("DRAW cho 2", "OK E B"),
      ("DEFER B 2027-03-01", "OK off-panel cho"),
    ])

    (requests, reply): (List<Text>, Str) = each(
      (["CLOSE cho"], "ERR date-past"),
      (["DEFER B 2027-03-02"], "ERR date-past"),
      (["RESEAT cho B"], "ERR date-past"),
      (["RESEAT cho B", "EXCUSE cho B"], "ERR date-past"),
      (["DRAW day 7", "CLOSE day"], "ERR date-past"),
      (["SERVE lee B"], "ERR already-served B"),
      (["SERVE lee G", "EXTEND cho 3", "DEFER E 2027-03-02"], "OK off-panel cho"),
    )
    set_clock("2027-03-02T00:00:01-06:00")
    expect_replies("later", [
      ("DEFER B 2027-02-28", "ERR date-past"),
      ("DEFER B 2027-03-01", "OK off-panel cho"),
      ("JUROR B", "OK available"),
    ])

    for request in requests { expect send("later", request).starts_with("OK") }
    expect send("later", "DEFER B 2027-03-01") == reply
    expect replay_log(sent_log()).exit_code == 0
  })
}

test "clerks who send the same deferral at once are each told the panel" {
  with_server(() => {
    summon_eight()
    expect send("clerk", "DRAW lee 3") == "OK G C B"
    replies = simulate(only: [], () => tasks.map_index(2, i => send("c{i}", "DEFER G 2099-01-01")))
    expect replies == ["OK off-panel lee", "OK off-panel lee"]
    expect logged_requests()[2..] == ["DEFER G 2099-01-01", "DEFER G 2099-01-01"]
  })
}

test "when a juror is deferred and drawn at once, the office is told just if the draw took them" {
  with_server(() => {
    summon_eight()
    replies = simulate(only: [], () => {
      tasks.all(() => send("clerk", "DRAW lee 2"), () => send("office", "DEFER G 2099-01-01"))
    })

    expect replies is ("OK G C", "OK off-panel lee") | ("OK C B", "OK")
  })
}
