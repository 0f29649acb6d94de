// The reply to LOG, and what the replay command makes of it.
import tasks
import server/scenarios { start }
import ../main {
  mismatch_in, report_of, send, sent_log, set_clock, summon_eight, with_server, without_server,
}

with scenarios

test "the log has every request that was carried out, in order, through a restart" {
  with_server(() => {
    set_clock("2027-03-01T09:00:00-06:00")
    expect send("office", "LOG") == "OK 0"
    summon_eight()
    expect send("clerk", "DRAW lee 9") == "ERR too-few 8"
    expect send("clerk", "DRAW lee 3") == "OK G C B"
    expect send("clerk", "DEFER C 2027-03-08") == "OK off-panel lee"

    start([])
    set_clock("2027-03-02T09:00:00-06:00")
    for request in ["EXCUSE lee G", "SERVE lee B", "CLOSE lee"] {
      expect send("later", request) == "OK"
    }

    expect send("later", "LOG") == """
      OK 6
      1 2027-03-01 SUMMON A B C D E F G H
      2 2027-03-01 DRAW lee 3 = G C B
      3 2027-03-01 DEFER C 2027-03-08
      4 2027-03-02 EXCUSE lee G
      5 2027-03-02 SERVE lee B
      6 2027-03-02 CLOSE lee
      """
  })
}

test "the seed and the log give the panels that clerks got at the same time" {
  with_server(() => {
    summon_eight()
    replies = simulate(only: [], () => tasks.map_index(3, i => {
      drawn = send("clerk-{i}", "DRAW room-{i} 2")
      expect send("clerk-{i}", "CLOSE room-{i}") == "OK"
      drawn.replace("OK", "room-{i}")
    }))

    expect report_of(sent_log()).lines().sorted().join("\n")
      == "MATCH: 3 panels from 7 requests\n{replies.join("\n")}"
  })
}

test "a replay with another seed fails" {
  with_server(() => {
    summon_eight()
    expect send("clerk", "DRAW lee 3") == "OK G C B"
    expect mismatch_in(sent_log(), "autumn")
      == "MISMATCH: entry 2 doesn't match, since the seed gives: E C A\n"
  })
}

test "a replay that fails says why" {
  (log, reason) = each(
    (
      "OK 2\n1 2027-03-01 SUMMON A\n",
      "the log must be OK and a count, followed by that many whole lines",
    ),
    ("OK 1\n1 2027-03-01 DRAW lee 2 = A A\n", "entry 1 is missing or can't be read"),
    ("OK 1\n1 2027-03-01 DRAW lee 1 = A\n", "entry 1 would have been refused: too-few 0"),
  )
  without_server(() => { expect mismatch_in(log) == "MISMATCH: {reason}\n" })
}

test "a replay points out a date that hides an early draw, and a mismatch has no warning" {
  log = """
    OK 5
    1 2027-01-07 SUMMON A
    2 2027-01-07 DEFER A 2027-03-01
    3 2027-03-01 DRAW lee 1 = A
    4 2027-01-07 CLOSE lee
    5 2027-01-08 SUMMON B

    """
  warning = "WARNING: entry 4 goes back from 2027-03-01 to 2027-01-07"
  without_server(() => {
    expect report_of(log) == "lee A\n{warning}\nMATCH: 1 panel from 5 requests\n"
    expect mismatch_in(log.replace("3 2027-03-01", "3 2027-01-07"))
      == "MISMATCH: entry 3 would have been refused: too-few 0\n"
    expect mismatch_in(log.replace("SUMMON B", "SUMMON A"))
      == "MISMATCH: entry 5 would have been refused: already-summoned A\n"
  })
}

test "a replay warns of just the entries that are dated before the one above, in order" {
  calendar = ["2026-12-31", "2027-01-30", "2027-01-31", "2027-02-01"]
  requests = ["SUMMON A", "DRAW lee 1 = A", "CLOSE lee", "DRAW cho 1 = A"]
  var entries = "", warnings = "", above = 0
  for at, request in requests {
    day = each(0..4)
    entries.add("{at + 1} {calendar[day]} {request}\n")
    if day < above {
      warnings.add("WARNING: entry {at + 1} goes back from {calendar[above]} to {calendar[day]}\n")
    }

    above = day
  }

  without_server(() => {
    expect report_of("OK 4\n{entries}")
      == "lee A\ncho A\n{warnings}MATCH: 2 panels from 4 requests\n"
  })
}
