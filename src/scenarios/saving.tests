// What's kept through a restart, a crash, a power cut or a failing disk.
import tasks
import server/scenarios {
  kill, send_sigterm, set_disk_fault, start, start_build, wait, write_bytes,
}
import ../main {
  logged_requests, replay_log, report_of, restart_after, send, sent_log, set_clock, summon_eight,
  with_server,
}

with scenarios

test "clerks share one pool, which survives a power cut" {
  with_server(() => {
    expect send("office", "SUMMON A B") == "OK"
    expect send("clerk", "JUROR A") == "OK available"

    restart_after(:power_cut)
    expect send("after", "SUMMON C B") == "ERR already-summoned B"
    expect send("after", "JUROR C") == "ERR no-such-juror C"
  })
}

// E has the second draw's lowest ticket, and would be on it if it were run again with a later date.
test "a restart on a later day brings back the same panels" {
  with_server(() => {
    set_clock("2027-03-01T09:00:00-06:00")
    summon_eight()
    expect send("clerk", "DRAW lee 3") == "OK G C B"
    expect send("clerk", "DEFER E 2027-03-02") == "OK"
    expect send("clerk", "DRAW cho 2") == "OK A H"

    is_upgrade = each(false, true)
    if is_upgrade { send_sigterm() } else { kill() }
    set_clock("2027-03-09T09:00:00-06:00")
    start_build(if is_upgrade { 1 } else { 0 }, [])
    expect send("after", "PANEL cho") == "OK open A H"
    expect send("after", "JUROR E") == "OK available"
    expect report_of(sent_log()) == "lee G C B\ncho A H\nMATCH: 2 panels from 4 requests\n"
  })
}

test "a draw that can't be saved is refused, and uses up nobody" {
  with_server(() => {
    summon_eight()
    set_disk_fault(:full)
    expect send("clerk", "DRAW lee 3") == "ERR down"
    expect send("reader", "AVAILABLE") == "OK 8"

    set_disk_fault(:ok)
    wait(1m)
    expect send("reader", "DRAW lee 3") == "OK G C B"
  })
}

test "a request that isn't saved ends the connection, and the lines after it aren't run" {
  with_server(() => {
    summon_eight()
    (fault, expected) =
      each((scenarios.DiskFault.full, "ERR down\n"), (:error, "ERR unconfirmed\n"))
    set_disk_fault(fault)
    reply = write_bytes("clerk", "DRAW lee 3\nSERVE lee G\n", 1m)
    expect reply.bytes() == expected.bytes
    expect reply.is_closed()

    set_disk_fault(:ok)
    wait(1m)
    start([])
    expect not logged_requests().has("SERVE lee G")
  })
}

test "whatever fails while clerks act at once, the log has just what they were told was done" {
  with_server(() => {
    summon_eight()
    expect send("clerk", "DRAW lee 3") == "OK G C B"
    requests: List<Text> = [
      "DRAW cho 4", "DRAW day 2", "EXCUSE lee B", "SERVE lee B", "DEFER E 9999-12-31", "CLOSE lee",
    ]
    replies = simulate(() => tasks.map_index(requests.size, i => send("clerk-{i}", requests[i])))

    wait(1m)
    restart_after(:power_cut)
    logged = logged_requests()
    for i, request in requests {
      entries = logged.filter(entry => entry.starts_with(request))
      if replies[i].strip_prefix("OK off-panel ") is some(name) {
        expect request.starts_with("DEFER E") and entries == [request]
        expect send("auditor", "PANEL {name}").words().has("E")
      } else if replies[i].strip_prefix("OK") is some(drawn) {
        expect entries == [if drawn.is_empty() { request } else { "{request} ={drawn}" }]
      } else if replies[i] is "ERR unconfirmed" | "" {
        expect entries.size <= 1
      } else {
        expect entries.is_empty()
      }
    }

    seated = ["lee", "cho", "day"].flat_map(name => {
      (send("auditor", "MEMBERS {name}").strip_prefix("OK") else "").words().map(id => copy id)
    })

    expect Set.of(seated).size == seated.size
    expect replay_log(sent_log()).exit_code == 0
  })
}

// A shutdown saves a snapshot, which takes the place of the requests that were saved one by one.
test "whatever fails during a shutdown, the term goes on where it left off" {
  with_server(() => {
    summon_eight()
    for request in ["DRAW lee 3", "SERVE lee G", "EXCUSE lee B", "DEFER E 9999-12-31"] {
      expect send("clerk", request).starts_with("OK")
    }

    log = send("clerk", "LOG")
    simulate(() => restart_after(:shutdown))

    wait(1m)
    expect send("after", "LOG") == log
    expect send("after", "MEMBERS lee") == "OK C"
    expect send("after", "DRAW cho 6") == "ERR too-few 5"
    expect send("after", "DRAW cho 5") == "OK B A H D F"
  })
}
