// These tests run the real main on a simulated network, disk and clock.
import codec
import net
import tasks
import time
import server/scenarios {
  checkpoint, close, kill, move_clock, power_loss, run_command, send_sigterm, set_disk_fault, start,
  start_build, wait, write_bytes, write_file,
}

with scenarios

const serve_words: Str = "serve --listen 127.0.0.1:8090 --data data --zone America/Chicago"
const spring_words: Text = "{serve_words} --seed spring"

// Runs a scenario beside a server that has begun a new term, with the seed spring.
fn with_server(scenario: fn()) {
  scenarios.run(main, settings: spring_words.words().list(), scenario)
}

// Runs a scenario on an empty disk. `start([])` starts the same server as above.
fn without_server(scenario: fn()) {
  scenarios.run(main, autostart: false, settings: spring_words.words().list(), scenario)
}

type Stop = shutdown | crash | power_cut

fn restart_after(stop: Stop) {
  match stop {
    :shutdown => send_sigterm()
    :crash => kill()
    :power_cut => power_loss()
  }

  start([])
}

fn set_clock(timestamp: Str) {
  moment = time.parse(timestamp) else panic("that isn't a timestamp")
  move_clock(moment - Moment.from_ms(checkpoint().at))
}

// Sends a request on the named connection, which stays open. Returns the reply, which is empty if
// there wasn't one.
fn send(connection: Str, request: Str) -> Text {
  write_bytes(connection, "{request}\n", 10s).bytes().utf8_lossy().trim_end()
}

fn expect_replies(connection: Str, exchanges: [(Str, Str)]) {
  for (request, reply) in exchanges {
    expect (request, send(connection, request)) == (request, reply)
  }
}

// Sends all of the text, and only then reads all of the replies. `write_bytes` won't do for this,
// since it stops sending after a few seconds.
fn send_then_read(text: Str) -> Text {
  socket = net.connect("127.0.0.1", 8090)
  expect tasks.idle_write_timeout(5m, () => Net.write(socket, text)) is :sent
  Net.shutdown(socket)

  var replies = List<u8>()
  while Net.read(socket, edit replies, 64 << 10) is :ok(_) {}
  replies.utf8_lossy()
}

// With this seed, the first draw ranks these jurors GCBDFHEA, and the second EBAHGCDF.
fn summon_eight() { expect send("office", "SUMMON A B C D E F G H") == "OK" }

// The whole reply to LOG, as a challenger would save it.
fn sent_log() -> Text { "{send("auditor", "LOG")}\n" }

// The log's entries, without their numbers and dates.
fn logged_requests() -> List<Text> {
  sent_log().lines()[1..].map(line => line.words().list()[2..].join(" "))
}

fn replay_log(log: Str, seed: Str = "spring") -> scenarios.CommandResult {
  write_file("term.log", log)
  run_command("replay --seed {seed} term.log")
}

// What the replay prints of a log that it has to accept.
fn report_of(log: Str) -> Text {
  outcome = replay_log(log)
  expect outcome.exit_code == 0
  outcome.stdout
}

// What the replay prints of a log that it has to reject.
fn mismatch_in(log: Str, seed: Str = "spring") -> Text {
  outcome = replay_log(log, seed)
  expect outcome.exit_code == 1
  outcome.stdout
}

// Sends a request while something fails, and then sends it again. It has to get `done` once, though
// that reply may be lost, and `repeated` after that. The test runs many times, each with a
// different fault: a crash, a power loss, a full disk or a failed sync, at each write and sync in
// turn.
fn retry_after_fault(request: Str, done: Str, repeated: Str) {
  reply = simulate(() => send("clerk", request))

  wait(1m)
  retry = send("retry", request)
  match reply {
    "ERR down" => expect retry == done
    "ERR unconfirmed" | "" => expect retry == repeated or retry == done
    else => expect (reply, retry) == (done, repeated)
  }
}

test "clerks share one pool, which survives a power cut" {
  with_server(() => {
    expect send("office", "SUMMON A B") == "OK"
    expect send("clerk", "JUROR A") == "OK available"

    restart_after(:power_cut)
    expect send("after", "SUMMON C B") == "ERR already-summoned B"
    expect send("after", "JUROR C") == "ERR no-such-juror C"
  })
}

test "a slip in a command leaves the connection open" {
  with_server(() => {
    expect send("office", "SUMMON") == "ERR wrong-arguments"
    expect send("office", "SUMMON a") == "ERR bad-juror"
    expect send("office", "SUMMON A B A") == "ERR repeated-juror A"
    for size in ["0", "-1", "x", "9223372036854775808"] {
      expect send("office", "DRAW lee {size}") == "ERR bad-size"
      expect send("office", "EXTEND lee {size}") == "ERR bad-size"
    }

    expect send("office", "DEFER A 2027-02-29") == "ERR bad-date"
    expect send("office", "DRAW = 1") == "ERR bad-panel"
    expect send("office", "DRAW kim 1 FOR =") == "ERR bad-panel"
    expect send("office", "DRAW kim 0 FOR lee") == "ERR bad-size"
    for verb in ["AVAILABLE", "TRIAL"] {
      expect send("office", "{verb} =") == "ERR bad-panel"
      expect send("office", "{verb} lee cho") == "ERR wrong-arguments"
    }

    expect send("office", "EXTEND = 1") == "ERR bad-panel"
    expect send("office", "EXTEND lee") == "ERR wrong-arguments"
    expect send("office", "TRIAL") == "ERR wrong-arguments"
    for rest in ["FOR", "for lee", "FOR lee cho"] {
      expect send("office", "DRAW kim 1 {rest}") == "ERR wrong-arguments"
    }

    expect send("office", " SUMMON  A B\r") == "OK"
  })
}

test "a line that isn't a command closes the connection, and the lines after it aren't run" {
  with_server(() => {
    (line, expected) = each(
      ("HELLO", "ERR unknown-command\n"),
      ("SUMMON {"B".repeat(64 << 10)}", "ERR line-too-long\n"),
    )
    reply = write_bytes("stranger", "{line}\nSUMMON A\n", 1s)
    expect reply.bytes() == expected.bytes
    expect reply.is_closed()
    expect send("clerk", "JUROR A") == "ERR no-such-juror A"
  })
}

test "two commands that are joined by a carriage return are refused, and summon nobody" {
  with_server(() => {
    summon_eight()
    expect_replies("clerk", [
      ("DRAW lee 3", "OK G C B"),
      ("SUMMON I\rSUMMON J\r", "ERR carriage-return"),
      ("SERVE lee G \rC", "ERR carriage-return"),
      ("JUROR SUMMON", "ERR no-such-juror SUMMON"),
      ("AVAILABLE", "OK 5"),
      ("SUMMON I\r J\r", "OK"),
      ("\rAVAILABLE\r\r", "OK 7"),
    ])
  })
}

test "a shutdown doesn't wait for an idle clerk" {
  with_server(() => {
    expect send("office", "SUMMON A") == "OK"
    since = checkpoint()
    send_sigterm()
    expect since.exit_codes() == [0]
    expect checkpoint().at - since.at < 1000
  })
}

test "a draw gives exactly the number asked for, or is refused and affects no later draw" {
  with_server(() => {
    summon_eight()
    expect send("clerk", "DRAW lee 3") == "OK G C B"
    expect send("clerk", "DRAW lee 3") == "ERR panel-exists lee"
    expect send("clerk", "DRAW cho 6") == "ERR too-few 5"
    expect send("clerk", "DRAW cho 9223372036854775807") == "ERR too-few 5"
    expect send("clerk", "PANEL cho") == "ERR no-such-panel cho"
    expect send("clerk", "AVAILABLE") == "OK 5"
    expect send("clerk", "DRAW cho 5") == "OK E A H D F"
    expect send("clerk", "DRAW day 1") == "ERR too-few 0"
    expect send("clerk", "JUROR C") == "OK on-panel lee"
    expect send("clerk", "PANEL lee") == "OK open G C B"
  })
}

test "clerks who draw at once get the same panels as if they had taken turns" {
  with_server(() => {
    summon_eight()
    replies = simulate(only: [], () => tasks.map_index(3, i => send("c{i}", "DRAW room-{i} 3")))
    expect replies.sorted() == ["ERR too-few 2", "OK E A H", "OK G C B"]
  })
}

test "a term's seed can't be changed" {
  with_server(() => {
    send_sigterm()
    outcome = run_command("{serve_words} --seed autumn")
    expect outcome.exit_code == 2 and outcome.stderr.contains("a term with another seed")

    start([])
    expect send("clerk", "SEED") == "OK spring"
  })
}

test "those who are sent back or not chosen are drawn again, and those who serve aren't" {
  with_server(() => {
    summon_eight()
    expect send("clerk", "DRAW lee 4") == "OK G C B D"
    expect send("clerk", "EXCUSE lee C") == "OK"
    expect send("clerk", "SERVE lee B D") == "OK"
    expect send("clerk", "MEMBERS lee") == "OK G"
    expect send("clerk", "CLOSE lee") == "OK"
    expect send("clerk", "MEMBERS lee") == "OK"
    expect send("clerk", "PANEL lee") == "OK closed G C B D"
    expect send("clerk", "JUROR B") == "OK served"
    expect send("clerk", "DRAW cho 7") == "ERR too-few 6"
    expect send("clerk", "DRAW cho 6") == "OK E A H G C F"
  })
}

test "a panel has no say over a juror who has left it for another" {
  with_server(() => {
    summon_eight()
    expect send("first", "DRAW lee 3") == "OK G C B"
    expect send("first", "EXCUSE lee B") == "OK"
    expect send("second", "DRAW cho 2") == "OK E B"
    expect send("first", "EXCUSE lee G B") == "ERR not-on-panel B"
    expect send("first", "SERVE lee G B") == "ERR not-on-panel B"
    expect send("first", "MEMBERS lee") == "OK G C"
    expect send("first", "CLOSE lee") == "OK"
    expect send("second", "MEMBERS cho") == "OK E B"
    expect send("first", "CLOSE lee") == "ERR panel-closed lee"
    expect send("first", "DRAW lee 1") == "ERR panel-exists lee"
  })
}

test "when a juror is excused and chosen at once, only one of those happens" {
  with_server(() => {
    summon_eight()
    expect send("clerk", "DRAW lee 1") == "OK G"
    replies =
      simulate(only: [], () => tasks.map(["EXCUSE", "SERVE"], verb => send(verb, "{verb} lee G")))
    expect replies.sorted() == ["ERR not-on-panel G", "OK"]
    expect send("clerk", "JUROR G") == if replies[0] == "OK" { "OK available" } else { "OK served" }
  })
}

test "a deferral ends at midnight where the court is, and holds again if the clock goes back" {
  with_server(() => {
    set_clock("2027-03-01T09:00:00-06:00")
    expect send("office", "SUMMON A") == "OK"
    expect send("office", "DEFER A 2027-03-02") == "OK"

    set_clock("2027-03-01T23:59:00-06:00")
    expect send("clerk", "JUROR A") == "OK deferred 2027-03-02"
    expect send("clerk", "DRAW lee 1") == "ERR too-few 0"

    set_clock("2027-03-02T00:00:01-06:00")
    expect send("clerk", "JUROR A") == "OK available"
    expect send("clerk", "DRAW lee 1") == "OK A"
    expect send("clerk", "CLOSE lee") == "OK"

    set_clock("2027-03-01T23:59:00-06:00")
    expect send("clerk", "DRAW cho 1") == "ERR too-few 0"
  })
}

test "a deferral takes a juror off a panel, outlasts that panel, and can be corrected" {
  with_server(() => {
    set_clock("2027-03-01T09:00:00-06:00")
    summon_eight()
    expect send("clerk", "DRAW lee 3") == "OK G C B"
    expect send("clerk", "DEFER C 9999-12-31") == "OK off-panel lee"
    expect send("clerk", "MEMBERS lee") == "OK G B"
    expect send("clerk", "SERVE lee B") == "OK"
    expect send("clerk", "CLOSE lee") == "OK"
    expect send("clerk", "AVAILABLE") == "OK 6"

    expect send("clerk", "DEFER B 2027-03-05") == "ERR already-served B"
    expect send("clerk", "DEFER Z 2027-03-05") == "ERR no-such-juror Z"
    expect send("clerk", "DEFER C 2027-02-28") == "ERR date-past"
    expect send("clerk", "DEFER C 2027-03-01") == "OK"
    expect send("clerk", "AVAILABLE") == "OK 7"
  })
}

test "a deferral names the panel that it took the juror off, whatever its date, and no other" {
  with_server(() => {
    set_clock("2027-03-01T09:00:00-06:00")
    date = each("2027-03-01", "2099-01-01")
    summon_eight()
    expect send("clerk", "DRAW lee 3") == "OK G C B"
    expect send("clerk", "EXCUSE lee B") == "OK"
    expect send("clerk", "DRAW cho 2") == "OK E B"
    expect send("office", "DEFER B 2027-02-28") == "ERR date-past"
    expect send("office", "DEFER B {date}") == "OK off-panel cho"
    expect send("clerk", "MEMBERS cho") == "OK E"
    expect logged_requests().last() == "DEFER B {date}"

    expect send("clerk", "CLOSE lee") == "OK"
    for id in ["A", "G"] { expect send("office", "DEFER {id} {date}") == "OK" }
    expect send("office", "DEFER B {date}") == "OK off-panel cho"
  })
}

test "a deferral names its panel again, even on a later day, until something ends that" {
  with_server(() => {
    set_clock("2027-03-01T23:59:00-06:00")
    summon_eight()
    expect_replies("clerk", [
      ("DRAW lee 3", "OK G C B"),
      ("CLOSE lee", "OK"),
      ("DRAW cho 2", "OK E B"),
      ("DEFER B 2027-03-01", "OK off-panel cho"),
    ])

    (requests, reply): (List<Text>, Str) = each(
      (["CLOSE cho"], "ERR date-past"),
      (["DEFER B 2027-03-02"], "ERR date-past"),
      (["RESEAT cho B"], "ERR date-past"),
      (["RESEAT cho B", "EXCUSE cho B"], "ERR date-past"),
      (["DRAW day 7", "CLOSE day"], "ERR date-past"),
      (["SERVE lee B"], "ERR already-served B"),
      (["SERVE lee G", "EXTEND cho 3", "DEFER E 2027-03-02"], "OK off-panel cho"),
    )
    set_clock("2027-03-02T00:00:01-06:00")
    expect_replies("later", [
      ("DEFER B 2027-02-28", "ERR date-past"),
      ("DEFER B 2027-03-01", "OK off-panel cho"),
      ("JUROR B", "OK available"),
    ])

    for request in requests { expect send("later", request).starts_with("OK") }
    expect send("later", "DEFER B 2027-03-01") == reply
    expect replay_log(sent_log()).exit_code == 0
  })
}

test "clerks who send the same deferral at once are each told the panel" {
  with_server(() => {
    summon_eight()
    expect send("clerk", "DRAW lee 3") == "OK G C B"
    replies = simulate(only: [], () => tasks.map_index(2, i => send("c{i}", "DEFER G 2099-01-01")))
    expect replies == ["OK off-panel lee", "OK off-panel lee"]
    expect logged_requests()[2..] == ["DEFER G 2099-01-01", "DEFER G 2099-01-01"]
  })
}

test "when a juror is deferred and drawn at once, the office is told just if the draw took them" {
  with_server(() => {
    summon_eight()
    replies = simulate(only: [], () => {
      tasks.all(() => send("clerk", "DRAW lee 2"), () => send("office", "DEFER G 2099-01-01"))
    })

    expect replies is ("OK G C", "OK off-panel lee") | ("OK C B", "OK")
  })
}

test "the server doesn't start with a time zone that it doesn't know" {
  without_server(() => {
    outcome = run_command("serve --listen 127.0.0.1:8090 --data data --seed spring --zone Chicago")
    expect outcome.exit_code == 2 and outcome.stderr.contains("--zone must name a time zone")
  })
}

test "the log has every request that was carried out, in order, through a restart" {
  with_server(() => {
    set_clock("2027-03-01T09:00:00-06:00")
    expect send("office", "LOG") == "OK 0"
    summon_eight()
    expect send("clerk", "DRAW lee 9") == "ERR too-few 8"
    expect send("clerk", "DRAW lee 3") == "OK G C B"
    expect send("clerk", "DEFER C 2027-03-08") == "OK off-panel lee"

    start([])
    set_clock("2027-03-02T09:00:00-06:00")
    for request in ["EXCUSE lee G", "SERVE lee B", "CLOSE lee"] {
      expect send("later", request) == "OK"
    }

    expect send("later", "LOG") == """
      OK 6
      1 2027-03-01 SUMMON A B C D E F G H
      2 2027-03-01 DRAW lee 3 = G C B
      3 2027-03-01 DEFER C 2027-03-08
      4 2027-03-02 EXCUSE lee G
      5 2027-03-02 SERVE lee B
      6 2027-03-02 CLOSE lee
      """
  })
}

test "the seed and the log give the panels that clerks got at the same time" {
  with_server(() => {
    summon_eight()
    replies = simulate(only: [], () => tasks.map_index(3, i => {
      drawn = send("clerk-{i}", "DRAW room-{i} 2")
      expect send("clerk-{i}", "CLOSE room-{i}") == "OK"
      drawn.replace("OK", "room-{i}")
    }))

    expect report_of(sent_log()).lines().sorted().join("\n")
      == "MATCH: 3 panels from 7 requests\n{replies.join("\n")}"
  })
}

test "a jury can be recorded after its panel has closed, and is never drawn again" {
  with_server(() => {
    summon_eight()
    expect_replies("clerk", [
      ("DRAW lee 5", "OK G C B D F"),
      ("EXCUSE lee D", "OK"),
      ("SERVE lee G C X", "ERR not-on-panel X"),
      ("CLOSE lee", "OK"),
      ("SERVE lee C", "OK"),
      ("JUROR C", "OK served"),
      ("AVAILABLE", "OK 7"),
      ("PANEL lee", "OK closed G C B D F"),
      ("MEMBERS lee", "OK"),
    ])

    // It's only for those who were on the panel when it closed, and for all of those named or none.
    expect_replies("clerk", [
      ("SERVE lee B D", "ERR not-on-panel D"),
      ("JUROR B", "OK available"),
      ("SERVE lee A", "ERR not-on-panel A"),
      ("SERVE lee C", "ERR already-served C"),
      ("EXCUSE lee B", "ERR panel-closed lee"),
      ("CLOSE lee", "ERR panel-closed lee"),
    ])

    // Another panel has to send them back first.
    expect_replies("clerk", [
      ("DRAW cho 5", "OK E B A H G"),
      ("SERVE lee F G", "ERR on-panel G cho"),
      ("JUROR F", "OK available"),
      ("EXCUSE cho G", "OK"),
      ("SERVE lee G", "OK"),
      ("MEMBERS cho", "OK E B A H"),
      ("PANEL cho", "OK open E B A H G"),
      ("DEFER B 2099-01-01", "OK off-panel cho"),
      ("DEFER B 2099-02-01", "OK"),
    ])

    restart_after(each(:shutdown, :power_cut))
    expect_replies("after", [
      ("SERVE lee B", "OK"),
      ("JUROR B", "OK served"),
      ("CLOSE cho", "OK"),
      ("DRAW kim 6", "ERR too-few 5"),
      ("DRAW kim 5", "OK A F D E H"),
    ])

    logged = logged_requests()
    expect logged.size == 13 and logged[4] == "SERVE lee C" and logged[8] == "DEFER B 2099-01-01"
    expect report_of(sent_log())
      == "lee G C B D F\ncho E B A H G\nkim A F D E H\nMATCH: 3 panels from 13 requests\n"

    expect mismatch_in(sent_log().replace("SERVE lee C", "SERVE lee D"))
      == "MISMATCH: entry 5 would have been refused: not-on-panel D\n"
  })
}

test "a late SERVE is refused for the first juror who can't be recorded, with the first reason" {
  with_server(() => {
    summon_eight()
    expect_replies("clerk", [
      ("DRAW lee 7", "OK G C B D F H E"),
      ("SERVE lee G", "OK"),
      ("DEFER C 2099-01-01", "OK off-panel lee"),
      ("EXCUSE lee E", "OK"),
      ("CLOSE lee", "OK"),
      ("DRAW cho 4", "OK E B A H"),
      ("SERVE cho H", "OK"),
      ("SERVE lee D G B", "ERR already-served G"),
      ("SERVE lee D C B", "ERR not-on-panel C"),
      ("SERVE lee D E B", "ERR not-on-panel E"),
      ("SERVE lee D X B", "ERR not-on-panel X"),
      ("SERVE lee D H B X", "ERR already-served H"),
      ("SERVE lee D B H X", "ERR on-panel B cho"),
      ("SERVE day D", "ERR no-such-panel day"),
      ("CLOSE cho", "OK"),
      ("SERVE lee D B", "OK"),
      ("SERVE cho B", "ERR already-served B"),
      ("SERVE cho E", "OK"),
      ("SERVE lee E", "ERR already-served E"),
      ("SERVE cho G", "ERR not-on-panel G"),
    ])
  })
}

test "when a juror is recorded late and drawn at once, only one of those happens" {
  with_server(() => {
    summon_eight()
    expect_replies("clerk", [("DRAW lee 3", "OK G C B"), ("CLOSE lee", "OK")])
    replies = simulate(only: [], () => {
      tasks.all(() => send("first", "SERVE lee B"), () => send("second", "DRAW cho 2"))
    })

    expect replies is ("OK", "OK E A") | ("ERR on-panel B cho", "OK E B")
  })
}

test "a trial's panels share no juror, whichever came first, and other trials can still draw them" {
  with_server(() => {
    summon_eight()
    expect_replies("clerk", [
      ("DRAW lee 3", "OK G C B"),
      ("DRAW lee 1 FOR kim", "ERR panel-exists lee"),
      ("DRAW lee-2 9 FOR lee-2", "ERR no-such-panel lee-2"),
      ("CLOSE lee", "OK"),
      ("DRAW lee-2 6 FOR lee", "ERR too-few 5"),
      ("DRAW lee-2 2 FOR lee", "OK E A"),
      ("EXCUSE lee-2 E A", "OK"),
      ("DRAW lee-3 4 FOR lee", "ERR too-few 3"),
      ("DRAW lee-3 4 FOR lee-2", "ERR too-few 3"),
      ("DRAW lee-3 3 FOR lee-2", "OK F D H"),
      ("CLOSE lee-3", "OK"),
      ("DRAW lee-4 1 FOR lee", "ERR too-few 0"),
      ("AVAILABLE", "OK 8"),
    ])

    expect send("clerk", "DRAW cho 8").starts_with("OK")
    expect logged_requests()[3] == "DRAW lee-2 2 FOR lee = E A"
    expect replay_log(sent_log()).exit_code == 0
  })
}

test "any of a trial's panels gives them all in the order opened, and how many are eligible today" {
  with_server(() => {
    set_clock("2027-03-01T09:00:00-06:00")
    summon_eight()
    expect_replies("clerk", [
      ("DRAW lee 3", "OK G C B"),
      ("DRAW cho 1", "OK E"),
      ("DRAW retrial 1 FOR lee", "OK A"),
      ("DRAW FOR 1 FOR retrial", "OK F"),
      ("CLOSE lee", "OK"),
      ("DEFER H 2027-03-02", "OK"),
      ("TRIAL cho", "OK cho"),
      ("AVAILABLE cho", "OK 4"),
    ])

    name = each("lee", "retrial", "FOR")
    expect send("clerk", "TRIAL {name}") == "OK lee retrial FOR"
    expect send("clerk", "AVAILABLE {name}") == "OK 1"

    set_clock("2027-03-02T09:00:00-06:00")
    expect send("later", "SUMMON I") == "OK"
    expect send("later", "AVAILABLE {name}") == "OK 3"
  })
}

test "a panel is topped up, and its trial goes on with new panels, without anyone who has left" {
  with_server(() => {
    set_clock("2027-03-01T09:00:00-06:00")

    // K's ticket for the second draw is lower than A's.
    expect_replies("clerk", [
      ("SUMMON A B C D E F G H I J K L", "OK"),
      ("DRAW lee 4", "OK G K C I"),
      ("EXCUSE lee K C", "OK"),
      ("SERVE lee G", "OK"),
      ("AVAILABLE", "OK 10"),
      ("AVAILABLE lee", "OK 8"),
      ("EXTEND lee 13", "ERR too-few 8"),
      ("EXTEND lee 9", "OK E B J L A"),
      ("PANEL lee", "OK open G K C I E B J L A"),
      ("MEMBERS lee", "OK I E B J L A"),
    ])

    // Refusals aren't numbered, so cho is the third draw.
    expect_replies("clerk", [
      ("EXTEND lee 9", "ERR already-drawn 9"),
      ("EXTEND lee 2", "ERR already-drawn 9"),
      ("EXTEND lee 0", "ERR bad-size"),
      ("EXTEND lee 9223372036854775807", "ERR too-few 3"),
      ("EXTEND kim 3", "ERR no-such-panel kim"),
      ("AVAILABLE kim", "ERR no-such-panel kim"),
      ("TRIAL kim", "ERR no-such-panel kim"),
      ("DRAW kim 1 WITH lee", "ERR wrong-arguments"),
      ("DRAW cho 2", "OK C F"),
    ])

    // A deferral that's canceled doesn't bring a juror back to the trial.
    expect_replies("clerk", [
      ("DEFER E 2099-01-01", "OK off-panel lee"),
      ("DEFER E 2027-03-01", "OK"),
      ("JUROR E", "OK available"),
      ("AVAILABLE lee", "OK 2"),
      ("DEFER D 2099-01-01", "OK"),
      ("EXTEND lee 11", "ERR too-few 1"),
      ("CLOSE lee", "OK"),
      ("EXTEND lee 9", "ERR panel-closed lee"),
      ("SERVE lee B", "OK"),
    ])

    restart_after(each(:shutdown, :power_cut))
    expect_replies("after", [
      ("DRAW cho 1 FOR kim", "ERR panel-exists cho"),
      ("DRAW lee-2 1 FOR kim", "ERR no-such-panel kim"),
      ("DRAW lee-2 2 FOR lee", "ERR too-few 1"),
      ("DRAW lee-2 1 FOR lee", "OK H"),
      ("CLOSE cho", "OK"),
      ("EXCUSE lee-2 H", "OK"),
      ("DRAW lee-3 1 FOR lee-2", "OK F"),
      ("EXCUSE lee-3 F", "OK"),
      ("EXTEND lee-2 2", "ERR too-few 0"),
      ("TRIAL lee-2", "OK lee lee-2 lee-3"),
      ("TRIAL cho", "OK cho"),
      ("DRAW kim 3", "OK F C L"),
    ])

    log = sent_log()
    expect log.lines()[0] == "OK 17"
    expect log.lines()[5] == "5 2027-03-01 EXTEND lee 9 = E B J L A"
    expect log.lines()[12] == "12 2027-03-01 DRAW lee-2 1 FOR lee = H"
    expect report_of(sent_log()).lines() == [
      "lee G K C I E B J L A",
      "cho C F",
      "lee-2 H",
      "lee-3 F",
      "kim F C L",
      "MATCH: 5 panels from 17 requests",
    ]

    for (before, after, entry) in [("= E B J L A", "= E B J L K", 5), (" FOR lee =", " =", 12)] {
      expect mismatch_in(log.replace(before, after))
        .starts_with("MISMATCH: entry {entry} doesn't match")
    }
  })
}

test "clerks who draw for one trial at once share no juror, and the same top-up is done once" {
  with_server(() => {
    summon_eight()
    expect_replies("clerk", [("DRAW lee 3", "OK G C B"), ("EXCUSE lee G C B", "OK")])
    requests: List<Text> = ["EXTEND lee 5", "EXTEND lee 5", "DRAW lee-2 3 FOR lee"]
    replies = simulate(only: [], () => tasks.map_index(3, i => send("clerk-{i}", requests[i])))

    expect replies[..2].sorted() + [replies[2]] is ["ERR already-drawn 5", "OK E A", "OK F D H"]
      | ["ERR already-drawn 5", "OK F D", "OK E A H"]
    expect replay_log(sent_log()).exit_code == 0
  })
}

test "when a panel is topped up and closed at once, nobody is left on it" {
  with_server(() => {
    summon_eight()
    expect send("clerk", "DRAW lee 3") == "OK G C B"
    replies = simulate(only: [], () => {
      tasks.all(() => send("first", "EXTEND lee 4"), () => send("second", "CLOSE lee"))
    })

    expect send("clerk", "AVAILABLE") == "OK 8"
    expect (replies.0, replies.1, send("clerk", "SERVE lee E")) is ("OK E", "OK", "OK")
      | ("ERR panel-closed lee", "OK", "ERR not-on-panel E")
  })
}

test "jurors who have left a panel are put back in their old places, and that isn't a draw" {
  with_server(() => {
    set_clock("2027-03-01T09:00:00-06:00")
    expect_replies("clerk", [
      ("SUMMON A B C D E F G H I J K L", "OK"),
      ("DRAW lee 5", "OK G K C I J"),
      ("EXCUSE lee K C J", "OK"),
      ("AVAILABLE", "OK 10"),
      ("RESEAT lee J K", "OK"),
      ("MEMBERS lee", "OK G K I J"),
      ("PANEL lee", "OK open G K C I J"),
      ("JUROR K", "OK on-panel lee"),
      ("AVAILABLE", "OK 8"),
      ("AVAILABLE lee", "OK 7"),
    ])

    // It's done for all of those named or for none.
    expect_replies("clerk", [
      ("RESEAT lee K", "ERR already-seated K"),
      ("RESEAT lee C A", "ERR not-drawn A"),
      ("JUROR C", "OK available"),
      ("RESEAT lee Z G", "ERR not-drawn Z"),
      ("RESEAT kim C", "ERR no-such-panel kim"),
      ("RESEAT lee", "ERR wrong-arguments"),
      ("RESEAT lee C C", "ERR repeated-juror C"),
      ("RESEAT lee c", "ERR bad-juror"),
      ("RESEAT = C", "ERR bad-panel"),
    ])

    // The top-up is the term's second draw, and K is put back a second time.
    expect_replies("clerk", [
      ("EXTEND lee 5", "ERR already-drawn 5"),
      ("EXTEND lee 7", "OK E B"),
      ("EXCUSE lee K E", "OK"),
      ("RESEAT lee E K", "OK"),
      ("SERVE lee K", "OK"),
    ])

    restart_after(each(:shutdown, :power_cut))
    expect_replies("after", [
      ("MEMBERS lee", "OK G I J E B"),
      ("DRAW lee-2 2 FOR lee", "OK A F"),
      ("EXCUSE lee-2 A", "OK"),
      ("RESEAT lee A", "ERR not-drawn A"),
      ("CLOSE lee", "OK"),
      ("RESEAT lee C", "ERR panel-closed lee"),
      ("SERVE lee J", "OK"),
      ("SERVE lee C", "ERR not-on-panel C"),
    ])

    log = sent_log()
    expect log.lines()[0] == "OK 12" and log.lines()[4] == "4 2027-03-01 RESEAT lee J K"
    expect report_of(sent_log())
      == "lee G K C I J E B\nlee-2 A F\nMATCH: 2 panels from 12 requests\n"

    expect mismatch_in(log.replace("RESEAT lee J K", "RESEAT lee J K A"))
      == "MISMATCH: entry 4 would have been refused: not-drawn A\n"
  })
}

test "a juror isn't put back while they're on another open panel, or once they've served" {
  with_server(() => {
    summon_eight()
    expect_replies("clerk", [
      ("DRAW lee 4", "OK G C B D"),
      ("SERVE lee D", "OK"),
      ("EXCUSE lee G C B", "OK"),
      ("DRAW cho 5", "OK E B A H G"),
      ("RESEAT lee C B D E", "ERR on-panel B cho"),
      ("RESEAT lee C D B E", "ERR already-served D"),
      ("RESEAT lee C E D B", "ERR not-drawn E"),
      ("RESEAT cho D", "ERR not-drawn D"),
      ("MEMBERS lee", "OK"),
      ("MEMBERS cho", "OK E B A H G"),
      ("SERVE cho G", "OK"),
      ("RESEAT lee G", "ERR already-served G"),
    ])

    // Both panels drew B, so either can have them, but only one at a time.
    expect_replies("clerk", [
      ("EXCUSE cho B", "OK"),
      ("RESEAT lee B", "OK"),
      ("RESEAT cho B", "ERR on-panel B lee"),
      ("EXCUSE lee B", "OK"),
      ("RESEAT cho B", "OK"),
      ("CLOSE cho", "OK"),
      ("RESEAT lee B", "OK"),
      ("SERVE cho B", "ERR on-panel B lee"),
    ])
  })
}

test "a deferred juror isn't put back until the deferral has ended or been canceled" {
  with_server(() => {
    set_clock("2027-03-01T09:00:00-06:00")
    summon_eight()
    expect_replies("clerk", [
      ("DRAW lee 3", "OK G C B"),
      ("DEFER G 2099-01-01", "OK off-panel lee"),
      ("EXCUSE lee C", "OK"),
      ("DEFER C 2027-03-02", "OK"),
      ("DEFER A 2027-03-02", "OK"),
      ("RESEAT lee A", "ERR not-drawn A"),
      ("RESEAT lee G C", "ERR deferred G 2099-01-01"),
      ("DEFER G 2027-03-01", "OK"),
      ("RESEAT lee G C", "ERR deferred C 2027-03-02"),
      ("RESEAT lee G", "OK"),
    ])

    set_clock("2027-03-02T00:00:01-06:00")
    expect_replies("later", [
      ("RESEAT lee C", "OK"),
      ("MEMBERS lee", "OK G C B"),
      ("DEFER C 2027-03-09", "OK off-panel lee"),
    ])

    // The replay goes by each entry's own date.
    expect replay_log(sent_log()).exit_code == 0
    expect mismatch_in(sent_log().replace("2027-03-02 RESEAT", "2027-03-01 RESEAT"))
      == "MISMATCH: entry 9 would have been refused: deferred C 2027-03-02\n"
  })
}

test "when a juror is put back and wanted elsewhere at once, only one of those happens" {
  with_server(() => {
    summon_eight()
    expect_replies("clerk", [
      ("DRAW lee 3", "OK G C B"),
      ("EXCUSE lee B", "OK"),
      ("DRAW cho 2", "OK E B"),
      ("EXCUSE cho B", "OK"),
    ])

    (rival, if_reseat_wins, if_rival_wins) = each(
      ("RESEAT lee B", ("OK", "ERR already-seated B"), ("ERR already-seated B", "OK")),
      ("RESEAT cho B", ("OK", "ERR on-panel B lee"), ("ERR on-panel B cho", "OK")),
      ("DRAW day 5", ("OK", "ERR too-few 4"), ("ERR on-panel B day", "OK B A F D H")),
      ("DEFER B 9999-12-31", ("OK", "OK off-panel lee"), ("ERR deferred B 9999-12-31", "OK")),
      ("CLOSE lee", ("OK", "OK"), ("ERR panel-closed lee", "OK")),
    )
    replies = simulate(only: [], () => {
      tasks.all(() => send("first", "RESEAT lee B"), () => send("second", rival))
    })

    expect replies == if_reseat_wins or replies == if_rival_wins
    expect replay_log(sent_log()).exit_code == 0
  })
}

test "a request that's sent again says what became of the first" {
  with_server(() => {
    summon_eight()
    expect_replies("clerk", [
      ("DRAW lee 3", "OK G C B"),
      ("SUMMON I\r J\r", "OK"),
      ("DEFER G 2099-03-01", "OK off-panel lee"),
      ("DEFER G 2099-03-01", "OK off-panel lee"),
    ])

    restart_after(each(:shutdown, :crash))
    expect_replies("after", [
      ("DEFER G 2099-03-01", "OK off-panel lee"),
      ("DEFER G 2099-04-01", "OK"),
      ("DEFER G 2099-03-01", "OK"),
      ("EXCUSE lee B", "OK"),
      ("DEFER B 2099-03-01", "OK"),
      ("DEFER B 2099-03-01", "OK"),
    ])

    // It's only a SERVE, for a panel that drew them, that says that a juror has served.
    expect_replies("after", [
      ("EXTEND lee 5", "OK E J"),
      ("SERVE lee C", "OK"),
      ("SERVE lee C", "ERR already-served C"),
      ("SERVE lee E C", "ERR already-served C"),
      ("JUROR E", "OK on-panel lee"),
      ("SERVE lee B C", "ERR not-on-panel B"),
      ("EXCUSE lee C", "ERR not-on-panel C"),
      ("DRAW cho 1", "OK I"),
      ("SERVE cho C", "ERR not-on-panel C"),
    ])

    expect_replies("after", [
      ("DEFER E 2099-03-01", "OK off-panel lee"),
      ("CLOSE lee", "OK"),
      ("DEFER E 2099-03-01", "OK"),
      ("SERVE lee C", "ERR already-served C"),
    ])

    expect send("after", "LOG").lines()[0] == "OK 17"
    expect report_of(sent_log()) == "lee G C B E J\ncho I\nMATCH: 2 panels from 17 requests\n"
  })
}

// What the build before late service saved, in base 64, when it was stopped with SIGTERM after
// SUMMON A B C D E F G H, DRAW lee 5, EXCUSE lee D and CLOSE lee.
const old_snapshot: Str = """
  CgoKCgoKCgoKCgoKCgoKCgoKCgoKCgoKCgoKCgoKCgoKCgoKCgoKCgoKCgoKCjM0MjY2NTAwMjMgIzIgMzI1Cgoy
  MDYxNzQ2MTgxIDAgU4MAbkSXXuikApYx69lggr0wGDcZWVHBU5VoQUFBQkFDQURBRUFGQUdBSGVBR0FDQUJBREFG
  gr0wGDcZWVHCmFxDbGVlBWCCvTAYNxlZUcKvZUNsZWVhQURggr0wGDcZWVHB6BxDbGVlEoNTE2Gj6exiQ2xlZYIQ
  FZYxAGVBR0FDQUJBREFGcEFBgs7WKvrgwCbpQUKCztYq+uDAJulBQ4LO1ir64MAm6UFEgs7WKvrgwCbpQUWCztYq
  +uDAJulBRoLO1ir64MAm6UFHgs7WKvrgwCbpQUiCztYq+uDAJulGc3ByaW5nCgoyMTg0MjEzNDk2IDEgCg==
  """

fn with_saved_term(base64: Str, scenario: fn()) {
  without_server(() => {
    snapshot = codec.from_base64(base64.replace("\n", "")) else panic("that isn't base 64")
    write_file("data/state_machine.0", "\n{"-".repeat(62)}\n")
    write_file("data/state_machine.1", snapshot)
    start([])
    scenario()
  })
}

test "a jury can be recorded for a panel that the old build closed" {
  with_saved_term(old_snapshot, () => {
    expect_replies("clerk", [("SERVE lee D", "ERR not-on-panel D"), ("SERVE lee G", "OK")])

    restart_after(each(:shutdown, :power_cut))
    expect_replies("after", [("SERVE lee G", "ERR already-served G"), ("SERVE lee C", "OK")])
    expect report_of(sent_log()) == "lee G C B D F\nMATCH: 1 panel from 6 requests\n"
  })
}

test "a trial can go on from a term that was saved before late service" {
  with_saved_term(old_snapshot, () => {
    expect_replies("clerk", [("DRAW lee-2 2 FOR lee", "OK E A"), ("EXTEND lee-2 3", "OK H")])
    expect report_of(sent_log()) == "lee G C B D F\nlee-2 E A H\nMATCH: 2 panels from 6 requests\n"
  })
}

// What the build before trials saved, when it was stopped with SIGTERM after
// SUMMON A B C D E F G H, DRAW lee 3, DRAW cho 2, EXCUSE lee C and CLOSE cho.
const snapshot_before_trials: Str = """
  CgoKCgoKCgoKCgoKCgoKCgoKCgoKCgoKCgoKCgoKCgoKCgoKCgoKCgoKCgoKCjE2NjkyMDExNjcgIzIgMzc0Cgox
  MDA5MjEyODgzIDAgU4QAAABuRJde6AKlApYx69lggr0wGDcZWVHBU5VoQUFBQkFDQURBRUFGQUdBSGNBR0FDQUKC
  vTAYNxlZUcKYXENsZWUDYkFFQUGCvTAYNxlZUcKYXENjaG8CYIK9MBg3GVlRwq9lQ2xlZWFBQ2CCvTAYNxlZUcHo
  HENjaG8Tg1MTYaPp7GRDbGVlgxAVljH6sgFjQUdBQ0FCYENjaG+DEBWWMfqyAGJBRUFBYkFBQUVwQUGCztYq+uDA
  JulBQoLO1ir64MHqPENsZWVBQ4LO1ir64MAm6UFEgs7WKvrgwCbpQUWCztYq+uDAJulBRoLO1ir64MAm6UFHgs7W
  Kvrgweo8Q2xlZUFIgs7WKvrgwCbpRnNwcmluZwoKMjE4NDIxMzQ5NiAxIAo=
  """

test "each panel from before there were trials is a trial by itself" {
  with_saved_term(snapshot_before_trials, () => {
    expect_replies("clerk", [("TRIAL lee", "OK lee"), ("EXTEND lee 5", "OK A F")])

    restart_after(each(:shutdown, :power_cut))
    expect send("after", "DRAW cho-2 2 FOR cho") == "OK D C"
    expect report_of(sent_log())
      == "lee G C B A F\ncho E A\ncho-2 D C\nMATCH: 3 panels from 7 requests\n"
  })
}

// What the build before RESEAT saved, when it was stopped with SIGTERM after
// SUMMON A B C D E F G H, DRAW lee 3 and EXCUSE lee G C.
const snapshot_before_reseating: Str = """
  CgoKCgoKCgoKCgoKCgoKCgoKCgoKCgoKCgoKCgoKCgoKCgoKCgoKCgoKCgoKCjMwNDY4MjYyMjIgIzIgMzE5Cgox
  NTMwMjA2MjQ1IDAgU4QAAABuRJde6AKjApYx69lggr0wGDcZWVHBU5VoQUFBQkFDQURBRUFGQUdBSGNBR0FDQUKC
  vTAYNxlZUcKYXENsZWUDYIK9MBg3GVlRwq9lQ2xlZWJBR0FDEISEEVMTYaPp7ABiQ2xlZYQQFZYxuX76sgFjQUdB
  Q0FC4GBwQUGCztYq+uDAJulBQoLO1ir64MHqPENsZWVBQ4LO1ir64MAm6UFEgs7WKvrgwCbpQUWCztYq+uDAJulB
  RoLO1ir64MAm6UFHgs7WKvrgwCbpQUiCztYq+uDAJulGc3ByaW5nCgoyMTg0MjEzNDk2IDEgCg==
  """

test "a juror can be put back on a panel from before there was RESEAT" {
  with_saved_term(snapshot_before_reseating, () => {
    expect send("clerk", "RESEAT lee G") == "OK"
    expect_replies("clerk", [("MEMBERS lee", "OK G B"), ("DRAW cho 2", "OK E A")])
    expect report_of(sent_log()) == "lee G C B\ncho E A\nMATCH: 2 panels from 5 requests\n"
  })
}

test "a juror can be put back on a panel from before there were trials" {
  with_saved_term(snapshot_before_trials, () => {
    expect_replies("clerk", [("RESEAT lee C", "OK"), ("MEMBERS lee", "OK G C B")])
    expect replay_log(sent_log()).exit_code == 0
  })
}

// What the build before ERR carriage-return saved, when it was stopped with SIGTERM after
// SUMMON A B C D E F G H, DRAW lee 3, SERVE lee G, and SUMMON I joined to SUMMON J.
const snapshot_with_phantom: Str = """
  CgoKCgoKCgoKCgoKCgoKCgoKCgoKCgoKCgoKCgoKCgoKCgoKCgoKCgoKCgoKCjI3Mjg3MjY1NTQgIzIgMzgyCgoz
  NDg0MDM0NTcgMCBThAAAAG5El17oAqQCljHr2WCCvTAYNxlZUcFTlWhBQUFCQUNBREFFQUZBR0FIY0FHQUNBQoK9
  MBg3GVlRwphcQ2xlZQNggr0wGDcZWVHC+ThDbGVlYUFHYIK9MBg3GVlRwVOVY0FJRlNVTU1PTkFKE4SEEVMTYaPp
  7ABiQ2xlZYQQFZYxuX76sgFjQUdBQ0FC4GB2QUGCztYq+uDAJulBQoLO1ir64MHqPENsZWVBQ4LO1ir64MHqPENs
  ZWVBRILO1ir64MAm6UFFgs7WKvrgwCbpQUaCztYq+uDAJulBR4LO1ir64MA8B0FIgs7WKvrgwCbpQUmCztYq+uDA
  JulGU1VNTU9Ogs7WKvrgwCbpQUqCztYq+uDAJulGc3ByaW5nCgoyMTg0MjEzNDk2IDEgCg==
  """

test "an older term keeps a juror called SUMMON, and its requests can be sent again" {
  with_saved_term(snapshot_with_phantom, () => {
    expect_replies("clerk", [
      ("SERVE lee G", "ERR already-served G"),
      ("JUROR SUMMON", "OK available"),
      ("DEFER C 2099-03-01", "OK off-panel lee"),
      ("DEFER C 2099-03-01", "OK off-panel lee"),
    ])

    expect report_of(sent_log()).lines().last() == "MATCH: 1 panel from 6 requests"
  })
}

test "a replay with another seed fails" {
  with_server(() => {
    summon_eight()
    expect send("clerk", "DRAW lee 3") == "OK G C B"
    expect mismatch_in(sent_log(), "autumn")
      == "MISMATCH: entry 2 doesn't match, since the seed gives: E C A\n"
  })
}

test "a draw that can't be saved is refused, and uses up nobody" {
  with_server(() => {
    summon_eight()
    set_disk_fault(:full)
    expect send("clerk", "DRAW lee 3") == "ERR down"
    expect send("reader", "AVAILABLE") == "OK 8"

    set_disk_fault(:ok)
    wait(1m)
    expect send("reader", "DRAW lee 3") == "OK G C B"
  })
}

test "whatever fails, a confirmed draw is kept, a retry draws no second panel, and the log replays" {
  with_server(() => {
    summon_eight()
    retry_after_fault("DRAW lee 3", done: "OK G C B", repeated: "ERR panel-exists lee")

    expect send("retry", "DRAW cho 2") == "OK E A"
    restart_after(:power_cut)
    expect report_of(sent_log()) == "lee G C B\ncho E A\nMATCH: 2 panels from 3 requests\n"
  })
}

test "whatever fails, a draw for a trial that's sent again is carried out once" {
  with_server(() => {
    (request, refusal) = each(
      ("EXTEND lee 5", "ERR already-drawn 5"),
      ("DRAW lee-2 2 FOR lee", "ERR panel-exists lee-2"),
    )
    summon_eight()
    expect_replies("clerk", [("DRAW lee 3", "OK G C B"), ("EXCUSE lee B", "OK")])
    retry_after_fault(request, done: "OK E A", repeated: refusal)

    restart_after(:power_cut)
    expect send("after", "DRAW lee-3 3 FOR lee") == "OK F D H"
    expect replay_log(sent_log()).exit_code == 0
  })
}

test "whatever fails, a RESEAT that's sent again is carried out once, for all of its jurors" {
  with_server(() => {
    summon_eight()
    expect_replies("clerk", [("DRAW lee 3", "OK G C B"), ("EXCUSE lee G B", "OK")])
    retry_after_fault("RESEAT lee B G", done: "OK", repeated: "ERR already-seated B")

    restart_after(:power_cut)
    expect send("after", "MEMBERS lee") == "OK G C B"
    expect logged_requests()[3..] == ["RESEAT lee B G"]
  })
}

test "whatever fails, a DEFER that's sent again says which courtroom to tell" {
  with_server(() => {
    summon_eight()
    expect send("clerk", "DRAW lee 3") == "OK G C B"
    retry_after_fault("DEFER G 2099-03-01", done: "OK off-panel lee", repeated: "OK off-panel lee")

    expect send("retry", "MEMBERS lee") == "OK C B"
    expect replay_log(sent_log()).exit_code == 0
  })
}

test "whatever fails, a SERVE that's sent again is carried out once, or says that it was" {
  with_server(() => {
    summon_eight()
    expect send("clerk", "DRAW lee 3") == "OK G C B"
    retry_after_fault("SERVE lee B G", done: "OK", repeated: "ERR already-served B")

    expect logged_requests()[2..] == ["SERVE lee B G"]
  })
}

test "whatever fails while clerks act at once, the log has just what they were told was done" {
  with_server(() => {
    summon_eight()
    expect send("clerk", "DRAW lee 3") == "OK G C B"
    requests: List<Text> = [
      "DRAW cho 4", "DRAW day 2", "EXCUSE lee B", "SERVE lee B", "DEFER E 9999-12-31", "CLOSE lee",
    ]
    replies = simulate(() => tasks.map_index(requests.size, i => send("clerk-{i}", requests[i])))

    wait(1m)
    restart_after(:power_cut)
    logged = logged_requests()
    for i, request in requests {
      entries = logged.filter(entry => entry.starts_with(request))
      if replies[i].strip_prefix("OK off-panel ") is some(name) {
        expect request.starts_with("DEFER E") and entries == [request]
        expect send("auditor", "PANEL {name}").words().has("E")
      } else if replies[i].strip_prefix("OK") is some(drawn) {
        expect entries == [if drawn.is_empty() { request } else { "{request} ={drawn}" }]
      } else if replies[i] is "ERR unconfirmed" | "" {
        expect entries.size <= 1
      } else {
        expect entries.is_empty()
      }
    }

    seated = ["lee", "cho", "day"].flat_map(name => {
      (send("auditor", "MEMBERS {name}").strip_prefix("OK") else "").words().map(id => copy id)
    })

    expect Set.of(seated).size == seated.size
    expect replay_log(sent_log()).exit_code == 0
  })
}

// A shutdown saves a snapshot, which takes the place of the requests that were saved one by one.
test "whatever fails during a shutdown, the term goes on where it left off" {
  with_server(() => {
    summon_eight()
    for request in ["DRAW lee 3", "SERVE lee G", "EXCUSE lee B", "DEFER E 9999-12-31"] {
      expect send("clerk", request).starts_with("OK")
    }

    log = send("clerk", "LOG")
    simulate(() => restart_after(:shutdown))

    wait(1m)
    expect send("after", "LOG") == log
    expect send("after", "MEMBERS lee") == "OK C"
    expect send("after", "DRAW cho 6") == "ERR too-few 5"
    expect send("after", "DRAW cho 5") == "OK B A H D F"
  })
}

// E has the second draw's lowest ticket, and would be on it if it were run again with a later date.
test "a restart on a later day brings back the same panels" {
  with_server(() => {
    set_clock("2027-03-01T09:00:00-06:00")
    summon_eight()
    expect send("clerk", "DRAW lee 3") == "OK G C B"
    expect send("clerk", "DEFER E 2027-03-02") == "OK"
    expect send("clerk", "DRAW cho 2") == "OK A H"

    is_upgrade = each(false, true)
    if is_upgrade { send_sigterm() } else { kill() }
    set_clock("2027-03-09T09:00:00-06:00")
    start_build(if is_upgrade { 1 } else { 0 }, [])
    expect send("after", "PANEL cho") == "OK open A H"
    expect send("after", "JUROR E") == "OK available"
    expect report_of(sent_log()) == "lee G C B\ncho A H\nMATCH: 2 panels from 4 requests\n"
  })
}

test "a request that isn't saved ends the connection, and the lines after it aren't run" {
  with_server(() => {
    summon_eight()
    (fault, expected) =
      each((scenarios.DiskFault.full, "ERR down\n"), (:error, "ERR unconfirmed\n"))
    set_disk_fault(fault)
    reply = write_bytes("clerk", "DRAW lee 3\nSERVE lee G\n", 1m)
    expect reply.bytes() == expected.bytes
    expect reply.is_closed()

    set_disk_fault(:ok)
    wait(1m)
    start([])
    expect not logged_requests().has("SERVE lee G")
  })
}

// The clerk may have been sending DRAW lee 12.
test "a line that's cut off by a lost connection isn't run" {
  with_server(() => {
    summon_eight()
    expect write_bytes("clerk", "DRAW lee 1", 1s).bytes().is_empty()
    close("clerk")
    wait(1s)
    expect send("other", "PANEL lee") == "ERR no-such-panel lee"
  })
}

test "a replay that fails says why" {
  (log, reason) = each(
    (
      "OK 2\n1 2027-03-01 SUMMON A\n",
      "the log must be OK and a count, followed by that many whole lines",
    ),
    ("OK 1\n1 2027-03-01 DRAW lee 2 = A A\n", "entry 1 is missing or can't be read"),
    ("OK 1\n1 2027-03-01 DRAW lee 1 = A\n", "entry 1 would have been refused: too-few 0"),
  )
  without_server(() => { expect mismatch_in(log) == "MISMATCH: {reason}\n" })
}

test "a replay points out a date that hides an early draw, and a mismatch has no warning" {
  log = """
    OK 5
    1 2027-01-07 SUMMON A
    2 2027-01-07 DEFER A 2027-03-01
    3 2027-03-01 DRAW lee 1 = A
    4 2027-01-07 CLOSE lee
    5 2027-01-08 SUMMON B

    """
  warning = "WARNING: entry 4 goes back from 2027-03-01 to 2027-01-07"
  without_server(() => {
    expect report_of(log) == "lee A\n{warning}\nMATCH: 1 panel from 5 requests\n"
    expect mismatch_in(log.replace("3 2027-03-01", "3 2027-01-07"))
      == "MISMATCH: entry 3 would have been refused: too-few 0\n"
    expect mismatch_in(log.replace("SUMMON B", "SUMMON A"))
      == "MISMATCH: entry 5 would have been refused: already-summoned A\n"
  })
}

test "a replay warns of just the entries that are dated before the one above, in order" {
  calendar = ["2026-12-31", "2027-01-30", "2027-01-31", "2027-02-01"]
  requests = ["SUMMON A", "DRAW lee 1 = A", "CLOSE lee", "DRAW cho 1 = A"]
  var entries = "", warnings = "", above = 0
  for at, request in requests {
    day = each(0..4)
    entries.add("{at + 1} {calendar[day]} {request}\n")
    if day < above {
      warnings.add("WARNING: entry {at + 1} goes back from {calendar[above]} to {calendar[day]}\n")
    }

    above = day
  }

  without_server(() => {
    expect report_of("OK 4\n{entries}")
      == "lee A\ncho A\n{warnings}MATCH: 2 panels from 4 requests\n"
  })
}

// The jurors who were summoned the first time get long replies, which fill the connection while the
// office is still sending.
test "an interrupted roll can be sent again, all of it before any reply is read" {
  with_server(() => {
    ids = List.filled_by(6_000, number => number.zero_pad(32))
    roll = ids.map(id => "SUMMON {id}\n")
    expect send_then_read(roll[..5_999].join("")) == "OK\n".repeat(5_999)
    expect send_then_read(roll.join(""))
      == ids[..5_999].map(id => "ERR already-summoned {id}\n").join("") + "OK\n"
  })
}

// All the replies to these batches, from a new server with a pool of 100 and a panel of 10.
fn replies_to(batches: [Text]) -> Text {
  var replies = ""
  with_server(() => {
    ids = List.filled_by(100, number => number.zero_pad(32))
    expect send("office", "SUMMON {ids.join(" ")}") == "OK"
    expect send("office", "DRAW lee 10").starts_with("OK")
    for batch in batches { replies.add(send_then_read(batch)) }
  })

  replies
}

// Each kind of reply fills the connection while lines are still being sent. They're padded so that
// they fill it too.
test "lines that are all sent before any reply is read get what they would one at a time" {
  id = "0".repeat(32)
  (rounds, round) = each(
    (100, "DRAW room-# 90\nCLOSE room-#"),
    (3_000, "SUMMON {id}"),
    (3_000, "SUMMON {id} {id}"),
    (500, "MEMBERS lee"),
    (50, "LOG"),
  )
  last = each("SUMMON Z", "HELLO", "SUMMON {"Z".repeat(64 << 10)}")

  var lines = List<Text>()
  for number in 0..rounds {
    for line in round.replace("#", "{number}").lines() {
      lines.push("{line.pad_end(500_000 / rounds)}\n")
    }
  }

  lines.push("{last}\n")
  expect replies_to([lines.join("")]) == replies_to(lines)
}

test "a few lines that arrive together are all run, though the clerk doesn't wait for a reply" {
  with_server(() => {
    _ = Net.write(net.connect("127.0.0.1", 8090), "SUMMON A\nSUMMON B\nSUMMON C\nSUMMON D\n")
    wait(1s)
    expect send("other", "AVAILABLE") == "OK 4"
  })
}

// With the faster disk the time runs out between two requests, and with the slower during one.
test "a shutdown partway through a batch answers each request that it carried out" {
  with_server(() => {
    (sync_time, last_reply) = each((300ms, ""), (2_500ms, "ERR unconfirmed\n"))
    set_disk_fault(:slow(sync_time))
    roll = List.filled_by(100, number => "SUMMON J{number}\n").join("")
    (replies, _) = tasks.all(
      () => send_then_read(roll),
      () => {
        wait(1s)
        send_sigterm()
      },
    )

    confirmed = replies.count("OK\n")
    expect confirmed > 0 and replies == "OK\n".repeat(confirmed) + last_reply

    set_disk_fault(:ok)
    start([])
    expect logged_requests().size == replies.lines().size
  })
}
