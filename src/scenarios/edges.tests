// The edges of what the program accepts: names, dates, lines, folders and seeds.
import server/scenarios { run_command, write_bytes }
import ../main {
  expect_replies, replay_log, report_of, send, sent_log, summon_eight, with_server, without_server,
}

with scenarios

test "one term is taken to the edges of its names, dates, lines and folder" {
  with_server(() => {
    summon_eight()
    expect_replies("clerk", [
      ("DRAW lee 003", "OK G C B"),
      ("DRAW Lee 1", "OK E"),
      ("PANEL LEE", "ERR no-such-panel LEE"),
      ("DRAW 2027/CR:04_a.b-c 1", "OK A"),
    ])

    expect send("clerk", "DRAW {"p".repeat(65)} 1") == "ERR bad-panel"
    expect send("clerk", "DRAW {"p".repeat(64)} 1") == "OK F"
    expect send("clerk", "SUMMON {"9".repeat(33)}") == "ERR bad-juror"
    expect send("clerk", "SUMMON {"9".repeat(32)}") == "OK"

    // The same RESEAT undoes a later strike too.
    for _ in 0..2 {
      expect_replies("clerk", [("EXCUSE lee G", "OK"), ("RESEAT lee G", "OK")])
    }

    expect send("clerk", "MEMBERS lee") == "OK G C B"

    // A carriage return that's followed by a space is just a gap, and 2100 isn't a leap year.
    expect_replies("clerk", [
      ("SUMMON I\r SUMMON J", "OK"),
      ("JUROR SUMMON", "OK available"),
      ("DEFER I 2100-02-29", "ERR bad-date"),
      ("DEFER I 2096-02-29", "OK"),
      ("JUROR I", "OK deferred 2096-02-29"),
    ])

    log = sent_log()
    expect log.lines()[0] == "OK 12" and log.lines()[2].ends_with(" DRAW lee 3 = G C B")
    expect report_of(log).lines().last() == "MATCH: 4 panels from 12 requests"

    // The SEED after each of these is only answered if the connection stays open.
    lines: List<(Text, Str, Bool)> = [
      ("", "ERR unknown-command\n", true),
      ("available", "ERR unknown-command\n", true),
      ("AVAILABLE".pad_end(65_536), "OK 5\nOK spring\n", false),
      ("AVAILABLE".pad_end(65_537), "ERR line-too-long\n", true),
    ]
    for at, (line, replies, is_closed) in lines {
      reply = write_bytes("new-{at}", "{line}\nSEED\n", 1s)
      expect (reply.bytes().utf8_lossy(), reply.is_closed()) == (replies, is_closed)
    }

    second = "serve --listen 127.0.0.1:8091 --seed spring --zone UTC"
    expect run_command("{second} --data data").exit_code == 3
    expect run_command("DATA_THERE=1 {second} --data mistyped").exit_code == 2
    expect send("clerk", "SEED") == "OK spring"
  })
}

test "the shortest logs replay, with any seed that a term can have and no other" {
  without_server(() => {
    for seed in ["spring", "s".repeat(256)] {
      outcome = replay_log("OK 0\n", seed)
      expect outcome.exit_code == 0 and outcome.stdout == "MATCH: 0 panels from 0 requests\n"
    }

    for seed in ["s".repeat(257), "'a b'"] { expect replay_log("OK 0\n", seed).exit_code == 2 }
    expect report_of("OK 1\n1 2027-01-07 SUMMON A\n") == "MATCH: 0 panels from 1 request\n"

    missing = run_command("replay --seed spring missing.log")
    expect missing.exit_code == 1 and missing.stdout == ""
  })
}
