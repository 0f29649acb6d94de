// These tests run the real main on a simulated network, disk and clock.
import server/scenarios { checkpoint, power_loss, send_sigterm, start, write_bytes }

with scenarios

fn with_server(scenario: fn()) {
  scenarios.run(main, settings: ["serve", "--listen", "127.0.0.1:8090", "--data", "data"], scenario)
}

// Sends a request on the named connection, which stays open. Returns the reply, which is empty if
// there wasn't one.
fn send(connection: Str, request: Str) -> Text {
  write_bytes(connection, "{request}\n", 10s).bytes().utf8_lossy().trim_end()
}

test "clerks share one pool, which survives a power cut" {
  with_server(() => {
    expect send("office", "SUMMON A B") == "OK"
    expect send("clerk", "JUROR A") == "OK available"

    power_loss()
    start([])
    expect send("after", "SUMMON C B") == "ERR already-summoned B"
    expect send("after", "JUROR C") == "ERR no-such-juror C"
  })
}

test "a slip in a command leaves the connection open" {
  with_server(() => {
    expect send("office", "SUMMON") == "ERR wrong-arguments"
    expect send("office", "SUMMON a") == "ERR bad-juror"
    expect send("office", "SUMMON A B A") == "ERR repeated-juror A"
    expect send("office", " SUMMON  A B\r") == "OK"
  })
}

test "a line that isn't a command closes the connection, and the lines after it aren't run" {
  with_server(() => {
    (line, expected) = each(
      ("HELLO", "ERR unknown-command\n"),
      ("SUMMON {"B".repeat(64 << 10)}", "ERR line-too-long\n"),
    )
    reply = write_bytes("stranger", "{line}\nSUMMON A\n", 1s)
    expect reply.bytes() == expected.bytes
    expect reply.is_closed()
    expect send("clerk", "JUROR A") == "ERR no-such-juror A"
  })
}

test "a shutdown doesn't wait for an idle clerk" {
  with_server(() => {
    expect send("office", "SUMMON A") == "OK"
    since = checkpoint()
    send_sigterm()
    expect since.exit_codes() == [0]
    expect checkpoint().at - since.at < 1000
  })
}
