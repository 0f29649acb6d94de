// Helpers for the tests in scenarios/, which run the real main on a simulated network, disk and
// clock. They're here because no other test module can name `main`.
import net
import tasks
import time
import server/scenarios {
  checkpoint, kill, move_clock, power_loss, run_command, send_sigterm, start, write_bytes,
  write_file,
}

pub const serve_words: Str = "serve --listen 127.0.0.1:8090 --data data --zone America/Chicago"
const spring_words: Text = "{serve_words} --seed spring"

// Runs a scenario beside a server that has begun a new term, with the seed spring.
pub fn with_server(scenario: fn()) {
  scenarios.run(main, settings: spring_words.words().list(), scenario)
}

// Runs a scenario on an empty disk. `start([])` starts the same server as above.
pub fn without_server(scenario: fn()) {
  scenarios.run(main, autostart: false, settings: spring_words.words().list(), scenario)
}

pub type Stop = shutdown | crash | power_cut

pub fn restart_after(stop: Stop) {
  match stop {
    :shutdown => send_sigterm()
    :crash => kill()
    :power_cut => power_loss()
  }

  start([])
}

pub fn set_clock(timestamp: Str) {
  moment = time.parse(timestamp) else panic("that isn't a timestamp")
  move_clock(moment - Moment.from_ms(checkpoint().at))
}

// Sends a request on the named connection, which stays open. Returns the reply, which is empty if
// there wasn't one.
pub fn send(connection: Str, request: Str) -> Text {
  write_bytes(connection, "{request}\n", 10s).bytes().utf8_lossy().trim_end()
}

pub fn expect_replies(connection: Str, exchanges: [(Str, Str)]) {
  for (request, reply) in exchanges {
    expect (request, send(connection, request)) == (request, reply)
  }
}

// Sends all of the text, and only then reads all of the replies. `write_bytes` won't do for this,
// since it stops sending after a few seconds.
pub fn send_then_read(text: Str) -> Text {
  socket = net.connect("127.0.0.1", 8090)
  expect tasks.idle_write_timeout(5m, () => Net.write(socket, text)) is :sent
  Net.shutdown(socket)

  var replies = List<u8>()
  while Net.read(socket, edit replies, 64 << 10) is :ok(_) {}
  replies.utf8_lossy()
}

// With this seed, the first draw ranks these jurors GCBDFHEA, and the second EBAHGCDF.
pub fn summon_eight() { expect send("office", "SUMMON A B C D E F G H") == "OK" }

// The whole reply to LOG, as a challenger would save it.
pub fn sent_log() -> Text { "{send("auditor", "LOG")}\n" }

// The log's entries, without their numbers and dates.
pub fn logged_requests() -> List<Text> {
  sent_log().lines()[1..].map(line => line.words().list()[2..].join(" "))
}

pub fn replay_log(log: Str, seed: Str = "spring") -> scenarios.CommandResult {
  write_file("term.log", log)
  run_command("replay --seed {seed} term.log")
}

// What the replay prints of a log that it has to accept.
pub fn report_of(log: Str) -> Text {
  outcome = replay_log(log)
  expect outcome.exit_code == 0
  outcome.stdout
}

// What the replay prints of a log that it has to reject.
pub fn mismatch_in(log: Str, seed: Str = "spring") -> Text {
  outcome = replay_log(log, seed)
  expect outcome.exit_code == 1
  outcome.stdout
}
