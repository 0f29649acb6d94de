// Tries the built server on real sockets, with the largest term that it allows and many clerks at
// once. It's run in an empty folder, with the program's path in PROGRAM and a free port in PORT.
import exec
import io
import net
import settings
import sha256
import tasks
import server/listener { Connection }

const pool_size = 100_000
const clerk_count = 40

fn main() {
  program = Env.get("PROGRAM") else panic("PROGRAM isn't set")
  port = settings.port("PORT") else panic("PORT isn't set")

  // Each has a term of its own.
  fill_busy_term(program, port)
  serve_largest_panel_late(program, port)
  draw_largest_trial(program, port)
  reseat_largest_panel(program, port)
}

// Many clerks draw at once, the server is killed, and then the log is filled.
fn fill_busy_term(program: Str, port: net.Port) {
  first_server = start_server(program, port, "busy")
  as_clerk(port, clerk => fill_pool(edit clerk))
  as_clerk(port, clerk => send_largest_batch(edit clerk))
  panels = draw_at_once(port)
  _ = exec.stop(first_server, :kill, 10s)

  second_server = start_server(program, port, "busy")
  as_clerk(port, clerk => fill_log(edit clerk))
  stop_server(second_server)

  third_server = start_server(program, port, "busy")
  check_last_panel(port)
  as_clerk(port, clerk => save_log(edit clerk, 197))
  stop_server(third_server)

  report = replay_log(program)
  if report.lines().last() != "MATCH: 49 panels from 197 requests" { panic("the replay is wrong") }
  for room, panel in panels {
    if not report.lines().has("room-{room} {panel.join(" ")}") {
      panic("the replay has another panel")
    }
  }
}

// It sends 4 MB before it reads a reply, and the replies are more than the system will hold.
fn send_largest_batch(edit clerk: Connection) {
  strangers = List.filled_by(pool_size, number => (pool_size + number).zero_pad(32))
  clerk.send(strangers.map(id => "JUROR {id}\r\n").join(""))
  for id in strangers {
    if read_reply(edit clerk) != "ERR no-such-juror {id}" { panic("a batch got the wrong reply") }
  }
}

fn draw_at_once(port: net.Port) -> List<List<Text>> {
  panels = tasks.map_index(clerk_count, room => {
    as_clerk(port, clerk => draw(edit clerk, "room-{room}", 60))
  })

  if Set.of(panels.flat_map(panel => panel)).size != clerk_count * 60 {
    panic("a juror is on two panels")
  }

  panels
}

fn fill_log(edit clerk: Connection) {
  expect_reply(edit clerk, "DRAW all {pool_size}", "ERR too-few {pool_size - clerk_count * 60}")
  for room in 0..clerk_count { expect_reply(edit clerk, "CLOSE room-{room}", "OK") }
  for number in 0..49 {
    expect_reply(edit clerk, "DEFER {number.zero_pad(32)} 9999-12-31", "OK")
  }

  for round in 1..=9 {
    if round > 1 { expect_reply(edit clerk, "CLOSE all-{round - 1}", "OK") }
    _ = draw(edit clerk, "all-{round}", pool_size - 49)
  }

  expect_reply(edit clerk, "DRAW more 1", "ERR log-full")
}

// The term's 49th panel has everyone who wasn't deferred, in the order of README.md's tickets.
fn check_last_panel(port: net.Port) {
  undeferred = List.filled_by(pool_size - 49, number => (number + 49).zero_pad(32))
  ranked = undeferred.sorted_by(id => sha256.sha256("spring 49 {id}")).join(" ")
  as_clerk(port, clerk => {
    expect_reply(edit clerk, "PANEL all-9", "OK open {ranked}")
    expect_reply(edit clerk, "MEMBERS all-9", "OK {ranked}")
  })
}

// The whole pool is recorded as serving after a restart, and each line is sent twice.
fn serve_largest_panel_late(program: Str, port: net.Port) {
  first_server = start_server(program, port, "late")
  members = as_clerk(port, clerk => {
    fill_pool(edit clerk)
    drawn = draw(edit clerk, "all", pool_size)
    expect_reply(edit clerk, "CLOSE all", "OK")
    drawn
  })

  stop_server(first_server)

  second_server = start_server(program, port, "late")
  as_clerk(port, clerk => {
    for batch in members.chunks(1_980) {
      expect_reply(edit clerk, "SERVE all {batch.join(" ")}", "OK")
      expect_reply(edit clerk, "SERVE all {batch.join(" ")}", "ERR already-served {batch[0]}")
    }

    expect_reply(edit clerk, "DRAW more 1", "ERR too-few 0")
  })

  stop_server(second_server)
}

// One trial draws the whole pool, though everyone is sent back.
fn draw_largest_trial(program: Str, port: net.Port) {
  var eligible = Set.of(List.filled_by(pool_size, number => number.zero_pad(32)))
  first = take_lowest(edit eligible, 1, 10)
  added = take_lowest(edit eligible, 2, pool_size - 110)
  second = take_lowest(edit eligible, 3, 60)
  last = take_lowest(edit eligible, 4, 40)

  first_server = start_server(program, port, "trial")
  as_clerk(port, clerk => {
    fill_pool(edit clerk)
    expect_reply(edit clerk, "DRAW lee 10", "OK {first}")
    expect_reply(edit clerk, "EXCUSE lee {first}", "OK")
    expect_reply(edit clerk, "EXTEND lee {pool_size - 100}", "OK {added}")
    expect_reply(edit clerk, "CLOSE lee", "OK")
  })

  stop_server(first_server)

  second_server = start_server(program, port, "trial")
  as_clerk(port, clerk => {
    expect_reply(edit clerk, "AVAILABLE", "OK {pool_size}")
    expect_reply(edit clerk, "AVAILABLE lee", "OK 100")
    expect_reply(edit clerk, "DRAW lee-2 60 FOR lee", "OK {second}")
    expect_reply(edit clerk, "EXTEND lee-2 101", "ERR too-few 40")
    expect_reply(edit clerk, "EXTEND lee-2 100", "OK {last}")
    expect_reply(edit clerk, "TRIAL lee-2", "OK lee lee-2")
    save_log(edit clerk, 57)
  })

  stop_server(second_server)

  expected = "lee {first} {added}\nlee-2 {second} {last}\nMATCH: 2 panels from 57 requests"
  if replay_log(program).lines() != expected.lines() { panic("the trial's replay is wrong") }
}

// Removes those whom a draw should take, by README.md's tickets, and returns them as it would.
fn take_lowest(edit eligible: Set<Text>, draw_number: Int, count: Size) -> Text {
  ranked = eligible.keys().sorted_by(id => sha256.sha256("spring {draw_number} {id}"))
  for id in ranked[..count] { eligible.swap_remove(id) }
  ranked[..count].join(" ")
}

// The whole pool is excused and put back until that has filled the log.
fn reseat_largest_panel(program: Str, port: net.Port) {
  first_server = start_server(program, port, "reseat")
  members = as_clerk(port, clerk => {
    fill_pool(edit clerk)
    drawn = draw(edit clerk, "all", pool_size)
    for _ in 0..4 {
      for batch in drawn.reversed().chunks(1_980) {
        expect_reply(edit clerk, "EXCUSE all {batch.join(" ")}", "OK")
        expect_reply(edit clerk, "RESEAT all {batch.join(" ")}", "OK")
      }
    }

    drawn
  })

  stop_server(first_server)

  second_server = start_server(program, port, "reseat")
  as_clerk(port, clerk => {
    expect_reply(edit clerk, "RESEAT all {members[0]}", "ERR log-full")
    expect_reply(edit clerk, "MEMBERS all", "OK {members.join(" ")}")
    save_log(edit clerk, 460)
  })

  stop_server(second_server)

  expected = "all {members.join(" ")}\nMATCH: 1 panel from 460 requests"
  if replay_log(program).lines() != expected.lines() { panic("the reseating's replay is wrong") }
}

// IDs are as long as they can be, and each line is nearly so.
fn fill_pool(edit clerk: Connection) {
  for batch in List.filled_by(pool_size, number => number.zero_pad(32)).chunks(1_980) {
    expect_reply(edit clerk, "SUMMON {batch.join(" ")}", "OK")
  }

  expect_reply(edit clerk, "SUMMON EXTRA", "ERR pool-full")
  expect_reply(edit clerk, "SUMMON{"\r ".repeat(32_000)}\rEXTRA", "ERR carriage-return")
}

fn save_log(edit clerk: Connection, count: Int) {
  expect_reply(edit clerk, "LOG", "OK {count}")
  var log = "OK {count}\n"
  for _ in 0..count { log.add("{read_reply(edit clerk)}\n") }
  io.save("term.log", log)
}

fn replay_log(program: Str) -> Text {
  exec.output(exec.any_program(program, ["replay", "--seed", "spring", "term.log"]))
}

fn draw(edit clerk: Connection, panel: Str, size: Int) -> List<Text> {
  clerk.send("DRAW {panel} {size}\n")
  reply = read_reply(edit clerk)
  members = (reply.strip_prefix("OK ") else panic("a draw got {reply}")).words().map(id => copy id)
  if members.size != size { panic("a panel has the wrong size") }
  members
}

fn expect_reply(edit clerk: Connection, request: Str, expected: Str) {
  clerk.send("{request}\n")
  reply = read_reply(edit clerk)
  if reply != expected {
    panic("expected {expected.first_bytes(200)}, but got {reply.first_bytes(200)}")
  }
}

fn read_reply(edit clerk: Connection) -> Text { clerk.read_line(4 << 20).utf8_lossy() }

fn as_clerk<T, E>(port: net.Port, work: fn(edit Connection) -> T fails E) -> T {
  socket = net.connect("127.0.0.1", port)
  var clerk = listener.wrap_outgoing(socket.id(), 60s)
  work(edit clerk)
}

fn start_server(program: Str, port: net.Port, folder: Str) -> exec.Child {
  words = "serve --listen 127.0.0.1:{port} --data {folder} --seed spring --zone UTC"
  command = exec.any_program(program, words.words().map(word => copy word))
  :started(server) = exec.start(command, exec.Start { output: :pipe, error: :inherit })
    else panic("the server didn't start")
  if Exec.stream(server, :output)?.next() is none { panic("the server didn't start") }
  server
}

fn stop_server(server: exec.Child) {
  if exec.stop(server, :term, 30s) is not :exited(0) { panic("the server didn't stop cleanly") }
}
