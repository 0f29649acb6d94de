// Handles one clerk's connection. Every request goes to the one task that owns the term, which runs
// them one at a time and saves each before it's answered.
import error
import net
import time { Date }
import zone { Zone }
import server/listener
import server/state_machine
import ./names { JurorId }
import ./protocol { Malformed, Message }
import ./queries { Query, Reply }
import ./refusal { Refusal }
import ./term { Command, Term }

pub shared port Office = state_machine.Machine<Term, Command, Query, List<JurorId>, Refusal, Reply>

const max_line_size = 64 << 10

pub const options: listener.Options = listener.Options {
  idle_timeout: 12h,  // A clerk may stay connected through a day in court.
  request_read_timeout: 60s,
  shutdown_timeout: 4s,
  files_per_connection: 0,
  memory_per_connection: 8 << 20,  // enough to send the whole pool as one panel
}

pub fn handle_connection(edit connection: listener.Connection, court_zone: Zone) {
  // Whenever it waits for the clerk, it's also reading, so the two can't wait for each other.
  claim never uses network.io
    except [listener.Connection.read_line, listener.Connection.send_while_reading]

  loop {
    connection.mark_idle()  // A shutdown doesn't wait for a connection that is between requests.
    line = connection.read_line(max_line_size).utf8_lossy()
    today = court_zone.to_local(Clock.now()).date
    respond(edit connection, protocol.parse(line, today), today) catch e {
      match e {
        // The client may be speaking another protocol, so its later lines mustn't run as commands.
        Malformed(:unknown_command) => return connection.send("ERR unknown-command\n")
        Malformed(fault) => connection.send("ERR {fault.words()}\n")
        Refusal(refusal) => connection.send("ERR {refusal.words()}\n")
        listener.EndReason(reason) => fail reason

        // The clerk's later lines may count on this one, so they mustn't run either.
        error.Error(failure) => {
          Log.line("can't carry out a request: {failure}")
          word = if failure.had_no_effect() { "down" } else { "unconfirmed" }
          return connection.send("ERR {word}\n")
        }
      }
    }
  }
}

fn respond(edit connection: listener.Connection, message: Message, today: Date) {
  match message {
    :request(request) => {
      drawn = state_machine.execute(Office, Command { today, request })
      connection.send("OK{names.listed(drawn)}\n")
    }
    :query(first) => {
      var next: Query? = first
      while next is some(query) {
        reply = state_machine.look_up(Office, query)
        connection.send(reply.text)
        next = reply.rest
      }
    }
  }
}

// The listener calls this whenever a connection ends, unless handle_connection returned normally.
pub fn send_goodbye(socket: net.Conn, reason: listener.EndReason) {
  match reason {
    :full => _ = Net.write(socket, "ERR busy\n")
    :too_long => _ = Net.write(socket, "ERR line-too-long\n")
    :draining | :idle | :stopped(_) | :closed | :aborted => {}
  }
}
