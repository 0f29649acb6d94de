// Handles one clerk's connection. Every request goes to the one task that owns the term, which runs
// them one at a time and saves each before it's answered.
import error
import net
import time { Date }
import zone { Zone }
import server/listener
import server/state_machine
import ./protocol { Malformed, Message }
import ./queries { Query, Reply }
import ./refusal { Refusal }
import ./term { Command, Receipt, Term }

pub shared port Office = state_machine.Machine<Term, Command, Query, Receipt, Refusal, Reply>

const max_line_size = 64 << 10

// Replies are held back until there are this many bytes of them, or no whole line is waiting.
const max_held_size = 64 << 10

// A clerk may send this much before reading a reply, which is the largest pool at a juror a line.
// The listener reads less far ahead when memory is short, so no connection has it set aside.
const max_read_ahead = 4 << 20

pub const options: listener.Options = listener.Options {
  idle_timeout: 12h,  // A clerk may stay connected through a day in court.
  request_read_timeout: 60s,
  shutdown_timeout: 4s,
  files_per_connection: 0,
  memory_per_connection: 8 << 20,  // enough to send the whole pool as one panel
}

pub fn handle_connection(edit connection: listener.Connection, court_zone: Zone) {
  // Whenever it waits for the clerk, it's also reading, so the two don't wait for each other.
  claim never uses network.io except [
    listener.Connection.read_line,
    listener.Connection.send_while_reading,
  ]

  var replies = ""  // those that are still to be sent
  loop {
    line = next_line(edit connection, edit replies)
    today = court_zone.to_local(Clock.now()).date
    respond(edit connection, edit replies, protocol.parse(line, today), today) catch e {
      match e {
        // The client may be speaking another protocol, so its later lines mustn't run as commands.
        Malformed(:unknown_command) => {
          replies.add("ERR unknown-command\n")
          break
        }
        Malformed(fault) => replies.add("ERR {fault.words()}\n")
        Refusal(refusal) => replies.add("ERR {refusal.words()}\n")
        listener.EndReason(reason) => fail reason

        // The clerk's later lines may count on this one, so they mustn't run either.
        error.Error(failure) => {
          Log.line("can't carry out a request: {failure}")
          replies.add(if failure.had_no_effect() { "ERR down\n" } else { "ERR unconfirmed\n" })
          break
        }
      }
    }
  }

  send(edit connection, edit replies)
}

// Lines that arrive together are answered together, so they're all run even if the clerk has gone.
fn next_line(edit connection: listener.Connection, edit replies: Text) -> Text {
  if replies.size >= max_held_size or not connection.buffered().has('\n') {
    send(edit connection, edit replies)
  }

  connection.mark_idle()  // A shutdown doesn't wait for a connection that is between requests.
  connection.read_line(max_line_size).utf8_lossy() catch reason {
    send(edit connection, edit replies)
    connection.mark_idle()
    fail reason
  }
}

fn respond(
  edit connection: listener.Connection,
  edit replies: Text,
  message: Message,
  today: Date,
) {
  match message {
    :request(request) => {
      receipt = state_machine.execute(Office, Command { today, request })
      replies.add(receipt.line())
    }
    :query(first) => {
      var next: Query? = first
      while next is some(query) {
        reply = state_machine.look_up(Office, query)
        replies.add(reply.text)
        next = reply.rest
        if replies.size >= max_held_size { send(edit connection, edit replies) }
      }
    }
  }
}

fn send(edit connection: listener.Connection, edit replies: Text) {
  if not replies.is_empty() {
    connection.send_while_reading(replace(edit replies, ""), max_read_ahead)
  }
}

// The listener calls this whenever a connection ends, unless handle_connection returned normally.
pub fn send_goodbye(socket: net.Conn, reason: listener.EndReason) {
  match reason {
    :full => _ = Net.write(socket, "ERR busy\n")
    :too_long => _ = Net.write(socket, "ERR line-too-long\n")
    :draining | :idle | :stopped(_) | :closed | :aborted => {}
  }
}
