// A jury office's server. README.md describes its protocol.

// A panic in the rules would end the server, so their guards are proved.
must only panic explicitly

import cli
import io
import net
import system
import tzdata
import zone { Zone }
import server/config
import server/listener
import server/state_machine
import ./names { Seed }
import ./queries
import ./replay
import ./talk { Office }
import ./term { Term }

// Draws jury panels from a seeded pool.
type Action =
  | serve(ServeOptions)  // take clerks' requests for one term
  // check that a seed gives the panels in a saved reply to LOG
  | replay(log: cli.File, ReplayOptions)

Action is cli.Cli

data ServeOptions {
  listen: net.Address,  // where clerks connect
  data: cli.File,       // the folder that holds this term
  seed: Seed,           // the seed that was announced for this term
  zone: Text,           // the court's time zone, such as America/Chicago
}

data ReplayOptions {
  seed: Seed,  // the seed that was announced for the term
}

// README.md lists the exit codes.
fn main() {
  match cli.read<Action>("jury") {
    :serve(options) => serve(options)
    :replay(log, options) => print_replay(log.path(), options.seed)
  }
}

fn serve(options: ServeOptions) {
  system.private_file_modes()  // so that this machine's other users can't read what it saves
  court_zone = tzdata.load(options.zone)
    else fail config.exit_error(2, "--zone must name a time zone, such as America/Chicago")
  with Office = state_machine.new() {
    state_machine.run(
      Office,
      options.data.path(),
      () => Term(options.seed),
      execute: (term, command) => term.execute(command),
      look_up: queries.answer,
      serve: () => {
        check_seed(options.seed)
        listen(options.listen, court_zone)
      },
    )
  }
}

// A folder keeps the seed that it began with, so another seed means that it's the wrong folder.
fn check_seed(seed: Seed) {
  if state_machine.look_up(Office, :seed).text != "OK {seed}\n" {
    fail config.exit_error(2, "--data holds a term with another seed")
  }
}

fn listen(address: net.Address, court_zone: Zone) {
  has_listened = listener.serve(
    address.host,
    address.port,
    talk.options,
    port => Console.line("listening on {address.line_with_port(port)}"),
    connection => talk.handle_connection(edit connection, court_zone),
    talk.send_goodbye,
  )
  if not has_listened { fail config.exit_error(1, "can't listen") }
}

fn print_replay(log: Path, seed: Seed) {
  term = replay.replay(seed, io.read(log).utf8_lossy()) catch replay.Discrepancy(discrepancy) {
    Console.print("MISMATCH: {discrepancy.explanation()}")
    fail config.exit_error(1, "the log doesn't replay")
  }

  for name, panel in term.pool.panels { Console.print("{name}{names.listed(panel.drawn)}") }
  for backward in replay.backward_dates(term.log) {
    Console.print("WARNING: {backward.explanation()}")
  }

  requests = term.log.size.with_noun("request", "requests")
  Console.print("MATCH: {term.pool.panels.size.with_noun("panel", "panels")} from {requests}")
}
