// Answers a challenge, by running a log's requests again from the seed.
part proofs/replay

import time { Date }
import ./log_lines
import ./names { JurorId, Seed }
import ./promises
import ./protocol
import ./refusal { Refusal }
import ./term { Command, Entry, Term }

// Why a log doesn't stand up. Entries are numbered from 1.
pub type Discrepancy =
  | incomplete
  | unreadable(entry: Int)
  | refused(entry: Int, refusal: Refusal)
  | other_panel(entry: Int, drawn: List<JurorId>)

pub fn Discrepancy.explanation(self) -> Text {
  match self {
    :incomplete => "the log must be OK and a count, followed by that many whole lines"
    :unreadable(entry) => "entry {entry} is missing or can't be read"
    :refused(entry, refusal) => "entry {entry} would have been refused: {refusal.words()}"
    :other_panel(entry, drawn) =>
      "entry {entry} doesn't match, since the seed gives:{names.listed(drawn)}"
  }
}

// Takes the server's whole reply to LOG. Returns the term that it describes, if the seed gives
// every panel that it records.
pub fn replay(seed: Seed, log: Str) -> Term {
  claim never panics
  claim terminates

  // A log is only accepted if a server with this seed would have logged just those entries.
  claim if succeeds {
    spells(log, result.log) and identical(term_with(seed, result.log), some(result))
  }

  // Every such log is accepted, and gives that server's term.
  claim every entries: List<Entry> {
    if spells(log, entries) and term_with(seed, entries) is some(server) {
      succeeds and identical(result, server)
    }
  }

  lines = log.lines()
  if lines.first() != "OK {lines.size - 1}" or not log.ends_with("\n") {
    fail Discrepancy.incomplete
  }

  var term = Term(seed)
  for number in 1..lines.size {
    invariant term.log.size == number - 1
    invariant every entries: List<Entry> {
      if spells(log, entries) { entries[..number - 1] == term.log }
    }

    invariant identical(term_with(seed, term.log), some(term))

    entry = log_lines.parse(number, lines[number]) else fail Discrepancy.unreadable(number)
    prove every entries: List<Entry> {
      if spells(log, entries) and term_with(seed, entries) is not none {
        after_entry(term, entry) is not none
      }
    } by {
      prove entries[number - 1] == entry
      each_entry_was_logged(seed, entries, number - 1)
    }

    replay_entry(edit term, number, entry)
  }

  term
}

fn replay_entry(edit term: Term, number: Int, entry: Entry) {
  claim if after_entry(old term, entry) is some(next) {
    succeeds and identical(term, next)
  } else {
    fails
  }

  // An entry is rejected unless its request was valid, and its panel is the one that was promised.
  claim if succeeds {
    promises.is_valid((old term).pool, entry.command)
      and promises.is_outcome((old term).pool, entry.command, entry.drawn, term.pool)
      and term.log == (old term).log + [entry]
  }

  receipt = term.execute(entry.command) catch refusal { fail Discrepancy.refused(number, refusal) }
  if receipt.drawn != entry.drawn { fail Discrepancy.other_panel(number, receipt.drawn) }
}

// An entry that's dated before the one above it. A true log has one if the server's clock was put
// right, but so may a log whose dates were changed to hide an early draw.
pub type BackwardDate { entry: Int, above: Date, date: Date }

pub fn BackwardDate.explanation(self) -> Text {
  "entry {@entry} goes back from {@above} to {@date}"
}

pub fn backward_dates(log: [Entry]) -> List<BackwardDate> {
  var found = List<BackwardDate>()
  for at in 1..log.size {
    (above, date) = (log[at - 1].command.today, log[at].command.today)
    if date < above { found.push(BackwardDate { entry: at + 1, above, date }) }
  }

  found
}

// The text is a whole reply to LOG, and its lines say these entries.
spec fn spells(log: Str, entries: [Entry]) -> Bool {
  lines = log.lines()
  lines.size == entries.size + 1
    and lines[0].bytes == "OK ".bytes + signed_decimal(entries.size)
    and log.ends_with("\n")
    and every at, entry in entries { log_lines.says(lines[at + 1].bytes, at + 1, entry) }
}

// The term that a server with this seed holds once it has logged these entries, or none if it never
// would have.
spec fn term_with(seed: Seed, entries: [Entry]) -> Term? {
  last = entries.last() else return new_term(seed)
  after_entry(try term_with(seed, entries[..entries.size - 1]), last)
}

// Only claims call these two. They're ordinary code, since they run the server's own rules.
fn new_term(seed: Seed) -> Term? { Term(seed) }

fn after_entry(term: Term, entry: Entry) -> Term? {
  var server = copy term
  receipt = server.execute(entry.command) catch _ { return none }
  if receipt.drawn == entry.drawn { server } else { none }
}
