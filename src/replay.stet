// Answers a challenge, by running a log's requests again from the seed.
import ./log_lines
import ./names { JurorId, Seed }
import ./refusal { Refusal }
import ./term { Command, Entry, Term }

// Why a log doesn't stand up. Entries are numbered from 1.
pub type Discrepancy =
  | incomplete
  | unreadable(entry: Int)
  | refused(entry: Int, refusal: Refusal)
  | other_panel(entry: Int, drawn: List<JurorId>)

pub fn Discrepancy.explanation(self) -> Text {
  match self {
    :incomplete => "the log must be OK and a count, followed by that many whole lines"
    :unreadable(entry) => "entry {entry} is missing or can't be read"
    :refused(entry, refusal) => "entry {entry} would have been refused: {refusal.words()}"
    :other_panel(entry, drawn) =>
      "entry {entry} doesn't match, since the seed gives:{names.listed(drawn)}"
  }
}

// Takes the server's whole reply to LOG. Returns the term that it describes, if the seed gives
// every panel that it records.
pub fn replay(seed: Seed, log: Str) -> Term {
  lines = log.lines()
  if lines.first() != "OK {lines.size - 1}" or not log.ends_with("\n") {
    fail Discrepancy.incomplete
  }

  var term = Term(seed)
  for number in 1..lines.size {
    entry = log_lines.parse(number, lines[number]) else fail Discrepancy.unreadable(number)
    replay_entry(edit term, number, entry)
  }

  term
}

fn replay_entry(edit term: Term, number: Int, entry: Entry) {
  drawn = term.execute(entry.command) catch refusal { fail Discrepancy.refused(number, refusal) }
  if drawn != entry.drawn { fail Discrepancy.other_panel(number, drawn) }
}

// Nothing calls this. It's here to prove that a replay keeps in step with the server: if the two
// agree before a command, then the entry that it logs is accepted, and they agree afterward.
pub fn stays_in_step(term: Term, command: Command) -> ProofOnly<Bool> {
  claim succeeds and result

  var live = copy term, replayed = copy term
  _ = live.execute(command) catch _ {}
  if live.log.size > replayed.log.size {
    replay_entry(edit replayed, live.log.size, live.log[replayed.log.size])
  }

  proof_only(identical(replayed, live))
}
