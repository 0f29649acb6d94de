// The requests that only read.
import time { Date }
import ./log_lines
import ./names { JurorId, PanelName, as_words }
import ./pool { Juror, Panel }
import ./spacing { spaced }
import ./term { Entry, Term }

// The log is sent in parts of about this many bytes, so that other clerks don't wait for all of it.
const log_part_size = 64 << 10

pub type Query =
  | seed
  | available(today: Date)
  | eligible(panel: PanelName, today: Date)
  | juror(id: JurorId, today: Date)
  | panel(PanelName)
  | members(PanelName)
  | trial(PanelName)
  | log
  | log_entries(from: Size, to: Size)

// Whole lines to send. If the reply goes on, `rest` is the query for its next part.
pub data Reply { text: Text, rest: Query? = none }

pub fn answer(term: Term, query: Query) -> Reply {
  claim never panics except [log_part]
  claim terminates

  claim if query is :seed {
    result.text.bytes == "OK ".bytes + term.pool.seed.bytes + "\n"
  }

  claim if query is :available(today) {
    result.text.bytes == "OK ".bytes + signed_decimal(term.pool.eligible_count(none, today)) + "\n"
  }

  claim if query is :eligible(name, today) and term.pool.panels.has(name) {
    result.text.bytes == "OK ".bytes + signed_decimal(term.pool.eligible_count(name, today)) + "\n"
  }

  claim if query is :trial(name) and term.pool.trial(name) returns panels {
    result.text.bytes == "OK".bytes + spaced(as_words(panels)) + "\n"
  }

  claim if query is :members(name) and term.pool.members(name) returns members {
    result.text.bytes == "OK".bytes + spaced(as_words(members)) + "\n"
  }

  claim if query is :panel(name) and term.pool.panels.get(name) is some(panel) {
    result.text.bytes
      == (if panel.is_open { "OK open".bytes } else { "OK closed".bytes })
        + spaced(as_words(panel.drawn))
        + "\n"
  }

  claim if query is :juror(id, today) and term.pool.jurors.get(id) is some(juror) {
    result.text.bytes == "OK ".bytes + standing_of(juror, today) + "\n"
  }

  // A clerk is never shown a juror or a panel that doesn't exist.
  claim if query is :juror(id, _) and not term.pool.jurors.has(id) {
    result.text.bytes == "ERR no-such-juror ".bytes + id.bytes + "\n"
  }

  claim if query is :panel(name) | :members(name) | :eligible(name, _) | :trial(name)
      and not term.pool.panels.has(name) {
    result.text.bytes == "ERR no-such-panel ".bytes + name.bytes + "\n"
  }

  // The parts of a reply to LOG add up to the whole log.
  claim if query is :log | :log_entries(_, _) {
    result.text.bytes + unsent(term.log, result.rest) == unsent(term.log, query)
  } else {
    result.rest is none
  }

  look_up(term, query) catch refusal { Reply { text: "ERR {refusal.words()}\n" } }
}

spec fn standing_of(juror: Juror, today: Date) -> [u8] {
  if pool.may_be_drawn(juror, today) { return "available" }
  match juror.place {
    :in_pool => "deferred ".bytes + time.date_text(juror.deferred_to else today)
    :on_panel(name) => "on-panel ".bytes + name.bytes
    :served => "served"
  }
}

// What the clerk has yet to be sent of the log, if `next` is the query for its next part.
spec fn unsent(log: [Entry], next: Query?) -> [u8] {
  match next {
    some(:log) => log_lines.text_of(log)
    some(:log_entries(from, to)) => log_lines.lines_of(log, from, to)
    else => []
  }
}

fn look_up(term: Term, query: Query) -> Reply {
  text: Text = match query {
    :seed => "OK {term.pool.seed}\n"
    :available(today) => "OK {term.pool.available(today).size}\n"
    :eligible(name, today) => "OK {term.pool.eligible(name, today).size}\n"
    :juror(id, today) => "OK {describe_juror(term.pool.juror(id), today)}\n"
    :panel(name) => "OK {describe_panel(term.pool.panel(name))}\n"
    :members(name) => "OK{names.listed(term.pool.members(name))}\n"
    :trial(name) => "OK{names.listed(term.pool.trial(name))}\n"
    :log => return Reply { text: "OK {term.log.size}\n", rest: log_query(0, term.log.size) }
    :log_entries(from, to) => return log_part(term.log, from, to)
  }

  Reply { text }
}

fn describe_juror(juror: Juror, today: Date) -> Text {
  match juror.place {
    :in_pool if juror.waiting_for(today) is some(date) => "deferred {date}"
    :in_pool => "available"
    :on_panel(name) => "on-panel {name}"
    :served => "served"
  }
}

fn describe_panel(panel: Panel) -> Text {
  state = if panel.is_open { "open" } else { "closed" }
  "{state}{names.listed(panel.drawn)}"
}

fn log_query(from: Size, to: Size) -> Query? {
  if from < to { :log_entries(from, to) } else { none }
}

// Entries are only ever added, so the parts fit together whatever happens between them.
fn log_part(log: [Entry], from: Size, to: Size) -> Reply {
  claim result.text.bytes + unsent(log, result.rest) == log_lines.lines_of(log, from, to)
  claim if result.rest is some(:log_entries(next, end)) { from < next < end and end == to }

  var text = "", at = from
  while at < to and text.size < log_part_size {
    invariant text.bytes + log_lines.lines_of(log, at, to) == log_lines.lines_of(log, from, to)

    entry = log.get(at) else panic("the log never shrinks")
    at += 1
    text.add("{log_lines.format(at, entry)}\n")
  }

  Reply { text, rest: log_query(at, to) }
}
