// The requests that only read.
import time { Date }
import ./log_lines
import ./names { JurorId, PanelName }
import ./pool { Juror, Panel }
import ./term { Entry, Term }

// The log is sent in parts of about this many bytes, so that other clerks don't wait for all of it.
const log_part_size = 64 << 10

pub type Query =
  | seed
  | available(today: Date)
  | juror(id: JurorId, today: Date)
  | panel(PanelName)
  | members(PanelName)
  | log
  | log_entries(from: Size, to: Size)

// Whole lines to send. If the reply goes on, `rest` is the query for its next part.
pub data Reply { text: Text, rest: Query? = none }

pub fn answer(term: Term, query: Query) -> Reply {
  look_up(term, query) catch refusal { Reply { text: "ERR {refusal.words()}\n" } }
}

fn look_up(term: Term, query: Query) -> Reply {
  text: Text = match query {
    :seed => "OK {term.pool.seed}\n"
    :available(today) => "OK {term.pool.available(today).size}\n"
    :juror(id, today) => "OK {describe_juror(term.pool.juror(id), today)}\n"
    :panel(name) => "OK {describe_panel(term.pool.panel(name))}\n"
    :members(name) => "OK{names.listed(term.pool.members(name))}\n"
    :log => return Reply { text: "OK {term.log.size}\n", rest: log_query(0, term.log.size) }
    :log_entries(from, to) => return log_part(term.log, from, to)
  }

  Reply { text }
}

fn describe_juror(juror: Juror, today: Date) -> Text {
  match juror.place {
    :in_pool if juror.deferred_to is some(date) and not juror.is_available(today) =>
      "deferred {date}"
    :in_pool => "available"
    :on_panel(name) => "on-panel {name}"
    :served => "served"
  }
}

fn describe_panel(panel: Panel) -> Text {
  state = if panel.is_open { "open" } else { "closed" }
  "{state}{names.listed(panel.drawn)}"
}

fn log_query(from: Size, to: Size) -> Query? {
  if from < to { :log_entries(from, to) } else { none }
}

// Entries are only ever added, so the parts fit together whatever happens between them.
fn log_part(log: [Entry], from: Size, to: Size) -> Reply {
  var text = "", at = from
  while at < to and text.size < log_part_size {
    entry = log.get(at) else panic("the log never shrinks")
    at += 1
    text.add("{log_lines.format(at, entry)}\n")
  }

  Reply { text, rest: log_query(at, to) }
}
