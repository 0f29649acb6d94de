// The requests that only read.
import time { Date }
import ./names { JurorId, PanelName }
import ./pool { Juror, Panel }
import ./term { Term }

pub type Query =
  | seed
  | available(today: Date)
  | juror(id: JurorId, today: Date)
  | panel(PanelName)
  | members(PanelName)

// Returns the reply.
pub fn answer(term: Term, query: Query) -> Text {
  look_up(term, query) catch refusal { "ERR {refusal.words()}" }
}

fn look_up(term: Term, query: Query) -> Text {
  match query {
    :seed => "OK {term.pool.seed}"
    :available(today) => "OK {term.pool.available(today).size}"
    :juror(id, today) => "OK {describe_juror(term.pool.juror(id), today)}"
    :panel(name) => "OK {describe_panel(term.pool.panel(name))}"
    :members(name) => "OK{names.listed(term.pool.members(name))}"
  }
}

fn describe_juror(juror: Juror, today: Date) -> Text {
  match juror.place {
    :in_pool if juror.deferred_to is some(date) and not juror.is_available(today) =>
      "deferred {date}"
    :in_pool => "available"
    :on_panel(name) => "on-panel {name}"
    :served => "served"
  }
}

fn describe_panel(panel: Panel) -> Text {
  "{if panel.is_open { "open" } else { "closed" }}{names.listed(panel.drawn)}"
}
