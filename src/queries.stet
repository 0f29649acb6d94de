// The requests that only read.
import ./names { JurorId, PanelName }
import ./pool { Juror, Panel }
import ./term { Term }

pub type Query = seed | available | juror(JurorId) | panel(PanelName) | members(PanelName)

// Returns the reply.
pub fn answer(term: Term, query: Query) -> Text {
  look_up(term, query) catch refusal { "ERR {refusal.words()}" }
}

fn look_up(term: Term, query: Query) -> Text {
  match query {
    :seed => "OK {term.pool.seed}"
    :available => "OK {term.pool.available().size}"
    :juror(id) => "OK {describe_juror(term.pool.juror(id))}"
    :panel(name) => "OK {describe_panel(term.pool.panel(name))}"
    :members(name) => "OK{names.listed(term.pool.members(name))}"
  }
}

fn describe_juror(juror: Juror) -> Text {
  match juror.place {
    :in_pool => "available"
    :on_panel(name) => "on-panel {name}"
    :served => "served"
  }
}

fn describe_panel(panel: Panel) -> Text {
  "{if panel.is_open { "open" } else { "closed" }}{names.listed(panel.drawn)}"
}
