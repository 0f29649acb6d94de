// The requests that only read.
import ./names { JurorId, PanelName }
import ./pool { Juror }
import ./term { Term }

pub type Query = seed | available | juror(JurorId) | panel(PanelName)

// Returns the reply.
pub fn answer(term: Term, query: Query) -> Text {
  found = look_up(term, query) catch refusal { return "ERR {refusal.words()}" }
  "OK {found}"
}

fn look_up(term: Term, query: Query) -> Text {
  match query {
    :seed => term.pool.seed
    :available => "{term.pool.available().size}"
    :juror(id) => describe_juror(term.pool.juror(id))
    :panel(name) => term.pool.panel(name).drawn.join(" ")
  }
}

fn describe_juror(juror: Juror) -> Text {
  match juror.place {
    :in_pool => "available"
    :on_panel(name) => "on-panel {name}"
  }
}
