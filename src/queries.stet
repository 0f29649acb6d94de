// The requests that only read.
import ./names { JurorId }
import ./pool { Juror }
import ./term { Term }

pub type Query = juror(JurorId)

// Returns the reply.
pub fn answer(term: Term, query: Query) -> Text {
  found = look_up(term, query) catch refusal { return "ERR {refusal.words()}" }
  "OK {found}"
}

fn look_up(term: Term, query: Query) -> Text {
  match query {
    :juror(id) => describe_juror(term.pool.juror(id))
  }
}

fn describe_juror(juror: Juror) -> Text {
  match juror.place {
    :in_pool => "available"
  }
}
