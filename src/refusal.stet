import ./names { JurorId }

// Why a well-formed request was refused. A refused request changes nothing.
pub type Refusal = already_summoned(JurorId) | no_such_juror(JurorId)

// The words that follow ERR in the reply.
pub fn Refusal.words(self) -> Text {
  match self {
    :already_summoned(id) => "already-summoned {id}"
    :no_such_juror(id) => "no-such-juror {id}"
  }
}
