// The jurors and the rules for moving them. Other modules can't write these fields.
//
// The state machine doesn't undo a refused request, so each method makes all of its checks before
// its first edit.
import bytes { Bytes }
import ./names { JurorId }
import ./refusal { Refusal }

pub type Place = in_pool

pub data Juror { place: Place = :in_pool }

pub type Pool { pub readonly jurors: Map<JurorId, Juror> = Map() }

pub Pool is Bytes

pub fn Pool.new() -> Pool { Pool {} }

pub fn Pool.juror(self, id: JurorId) -> Juror {
  @jurors.get(id) else fail Refusal.no_such_juror(id)
}

pub fn Pool.summon(edit self, ids: [JurorId]) {
  for id in ids {
    if @jurors.has(id) { fail Refusal.already_summoned(id) }
  }

  for id in ids { @jurors[id] = Juror {} }
}
