// The jurors and the rules for moving them. Other modules can't write these fields.
//
// The state machine doesn't undo a refused request, so each method makes all of its checks before
// its first edit.
import bytes { Bytes }
import ./lottery
import ./names { JurorId, PanelName, Seed }
import ./refusal { Refusal }

pub type Place = in_pool | on_panel(PanelName)

pub data Juror { place: Place = :in_pool }

pub data Panel { drawn: List<JurorId> }

pub type PanelSize = Int where it >= 1

pub type Pool {
  pub readonly seed: Seed,
  pub readonly jurors: Map<JurorId, Juror> = Map(),
  pub readonly panels: Map<PanelName, Panel> = Map(),
}

pub Pool is Bytes

pub fn Pool.new(seed: Seed) -> Pool { Pool { seed } }

pub fn Pool.juror(self, id: JurorId) -> Juror {
  @jurors.get(id) else fail Refusal.no_such_juror(id)
}

pub fn Pool.panel(self, name: PanelName) -> Panel {
  @panels.get(name) else fail Refusal.no_such_panel(name)
}

// The jurors that a draw would choose among.
pub fn Pool.available(self) -> List<JurorId> {
  @jurors.keys().filter(id => @jurors[id].place is :in_pool)
}

pub fn Pool.summon(edit self, ids: [JurorId]) {
  for id in ids {
    if @jurors.has(id) { fail Refusal.already_summoned(id) }
  }

  for id in ids { @jurors[id] = Juror {} }
}

// Opens a panel, and returns its members in the order that they were drawn.
pub fn Pool.draw(edit self, name: PanelName, size: PanelSize) -> List<JurorId> {
  if @panels.has(name) { fail Refusal.panel_exists(name) }
  candidates = @available()
  if candidates.size < size { fail Refusal.too_few(candidates.size) }

  drawn = lottery.pick(@seed, @panels.size + 1, candidates, size)
  for id in drawn { @jurors[id].place = :on_panel(name) }
  @panels[name] = Panel { drawn }
  drawn
}
