// The jurors and the rules for moving them. Other modules can't write these fields.
//
// The state machine doesn't undo a refused request, so each method makes all of its checks before
// its first edit.
import bytes { Bytes }
import time { Date }
import ./lottery
import ./names { JurorId, PanelName, Seed }
import ./refusal { Refusal }

// A draw makes a ticket for every available juror, so this bounds how long other clerks wait.
const max_jurors = 100_000

// Who is on a panel is recorded here alone, so there's no way to put a juror on two.
pub type Place = in_pool | on_panel(PanelName) | served

// A deferral is kept after it ends, so that it still holds if the clock is set back.
pub data Juror { place: Place = :in_pool, deferred_to: Date? = none }

pub fn Juror.is_available(self, today: Date) -> Bool {
  @place is :in_pool and (@deferred_to else today) <= today
}

// `drawn` is the panel as it was drawn, including those who have since left it.
pub data Panel { drawn: List<JurorId>, is_open: Bool = true }

pub type PanelSize = Int where it >= 1

pub type Pool {
  pub readonly seed: Seed,
  pub readonly jurors: Map<JurorId, Juror> = Map(),
  pub readonly panels: Map<PanelName, Panel> = Map(),
}

pub Pool is Bytes

pub fn Pool.new(seed: Seed) -> Pool { Pool { seed } }

pub fn Pool.juror(self, id: JurorId) -> Juror {
  @jurors.get(id) else fail Refusal.no_such_juror(id)
}

pub fn Pool.panel(self, name: PanelName) -> Panel {
  @panels.get(name) else fail Refusal.no_such_panel(name)
}

// The jurors that a draw would choose among.
pub fn Pool.available(self, today: Date) -> List<JurorId> {
  @jurors.keys().filter(id => @jurors[id].is_available(today))
}

// The jurors who are still on a panel, in the order that they were drawn.
pub fn Pool.members(self, name: PanelName) -> List<JurorId> {
  @panel(name).drawn.filter(id => @is_on_panel(id, name))
}

fn Pool.is_on_panel(self, id: JurorId, name: PanelName) -> Bool {
  @jurors.get(id) is some(juror) and juror.place == :on_panel(name)
}

pub fn Pool.summon(edit self, ids: [JurorId]) {
  for id in ids {
    if @jurors.has(id) { fail Refusal.already_summoned(id) }
  }

  if @jurors.size + ids.size > max_jurors { fail Refusal.pool_full }
  for id in ids { @jurors[id] = Juror {} }
}

// Opens a panel, and returns its members in the order that they were drawn.
pub fn Pool.draw(edit self, name: PanelName, size: PanelSize, today: Date) -> List<JurorId> {
  if @panels.has(name) { fail Refusal.panel_exists(name) }
  candidates = @available(today)
  if candidates.size < size { fail Refusal.too_few(candidates.size) }

  drawn = lottery.pick(@seed, @panels.size + 1, candidates, size)
  for id in drawn { @jurors[id].place = :on_panel(name) }
  @panels[name] = Panel { drawn }
  drawn
}

// Sends jurors back from a panel to the pool.
pub fn Pool.excuse(edit self, name: PanelName, ids: [JurorId]) {
  @check_members(name, ids)
  for id in ids { @jurors[id].place = :in_pool }
}

// Keeps a juror out of draws before `date`, and takes them off their panel if they're on one. It
// replaces any earlier deferral, so that a wrong date can be put right.
pub fn Pool.defer(edit self, id: JurorId, date: Date, today: Date) {
  if @juror(id).place is :served { fail Refusal.already_served(id) }
  if date < today { fail Refusal.date_past }
  @jurors[id] = Juror { place: :in_pool, deferred_to: date }
}

// Records that these members of a panel were chosen to serve, which finishes their term.
pub fn Pool.serve(edit self, name: PanelName, ids: [JurorId]) {
  @check_members(name, ids)
  for id in ids { @jurors[id].place = :served }
}

// Ends a panel. Those who are still on it weren't chosen, and go back to the pool.
pub fn Pool.close(edit self, name: PanelName) {
  @check_open(name)
  for id in @members(name) { @jurors[id].place = :in_pool }
  @panels[name].is_open = false
}

fn Pool.check_open(self, name: PanelName) {
  if not @panel(name).is_open { fail Refusal.panel_closed(name) }
}

fn Pool.check_members(self, name: PanelName, ids: [JurorId]) {
  @check_open(name)
  for id in ids {
    if not @is_on_panel(id, name) { fail Refusal.not_on_panel(id) }
  }
}
