// The jurors and the rules for moving them. Other modules can't write these fields.
//
// The state machine doesn't undo a refused request, so each method makes all of its checks before
// its first edit.
part old_terms, pool_spec, proofs/pool

import bytes { Bytes }
import time { Date }
import ./lottery
import ./names { JurorId, PanelName, Seed }
import ./promises
import ./refusal { Refusal }

// A draw makes a ticket for every available juror, so this bounds how long other clerks wait.
const max_jurors = 100_000

// Who is on a panel is recorded here alone, so there's no way to put a juror on two.
pub type Place = in_pool | on_panel(PanelName) | served

pub data Juror {
  place: Place = :in_pool,
  deferred_to: Date? = none,     // kept after it ends, so that it holds if the clock is set back
  taken_off: PanelName? = none,  // the panel that this deferral took them off, until they next move
}

// The date that the juror is waiting for, if a deferral holds today.
pub fn Juror.waiting_for(self, today: Date) -> Date? {
  if @deferred_to is some(date) and today < date { date } else { none }
}

fn Juror.is_available(self, today: Date) -> Bool {
  @place is :in_pool and @waiting_for(today) is none
}

pub data Panel {
  drawn: List<JurorId>,  // all who were drawn for it, in order, even if they've since left it
  is_open: Bool = true,
  released: Set<JurorId> = Set(),     // those who were still on it when it closed
  first_of_trial: PanelName? = none,  // the panel that began its trial, unless this one did
}

// The name of the panel that began this one's trial, given this one's own. It's borrowed, since a
// draw for a trial asks this of every panel.
fn Panel.trial_name(self, name: PanelName) -> read PanelName { @first_of_trial else name }

pub type PanelSize = Int where it >= 1

pub type Pool {
  pub readonly seed: Seed,
  pub readonly jurors: Map<JurorId, Juror> = Map(),
  pub readonly panels: Map<PanelName, Panel> = Map(),
  pub readonly extension_count: Size = 0,  // the draws that added to a panel that was already open
}
  // Nobody is left waiting on a panel that has closed.
  claim every _, juror in @jurors {
    if juror.place is :on_panel(name) { @panels.get(name) is some(panel) and panel.is_open }
  }

  // The panel that began a trial is always there, so a plain draw can't join one by its name.
  claim every _, panel in @panels {
    if panel.first_of_trial is some(first) { @panels.has(first) }
  }

  claim every method { @seed == old @seed }

  // Nobody is forgotten, service is final, and the way to another panel is through the pool.
  claim every method {
    every id, was in old @jurors {
      @jurors.get(id) is some(now) and may_move(was.place, now.place)
    }
  }

  // No other request finishes a juror's term.
  claim every method except [serve] {
    every id, was in old @jurors { (@place_of(id) == :served) == (was.place is :served) }
  }

  // A panel stays in its trial and keeps its jurors in order, and once it's closed it never
  // changes.
  claim every method {
    every name, was in old @panels {
      @panels.get(name) is some(now)
        and now.drawn.size >= was.drawn.size
        and now.drawn[..was.drawn.size] == was.drawn
        and now.first_of_trial == was.first_of_trial
        and (was.is_open or now == was)
    }
  }

  // The numbers of panels and extensions decide the next draw, so only a draw may add one.
  claim every method except [draw] { @panels.keys() == (old @panels).keys() }
  claim every method except [extend] { @extension_count == old @extension_count }
  claim every method except [draw, extend, close] { identical(@panels, old @panels) }
  claim every method except [summon] { @jurors.keys() == (old @jurors).keys() }

  // No other request ends a deferral early.
  claim every method except [defer] {
    every id, was in old @jurors {
      @jurors.get(id) is some(now) and now.deferred_to == was.deferred_to
    }
  }

  claim every method {
    if (old self).panels_match_places() { @panels_match_places() }
  }

  claim every method {
    if (old self).trials_have_no_repeats() { @trials_have_no_repeats() }
  }

pub Pool is Bytes

pub fn Pool.new(seed: Seed) -> Pool {
  claim result.seed == seed and result.jurors.is_empty() and result.panels.is_empty()
  claim result.draw_count() == 0
  claim result.panels_match_places() and result.trials_have_no_repeats()

  Pool { seed }
}

pub fn Pool.juror(self, id: JurorId) -> Juror {
  @jurors.get(id) else fail Refusal.no_such_juror(id)
}

// The panel is borrowed, since it may list the whole pool.
pub fn Pool.panel(self, name: PanelName) -> read Panel {
  @panels.get(name) else fail Refusal.no_such_panel(name)
}

fn Pool.check_open(self, name: PanelName) {
  if not @panel(name).is_open { fail Refusal.panel_closed(name) }
}

// The jurors that a draw for a new trial would choose among.
pub fn Pool.available(self, today: Date) -> List<JurorId> {
  claim @are_all_eligible(result, none, today)

  @jurors.keys().filter(id => @jurors[id].is_available(today))
}

// The jurors that a draw for this panel's trial would choose among.
pub fn Pool.eligible(self, name: PanelName, today: Date) -> List<JurorId> {
  claim if @panels.has(name) {
    succeeds and @are_all_eligible(result, name, today)
  } else {
    fails Refusal.no_such_panel(missing) and missing == name
  }

  drawn = @drawn_for(name)
  prove every id in @jurors.keys() {
    (@jurors[id].is_available(today) and not drawn.has(id)) == @is_eligible(id, name, today)
  }

  ids = @jurors.keys().filter(id => @jurors[id].is_available(today) and not drawn.has(id))
  prove ids == @jurors.keys().filter(id => @is_eligible(id, name, today))
  ids
}

// Everyone whom this panel's trial has drawn.
fn Pool.drawn_for(self, name: PanelName) -> Set<JurorId> {
  claim if succeeds {
    every id: JurorId { result.has(id) == @was_drawn_for(id, name) }
  }

  panels = @trial(name)
  var drawn = Set<JurorId>()
  for at, other in panels {
    invariant every id: JurorId {
      drawn.has(id) == any earlier in 0..at { @panels[panels[earlier]].drawn.has(id) }
    }

    drawn.extend(@panels[other].drawn)
  }

  drawn
}

// The names of all the panels of this panel's trial, in the order that they were opened.
pub fn Pool.trial(self, name: PanelName) -> List<PanelName> {
  claim if @panels.has(name) {
    succeeds and result == @panels.keys().filter(other => @trial_of(other) == @trial_of(name))
  } else {
    fails Refusal.no_such_panel(missing) and missing == name
  }

  first = @panel(name).trial_name(name)
  var names = List<PanelName>()
  for other, panel in @panels {
    if panel.trial_name(other) == first { names.push(other) }
  }

  names
}

// The jurors who are still on a panel, in the order that they were drawn.
pub fn Pool.members(self, name: PanelName) -> List<JurorId> {
  claim if @panels.get(name) is some(panel) {
    succeeds and result == panel.drawn.filter(id => @place_of(id) == :on_panel(name))
  } else {
    fails Refusal.no_such_panel(missing) and missing == name
  }

  // It shows each juror who is on the panel, once, and nobody else.
  claim if succeeds and @panels_match_places() {
    result.all_distinct(id => id)
      and every id: JurorId { result.has(id) == (@place_of(id) == :on_panel(name)) }
  }

  claim if succeeds and not @panels[name].is_open { result.is_empty() }

  @panel(name).drawn.filter(id => @is_on_panel(id, name))
}

fn Pool.is_on_panel(self, id: JurorId, name: PanelName) -> Bool {
  @jurors.get(id) is some(juror) and juror.place == :on_panel(name)
}

pub fn Pool.summon(edit self, ids: [JurorId]) {
  claim succeeds
    == (ids.all(id => not (old @jurors).has(id)) and old @jurors.size + ids.size <= max_jurors)
  claim if fails { identical(self, old self) }
  claim if succeeds { only_added(old @jurors, @jurors, ids) }
  claim every id, was in old @jurors { @jurors.get(id) == was }

  for id in ids {
    if @jurors.has(id) { fail Refusal.already_summoned(id) }
  }

  if @jurors.size + ids.size > max_jurors { fail Refusal.pool_full }
  for id in ids { @jurors[id] = Juror {} }
}

// Opens a panel in the same trial as the panel `other`, or in a new trial if that's none. Returns
// its members in the order that they were drawn.
pub fn Pool.draw(
  edit self,
  name: PanelName,
  size: PanelSize,
  other: PanelName?,
  today: Date,
) -> List<JurorId> {
  spec eligible = (old self).eligible_count(other, today)

  // A draw gives exactly the number asked for, or says how many there are and changes nothing.
  claim if (old @panels).has(name) {
    fails Refusal.panel_exists(taken) and taken == name
  } else if other is some(asked) and not (old @panels).has(asked) {
    fails Refusal.no_such_panel(missing) and missing == asked
  } else if eligible < size {
    fails Refusal.too_few(count) and count == eligible
  } else {
    succeeds and result.size == size
  }

  claim if fails { identical(self, old self) }

  // Nobody is drawn twice, from another panel, after serving, or before their deferral date.
  claim if succeeds { result.all_distinct(id => id) }
  claim if succeeds {
    every id in result { (old self).is_eligible(id, other, today) }
  }

  claim if succeeds { only_moved(old @jurors, @jurors, result, :on_panel(name)) }
  claim if succeeds { only_opened(old self, self, name, other, result) }
  claim if succeeds { (old self).has_lowest_tickets(result, other, today) }

  if @panels.has(name) { fail Refusal.panel_exists(name) }
  first_of_trial: PanelName? = if other is some(asked) {
    @panel(asked).trial_name(asked)
  } else {
    none
  }

  drawn = @pick(size, other, today)
  move_to(edit @jurors, drawn, :on_panel(name))
  @panels[name] = Panel { drawn, first_of_trial }
  proof opening_repeats_nobody(old self, self, name, other, drawn)
  drawn
}

// Draws more jurors onto an open panel, until `total` have been drawn for it. Returns the new ones
// in the order that they were drawn.
pub fn Pool.extend(edit self, name: PanelName, total: PanelSize, today: Date) -> List<JurorId> {
  proved require @extension_count <= Size.max_items()

  spec eligible = (old self).eligible_count(name, today)

  // It gives exactly the number needed, or the first reason that applies and changes nothing.
  claim match (old @panels).get(name) {
    none => fails Refusal.no_such_panel(missing) and missing == name
    some(was) if not was.is_open => fails Refusal.panel_closed(closed) and closed == name
    some(was) if total <= was.drawn.size =>
      fails Refusal.already_drawn(count) and count == was.drawn.size
    some(was) if was.drawn.size + eligible < total =>
      fails Refusal.too_few(count) and count == eligible
    some(was) => succeeds and was.drawn.size + result.size == total
  }

  claim if fails { identical(self, old self) }
  claim if succeeds { result.all_distinct(id => id) }
  claim if succeeds {
    every id in result { (old self).is_eligible(id, name, today) }
  }

  claim if succeeds { only_moved(old @jurors, @jurors, result, :on_panel(name)) }
  claim if succeeds { only_extended(old self, self, name, result) }
  claim if succeeds { @extension_count == old @extension_count + 1 }
  claim if succeeds { (old self).has_lowest_tickets(result, name, today) }

  @check_open(name)
  so_far = @panels[name].drawn.size
  if total <= so_far { fail Refusal.already_drawn(so_far) }

  drawn = @pick(total - so_far, name, today)
  move_to(edit @jurors, drawn, :on_panel(name))
  @panels[name].drawn.extend(drawn)
  @extension_count += 1
  proof extending_repeats_nobody(old self, self, name, drawn)
  drawn
}

// Those whom the term's next draw would take, for the same trial as `other` or for a new one.
fn Pool.pick(self, count: PanelSize, other: PanelName?, today: Date) -> List<JurorId> {
  claim if other is some(asked) and not @panels.has(asked) {
    fails Refusal.no_such_panel(missing) and missing == asked
  } else if @eligible_count(other, today) < count {
    fails Refusal.too_few(eligible) and eligible == @eligible_count(other, today)
  } else {
    succeeds and result.size == count
  }

  claim if succeeds {
    result.all_distinct(id => id) and @has_lowest_tickets(result, other, today)
  }

  claim if succeeds {
    every id in result { @is_eligible(id, other, today) }
  }

  candidates = if other is some(asked) { @eligible(asked, today) } else { @available(today) }
  if candidates.size < count { fail Refusal.too_few(candidates.size) }
  lottery.pick(@seed, @panels.size + @extension_count + 1, candidates, count)
}

// Sends jurors back from a panel to the pool.
pub fn Pool.excuse(edit self, name: PanelName, ids: [JurorId]) {
  claim succeeds == (old self).has_on_open_panel(name, ids)
  claim if succeeds {
    only_moved(old @jurors, @jurors, ids, :in_pool)
  } else {
    identical(self, old self)
  }

  @check_members(name, ids)
  move_to(edit @jurors, ids, :in_pool)
}

fn Pool.check_members(self, name: PanelName, ids: [JurorId]) {
  @check_open(name)
  for id in ids {
    if not @is_on_panel(id, name) { fail Refusal.not_on_panel(id) }
  }
}

// Puts jurors back on an open panel that drew them. Its list of those drawn still has them, so
// they're in their old places.
pub fn Pool.reseat(edit self, name: PanelName, ids: [JurorId], today: Date) {
  claim succeeds == (old self).may_reseat(name, ids, today)
  claim if succeeds {
    only_moved(old @jurors, @jurors, ids, :on_panel(name))
  } else {
    identical(self, old self)
  }

  // `Term.execute` promises this too, but from there the prover is slow to find the first juror who
  // is at fault.
  claim if fails Refusal(reason) {
    promises.is_reason_not_to_reseat(old self, name, ids, today, reason)
  }

  @check_reseating(name, ids, today)
  move_to(edit @jurors, ids, :on_panel(name))
}

fn Pool.check_reseating(self, name: PanelName, ids: [JurorId], today: Date) {
  @check_open(name)
  drawn = Set.of(@panels[name].drawn)  // A line can name thousands, and a panel can be the pool.
  for id in ids {
    juror = @jurors.get(id) else fail Refusal.not_drawn(id)
    if not drawn.has(id) { fail Refusal.not_drawn(id) }
    match juror.place {
      :in_pool if juror.waiting_for(today) is some(date) => fail Refusal.deferred(id, date)
      :in_pool => {}
      :on_panel(other) if other == name => fail Refusal.already_seated(id)
      :on_panel(other) => fail Refusal.on_panel(id, other)
      :served => fail Refusal.already_served(id)
    }
  }
}

// Keeps a juror out of draws before `date`, and takes them off their panel if they're on one. It
// replaces any earlier deferral, so that a wrong date can be put right. Returns the panel that they
// were taken off, and returns it again if the deferral is repeated while that panel is open.
pub fn Pool.defer(edit self, id: JurorId, date: Date, today: Date) -> PanelName? {
  claim succeeds == (old self).may_defer(id, date, today)
  claim if fails { identical(self, old self) }
  claim every other: JurorId {
    other == id or @jurors.get(other) == (old @jurors).get(other)
  }

  // The juror can be drawn from that date, and not before.
  claim if succeeds {
    every day: Date { may_be_drawn(@jurors[id], day) == (date <= day) }
  }

  juror = @juror(id)
  if juror.place is :served { fail Refusal.already_served(id) }

  // A repeat changes nothing, so it doesn't matter if its date has passed since.
  if juror.place is :in_pool
      and juror.deferred_to == date
      and juror.taken_off is some(name)
      and @panels.get(name)?.is_open == true {
    return name
  }

  if date < today { fail Refusal.date_past }
  taken_off: PanelName? = if juror.place is :on_panel(name) { name } else { none }
  @jurors[id] = Juror { place: :in_pool, deferred_to: date, taken_off }
  taken_off
}

// Records that these members of a panel were chosen to serve, which finishes their term. If the
// panel has closed, its members are those who were on it then.
pub fn Pool.serve(edit self, name: PanelName, ids: [JurorId]) {
  claim succeeds
    == ((old self).has_on_open_panel(name, ids) or (old self).may_serve_late(name, ids))
  claim if succeeds {
    only_moved(old @jurors, @jurors, ids, :served)
  } else {
    identical(self, old self)
  }

  // This is claimed here for the same reason as in `reseat`.
  claim if fails Refusal(reason) { promises.is_reason_not_to_serve(old self, name, ids, reason) }

  @check_service(name, ids)
  move_to(edit @jurors, ids, :served)
}

// A deferred juror is still in the pool, so a deferral is no obstacle once the panel has closed.
fn Pool.check_service(self, name: PanelName, ids: [JurorId]) {
  panel = @panel(name)
  for id in ids {
    juror = @jurors.get(id) else fail Refusal.not_on_panel(id)
    was_released = not panel.is_open and panel.released.has(id)
    match juror.place {
      :on_panel(other) if other == name => {}
      :in_pool if was_released => {}
      :on_panel(other) if was_released => fail Refusal.on_panel(id, other)
      :served if panel.drawn.has(id) => fail Refusal.already_served(id)
      else => fail Refusal.not_on_panel(id)
    }
  }
}

// Ends a panel. Those who are still on it go back to the pool, and the panel remembers them, in
// case any were chosen but not recorded.
pub fn Pool.close(edit self, name: PanelName) {
  claim succeeds == ((old @panels).get(name) is some(panel) and panel.is_open)
  claim if fails { identical(self, old self) }
  claim if succeeds {
    every id, was in old @jurors {
      @jurors.get(id)
        == if was.place == :on_panel(name) { Juror { ..was, place: :in_pool } } else { was }
    }
  }

  claim if succeeds { only_closed(old self, self, name) }

  @check_open(name)
  var released = Set<JurorId>()
  for id, edit juror in @jurors {
    invariant every other: JurorId {
      released.has(other)
        == (not _rest.has(other) and (old self).place_of(other) == :on_panel(name))
    }

    if juror.place == :on_panel(name) {
      juror.place = :in_pool
      released.add(id)
    }
  }

  @panels[name].is_open = false
  @panels[name].released = released
}

// A move also clears `taken_off`, so that repeating an old deferral can't name a panel that the
// juror has since rejoined, or left behind for another.
fn move_to(edit jurors: Map<JurorId, Juror>, ids: [JurorId], place: Place) {
  proved require every id in ids { jurors.has(id) }

  claim only_moved(old jurors, jurors, ids, place)
  claim jurors.keys() == (old jurors).keys()

  for id in ids {
    edit juror = jurors[id]
    juror.place = place
    juror.taken_off = none
  }
}
