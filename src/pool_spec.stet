// The spec functions that the pool's claims are written in. None of them is run, or shares code
// with the rules that it judges.
//
// One belongs here if it speaks of just jurors and panels. promises.stet builds on these, for
// whatever speaks of a command, a refusal, a reply or the log.
part of pool

// ---- What holds of every pool.

// Whoever is on a panel, or was when it closed, was drawn for it, and no panel lists anyone twice.
// A new pool has this, and each method keeps it. It isn't a plain claim on Pool, because those are
// tested whenever a pool is loaded, and for the largest panel that took most of a minute.
pub spec fn Pool.panels_match_places(self) -> Bool {
  (every _, panel in @panels { panel.drawn.all_distinct(id => id) })
    and (every _, panel in @panels {
      every id in panel.released { panel.drawn.has(id) }
    })
    and every id, juror in @jurors {
      if juror.place is :on_panel(name) { @panels.get(name) is some(panel) and panel.drawn.has(id) }
    }
}

// No juror has been drawn twice for one trial, whether for one of its panels or for two. Like the
// rule above, it would take too long to test whenever a pool is loaded.
pub spec fn Pool.trials_have_no_repeats(self) -> Bool {
  every name, panel in @panels {
    panel.drawn.all_distinct(id => id) and every other_name, other in @panels {
      if other_name != name and @trial_of(other_name) == @trial_of(name) {
        every id in panel.drawn { not other.drawn.has(id) }
      }
    }
  }
}

spec fn may_move(from: Place, to: Place) -> Bool {
  match from {
    :in_pool => true
    :on_panel(name) => if to is :on_panel(other) { other == name }
    :served => to is :served
  }
}

// ---- Where a juror is, and who may be drawn.

pub spec fn Pool.place_of(self, id: JurorId) -> Place? { @jurors.get(id)?.place }

// Who may be drawn, in the words of SPEC.md.
pub spec fn may_be_drawn(juror: Juror, today: Date) -> Bool {
  is_deferred = juror.deferred_to is some(date) and today < date
  juror.place is not :on_panel(_) and juror.place is not :served and not is_deferred
}

// A trial goes by the name of the panel that began it.
pub spec fn Pool.trial_of(self, name: PanelName) -> PanelName {
  if @panels.get(name) is some(panel) and panel.first_of_trial is some(first) {
    first
  } else {
    name
  }
}

// Some panel of the same trial as `other` has drawn this juror, whether or not they're still on it.
pub spec fn Pool.was_drawn_for(self, id: JurorId, other: PanelName) -> Bool {
  any name, panel in @panels { @trial_of(name) == @trial_of(other) and panel.drawn.has(id) }
}

// Who may be drawn for the same trial as the panel `other`, or for a new trial if that's none.
pub spec fn Pool.is_eligible(self, id: JurorId, other: PanelName?, today: Date) -> Bool {
  @jurors.get(id) is some(juror)
    and may_be_drawn(juror, today)
    and if other is some(name) { not @was_drawn_for(id, name) }
}

pub spec fn Pool.eligible_count(self, other: PanelName?, today: Date) -> Int {
  @jurors.keys().filter(id => @is_eligible(id, other, today)).size
}

// The list has each eligible juror once, and nobody else.
spec fn Pool.are_all_eligible(self, ids: [JurorId], other: PanelName?, today: Date) -> Bool {
  ids.size == @eligible_count(other, today)
    and ids.all_distinct(id => id)
    and every id: JurorId { ids.has(id) == @is_eligible(id, other, today) }
}

pub spec fn Pool.draw_count(self) -> Int { @panels.size + @extension_count }

// In the term's next draw, these jurors' tickets are in order, and nobody else who is eligible has
// a lower one.
pub spec fn Pool.has_lowest_tickets(
  self,
  drawn: [JurorId],
  other: PanelName?,
  today: Date,
) -> Bool {
  draw_number = @draw_count() + 1
  lottery.is_lowest_first(@seed, draw_number, drawn) and every id, _ in @jurors {
    if @is_eligible(id, other, today) {
      drawn.has(id) or lottery.is_outranked(@seed, draw_number, id, drawn)
    }
  }
}

// ---- When the other requests are allowed.

pub spec fn Pool.has_on_open_panel(self, name: PanelName, ids: [JurorId]) -> Bool {
  @panels.get(name) is some(panel) and panel.is_open and every id in ids {
    @jurors.get(id) is some(juror) and juror.place == :on_panel(name)
  }
}

// The panel is open and drew these jurors, and each is as free as a draw would need them to be.
pub spec fn Pool.may_reseat(self, name: PanelName, ids: [JurorId], today: Date) -> Bool {
  @panels.get(name) is some(panel) and panel.is_open and every id in ids {
    panel.drawn.has(id) and @jurors.get(id) is some(juror) and may_be_drawn(juror, today)
  }
}

pub spec fn Pool.may_defer(self, id: JurorId, date: Date, today: Date) -> Bool {
  is_repeat = @place_of(id) == :in_pool and @taken_off_by(id, date) is not none
  @place_of(id) is some(place) and place is not :served and (today <= date or is_repeat)
}

// The open panel that a deferral to this date takes the juror off, or already has if they haven't
// moved or been given another date since. Its courtroom has to be told.
pub spec fn Pool.taken_off_by(self, id: JurorId, date: Date) -> PanelName? {
  juror = try @jurors.get(id)
  if juror.place is :on_panel(current) { return current }
  name = try juror.taken_off
  panel = try @panels.get(name)
  if panel.is_open and juror.place is :in_pool and juror.deferred_to == date { name } else { none }
}

pub spec fn Pool.may_serve_late(self, name: PanelName, ids: [JurorId]) -> Bool {
  @panels.get(name) is some(panel)
    and not panel.is_open
    and every id in ids { panel.released.has(id) and @place_of(id) == :in_pool }
}

// ---- What a request changes.

// The jurors in `ids` are now in the pool with no deferral, and nobody else is new or has changed.
pub spec fn only_added(
  before: Map<JurorId, Juror>,
  after: Map<JurorId, Juror>,
  ids: [JurorId],
) -> Bool {
  every id: JurorId {
    if ids.has(id) {
      after.get(id) == Juror { place: :in_pool, deferred_to: none, taken_off: none }
    } else {
      after.get(id) == before.get(id)
    }
  }
}

// The jurors in `ids` have now moved to `place`, and no longer record a panel that a deferral took
// them off. Their deferral dates are as they were, and no other juror has changed.
pub spec fn only_moved(
  before: Map<JurorId, Juror>,
  after: Map<JurorId, Juror>,
  ids: [JurorId],
  place: Place,
) -> Bool {
  every id: JurorId {
    if ids.has(id) {
      before.get(id) is some(was) and after.get(id) == Juror { ..was, place, taken_off: none }
    } else {
      after.get(id) == before.get(id)
    }
  }
}

// The panel with this name is now `panel`, and no other is new or has changed.
pub spec fn only_set(
  before: Map<PanelName, Panel>,
  after: Map<PanelName, Panel>,
  name: PanelName,
  panel: Panel,
) -> Bool {
  after.get(name) == panel
    and every other: PanelName { other == name or after.get(other) == before.get(other) }
}

// There's a new, open panel of these jurors, after the others, and none of those has changed. It's
// in the same trial as `other`, or begins its own.
pub spec fn only_opened(
  before: Pool,
  after: Pool,
  name: PanelName,
  other: PanelName?,
  drawn: [JurorId],
) -> Bool {
  after.panels.get(name) is some(panel)
    and panel.is_open
    and panel.drawn == drawn
    and panel.released.is_empty()
    and after.trial_of(name) == (if other is some(asked) { before.trial_of(asked) } else { name })
    and only_set(before.panels, after.panels, name, panel)
    and after.panels.keys() == before.panels.keys() + [name]
}

// These jurors now follow the panel's earlier ones, and nothing else about any panel has changed.
pub spec fn only_extended(before: Pool, after: Pool, name: PanelName, drawn: [JurorId]) -> Bool {
  before.panels.get(name) is some(was)
    and after.panels.get(name) is some(now)
    and now.drawn == was.drawn + drawn
    and now == Panel { ..was, drawn: now.drawn }
    and only_set(before.panels, after.panels, name, now)
    and after.panels.keys() == before.panels.keys()
}

// This panel is now closed and remembers just who was on it, and no other is new or has changed.
pub spec fn only_closed(before: Pool, after: Pool, name: PanelName) -> Bool {
  before.panels.get(name) is some(was)
    and after.panels.get(name) is some(now)
    and now.drawn == was.drawn
    and now.first_of_trial == was.first_of_trial
    and not now.is_open
    and only_set(before.panels, after.panels, name, now)
    and every id: JurorId {
      now.released.has(id) == (before.place_of(id) == :on_panel(name))
    }
}
