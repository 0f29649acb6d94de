// What SPEC.md and README.md promise of each request. The claims of `Term.execute` hold the server
// to these. They share no code with the rules that they judge, and have the limits written out.
//
// A spec function belongs here if it speaks of a command, a refusal, a reply or the log. One that
// speaks of just jurors and panels belongs in pool_spec.stet.
import time { Date }
import ./names { JurorId, PanelName, as_words }
import ./pool {
  Juror, Panel, Pool, may_be_drawn, only_added, only_closed, only_extended, only_moved, only_opened,
}
import ./refusal { Refusal }
import ./spacing { spaced }
import ./term { Command, Entry, Receipt, Request }

// The log's entries and the jurors that they list have reached a million in all.
pub spec fn is_full(log: [Entry]) -> Bool { weight_of(log) >= 1_000_000 }

pub spec fn weight_of(log: [Entry]) -> Int { log.sum(entry => 1 + listed_count(entry)) }

spec fn listed_count(entry: Entry) -> Int {
  match entry.command.request {
    :summon(ids) | :excuse(_, ids) | :serve(_, ids) | :reseat(_, ids) => ids.size
    :draw(_, _) | :draw_for(_, _, _) | :extend(_, _) => entry.drawn.size
    :defer(_, _) | :close(_) => 0
  }
}

// Every DRAW and EXTEND that's carried out is one draw.
pub spec fn draws_in(log: [Entry]) -> Int {
  log.count(entry => entry.command.request is :draw(_, _) | :draw_for(_, _, _) | :extend(_, _))
}

// Whether the command has to be carried out, if the log has room.
pub spec fn is_valid(before: Pool, command: Command) -> Bool {
  match command.request {
    :summon(ids) => before.jurors.size + ids.size <= 100_000
      and every id in ids { not before.jurors.has(id) }
    :draw(name, size) =>
      not before.panels.has(name) and size <= before.eligible_count(none, command.today)
    :draw_for(name, size, other) => not before.panels.has(name)
      and before.panels.has(other)
      and size <= before.eligible_count(other, command.today)
    :extend(name, total) => before.panels.get(name) is some(panel)
      and panel.is_open
      and 0 < total - panel.drawn.size <= before.eligible_count(name, command.today)
    :excuse(name, ids) => before.has_on_open_panel(name, ids)
    :reseat(name, ids) => before.may_reseat(name, ids, command.today)
    :serve(name, ids) => before.has_on_open_panel(name, ids) or before.may_serve_late(name, ids)
    :defer(id, date) => before.may_defer(id, date, command.today)
    :close(name) => before.panels.get(name) is some(panel) and panel.is_open
  }
}

// Whether the reason that a clerk is given is true of this command and this pool.
pub spec fn is_true_reason(before: Pool, command: Command, refusal: Refusal) -> Bool {
  today = command.today
  match command.request {
    :summon(ids) => is_reason_not_to_summon(before, ids, refusal)
    :draw(name, size) => is_reason_not_to_draw(before, name, size, none, today, refusal)
    :draw_for(name, size, other) => is_reason_not_to_draw(before, name, size, other, today, refusal)
    :extend(name, total) => is_reason_not_to_extend(before, name, total, today, refusal)
    :excuse(name, ids) => is_reason_not_to_excuse(before, name, ids, refusal)
    :reseat(name, ids) => is_reason_not_to_reseat(before, name, ids, today, refusal)
    :serve(name, ids) => is_reason_not_to_serve(before, name, ids, refusal)
    :defer(id, date) => is_reason_not_to_defer(before, id, date, today, refusal)
    :close(name) => is_reason_not_to_close(before, name, refusal)
  }
}

spec fn is_reason_not_to_summon(before: Pool, ids: [JurorId], refusal: Refusal) -> Bool {
  (refusal is :already_summoned(id) and ids.has(id) and before.jurors.has(id))
    or (refusal is :pool_full and before.jurors.size + ids.size > 100_000)
}

spec fn is_reason_not_to_draw(
  before: Pool,
  name: PanelName,
  size: Int,
  other: PanelName?,
  today: Date,
  refusal: Refusal,
) -> Bool {
  if before.panels.has(name) { return refusal == :panel_exists(name) }
  if other is some(asked) and not before.panels.has(asked) {
    return refusal == :no_such_panel(asked)
  }

  refusal is :too_few(count) and count == before.eligible_count(other, today) and count < size
}

spec fn is_reason_not_to_extend(
  before: Pool,
  name: PanelName,
  total: Int,
  today: Date,
  refusal: Refusal,
) -> Bool {
  panel = before.panels.get(name) else return refusal == :no_such_panel(name)
  if not panel.is_open { return refusal == :panel_closed(name) }
  if total <= panel.drawn.size { return refusal == :already_drawn(panel.drawn.size) }
  eligible = before.eligible_count(name, today)
  refusal is :too_few(count) and count == eligible and panel.drawn.size + count < total
}

spec fn is_reason_not_to_excuse(
  before: Pool,
  name: PanelName,
  ids: [JurorId],
  refusal: Refusal,
) -> Bool {
  panel = before.panels.get(name) else return refusal == :no_such_panel(name)
  if not panel.is_open { return refusal == :panel_closed(name) }
  refusal is :not_on_panel(id) and ids.has(id) and before.place_of(id) != :on_panel(name)
}

pub spec fn is_reason_not_to_reseat(
  before: Pool,
  name: PanelName,
  ids: [JurorId],
  today: Date,
  refusal: Refusal,
) -> Bool {
  panel = before.panels.get(name) else return refusal == :no_such_panel(name)
  if not panel.is_open { return refusal == :panel_closed(name) }

  // It's about the first juror in the line who can't be put back.
  any at in 0..ids.size {
    before.may_reseat(name, ids[..at], today)
      and reseating_obstacle(before, name, panel, ids[at], today) == refusal
  }
}

// The first reason that applies, if this juror can't be put back on the open panel of this name.
spec fn reseating_obstacle(
  before: Pool,
  name: PanelName,
  panel: Panel,
  id: JurorId,
  today: Date,
) -> Refusal? {
  if not panel.drawn.has(id) { return :not_drawn(id) }
  juror = before.jurors.get(id) else return :not_drawn(id)
  if juror.place == :on_panel(name) { return :already_seated(id) }
  if juror.place is :on_panel(other) { return :on_panel(id, other) }
  if juror.place is :served { return :already_served(id) }
  if juror.deferred_to is some(date) and today < date { :deferred(id, date) } else { none }
}

pub spec fn is_reason_not_to_serve(
  before: Pool,
  name: PanelName,
  ids: [JurorId],
  refusal: Refusal,
) -> Bool {
  panel = before.panels.get(name) else return refusal == :no_such_panel(name)

  // It's about the first juror in the line who can't be recorded.
  any at in 0..ids.size {
    (before.has_on_open_panel(name, ids[..at]) or before.may_serve_late(name, ids[..at]))
      and serving_obstacle(before, name, panel, ids[at]) == refusal
  }
}

// The first reason that applies, if this juror can't be recorded as serving for the panel of this
// name.
spec fn serving_obstacle(before: Pool, name: PanelName, panel: Panel, id: JurorId) -> Refusal? {
  place = before.place_of(id) else return :not_on_panel(id)
  if place is :served and panel.drawn.has(id) { return :already_served(id) }
  if panel.is_open {
    return if place == :on_panel(name) { none } else { :not_on_panel(id) }
  }

  if place is :served or not panel.released.has(id) { return :not_on_panel(id) }
  if place is :on_panel(other) { :on_panel(id, other) } else { none }
}

spec fn is_reason_not_to_defer(
  before: Pool,
  id: JurorId,
  date: Date,
  today: Date,
  refusal: Refusal,
) -> Bool {
  place = before.place_of(id) else return refusal == :no_such_juror(id)
  if place is :served { return refusal == :already_served(id) }
  refusal is :date_past and date < today
}

spec fn is_reason_not_to_close(before: Pool, name: PanelName, refusal: Refusal) -> Bool {
  panel = before.panels.get(name) else return refusal == :no_such_panel(name)
  not panel.is_open and refusal == :panel_closed(name)
}

pub spec fn reply_to(receipt: Receipt) -> [u8] {
  match receipt.taken_off {
    some(name) => "OK off-panel ".bytes + name.bytes + "\n"
    none => "OK".bytes + spaced(as_words(receipt.drawn)) + "\n"
  }
}

// All that a command does, once it's carried out.
pub spec fn is_outcome(before: Pool, command: Command, drawn: [JurorId], after: Pool) -> Bool {
  only_jurors_change = drawn.is_empty() and identical(after.panels, before.panels)
  after.seed == before.seed and match command.request {
    :summon(ids) => only_jurors_change and only_added(before.jurors, after.jurors, ids)
    :draw(name, size) => drawn.size == size
      and is_draw(before, command.today, name, none, drawn, after)
      and only_opened(before, after, name, none, drawn)
    :draw_for(name, size, other) => drawn.size == size
      and is_draw(before, command.today, name, other, drawn, after)
      and only_opened(before, after, name, other, drawn)
    :extend(name, total) => after.panels.get(name) is some(panel)
      and panel.drawn.size == total
      and is_draw(before, command.today, name, name, drawn, after)
      and only_extended(before, after, name, drawn)
    :excuse(_, ids) => only_jurors_change and only_moved(before.jurors, after.jurors, ids, :in_pool)
    :reseat(name, ids) =>
      only_jurors_change and only_moved(before.jurors, after.jurors, ids, :on_panel(name))
    :serve(_, ids) => only_jurors_change and only_moved(before.jurors, after.jurors, ids, :served)
    :defer(deferred, date) => only_jurors_change and every id: JurorId {
      after.jurors.get(id)
        == if id == deferred {
          Juror { place: :in_pool, deferred_to: date, taken_off: before.taken_off_by(id, date) }
        } else {
          before.jurors.get(id)
        }
    }
    :close(name) => drawn.is_empty()
      and only_closed(before, after, name)
      and after.panels.keys() == before.panels.keys()
      and every id: JurorId {
        after.jurors.get(id)
          == if before.jurors.get(id) is some(was) and was.place == :on_panel(name) {
            Juror { ..was, place: :in_pool }
          } else {
            before.jurors.get(id)
          }
      }
  }
}

// The eligible jurors with the lowest tickets are now on this panel, and nobody else has moved.
spec fn is_draw(
  before: Pool,
  today: Date,
  name: PanelName,
  other: PanelName?,
  drawn: [JurorId],
  after: Pool,
) -> Bool {
  (every id in drawn { before.is_eligible(id, other, today) })
    and before.has_lowest_tickets(drawn, other, today)
    and only_moved(before.jurors, after.jurors, drawn, :on_panel(name))
}
