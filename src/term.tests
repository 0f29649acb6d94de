// Compares the term with a plain model of SPEC.md and README.md, which shares none of its rules.
import sha256
import sim
import ./queries
import ./replay

type Model {
  summoned: List<JurorId> = [],
  served: List<JurorId> = [],
  deferrals: Map<JurorId, Date> = Map(),
  open_panels: Map<PanelName, List<JurorId>> = Map(),
  closed_panels: Map<PanelName, List<JurorId>> = Map(),  // as they were when they closed
  used_names: List<PanelName> = [],
  trials: List<List<PanelName>> = [],
  ever_drawn: Map<PanelName, List<JurorId>> = Map(),
  draw_count: Int = 0,
  to_repeat: Map<JurorId, (Date, PanelName)> = Map(),  // deferrals that would name a panel again
}

fn Model.available(self, today: Date) -> List<JurorId> {
  @summoned.filter(id => {
    is_deferred = @deferrals.get(id) is some(date) and today < date
    not is_deferred and not @served.has(id) and not @open_panels.any((_, ids) => ids.has(id))
  })
}

fn Model.trial(self, name: PanelName) -> List<PanelName> {
  @trials.first_where(panels => panels.has(name)) else []
}

fn Model.eligible(self, name: PanelName, today: Date) -> List<JurorId> {
  @available(today).filter(id => not @trial(name).any(panel => @ever_drawn[panel].has(id)))
}

fn Model.draw(edit self, name: PanelName, count: Int, today: Date) -> List<JurorId> {
  @draw_count += 1
  ranked = @eligible(name, today).sorted_by(id => sha256.sha256("spring {@draw_count} {id}"))
  @open_panels[name].extend(ranked[..count])
  @ever_drawn[name].extend(ranked[..count])
  @to_repeat.retain((id, _) => not ranked[..count].has(id))
  ranked[..count]
}

fn Model.open(edit self, name: PanelName) {
  @used_names.push(name)
  @open_panels[name] = []
  @ever_drawn[name] = []
}

// Why this can't be carried out, if it's a draw.
fn Model.draw_refusal(self, request: Request, today: Date) -> Refusal? {
  match request {
    :draw(name, _) | :draw_for(name, _, _) if @used_names.has(name) => :panel_exists(name)
    :draw(_, size) if @available(today).size < size => :too_few(@available(today).size)
    :draw_for(_, _, other) if not @used_names.has(other) => :no_such_panel(other)
    :draw_for(_, size, other) if @eligible(other, today).size < size =>
      :too_few(@eligible(other, today).size)
    :extend(name, _) if not @used_names.has(name) => :no_such_panel(name)
    :extend(name, _) if @closed_panels.has(name) => :panel_closed(name)
    :extend(name, total) if total <= @ever_drawn[name].size =>
      :already_drawn(@ever_drawn[name].size)
    :extend(name, total) if @ever_drawn[name].size + @eligible(name, today).size < total =>
      :too_few(@eligible(name, today).size)
    else => none
  }
}

// Why these jurors can't be recorded as serving for a panel.
fn Model.serve_refusal(self, name: PanelName, ids: [JurorId]) -> Refusal? {
  if not @used_names.has(name) { return :no_such_panel(name) }
  for id in ids {
    if @ever_drawn[name].has(id) and @served.has(id) { return :already_served(id) }
    if not (@open_panels.get(name) else @closed_panels[name]).has(id) { return :not_on_panel(id) }
    for other, members in @open_panels {
      if other != name and members.has(id) { return :on_panel(id, other) }
    }
  }

  none
}

// Why these jurors can't be put back on a panel.
fn Model.reseat_refusal(self, name: PanelName, ids: [JurorId], today: Date) -> Refusal? {
  if not @used_names.has(name) { return :no_such_panel(name) }
  if @closed_panels.has(name) { return :panel_closed(name) }
  for id in ids {
    if not @ever_drawn[name].has(id) { return :not_drawn(id) }
    if @open_panels[name].has(id) { return :already_seated(id) }
    if @served.has(id) { return :already_served(id) }
    for other, members in @open_panels {
      if members.has(id) { return :on_panel(id, other) }
    }

    if @deferrals.get(id) is some(date) and today < date { return :deferred(id, date) }
  }

  none
}

// Returns none for a refusal.
fn Model.execute(edit self, request: Request, today: Date) -> Receipt? {
  if @draw_refusal(request, today) is not none { return none }

  var receipt = Receipt {}
  match request {
    :summon(ids) => {
      if ids.any(id => @summoned.has(id)) { return none }
      @summoned.extend(ids)
    }
    :draw(name, size) => {
      @open(name)
      @trials.push([name])
      receipt.drawn = @draw(name, size, today)
    }
    :draw_for(name, size, other) => {
      @open(name)
      for edit panels in @trials {
        if panels.has(other) { panels.push(name) }
      }

      receipt.drawn = @draw(name, size, today)
    }
    :extend(name, total) => receipt.drawn = @draw(name, total - @ever_drawn[name].size, today)
    :serve(name, ids) if @closed_panels.has(name) => {
      if @serve_refusal(name, ids) is not none { return none }
      @served.extend(ids)
    }
    :excuse(name, ids) | :serve(name, ids) => {
      edit members = @open_panels.get(name) else return none
      if not ids.all(id => members.has(id)) { return none }
      members.retain(id => not ids.has(id))
      if request is :serve(_, _) { @served.extend(ids) }
    }
    :reseat(name, ids) => {
      if @reseat_refusal(name, ids, today) is not none { return none }
      members = @ever_drawn[name].filter(id => @open_panels[name].has(id) or ids.has(id))
      @open_panels[name] = members
      @to_repeat.retain((id, _) => not ids.has(id))
    }
    :defer(deferred, date) => {
      if not @summoned.has(deferred) or @served.has(deferred) { return none }
      if @to_repeat.get(deferred) is some((first_date, name)) and first_date == date {
        return Receipt { taken_off: name }
      }

      if date < today { return none }
      @to_repeat.swap_remove(deferred)
      for name, edit members in @open_panels {
        if members.has(deferred) {
          receipt.taken_off = name
          @to_repeat[deferred] = (date, name)
        }

        members.retain(id => id != deferred)
      }

      @deferrals[deferred] = date
    }
    :close(name) => {
      @closed_panels[name] = try @open_panels.swap_remove(name)
      @to_repeat.retain((_, deferral) => deferral.1 != name)
    }
  }

  receipt
}

fn any_date() -> Date { Date { year: 2027, month: 3, day: 1 + Sim.below(4) } }
fn any_juror() -> JurorId { JurorId("J{Sim.below(7)}") }

fn any_jurors() -> List<JurorId> {
  Set.of(List.filled_by(1 + Sim.below(2), _ => any_juror())).keys()
}

// A request that a log of version 1 could hold. It names one of the latest panels, or the next.
fn any_version_1_request(panel_count: Size) -> Request {
  panel = PanelName("room-{panel_count - Sim.below(3)}")
  match Sim.below(7) {
    0 => :summon(any_jurors())
    1 | 2 => :draw(panel, PanelSize(1 + Sim.below(4)))
    3 => :excuse(panel, any_jurors())
    4 => :defer(any_juror(), any_date())
    5 => :serve(panel, any_jurors())
    else => :close(panel)
  }
}

fn any_request(panel_count: Size) -> Request {
  panel = PanelName("room-{panel_count - Sim.below(3)}")
  other = PanelName("room-{panel_count - Sim.below(5)}")
  match Sim.below(7) {
    0 => :draw_for(panel, PanelSize(1 + Sim.below(2)), other)
    1 => :extend(panel, PanelSize(1 + Sim.below(5)))
    2 => :reseat(panel, any_jurors())
    else => any_version_1_request(panel_count)
  }
}

fn whole_log(term: Term) -> Text {
  var text = "", next: queries.Query? = :log
  while next is some(query) {
    reply = queries.answer(term, query)
    text.add(reply.text)
    next = reply.rest
  }

  text
}

// The date jumps both ways, as a wrong clock's would.
test "a term agrees with the model, is the same after it's saved, and replays from its log" {
  simulate(() => {
    var term = Term("spring"), model = Model {}, sent = List<Request>()
    for step in 0..280 {
      // Every fourth request is one of the last few, sent again.
      today = any_date()
      request = if step % 4 == 3 {
        sim.one_of(sent.last_items(8))
      } else {
        any_request(model.used_names.size)
      }

      sent.push(request)
      before = term
      receipt: Receipt? = term.execute(Command { today, request }) catch refusal {
        expect term == before
        if model.draw_refusal(request, today) is some(expected) { expect refusal == expected }
        if request is :serve(name, ids) { expect refusal == model.serve_refusal(name, ids) }
        if request is :reseat(name, ids) {
          expect refusal == model.reseat_refusal(name, ids, today)
        }

        none
      }

      expect receipt == model.execute(request, today)
      expect term.pool.available(today) == model.available(today)
      for name in model.used_names {
        expect term.pool.panel(name).is_open == model.open_panels.has(name)
        expect term.pool.members(name) == (model.open_panels.get(name) else [])
        expect term.pool.panel(name).drawn == model.ever_drawn[name]
        expect term.pool.eligible(name, today) == model.eligible(name, today)
        expect term.pool.trial(name) == model.trial(name)
      }
    }

    expect bytes.try_decode<Term>(bytes.encode(term)) == term
    expect replay.replay("spring", whole_log(term)) == term
  })
}

// These are saved as a Pool and a Term were in version 1, before there was late service, but have
// none of their claims.
data JurorV1 { place: pool.Place, deferred_to: Date? = none }
data PanelV1 { drawn: List<JurorId>, is_open: Bool }
data LoosePoolV1 { seed: Seed, jurors: Map<JurorId, JurorV1>, panels: Map<PanelName, PanelV1> }
data LooseTermV1 { pool: LoosePoolV1, log: List<Entry>, log_weight: Int }

LooseTermV1 is Bytes

// These are saved as a Pool and a Term are now.
data LoosePool {
  seed: Seed,
  jurors: Map<JurorId, pool.Juror>,
  panels: Map<PanelName, pool.Panel> = Map(),
  extension_count: Int = 0,
}

data LooseTerm { pool: LoosePool, log: List<Entry>, log_weight: Int }

LooseTerm is Bytes {
  is_saved = true
  version = 2

  fn upgrade(take old: LooseTermV1) -> LooseTerm { in_version_2(old) }
}

fn in_version_2(saved: LooseTermV1) -> LooseTerm {
  var loose = LoosePool { seed: saved.pool.seed, jurors: Map() }
  for id, juror in saved.pool.jurors {
    loose.jurors[id] = pool.Juror { place: juror.place, deferred_to: juror.deferred_to }
  }

  for name, panel in saved.pool.panels {
    loose.panels[name] = pool.Panel { drawn: panel.drawn, is_open: panel.is_open }
  }

  LooseTerm { pool: loose, log: saved.log, log_weight: saved.log_weight }
}

fn saved_as_version_1(term: Term) -> List<u8> {
  var saved = LoosePoolV1 { seed: term.pool.seed, jurors: Map(), panels: Map() }
  for id, juror in term.pool.jurors {
    saved.jurors[id] = JurorV1 { place: juror.place, deferred_to: juror.deferred_to }
  }

  for name, panel in term.pool.panels {
    saved.panels[name] = PanelV1 { drawn: panel.drawn, is_open: panel.is_open }
  }

  bytes.encode(LooseTermV1 { pool: saved, log: term.log, log_weight: term.log_weight })
}

test "a term that was saved before there was late service loads as if this build had made it" {
  simulate(() => {
    var term = Term("spring")
    for _ in 0..120 {
      request = any_version_1_request(term.pool.panels.size)

      // This is late service, which was refused then.
      if request is :serve(name, _) and term.pool.panels.get(name)?.is_open == false { continue }
      _ = term.execute(Command { today: any_date(), request }) catch _ {}
    }

    // Version 1 didn't save which panel a deferral took a juror off.
    var expected = bytes.try_decode<LooseTerm>(bytes.encode(term)) else panic("it doesn't load")
    for _, edit juror in expected.pool.jurors { juror.taken_off = none }
    loaded = bytes.try_decode<Term>(saved_as_version_1(term)) else panic("it doesn't load")
    expect loaded == bytes.try_decode<Term>(bytes.encode(expected))
  })
}

test "a saved term isn't loaded with a juror on a closed or missing panel, or a wrong weight" {
  (name, is_open, log_weight, is_loaded) = each(
    ("lee", true, 0, true),
    ("lee", false, 0, false),
    ("cho", true, 0, false),
    ("lee", true, 1, false),
  )
  var saved = LoosePoolV1 { seed: "spring", jurors: Map(), panels: Map() }
  saved.jurors["A"] = JurorV1 { place: :on_panel(PanelName(name)) }
  saved.panels["lee"] = PanelV1 { drawn: ["A"], is_open }
  version_1 = LooseTermV1 { pool: saved, log: [], log_weight }
  encoded = each(bytes.encode(in_version_2(version_1)), bytes.encode(version_1))
  expect (bytes.try_decode<Term>(encoded) is not none) == is_loaded
}

test "a saved term isn't loaded with a missing trial, or a wrong count of extensions" {
  (first_of_trial, extension_count, is_loaded) =
    each(("lee", 0, true), ("kim", 0, false), ("lee", 1, false))
  var saved = LoosePool { seed: "spring", jurors: Map(), extension_count }
  saved.panels["lee"] = pool.Panel { drawn: [] }
  saved.panels["lee-2"] = pool.Panel { drawn: [], first_of_trial: PanelName(first_of_trial) }
  encoded = bytes.encode(LooseTerm { pool: saved, log: [], log_weight: 0 })
  expect (bytes.try_decode<Term>(encoded) is not none) == is_loaded
}
