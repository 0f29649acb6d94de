// One term of court, which is all that the server saves.
part proofs/term

import bytes { Bytes }
import time { Date }
import ./names { JurorId, PanelName, Seed }
import ./pool { PanelSize, Pool }
import ./promises
import ./refusal { Refusal }

// The log is kept in memory, and takes no more entries once its weight reaches this.
const max_log_weight = 1_000_000

// A request that changes the pool.
pub type Request =
  | summon(jurors: List<JurorId>)
  | draw(panel: PanelName, size: PanelSize)
  | excuse(panel: PanelName, jurors: List<JurorId>)
  | defer(juror: JurorId, date: Date)
  | serve(panel: PanelName, jurors: List<JurorId>)
  | close(panel: PanelName)
  | draw_for(panel: PanelName, size: PanelSize, other: PanelName)
  | extend(panel: PanelName, total: PanelSize)
  | reseat(panel: PanelName, jurors: List<JurorId>)

// A request with the court's date when it was read. The rules never read the clock, so a command
// gives the same result whenever it's run again.
pub data Command { today: Date, request: Request }

pub Command is Bytes

// A command that was carried out, and the jurors that it drew.
pub data Entry { command: Command, drawn: List<JurorId> }

// What the clerk is told of a command that was carried out.
pub data Receipt {
  drawn: List<JurorId> = [],
  taken_off: PanelName? = none,  // the open panel that a deferral took its juror off, now or before
}

// The whole reply.
pub fn Receipt.line(self) -> Text {
  claim result.bytes == promises.reply_to(self)

  if @taken_off is some(name) { "OK off-panel {name}\n" } else { "OK{names.listed(@drawn)}\n" }
}

// One for the entry, and one for each juror that it lists.
fn Entry.weight(self) -> Int {
  listed = match @command.request {
    :summon(jurors) | :excuse(_, jurors) | :serve(_, jurors) | :reseat(_, jurors) => jurors.size
    :draw(_, _) | :draw_for(_, _, _) | :extend(_, _) => @drawn.size
    :defer(_, _) | :close(_) => 0
  }

  1 + listed
}

// The state machine's own log is dropped at each snapshot, so the term keeps one for a challenge.
pub type Term { pub readonly pool: Pool, pub readonly log: List<Entry> = [], log_weight: Int = 0 }
  claim @log_weight == promises.weight_of(@log)
  claim @pool.extension_count == @log.count(entry => entry.command.request is :extend(_, _))

  // An entry is never changed or removed.
  claim every method {
    @log.size >= old @log.size and @log[..old @log.size] == old @log
  }

  claim every method {
    if (old @pool).panels_match_places() { @pool.panels_match_places() }
  }

  // No juror is ever drawn twice for one trial.
  claim every method {
    if (old @pool).trials_have_no_repeats() { @pool.trials_have_no_repeats() }
  }

  // Draws are numbered in the order that they're logged.
  claim every method {
    @pool.draw_count() - promises.draws_in(@log)
      == (old @pool).draw_count() - promises.draws_in(old @log)
  }

pub Term is Bytes {
  is_saved = true
  version = 2

  fn upgrade(take old: TermV1) -> Term {
    claim result.log == old.log and pool.differs_only_in_released(old.pool, result.pool)
    claim if old.pool.panels_match_places() { result.pool.panels_match_places() }
    claim if old.pool.trials_have_no_repeats() { result.pool.trials_have_no_repeats() }

    upgraded = pool.with_released(old.pool, old.log)
    Term { pool: upgraded, log: old.log, log_weight: old.log_weight }
  }
}

// A term that was saved before there was late service.
type TermV1 { pool: Pool, log: List<Entry> = [], log_weight: Int = 0 }
  claim @log_weight == promises.weight_of(@log)
  claim @pool.extension_count == @log.count(entry => entry.command.request is :extend(_, _))

pub TermV1 is Bytes

pub fn Term.new(seed: Seed) -> Term {
  claim result.pool.seed == seed and result.log.is_empty()
  claim result.pool.jurors.is_empty() and result.pool.panels.is_empty()
  claim result.pool.panels_match_places() and result.pool.trials_have_no_repeats()
  claim result.pool.draw_count() == 0

  Term { pool: Pool(seed) }
}

// Carries out a command and logs it.
pub fn Term.execute(edit self, command: Command) -> Receipt {
  // The other claims only cover calls that return, and a panic or a hang here stops every clerk.
  claim never panics
  claim terminates

  // A valid command is carried out, and any other is refused for a reason that's true.
  claim if promises.is_full(old @log) {
    fails Refusal.log_full
  } else if promises.is_valid(old @pool, command) {
    succeeds and promises.is_outcome(old @pool, command, result.drawn, @pool)
  } else {
    fails Refusal(reason) and promises.is_true_reason(old @pool, command, reason)
  }

  claim if fails { identical(self, old self) }
  claim if succeeds { @log == old @log + [Entry { command, drawn: result.drawn }] }
  claim if succeeds {
    result.taken_off
      == if command.request is :defer(id, date) { (old @pool).taken_off_by(id, date) } else { none }
  }

  // Whatever the command, it only draws jurors who may be drawn on its date. This and the last two
  // claims rule out harm without going through promises.stet, so a slip there can't hide it.
  claim if succeeds {
    every id in result.drawn {
      (old @pool).jurors.get(id) is some(juror) and pool.may_be_drawn(juror, command.today)
    }
  }

  // `is_outcome` has a draw's size, but would allow one juror to be counted twice.
  claim if succeeds { result.drawn.all_distinct(id => id) }

  // Whatever the command, a juror is only recorded as serving for a panel that drew them, and never
  // while they're on another.
  claim every id: JurorId {
    if @pool.place_of(id) == :served and (old @pool).place_of(id) != :served {
      command.request is :serve(name, ids)
        and ids.has(id)
        and (if (old @pool).place_of(id) is some(:on_panel(current)) { current == name })
        and @pool.panels.get(name) is some(panel)
        and if (old @pool).panels_match_places() { panel.drawn.has(id) }
    }
  }

  // Whatever the command, a juror only joins a panel that has drawn them, and never from another
  // panel, after serving or before their deferral date.
  claim every id: JurorId {
    if @pool.place_of(id) is some(:on_panel(name)) and (old @pool).place_of(id) != :on_panel(name) {
      @pool.panels.get(name) is some(panel)
        and panel.drawn.has(id)
        and (old @pool).jurors.get(id) is some(was)
        and pool.may_be_drawn(was, command.today)
    }
  }

  if @log_weight >= max_log_weight { fail Refusal.log_full }

  var receipt = Receipt {}
  match command.request {
    :summon(jurors) => @pool.summon(jurors)
    :draw(panel, size) => receipt.drawn = @pool.draw(panel, size, none, command.today)
    :draw_for(panel, size, other) => receipt.drawn = @pool.draw(panel, size, other, command.today)
    :extend(panel, total) => receipt.drawn = @pool.extend(panel, total, command.today)
    :excuse(panel, jurors) => @pool.excuse(panel, jurors)
    :reseat(panel, jurors) => @pool.reseat(panel, jurors, command.today)
    :defer(juror, date) => receipt.taken_off = @pool.defer(juror, date, command.today)
    :serve(panel, jurors) => @pool.serve(panel, jurors)
    :close(panel) => @pool.close(panel)
  }

  entry = Entry { command, drawn: receipt.drawn }
  @log_weight += entry.weight()
  @log.push(entry)
  receipt
}
