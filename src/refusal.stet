import time { Date }
import ./names { JurorId, PanelName }

// Why a well-formed request was refused. A refused request changes nothing.
pub type Refusal =
  | already_summoned(JurorId)
  | no_such_juror(JurorId)
  | too_few(available: Size)
  | panel_exists(PanelName)
  | no_such_panel(PanelName)
  | panel_closed(PanelName)
  | already_drawn(count: Size)
  | not_on_panel(JurorId)
  | already_served(JurorId)
  | on_panel(JurorId, PanelName)
  | not_drawn(JurorId)
  | already_seated(JurorId)
  | deferred(JurorId, Date)
  | date_past
  | pool_full
  | log_full

// The words that follow ERR in the reply.
pub fn Refusal.words(self) -> Text {
  match self {
    :already_summoned(id) => "already-summoned {id}"
    :no_such_juror(id) => "no-such-juror {id}"
    :too_few(available) => "too-few {available}"
    :panel_exists(name) => "panel-exists {name}"
    :no_such_panel(name) => "no-such-panel {name}"
    :panel_closed(name) => "panel-closed {name}"
    :already_drawn(count) => "already-drawn {count}"
    :not_on_panel(id) => "not-on-panel {id}"
    :already_served(id) => "already-served {id}"
    :on_panel(id, name) => "on-panel {id} {name}"
    :not_drawn(id) => "not-drawn {id}"
    :already_seated(id) => "already-seated {id}"
    :deferred(id, date) => "deferred {id} {date}"
    :date_past => "date-past"
    :pool_full => "pool-full"
    :log_full => "log-full"
  }
}
