// Terms that were saved before a closed panel remembered who was still on it. Their logs have
// what's needed to work that out.
import bytes { Bytes }
import ./names { JurorId, PanelName }
import ./pool { Pool }
import ./promises
import ./term { Entry }

pub type TermV1 {
  pub readonly pool: Pool,
  pub readonly log: List<Entry> = [],
  pub readonly log_weight: Int = 0,
}
  claim @log_weight == promises.weight_of(@log)
  claim @pool.extension_count == @log.count(entry => entry.command.request is :extend(_, _))

pub TermV1 is Bytes

// The jurors who were excused, deferred or recorded as serving while their panel was open. Running
// the log's draws again would tell us too, but could keep the server down for minutes.
pub fn early_leavers(log: [Entry]) -> Set<(PanelName, JurorId)> {
  var leavers = Set<(PanelName, JurorId)>()
  var latest_panels = Map<JurorId, PanelName>(), closed = Set<PanelName>()
  for entry in log {
    match entry.command.request {
      :summon(_) => {}
      :draw(name, _) => for id in entry.drawn { latest_panels[id] = name }

      // These logs have no SERVE on a closed panel.
      :excuse(name, ids) | :serve(name, ids) => for id in ids { leavers.add((name, id)) }
      :defer(id, _) => if latest_panels.get(id) is some(name) and not closed.has(name) {
        leavers.add((name, id))
      }
      :close(name) => closed.add(name)
      :draw_for(_, _, _) | :extend(_, _) | :reseat(_, _) => {}  // These logs have none.
    }
  }

  leavers
}
