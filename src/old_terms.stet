// Upgrades the pool of a version 1 term, whose closed panels don't say whom they released. This is
// part of pool because no other module can build a Pool.
part of pool

import ./term { Entry }

// A closed panel released everyone who was drawn for it and didn't leave early.
pub fn with_released(saved: Pool, log: [Entry]) -> Pool {
  claim differs_only_in_released(saved, result)
  claim if saved.panels_match_places() { result.panels_match_places() }
  claim if saved.trials_have_no_repeats() { result.trials_have_no_repeats() }

  leavers = early_leavers(log)
  var panels = saved.panels
  for name, edit panel in panels {
    if not panel.is_open {
      panel.released = Set.of(panel.drawn.filter(id => not leavers.has((name, id))))
    }
  }

  Pool { ..saved, panels }
}

pub spec fn differs_only_in_released(before: Pool, after: Pool) -> Bool {
  after.seed == before.seed
    and identical(after.jurors, before.jurors)
    and after.extension_count == before.extension_count
    and after.panels.keys() == before.panels.keys()
    and every name, was in before.panels {
      after.panels.get(name) is some(now)
        and now.drawn == was.drawn
        and now.is_open == was.is_open
        and now.first_of_trial == was.first_of_trial
    }
}

// The jurors who were excused, deferred or recorded as serving while their panel was open. Running
// the log's draws again would tell us too, but could keep the server down for minutes.
fn early_leavers(log: [Entry]) -> Set<(PanelName, JurorId)> {
  var leavers = Set<(PanelName, JurorId)>()
  var latest_panels = Map<JurorId, PanelName>(), closed = Set<PanelName>()
  for entry in log {
    match entry.command.request {
      :summon(_) => {}
      :draw(name, _) => for id in entry.drawn { latest_panels[id] = name }

      // These logs have no SERVE on a closed panel.
      :excuse(name, ids) | :serve(name, ids) => for id in ids { leavers.add((name, id)) }
      :defer(id, _) => if latest_panels.get(id) is some(name) and not closed.has(name) {
        leavers.add((name, id))
      }
      :close(name) => closed.add(name)
      :draw_for(_, _, _) | :extend(_, _) | :reseat(_, _) => {}  // These logs have none.
    }
  }

  leavers
}
