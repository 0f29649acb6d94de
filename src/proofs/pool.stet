part of pool

// No clerk is shown a juror whom another panel's clerk is shown too.
pub proof fn nobody_is_on_two_panels(pool: Pool, first: PanelName, second: PanelName) {
  require first != second, pool.panels.has(first), pool.panels.has(second)

  claim every id in pool.members(first) { not pool.members(second).has(id) }
}

proof fn opening_repeats_nobody(
  before: Pool,
  after: Pool,
  name: PanelName,
  other: PanelName?,
  drawn: [JurorId],
) {
  require not before.panels.has(name), only_opened(before, after, name, other, drawn)
  require drawn.all_distinct(id => id)
  require if other is some(asked) {
    every id in drawn { not before.was_drawn_for(id, asked) }
  }

  claim if before.trials_have_no_repeats() { after.trials_have_no_repeats() }

  prove every earlier, _ in before.panels { after.trial_of(earlier) == before.trial_of(earlier) }
  prove every earlier, panel in before.panels {
    if before.trial_of(earlier) == after.trial_of(name) {
      every id in drawn { not panel.drawn.has(id) }
    }
  }
}

proof fn extending_repeats_nobody(before: Pool, after: Pool, name: PanelName, drawn: [JurorId]) {
  require only_extended(before, after, name, drawn), drawn.all_distinct(id => id)
  require every id in drawn { not before.was_drawn_for(id, name) }

  claim if before.trials_have_no_repeats() { after.trials_have_no_repeats() }

  prove every other: PanelName { after.trial_of(other) == before.trial_of(other) }
  prove every other, panel in before.panels {
    if before.trial_of(other) == before.trial_of(name) {
      every id in drawn { not panel.drawn.has(id) }
    }
  }

  prove every id: JurorId {
    after.panels[name].drawn.has(id) == (before.panels[name].drawn.has(id) or drawn.has(id))
  }
}
