// Going on with a term that an earlier build saved.
import codec
import server/scenarios { start, write_file }
import ../main {
  expect_replies, replay_log, report_of, restart_after, send, sent_log, without_server,
}
import ./snapshots

with scenarios

fn with_saved_term(base64: Str, scenario: fn()) {
  without_server(() => {
    snapshot = codec.from_base64(base64.replace("\n", "")) else panic("that isn't base 64")
    write_file("data/state_machine.0", "\n{"-".repeat(62)}\n")
    write_file("data/state_machine.1", snapshot)
    start([])
    scenario()
  })
}

test "a jury can be recorded for a panel that was closed before there was late service" {
  with_saved_term(snapshots.before_late_service, () => {
    expect_replies("clerk", [("SERVE lee D", "ERR not-on-panel D"), ("SERVE lee G", "OK")])

    restart_after(each(:shutdown, :power_cut))
    expect_replies("after", [("SERVE lee G", "ERR already-served G"), ("SERVE lee C", "OK")])
    expect report_of(sent_log()) == "lee G C B D F\nMATCH: 1 panel from 6 requests\n"
  })
}

test "a trial can go on from a term that was saved before late service" {
  with_saved_term(snapshots.before_late_service, () => {
    expect_replies("clerk", [("DRAW lee-2 2 FOR lee", "OK E A"), ("EXTEND lee-2 3", "OK H")])
    expect report_of(sent_log()) == "lee G C B D F\nlee-2 E A H\nMATCH: 2 panels from 6 requests\n"
  })
}

test "each panel from before there were trials is a trial by itself" {
  with_saved_term(snapshots.before_trials, () => {
    expect_replies("clerk", [("TRIAL lee", "OK lee"), ("EXTEND lee 5", "OK A F")])

    restart_after(each(:shutdown, :power_cut))
    expect send("after", "DRAW cho-2 2 FOR cho") == "OK D C"
    expect report_of(sent_log())
      == "lee G C B A F\ncho E A\ncho-2 D C\nMATCH: 3 panels from 7 requests\n"
  })
}

test "a juror can be put back on a panel from before there were trials" {
  with_saved_term(snapshots.before_trials, () => {
    expect_replies("clerk", [("RESEAT lee C", "OK"), ("MEMBERS lee", "OK G C B")])
    expect replay_log(sent_log()).exit_code == 0
  })
}

test "a juror can be put back on a panel from before there was RESEAT" {
  with_saved_term(snapshots.before_reseating, () => {
    expect send("clerk", "RESEAT lee G") == "OK"
    expect_replies("clerk", [("MEMBERS lee", "OK G B"), ("DRAW cho 2", "OK E A")])
    expect report_of(sent_log()) == "lee G C B\ncho E A\nMATCH: 2 panels from 5 requests\n"
  })
}

test "a term from before ERR carriage-return keeps a juror called SUMMON, and takes repeats" {
  with_saved_term(snapshots.before_carriage_return, () => {
    expect_replies("clerk", [
      ("SERVE lee G", "ERR already-served G"),
      ("JUROR SUMMON", "OK available"),
      ("DEFER C 2099-03-01", "OK off-panel lee"),
      ("DEFER C 2099-03-01", "OK off-panel lee"),
    ])

    expect report_of(sent_log()).lines().last() == "MATCH: 1 panel from 6 requests"
  })
}
