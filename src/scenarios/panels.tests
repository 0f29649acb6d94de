// Drawing a panel, sending its jurors back and closing it.
import tasks
import server/scenarios
import ../main { send, summon_eight, with_server }

with scenarios

test "a draw gives exactly the number asked for, or is refused and affects no later draw" {
  with_server(() => {
    summon_eight()
    expect send("clerk", "DRAW lee 3") == "OK G C B"
    expect send("clerk", "DRAW lee 3") == "ERR panel-exists lee"
    expect send("clerk", "DRAW cho 6") == "ERR too-few 5"
    expect send("clerk", "DRAW cho 9223372036854775807") == "ERR too-few 5"
    expect send("clerk", "PANEL cho") == "ERR no-such-panel cho"
    expect send("clerk", "AVAILABLE") == "OK 5"
    expect send("clerk", "DRAW cho 5") == "OK E A H D F"
    expect send("clerk", "DRAW day 1") == "ERR too-few 0"
    expect send("clerk", "JUROR C") == "OK on-panel lee"
    expect send("clerk", "PANEL lee") == "OK open G C B"
  })
}

test "clerks who draw at once get the same panels as if they had taken turns" {
  with_server(() => {
    summon_eight()
    replies = simulate(only: [], () => tasks.map_index(3, i => send("c{i}", "DRAW room-{i} 3")))
    expect replies.sorted() == ["ERR too-few 2", "OK E A H", "OK G C B"]
  })
}

test "those who are sent back or not chosen are drawn again, and those who serve aren't" {
  with_server(() => {
    summon_eight()
    expect send("clerk", "DRAW lee 4") == "OK G C B D"
    expect send("clerk", "EXCUSE lee C") == "OK"
    expect send("clerk", "SERVE lee B D") == "OK"
    expect send("clerk", "MEMBERS lee") == "OK G"
    expect send("clerk", "CLOSE lee") == "OK"
    expect send("clerk", "MEMBERS lee") == "OK"
    expect send("clerk", "PANEL lee") == "OK closed G C B D"
    expect send("clerk", "JUROR B") == "OK served"
    expect send("clerk", "DRAW cho 7") == "ERR too-few 6"
    expect send("clerk", "DRAW cho 6") == "OK E A H G C F"
  })
}

test "a panel has no say over a juror who has left it for another" {
  with_server(() => {
    summon_eight()
    expect send("first", "DRAW lee 3") == "OK G C B"
    expect send("first", "EXCUSE lee B") == "OK"
    expect send("second", "DRAW cho 2") == "OK E B"
    expect send("first", "EXCUSE lee G B") == "ERR not-on-panel B"
    expect send("first", "SERVE lee G B") == "ERR not-on-panel B"
    expect send("first", "MEMBERS lee") == "OK G C"
    expect send("first", "CLOSE lee") == "OK"
    expect send("second", "MEMBERS cho") == "OK E B"
    expect send("first", "CLOSE lee") == "ERR panel-closed lee"
    expect send("first", "DRAW lee 1") == "ERR panel-exists lee"
  })
}

test "when a juror is excused and chosen at once, only one of those happens" {
  with_server(() => {
    summon_eight()
    expect send("clerk", "DRAW lee 1") == "OK G"
    replies =
      simulate(only: [], () => tasks.map(["EXCUSE", "SERVE"], verb => send(verb, "{verb} lee G")))
    expect replies.sorted() == ["ERR not-on-panel G", "OK"]
    expect send("clerk", "JUROR G") == if replies[0] == "OK" { "OK available" } else { "OK served" }
  })
}
