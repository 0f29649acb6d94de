const log: Str = """
  OK 5
  1 2027-03-01 SUMMON A B C D E F G H
  2 2027-03-01 DRAW lee 3 = G C B
  3 2027-03-01 DEFER E 2027-03-08
  4 2027-03-01 EXCUSE lee B
  5 2027-03-07 DRAW cho 2 = B A

  """

test "a true log gives its panels again, with either kind of line ending" {
  term = replay("spring", log.replace("\n", each("\n", "\r\n")))
  expect term.pool.panels.values().map(panel => panel.drawn.join("")) == ["GCB", "BA"]
}

expect replay("spring", log.replace("lee B", "lee\rB")) == replay("spring", log)
expect replay("spring", "OK 0\n").log.is_empty()
expect replay("autumn", log) fails Discrepancy.other_panel(2, ["E", "C", "A"])

test "a log that was altered is caught" {
  alterations: List<(Str, Str, Discrepancy)> = [
    ("= G C B", "= C G B", :other_panel(2, ["G", "C", "B"])),
    ("= G C B", "= G C", :other_panel(2, ["G", "C", "B"])),
    (" = G C B", "", :other_panel(2, ["G", "C", "B"])),
    ("2027-03-07", "2027-03-08", :other_panel(5, ["E", "B"])),
    ("EXCUSE lee B", "EXCUSE lee B = A", :other_panel(4, [])),
    ("EXCUSE lee B", "EXCUSE lee A", :refused(4, :not_on_panel("A"))),
    ("EXCUSE lee B", "AVAILABLE", :unreadable(4)),
    ("3 2027", "4 2027", :unreadable(3)),
    ("4 2027-03-01 EXCUSE lee B\n", "", :incomplete),
  ]
  for (before, after, expected) in alterations {
    _ = replay("spring", log.replace(before, after)) catch found {
      expect found == expected
      continue
    }

    panic("the log was accepted with {after} in place of {before}")
  }
}

test "a log that was cut short anywhere is caught" {
  expect replay("spring", log.first_bytes(each(0..log.size))) fails Discrepancy.incomplete
}
