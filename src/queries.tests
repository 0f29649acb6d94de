import ./term { Command }

fn summon(edit term: Term, number: Int) {
  today = Date { year: 2027, month: 3, day: 1 }
  _ = term.execute(Command { today, request: :summon([JurorId("J{number}")]) })
}

test "a long log comes in parts, and ends where it did when it was asked for" {
  var term = Term("spring"), expected = "OK 5000\n"
  for number in 1..=5_000 {
    summon(edit term, number)
    expected.add("{number} 2027-03-01 SUMMON J{number}\n")
  }

  var parts = List<Text>(), next: Query? = :log
  while next is some(query) {
    reply = answer(term, query)
    parts.push(reply.text)
    next = reply.rest
    summon(edit term, 5_000 + parts.size)
  }

  expect parts.size == 4
  expect parts.join("") == expected
}
