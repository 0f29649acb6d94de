import codec

const eight: List<JurorId> = ["A", "B", "C", "D", "E", "F", "G", "H"]

// These orders came from Python's hashlib. Don't change them, since past terms depend on them.
test "the order is that of the tickets' SHA-256 digests" {
  expect pick("spring", 1, eight, 8).join("") == "GCBDFHEA"
  expect pick("spring", 2, eight, 8).join("") == "EBAHGCDF"
  expect pick("autumn", 1, eight, 3).join("") == "ECA"
}

// So did these. A list of more than 20 is sorted by other code than a short one.
test "a large pool is ranked in the same way" {
  candidates = List.filled_by(1_000, number => JurorId("J{number}"))
  expect pick("spring", 12, candidates, 6).join(" ") == "J32 J86 J87 J157 J818 J686"
  expect codec.hex(sha256.sha256(pick("spring", 12, candidates, 1_000).join(" ")))
    == "e0e0c8a03512a8044ec8d869d2e621ce5c8e5944a0d3833e131d764f17fa4d2e"
}

test "the order of the summons doesn't matter" (seed: Seed, draw_number: u16) {
  expect pick(seed, draw_number, eight.reversed(), 5) == pick(seed, draw_number, eight, 5)
}

// Each juror should be on 1,000 of these panels, with a standard deviation of 27.
test "every juror is drawn about equally often" {
  var counts = Map<JurorId, Int>()
  for draw_number in 1..=4_000 {
    for id in pick("spring", draw_number, eight, 2) { counts.increment(id) }
  }

  expect counts.size == 8 and counts.all((_, count) => 900 <= count <= 1_100)
}
