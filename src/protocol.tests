const today = Date { year: 2027, month: 3, day: 1 }

const commands: List<Text> = [
  "SUMMON A B", "DRAW lee 3", "DRAW cho 3 FOR lee", "EXTEND lee 5", "EXCUSE lee A", "RESEAT lee A",
  "DEFER A 2027-03-02", "SERVE lee A", "CLOSE lee", "PANEL lee", "MEMBERS lee", "JUROR A",
  "TRIAL lee", "AVAILABLE", "AVAILABLE lee", "SEED", "LOG",
]

// These each get another refusal.
const slips: List<Text> = [
  "SUMMON", "CLOSE lee cho", "SUMMON A é", "SUMMON A A", "DRAW = 1", "DRAW lee 0", "DEFER A 1",
]

// The words after ERR, or none if the line is read.
fn fault_in(line: Str) -> Text? {
  _ = parse(line, today) catch fault { return fault.words() }
  none
}

test "no two commands that are joined by a carriage return are read as one" {
  for first in commands + slips {
    for second in commands + slips {
      expect (first, second, fault_in("{first}\r{second}")) == (first, second, "carriage-return")
    }

    expect fault_in("HELLO\r{first}") == "unknown-command"
  }
}

test "a gap counts as a space, unless it's between two words and ends with a carriage return" {
  margin = each("", " ", "\r", "\t\r\r")
  gap = each(" ", "\t", "\r", "\r ", "\r\t", " \r", "\t\r", "\r\r", "\r \r", " \r\r ")
  for plain in commands + slips {
    words = plain.words().list()
    for at in 1..=words.size {
      line = "{margin}{words[..at].join(" ")}{gap}{words[at..].join(" ")}{margin}"
      if at < words.size and gap.ends_with("\r") {
        expect (line, fault_in(line)) == (line, "carriage-return")
      } else if fault_in(plain) is some(fault) {
        expect fault_in(line) == fault
      } else {
        expect parse(line, today) == parse(plain, today)
      }
    }
  }
}
