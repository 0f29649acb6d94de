import ./names { JurorId }

fn has_no_repeats(ids: [JurorId]) -> Bool { Set.of(ids).size == ids.size }

// The protocol refuses a list of jurors that's empty or has repeats, so no entry holds one.
fn could_be_logged(entry: Entry) -> Bool {
  has_no_repeats(entry.drawn) and match entry.command.request {
    :summon(ids) | :excuse(_, ids) | :serve(_, ids) | :reseat(_, ids) =>
      ids.size > 0 and has_no_repeats(ids)
    :draw(_, _) | :draw_for(_, _, _) | :extend(_, _) | :defer(_, _) | :close(_) => true
  }
}

test "an entry reads back as it was written" (number: Size, entry: Entry) {
  if could_be_logged(entry) { expect parse(number, format(number, entry)) == entry }
}

test "no line makes the parser panic" (line: Text) { _ = parse(1, "1 2027-03-01 {line}") }
