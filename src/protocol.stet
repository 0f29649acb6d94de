// Parses a clerk's line. README.md lists the commands.
import time { Date }
import ./names { JurorId, PanelName }
import ./pool { PanelSize }
import ./queries { Query }
import ./term { Request }

pub type Message = request(Request) | query(Query)

// Why a line couldn't be parsed.
pub type Malformed =
  | unknown_command
  | carriage_return
  | wrong_arguments
  | bad_juror
  | bad_panel
  | bad_size
  | bad_date
  | repeated_juror(JurorId)

// The words that follow ERR in the reply.
pub fn Malformed.words(self) -> Text {
  match self {
    :unknown_command => "unknown-command"
    :carriage_return => "carriage-return"
    :wrong_arguments => "wrong-arguments"
    :bad_juror => "bad-juror"
    :bad_panel => "bad-panel"
    :bad_size => "bad-size"
    :bad_date => "bad-date"
    :repeated_juror(id) => "repeated-juror {id}"
  }
}

pub fn parse(line: Str, today: Date) -> Message {
  claim never panics
  claim terminates

  // Two commands that are joined by just a carriage return are never read as one.
  claim if is_joined(line.bytes) { fails }

  // Any other line is read as a request or a query just when its words ask for that.
  claim if not is_joined(line.bytes) {
    if parse_words(line, today) returns message { succeeds and result == message } else { fails }
  }

  if has_return_before_word(line.trim_start())
      and line.words().first() is some(word)
      and is_command(word) {
    fail Malformed.carriage_return
  }

  parse_words(line, today)
}

fn has_return_before_word(text: [u8]) -> Bool {
  for at in 1..text.size {
    if text[at - 1] == '\r' and not text[at].is_space() { return true }
  }

  false
}

// Reads a line however its words are spaced.
pub fn parse_words(line: Str, today: Date) -> Message {
  claim never panics
  claim terminates

  // A line is read as a request just when it asks for that request.
  claim if succeeds and result is :request(request) { asks_for(line.bytes.word_list(), request) }
  claim if succeeds and result is :request(request) { is_well_formed(request) }
  claim every request: Request {
    if asks_for(line.bytes.word_list(), request) { succeeds and result == :request(request) }
  }

  // So is a query, and one that depends on the date is asked for today.
  claim if succeeds and result is :query(query) { asks_about(line.bytes.word_list(), today, query) }
  claim every query: Query {
    if asks_about(line.bytes.word_list(), today, query) { succeeds and result == :query(query) }
  }

  words = line.words().list()
  match words {
    ["SUMMON", _, ..] => :request(:summon(parse_jurors(words[1..])))
    ["DRAW", panel, size] => :request(:draw(parse_panel(panel), parse_size(size)))
    ["DRAW", panel, size, "FOR", other] =>
      :request(:draw_for(parse_panel(panel), parse_size(size), parse_panel(other)))
    ["EXTEND", panel, total] => :request(:extend(parse_panel(panel), parse_size(total)))
    ["EXCUSE", panel, _, ..] => :request(:excuse(parse_panel(panel), parse_jurors(words[2..])))
    ["RESEAT", panel, _, ..] => :request(:reseat(parse_panel(panel), parse_jurors(words[2..])))
    ["DEFER", id, date] => :request(:defer(parse_juror(id), parse_date(date)))
    ["SERVE", panel, _, ..] => :request(:serve(parse_panel(panel), parse_jurors(words[2..])))
    ["CLOSE", panel] => :request(:close(parse_panel(panel)))
    ["SEED"] => :query(:seed)
    ["AVAILABLE"] => :query(:available(today))
    ["AVAILABLE", panel] => :query(:eligible(parse_panel(panel), today))
    ["JUROR", id] => :query(:juror(parse_juror(id), today))
    ["PANEL", panel] => :query(:panel(parse_panel(panel)))
    ["MEMBERS", panel] => :query(:members(parse_panel(panel)))
    ["TRIAL", panel] => :query(:trial(parse_panel(panel)))
    ["LOG"] => :query(:log)
    [word, ..] if is_command(word) => fail Malformed.wrong_arguments
    else => fail Malformed.unknown_command
  }
}

// A carriage return comes straight before a word that isn't the line's first.
spec fn is_joined(line: [u8]) -> Bool {
  any at in 1..line.size {
    line[at - 1] == '\r'
      and not line[at].is_space()
      and any earlier in 0..at { not line[earlier].is_space() }
  }
}

// README.md's table of the requests that change the pool.
pub spec fn asks_for(words: [[u8]], request: Request) -> Bool {
  match request {
    :summon(ids) => words.size > 1 and words[0] == "SUMMON" and lists(words[1..], ids)
    :draw(panel, size) => words.size == 3
      and words[0] == "DRAW"
      and words[1] == panel
      and words[2].parse_digits(10) == size
    :draw_for(panel, size, other) => words.size == 5
      and words[0] == "DRAW"
      and words[1] == panel
      and words[2].parse_digits(10) == size
      and words[3] == "FOR"
      and words[4] == other
    :extend(panel, total) => words.size == 3
      and words[0] == "EXTEND"
      and words[1] == panel
      and words[2].parse_digits(10) == total
    :excuse(panel, ids) =>
      words.size > 2 and words[0] == "EXCUSE" and words[1] == panel and lists(words[2..], ids)
    :reseat(panel, ids) =>
      words.size > 2 and words[0] == "RESEAT" and words[1] == panel and lists(words[2..], ids)
    :defer(id, date) => words.size == 3
      and words[0] == "DEFER"
      and words[1] == id
      and time.parsed_date(words[2]) == date
    :serve(panel, ids) =>
      words.size > 2 and words[0] == "SERVE" and words[1] == panel and lists(words[2..], ids)
    :close(panel) => words.size == 2 and words[0] == "CLOSE" and words[1] == panel
  }
}

// README.md's table of the requests that only read.
spec fn asks_about(words: [[u8]], today: Date, query: Query) -> Bool {
  match query {
    :seed => words.size == 1 and words[0] == "SEED"
    :available(day) => words.size == 1 and words[0] == "AVAILABLE" and day == today
    :eligible(name, day) =>
      words.size == 2 and words[0] == "AVAILABLE" and words[1] == name and day == today
    :juror(id, day) => words.size == 2 and words[0] == "JUROR" and words[1] == id and day == today
    :panel(name) => words.size == 2 and words[0] == "PANEL" and words[1] == name
    :members(name) => words.size == 2 and words[0] == "MEMBERS" and words[1] == name
    :trial(name) => words.size == 2 and words[0] == "TRIAL" and words[1] == name
    :log => words.size == 1 and words[0] == "LOG"
    :log_entries(_, _) => false  // Only the server asks for these, so they're always in range.
  }
}

// Any list of jurors in it names someone, and nobody twice.
pub spec fn is_well_formed(request: Request) -> Bool {
  if request is :summon(ids) | :excuse(_, ids) | :serve(_, ids) | :reseat(_, ids) {
    ids.size > 0 and ids.all_distinct(id => id)
  }
}

pub spec fn lists(words: [[u8]], ids: [JurorId]) -> Bool {
  words == names.as_words(ids) and ids.all_distinct(id => id)
}

fn is_command(word: Str) -> Bool {
  word is "SUMMON" | "DRAW" | "EXTEND" | "EXCUSE" | "RESEAT" | "DEFER" | "SERVE" | "CLOSE" | "SEED"
    | "AVAILABLE" | "JUROR" | "PANEL" | "MEMBERS" | "TRIAL" | "LOG"
}

fn parse_panel(word: Str) -> PanelName { PanelName.of(word) else fail Malformed.bad_panel }

fn parse_size(word: Str) -> PanelSize {
  number = word.parse_digits(10) else fail Malformed.bad_size
  PanelSize.of(number) else fail Malformed.bad_size
}

fn parse_date(word: Str) -> Date { Date.parse(word) else fail Malformed.bad_date }

fn parse_juror(word: Str) -> JurorId { JurorId.of(word) else fail Malformed.bad_juror }

// A juror who is listed twice is probably a slip for someone else, so that's refused.
pub fn parse_jurors(words: [Str]) -> List<JurorId> {
  spec given = words.map(word => word.bytes)
  claim if succeeds { lists(given, result) }
  claim every listed: List<JurorId> {
    if lists(given, listed) { succeeds and result == listed }
  }

  var ids = Set<JurorId>()
  for at, word in words {
    invariant ids.size == at and every i in 0..at { ids.keys()[i] == words[i] }

    id = parse_juror(word)
    if not ids.add(id) { fail Malformed.repeated_juror(id) }
  }

  ids.keys()
}
