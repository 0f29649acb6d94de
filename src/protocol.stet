// Parses a clerk's line. README.md lists the commands.
import time { Date }
import ./names { JurorId, PanelName }
import ./pool { PanelSize }
import ./queries { Query }
import ./term { Request }

pub type Message = request(Request) | query(Query)

// Why a line couldn't be parsed.
pub type Malformed =
  | unknown_command
  | wrong_arguments
  | bad_juror
  | bad_panel
  | bad_size
  | bad_date
  | repeated_juror(JurorId)

// The words that follow ERR in the reply.
pub fn Malformed.words(self) -> Text {
  match self {
    :unknown_command => "unknown-command"
    :wrong_arguments => "wrong-arguments"
    :bad_juror => "bad-juror"
    :bad_panel => "bad-panel"
    :bad_size => "bad-size"
    :bad_date => "bad-date"
    :repeated_juror(id) => "repeated-juror {id}"
  }
}

pub fn parse(line: Str, today: Date) -> Message {
  words = line.words().list()
  match words {
    ["SUMMON", _, ..] => :request(:summon(parse_jurors(words[1..])))
    ["DRAW", panel, size] => :request(:draw(parse_panel(panel), parse_size(size)))
    ["EXCUSE", panel, _, ..] => :request(:excuse(parse_panel(panel), parse_jurors(words[2..])))
    ["DEFER", id, date] => :request(:defer(parse_juror(id), parse_date(date)))
    ["SERVE", panel, _, ..] => :request(:serve(parse_panel(panel), parse_jurors(words[2..])))
    ["CLOSE", panel] => :request(:close(parse_panel(panel)))
    ["SEED"] => :query(:seed)
    ["AVAILABLE"] => :query(:available(today))
    ["JUROR", id] => :query(:juror(parse_juror(id), today))
    ["PANEL", panel] => :query(:panel(parse_panel(panel)))
    ["MEMBERS", panel] => :query(:members(parse_panel(panel)))
    ["LOG"] => :query(:log)
    [word, ..] if is_command(word) => fail Malformed.wrong_arguments
    else => fail Malformed.unknown_command
  }
}

fn is_command(word: Str) -> Bool {
  word is "SUMMON" | "DRAW" | "EXCUSE" | "DEFER" | "SERVE" | "CLOSE" | "SEED" | "AVAILABLE"
    | "JUROR" | "PANEL" | "MEMBERS" | "LOG"
}

fn parse_panel(word: Str) -> PanelName { PanelName.of(word) else fail Malformed.bad_panel }

fn parse_size(word: Str) -> PanelSize {
  number = word.parse_digits(10) else fail Malformed.bad_size
  PanelSize.of(number) else fail Malformed.bad_size
}

fn parse_date(word: Str) -> Date { Date.parse(word) else fail Malformed.bad_date }

fn parse_juror(word: Str) -> JurorId { JurorId.of(word) else fail Malformed.bad_juror }

// A juror who is listed twice is probably a slip for someone else, so that's refused.
pub fn parse_jurors(words: [Str]) -> List<JurorId> {
  var ids = Set<JurorId>()
  for word in words {
    id = parse_juror(word)
    if not ids.add(id) { fail Malformed.repeated_juror(id) }
  }

  ids.keys()
}
