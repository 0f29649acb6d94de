// The log as text. Each line has an entry's number, its date and its request, and a draw's line
// goes on to give the jurors that it drew:
//
//     2 2027-03-01 DRAW lee 3 = G C B
part proofs/log_lines

import time { Date }
import ./names { as_words }
import ./protocol
import ./spacing { is_word, spaced }
import ./term { Command, Entry, Request }

pub fn format(number: Int, entry: Entry) -> Text {
  claim result.bytes == line_of(number, entry)

  // An entry reads back as it was written, since `parse` returns what a line says.
  claim if is_writable(entry) { says(result.bytes, number, entry) } by {
    line_splits_back(number, entry)
  }

  line = "{number} {entry.command.today} {format_request(entry.command.request)}"
  if entry.drawn.is_empty() { line } else { "{line} ={names.listed(entry.drawn)}" }
}

fn format_request(request: Request) -> Text {
  claim result.bytes == request_text_of(request)

  match request {
    :summon(jurors) => "SUMMON{names.listed(jurors)}"
    :draw(panel, size) => "DRAW {panel} {size}"
    :draw_for(panel, size, other) => "DRAW {panel} {size} FOR {other}"
    :extend(panel, total) => "EXTEND {panel} {total}"
    :excuse(panel, jurors) => "EXCUSE {panel}{names.listed(jurors)}"
    :reseat(panel, jurors) => "RESEAT {panel}{names.listed(jurors)}"
    :defer(juror, date) => "DEFER {juror} {date}"
    :serve(panel, jurors) => "SERVE {panel}{names.listed(jurors)}"
    :close(panel) => "CLOSE {panel}"
  }
}

// Returns none unless the line is an entry with this number.
pub fn parse(number: Int, line: Str) -> Entry? {
  claim if result is some(entry) { says(line.bytes, number, entry) }
  claim every entry: Entry {
    if says(line.bytes, number, entry) { result == entry }
  } by {
    time.date_text_round_trip(entry.command.today, [])
  }

  (date, rest) = (try line.strip_prefix("{number} ")).cut(' ')
  today = try Date.parse(date)
  (request_text, panel_text) = (try rest).cut('=')
  message = protocol.parse_words(request_text, today) catch _ { return none }
  :request(request) = message else return none
  drawn = protocol.parse_jurors((panel_text else "").words().list()) catch _ { return none }
  Entry { command: Command { today, request }, drawn }
}

// The line has the entry's number, date, request and panel, however its words are spaced.
pub spec fn says(line: [u8], number: Int, entry: Entry) -> Bool {
  start = start_of(number, entry)
  if not line.starts_with(start) { return false }
  (request, panel) = line[start.size..].cut('=')
  protocol.asks_for(request.word_list(), entry.command.request)
    and protocol.lists((panel else []).word_list(), entry.drawn)
}

spec fn start_of(number: Int, entry: Entry) -> [u8] {
  signed_decimal(number) + [' '] + time.date_text(entry.command.today) + [' ']
}

// The whole reply to LOG.
pub spec fn text_of(log: [Entry]) -> [u8] {
  "OK ".bytes + signed_decimal(log.size) + ['\n'] + lines_of(log, 0, log.size)
}

pub spec fn lines_of(log: [Entry], from: Int, to: Int) -> [u8] {
  decreases to - from

  if from < to and log.get(from) is some(entry) {
    line_of(from + 1, entry) + ['\n'] + lines_of(log, from + 1, to)
  } else {
    []
  }
}

pub spec fn line_of(number: Int, entry: Entry) -> [u8] { start_of(number, entry) + body_of(entry) }

spec fn body_of(entry: Entry) -> [u8] {
  request = request_text_of(entry.command.request)
  if entry.drawn.is_empty() {
    request
  } else {
    request + [' ', '='] + spaced(as_words(entry.drawn))
  }
}

spec fn request_text_of(request: Request) -> [u8] {
  verb_of(request) + spaced(arguments_of(request))
}

spec fn verb_of(request: Request) -> [u8] {
  match request {
    :summon(_) => "SUMMON"
    :draw(_, _) | :draw_for(_, _, _) => "DRAW"
    :extend(_, _) => "EXTEND"
    :excuse(_, _) => "EXCUSE"
    :reseat(_, _) => "RESEAT"
    :defer(_, _) => "DEFER"
    :serve(_, _) => "SERVE"
    :close(_) => "CLOSE"
  }
}

spec fn arguments_of(request: Request) -> [[u8]] {
  match request {
    :summon(ids) => as_words(ids)
    :draw(panel, size) | :extend(panel, size) => [panel.bytes, signed_decimal(size)]
    :draw_for(panel, size, other) => [panel.bytes, signed_decimal(size), "FOR".bytes, other.bytes]
    :excuse(panel, ids) | :serve(panel, ids) | :reseat(panel, ids) => [panel.bytes] + as_words(ids)
    :defer(id, date) => [id.bytes, time.date_text(date)]
    :close(panel) => [panel.bytes]
  }
}

// The protocol refuses any other request, and a draw takes nobody twice.
pub spec fn is_writable(entry: Entry) -> Bool {
  protocol.is_well_formed(entry.command.request) and entry.drawn.all_distinct(id => id)
}
