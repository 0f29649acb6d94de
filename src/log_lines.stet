// The log as text. Each line has an entry's number, its date and its request, and a draw's line
// goes on to give the panel:
//
//     2 2027-03-01 DRAW lee 3 = G C B
import time { Date }
import ./names
import ./protocol
import ./term { Command, Entry, Request }

pub fn format(number: Int, entry: Entry) -> Text {
  line = "{number} {entry.command.today} {format_request(entry.command.request)}"
  if entry.drawn.is_empty() { line } else { "{line} ={names.listed(entry.drawn)}" }
}

fn format_request(request: Request) -> Text {
  match request {
    :summon(jurors) => "SUMMON{names.listed(jurors)}"
    :draw(panel, size) => "DRAW {panel} {size}"
    :excuse(panel, jurors) => "EXCUSE {panel}{names.listed(jurors)}"
    :defer(juror, date) => "DEFER {juror} {date}"
    :serve(panel, jurors) => "SERVE {panel}{names.listed(jurors)}"
    :close(panel) => "CLOSE {panel}"
  }
}

// Returns none unless the line is an entry with this number.
pub fn parse(number: Int, line: Str) -> Entry? {
  (date, rest) = (try line.strip_prefix("{number} ")).cut(' ')
  today = try Date.parse(date)
  (request_text, panel_text) = (try rest).cut('=')
  message = protocol.parse(request_text, today) catch _ { return none }
  :request(request) = message else return none
  drawn = protocol.parse_jurors((panel_text else "").words().list()) catch _ { return none }
  Entry { command: Command { today, request }, drawn }
}
