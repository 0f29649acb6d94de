// The log as text. Each line has an entry's number, its date and its request, and a draw's line
// goes on to give the panel:
//
//     2 2027-03-01 DRAW lee 3 = G C B
import ./names
import ./term { Entry, Request }

pub fn format(number: Int, entry: Entry) -> Text {
  line = "{number} {entry.command.today} {format_request(entry.command.request)}"
  if entry.drawn.is_empty() { line } else { "{line} ={names.listed(entry.drawn)}" }
}

fn format_request(request: Request) -> Text {
  match request {
    :summon(jurors) => "SUMMON{names.listed(jurors)}"
    :draw(panel, size) => "DRAW {panel} {size}"
    :excuse(panel, jurors) => "EXCUSE {panel}{names.listed(jurors)}"
    :defer(juror, date) => "DEFER {juror} {date}"
    :serve(panel, jurors) => "SERVE {panel}{names.listed(jurors)}"
    :close(panel) => "CLOSE {panel}"
  }
}
