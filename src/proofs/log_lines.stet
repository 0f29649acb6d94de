part of log_lines

proof fn words_are_plain(request: Request) {
  claim is_word(verb_of(request))
  claim every word in arguments_of(request) { is_word(word) }
}

proof fn request_reads_back(request: Request) {
  require protocol.is_well_formed(request)
  claim protocol.asks_for([verb_of(request)] + arguments_of(request), request)

  if request is :defer(_, date) { time.date_text_round_trip(date, []) }
}

proof fn line_splits_back(number: Int, entry: Entry) {
  require is_writable(entry)

  claim says(line_of(number, entry), number, entry)

  request = entry.command.request
  text = request_text_of(request)
  prove line_of(number, entry)[start_of(number, entry).size..] == body_of(entry)
  words_are_plain(request)
  request_reads_back(request)
  spacing.spaced_is_plain(arguments_of(request))
  prove not text.has('=')
  spacing.first_and_spaced_split_back(verb_of(request), arguments_of(request), [])
  spacing.first_and_spaced_split_back(verb_of(request), arguments_of(request), [' '])
  spacing.spaced_splits_back(as_words(entry.drawn), [])
  cut_join(text + [' '], '=', spaced(as_words(entry.drawn)))
  cut_join(text, '=', [])
}

// A reply to LOG splits into its count and one line for each entry.
pub proof fn text_splits_back(log: [Entry]) {
  require every entry in log { is_writable(entry) }

  spec lines = text_of(log).line_list()
  claim lines.size == log.size + 1 and lines[0] == "OK ".bytes + signed_decimal(log.size)
  claim every at, entry in log { says(lines[at + 1], at + 1, entry) }
  claim text_of(log).ends_with("\n")

  first_line_splits_off("OK ".bytes + signed_decimal(log.size), lines_of(log, 0, log.size))
  lines_split_back(log, 0)
  prove every at, entry in log { says(lines[at + 1], at + 1, entry) } by {
    line_splits_back(at + 1, entry)
  }
}

proof fn lines_split_back(log: [Entry], from: Int) {
  require 0 <= from <= log.size
  decreases log.size - from

  spec text = lines_of(log, from, log.size)
  claim text.line_list().size == log.size - from
  claim every at in from..log.size { text.line_list()[at - from] == line_of(at + 1, log[at]) }
  claim text.size == 0 or text[text.size - 1] == '\n'

  if from < log.size {
    line_is_printable(from + 1, log[from])
    first_line_splits_off(line_of(from + 1, log[from]), lines_of(log, from + 1, log.size))
    lines_split_back(log, from + 1)
  }
}

proof fn line_is_printable(number: Int, entry: Entry) {
  claim every c in line_of(number, entry) { c >= ' ' }

  words_are_plain(entry.command.request)
}

proof fn first_line_splits_off(line: [u8], rest: [u8]) {
  require every c in line { c >= ' ' }
  claim (line + ['\n'] + rest).line_list() == [line] + rest.line_list()
}
