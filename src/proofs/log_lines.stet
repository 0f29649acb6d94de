part of log_lines

proof fn words_are_plain(request: Request) {
  claim is_word(verb_of(request))
  claim every word in arguments_of(request) { is_word(word) }
}

proof fn request_reads_back(request: Request) {
  require protocol.is_well_formed(request)
  claim protocol.asks_for([verb_of(request)] + arguments_of(request), request)

  if request is :draw(_, size) { decimal_back(size) }
  if request is :defer(_, date) { time.date_text_round_trip(date, []) }
}

proof fn line_splits_back(number: Int, entry: Entry) {
  require is_writable(entry)

  spec date = time.date_text(entry.command.today)
  spec parts = body_of(entry).cut('=')
  claim not date.has(' ') and time.parsed_date(date) == entry.command.today
  claim protocol.asks_for(parts.0.word_list(), entry.command.request)
  claim protocol.lists((parts.1 else []).word_list(), entry.drawn)

  request = entry.command.request
  text = request_text_of(request)
  time.date_text_round_trip(entry.command.today, [])
  words_are_plain(request)
  request_reads_back(request)
  spacing.spaced_is_plain(arguments_of(request))
  prove not text.has('=')
  spacing.first_and_spaced_split_back(verb_of(request), arguments_of(request), [])
  spacing.first_and_spaced_split_back(verb_of(request), arguments_of(request), [' '])
  spacing.spaced_splits_back(as_words(entry.drawn), [])
  cut_join(text + [' '], '=', spaced(as_words(entry.drawn)))
  cut_join(text, '=', [])
}
