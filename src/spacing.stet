// For proofs that words which are written with spaces split back into the same words.

pub spec fn spaced(words: [[u8]]) -> [u8] { words.flat_map(word => [' '] + word) }

// A log line is cut at its `=`, so no word has one.
pub spec fn is_word(word: [u8]) -> Bool {
  word.size > 0 and every c in word { '!' <= c <= '~' and c != '=' }
}

pub proof fn spaced_splits_back(words: [[u8]], end: [u8]) {
  require every word in words { is_word(word) }
  require end == "" or end == " "
  decreases words.size
  claim (spaced(words) + end).word_list() == words

  if words.first() is some(first) {
    rest = spaced(words[1..]) + end
    text = spaced(words) + end
    prove text == [' '] + first + rest
    prove rest.size == 0 or rest[0] == ' '
    prove text.word_start(0) == 1
    prove text.word_end(2) == 1 + first.size
    spaced_splits_back(words[1..], end)
  }
}

pub proof fn first_and_spaced_split_back(first: [u8], words: [[u8]], end: [u8]) {
  require is_word(first), every word in words { is_word(word) }
  require end == "" or end == " "
  claim (first + spaced(words) + end).word_list() == [first] + words

  starts_with_space(words)
  spaced_splits_back(words, end)
}

pub proof fn spaced_is_plain(words: [[u8]]) {
  require every word in words { is_word(word) }
  claim every c in spaced(words) { ' ' <= c <= '~' and c != '=' }
}

proof fn starts_with_space(words: [[u8]]) {
  claim spaced(words).size == 0 or spaced(words)[0] == ' '
}
