// The names that requests use. Each is checked once, where it's read. None can hold a space, so a
// line always splits back into the same words.

// Only capitals are allowed, so that one person can't be summoned as both J7 and j7.
pub type JurorId = Text where is_juror_id(it)

// A clerk names each panel, typically after its case.
pub type PanelName = Text where is_panel_name(it)

pub type Seed = Text where is_seed(it), "must be 1 to 256 ASCII characters, with no spaces"

// Writes jurors for the end of a line, with a space before each.
pub fn listed(ids: [JurorId]) -> Text {
  claim result.bytes == spaced(as_words(ids))

  // A reader who splits it at the spaces gets the same jurors, in the same order.
  claim result.bytes.word_list() == as_words(ids) by { spaced_splits_back(as_words(ids)) }

  var text = ""
  for at, id in ids {
    invariant text.bytes == spaced(as_words(ids[..at]))

    text.add(" {id}")
  }

  text
}

pub spec fn as_words(ids: [JurorId]) -> [[u8]] { ids.map(id => id.bytes) }

pub spec fn spaced(words: [[u8]]) -> [u8] { words.flat_map(word => [' '] + word) }

// A log line is cut at its `=`, so no word has one.
pub spec fn is_word(word: [u8]) -> Bool {
  word.size > 0 and every c in word { '!' <= c <= '~' and c != '=' }
}

pub proof fn spaced_splits_back(words: [[u8]]) {
  require every word in words { is_word(word) }
  decreases words.size
  claim spaced(words).word_list() == words

  if words.first() is some(first) {
    rest = spaced(words[1..])
    text = spaced(words)
    prove text == [' '] + first + rest
    prove rest.size == 0 or rest[0] == ' '
    prove text.word_start(0) == 1
    prove text.word_end(2) == 1 + first.size
    spaced_splits_back(words[1..])
  }
}

fn is_juror_id(text: Str) -> Bool {
  1 <= text.size <= 32 and text.bytes.all(c => c is 'A'..='Z' | '0'..='9' | '-')
}

fn is_panel_name(text: Str) -> Bool {
  1 <= text.size <= 64
    and text.bytes.all(c => c is 'A'..='Z' | 'a'..='z' | '0'..='9' | '-' | '_' | '.' | ':' | '/')
}

fn is_seed(text: Str) -> Bool {
  1 <= text.size <= 256 and text.bytes.all(c => c is '!'..='~')
}
