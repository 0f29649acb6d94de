// The names that requests use. Each is checked once, where it's read. None can hold a space, so a
// line always splits back into the same words.
import ./spacing { spaced, spaced_splits_back }

// Only capitals are allowed, so that one person can't be summoned as both J7 and j7.
pub type JurorId = Text where is_juror_id(it)

// A clerk names each panel, typically after its case.
pub type PanelName = Text where is_panel_name(it)

pub type Seed = Text where is_seed(it), "must be 1 to 256 ASCII characters, with no spaces"

// Writes jurors or panels for the end of a line, with a space before each.
pub fn listed(names: [Text]) -> Text {
  claim result.bytes == spaced(as_words(names))

  // A reader who splits it at the spaces gets the same jurors or panels, in the same order.
  claim if every name in names { is_juror_id(name) or is_panel_name(name) } {
    result.bytes.word_list() == as_words(names)
  } by {
    spaced_splits_back(as_words(names), [])  // It applies since neither kind of name has a space.
  }

  var text = ""
  for name in names { text.add(" {name}") }
  text
}

pub spec fn as_words(names: [Text]) -> [[u8]] { names.map(name => name.bytes) }

fn is_juror_id(text: Str) -> Bool {
  1 <= text.size <= 32 and text.bytes.all(c => c is 'A'..='Z' | '0'..='9' | '-')
}

fn is_panel_name(text: Str) -> Bool {
  1 <= text.size <= 64
    and text.bytes.all(c => c is 'A'..='Z' | 'a'..='z' | '0'..='9' | '-' | '_' | '.' | ':' | '/')
}

fn is_seed(text: Str) -> Bool {
  1 <= text.size <= 256 and text.bytes.all(c => c is '!'..='~')
}
