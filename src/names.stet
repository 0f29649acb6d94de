// The names that requests use. Each is checked once, where it's read. None can hold a space, so a
// line always splits back into the same words.
import ./spacing { spaced, spaced_splits_back }

// Only capitals are allowed, so that one person can't be summoned as both J7 and j7.
pub type JurorId = Text where is_juror_id(it)

// A clerk names each panel, typically after its case.
pub type PanelName = Text where is_panel_name(it)

pub type Seed = Text where is_seed(it), "must be 1 to 256 ASCII characters, with no spaces"

// Writes jurors for the end of a line, with a space before each.
pub fn listed(ids: [JurorId]) -> Text {
  claim result.bytes == spaced(as_words(ids))

  // A reader who splits it at the spaces gets the same jurors, in the same order.
  claim result.bytes.word_list() == as_words(ids) by { spaced_splits_back(as_words(ids), []) }

  var text = ""
  for id in ids { text.add(" {id}") }
  text
}

pub spec fn as_words(ids: [JurorId]) -> [[u8]] { ids.map(id => id.bytes) }

// Writes panels' names in the same way.
pub fn listed_panels(panels: [PanelName]) -> Text {
  claim result.bytes == spaced(panels.map(name => name.bytes))

  var text = ""
  for name in panels { text.add(" {name}") }
  text
}

fn is_juror_id(text: Str) -> Bool {
  1 <= text.size <= 32 and text.bytes.all(c => c is 'A'..='Z' | '0'..='9' | '-')
}

fn is_panel_name(text: Str) -> Bool {
  1 <= text.size <= 64
    and text.bytes.all(c => c is 'A'..='Z' | 'a'..='z' | '0'..='9' | '-' | '_' | '.' | ':' | '/')
}

fn is_seed(text: Str) -> Bool {
  1 <= text.size <= 256 and text.bytes.all(c => c is '!'..='~')
}
