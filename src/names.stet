// The names that requests use. Each is checked once, where it's read. None can hold a space, so a
// line always splits back into the same words.

// Only capitals are allowed, so that one person can't be summoned as both J7 and j7.
pub type JurorId = Text where is_juror_id(it)

fn is_juror_id(text: Str) -> Bool {
  1 <= text.size <= 32 and text.bytes.all(c => c is 'A'..='Z' | '0'..='9' | '-')
}
