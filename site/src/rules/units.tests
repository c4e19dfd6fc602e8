// Gives a text plain spaces, so that a test can spell out what it should say.
pub fn as_read(text: Str) -> Text { text.replace("\u{a0}", " ") }
