// Helps the tests of several modules to read what's printed.

// The text with each run of spaces and line breaks as one space, so that wrapping doesn't matter.
pub fn single_spaced(text: Str) -> Text { text.words().list().join(" ") }
