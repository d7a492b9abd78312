// Turns a file's bytes into text, in the same way for programs and for worlds.

// Returns none for UTF-16. A comment needn't be in UTF-8, and some editors begin a file with a
// byte-order mark. Every line end becomes LF, so nothing else ever sees which kind it was.
pub fn text_of(bytes: [u8]) -> Text? {
  if bytes.starts_with([0xFF, 0xFE]) or bytes.starts_with([0xFE, 0xFF]) { return none }
  bytes.utf8_lossy().trim_prefix("\u{feff}").replace("\r\n", "\n").replace("\r", "\n")
}
