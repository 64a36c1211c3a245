// Something that's wrong with a file. Lines count from 1, and 0 means the file as a whole.
pub data Mistake { line: Int, message: Text }

// Quotes part of a file for a message.
pub fn quoted(text: [u8]) -> Text { "'{text.utf8_lossy()}'" }

pub fn not_a(wanted: Str, text: [u8], line: Int) -> Mistake {
  Mistake { line, message: "{quoted(text)} isn't {wanted}" }
}
