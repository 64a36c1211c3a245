// Call signs, as they arrive from an operator's keyboard or from the packet network.

// A call sign, or the start of one, in upper case.
pub type CallSign = List<u8>

// Returns none unless the text is letters, digits and slashes. Space around it is ignored.
pub fn parse(text: [u8]) -> CallSign? {
  claim (result is not none) == is_call_sign(text)
  claim if result is some(call) { call == canonical(text) }

  trimmed = text.trim()
  if trimmed.is_empty() or not trimmed.all(c => c.is_letter() or c.is_digit() or c == '/') {
    return none
  }

  trimmed.upper_ascii()
}

pub spec fn is_call_sign(text: [u8]) -> Bool {
  text.trim().size > 0 and every c in text.trim() { c is 'A'..='Z' | 'a'..='z' | '0'..='9' | '/' }
}

// Two spellings are one call sign if they differ only in case and in the space around them.
pub spec fn canonical(text: [u8]) -> [u8] { text.trim().map(c => c.upper_ascii()) }
