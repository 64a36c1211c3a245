// Call signs, as they arrive from an operator's keyboard or from the packet network.

import ../definitions/notation { canonical, is_call_sign }

// A call sign, or the start of one, in upper case.
pub type CallSign = List<u8>

// Returns none unless the text is letters, digits and slashes. Space around it is ignored.
pub fn parse(text: [u8]) -> CallSign? {
  claim (result is not none) == is_call_sign(text)
  claim if result is some(call) { call == canonical(text) }

  trimmed = text.trim()
  if trimmed.is_empty() or not trimmed.all(c => c.is_letter() or c.is_digit() or c == '/') {
    return none
  }

  trimmed.upper_ascii()
}
