// What the parts of a call sign in upper case mean, by definition. Only claims use this.

// A part after the first is a tag if it has only letters, unless it's MM or AM.
pub spec fn is_tag(part: [u8]) -> Bool {
  part.size > 0 and not is_mm_or_am(part) and every c in part { is_letter(c) }
}

pub spec fn untagged_parts(call: [u8]) -> [[u8]] {
  parts = call.parts('/')
  parts[..1] + parts[1..].filter(part => not is_tag(part))
}

pub spec fn untagged(call: [u8]) -> [u8] { untagged_parts(call).join("/") }

// The other order of a call sign that has just two parts, each with a digit.
pub spec fn swapped(call: [u8]) -> [u8]? {
  parts = call.parts('/')
  if parts.size != 2 or not every part in parts {
    any c in part { is_digit(c) }
  } {
    return none
  }

  parts[1] + "/" + parts[0]
}

pub spec fn is_at_sea_or_in_air(call: [u8]) -> Bool {
  any part in call.parts('/')[1..] { is_mm_or_am(part) }
}

pub spec fn looks_like_call(part: [u8]) -> Bool {
  part.size >= 3 and (any c in part { is_digit(c) }) and is_letter(part[part.size - 1])
}

// A call sign that isn't well formed is garbled, unless it's listed in full.
pub spec fn is_well_formed(call: [u8]) -> Bool {
  parts = main_parts(call)
  parts.size <= 2
    and (every part in parts { part.size > 0 })
    and any part in parts { looks_like_call(part) }
}

// The text whose longest prefix says where the station is.
pub spec fn locator(call: [u8]) -> [u8] {
  parts = main_parts(call)
  if parts.size == 1 or not is_well_formed(call) { return parts[0] }

  home_at = if looks_like_call(parts[0]) and looks_like_call(parts[1]) {
    if parts[0].size > parts[1].size { 0 } else { 1 }
  } else {
    if looks_like_call(parts[0]) { 0 } else { 1 }
  }

  home = parts[home_at]
  other = parts[1 - home_at]
  if other.size == 1 and is_digit(other[0]) and home.find_last_where(is_digit) is some(at) {
    return home.with_item_at(at, other[0])
  }

  other
}

// A station's name is its parts in alphabetical order.
pub spec fn in_order(parts: [[u8]]) -> [u8] { alphabetical(parts).join("/") }

pub spec fn alphabetical(parts: [[u8]]) -> [[u8]] {
  last = parts.last() else return []
  earlier = alphabetical(parts[..parts.size - 1])
  earlier.filter(part => part.less(last)) + [last] + earlier.filter(part => not part.less(last))
}

// The parts that are left without the tags, and without any MM or AM after the first.
pub spec fn main_parts(call: [u8]) -> [[u8]] {
  parts = untagged_parts(call)
  parts[..1] + parts[1..].filter(part => not is_mm_or_am(part))
}

spec fn is_mm_or_am(part: [u8]) -> Bool { part == "MM" or part == "AM" }
spec fn is_letter(c: u8) -> Bool { c is 'A'..='Z' | 'a'..='z' }
spec fn is_digit(c: u8) -> Bool { c is '0'..='9' }
