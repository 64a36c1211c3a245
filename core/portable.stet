// Reads a call sign that has slashes, such as EA8/DL1ABC/P, as an operator would.

import ../definitions/call_parts
import ../proofs/call_lemmas
import ./call_sign { CallSign }

// What a call sign's parts say. A full listing in the prefix file overrides this.
pub data Reading {
  untagged: CallSign,
  is_garbled: Bool,
  is_at_sea_or_in_air: Bool,
  // The text whose longest prefix says where the station is.
  locator: CallSign,
}

pub fn read(call: [u8]) -> Reading {
  claim result.untagged == call_parts.untagged(call)
  claim result.is_garbled == not call_parts.is_well_formed(call)
  claim result.is_at_sea_or_in_air == call_parts.is_at_sea_or_in_air(call)
  claim result.locator == call_parts.locator(call)

  parts = call.split('/').list()
  first = parts[0]
  kept = parts[1..].filter(part => not is_tag(part))
  others = kept.filter(part => not is_mm_or_am(part))
  prove parts == call.parts('/')
  prove call_parts.untagged_parts(call) == [first] + kept
  prove call_parts.untagged_parts(call)[1..] == kept
  prove call_parts.main_parts(call) == [first] + others
  locator: CallSign? = match others {
    [] if looks_like_call(first) => copy first
    [second] => locator_of_pair(first, second)
    else => none
  }

  Reading {
    untagged: (parts[..1] + kept).join("/"),
    is_garbled: locator is none,
    is_at_sea_or_in_air: kept.any(part => is_mm_or_am(part)),
    locator: locator else first,
  }
}

// What a call sign is looked up by. Unlike a Reading it only borrows, so it costs nothing to make.
// `untagged` is none if there are no tags to drop, which saves looking up the same text twice.
pub data Query { written: [u8], untagged: [u8]?, locator: [u8] }

// `reading` is that of `call`.
pub fn Query.new(call: [u8], reading: Reading) -> Query {
  untagged: [u8]? = if reading.untagged == call { none } else { reading.untagged }
  Query { written: call, untagged, locator: reading.locator }
}

// Text with no slash has no tags, and all of it says where the station is.
pub fn Query.of_one_part(call: [u8]) -> Query {
  Query { written: call, untagged: none, locator: call }
}

// Returns none if the two parts are garbled.
fn locator_of_pair(first: [u8], second: [u8]) -> CallSign? {
  is_first_home =
    looks_like_call(first) and (first.size > second.size or not looks_like_call(second))

  (home, other) = if is_first_home { (first, second) } else { (second, first) }
  if other.is_empty() or not looks_like_call(home) { return none }
  if other.size > 1 or not other[0].is_digit() { return other }

  var moved = copy home
  moved[try home.find_last_where(c => c.is_digit())] = other[0]
  moved
}

// Returns a call sign's other order, or none unless it has just two parts, each with a digit.
pub fn swapped(call: [u8]) -> CallSign? {
  claim result == call_parts.swapped(call)

  (first, rest) = call.cut('/')
  second = try rest
  if second.has('/') or not has_digit(first) or not has_digit(second) { return none }
  concat([second, "/", first])
}

// Returns the same text for every order of a call sign's parts.
pub fn in_order(call: [u8]) -> CallSign {
  claim result == call_parts.in_order(call.parts('/'))

  parts = call.split('/').list().sorted()
  proof call_lemmas.any_sort_gives_the_name(call.parts('/'), parts)
  parts.join("/")
}

pub fn looks_like_call(part: [u8]) -> Bool {
  claim result == call_parts.looks_like_call(part)

  part.size >= 3 and part[part.size - 1].is_letter() and has_digit(part)
}

fn has_digit(part: [u8]) -> Bool { part.any(c => c.is_digit()) }

fn is_tag(part: [u8]) -> Bool {
  claim result == call_parts.is_tag(part)

  not part.is_empty() and part.all(c => c.is_letter()) and not is_mm_or_am(part)
}

fn is_mm_or_am(part: [u8]) -> Bool { part == "MM" or part == "AM" }
