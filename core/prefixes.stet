// The table that finds where a call sign is.

import ./call_sign { CallSign }
import ./place { Place }
import ./portable { Query }

pub type Prefixes {
  pub readonly by_full_call: Map<CallSign, Place> = Map(),
  pub readonly by_prefix: Map<CallSign, Place> = Map(),
  // A search starts at this length, so a long line of noise costs no more than a call sign.
  longest_prefix: Size = 0,
}
  claim every prefix, _ in @by_prefix { prefix.size <= @longest_prefix }

pub fn Prefixes.new() -> Prefixes { Prefixes {} }

// Returns the place that's listed for just this full call sign or prefix.
pub fn Prefixes.get(self, call: [u8], is_full_call: Bool) -> Place? {
  if is_full_call { @by_full_call.get(call) } else { @by_prefix.get(call) }
}

pub fn Prefixes.put(edit self, take call: CallSign, is_full_call: Bool, place: Place) {
  if is_full_call {
    @by_full_call.put(call, place)
  } else {
    @longest_prefix = max(@longest_prefix, call.size)
    @by_prefix.put(call, place)
  }
}

// Returns where a call sign is, or none if nothing in the table matches it.
pub fn Prefixes.locate(self, query: Query) -> Place? {
  claim @is_best_match(query, result)

  @full_listing(query) else @longest_match(query.locator)
}

// Returns the place that's listed for a whole call sign: as it's written, or else without its tags.
pub fn Prefixes.full_listing(self, query: Query) -> Place? {
  @by_full_call.get(query.written) else @by_full_call.get(try query.untagged)
}

// A listed full call sign overrides any prefix, and otherwise the longest prefix wins.
pub spec fn Prefixes.is_best_match(self, query: Query, found: Place?) -> Bool {
  if @by_full_call.has(query.written) { return found == @by_full_call.get(query.written) }
  if query.untagged is some(untagged) and @by_full_call.has(untagged) {
    return found == @by_full_call.get(untagged)
  }

  @is_longest_match(query.locator, found)
}

// Whether `found` is the place of the longest listed prefix of `call`, or is none if it has none.
spec fn Prefixes.is_longest_match(self, call: [u8], found: Place?) -> Bool {
  if found is none {
    return every size in 1..=call.size { not @by_prefix.has(call[..size]) }
  }

  any size in 1..=call.size {
    @by_prefix.get(call[..size]) == found
      and every longer in size + 1..=call.size { not @by_prefix.has(call[..longer]) }
  }
}

fn Prefixes.longest_match(self, call: [u8]) -> Place? {
  claim @is_longest_match(call, result)

  for size in reverse 1..min(call.size, @longest_prefix) + 1 {
    if @by_prefix.get(call[..size]) is some(place) { return place }
  }

  none
}
