// What the proofs need to know about the parts of a call sign.

import ../definitions/call_parts {
  alphabetical, in_order, is_tag, is_well_formed, locator, looks_like_call, main_parts, swapped,
  untagged, untagged_parts,
}

// Two stations have one name just when they have the same parts in any order.
pub proof fn names_follow_the_parts(a: [[u8]], b: [[u8]]) {
  require are_parts(a), are_parts(b)

  claim (in_order(a) == in_order(b)) == is_permutation(a, b)

  alphabetical_is_sorted(a)
  alphabetical_is_sorted(b)
  if is_permutation(a, b) {
    any_sort_gives_the_name(b, alphabetical(a))
  } else {
    // No part of either name has a slash, so each name splits into its own parts again.
    permutation_all(alphabetical(a), a, part => not part.has('/'))
    permutation_all(alphabetical(b), b, part => not part.has('/'))
    joined_parts_split_again(alphabetical(a))
    joined_parts_split_again(alphabetical(b))
  }
}

pub spec fn are_parts(parts: [[u8]]) -> Bool {
  parts.size > 0 and every part in parts { not part.has('/') }
}

proof fn alphabetical_is_sorted(parts: [[u8]]) {
  claim is_permutation(alphabetical(parts), parts) and alphabetical(parts).size == parts.size
  claim alphabetical(parts).sorted((a, b) => a.less(b))

  last = parts.last() else return
  alphabetical_is_sorted(parts[..parts.size - 1])
  permutation_partition(
    alphabetical(parts[..parts.size - 1]),
    part => part.less(last),
    part => not part.less(last),
  )
}

pub proof fn any_sort_gives_the_name(parts: [[u8]], sorted: [[u8]]) {
  require is_permutation(sorted, parts), sorted.sorted((a, b) => a.less(b))

  claim sorted.join("/") == in_order(parts)

  alphabetical_is_sorted(parts)
}

pub proof fn parts_have_no_slash(call: [u8]) {
  claim are_parts(call.parts('/')) and are_parts(untagged_parts(call))
}

proof fn joined_parts_split_again(parts: [[u8]]) {
  require are_parts(parts)

  claim parts.join("/").parts('/') == parts

  if parts.size == 1 { return }

  joined_parts_split_again(parts[..parts.size - 1])
}

pub proof fn untagged_has_its_parts(call: [u8]) {
  claim untagged(call).parts('/') == untagged_parts(call)

  parts_have_no_slash(call)
}

// Text that has no slash is read as a whole.
pub proof fn one_part_is_read_whole(call: [u8]) {
  require not call.has('/')

  claim untagged(call) == call and locator(call) == call
  claim is_well_formed(call) == looks_like_call(call)
  claim in_order(call.parts('/')) == call and in_order(untagged_parts(call)) == call

  parts_one(call, '/')
}

// Whatever is made from a call sign's parts fits where the call sign does.
pub proof fn reading_never_lengthens(call: [u8]) {
  claim untagged(call).size <= call.size and locator(call).size <= call.size
  claim if swapped(untagged(call)) is some(other) { other.size <= call.size }
  claim in_order(call.parts('/')).size <= call.size
  claim in_order(untagged_parts(call)).size <= call.size

  parts = call.parts('/')
  parts_rejoin(call, parts, "/")
  sizes_add_up(parts)
  sizes_add_up(untagged_parts(call))
  prove parts == parts[..1] + parts[1..]
  prove parts[1..].filter(part => not is_tag(part)).sum(part => part.size + 1)
    <= parts[1..].sum(part => part.size + 1)
  prove every part in parts { part.size <= call.size }
  prove every part in untagged_parts(call) { part.size <= call.size }
  prove every part in main_parts(call) { part.size <= call.size }
}

proof fn sizes_add_up(parts: [[u8]]) {
  require parts.size > 0

  claim parts.join("/").size == parts.sum(part => part.size + 1) - 1
  claim in_order(parts).size == parts.join("/").size

  alphabetical_is_sorted(parts)
  permutation_sum(alphabetical(parts), parts, part => part.size + 1)
}
