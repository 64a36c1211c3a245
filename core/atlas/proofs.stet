// Shows that an atlas's tables give the answers that its listings define.

part of atlas

import ../../proofs/call_lemmas

spec fn has_its_parts(query: Query) -> Bool {
  (query.untagged else query.written) == call_parts.untagged(query.written)
    and query.locator == call_parts.locator(query.written)
}

proof fn the_listed_spelling_stands_in(listings: [Listing], call: [u8], ignores_starred: Bool) {
  spec spelling = as_listed(listings, call)
  claim as_listed(listings, spelling) == spelling
  claim is_nowhere(listings, spelling) == is_nowhere(listings, call)
  claim every found: Place? {
    is_located(listings, spelling, ignores_starred, found)
      == is_located(listings, call, ignores_starred, found)
  }
}

spec fn Atlas.listing(self, call: [u8], is_full_call: Bool, place: Place) -> Listing {
  is_starred = @regions.get(place.region)?.is_starred else false
  Listing { call, is_full_call, is_starred, site: site_of(place) }
}

// Whether an entry is in the table, or else has lost its place there to a starred region's.
spec fn Atlas.keeps(self, table: Prefixes, entry: Listing) -> Bool {
  by_call = if entry.is_full_call { table.by_full_call } else { table.by_prefix }
  place = by_call.get(entry.call) else return false
  kept = @listing(entry.call, entry.is_full_call, place)
  entry.call.size > 0 and (kept == entry or kept.is_starred and not entry.is_starred)
}

spec fn Atlas.has_only_listings(self, table: Prefixes, ignores_starred: Bool) -> Bool {
  (every call, place in table.by_full_call { @lists(call, true, place, ignores_starred) })
    and every call, place in table.by_prefix { @lists(call, false, place, ignores_starred) }
}

spec fn Atlas.lists(
  self,
  call: [u8],
  is_full_call: Bool,
  place: Place,
  ignores_starred: Bool,
) -> Bool {
  entry = @listing(call, is_full_call, place)
  place.region < @regions.size and @listings.has(entry) and not entry.is_ignored(ignores_starred)
}

proof fn table_has_the_winner(
  atlas: Atlas,
  table: Prefixes,
  ignores_starred: Bool,
  query: Query,
  found: Place?,
) {
  require every entry in atlas.listings {
    entry.is_ignored(ignores_starred) or atlas.keeps(table, entry)
  }

  require atlas.has_only_listings(table, ignores_starred)
  require has_its_parts(query), query.written == as_listed(atlas.listings, query.written)
  require table.is_best_match(query, found)

  spec call = query.written
  claim is_winners_place(atlas.listings, call, ignores_starred, found)

  place = found else return
  if table.by_full_call.has(call) or table.by_full_call.has(call_parts.untagged(call)) { return }

  locator = query.locator
  prove every size in 1..=locator.size {
    if table.by_prefix.get(locator[..size]) == found
        and every longer in size + 1..=locator.size { not table.by_prefix.has(locator[..longer]) } {
      is_winners_place(atlas.listings, call, ignores_starred, found)
    }
  } by {
    prove wins(atlas.listings, call, ignores_starred, atlas.listing(locator[..size], false, place))
  }
}

// Whether `found` is the place of the listing that wins, or is none if none does.
spec fn is_winners_place(
  listings: [Listing],
  call: [u8],
  ignores_starred: Bool,
  found: Place?,
) -> Bool {
  place = found else return not has_match(listings, call, ignores_starred)
  any winner in listings {
    winner.site == site_of(place) and wins(listings, call, ignores_starred, winner)
  }
}

// A call that's listed in two places is refused, unless just one of them is in a starred region.
pub proof fn entries_never_clash(atlas: Atlas, a: Listing, b: Listing) {
  require atlas.listings.has(a), atlas.listings.has(b)
  require (a.call, a.is_full_call, a.is_starred) == (b.call, b.is_full_call, b.is_starred)

  claim a.site == b.site
}
