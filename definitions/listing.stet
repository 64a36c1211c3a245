// Where a prefix file's entries put a call sign, by definition. Only claims use this.
//
// A `call` is a call sign in upper case, as it was written, and each function that needs to applies
// `as_listed` itself. A `spelling` is what that returns.

import ../core/place { Continent, Place }
import ../proofs/call_lemmas
import ./call_parts {
  in_order, is_at_sea_or_in_air, is_well_formed, locator, swapped, untagged, untagged_parts,
}

// A place in the file's own terms. `region` counts its headings from 0.
pub spec data Site { region: Int, continent: List<u8>, cq_zone: Int, itu_zone: Int }

pub spec fn site_of(place: Place) -> Site {
  Site {
    region: place.region,
    continent: place.continent.code.bytes,
    cq_zone: place.cq_zone,
    itu_zone: place.itu_zone,
  }
}

pub spec fn Site.lies_at(self, continent: Continent, cq_zone: Int, itu_zone: Int) -> Bool {
  @continent == continent.code.bytes and @cq_zone == cq_zone and @itu_zone == itu_zone
}

// One entry of a prefix file. It's starred if its region is.
pub spec data Listing { call: List<u8>, is_full_call: Bool, is_starred: Bool, site: Site }

pub spec fn Listing.is_ignored(self, ignores_starred: Bool) -> Bool {
  ignores_starred and @is_starred
}

// A starred region's listing counts here even if those regions are ignored.
pub spec fn is_listed(listings: [Listing], call: [u8]) -> Bool {
  any listing in listings { listing.is_full_call and listing.call == call }
}

// The spelling that a call sign is looked up by. One that's listed only with its two parts swapped
// is that listed station.
pub spec fn as_listed(listings: [Listing], call: [u8]) -> [u8] {
  claim result.size <= call.size

  proof call_lemmas.reading_never_lengthens(call)

  if is_listed(listings, call) or is_listed(listings, untagged(call)) { return call }
  if swapped(untagged(call)) is some(other) and is_listed(listings, other) { other } else { call }
}

// Whether a call sign is listed in full: as written, without its tags, or with its parts swapped.
pub spec fn has_full_listing(listings: [Listing], call: [u8]) -> Bool {
  is_listed(listings, as_listed(listings, call)) or is_listed(listings, untagged(call))
}

pub spec fn is_garbled(listings: [Listing], call: [u8]) -> Bool {
  not has_full_listing(listings, call) and not is_well_formed(call)
}

// The parts that tell one station from another. A call sign that's listed as written keeps its
// tags.
pub spec fn station_parts(listings: [Listing], call: [u8]) -> [[u8]] {
  if is_listed(listings, call) { call.parts('/') } else { untagged_parts(call) }
}

pub spec fn station_name(listings: [Listing], call: [u8]) -> [u8] {
  claim result.size <= call.size

  proof call_lemmas.reading_never_lengthens(call)

  in_order(station_parts(listings, call))
}

// Whether a call sign has no place whatever the prefixes are, since it's garbled, at sea or in the
// air. Text with no slash is always looked up.
pub spec fn is_nowhere(listings: [Listing], call: [u8]) -> Bool {
  if has_full_listing(listings, call) { return false }
  call.has('/') and (not is_well_formed(call) or is_at_sea_or_in_air(call))
}

// Whether `found` is where the listings put a call sign, or is none if none gives it a region.
pub spec fn is_located(
  listings: [Listing],
  call: [u8],
  ignores_starred: Bool,
  found: Place?,
) -> Bool {
  if is_nowhere(listings, call) { return found is none }
  place = found else return not has_match(listings, call, ignores_starred)
  has_region = any winner in listings {
    wins(listings, call, ignores_starred, winner) and winner.site.region == place.region
  }

  // No listing is ignored for the continent and the zones.
  has_region and any winner in listings {
    wins(listings, call, false, winner)
      and winner.site.lies_at(place.continent, place.cq_zone, place.itu_zone)
  }
}

pub spec fn has_match(listings: [Listing], call: [u8], ignores_starred: Bool) -> Bool {
  any listing in listings { listing.matches(as_listed(listings, call), ignores_starred) }
}

// Whether a listing matches the call sign, and beats every other one that does.
pub spec fn wins(listings: [Listing], call: [u8], ignores_starred: Bool, winner: Listing) -> Bool {
  spelling = as_listed(listings, call)
  winner.matches(spelling, ignores_starred) and every other in listings {
    if other.matches(spelling, ignores_starred) { other == winner or winner.beats(other, spelling) }
  }
}

spec fn Listing.matches(self, spelling: [u8], ignores_starred: Bool) -> Bool {
  if @is_ignored(ignores_starred) { return false }
  if @is_full_call {
    @call == spelling or @call == untagged(spelling)
  } else {
    @call.size <= locator(spelling).size and @call == locator(spelling)[..@call.size]
  }
}

// A listed full call sign overrides any prefix, and one that's listed as it's written overrides one
// without its tags. Otherwise the longest prefix wins. A starred region wins what's left.
spec fn Listing.beats(self, other: Listing, spelling: [u8]) -> Bool {
  if @is_full_call != other.is_full_call { return @is_full_call }
  if @is_full_call and @call != other.call { return @call == spelling }
  if @call.size != other.call.size { return @call.size > other.call.size }
  @is_starred and not other.is_starred
}
