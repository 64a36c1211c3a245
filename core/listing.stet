// Where a prefix file's entries put a call sign, by definition. Only claims use this.

import ./place { Continent, Place }

// A place in the file's own terms. `region` counts its headings from 0.
pub spec data Site { region: Int, continent: List<u8>, cq_zone: Int, itu_zone: Int }

pub spec fn site_of(place: Place) -> Site {
  Site {
    region: place.region,
    continent: place.continent.code.bytes,
    cq_zone: place.cq_zone,
    itu_zone: place.itu_zone,
  }
}

pub spec fn Site.lies_at(self, continent: Continent, cq_zone: Int, itu_zone: Int) -> Bool {
  @continent == continent.code.bytes and @cq_zone == cq_zone and @itu_zone == itu_zone
}

// One entry of a prefix file. It's starred if its region is.
pub spec data Listing { call: List<u8>, is_full_call: Bool, is_starred: Bool, site: Site }

pub spec fn Listing.is_ignored(self, ignores_starred: Bool) -> Bool {
  ignores_starred and @is_starred
}

pub spec fn Listing.matches(self, call: [u8], ignores_starred: Bool) -> Bool {
  if @is_ignored(ignores_starred) { return false }
  if @is_full_call {
    @call == call
  } else {
    @call.size <= call.size and @call == call[..@call.size]
  }
}

// A listed full call sign overrides any prefix, and otherwise the longest prefix wins. A starred
// region wins what's left.
pub spec fn Listing.beats(self, other: Listing) -> Bool {
  if @is_full_call != other.is_full_call { return @is_full_call }
  if @call.size != other.call.size { return @call.size > other.call.size }
  @is_starred and not other.is_starred
}

// Whether `found` is where the listings put a call sign, or is none if none gives it a region.
pub spec fn is_located(
  listings: [Listing],
  call: [u8],
  ignores_starred: Bool,
  found: Place?,
) -> Bool {
  place = found else return every listing in listings { not listing.matches(call, ignores_starred) }
  has_region = any winner in listings {
    wins(listings, call, ignores_starred, winner) and winner.site.region == place.region
  }

  // No listing is ignored for the continent and the zones.
  has_region and any winner in listings {
    wins(listings, call, false, winner)
      and winner.site.lies_at(place.continent, place.cq_zone, place.itu_zone)
  }
}

// Whether a listing matches the call sign, and beats every other one that does.
pub spec fn wins(listings: [Listing], call: [u8], ignores_starred: Bool, winner: Listing) -> Bool {
  winner.matches(call, ignores_starred) and every other in listings {
    if other.matches(call, ignores_starred) { other == winner or winner.beats(other) }
  }
}
