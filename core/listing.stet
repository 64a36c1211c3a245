// Where a prefix file's entries put a call sign, by definition. Only claims use this.

import ./place { Place }

// A place in the file's own terms. `region` counts its headings from 0.
pub spec data Site { region: Int, continent: List<u8>, cq_zone: Int, itu_zone: Int }

pub spec fn site_of(place: Place) -> Site {
  Site {
    region: place.region,
    continent: place.continent.code.bytes,
    cq_zone: place.cq_zone,
    itu_zone: place.itu_zone,
  }
}

// One entry of a prefix file. It's starred if its region is.
pub spec data Listing { call: List<u8>, is_full_call: Bool, is_starred: Bool, site: Site }

pub spec fn Listing.matches(self, call: [u8]) -> Bool {
  if @is_full_call {
    @call == call
  } else {
    @call.size <= call.size and @call == call[..@call.size]
  }
}

// A listed full call sign overrides any prefix, and otherwise the longest prefix wins. A starred
// region wins what's left.
pub spec fn Listing.beats(self, other: Listing) -> Bool {
  if @is_full_call != other.is_full_call { return @is_full_call }
  if @call.size != other.call.size { return @call.size > other.call.size }
  @is_starred and not other.is_starred
}

// Whether `found` is the place of the listing that matches the call sign and beats every other one
// that does, or is none if none matches.
pub spec fn is_located(listings: [Listing], call: [u8], found: Place?) -> Bool {
  place = found else return every listing in listings { not listing.matches(call) }
  any winner in listings {
    winner.site == site_of(place) and wins(listings, call, winner)
  }
}

pub spec fn wins(listings: [Listing], call: [u8], winner: Listing) -> Bool {
  winner.matches(call) and every other in listings {
    if other.matches(call) { other == winner or winner.beats(other) }
  }
}
