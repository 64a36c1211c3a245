// The regions and entries of a prefix file, which say where a call sign is and which station it is.

part atlas/proofs

import ./call_parts
import ./call_sign { CallSign }
import ./listing {
  Listing, as_listed, is_garbled, is_listed, is_located, is_nowhere, site_of, station_name, wins,
}
import ./place { Place }
import ./portable
import ./prefixes { Prefixes }

// `code` is the region's main prefix, by which the rules name it. A star before that marks a part
// of a country that only some contests count by itself, such as Sicily.
pub data Region { name: Text, code: CallSign, is_starred: Bool }

pub type Atlas {
  pub readonly regions: List<Region> = [],
  // Whether a starred region's stations count as its country's.
  pub readonly ignores_starred: Bool,
  // Where stations are. An entry that a starred region shares with a country is the region's here.
  places: Prefixes = Prefixes(),
  // The entries of the regions that aren't starred.
  countries: Prefixes = Prefixes(),
  // Every entry that has been added.
  pub readonly listings: ProofOnly<List<Listing>> = proof_only([]),
}
  // Every entry reaches the tables that it belongs in, and nothing else does.
  claim every entry in @listings { @keeps(@places, entry) }
  claim every entry in @listings { entry.is_starred or @keeps(@countries, entry) }
  claim @has_only_listings(@places, ignores_starred: false)
  claim @has_only_listings(@countries, ignores_starred: true)

pub fn Atlas.new(ignores_starred: Bool) -> Atlas { Atlas { ignores_starred } }

pub fn Atlas.add_region(edit self, take region: Region) {
  claim @regions == old @regions + [old region] and @listings == old @listings

  @regions.push(region)
}

// The same full call sign or prefix is already listed in another place.
pub data ListedElsewhere {}

pub fn Atlas.add_entry(edit self, take call: CallSign, is_full_call: Bool, place: Place)
    fails ListedElsewhere {
  proved require place.region < @regions.size and call.size > 0

  spec added = (old self).listing(old call, is_full_call, place)
  claim @regions == old @regions
  claim if succeeds { @listings == old @listings + [added] }

  // The file lists some of a starred region's calls under its country too, and the part wins.
  is_starred = @regions[place.region].is_starred
  in_starred = @starred_place(call, is_full_call)
  rival = if is_starred { in_starred } else { @countries.get(call, is_full_call) }
  if rival is some(earlier) and earlier != place { fail ListedElsewhere {} }

  @listings = proof_only(@listings + [added])
  if not is_starred { @countries.put(call, is_full_call, place) }
  if in_starred is none { @places.put(call, is_full_call, place) }
}

// Returns the place that a starred region lists for just this full call sign or prefix.
fn Atlas.starred_place(self, call: [u8], is_full_call: Bool) -> Place? {
  place = try @places.get(call, is_full_call)
  if @regions[place.region].is_starred { place } else { none }
}

// Returns where a call sign is, or none if it's in no region.
pub fn Atlas.locate(self, call: [u8]) -> Place? {
  claim is_located(@listings, as_listed(@listings, call), @ignores_starred, result)
  claim result == @place_of(call)
  claim if result is some(place) { place.region < @regions.size }

  if not call.has('/') {
    proof call_parts.one_part_is_read_whole(call)
    return @look_up(call, untagged: call, locator: call)
  }

  reading = portable.read(call)
  has_listing = @lists_in_full(call) or @lists_in_full(reading.untagged)
  if not has_listing and @listed_swap(reading.untagged) is some(listed) {
    other = portable.read(listed)
    return @look_up(listed, other.untagged, other.locator)
  }

  if (reading.is_garbled or reading.is_at_sea_or_in_air) and not has_listing { return none }
  @look_up(call, reading.untagged, reading.locator)
}

// Ignoring starred regions changes only the region, since African Italy is in Africa however it's
// counted.
fn Atlas.look_up(self, call: [u8], untagged: [u8], locator: [u8]) -> Place? {
  proved require untagged == call_parts.untagged(call) and locator == call_parts.locator(call)
  proved require not is_nowhere(@listings, call)

  claim is_located(@listings, call, @ignores_starred, result)
  claim if result is some(place) { place.region < @regions.size }

  proof table_has_the_winner(self, @places, false, call, @places.locate(call, untagged, locator))
  proof table_has_the_winner(
    self,
    @countries,
    true,
    call,
    @countries.locate(call, untagged, locator),
  )
  place = try @places.locate(call, untagged, locator)
  if not @ignores_starred { return place }
  Place { ..place, region: (try @countries.locate(call, untagged, locator)).region }
}

// Returns the name that all of one station's spellings share, or none if the text is garbled.
pub fn Atlas.identify(self, call: [u8]) -> CallSign? {
  claim (result is none) == is_garbled(@listings, call)
  claim if result is some(name) { name == station_name(@listings, call) }

  if not call.has('/') and portable.looks_like_call(call) { return copy call }

  if @lists_in_full(call) { return portable.in_order(call) }

  reading = portable.read(call)
  if reading.is_garbled
      and not @lists_in_full(reading.untagged)
      and @listed_swap(reading.untagged) is none {
    return none
  }

  proof call_parts.untagged_has_its_parts(call)
  portable.in_order(reading.untagged)
}

fn Atlas.lists_in_full(self, call: [u8]) -> Bool {
  claim result == is_listed(@listings, call)

  @places.by_full_call.has(call)
}

// Returns a call sign with its two parts swapped, if it's listed in full that way.
fn Atlas.listed_swap(self, untagged: [u8]) -> CallSign? {
  other = try portable.swapped(untagged)
  if @lists_in_full(other) { other } else { none }
}

// Returns the position of the region that has this main prefix.
pub fn Atlas.find_region(self, code: [u8]) -> Size? {
  @regions.find_where(region => code.equals_no_case_ascii(region.code))
}
