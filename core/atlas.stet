// The regions and entries of a prefix file, which say where a call sign is and which station it is.

part atlas/proofs

import ../definitions/call_parts
import ../definitions/listing {
  Listing, as_listed, has_full_listing, has_match, is_garbled, is_listed, is_located, is_nowhere,
  site_of, station_name, wins,
}
import ../proofs/call_lemmas
import ./call_sign { CallSign }
import ./place { Place }
import ./portable { Query }
import ./prefixes { Prefixes }

// `code` is the region's main prefix, by which the rules name it. A star before that marks a part
// of a country that only some contests count by itself, such as Sicily.
pub data Region { name: Text, code: CallSign, is_starred: Bool }

pub type Atlas {
  pub readonly regions: List<Region> = [],
  // Whether a starred region's stations count as its country's.
  pub readonly ignores_starred: Bool,
  // Where stations are. An entry that a starred region shares with a country is the region's here.
  places: Prefixes = Prefixes(),
  // The entries of the regions that aren't starred.
  countries: Prefixes = Prefixes(),
  // Every entry that has been added.
  pub readonly listings: ProofOnly<List<Listing>> = proof_only([]),
}
  // Every entry reaches the tables that it belongs in, and nothing else does.
  claim every entry in @listings { @keeps(@places, entry) }
  claim every entry in @listings { entry.is_starred or @keeps(@countries, entry) }
  claim @has_only_listings(@places, ignores_starred: false)
  claim @has_only_listings(@countries, ignores_starred: true)

pub fn Atlas.new(ignores_starred: Bool) -> Atlas { Atlas { ignores_starred } }

pub fn Atlas.add_region(edit self, take region: Region) {
  claim @regions == old @regions + [old region] and @listings == old @listings

  @regions.push(region)
}

// The same full call sign or prefix is already listed in another place.
pub data ListedElsewhere {}

pub fn Atlas.add_entry(edit self, take call: CallSign, is_full_call: Bool, place: Place)
    fails ListedElsewhere {
  proved require place.region < @regions.size and call.size > 0

  spec added = (old self).listing(old call, is_full_call, place)
  claim @regions == old @regions
  claim if succeeds { @listings == old @listings + [added] }

  // The file lists some of a starred region's calls under its country too, and the part wins.
  is_starred = @regions[place.region].is_starred
  in_starred = @starred_place(call, is_full_call)
  rival = if is_starred { in_starred } else { @countries.get(call, is_full_call) }
  if rival is some(earlier) and earlier != place { fail ListedElsewhere {} }

  @listings = proof_only(@listings + [added])
  if not is_starred { @countries.put(call, is_full_call, place) }
  if in_starred is none { @places.put(call, is_full_call, place) }
}

// Returns the place that a starred region lists for just this full call sign or prefix.
fn Atlas.starred_place(self, call: [u8], is_full_call: Bool) -> Place? {
  place = try @places.get(call, is_full_call)
  if @regions[place.region].is_starred { place } else { none }
}

// Returns where a call sign is, or none if it's in no region.
pub fn Atlas.locate(self, call: [u8]) -> Place? {
  claim is_located(@listings, call, @ignores_starred, result)
  claim result == @place_of(call)
  claim if result is some(place) { place.region < @regions.size }

  // Most call signs have no slash, and so no other spelling. Reading them would only cost time.
  // Such text is looked up even if it's garbled, so that the start of a call sign has a place.
  if not call.has('/') {
    proof call_lemmas.one_part_is_read_whole(call)
    return @look_up(Query.of_one_part(call))
  }

  // If only the other order is listed, looking that up gives this call sign's place.
  proof the_listed_spelling_stands_in(@listings, call, @ignores_starred)
  reading = portable.read(call)
  query = Query(call, reading)
  match @how_listed(query) {
    :in_this_order => @look_up(query)
    :swapped(listed) => @look_up(Query(listed, portable.read(listed)))
    :unlisted if reading.is_garbled or reading.is_at_sea_or_in_air => none
    :unlisted => @look_up(query)
  }
}

// What `locate` returns. A definition can't call that, since it builds lists.
pub spec fn Atlas.place_of(self, call: [u8]) -> Place? {
  require call.size <= Size.max_items()

  claim is_located(@listings, call, @ignores_starred, result)

  if is_nowhere(@listings, call) { return none }
  spelling = as_listed(@listings, call)
  proof the_listed_spelling_stands_in(@listings, call, @ignores_starred)
  proof call_lemmas.reading_never_lengthens(spelling)
  untagged = call_parts.untagged(spelling)
  @look_up(Query {
    written: spelling,
    untagged: if untagged == spelling { none } else { untagged },
    locator: call_parts.locator(spelling),
  })
}

// Returns the name that all of one station's spellings share, or none if the text is garbled.
pub fn Atlas.identify(self, call: [u8]) -> CallSign? {
  claim (result is none) == is_garbled(@listings, call)
  claim if result is some(name) { name == station_name(@listings, call) }

  // An ordinary call sign is its own name whether it's listed or not, which saves reading it and
  // looking it up.
  if not call.has('/') and portable.looks_like_call(call) { return copy call }

  // A call sign that's listed as it's written keeps its tags.
  if @lists_in_full(call) { return portable.in_order(call) }

  reading = portable.read(call)
  if reading.is_garbled and @how_listed(Query(call, reading)) is :unlisted { return none }

  proof call_lemmas.untagged_has_its_parts(call)
  portable.in_order(reading.untagged)
}

// How a call sign is listed in full. `swapped` has the spelling that's listed.
type Listed = in_this_order | swapped(CallSign) | unlisted

// The other order is tried last, so if both are listed, each keeps its own place.
fn Atlas.how_listed(self, query: Query) -> Listed {
  proved require has_its_parts(query)

  claim (result is not :unlisted) == has_full_listing(@listings, query.written)
  claim as_listed(@listings, query.written)
    == if result is :swapped(listed) { listed } else { query.written }

  if @places.full_listing(query) is not none { return :in_this_order }
  other = portable.swapped(query.untagged else query.written) else return :unlisted
  if @lists_in_full(other) { :swapped(other) } else { :unlisted }
}

fn Atlas.lists_in_full(self, call: [u8]) -> Bool {
  claim result == is_listed(@listings, call)

  @places.by_full_call.has(call)
}

// Ignoring starred regions changes only the region, since African Italy is in Africa however it's
// counted.
fn Atlas.look_up(self, query: Query) -> Place? {
  proved require has_its_parts(query) and query.written == as_listed(@listings, query.written)
  proved require not is_nowhere(@listings, query.written)

  claim is_located(@listings, query.written, @ignores_starred, result)
  claim if result is some(place) { place.region < @regions.size }

  proof table_has_the_winner(self, @places, false, query, @places.locate(query))
  proof table_has_the_winner(self, @countries, true, query, @countries.locate(query))
  place = try @places.locate(query)
  if not @ignores_starred { return place }
  Place { ..place, region: (try @countries.locate(query)).region }
}

// Returns the position of the region that has this main prefix.
pub fn Atlas.find_region(self, code: [u8]) -> Size? {
  @regions.find_where(region => code.equals_no_case_ascii(region.code))
}
