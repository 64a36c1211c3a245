// Reads a prefix file in the cty.dat format that contest loggers share. Each region has a heading
// of eight fields, and then a list of prefixes and =full calls that ends with a semicolon.

import ./call_parts
import ./call_sign { CallSign }
import ./cty_format as format
import ./listing {
  Listing, as_listed, is_garbled, is_listed, is_located, is_nowhere, site_of, station_name, wins,
}
import ./mistake { Mistake, not_a, quoted }
import ./place { Place, parse_continent, parse_cq_zone, parse_itu_zone }
import ./portable
import ./prefixes { Prefixes }
import ./text_file

// `code` is the region's main prefix, by which the rules name it. A star before that marks a part
// of a country that only some contests count by itself, such as Sicily.
pub data Region { name: Text, code: CallSign, is_starred: Bool }

pub type Atlas {
  pub readonly regions: List<Region> = [],
  // Whether a starred region's stations count as its country's.
  pub readonly ignores_starred: Bool,
  // Where stations are. An entry that a starred region shares with a country is the region's here.
  places: Prefixes = Prefixes(),
  // The entries of the regions that aren't starred.
  countries: Prefixes = Prefixes(),
  // Every entry that has been added.
  pub readonly listings: ProofOnly<List<Listing>> = proof_only([]),
}
  // Every entry reaches the tables that it belongs in, and nothing else does.
  claim every entry in @listings { @keeps(@places, entry) }
  claim every entry in @listings { entry.is_starred or @keeps(@countries, entry) }
  claim @has_only_listings(@places, ignores_starred: false)
  claim @has_only_listings(@countries, ignores_starred: true)

// Returns where a call sign is, or none if it's in no region.
pub fn Atlas.locate(self, call: [u8]) -> Place? {
  claim is_located(@listings, as_listed(@listings, call), @ignores_starred, result)
  claim result == @place_of(call)
  claim if result is some(place) { place.region < @regions.size }

  if not call.has('/') {
    proof call_parts.one_part_is_read_whole(call)
    return @look_up(call, untagged: call, locator: call)
  }

  reading = portable.read(call)
  has_listing = @lists_in_full(call) or @lists_in_full(reading.untagged)
  if not has_listing and @listed_swap(reading.untagged) is some(listed) {
    other = portable.read(listed)
    return @look_up(listed, other.untagged, other.locator)
  }

  if (reading.is_garbled or reading.is_at_sea_or_in_air) and not has_listing { return none }
  @look_up(call, reading.untagged, reading.locator)
}

// Ignoring starred regions changes only the region, since African Italy is in Africa however it's
// counted.
fn Atlas.look_up(self, call: [u8], untagged: [u8], locator: [u8]) -> Place? {
  proved require untagged == call_parts.untagged(call) and locator == call_parts.locator(call)
  proved require not is_nowhere(@listings, call)

  claim is_located(@listings, call, @ignores_starred, result)
  claim if result is some(place) { place.region < @regions.size }

  proof table_has_the_winner(self, @places, false, call, @places.locate(call, untagged, locator))
  proof table_has_the_winner(
    self,
    @countries,
    true,
    call,
    @countries.locate(call, untagged, locator),
  )
  place = try @places.locate(call, untagged, locator)
  if not @ignores_starred { return place }
  Place { ..place, region: (try @countries.locate(call, untagged, locator)).region }
}

// Returns the name that all of one station's spellings share, or none if the text is garbled.
pub fn Atlas.identify(self, call: [u8]) -> CallSign? {
  claim (result is none) == is_garbled(@listings, call)
  claim if result is some(name) { name == station_name(@listings, call) }

  if not call.has('/') and portable.looks_like_call(call) { return copy call }

  if @lists_in_full(call) { return portable.in_order(call) }

  reading = portable.read(call)
  if reading.is_garbled
      and not @lists_in_full(reading.untagged)
      and @listed_swap(reading.untagged) is none {
    return none
  }

  proof call_parts.untagged_has_its_parts(call)
  portable.in_order(reading.untagged)
}

fn Atlas.lists_in_full(self, call: [u8]) -> Bool {
  claim result == is_listed(@listings, call)

  @places.by_full_call.has(call)
}

// Returns a call sign with its two parts swapped, if it's listed in full that way.
fn Atlas.listed_swap(self, untagged: [u8]) -> CallSign? {
  other = try portable.swapped(untagged)
  if @lists_in_full(other) { other } else { none }
}

// Returns the position of the region that has this main prefix.
pub fn Atlas.find_region(self, code: [u8]) -> Size? {
  @regions.find_where(region => code.equals_no_case_ascii(region.code))
}

pub fn read(text: [u8], ignores_starred: Bool = false) -> Atlas fails Mistake {
  // The atlas has every region and entry of the file, and no others.
  claim if succeeds { result.is_read_from(text_file.lines_of(text)) }
  claim if succeeds { result.ignores_starred == ignores_starred }

  spec lines = text_file.lines_of(text)
  var atlas = Atlas { ignores_starred }
  var open: Heading? = none
  for index, raw_line in text_file.lines(text) {
    invariant if open is some(heading) { heading.place.region < atlas.regions.size }
    invariant atlas.is_read_from(lines[..index])
    invariant if open is some(heading) {
      format.headings(lines[..index]).last() is some(fields)
        and site_of(heading.place) == format.heading_site(fields, atlas.regions.size - 1)
    }

    line = index + 1
    var rest = raw_line.trim()
    if rest.is_empty() or rest.starts_with("#") { continue }

    if rest.cut_last(':') is (fields, some(after)) {
      if open is some(heading) { fail unfinished(heading) }
      open = Heading { line, place: atlas.add_region(fields, line) }
      rest = after.trim()
    }

    heading = open else fail Mistake { line, message: "expected a region's heading" }
    atlas.add_entries(rest.strip_suffix(";") else rest, heading.place, line)
    if rest.ends_with(";") { open = none }
  }

  if open is some(heading) { fail unfinished(heading) }
  if atlas.regions.is_empty() { fail Mistake { line: 0, message: "there are no regions" } }
  atlas
}

// A region's heading, with the place that its entries are in unless they say otherwise.
data Heading { line: Int, place: Place }

fn unfinished(heading: Heading) -> Mistake {
  Mistake { line: heading.line, message: "this region's list doesn't end with a semicolon" }
}

fn Atlas.add_region(edit self, heading: [u8], line: Int) -> Place fails Mistake {
  claim if succeeds {
    result.region == old @regions.size and @regions.size == result.region + 1
  }

  claim @listings == old @listings
  claim if succeeds {
    @regions[..result.region] == old @regions
      and @regions[result.region].is_read_from(heading)
      and site_of(result) == format.heading_site(heading, result.region)
  }

  fields = heading.split(':').map(field => field.trim())
  [name, cq_zone, itu_zone, continent, _latitude, _longitude, _utc_offset, marked_code] = fields
    else fail Mistake { line, message: "a region's heading needs eight fields" }

  prove fields == heading.parts(':').map(field => field.trim())
  prove name == format.field(heading, 0) and marked_code == format.field(heading, 7)

  code = call_sign.parse(marked_code.strip_prefix("*") else marked_code)
    else fail not_a("a prefix", marked_code, line)

  if @find_region(code) is not none {
    fail Mistake { line, message: "two regions have the main prefix {quoted(code)}" }
  }

  place = Place {
    region: @regions.size,
    continent: parse_continent(continent) else fail not_a("a continent", continent, line),
    cq_zone: parse_cq_zone(cq_zone) else fail not_a("a CQ zone", cq_zone, line),
    itu_zone: parse_itu_zone(itu_zone) else fail not_a("an ITU zone", itu_zone, line),
  }

  @regions.push(Region { name: name.utf8_lossy(), code, is_starred: marked_code.starts_with("*") })
  place
}

fn Atlas.add_entries(edit self, list: [u8], region_place: Place, line: Int) fails Mistake {
  proved require region_place.region < @regions.size

  spec is_starred = (old @regions)[region_place.region].is_starred
  claim @regions == old @regions
  claim if succeeds {
    @listings
      == old @listings + format.listings_of(list.parts(','), is_starred, site_of(region_place))
  }

  for entry in list.split(',') {
    if not entry.trim().is_empty() { @add_entry(entry.trim(), region_place, line) }
  }
}

const override_openers = ascii_set(`([{<~`)

// Adds an entry such as `KH6`, `=W1AW` or `UA9(17)[30]{AS}`.
fn Atlas.add_entry(edit self, entry: [u8], region_place: Place, line: Int) fails Mistake {
  proved require region_place.region < @regions.size

  spec region = (old @regions)[region_place.region]
  claim @regions == old @regions
  claim if succeeds {
    @listings
      == old @listings + [format.listing_of(entry, region.is_starred, site_of(region_place))]
  }

  overrides_at = entry.find_in_or_end(override_openers)
  name = entry[..overrides_at]
  call = call_sign.parse(name.strip_prefix("=") else name)
    else fail not_a("a prefix or a call sign", entry, line)

  place = with_overrides(region_place, entry[overrides_at..])
    else fail Mistake { line, message: "can't read the zones or continent of {quoted(entry)}" }

  is_full_call = name.starts_with("=")
  spec added = @listing(call, is_full_call, place)

  // The file lists some of a starred region's calls under its country too, and the part wins.
  is_starred = @regions[place.region].is_starred
  in_starred = @starred_place(call, is_full_call)
  rival = if is_starred { in_starred } else { @countries.get(call, is_full_call) }
  if rival is some(earlier) and earlier != place {
    fail Mistake { line, message: "{quoted(name)} is already listed in another place" }
  }

  @listings = proof_only(@listings + [added])
  if not is_starred { @countries.put(call, is_full_call, place) }
  if in_starred is none { @places.put(call, is_full_call, place) }
}

// Returns the place that a starred region lists for just this full call sign or prefix.
fn Atlas.starred_place(self, call: [u8], is_full_call: Bool) -> Place? {
  place = try @places.get(call, is_full_call)
  if @regions[place.region].is_starred { place } else { none }
}

// Applies any of (CQ zone), [ITU zone] and {continent}. No score depends on a <position> or a
// ~UTC offset~, so those are passed over.
fn with_overrides(region_place: Place, overrides: [u8]) -> Place? {
  claim if result is some(place) { place.region == region_place.region }
  claim if result is some(place) {
    site_of(place) == format.overridden(site_of(region_place), overrides)
  }

  var place = region_place, rest = overrides
  while rest.first() is some(opener) {
    invariant format.overridden(site_of(place), rest)
      == format.overridden(site_of(region_place), overrides)

    (value, after) = rest[1..].cut(try closer_of(opener))
    match opener {
      '(' => place.cq_zone = try parse_cq_zone(value)
      '[' => place.itu_zone = try parse_itu_zone(value)
      '{' => place.continent = try parse_continent(value)
      else => {}
    }

    rest = try after
  }

  place
}

table closer_of(opener: u8) -> u8? {
  '('  => ')'
  '['  => ']'
  '{'  => '}'
  '<'  => '>'
  '~'  => '~'
  else => none
}

// The terms that the claims above use, and their proofs.

// What `locate` returns. A definition can't call that, since it builds lists.
pub spec fn Atlas.place_of(self, call: [u8]) -> Place? {
  require call.size <= Size.max_items()

  claim is_located(@listings, as_listed(@listings, call), @ignores_starred, result)

  spelling = as_listed(@listings, call)
  if is_nowhere(@listings, spelling) { return none }
  proof call_parts.reading_never_lengthens(spelling)
  @look_up(spelling, call_parts.untagged(spelling), call_parts.locator(spelling))
}

pub spec fn Atlas.is_read_from(self, lines: [[u8]]) -> Bool {
  @listings == format.listings_in(lines)
    and @regions.size == format.headings(lines).size
    and every at in 0..@regions.size { @regions[at].is_read_from(format.headings(lines)[at]) }
}

spec fn Region.is_read_from(self, heading: [u8]) -> Bool {
  @code == format.main_prefix(heading)
    and @is_starred == format.is_starred(heading)
    and @name.bytes == format.field(heading, 0).utf8_lossy()
}

spec fn Atlas.listing(self, call: [u8], is_full_call: Bool, place: Place) -> Listing {
  is_starred = @regions.get(place.region)?.is_starred else false
  Listing { call, is_full_call, is_starred, site: site_of(place) }
}

// Whether an entry is in the table, or else has lost its place there to a starred region's.
spec fn Atlas.keeps(self, table: Prefixes, entry: Listing) -> Bool {
  by_call = if entry.is_full_call { table.by_full_call } else { table.by_prefix }
  place = by_call.get(entry.call) else return false
  kept = @listing(entry.call, entry.is_full_call, place)
  entry.call.size > 0 and (kept == entry or kept.is_starred and not entry.is_starred)
}

spec fn Atlas.has_only_listings(self, table: Prefixes, ignores_starred: Bool) -> Bool {
  (every call, place in table.by_full_call { @lists(call, true, place, ignores_starred) })
    and every call, place in table.by_prefix { @lists(call, false, place, ignores_starred) }
}

spec fn Atlas.lists(
  self,
  call: [u8],
  is_full_call: Bool,
  place: Place,
  ignores_starred: Bool,
) -> Bool {
  entry = @listing(call, is_full_call, place)
  place.region < @regions.size and @listings.has(entry) and not entry.is_ignored(ignores_starred)
}

proof fn table_has_the_winner(
  atlas: Atlas,
  table: Prefixes,
  ignores_starred: Bool,
  call: [u8],
  found: Place?,
) {
  require every entry in atlas.listings {
    entry.is_ignored(ignores_starred) or atlas.keeps(table, entry)
  }

  require atlas.has_only_listings(table, ignores_starred)
  require table.is_best_match(call, call_parts.untagged(call), call_parts.locator(call), found)

  claim is_winners_place(atlas.listings, call, ignores_starred, found)

  place = found else return
  if table.by_full_call.has(call) or table.by_full_call.has(call_parts.untagged(call)) { return }

  locator = call_parts.locator(call)
  prove every size in 1..=locator.size {
    if table.by_prefix.get(locator[..size]) == found
        and every longer in size + 1..=locator.size { not table.by_prefix.has(locator[..longer]) } {
      is_winners_place(atlas.listings, call, ignores_starred, found)
    }
  } by {
    prove wins(atlas.listings, call, ignores_starred, atlas.listing(locator[..size], false, place))
  }
}

// Whether `found` is the place of the listing that wins, or is none if none does.
spec fn is_winners_place(
  listings: [Listing],
  call: [u8],
  ignores_starred: Bool,
  found: Place?,
) -> Bool {
  place = found else return every listing in listings { not listing.matches(call, ignores_starred) }
  any winner in listings {
    winner.site == site_of(place) and wins(listings, call, ignores_starred, winner)
  }
}

// A call that's listed in two places is refused, unless just one of them is in a starred region.
pub proof fn entries_never_clash(atlas: Atlas, a: Listing, b: Listing) {
  require atlas.listings.has(a), atlas.listings.has(b)
  require (a.call, a.is_full_call, a.is_starred) == (b.call, b.is_full_call, b.is_starred)

  claim a.site == b.site
}
