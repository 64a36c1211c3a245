// Reads a prefix file in the cty.dat format that contest loggers share. Each region has a heading
// of eight fields, and then a list of prefixes and =full calls that ends with a semicolon.

import ./call_sign { CallSign }
import ./cty_format as format
import ./listing { Listing, is_located, site_of, wins }
import ./mistake { Mistake, not_a, quoted }
import ./place { Place, parse_continent, parse_cq_zone, parse_itu_zone }
import ./prefixes { Prefixes }

// `code` is the region's main prefix, by which the rules name it. A star before that marks a part
// of a country that only some contests count by itself, such as Sicily.
pub data Region { name: Text, code: CallSign, is_starred: Bool }

// What an entry of the file names, which is a full call sign or a prefix.
pub data Pattern { call: CallSign, is_full_call: Bool }

pub type Atlas {
  pub readonly regions: List<Region>,
  pub readonly prefixes: Prefixes,
  // The countries' entries that lost to a starred region's. They still mustn't disagree.
  outranked: Map<Pattern, Place> = Map(),
  // Every entry that has been added.
  pub readonly listings: ProofOnly<List<Listing>> = proof_only([]),
}
  claim every _, place in @prefixes.by_full_call { place.region < @regions.size }
  claim every _, place in @prefixes.by_prefix { place.region < @regions.size }
  // Every entry reaches the table, and nothing else does.
  claim every entry in @listings { @keeps(entry) }
  claim every call, place in @prefixes.by_full_call { @listings.has(@listing(call, true, place)) }
  claim every call, place in @prefixes.by_prefix { @listings.has(@listing(call, false, place)) }

// Returns where a call sign is, or none if no entry matches it.
pub fn Atlas.locate(self, call: [u8]) -> Place? {
  claim is_located(@listings, call, result)

  proof table_has_the_winner(self, call, @prefixes.locate(call))
  @prefixes.locate(call)
}

// Returns the position of the region that has this main prefix.
pub fn Atlas.find_region(self, code: [u8]) -> Size? {
  @regions.find_where(region => code.equals_no_case_ascii(region.code))
}

// If starred regions are ignored, their calls fall to the countries that they're part of.
pub fn read(text: [u8], ignores_starred: Bool = false) -> Atlas fails Mistake {
  // The atlas has every region and entry of the file, and no others.
  claim if succeeds { result.is_read_from(text.line_list(), ignores_starred) }

  spec lines = text.line_list()
  var atlas = Atlas { regions: [], prefixes: Prefixes() }
  var open: Heading? = none
  for index, raw_line in text.lines() {
    invariant if open is some(heading) { heading.place.region < atlas.regions.size }
    invariant atlas.is_read_from(lines[..index], ignores_starred)
    invariant if open is some(heading) {
      format.headings(lines[..index]).last() is some(fields)
        and site_of(heading.place) == format.heading_site(fields, atlas.regions.size - 1)
    }

    line = index + 1
    var rest = raw_line.trim()
    if rest.is_empty() or rest.starts_with("#") { continue }

    if rest.cut_last(':') is (fields, some(after)) {
      if open is some(heading) { fail unfinished(heading) }
      open = Heading { line, place: atlas.add_region(fields, line) }
      rest = after.trim()
    }

    heading = open else fail Mistake { line, message: "expected a region's heading" }
    is_ignored = ignores_starred and atlas.regions[heading.place.region].is_starred
    if not is_ignored {
      atlas.add_entries(rest.strip_suffix(";") else rest, heading.place, line)
    }

    if rest.ends_with(";") { open = none }
  }

  if open is some(heading) { fail unfinished(heading) }
  if atlas.regions.is_empty() { fail Mistake { line: 0, message: "there are no regions" } }
  atlas
}

// A region's heading, with the place that its entries are in unless they say otherwise.
data Heading { line: Int, place: Place }

fn unfinished(heading: Heading) -> Mistake {
  Mistake { line: heading.line, message: "this region's list doesn't end with a semicolon" }
}

fn Atlas.add_region(edit self, heading: [u8], line: Int) -> Place fails Mistake {
  claim if succeeds {
    result.region == old @regions.size and @regions.size == result.region + 1
  }

  claim @listings == old @listings
  claim if succeeds {
    @regions[..result.region] == old @regions
      and @regions[result.region].is_read_from(heading)
      and site_of(result) == format.heading_site(heading, result.region)
  }

  fields = heading.split(':').map(field => field.trim())
  [name, cq_zone, itu_zone, continent, _latitude, _longitude, _utc_offset, marked_code] = fields
    else fail Mistake { line, message: "a region's heading needs eight fields" }

  prove fields == heading.parts(':').map(field => field.trim())
  prove name == format.field(heading, 0) and marked_code == format.field(heading, 7)

  code = call_sign.parse(marked_code.strip_prefix("*") else marked_code)
    else fail not_a("a prefix", marked_code, line)

  if @find_region(code) is not none {
    fail Mistake { line, message: "two regions have the main prefix {quoted(code)}" }
  }

  place = Place {
    region: @regions.size,
    continent: parse_continent(continent) else fail not_a("a continent", continent, line),
    cq_zone: parse_cq_zone(cq_zone) else fail not_a("a CQ zone", cq_zone, line),
    itu_zone: parse_itu_zone(itu_zone) else fail not_a("an ITU zone", itu_zone, line),
  }

  @regions.push(Region { name: name.utf8_lossy(), code, is_starred: marked_code.starts_with("*") })
  place
}

fn Atlas.add_entries(edit self, list: [u8], region_place: Place, line: Int) fails Mistake {
  proved require region_place.region < @regions.size

  spec is_starred = (old @regions)[region_place.region].is_starred
  claim @regions == old @regions
  claim if succeeds {
    @listings
      == old @listings + format.listings_of(list.parts(','), is_starred, site_of(region_place))
  }

  for entry in list.split(',') {
    invariant @regions == old @regions

    if not entry.trim().is_empty() { @add_entry(entry.trim(), region_place, line) }
  }
}

const override_openers = ascii_set(`([{<~`)

// Adds an entry such as `KH6`, `=W1AW` or `UA9(17)[30]{AS}`.
fn Atlas.add_entry(edit self, entry: [u8], region_place: Place, line: Int) fails Mistake {
  proved require region_place.region < @regions.size

  spec is_starred = (old @regions)[region_place.region].is_starred
  claim @regions == old @regions
  claim if succeeds {
    @listings == old @listings + [format.listing_of(entry, is_starred, site_of(region_place))]
  }

  overrides_at = entry.find_in_or_end(override_openers)
  name = entry[..overrides_at]
  call = call_sign.parse(name.strip_prefix("=") else name)
    else fail not_a("a prefix or a call sign", entry, line)

  place = with_overrides(region_place, entry[overrides_at..])
    else fail Mistake { line, message: "can't read the zones or continent of {quoted(entry)}" }

  is_full_call = name.starts_with("=")
  spec added = @listing(call, is_full_call, place)
  listed = if is_full_call {
    @prefixes.by_full_call.get(call)
  } else {
    @prefixes.by_prefix.get(call)
  }

  if listed is some(earlier) and earlier != place {
    // The file lists some of a starred region's calls under its country too, and the part wins.
    was_starred = @regions[earlier.region].is_starred
    in_country = if was_starred { place } else { earlier }
    if was_starred == @regions[place.region].is_starred
        or @outranked.get_or_insert(Pattern { call, is_full_call }, in_country) != in_country {
      fail Mistake { line, message: "{quoted(name)} is already listed in another place" }
    }

    if was_starred {
      @listings = proof_only(@listings + [added])
      return
    }
  }

  @listings = proof_only(@listings + [added])
  if is_full_call {
    @prefixes.put_full_call(call, place)
  } else {
    @prefixes.put_prefix(call, place)
  }
}

// Applies any of (CQ zone), [ITU zone] and {continent}. No score depends on a <position> or a
// ~UTC offset~, so those are passed over.
fn with_overrides(region_place: Place, overrides: [u8]) -> Place? {
  claim if result is some(place) { place.region == region_place.region }
  claim if result is some(place) {
    site_of(place) == format.overridden(site_of(region_place), overrides)
  }

  var place = region_place, rest = overrides
  while rest.first() is some(opener) {
    invariant format.overridden(site_of(place), rest)
      == format.overridden(site_of(region_place), overrides)

    (value, after) = rest[1..].cut(try closer_of(opener))
    match opener {
      '(' => place.cq_zone = try parse_cq_zone(value)
      '[' => place.itu_zone = try parse_itu_zone(value)
      '{' => place.continent = try parse_continent(value)
      else => {}
    }

    rest = try after
  }

  place
}

table closer_of(opener: u8) -> u8? {
  '('  => ')'
  '['  => ']'
  '{'  => '}'
  '<'  => '>'
  '~'  => '~'
  else => none
}

// The terms that the claims above use, and their proofs.

pub spec fn Atlas.is_read_from(self, lines: [[u8]], ignores_starred: Bool) -> Bool {
  @listings == format.listings_in(lines, ignores_starred)
    and @regions.size == format.headings(lines).size
    and every at in 0..@regions.size { @regions[at].is_read_from(format.headings(lines)[at]) }
}

spec fn Region.is_read_from(self, heading: [u8]) -> Bool {
  @code == format.main_prefix(heading)
    and @is_starred == format.is_starred(heading)
    and @name.bytes == format.field(heading, 0).utf8_lossy()
}

spec fn Atlas.listing(self, call: [u8], is_full_call: Bool, place: Place) -> Listing {
  is_starred = @regions.get(place.region)?.is_starred else false
  Listing { call, is_full_call, is_starred, site: site_of(place) }
}

// Whether an entry is in the table, or else has lost its place there to a starred region's.
spec fn Atlas.keeps(self, entry: Listing) -> Bool {
  table = if entry.is_full_call { @prefixes.by_full_call } else { @prefixes.by_prefix }
  place = table.get(entry.call) else return false
  kept = @listing(entry.call, entry.is_full_call, place)
  entry.call.size > 0 and (kept == entry or kept.is_starred and @has_outranked(entry))
}

spec fn Atlas.has_outranked(self, entry: Listing) -> Bool {
  not entry.is_starred and any pattern, place in @outranked {
    pattern.call == entry.call
      and pattern.is_full_call == entry.is_full_call
      and site_of(place) == entry.site
  }
}

proof fn table_has_the_winner(atlas: Atlas, call: [u8], found: Place?) {
  require if atlas.prefixes.by_full_call.has(call) {
    found == atlas.prefixes.by_full_call.get(call)
  } else {
    atlas.prefixes.is_longest_match(call, found)
  }

  claim is_located(atlas.listings, call, found)

  place = found else return
  if atlas.prefixes.by_full_call.has(call) { return }

  prove every size in 1..=call.size {
    if atlas.prefixes.by_prefix.get(call[..size]) == found
        and every longer in size + 1..=call.size {
          not atlas.prefixes.by_prefix.has(call[..longer])
        } {
      is_located(atlas.listings, call, found)
    }
  } by {
    prove wins(atlas.listings, call, atlas.listing(call[..size], false, place))
  }
}

// A call that's listed in two places is refused, unless just one of them is in a starred region.
pub proof fn entries_never_clash(atlas: Atlas, a: Listing, b: Listing) {
  require atlas.listings.has(a), atlas.listings.has(b)
  require (a.call, a.is_full_call, a.is_starred) == (b.call, b.is_full_call, b.is_starred)

  claim a.site == b.site
}
