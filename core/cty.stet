// Reads a prefix file in the cty.dat format that contest loggers share. Each region has a heading
// of eight fields, and then a list of prefixes and =full calls that ends with a semicolon.

import ../definitions/cty_format as format
import ../definitions/listing { site_of }
import ../definitions/notation { lines_of }
import ./atlas { Atlas, ListedElsewhere, Region }
import ./call_sign
import ./mistake { Mistake, not_a, quoted }
import ./place { Place, parse_continent, parse_cq_zone, parse_itu_zone }
import ./text_file

pub fn read(text: [u8], ignores_starred: Bool = false) -> Atlas fails Mistake {
  // The atlas has every region and entry of the file, and no others.
  claim if succeeds { format.is_read_from(result, lines_of(text)) }
  claim if succeeds { result.ignores_starred == ignores_starred }

  spec lines = lines_of(text)
  var atlas = Atlas(ignores_starred)
  var open: Heading? = none
  for index, raw_line in text_file.lines(text) {
    invariant if open is some(heading) { heading.place.region < atlas.regions.size }
    invariant format.is_read_from(atlas, lines[..index])
    invariant if open is some(heading) {
      format.headings(lines[..index]).last() is some(fields)
        and site_of(heading.place) == format.heading_site(fields, atlas.regions.size - 1)
    }

    line = index + 1
    var rest = raw_line.trim()
    if rest.is_empty() or rest.starts_with("#") { continue }

    if rest.cut_last(':') is (fields, some(after)) {
      if open is some(heading) { fail unfinished(heading) }
      open = Heading { line, place: read_heading(edit atlas, fields, line) }
      rest = after.trim()
    }

    heading = open else fail Mistake { line, message: "expected a region's heading" }
    read_entries(edit atlas, rest.strip_suffix(";") else rest, heading.place, line)
    if rest.ends_with(";") { open = none }
  }

  if open is some(heading) { fail unfinished(heading) }
  if atlas.regions.is_empty() { fail Mistake { line: 0, message: "there are no regions" } }
  atlas
}

// A region's heading, with the place that its entries are in unless they say otherwise.
data Heading { line: Int, place: Place }

fn unfinished(heading: Heading) -> Mistake {
  Mistake { line: heading.line, message: "this region's list doesn't end with a semicolon" }
}

fn read_heading(edit atlas: Atlas, heading: [u8], line: Int) -> Place fails Mistake {
  claim if succeeds {
    result.region == old atlas.regions.size and atlas.regions.size == result.region + 1
  }

  claim atlas.listings == old atlas.listings
  claim if succeeds {
    atlas.regions[..result.region] == old atlas.regions
      and format.is_heading_of(atlas.regions[result.region], heading)
      and site_of(result) == format.heading_site(heading, result.region)
  }

  fields = heading.split(':').map(field => field.trim())
  [name, cq_zone, itu_zone, continent, _latitude, _longitude, _utc_offset, marked_code] = fields
    else fail Mistake { line, message: "a region's heading needs eight fields" }

  prove fields == heading.parts(':').map(field => field.trim())

  code = call_sign.parse(marked_code.strip_prefix("*") else marked_code)
    else fail not_a("a prefix", marked_code, line)

  if atlas.find_region(code) is not none {
    fail Mistake { line, message: "two regions have the main prefix {quoted(code)}" }
  }

  place = Place {
    region: atlas.regions.size,
    continent: parse_continent(continent) else fail not_a("a continent", continent, line),
    cq_zone: parse_cq_zone(cq_zone) else fail not_a("a CQ zone", cq_zone, line),
    itu_zone: parse_itu_zone(itu_zone) else fail not_a("an ITU zone", itu_zone, line),
  }

  atlas.add_region(Region {
    name: name.utf8_lossy(),
    code,
    is_starred: marked_code.starts_with("*"),
  })

  place
}

fn read_entries(edit atlas: Atlas, list: [u8], region_place: Place, line: Int) fails Mistake {
  proved require region_place.region < atlas.regions.size

  spec is_starred = (old atlas.regions)[region_place.region].is_starred
  claim atlas.regions == old atlas.regions
  claim if succeeds {
    atlas.listings
      == old atlas.listings + format.listings_of(list.parts(','), is_starred, site_of(region_place))
  }

  for entry in list.split(',') {
    if not entry.trim().is_empty() { read_entry(edit atlas, entry.trim(), region_place, line) }
  }
}

const override_openers = ascii_set(`([{<~`)

// Adds an entry such as `KH6`, `=W1AW` or `UA9(17)[30]{AS}`.
fn read_entry(edit atlas: Atlas, entry: [u8], region_place: Place, line: Int) fails Mistake {
  proved require region_place.region < atlas.regions.size

  spec region = (old atlas.regions)[region_place.region]
  claim atlas.regions == old atlas.regions
  claim if succeeds {
    atlas.listings
      == old atlas.listings + [format.listing_of(entry, region.is_starred, site_of(region_place))]
  }

  overrides_at = entry.find_in_or_end(override_openers)
  name = entry[..overrides_at]
  call = call_sign.parse(name.strip_prefix("=") else name)
    else fail not_a("a prefix or a call sign", entry, line)

  place = with_overrides(region_place, entry[overrides_at..])
    else fail Mistake { line, message: "can't read the zones or continent of {quoted(entry)}" }

  atlas.add_entry(call, name.starts_with("="), place) catch ListedElsewhere {} {
    fail Mistake { line, message: "{quoted(name)} is already listed in another place" }
  }
}

// Applies any of (CQ zone), [ITU zone] and {continent}. No score depends on a <position> or a
// ~UTC offset~, so those are passed over.
fn with_overrides(region_place: Place, overrides: [u8]) -> Place? {
  claim if result is some(place) { place.region == region_place.region }
  claim if result is some(place) {
    site_of(place) == format.overridden(site_of(region_place), overrides)
  }

  var place = region_place, rest = overrides
  while rest.first() is some(opener) {
    invariant format.overridden(site_of(place), rest)
      == format.overridden(site_of(region_place), overrides)

    (value, after) = rest[1..].cut(try closer_of(opener))
    match opener {
      '(' => place.cq_zone = try parse_cq_zone(value)
      '[' => place.itu_zone = try parse_itu_zone(value)
      '{' => place.continent = try parse_continent(value)
      else => {}
    }

    rest = try after
  }

  place
}

table closer_of(opener: u8) -> u8? {
  '('  => ')'
  '['  => ']'
  '{'  => '}'
  '<'  => '>'
  '~'  => '~'
  else => none
}
