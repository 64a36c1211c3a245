// Reads a prefix file in the cty.dat format that contest loggers share. Each region has a heading
// of eight fields, and then a list of prefixes and =full calls that ends with a semicolon.

import ./call_sign { CallSign }
import ./mistake { Mistake, not_a, quoted }
import ./place { Place, parse_continent, parse_cq_zone, parse_itu_zone }
import ./prefixes { Prefixes }

// `code` is the region's main prefix, by which the rules name it. A star before that marks a part
// of a country that only some contests count by itself, such as Sicily.
pub data Region { name: Text, code: CallSign, is_starred: Bool }

// What an entry of the file names, which is a full call sign or a prefix.
pub data Pattern { call: CallSign, is_full_call: Bool }

pub type Atlas {
  pub readonly regions: List<Region>,
  pub readonly prefixes: Prefixes,
  // The countries' entries that lost to a starred region's. They still mustn't disagree.
  outranked: Map<Pattern, Place> = Map(),
}
  claim every _, place in @prefixes.by_full_call { place.region < @regions.size }
  claim every _, place in @prefixes.by_prefix { place.region < @regions.size }

// Returns the position of the region that has this main prefix.
pub fn Atlas.find_region(self, code: [u8]) -> Size? {
  @regions.find_where(region => code.equals_no_case_ascii(region.code))
}

// If starred regions are ignored, their calls fall to the countries that they're part of.
pub fn read(text: [u8], ignores_starred: Bool = false) -> Atlas fails Mistake {
  var atlas = Atlas { regions: [], prefixes: Prefixes() }
  var open: Heading? = none
  for index, raw_line in text.lines() {
    invariant if open is some(heading) { heading.place.region < atlas.regions.size }

    line = index + 1
    var rest = raw_line.trim()
    if rest.is_empty() or rest.starts_with("#") { continue }

    if rest.cut_last(':') is (fields, some(after)) {
      if open is some(heading) { fail unfinished(heading) }
      open = Heading { line, place: atlas.add_region(fields, line) }
      rest = after.trim()
    }

    heading = open else fail Mistake { line, message: "expected a region's heading" }
    is_ignored = ignores_starred and atlas.regions[heading.place.region].is_starred
    for entry in (rest.strip_suffix(";") else rest).split(',') {
      if is_ignored or entry.trim().is_empty() { continue }
      atlas.add_entry(entry.trim(), heading.place, line)
    }

    if rest.ends_with(";") { open = none }
  }

  if open is some(heading) { fail unfinished(heading) }
  if atlas.regions.is_empty() { fail Mistake { line: 0, message: "there are no regions" } }
  atlas
}

// A region's heading, with the place that its entries are in unless they say otherwise.
data Heading { line: Int, place: Place }

fn unfinished(heading: Heading) -> Mistake {
  Mistake { line: heading.line, message: "this region's list doesn't end with a semicolon" }
}

fn Atlas.add_region(edit self, heading: [u8], line: Int) -> Place fails Mistake {
  fields = heading.split(':').map(field => field.trim())
  [name, cq_zone, itu_zone, continent, _latitude, _longitude, _utc_offset, marked_code] = fields
    else fail Mistake { line, message: "a region's heading needs eight fields" }

  code = call_sign.parse(marked_code.strip_prefix("*") else marked_code)
    else fail not_a("a prefix", marked_code, line)

  if @find_region(code) is not none {
    fail Mistake { line, message: "two regions have the main prefix {quoted(code)}" }
  }

  place = Place {
    region: @regions.size,
    continent: parse_continent(continent) else fail not_a("a continent", continent, line),
    cq_zone: parse_cq_zone(cq_zone) else fail not_a("a CQ zone", cq_zone, line),
    itu_zone: parse_itu_zone(itu_zone) else fail not_a("an ITU zone", itu_zone, line),
  }

  @regions.push(Region { name: name.utf8_lossy(), code, is_starred: marked_code.starts_with("*") })
  place
}

const override_openers = ascii_set(`([{<~`)

// Adds an entry such as `KH6`, `=W1AW` or `UA9(17)[30]{AS}`.
fn Atlas.add_entry(edit self, entry: [u8], region_place: Place, line: Int) fails Mistake {
  proved require region_place.region < @regions.size

  claim @regions.size == old @regions.size

  overrides_at = entry.find_in_or_end(override_openers)
  name = entry[..overrides_at]
  call = call_sign.parse(name.strip_prefix("=") else name)
    else fail not_a("a prefix or a call sign", entry, line)

  place = with_overrides(region_place, entry[overrides_at..])
    else fail Mistake { line, message: "can't read the zones or continent of {quoted(entry)}" }

  is_full_call = name.starts_with("=")
  listed = if is_full_call {
    @prefixes.by_full_call.get(call)
  } else {
    @prefixes.by_prefix.get(call)
  }

  if listed is some(earlier) and earlier != place {
    // The file lists some of a starred region's calls under its country too, and the part wins.
    was_starred = @regions[earlier.region].is_starred
    in_country = if was_starred { place } else { earlier }
    if was_starred == @regions[place.region].is_starred
        or @outranked.get_or_insert(Pattern { call, is_full_call }, in_country) != in_country {
      fail Mistake { line, message: "{quoted(name)} is already listed in another place" }
    }

    if was_starred { return }
  }

  if is_full_call {
    @prefixes.put_full_call(call, place)
  } else {
    @prefixes.put_prefix(call, place)
  }
}

// Applies any of (CQ zone), [ITU zone] and {continent}. No score depends on a <position> or a
// ~UTC offset~, so those are passed over.
fn with_overrides(region_place: Place, overrides: [u8]) -> Place? {
  claim if result is some(place) { place.region == region_place.region }

  var place = region_place, rest = overrides
  while rest.first() is some(opener) {
    (value, after) = rest[1..].cut(try closer_of(opener))
    match opener {
      '(' => place.cq_zone = try parse_cq_zone(value)
      '[' => place.itu_zone = try parse_itu_zone(value)
      '{' => place.continent = try parse_continent(value)
      else => {}
    }

    rest = try after
  }

  place
}

table closer_of(opener: u8) -> u8? {
  '('  => ')'
  '['  => ']'
  '{'  => '}'
  '<'  => '>'
  '~'  => '~'
  else => none
}
