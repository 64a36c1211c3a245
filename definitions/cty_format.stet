// What the lines of a well-formed cty.dat file say, by definition. Only claims use this.

import ../core/atlas { Atlas, Region }
import ./listing { Listing, Site }
import ./notation { canonical }

// Whether an atlas has every region and entry of these lines, and no others.
pub spec fn is_read_from(atlas: Atlas, lines: [[u8]]) -> Bool {
  atlas.listings == listings_in(lines)
    and atlas.regions.size == headings(lines).size
    and every at in 0..atlas.regions.size { is_heading_of(atlas.regions[at], headings(lines)[at]) }
}

pub spec fn is_heading_of(region: Region, heading: [u8]) -> Bool {
  region.code == main_prefix(heading)
    and region.is_starred == is_starred(heading)
    and region.name.bytes == field(heading, 0).utf8_lossy()
}

// Each heading is the part of its line that comes before the last colon.
pub spec fn headings(lines: [[u8]]) -> [[u8]] {
  line = lines.last() else return []
  earlier = headings(lines[..lines.size - 1])
  if last_colon(line) is some(at) { earlier + [content(line)[..at]] } else { earlier }
}

// Every entry of the file, in order. Each belongs to the latest heading.
pub spec fn listings_in(lines: [[u8]]) -> [Listing] {
  line = lines.last() else return []
  earlier = listings_in(lines[..lines.size - 1])
  heading = headings(lines).last() else return earlier
  site = heading_site(heading, headings(lines).size - 1)
  earlier + listings_of(list_on(line).parts(','), is_starred(heading), site)
}

pub spec fn listings_of(entries: [[u8]], is_starred: Bool, region_site: Site) -> [Listing] {
  entries
    .filter(entry => entry.trim().size > 0)
    .map(entry => listing_of(entry.trim(), is_starred, region_site))
}

pub spec fn listing_of(entry: [u8], is_starred: Bool, region_site: Site) -> Listing {
  name_size = entry.find_where(c => c is '(' | '[' | '{' | '<' | '~') else entry.size
  name = entry[..name_size]
  Listing {
    call: canonical(name.strip_prefix("=") else name),
    is_full_call: name.starts_with("="),
    is_starred,
    site: overridden(region_site, entry[name_size..]),
  }
}

pub spec fn overridden(site: Site, overrides: [u8]) -> Site {
  decreases overrides.size

  opener = overrides.first() else return site
  closer: u8 = match opener {
    '(' => ')'
    '[' => ']'
    '{' => '}'
    '<' => '>'
    else => '~'
  }

  (value, after) = overrides[1..].cut(closer)
  rest = after else return site
  match opener {
    '(' => overridden(Site { ..site, cq_zone: number(value) }, rest)
    '[' => overridden(Site { ..site, itu_zone: number(value) }, rest)
    '{' => overridden(Site { ..site, continent: upper(value) }, rest)
    else => overridden(site, rest)
  }
}

pub spec fn heading_site(heading: [u8], region: Int) -> Site {
  Site {
    region,
    cq_zone: number(field(heading, 1)),
    itu_zone: number(field(heading, 2)),
    continent: upper(field(heading, 3)),
  }
}

pub spec fn is_starred(heading: [u8]) -> Bool { field(heading, 7).starts_with("*") }

pub spec fn main_prefix(heading: [u8]) -> [u8] {
  canonical(field(heading, 7).strip_prefix("*") else field(heading, 7))
}

pub spec fn field(heading: [u8], at: Int) -> [u8] { (heading.parts(':').get(at) else []).trim() }

// What follows any heading on a line, without the semicolon that ends a region's list.
pub spec fn list_on(line: [u8]) -> [u8] {
  list = if last_colon(line) is some(at) { content(line)[at + 1..].trim() } else { content(line) }
  list.strip_suffix(";") else list
}

spec fn content(line: [u8]) -> [u8] {
  if line.trim().starts_with("#") { [] } else { line.trim() }
}

spec fn last_colon(line: [u8]) -> Int? { content(line).find_last(':') }
spec fn number(text: [u8]) -> Int { text.parse_digits(10) else 0 }
spec fn upper(text: [u8]) -> [u8] { text.map(c => c.upper_ascii()) }
