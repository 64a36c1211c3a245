// A slow model of a prefix file, which can write its own text and say where a call sign is. It's
// written from SPEC.md, NOTES.md and README.md, and calls none of the library's code.

import ../contest { CompileError, Contest }
import ./words { Words }

// There are few of these, and they begin alike, so that listings often overlap.
pub table Call | text: Str {
  k            | "K"
  k1           | "K1"
  k1a          | "K1A"
  k1ab         | "K1AB"
  k1a_portable | "K1A/P"
  kh6          | "KH6"
  kh6z         | "KH6Z"
  dl           | "DL"
  dl1a         | "DL1A"
  k1a_in_dl    | "DL/K1A"
  k1a_at_sea   | "K1A/MM"
  k1a_in_kh6   | "K1A/KH6"
  kh6_first    | "KH6/K1A/P"
  kh6z_moved   | "KH1Z/6"
  dl_tagged    | "DL/P"
  kh6_then_k1a | "KH6/K1A"
  mm_first     | "MM/K1A"
  two_calls    | "KH6Z/DL1A"
  dl1a_first   | "DL1A/KH6Z"
  no_call      | "K1/KH6"
  no_call_back | "KH6/K1"
}

pub table Continent | code: Str {
  africa            | "AF"
  antarctica        | "AN"
  asia              | "AS"
  europe            | "EU"
  north_america     | "NA"
  oceania           | "OC"
  south_america     | "SA"
}

// The two kinds of zone share numbers, so that mixing them up changes a score.
pub table Zone | number: Int {
  low          | 1
  middle       | 5
  high         | 40
}

pub data Listing {
  call: Call,
  is_full_call: Bool = false,
  continent: Continent? = none,
  cq_zone: Zone? = none,
  itu_zone: Zone? = none,
  has_position: Bool = false,
}

pub type Listings = List<Listing> where it.size <= 5

pub data Region {
  is_starred: Bool = false,
  continent: Continent,
  cq_zone: Zone,
  itu_zone: Zone,
  listings: Listings,
}

pub type Layout = one_line | wrapped | untidy
pub type Regions = List<Region> where 1 <= it.size <= 5
pub data World { regions: Regions, layout: Layout }

// The region at position 0 is named "Land 0", and has the main prefix R0.
pub data Place { region: Int, continent: Continent, cq_zone: Zone, itu_zone: Zone }

fn Listing.text(self) -> Text {
  var text = if @is_full_call { "={@call.text}" } else { "{@call.text}" }
  if @cq_zone is some(zone) { text.add("({zone.number})") }
  if @itu_zone is some(zone) { text.add("[{zone.number}]") }
  if @has_position { text.add("<-31.95/115.86>") }
  if @continent is some(continent) { text.add("\{{continent.code}}") }
  if @has_position { text.add("~-8.0~") }
  text
}

pub fn World.text(self) -> Text {
  var text = ""
  for at, region in @regions {
    text.add("Land {at}: {region.cq_zone.number.zero_pad(2)}: {region.itu_zone.number}: ")
    text.add(
      "{region.continent.code}: 7.5: -9: 2.0: {if region.is_starred { "*" } else { "" }}R{at}:"
    )

    listings = region.listings.map(listing => listing.text())
    text.add(match @layout {
      :one_line => "{listings.join(",")};\n"
      :wrapped => "\r\n    {listings.join(",\r\n    ")};\r\n"
      :untidy => "\n\n # Note: K1;\n\t{listings.join(" , ").lower_ascii()} ,\n; \n"
    })
  }

  text
}

data Row { call: Call, is_full_call: Bool, is_starred: Bool, place: Place }

fn Region.row(self, at: Int, listing: Listing) -> Row {
  place = Place {
    region: at,
    continent: listing.continent else @continent,
    cq_zone: listing.cq_zone else @cq_zone,
    itu_zone: listing.itu_zone else @itu_zone,
  }

  Row { call: listing.call, is_full_call: listing.is_full_call, is_starred: @is_starred, place }
}

fn World.rows(self) -> List<Row> {
  var rows = List<Row>()
  for at, region in @regions {
    for listing in region.listings { rows.push(region.row(at, listing)) }
  }

  rows
}

fn Row.clashes_with(self, other: Row) -> Bool {
  (@call, @is_full_call, @is_starred) == (other.call, other.is_full_call, other.is_starred)
    and @place != other.place
}

fn World.has_clash(self) -> Bool {
  rows = @rows()
  rows.any(a => rows.any(b => a.clashes_with(b)))
}

// Leaves out each listing that clashes with an earlier one.
pub fn World.without_clashes(self) -> World {
  var regions = List<Region>(), kept = List<Row>()
  for at, region in @regions {
    var listings = List<Listing>()
    for listing in region.listings {
      row = region.row(at, listing)
      if kept.any(earlier => earlier.clashes_with(row)) { continue }
      kept.push(row)
      listings.push(listing)
    }

    regions.push(Region { ..region, listings })
  }

  World { regions, layout: @layout }
}

// Returns the listed station that a call sign is with its parts swapped, or else the call sign.
fn World.station(self, call: Str) -> Text {
  words = Words(call)
  if @lists(call) or @lists(words.untagged()) { return call }
  if words.swapped() is some(other) and @lists(other) { other } else { call }
}

pub fn World.locate(self, written: Str, ignores_starred: Bool) -> Place? {
  call = @station(written)
  words = Words(call)
  is_listed = @lists(call) or @lists(words.untagged())
  if not is_listed and call.has('/') and (words.is_garbled() or words.is_afloat) { return none }

  matches = @rows().filter(row => {
    if row.is_full_call {
      row.call.text == call or row.call.text == words.untagged()
    } else {
      words.whereabouts().starts_with(row.call.text)
    }
  })

  counted = matches.filter(row => not (ignores_starred and row.is_starred))
  Place { ..try best_place(matches), region: (try best_place(counted)).region }
}

pub fn World.is_garbled(self, written: Str) -> Bool {
  call = @station(written)
  words = Words(call)
  words.is_garbled() and not @lists(call) and not @lists(words.untagged())
}

// Returns the parts that tell one station from another, in any order.
pub fn World.parts_of(self, written: Str) -> List<Text> {
  call = @station(written)
  if @lists(call) { call.split('/').map(word => "{word}") } else { Words(call).kept }
}

fn World.lists(self, call: Str) -> Bool {
  @rows().any(row => row.is_full_call and row.call.text == call)
}

// A full call sign is longer with its tags, so the one that's listed as written wins.
fn best_place(rows: [Row]) -> Place? {
  rows.max_by(row => (row.is_full_call, row.call.text.size, row.is_starred))?.place
}

// The operator is in a region of its own, which comes last and which no Call is in.
fn compile(world: World, ignores_starred: Bool) -> Contest {
  rules = "band 20m 14000 14350\nmodes cw\nlimit 1 per band\npoints 1\n"
  Contest.compile(
    if ignores_starred { "{rules}ignore starred regions" } else { rules },
    "{world.text()}Home: 1: 1: AN: 0: 0: 0: H: H;",
    "H1ME",
  )
}

fn expect_agreement(world: World, ignores_starred: Bool) {
  compiled = compile(world, ignores_starred)
  for call in Call.all {
    found = compiled.locate(call.text).map(it => {
      "{it.region} {it.main_prefix.utf8_lossy()} {it.continent.name} {it.cq_zone} {it.itu_zone}"
    })

    expect found == world.locate(call.text, ignores_starred).map(it => {
      "Land {it.region} R{it.region} {it.continent.name} {it.cq_zone.number} {it.itu_zone.number}"
    })
  }
}

test "call signs are located as the model says" (world: World, ignores_starred: Bool) {
  expect_agreement(world.without_clashes(), ignores_starred)
}

// This compares two runs of the library, and so doesn't depend on the model's reading of the rule.
test "how regions are counted never changes a station's continent or zones" (drawn: World) {
  world = drawn.without_clashes()
  with_starred = compile(world, false)
  without_starred = compile(world, true)
  for call in Call.all {
    found = without_starred.locate(call.text) else continue
    expect with_starred.locate(call.text).map(it => (it.continent, it.cq_zone, it.itu_zone))
      == (found.continent, found.cq_zone, found.itu_zone)
  }
}

// A test that calls this runs once for each way of listing the call.
fn region_that_lists(call: Call) -> Region {
  listings: Listings = [Listing { call, is_full_call: each(false, true) }]
  Region {
    is_starred: each(false, true),
    continent: :asia,
    cq_zone: :low,
    itu_zone: :low,
    listings,
  }
}

fn expect_refusal_if_clash(world: World, ignores_starred: Bool) {
  if world.has_clash() {
    expect compile(world, ignores_starred) fails CompileError { source: :prefixes, .. }
  } else {
    expect_agreement(world, ignores_starred)
  }
}

test "a prefix file is refused just when its listings clash" (world: World, ignores_starred: Bool) {
  expect_refusal_if_clash(world, ignores_starred)
}

test "a call that's listed three times is treated alike in every order" {
  regions: Regions = [region_that_lists(:k1a), region_that_lists(:k1a), region_that_lists(:k1a)]
  expect_refusal_if_clash(World { regions, layout: :one_line }, each(false, true))
}

test "a call of two parts is located as the model says, however its two orders are listed" {
  orders: (Call, Call) = each(
    (:k1a_in_kh6, :kh6_then_k1a),
    (:k1a_in_kh6, :kh6_first),
    (:two_calls, :dl1a_first),
    (:no_call, :no_call_back),
    (:k1a_at_sea, :mm_first),
  )

  country = Region { continent: :europe, cq_zone: :high, itu_zone: :high, listings: [] }
  regions: Regions = [
    region_that_lists(orders.0),
    region_that_lists(orders.1),
    Region { ..country, listings: [Listing { call: :k }] },
    Region { ..country, listings: [Listing { call: :kh6 }] },
    Region { ..country, listings: [Listing { call: :dl }] },
  ]

  expect_agreement(World { regions, layout: :one_line }, each(false, true))
}
