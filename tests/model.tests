// Compares the library with a slow model, from the text of generated rules to the ranking. The
// model is written from SPEC.md and README.md, and calls none of the library's code.

import ../contest { CompileError, Contact, Contest, Score, Verdict }
import ./world { Listing, Region, World }
import ./words { Words }

// A call sign and its areas, as the rules name them. They're empty if its place isn't known.
data Station {
  call: Text,
  parts: List<Text>,
  region: Text,
  continent: Text,
  cq_zone: Text,
  itu_zone: Text,
  is_garbled: Bool = false,
}

// A prefix file, the operator's place in it, and some of its regions for conditions to name.
data Scene { prefix_file: Text, home: Station, named_regions: List<Text> }

table Frequency | hertz: Int | band: Str {
  low_40m       | 7_000_000  | "40m"
  high_40m      | 7_300_000  | "40m"
  mid_20m       | 14_200_000 | "20m"
  outside       | 7_300_001  | ""
}

type Mode = cw | phone | digital
data Signal { frequency: Frequency, mode: Mode, is_typed_loosely: Bool }
data Heard { station: Station, signal: Signal }

table Per | text: Str {
  contest | "contest"
  band    | "band"
  mode    | "mode"
  both    | "band and mode"
}

table Area  | text: Str {
  region    | "region"
  continent | "continent"
  cq        | "cq-zone"
  itu       | "itu-zone"
}

type Question = same(Area) | in_named(Area) | on_40m | in_cw
type Clause { question: Question, is_negated: Bool }
type Clauses = List<Clause> where it.size <= 2
type Limit = Int where 1 <= it <= 3

type Setup {
  allows_digital: Bool,
  ignores_starred: Bool,
  limit: Limit,
  limit_per: Per,
  special_points: List<(u8, Clause, Clause?)>,
  other_points: u8?,
  multipliers: List<(Area, Per, Clauses)>,
}

fn Scene.named(self, area: Area) -> List<Text> {
  match area {
    :region => @named_regions
    :continent => ["AS", "NA", "SA"]
    :cq => ["5", "31"]
    :itu => ["8", "40"]
  }
}

fn Clause.text(self, scene: Scene) -> Text {
  question = match @question {
    :same(area) => "same {area.text}"
    :in_named(area) => "{area.text} {scene.named(area).join(" ")}"
    :on_40m => "band 40m"
    :in_cw => "mode cw"
  }

  if @is_negated { "not {question}" } else { question }
}

fn Setup.text(self, scene: Scene) -> Text {
  var text = "band 40m 7000 7300\nband 20m 14000 14350\nmodes cw phone\n"
  text.add("limit {@limit} per {@limit_per.text}\npoints 7 if continent EU\n")
  for (points, first, second) in @special_points {
    text.add("points {points} if {first.text(scene)}")
    if second is some(clause) { text.add(" and {clause.text(scene)}") }
    text.add("\n")
  }

  if @other_points is some(points) { text.add("points {points}\n") }
  for (area, per, clauses) in @multipliers {
    text.add("multiplier {area.text} per {per.text}")
    for i, clause in clauses {
      text.add(" {if i == 0 { "if" } else { "and" }} {clause.text(scene)}")
    }

    text.add("\n")
  }

  if @allows_digital { text.add("modes digital\n") }
  if @ignores_starred { text.add("ignore starred regions\n") }
  text
}

fn Setup.names_regions(self) -> Bool {
  clauses = @special_points.flat_map(((_, first, second)) => [first, second else first])
    + @multipliers.flat_map(((_, _, conditions)) => conditions)

  clauses.any(clause => clause.question is :in_named(:region))
}

fn Station.is_same_as(self, other: Station) -> Bool {
  (@parts + other.parts).all(word => {
    @parts.count(it => it == word) == other.parts.count(it => it == word)
  })
}

fn Station.area(self, area: Area) -> Text {
  match area {
    :region => @region
    :continent => @continent
    :cq => @cq_zone
    :itu => @itu_zone
  }
}

fn Heard.meets(self, clause: Clause, scene: Scene) -> Bool {
  answer = match clause.question {
    :same(area) => @station.area(area) == scene.home.area(area)
    :in_named(area) => scene.named(area).has(@station.area(area))
    :on_40m => @signal.frequency.band == "40m"
    :in_cw => @signal.mode == :cw
  }

  answer != clause.is_negated
}

fn Heard.within(self, per: Per) -> Text {
  match per {
    :contest => "all"
    :band => @signal.frequency.band
    :mode => @signal.mode.name
    :both => "{@signal.frequency.band} {@signal.mode.name}"
  }
}

// Returns the points that a contact earns after those that have counted, or why it earns nothing.
fn Setup.points(self, scene: Scene, counted: [Heard], heard: Heard) -> u8 fails Verdict {
  if heard.station.is_garbled { fail :bad_call }
  if heard.station.is_same_as(scene.home) { fail :own_call }
  if heard.signal.frequency is :outside { fail :out_of_band }
  if heard.signal.mode is :digital and not @allows_digital { fail :wrong_mode }
  if heard.station.region == "" { fail :unknown_region }
  points = @listed_points(scene, heard) else fail :not_eligible
  times = counted.count(other => {
    other.station.is_same_as(heard.station) and other.within(@limit_per) == heard.within(@limit_per)
  })

  if times == @limit { fail :repeat }
  points
}

fn Setup.listed_points(self, scene: Scene, heard: Heard) -> u8? {
  if heard.station.continent == "EU" { return 7 }
  for (points, first, second) in @special_points {
    if heard.meets(first, scene) and heard.meets(second else first, scene) { return points }
  }

  @other_points
}

// Returns a log's score, and the verdict on its last contact.
fn Setup.score(self, scene: Scene, log: [Heard]) -> (Score, Verdict) {
  var counted = List<Heard>(), points = 0, multipliers = List<Text>(), verdict = Verdict.counts
  for heard in log {
    points += @points(scene, counted, heard) catch reason {
      verdict = reason
      continue
    }

    verdict = :counts
    counted.push(heard)
    for (area, per, clauses) in @multipliers {
      if clauses.all(clause => heard.meets(clause, scene)) {
        multipliers.push_unique("{area.text} {heard.station.area(area)} {heard.within(per)}")
      }
    }
  }

  total = if @multipliers.is_empty() { points } else { points * multipliers.size }
  (Score { contacts: counted.size, points, multipliers: multipliers.size, total }, verdict)
}

fn Heard.call_as_typed(self) -> Text {
  if @signal.is_typed_loosely { " {@station.call.lower_ascii()}\r\n" } else { @station.call }
}

fn contacts(all: [Heard], calls: [Text]) -> List<Contact> {
  var contacts = List<Contact>()
  for at, heard in all {
    contacts.push(Contact {
      call: calls[at].bytes,
      hertz: heard.signal.frequency.hertz,
      mode: match heard.signal.mode {
        :cw => :cw
        :phone => :phone
        :digital => :digital
      },
    })
  }

  contacts
}

data Outcome { index: Int, verdict: Verdict, points: Int, multipliers: Int, value: Int }

fn expect_agreement(setup: Setup, scene: Scene, log: [Heard], announced: [Heard]) {
  compiled = Contest.compile(setup.text(scene), scene.prefix_file, scene.home.call.lower_ascii())
  logged_calls = log.map(heard => heard.call_as_typed())
  announced_calls = announced.map(heard => heard.call_as_typed())
  (before, _) = setup.score(scene, log)
  expect compiled.score(contacts(log, logged_calls)) == before

  var expected = List<Outcome>()
  for index, heard in announced {
    (after, verdict) = setup.score(scene, log + [heard])
    expected.push(Outcome {
      index,
      verdict,
      points: after.points - before.points,
      multipliers: after.multipliers - before.multipliers,
      value: after.total - before.total,
    })
  }

  ranking = compiled.rank(contacts(log, logged_calls), contacts(announced, announced_calls))
  outcomes = ranking.prospects.map(it => Outcome {
    index: it.index,
    verdict: it.verdict,
    points: it.gain.points,
    multipliers: it.gain.multipliers,
    value: it.gain.value,
  })

  expect ranking.score == before
  expect outcomes == expected.sorted_by(outcome => (-outcome.value, outcome.index))
}

const fixed_file = """
  United States: 5: 8: NA: 0: 0: 0: K: K,K6(3)[6],=KH6Z;
  Hawaii: 31: 61: OC: 0: 0: 0: KH6: KH6;
  Canada: 5: 9: NA: 0: 0: 0: VE: VE;
  Germany: 14: 28: EU: 0: 0: 0: DL: DL;
  """

// The places are worked out by hand from the file above.
table Call | text: Str    | region: Str | continent: Str | cq_zone: Str | itu_zone: Str {
  east     | "K1A"        | "K"         | "NA"           | "5"          | "8"
  west     | "K6A"        | "K"         | "NA"           | "3"          | "6"
  listed   | "KH6Z"       | "K"         | "NA"           | "5"          | "8"
  hawaii   | "KH6ZZ"      | "KH6"       | "OC"           | "31"         | "61"
  canada   | "VE1A"       | "VE"        | "NA"           | "5"          | "9"
  germany  | "DL1A"       | "DL"        | "EU"           | "14"         | "28"
  own      | "K1ME"       | "K"         | "NA"           | "5"          | "8"
  own_qrp  | "K1ME/QRP"   | "K"         | "NA"           | "5"          | "8"
  tagged   | "KH6Z/P"     | "K"         | "NA"           | "5"          | "8"
  moved    | "K1A/6"      | "K"         | "NA"           | "3"          | "6"
  visitor  | "DL1A/KH6"   | "KH6"       | "OC"           | "31"         | "61"
  reversed | "KH6/DL1A/M" | "KH6"       | "OC"           | "31"         | "61"
  at_sea   | "K1A/MM"     | ""          | ""             | ""           | ""
  unknown  | "Q1A"        | ""          | ""             | ""           | ""
  noise    | "KH6"        | ""          | ""             | ""           | ""
  garbled  | "K1?"        | ""          | ""             | ""           | ""
}

fn Call.station(self) -> Station {
  Station {
    call: @text,
    parts: Words(@text).kept,
    region: @region,
    continent: @continent,
    cq_zone: @cq_zone,
    itu_zone: @itu_zone,
    is_garbled: self is :garbled | :noise,
  }
}

test "scores and rankings agree with the model" (
  setup: Setup,
  log: List<(Call, Signal)>,
  announced: List<(Call, Signal)>,
) {
  expect_agreement(
    setup,
    Scene { prefix_file: fixed_file, home: Call.own.station(), named_regions: ["K", "KH6"] },
    log.map(((call, signal)) => Heard { station: call.station(), signal }),
    announced.map(((call, signal)) => Heard { station: call.station(), signal }),
  )
}

fn station_in(map: World, setup: Setup, call: world.Call) -> Station {
  if map.is_garbled(call.text) { return Station { ..Call.garbled.station(), call: call.text } }
  parts = map.parts_of(call.text)
  place = map.locate(call.text, setup.ignores_starred)
    else return Station { ..Call.unknown.station(), call: call.text, parts }

  Station {
    call: call.text,
    parts,
    region: "R{place.region}",
    continent: place.continent.code,
    cq_zone: "{place.cq_zone.number}",
    itu_zone: "{place.itu_zone.number}",
  }
}

// This comes last in each generated file, so that most call signs are somewhere.
const fallback = Region {
  continent: :north_america,
  cq_zone: :middle,
  itu_zone: :low,
  listings: [Listing { call: :k }],
}

test "they agree under generated prefix files, wherever the operator is" (
  setup: Setup,
  drawn: World,
  own_call: world.Call,
  log: List<(world.Call, Signal)>,
  announced: List<(world.Call, Signal)>,
) {
  map = World { ..drawn, regions: drawn.regions.first_items(4) + [fallback] }.without_clashes()
  home = station_in(map, setup, own_call)
  var scene = Scene { prefix_file: map.text(), home, named_regions: ["R0", "R1"] }
  if home.region == "" {
    expect Contest.compile(setup.text(scene), scene.prefix_file, home.call) fails CompileError {
      source: :own_call,
      ..,
    }

    return
  }

  // Rules that name an ignored region are refused. They're then scored with the fallback named.
  if setup.ignores_starred
      and setup.names_regions()
      and map.regions[..2].any(region => region.is_starred) {
    expect Contest.compile(setup.text(scene), scene.prefix_file, home.call) fails CompileError {
      source: :rules,
      ..,
    }

    scene.named_regions = ["R{map.regions.size - 1}"]
  }

  expect_agreement(
    setup,
    scene,
    log.map(((call, signal)) => Heard { station: station_in(map, setup, call), signal }),
    announced.map(((call, signal)) => Heard { station: station_in(map, setup, call), signal }),
  )
}
