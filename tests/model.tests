// Compares the library with a slow model, from the text of generated rules to the ranking. The
// model is written from SPEC.md and README.md, and calls none of the library's code.

import ../contest { CompileError, Contact, Contest, Prospect, Score, Verdict }
import ./world { Listing, Region, World }
import ./words { Words }

// A call sign and its areas, as the rules name them. They're empty if its place isn't known.
data Station {
  call: Text,
  parts: List<Text>,
  region: Text,
  continent: Text,
  cq_zone: Text,
  itu_zone: Text,
  is_garbled: Bool = false,
}

// A prefix file, the operator's place in it, and some of its regions for conditions to name.
data Scene { prefix_file: Text, home: Station, named_regions: List<Text> }

table Frequency | hertz: Int | band: Str {
  low_40m       | 7_000_000  | "40m"
  high_40m      | 7_300_000  | "40m"
  mid_20m       | 14_200_000 | "20m"
  outside       | 7_300_001  | ""
}

type Mode = cw | phone | digital

// The two lists share spellings with each other and with the zones.
const list_lines = "list state WA 5\nlist county NF 8 wa\nlist state nl=NF\n"

// What each text means as each kind of exchange, worked out by hand. It's empty if it means
// nothing.
table Sent | text: Str | cq: Str | itu: Str | state: Str | county: Str {
  five     | "5"       | "5"     | "5"      | "5"        | ""
  padded   | "05"      | "5"     | "5"      | ""         | ""
  eight    | "8"       | "8"     | "8"      | ""         | "8"
  high     | "40"      | "40"    | "40"     | ""         | ""
  higher   | "41"      | ""      | "41"     | ""         | ""
  wa       | "WA"      | ""      | ""       | "WA"       | "WA"
  nl       | "NL"      | ""      | ""       | "NL"       | ""
  nf       | "NF"      | ""      | ""       | "NL"       | "NF"
  noise    | "5 WA"    | ""      | ""       | ""         | ""
}

data Signal { frequency: Frequency, mode: Mode, sent: Sent?, is_typed_loosely: Bool }

// `used` is the exchange that the contact is scored by, once that has been worked out.
data Heard { station: Station, signal: Signal, used: Used? = none }
data Used { kind: Area, text: Text }

table Per | text: Str {
  contest | "contest"
  band    | "band"
  mode    | "mode"
  both    | "band and mode"
}

table Area  | text: Str {
  region    | "region"
  continent | "continent"
  cq        | "cq-zone"
  itu       | "itu-zone"
  state     | "state"
  county    | "county"
}

type PlaceArea = Area where it != :state and it != :county
type Kind = Area where it != :region and it != :continent

type Question = same(PlaceArea) | in_named(Area) | on_40m | in_cw
type Clause { question: Question, is_negated: Bool }
type Clauses = List<Clause> where it.size <= 2
type PlaceClause = Clause where not it.question is :in_named(:state | :county)
type Limit = Int where 1 <= it <= 3
type Digit = Int where 0 <= it <= 9
type Whole = Int where 1 <= it <= 100
type Places = List<Digit> where it.size <= 2

// A factor as it's written, with the digits after its point, and which of the rules' lines it's on.
type Factor { whole: Whole, places: Places, position: u8 }
  where whole < 100 or places.all(digit => digit == 0)

fn Factor.text(self) -> Text {
  if @places.is_empty() { "{@whole}" } else { "{@whole}.{@places.map(it => "{it}").join("")}" }
}

// Multiplies as on paper, from the last digit to the first, and keeps only the carries.
fn Factor.times(self, score: Int) -> Int {
  var carry = 0
  for digit in reverse @places { carry = (score * digit + carry) / 10 }
  score * @whole + carry
}

type Setup {
  allows_digital: Bool,
  ignores_starred: Bool,
  limit: Limit,
  limit_per: Per,
  special_points: List<(u8, Clause, Clause?)>,
  other_points: u8?,
  multipliers: List<(Area, Per, Clauses)>,
  special_kinds: List<(Kind, PlaceClause)>,
  other_kind: Kind?,
  factor: Factor?,
}

fn Scene.named(self, area: Area) -> List<Text> {
  match area {
    :region => @named_regions
    :continent => ["AS", "NA", "SA"]
    :cq => ["5", "31"]
    :itu => ["8", "40"]
    :state => ["NL", "5"]
    :county => ["WA"]
  }
}

fn Clause.text(self, scene: Scene) -> Text {
  question = match @question {
    :same(area) => "same {area.text}"
    :in_named(area) => "{area.text} {scene.named(area).join(" ")}"
    :on_40m => "band 40m"
    :in_cw => "mode cw"
  }

  if @is_negated { "not {question}" } else { question }
}

fn Setup.text(self, scene: Scene) -> Text {
  var text = "band 40m 7000 7300\nband 20m 14000 14350\nmodes cw phone\n"
  text.add("limit {@limit} per {@limit_per.text}\npoints 7 if continent EU\n")
  for (points, first, second) in @special_points {
    text.add("points {points} if {first.text(scene)}")
    if second is some(clause) { text.add(" and {clause.text(scene)}") }
    text.add("\n")
  }

  if @other_points is some(points) { text.add("points {points}\n") }
  for (area, per, clauses) in @multipliers {
    text.add("multiplier {area.text} per {per.text}")
    for i, clause in clauses {
      text.add(" {if i == 0 { "if" } else { "and" }} {clause.text(scene)}")
    }

    text.add("\n")
  }

  // These two never match, but let the other lines name either list.
  for list in ["state", "county"] { text.add("exchange {list} if band 40m and not band 40m\n") }
  for (kind, clause) in @special_kinds {
    text.add("exchange {kind.text} if {clause.text(scene)}\n")
  }

  if @other_kind is some(kind) { text.add("exchange {kind.text}\n") }
  text.add(list_lines)
  if @allows_digital { text.add("modes digital\n") }
  if @ignores_starred { text.add("ignore starred regions\n") }
  factor = @factor else return text
  var lines: List<Text> = text.lines().map(line => "{line}")
  lines.insert(Int(factor.position) % (lines.size + 1), "factor {factor.text()}")
  lines.join("\n")
}

fn Setup.names_regions(self) -> Bool {
  clauses = @special_points.flat_map(((_, first, second)) => [first, second else first])
    + @multipliers.flat_map(((_, _, conditions)) => conditions)
    + @special_kinds.map(((_, clause)) => Clause { ..clause })

  clauses.any(clause => clause.question is :in_named(:region))
}

fn Station.is_same_as(self, other: Station) -> Bool {
  (@parts + other.parts).all(word => {
    @parts.count(it => it == word) == other.parts.count(it => it == word)
  })
}

fn Station.area(self, area: Area) -> Text {
  match area {
    :region => @region
    :continent => @continent
    :cq => @cq_zone
    :itu => @itu_zone
    :state | :county => ""
  }
}

fn Heard.area(self, area: Area) -> Text {
  if @used is some(used) and used.kind == area { used.text } else { @station.area(area) }
}

fn Sent.meaning(self, kind: Area) -> Str {
  match kind {
    :cq => @cq
    :itu => @itu
    :state => @state
    :county => @county
    :region | :continent => ""
  }
}

fn Heard.meets(self, clause: Clause, scene: Scene) -> Bool {
  answer = match clause.question {
    :same(area) => @area(area) == scene.home.area(area)
    :in_named(area) => scene.named(area).has(@area(area))
    :on_40m => @signal.frequency.band == "40m"
    :in_cw => @signal.mode == :cw
  }

  answer != clause.is_negated
}

fn Heard.within(self, per: Per) -> Text {
  match per {
    :contest => "all"
    :band => @signal.frequency.band
    :mode => @signal.mode.name
    :both => "{@signal.frequency.band} {@signal.mode.name}"
  }
}

fn Setup.kind_due(self, scene: Scene, heard: Heard) -> Kind? {
  @special_kinds.first_where(((_, clause)) => heard.meets(clause, scene))?.0 else @other_kind
}

// Returns the exchange that a contact is scored by, or why it's refused before its points are
// looked up.
fn Setup.exchange(self, scene: Scene, counted: [Heard], heard: Heard) -> Used? fails Verdict {
  if heard.station.is_garbled { fail :bad_call }
  if heard.station.is_same_as(scene.home) { fail :own_call }
  if heard.signal.frequency is :outside { fail :out_of_band }
  if heard.signal.mode is :digital and not @allows_digital { fail :wrong_mode }
  if heard.station.region == "" { fail :unknown_region }
  kind = try @kind_due(scene, heard)
  if heard.signal.sent is some(sent) {
    if sent.meaning(kind) == "" { fail :bad_exchange }
    return Used { kind, text: sent.meaning(kind) }
  }

  for other in reverse counted {
    if other.station.is_same_as(heard.station) and other.used?.kind == kind { return other.used }
  }

  none
}

// Returns the points that a contact earns after those that have counted, or why it earns nothing.
fn Setup.points(self, scene: Scene, counted: [Heard], heard: Heard) -> u8 fails Verdict {
  points = @listed_points(scene, heard) else fail :not_eligible
  times = counted.count(other => {
    other.station.is_same_as(heard.station) and other.within(@limit_per) == heard.within(@limit_per)
  })

  if times == @limit { fail :repeat }
  points
}

fn Setup.listed_points(self, scene: Scene, heard: Heard) -> u8? {
  if heard.station.continent == "EU" { return 7 }
  for (points, first, second) in @special_points {
    if heard.meets(first, scene) and heard.meets(second else first, scene) { return points }
  }

  @other_points
}

// Returns a log's score, and the verdict on its last contact with the exchange that was used.
fn Setup.score(self, scene: Scene, log: [Heard]) -> (Score, Verdict, Used?) {
  var counted = List<Heard>(), points = 0, multipliers = List<Text>(), verdict = Verdict.counts
  var used: Used? = none
  for line in log {
    used = @exchange(scene, counted, line) catch reason {
      verdict = reason
      used = none
      continue
    }

    heard = Heard { ..line, used }
    points += @points(scene, counted, heard) catch reason {
      verdict = reason
      continue
    }

    verdict = :counts
    counted.push(heard)
    for (area, per, clauses) in @multipliers {
      if heard.area(area) != "" and clauses.all(clause => heard.meets(clause, scene)) {
        multipliers.push_unique("{area.text} {heard.area(area)} {heard.within(per)}")
      }
    }
  }

  var total = if @multipliers.is_empty() { points } else { points * multipliers.size }
  if @factor is some(factor) { total = factor.times(total) }
  (Score { contacts: counted.size, points, multipliers: multipliers.size, total }, verdict, used)
}

data Typed { call: Text, exchange: Text }

fn Heard.as_typed(self) -> Typed {
  Typed { call: @signal.typed(@station.call), exchange: @signal.typed(@signal.sent?.text else "") }
}

fn Signal.typed(self, text: Str) -> Text {
  if @is_typed_loosely { " {text.lower_ascii()}\r\n" } else { text }
}

fn contacts(all: [Heard], typed: [Typed]) -> List<Contact> {
  var contacts = List<Contact>()
  for at, heard in all {
    contacts.push(Contact {
      call: typed[at].call.bytes,
      exchange: typed[at].exchange.bytes,
      hertz: heard.signal.frequency.hertz,
      mode: match heard.signal.mode {
        :cw => :cw
        :phone => :phone
        :digital => :digital
      },
    })
  }

  contacts
}

// `exchange` has its text, and whether it was remembered.
data Outcome {
  index: Int,
  verdict: Verdict,
  points: Int,
  multipliers: Int,
  value: Int,
  exchange: (Text, Bool)?,
  is_exchange_missing: Bool,
}

fn Setup.outcome(self, scene: Scene, log: [Heard], heard: Heard, index: Int) -> Outcome {
  (before, _, _) = @score(scene, log)
  (after, verdict, used) = @score(scene, log + [heard])
  Outcome {
    index,
    verdict,
    points: after.points - before.points,
    multipliers: after.multipliers - before.multipliers,
    value: after.total - before.total,
    exchange: used.map(it => (it.text, heard.signal.sent is none)),
    is_exchange_missing: verdict is :counts | :repeat | :not_eligible
      and @kind_due(scene, heard) is not none
      and used is none,
  }
}

fn outcomes(prospects: [Prospect]) -> List<Outcome> {
  prospects.map(it => Outcome {
    index: it.index,
    verdict: it.verdict,
    points: it.gain.points,
    multipliers: it.gain.multipliers,
    value: it.gain.value,
    exchange: it.exchange.map(shown => (shown.text, shown.is_remembered)),
    is_exchange_missing: it.is_exchange_missing,
  })
}

fn expect_agreement(setup: Setup, scene: Scene, log: [Heard], announced: [Heard]) {
  compiled = Contest.compile(setup.text(scene), scene.prefix_file, scene.home.call.lower_ascii())
  typed_log = log.map(heard => heard.as_typed())
  typed_announcements = announced.map(heard => heard.as_typed())
  (score, _, _) = setup.score(scene, log)
  expect compiled.score(contacts(log, typed_log)) == score

  expected = List.filled_by(announced.size, at => setup.outcome(scene, log, announced[at], at))
  ranking = compiled.rank(contacts(log, typed_log), contacts(announced, typed_announcements))
  expect ranking.score == score
  expect outcomes(ranking.prospects)
    == expected.sorted_by(outcome => (-outcome.value, outcome.index))

  checked = compiled.check(contacts(log, typed_log))
  expect checked.score == score
  expect outcomes(checked.lines)
    == List.filled_by(log.size, at => setup.outcome(scene, log[..at], log[at], at))
}

const fixed_file = """
  United States: 5: 8: NA: 0: 0: 0: K: K,K6(3)[6],=KH6Z;
  Hawaii: 31: 61: OC: 0: 0: 0: KH6: KH6;
  Canada: 5: 9: NA: 0: 0: 0: VE: VE;
  Germany: 14: 28: EU: 0: 0: 0: DL: DL;
  """

// The places are worked out by hand from the file above.
table Call | text: Str    | region: Str | continent: Str | cq_zone: Str | itu_zone: Str {
  east     | "K1A"        | "K"         | "NA"           | "5"          | "8"
  west     | "K6A"        | "K"         | "NA"           | "3"          | "6"
  listed   | "KH6Z"       | "K"         | "NA"           | "5"          | "8"
  hawaii   | "KH6ZZ"      | "KH6"       | "OC"           | "31"         | "61"
  canada   | "VE1A"       | "VE"        | "NA"           | "5"          | "9"
  germany  | "DL1A"       | "DL"        | "EU"           | "14"         | "28"
  own      | "K1ME"       | "K"         | "NA"           | "5"          | "8"
  own_qrp  | "K1ME/QRP"   | "K"         | "NA"           | "5"          | "8"
  tagged   | "KH6Z/P"     | "K"         | "NA"           | "5"          | "8"
  moved    | "K1A/6"      | "K"         | "NA"           | "3"          | "6"
  visitor  | "DL1A/KH6"   | "KH6"       | "OC"           | "31"         | "61"
  reversed | "KH6/DL1A/M" | "KH6"       | "OC"           | "31"         | "61"
  at_sea   | "K1A/MM"     | ""          | ""             | ""           | ""
  unknown  | "Q1A"        | ""          | ""             | ""           | ""
  noise    | "KH6"        | ""          | ""             | ""           | ""
  garbled  | "K1?"        | ""          | ""             | ""           | ""
}

fn Call.station(self) -> Station {
  Station {
    call: @text,
    parts: Words(@text).kept,
    region: @region,
    continent: @continent,
    cq_zone: @cq_zone,
    itu_zone: @itu_zone,
    is_garbled: self is :garbled | :noise,
  }
}

test "scores and rankings agree with the model" (
  setup: Setup,
  log: List<(Call, Signal)>,
  announced: List<(Call, Signal)>,
) {
  expect_agreement(
    setup,
    Scene { prefix_file: fixed_file, home: Call.own.station(), named_regions: ["K", "KH6"] },
    log.map(((call, signal)) => Heard { station: call.station(), signal }),
    announced.map(((call, signal)) => Heard { station: call.station(), signal }),
  )
}

// Most lines above are refused, or are with different stations, so they seldom fill a blank.
type BusyCall = Call where it is :east | :visitor | :reversed
type BusySignal = Signal where it.frequency != :outside and it.mode != :digital

test "scores and rankings agree with the model when two stations are worked again and again" (
  setup: Setup,
  kind: Kind,
  log: List<(BusyCall, BusySignal)>,
  announced: List<(BusyCall, BusySignal)>,
) {
  expect_agreement(
    Setup { ..setup, other_kind: kind, other_points: setup.other_points else 1 },
    Scene { prefix_file: fixed_file, home: Call.own.station(), named_regions: ["KH6"] },
    log.map(((call, signal)) => Heard { station: call.station(), signal }),
    announced.map(((call, signal)) => Heard { station: call.station(), signal }),
  )
}

fn station_in(map: World, setup: Setup, call: world.Call) -> Station {
  if map.is_garbled(call.text) { return Station { ..Call.garbled.station(), call: call.text } }
  parts = map.parts_of(call.text)
  place = map.locate(call.text, setup.ignores_starred)
    else return Station { ..Call.unknown.station(), call: call.text, parts }

  Station {
    call: call.text,
    parts,
    region: "R{place.region}",
    continent: place.continent.code,
    cq_zone: "{place.cq_zone.number}",
    itu_zone: "{place.itu_zone.number}",
  }
}

// This comes last in each generated file, so that most call signs are somewhere.
const fallback = Region {
  continent: :north_america,
  cq_zone: :middle,
  itu_zone: :low,
  listings: [Listing { call: :k }],
}

test "scores and rankings agree with the model under generated prefix files, wherever I am" (
  setup: Setup,
  drawn: World,
  own_call: world.Call,
  log: List<(world.Call, Signal)>,
  announced: List<(world.Call, Signal)>,
) {
  map = World { ..drawn, regions: drawn.regions.first_items(4) + [fallback] }.without_clashes()
  home = station_in(map, setup, own_call)
  var scene = Scene { prefix_file: map.text(), home, named_regions: ["R0", "R1"] }
  if home.region == "" {
    expect Contest.compile(setup.text(scene), scene.prefix_file, home.call) fails CompileError {
      source: :own_call,
      ..,
    }

    return
  }

  // Rules that name an ignored region are refused. They're then scored with the fallback named.
  if setup.ignores_starred
      and setup.names_regions()
      and map.regions[..2].any(region => region.is_starred) {
    expect Contest.compile(setup.text(scene), scene.prefix_file, home.call) fails CompileError {
      source: :rules,
      ..,
    }

    scene.named_regions = ["R{map.regions.size - 1}"]
  }

  expect_agreement(
    setup,
    scene,
    log.map(((call, signal)) => Heard { station: station_in(map, setup, call), signal }),
    announced.map(((call, signal)) => Heard { station: station_in(map, setup, call), signal }),
  )
}
