// Compares the library with a slow model, from the text of generated rules to the ranking. The
// model is written from SPEC.md and README.md, and calls none of the library's code.

import ../contest { Contact, Contest, Score }

const prefix_file = """
  United States: 5: 8: NA: 0: 0: 0: K: K,K6(3)[6],=KH6Z;
  Hawaii: 31: 61: OC: 0: 0: 0: KH6: KH6;
  Canada: 5: 9: NA: 0: 0: 0: VE: VE;
  Germany: 14: 28: EU: 0: 0: 0: DL: DL;
  """

const own_call = "K1ME"

// The places are worked out by hand from the file above.
table Call | text: Str | region: Str | continent: Str | cq_zone: Str | itu_zone: Str {
  east     | "K1A"     | "K"         | "NA"           | "5"          | "8"
  west     | "K6A"     | "K"         | "NA"           | "3"          | "6"
  listed   | "KH6Z"    | "K"         | "NA"           | "5"          | "8"
  hawaii   | "KH6ZZ"   | "KH6"       | "OC"           | "31"         | "61"
  canada   | "VE1A"    | "VE"        | "NA"           | "5"          | "9"
  germany  | "DL1A"    | "DL"        | "EU"           | "14"         | "28"
  own      | "K1ME"    | "K"         | "NA"           | "5"          | "8"
  unknown  | "Q1A"     | ""          | ""             | ""           | ""
  garbled  | "K1?"     | ""          | ""             | ""           | ""
}

table Frequency | hertz: Int | band: Str {
  low_40m       | 7_000_000  | "40m"
  high_40m      | 7_300_000  | "40m"
  mid_20m       | 14_200_000 | "20m"
  outside       | 7_300_001  | ""
}

type Heard { call: Call, frequency: Frequency, is_cw: Bool }

table Per | text: Str {
  contest | "contest"
  band    | "band"
  mode    | "mode"
  both    | "band and mode"
}

table Area  | text: Str {
  region    | "region"
  continent | "continent"
  cq        | "cq-zone"
  itu       | "itu-zone"
}

type Question = same(Area) | on_40m | in_cw | in_usa_or_hawaii
type Clause { question: Question, is_negated: Bool }
type Clauses = List<Clause> where it.size <= 2
type Limit = Int where 1 <= it <= 3

type Setup {
  limit: Limit,
  limit_per: Per,
  special_points: List<(u8, Clause)>,
  other_points: u8?,
  multipliers: List<(Area, Per, Clauses)>,
}

fn Clause.text(self) -> Text {
  question = match @question {
    :same(area) => "same {area.text}"
    :on_40m => "band 40m"
    :in_cw => "mode cw"
    :in_usa_or_hawaii => "region K KH6"
  }

  if @is_negated { "not {question}" } else { question }
}

fn Setup.text(self) -> Text {
  var text = "band 40m 7000 7300\nband 20m 14000 14350\nmodes cw phone\n"
  text.add("limit {@limit} per {@limit_per.text}\npoints 7 if continent EU\n")
  for (points, clause) in @special_points { text.add("points {points} if {clause.text()}\n") }
  if @other_points is some(points) { text.add("points {points}\n") }
  for (area, per, clauses) in @multipliers {
    text.add("multiplier {area.text} per {per.text}")
    for i, clause in clauses {
      text.add(" {if i == 0 { "if" } else { "and" }} {clause.text()}")
    }

    text.add("\n")
  }

  text
}

fn Call.area(self, area: Area) -> Str {
  match area {
    :region => @region
    :continent => @continent
    :cq => @cq_zone
    :itu => @itu_zone
  }
}

fn Heard.meets(self, clause: Clause) -> Bool {
  answer = match clause.question {
    :same(area) => @call.area(area) == Call.own.area(area)
    :on_40m => @frequency.band == "40m"
    :in_cw => @is_cw
    :in_usa_or_hawaii => @call.region == "K" or @call.region == "KH6"
  }

  answer != clause.is_negated
}

fn Heard.within(self, per: Per) -> Text {
  match per {
    :contest => "all"
    :band => @frequency.band
    :mode => "{@is_cw}"
    :both => "{@frequency.band} {@is_cw}"
  }
}

fn Setup.points(self, heard: Heard) -> u8? {
  if heard.call is :own | :unknown | :garbled or heard.frequency is :outside { return none }
  if heard.call.continent == "EU" { return 7 }
  for (points, clause) in @special_points {
    if heard.meets(clause) { return points }
  }

  @other_points
}

fn Setup.score(self, log: [Heard]) -> Score {
  var counted = List<Heard>(), points = 0, multipliers = List<Text>()
  for heard in log {
    earned = @points(heard) else continue
    times = counted.count(other => {
      other.call == heard.call and other.within(@limit_per) == heard.within(@limit_per)
    })

    if times == @limit { continue }
    counted.push(heard)
    points += earned
    for (area, per, clauses) in @multipliers {
      if clauses.all(clause => heard.meets(clause)) {
        multipliers.push_unique("{area.text} {heard.call.area(area)} {heard.within(per)}")
      }
    }
  }

  total = if @multipliers.is_empty() { points } else { points * multipliers.size }
  Score { contacts: counted.size, points, multipliers: multipliers.size, total }
}

fn contacts(all: [Heard]) -> List<Contact> {
  all.map(heard => Contact {
    call: heard.call.text.bytes,
    hertz: heard.frequency.hertz,
    mode: if heard.is_cw { :cw } else { :phone },
  })
}

test "scores and rankings agree with the model" (
  setup: Setup,
  log: List<Heard>,
  announced: List<Heard>,
) {
  compiled = Contest.compile(setup.text(), prefix_file, own_call)
  before = setup.score(log)
  expect compiled.score(contacts(log)) == before

  var expected = List<(Int, Int)>()
  for index, heard in announced {
    expected.push((index, setup.score(log + [heard]).total - before.total))
  }

  ranking = compiled.rank(contacts(log), contacts(announced))
  expect ranking.score == before
  expect ranking.prospects.map(prospect => (Int(prospect.index), prospect.gain.value))
    == expected.sorted_by(((index, value)) => (-value, index))

  for prospect in ranking.prospects {
    does_count = setup.score(log + [announced[prospect.index]]).contacts > before.contacts
    expect (prospect.verdict == :counts) == does_count
  }
}
