// Lines whose conditions contradict each other, and so are refused.

import ../contest { CompileError }
import ./helpers { complaint, contacts, state_contest_with, with_rules }

const rules = """
  band 40m 7000 7300
  band 20m 14000 14350
  band 10m 28000 29700
  modes cw phone digital
  limit 1 per band
  list state CT=CONN MA=MASS NL=NF
  list county NF=NORFOLK CT=CENTER MA=MARION
  exchange state if region K
  exchange county if region G
  points 1
  """

test "conditions that contradict each other are refused" {
  line = each(
    "multiplier state per band if region K and region VE",
    "points 5 if band 20m and mode cw and band 40m",
    "points 5 if cq-zone 3 4 and cq-zone 5",
    "points 5 if state CT and state MA",
    "exchange cq-zone if mode cw and mode phone",
  )

  expect state_contest_with(line) fails CompileError { source: :rules, line: 7, .. }
}

test "conditions that can both hold are accepted" {
  conditions = each(
    "region K VE and region K",
    "region K and not region VE",
    "state NL and state NF",
    "cq-zone 05 and cq-zone 5",
    "cq-zone 5 and itu-zone 8",
  )

  expect state_contest_with("points 5 if {conditions}").score(contacts("20 K1AA NF")).total == 5
}

test "a contradiction's message names the kind, and says how to write alternatives" {
  expect complaint("points 2 if Mode cw and mode phone\n{rules}")
    == "1: this never applies, since two conditions on 'mode' have no value in common: "
      + "alternatives go in one condition"
}

test "a contradiction takes just two conditions, neither with not or same" {
  conditions = each(
    "region K and not region K",
    "not mode cw and not mode phone digital",
    "same region and region VE",
    "cq-zone 3 and same cq-zone",
    "region K VE and region VE G and region G K",
  )

  expect complaint("points 5 if {conditions}\n{rules}") == "accepted"
}

test "of a contradiction and an English word, the one further left is reported" {
  (conditions, reason) = each(
    ("region K and region VE and band 20m or 40m", "have no value in common"),
    ("band 20m or 40m and region K and region VE", "'or' can't go here"),
  )

  expect with_rules("points 5 if {conditions}") fails e
    and (e.source, e.line) == (:rules, 5)
    and e.message.contains(reason)
}

// The rest draws lines whose conditions often name the same kind, and says which of them must be
// refused. It's written from README.md.

// Three values of each kind, and another way to write each of them.
table Kind  | text: Str   | values: Str        | respelled: Str {
  band      | "band"      | "40m 20m 10m"      | "40M 20M 10M"
  mode      | "mode"      | "cw phone digital" | "CW Phone DIGITAL"
  region    | "region"    | "VE K GM/s"        | "ve k gm/S"
  continent | "continent" | "AF AN NA"         | "af an na"
  cq        | "cq-zone"   | "1 2 5"            | "01 002 05"
  itu       | "itu-zone"  | "1 2 8"            | "01 002 08"
  state     | "state"     | "CT MA NL"         | "conn MASS NF"
  county    | "county"    | "NF CT MA"         | "Norfolk CENTER marion"
}

type Position = Int where 0 <= it <= 2
type Values = List<(Position, Bool)> where 1 <= it.size <= 2
type Clause = names(Bool, Values) | excludes(Bool, Values) | same_place(Bool)
type Clauses = List<Clause> where 1 <= it.size <= 5

table Start  | text: Str {
  points     | "points 5"
  multiplier | "multiplier region per band"
  exchange   | "exchange cq-zone"
}

// A clause's Bool chooses which of the line's two kinds it's about.
data Line { start: Start, first_kind: Kind, second_kind: Kind, clauses: Clauses }

fn Line.kind(self, is_first: Bool) -> Kind {
  if is_first { @first_kind } else { @second_kind }
}

fn Kind.naming(self, values: Values) -> Text {
  words = values.map(((at, is_respelled)) => {
    (if is_respelled { @respelled } else { @values }).words().list()[at]
  })

  "{@text} {words.join(" ")}"
}

fn Line.text(self) -> Text {
  conditions = @clauses.map(clause => match clause {
    :names(is_first, values) => @kind(is_first).naming(values)
    :excludes(is_first, values) => "not {@kind(is_first).naming(values)}"
    :same_place(is_first) if @kind(is_first) is :continent | :cq | :itu =>
      "same {@kind(is_first).text}"
    :same_place(_) => "same region"
  })

  "{@start.text} if {conditions.join(" and ")}"
}

fn Line.contradicts_itself(self) -> Bool {
  @clauses.any(a => @clauses.any(b => {
    a is :names(a_is_first, a_values)
      and b is :names(b_is_first, b_values)
      and @kind(a_is_first) == @kind(b_is_first)
      and a_values.all(x => b_values.all(y => x.0 != y.0))
  }))
}

fn expect_refusal_if_contradictory(line: Line) {
  outcome = complaint("{line.text()}\n{rules}")
  if line.contradicts_itself() {
    expect outcome.starts_with("1: ") and outcome.contains("alternatives go in one condition")
  } else {
    expect outcome == "accepted"
  }
}

// An exchange line that names a list is refused for that.
fn Line.is_possible(self) -> Bool {
  @start != :exchange or [@first_kind, @second_kind].all(kind => not kind is :state | :county)
}

test "a line is refused just when two conditions of one kind have no value in common" (line: Line) {
  if line.is_possible() { expect_refusal_if_contradictory(line) }
}

test "only values of one kind can contradict each other, however they're spelled" {
  first_kind = each(Kind.all)
  for second_kind in Kind.all {
    for start in Start.all {
      for (a, b) in [(0, 0), (0, 1), (1, 1), (2, 1), (2, 2)] {
        clauses: Clauses = [:names(true, [(a, false)]), :names(false, [(b, true)])]
        line = Line { start, first_kind, second_kind, clauses }
        if line.is_possible() { expect_refusal_if_contradictory(line) }
      }
    }
  }
}
