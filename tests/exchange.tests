// What stations send, worked out by hand.

import ../contest { CompileError, Contest, Score, Verdict }
import ./helpers {
  contact, contacts, describe, prefix_file, state_contest_with, with_rules, worldwide,
}

// Most of these tests put me in Germany, so that the stations that send a state are abroad.
const in_germany: Str = "DL1ME"

fn verdict_on(compiled: Contest, line: Str) -> Verdict {
  compiled.rank([], [contact(line)]).prospects[0].verdict
}

test "a sent zone replaces the prefix file's, but not in a lookup" {
  log = contacts("20 K1AA 03, 20 W1BB")
  zoned = worldwide("exchange cq-zone", in_germany)
  expect zoned.score(log) == Score { contacts: 2, points: 6, multipliers: 3, total: 18 }
  expect worldwide("", in_germany).score(log).multipliers == 2
  expect zoned.locate("K1AA")?.cq_zone == 5
}

test "a sent zone earns points and multipliers, and my own zone is the prefix file's" {
  rules = """
    exchange itu-zone
    points 1 if same itu-zone
    points 3 if same continent
    points 5
    multiplier itu-zone per band
    """

  compiled = with_rules(rules, "W1AW")
  log = contacts("20 W6AA 8, 20 W1BB 6, 20 DL1AA 90, 20 W6BB")
  expect log.map(line => compiled.score([line]).points) == [1, 3, 5, 3]
  expect compiled.score(log) == Score { contacts: 4, points: 12, multipliers: 3, total: 36 }
}

test "a sent zone changes no other area" {
  compiled = with_rules(
    "exchange cq-zone\npoints 1 if region K and continent NA and itu-zone 8 and cq-zone 14",
    in_germany,
  )
  expect verdict_on(compiled, "20 K1AA 14") == :counts
}

fn verdict_on_zone(kind: Str, sent: Str) -> Verdict {
  verdict_on(worldwide("exchange {kind}", in_germany), "20 JA1AA {sent}")
}

test verdict_on_zone {
  "cq-zone", "1"                         => :counts
  "cq-zone", " 40\r\n"                   => :counts
  "cq-zone", "0000000000000000000000003" => :counts
  "cq-zone", " \t"                       => :counts
  "cq-zone", "0"                         => :bad_exchange
  "cq-zone", "41"                        => :bad_exchange
  "cq-zone", "5A"                        => :bad_exchange
  "cq-zone", "599 25"                    => :bad_exchange
  "cq-zone", "+3"                        => :bad_exchange
  "cq-zone", "1_0"                       => :bad_exchange
  "cq-zone", "18446744073709551619"      => :bad_exchange
  "itu-zone", "90"                       => :counts
  "itu-zone", "91"                       => :bad_exchange
}

fn verdict_in_japan_alone(line: Str) -> Verdict {
  rules = "exchange itu-zone if cq-zone 25\nexchange cq-zone if not region G\npoints 1 if region JA"
  verdict_on(with_rules(rules, in_germany), line)
}

test verdict_in_japan_alone {
  "20 JA1AA 45"    => :counts
  "20 K1AA 45"     => :bad_exchange
  "20 K1AA 25"     => :not_eligible
  "20 G3AA ?"      => :not_eligible
  "20 Q1AA ?"      => :unknown_region
  "20 JA1AA/MM 45" => :unknown_region
  "20 DL1ME ?"     => :own_call
}

test "an exchange is ignored if no line asks for it" {
  compiled = worldwide(each("", "exchange cq-zone if band 40m"), in_germany)
  expect compiled.score(contacts("20 K1AA 3, 20 W1BB ?"))
    == compiled.score(contacts("20 K1AA, 20 W1BB"))
}

test "a wrong exchange doesn't use up the limit, and a different one makes no new station" {
  expect worldwide("exchange cq-zone", in_germany)
      .score(contacts("20 K1AA 41, 20 K1AA 3, 20 K1AA 4"))
    == Score { contacts: 1, points: 3, multipliers: 2, total: 6 }
}

const state_lines = """
  list state CT MA CA
  list state ON NL=NF
  exchange state if region K VE
  points 3 if region K VE
  multiplier state per band
  """

test "a value is one multiplier in any case or spelling, and no value is none" {
  log = contacts("20 K1AA MA, 20 W1BB  ma\t, 20 VO1AA NF, 20 VO1BB NL, 20 W6AA, 20 W6BB XX")
  expect with_rules(state_lines, in_germany).score(log)
    == Score { contacts: 5, points: 15, multipliers: 2, total: 30 }
}

test "a condition names a value that's spelled AND by another spelling" {
  start = "list county AND=ANDERSON\nexchange county\npoints 5 if county"
  expect with_rules("{start} ANDERSON", in_germany).score(contacts("20 K1AA AND")).total == 5
  expect with_rules("{start} AND", in_germany) fails CompileError { source: :rules, line: 7, .. }
}

test "a list's values may be IF and NOT, and its numbers are compared as text" {
  compiled = with_rules("list club IF NOT 3\nexchange club\npoints 5 if club IF not\npoints 1")
  log = "20 K1AA if, 20 K1BB NOT, 20 K1CC 3, 20 K1DD 03"
  expect checked(compiled, log)
    == ["counts 5 IF given", "counts 5 NOT given", "counts 1 3 given", "bad_exchange 0"]
  expect compiled.score(contacts(log)).total == 11
}

const two_lists = """
  list state WA MA
  list territory WA NSW
  exchange territory if region VK
  exchange state if band 20m
  exchange cq-zone
  points 5 if state WA
  points 2 if not territory NSW
  multiplier state per contest
  multiplier territory per contest
  """

test "different lists never share a value" {
  log = contacts("20 K7AA WA, 20 VK6AA WA, 20 VK2AA NSW, 40 K7AA, 40 K1AA MA")
  expect with_rules(two_lists, in_germany).score(log)
    == Score { contacts: 3, points: 9, multipliers: 2, total: 18 }
}

test "a blank is filled from the same station's earlier contact, on any band" {
  log = contacts("20 K1AA 03, 20 W1BB, 40 K1AA, 40 W1BB")
  zoned = worldwide("exchange cq-zone", in_germany)
  expect zoned.score(log) == Score { contacts: 4, points: 12, multipliers: 6, total: 72 }
  expect worldwide("", in_germany).score(log).total == 48
  expect zoned.rank(log, contacts("20 JA1AA 40")).prospects[0].gain.value == 48
}

// Returns the points that the last contact earns, which are its CQ zone if that's 1 or 2.
fn zone_of_last(lines: Str) -> Int {
  rules = """
    band 20m 14000 14350
    band 40m 7000 7300
    modes cw
    limit 2 per band
    exchange itu-zone if region VK and band 20m
    exchange cq-zone
    points 1 if cq-zone 1
    points 2 if cq-zone 2
    points 0 if not cq-zone 9
    """

  log = contacts(lines)
  compiled = Contest.compile(rules, prefix_file, in_germany)
  compiled.rank(log[..log.size - 1], log[log.size - 1..]).prospects[0].gain.points
}

test zone_of_last {
  "20 K1AA 1, 20 K1AA 2, 40 K1AA"            => 2
  "20 K1AA 1, 40 K1AA 2"                     => 2
  "20 K1AA 1, 20 K1AA, 40 k1aa/p \t"         => 1
  "20 K1AA 1, 40 K1AA/6"                     => 0
  // A repeat, a wrong exchange and a contact that isn't eligible aren't remembered.
  "20 K1AA 1, 20 K1AA 1, 20 K1AA 2, 40 K1AA" => 1
  "20 K1AA 1, 20 K1AA 41, 40 K1AA"           => 1
  "20 K1AA 1, 20 K1AA 9, 40 K1AA"            => 1
  // An exchange of another kind neither fills a blank nor hides an earlier one.
  "20 VK2AA 2, 40 VK2AA"                     => 0
  "40 VK2AA 1, 20 VK2AA 2, 40 VK2AA"         => 1
}

test "a ranking shows each exchange, and whether it was given or remembered" {
  announced =
    contacts("40 W1CC, 40 K1AA CT, 40 K1AA/QRP, 20 N1DD ZZ, 20 W6AA CA, 20 K1AA, 40 K1AA/6")

  ranking = with_rules(state_lines, in_germany).rank(contacts("20 K1AA MA, 40 W1BB CT"), announced)
  expect ranking.score.total == 12
  expect ranking.prospects.map(prospect => "{prospect.index}: {describe(prospect)}") == [
    "2: counts 15 MA remembered",
    "4: counts 15 CA given",
    "0: counts 6 missing",
    "1: counts 6 CT given",
    "6: counts 6 missing",
    "3: bad_exchange 0",
    "5: repeat 0 MA remembered",
  ]
}

fn after_a_contact_on_20m(line: Str) -> Text {
  rules = "list state NL=NF\nexchange state if region VE\nexchange cq-zone\npoints 1 if band 20m"
  log = contacts("20 VO1AA nf, 20 K1AA 03")
  describe(with_rules(rules, in_germany).rank(log, [contact(line)]).prospects[0])
}

test after_a_contact_on_20m {
  "40 VO1AA"     => "not_eligible 0 NL remembered"
  "40 K1AA"      => "not_eligible 0 3 remembered"
  "40 K1AA 004"  => "not_eligible 0 4 given"
  "40 W1BB"      => "not_eligible 0 missing"
  "20 DL1ME"     => "own_call 0"
  "40 K1AA NL"   => "bad_exchange 0"
  "20 DL1ME 14"  => "own_call 0"
  "20 K1AA/MM 3" => "unknown_region 0"
}

fn checked(compiled: Contest, log: Str) -> List<Text> {
  compiled.check(contacts(log)).lines.map(line => describe(line))
}

test "checking a log gives each line's value and exchange" {
  compiled = with_rules(state_lines, in_germany)
  log = "20 K1AA MA, 20 W1BB ma, 20 VO1AA NF, 20 VO1BB NL, 40 K1AA"
  expect compiled.check(contacts(log)).score
    == Score { contacts: 5, points: 15, multipliers: 3, total: 45 }
  expect checked(compiled, log) == [
    "counts 3 MA given",
    "counts 3 MA given",
    "counts 12 NL given",
    "counts 6 NL given",
    "counts 21 MA remembered",
  ]
}

test "checking a log shows the lines that earned nothing" {
  compiled = with_rules(state_lines, in_germany)
  log = "20 K1AA XX, 20 K1AA MA, 20 K1AA/P CT, 40 K1AA, 20 G3AA XX"
  expect compiled.check(contacts(log)).score
    == Score { contacts: 2, points: 6, multipliers: 2, total: 12 }
  expect checked(compiled, log) == [
    "bad_exchange 0",
    "counts 3 MA given",
    "repeat 0 CT given",
    "counts 9 MA remembered",
    "not_eligible 0",
  ]
}

test "a blank line is filled from before it, and never from after" {
  compiled = with_rules(state_lines, in_germany, limit: "3 per band")
  log = "20 K1AA, 20 K1AA MA, 20 K1AA CT, 20 K1AA CA, 40 K1AA"
  expect compiled.check(contacts(log)).score.total == 36
  expect checked(compiled, log) == [
    "counts 0 missing",
    "counts 6 MA given",
    "counts 12 CT given",
    "repeat 0 CA given",
    "counts 18 CT remembered",
  ]
}

test "a checked zone is shown as a number" {
  expect checked(worldwide("exchange cq-zone", in_germany), "20 K1AA 03, 20 W1BB, 40 K1AA, 40 W1BB")
    == ["counts 6 3 given", "counts 12 missing", "counts 27 3 remembered", "counts 27 missing"]
}

test "each checked line has the kind of exchange that's due for it" {
  log = "20 K7AA WA, 20 VK6AA WA, 20 VK2AA NSW, 40 K7AA, 40 K1AA MA"
  gains = with_rules(two_lists, in_germany).check(contacts(log)).lines.map(line => line.gain)
  expect gains.map(gain => (gain.points, gain.multipliers))
    == [(5, 1), (2, 1), (0, 0), (2, 0), (0, 0)]
  expect checked(with_rules(two_lists, in_germany), log) == [
    "counts 5 WA given",
    "counts 9 WA given",
    "not_eligible 0 NSW given",
    "counts 4 missing",
    "bad_exchange 0",
  ]
}

test "a checked log marks just the lines that owe an exchange and have none" {
  compiled = state_contest_with("points 5 if not state CT")
  log = "20 K1AA, 20 K1AA, 20 W1BB CT, 40 W1BB, 20 G3AA, 20 W1CC XX"
  expect compiled.check(contacts(log)).score.total == 12
  expect checked(compiled, log) == [
    "counts 5 missing",
    "repeat 0 missing",
    "counts 1 CT given",
    "counts 1 CT remembered",
    "counts 5",
    "bad_exchange 0",
  ]
}

fn ranked_with_no_exchanges(rule: Str) -> List<Text> {
  announced = contacts("40 W1BB, 40 K1AA, 40 G3AA, 40 K1AA/MM")
  state_contest_with(rule).rank(contacts("20 W1BB CT"), announced).prospects.map(prospect => {
    "{announced[prospect.index].call.utf8_lossy()} {describe(prospect)}"
  })
}

test "a ranking marks a missing exchange, for zones as well as lists" {
  expect ranked_with_no_exchanges("points 5 if not state CT") == [
    "K1AA counts 5 missing",
    "G3AA counts 5",
    "W1BB counts 1 CT remembered",
    "K1AA/MM unknown_region 0",
  ]

  expect ranked_with_no_exchanges("exchange cq-zone") == [
    "W1BB counts 1 CT remembered",
    "K1AA counts 1 missing",
    "G3AA counts 1 missing",
    "K1AA/MM unknown_region 0",
  ]
}

test "an empty log has no lines to check" {
  result = with_rules(state_lines, in_germany).check([])
  expect result.score.total == 0 and result.lines.is_empty()
}

// Returns the line at which the state rules are refused, once these lines are added.
fn refused_line(lines: Str) -> Int? {
  _ = with_rules("{state_lines}\n{lines}", in_germany) catch e {
    expect e.source == :rules
    return e.line
  }

  none
}

test refused_line {
  "list state"                                  => 10
  "list state nf"                               => 10
  "list band A B"                               => 10
  "points 1 if state ZZ"                        => 10
  "points 1 if same state"                      => 10
  "exchange cq-zone if state MA"                => 10
  "exchange region"                             => 10
  "list county ESX"                             => none
  "list county ESX\nmultiplier county per band" => 11
  "exchange cq-zone"                            => none
  "exchange cq-zone\nexchange itu-zone"         => 11
}
