// Scores under a power factor, worked out by hand.

import ../contest { CompileError, Contact, Contest, Score }
import ../core/tally { TooLarge }
import ./helpers { contacts, describe, prefix_file, with_rules, worldwide, worldwide_rules }

const state_rules: [u8] = embed "../samples/states.rules"

const sample_log = "20 DL1AA, 20 G3AA, 20 DL1AA, 40 DL1AA, 20 VE3AA"

fn sample_score(total: Int) -> Score { Score { contacts: 4, points: 11, multipliers: 7, total } }

test "a factor multiplies the score, and changes no count" {
  (line, total) =
    each(("factor 2", 154), ("factor 1.5", 115), ("factor 1", 77), ("factor 1.00", 77), ("", 77))

  expect worldwide(line).score(contacts(sample_log)) == sample_score(total)
}

test "a factor can be the first line, in either case" {
  compiled = Contest.compile(concat(["FACTOR 1.50\n", worldwide_rules]), prefix_file, "W1AW")
  expect compiled.score(contacts(sample_log)) == sample_score(115)
}

test "a factor multiplies the values in a ranking, and keeps their order" {
  announced = contacts("20 DL1AA, 20 DK2BB, 20 EA8/DL1AA, 20 KH6XYZ, 40 G3AA")
    + [Contact { call: "JA1AA".bytes, hertz: 10_110_000, mode: :cw }]

  ranking = worldwide("factor 2").rank(contacts(sample_log), announced)
  expect ranking.score == sample_score(154)
  expect ranking.prospects.map(prospect => (prospect.index, prospect.gain.value))
    == [(2, 98), (4, 70), (3, 44), (1, 42), (0, 0), (5, 0)]
}

fn low_power_states() -> Contest {
  Contest.compile(concat([state_rules, "factor 1.5"]), prefix_file, "DL1ME")
}

test "a station's value is the change in the rounded score" {
  log = contacts("20 K1AA MA, 40 W1BB CT")
  ranking = low_power_states().rank(log, contacts("20 K1AA, 40 W1CC, 20 W6AA CA"))
  expect ranking.score.total == 18
  expect ranking.prospects.map(prospect => "{prospect.index}: {describe(prospect)}")
    == ["2: counts 22 CA given", "1: counts 9 missing", "0: repeat 0 MA remembered"]
  expect ranking.prospects.map(prospect => (prospect.gain.points, prospect.gain.multipliers))
    == [(3, 1), (3, 0), (0, 0)]
}

test "a log that has reached no multiplier still scores 0" {
  expect low_power_states().score([]).total == 0
  expect low_power_states().score(contacts("20 K1AA"))
    == Score { contacts: 1, points: 3, multipliers: 0, total: 0 }
}

test "a checked log takes the factor into account" {
  checked = worldwide("factor 1.5").check(contacts("20 DL1AA, 20 DL1AA/P, 20 JA1AA"))
  expect checked.lines.map(line => describe(line)) == ["counts 9", "repeat 0", "counts 27"]
  expect checked.score == Score { contacts: 2, points: 6, multipliers: 4, total: 36 }
}

fn total_of_one_contact(points: Int, factor: Str) -> Int {
  with_rules("points {points}\nfactor {factor}").score(contacts("20 DL1AA")).total
}

test total_of_one_contact {
  100, "1.15" => 115
  100, "100"  => 10_000
  99, "1.01"  => 99
  100, "1.05" => 105
}

test "the half points that rounding drops from one line come back on the next" {
  log = contacts("20 K1AA, 20 K1BB, 20 K1CC, 20 K1DD")
  checked = with_rules("points 1\nfactor 1.5").check(log)
  expect checked.lines.map(line => line.gain.value) == [1, 2, 1, 2]
  expect checked.score.total == 6
}

test "a score is refused if only its factor takes it past 64 bits" {
  compiled = with_rules("points {Int.max_value() / 2}\nfactor 2")
  log = contacts("20 K1AA, 20 K1BB")
  expect compiled.check(log[..1]).lines[0].gain.value == Int.max_value() - 1
  expect compiled.score(log) fails TooLarge {}
  expect compiled.rank(log[..1], log[1..]) fails TooLarge {}
  expect compiled.check(log) fails TooLarge {}
}

test "a wrong factor line is refused, and so is a list named factor" {
  line = each(
    "factor",
    "factor 0",
    "factor 0.99",
    "factor 100.01",
    "factor -2",
    "factor 1.505",
    "factor 1,5",
    "factor 2.",
    "factor 2 if band 20m",
    "list factor A B",
  )

  expect with_rules("points 1\n{line}") fails CompileError { source: :rules, line: 6, .. }
}

test "a second factor line is refused" {
  expect with_rules("points 1\nfactor 2\nfactor 2") fails CompileError {
    source: :rules,
    line: 7,
    ..,
  }
}
