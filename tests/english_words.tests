// The words or, in and is among a condition's values, where they'd be taken for states or regions.

import ../contest { CompileError }
import ./helpers { complaint, contacts, state_contest_with }

test "an English word isn't taken for a state" {
  condition = each("state CT or MA", "state in CT MA", "not state CT Or MA")
  expect state_contest_with("points 5 if {condition}") fails CompileError {
    source: :rules,
    line: 7,
    ..,
  }
}

test "OR in capitals names Oregon, and other values can be in either case" {
  log = contacts("20 K7AA or, 20 K1AA MA")
  expect state_contest_with("points 5 if state CT OR MA").score(log).total == 10
  expect state_contest_with("points 5 if state ct ma").score(log).total == 6
}

// OR, IN and IS are each a band, a region and a state here. The lines that say so needn't be in
// capitals, and the list's name needn't be either.
const english_rules = """
  band or 1 1
  band In 2 2
  band iS 3 3
  band 20m 14000 14350
  modes cw
  limit 1 per band
  list state ORE or In iS
  list in ORE or In iS
  exchange state if band 20m
  exchange in if mode cw
  points 1
  """

const english_prefixes = """
  United States: 5: 8: NA: 0: 0: 0: K: K;
  Belgium: 14: 27: EU: 0: 0: 0: or: OR;
  Italy: 15: 28: EU: 0: 0: 0: In: IN;
  Sardinia: 15: 28: EU: 0: 0: 0: iS: IS;
  """

const line_starts: List<Text> = [
  "points 5 if",
  "multiplier region per band IF",
  "exchange state if",
]

// Returns lines that have `word` at each position among a condition's values.
fn lines_with(word: Str, kind: Str, value: Str) -> List<Text> {
  values: List<Text> = ["{word}", "{word} {value}", "{value} {word}", "{value} {word} {value}"]
  line_starts.flat_map(start => ["", "NOT ", "same continent And "].flat_map(before => {
    values.map(words => "{start} {before}{kind} {words}")
  }))
}

test "or, in and is are refused among any condition's values, unless they're in capitals" {
  (kind, value) = each(
    ("band", "20m"),
    ("mode", "cw"),
    ("region", "K"),
    ("continent", "NA"),
    ("cq-zone", "5"),
    ("itu-zone", "8"),
    ("state", "ore"),
    ("in", "ore"),
  )

  for word in "or Or oR in In iN is Is iS".words() {
    for line in lines_with(word, kind, value) {
      expect complaint("{line}\n{english_rules}", "K1ME", english_prefixes)
        == "1: '{word}' can't go here: only spaces go between values, "
          + "and a value with this spelling must be in capitals"
    }
  }
}

test "OR, IN and IS in capitals name values of any kind that has them" {
  (kind, value) = each(("band", "20m"), ("region", "k"), ("state", "ore"), ("in", "ore"))
  for word in "OR IN IS".words() {
    for line in lines_with(word, kind, value) {
      has_list_in_exchange_line = line.starts_with("exchange") and kind is "state" | "in"
      expect complaint("{line}\n{english_rules}", "K1ME", english_prefixes)
        == if has_list_in_exchange_line {
          "1: an exchange line's conditions can't name a list"
        } else {
          "accepted"
        }
    }
  }
}
