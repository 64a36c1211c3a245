// Answers that README.md lists as limits, and the ways around them.

import ./helpers { on_20m, prefix_file, with_rules, worldwide }

fn region_in(prefixes: Str, call: Str) -> Text {
  worldwide(prefixes: prefixes).locate(call)?.region else "nowhere"
}

// Adds an entry to the United States.
fn with_us_entry(prefixes: Str, entry: Str) -> Text { prefixes.replace("AA,AB,", "{entry},AA,AB,") }

test "the prefix KG4 puts KG4ABC in Guantanamo Bay, unless it's listed in full" {
  file = "{prefix_file}Guantanamo Bay: 8: 11: NA: 0: 0: 0: KG4: KG4;"
  expect region_in(file, each("KG4AB", "KG4ABC")) == "Guantanamo Bay"

  mended = with_us_entry(file, "=KG4ABC")
  expect region_in(mended, "KG4ABC") == "United States"
  expect region_in(mended, "KG4AB") == "Guantanamo Bay"
}

test "a lone digit leaves KH6AA/7 in Hawaii, and a whole prefix moves it" {
  expect region_in(prefix_file, "KH6AA/7") == "Hawaii"
  expect region_in(prefix_file, "KH6AA/W7") == "United States"
}

test "DL1AA/1 is a new station, though it hasn't moved" {
  expect worldwide().locate("DL1AA/1") == worldwide().locate("DL1AA")
  expect worldwide().score([on_20m("DL1AA"), on_20m("DL1AA/1")]).contacts == 2
}

test "a full listing of my own call sign changes my zone" {
  rules = "points 1 if same cq-zone\npoints 3"
  log = [on_20m("W6AA")]
  expect with_rules(rules).score(log).total == 3
  expect with_rules(rules, prefixes: with_us_entry(prefix_file, "=W1AW(3)")).score(log).total == 1
}

test "a prefix file that's cut between two regions is accepted" {
  expect region_in(prefix_file.cut_text("Canary Islands:").0, "EA8AA") == "Spain"
}
