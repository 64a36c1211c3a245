// Answers that README.md lists as limits, and the ways around them.

import ./helpers { on_20m, prefix_file, with_rules, worldwide }

fn region_in(prefixes: Str, call: Str) -> Text {
  worldwide(prefixes: prefixes).locate(call)?.region else "nowhere"
}

// Adds an entry to the United States.
fn with_us_entry(prefixes: Str, entry: Str) -> Text { prefixes.replace("AA,AB,", "{entry},AA,AB,") }

test "the prefix KG4 puts KG4ABC in Guantanamo Bay, unless it's listed in full" {
  file = "{prefix_file}Guantanamo Bay: 8: 11: NA: 0: 0: 0: KG4: KG4;"
  expect region_in(file, each("KG4AB", "KG4ABC")) == "Guantanamo Bay"

  mended = with_us_entry(file, "=KG4ABC")
  expect region_in(mended, "KG4ABC") == "United States"
  expect region_in(mended, "KG4AB") == "Guantanamo Bay"
}

test "a lone digit leaves KH6AA/7 in Hawaii, and a whole prefix moves it" {
  expect region_in(prefix_file, "KH6AA/7") == "Hawaii"
  expect region_in(prefix_file, "KH6AA/W7") == "United States"
}

test "a prefix that's misread after a call sign works before it, or in a full listing" {
  file = """
    {prefix_file}
    France: 14: 27: EU: 0: 0: 0: F: F,=DL2ABC/F;
    Anguilla: 8: 11: NA: 0: 0: 0: VP2E: VP2E;
    """

  expect region_in(file, "DL1ABC/F") == "Germany"
  expect region_in(file, each("F/DL1ABC", "DL2ABC/F")) == "France"
  expect region_in(file, "K1AA/VP2E") == "United States"
  expect region_in(file, "VP2E/K1AA") == "Anguilla"
}

test "DL1AA/1 is a new station, though it hasn't moved" {
  expect worldwide().locate("DL1AA/1") == worldwide().locate("DL1AA")
  expect worldwide().score([on_20m("DL1AA"), on_20m("DL1AA/1")]).contacts == 2
}

test "a full listing of my own call sign changes my zone" {
  rules = "points 1 if same cq-zone\npoints 3"
  log = [on_20m("W6AA")]
  expect with_rules(rules).score(log).total == 3
  expect with_rules(rules, prefixes: with_us_entry(prefix_file, "=W1AW(3)")).score(log).total == 1
}

test "an ignored region's prefix is in the wrong country until its own country lists it" {
  file = prefix_file.replace("    =GM0XYZ;", "    GZ,=GM0XYZ;")
  mended = file.replace("2M,GM,", "2M,GM,GZ,")
  expect worldwide("ignore starred regions", prefixes: file).locate("GZ5Y")?.region == "England"
  expect worldwide("ignore starred regions", prefixes: mended).locate("GZ5Y")?.region == "Scotland"
}

test "a prefix file that's cut between two regions is accepted" {
  expect region_in(prefix_file.cut_text("Canary Islands:").0, "EA8AA") == "Spain"
}
