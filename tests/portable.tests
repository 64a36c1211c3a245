// Portable call signs, with the sample rules and prefixes.

import ../contest { CompileError, Contact, Contest, Score, Verdict }
import ./helpers { contacts, describe, on_20m, prefix_file, worldwide }

fn place_in(compiled: Contest, call: Str) -> Text {
  found = compiled.locate(call) else return "nowhere"
  "{found.region} {found.continent.code} {found.cq_zone} {found.itu_zone}"
}

fn place_of(call: Str) -> Text { place_in(worldwide(), call) }

test place_of {
  "DL1ABC/EA8"     => "Canary Islands AF 33 36"
  "EA8/DL1ABC"     => "Canary Islands AF 33 36"
  "dl1abc/p/ea8"   => "Canary Islands AF 33 36"
  "K1A/KH6"        => "Hawaii OC 31 61"
  "KH6AA/W1"       => "United States NA 5 8"
  "M/DL1ABC"       => "England EU 14 27"
  "MM/DL1ABC"      => "Scotland EU 14 27"
  "DL1ABC/M"       => "Germany EU 14 28"
  "DL1ABC/G"       => "Germany EU 14 28"
  "DL1ABC/F"       => "Germany EU 14 28"
  "DL1ABC/MMM"     => "Germany EU 14 28"
  "DL1ABC/ZZ9"     => "nowhere"

  // Both parts look like calls.
  "VK9X/K1AA"      => "Australia OC 30 59"
  "K1AA/VP2E"      => "United States NA 5 8"
  "K1AAA/VK9X"     => "Australia OC 30 59"
  "VK9X/K1A"       => "United States NA 5 8"

  // A lone digit replaces the home call's last one.
  "W1XX/6"         => "United States NA 3 6"
  "6/W1XX"         => "United States NA 3 6"
  "W1XX/66"        => "nowhere"
  "EA8AA/1"        => "Spain EU 14 37"
  "7K1AA/6"        => "Japan AS 25 45"

  // K1XYZ is listed in Hawaii.
  "K1XYZ/P"        => "Hawaii OC 31 61"
  "K1XYZ/W6"       => "United States NA 3 6"
  "K2XYZ/1"        => "United States NA 5 8"
  "K1XYZ/DL1ABC"   => "United States NA 5 8"
  "K1XYZ/MM"       => "nowhere"

  "DL1AA/MM"       => "nowhere"
  "EA8/DL1AA/AM/P" => "nowhere"

  // Garbled text is looked up only if it has no slash.
  "DL"             => "Germany EU 14 28"
  "DL/P"           => "nowhere"
  "DL1AA/"         => "nowhere"
  "DL1AA//P"       => "nowhere"
  "/DL1AA"         => "nowhere"
  "EA8/DL1"        => "nowhere"
  "EA8/DL1AA/W1"   => "nowhere"
}

test "my own portable call sign is placed as any other is" {
  log = contacts("20 DL1AA, 20 G3AA, 20 DL1AA, 40 DL1AA, 20 VE3AA")
  expect worldwide(own_call: each("DL1ME/EA8", "EA8/DL1ME")).score(log)
    == Score { contacts: 4, points: 12, multipliers: 7, total: 84 }
}

test "my own call sign is refused if it has no place" {
  expect worldwide(own_call: "W1AW/ZZ9") fails CompileError {
    source: :own_call,
    message: "no prefix matches it",
    ..,
  }

  expect worldwide(own_call: each("W1AW/MM", "W1AW/AM")) fails CompileError {
    source: :own_call,
    message: "it's at sea or in the air, so it has no place",
    ..,
  }
}

test "a prefix that has a slash is accepted, and never matches" {
  compiled = worldwide(prefixes: prefix_file.replace("EC,ED;", "EC,ED,DL/K1;"))
  expect compiled.locate("DL/K1AA")?.region == "Germany"
}

fn with_listings(own_call: Str = "W1AW") -> Contest {
  worldwide(
    own_call: own_call,
    prefixes: prefix_file.replace("EC,ED;", "EC,ED,=RAEM,=DL1AA/P,=DL1AA/MM;"),
  )
}

test "a full listing comes first, as written and then without its tags" {
  compiled = with_listings()
  listed = each("DL1AA/P", "DL1AA/MM", "DL1AA/P/MM", "RAEM", "RAEM/P")
  expect compiled.locate(listed)?.region == "Spain"
  expect compiled.locate(each("DL1AA", "DL1AA/QRP", "DL1AA/P/QRP"))?.region == "Germany"
}

test "a call sign that only an ignored region lists still counts for a country" {
  file = prefix_file.replace("IW9;", "IW9,=IT9AA/MM(33),=IT9(33),=DL1AA/IT9(33),=I1AA/P(33);")
  compiled = worldwide("ignore starred regions", prefixes: file)
  expect place_in(compiled, each("IT9AA/MM", "IT9/P", "DL1AA/IT9", "I1AA/P")) == "Italy EU 33 28"
}

test "garbled text earns nothing, and is refused as my own call sign" {
  call = each("NOISE", "K", "DL1", "DL1AA/", "/DL1AA", "EA8/DL1AA/W1", "DL1/MM", "NOISE/P")
  ranking = worldwide().rank([on_20m(call)], [on_20m(call)])
  expect ranking.score.contacts == 0 and ranking.prospects[0].verdict == :bad_call
  expect worldwide(own_call: call) fails CompileError {
    source: :own_call,
    line: 0,
    message: "it isn't a call sign",
  }
}

test "a full listing admits an unusual call sign" {
  call = each("RAEM", "RAEM/P", "DL1AA/MM")
  expect with_listings().score([on_20m(call)]).points == 3
  expect with_listings(own_call: call).score([on_20m("G3AA")]).points == 1
}

test "portable stations are ranked by where and who they are" {
  announced = ["DL1AA/P", "DL1AA/EA8", "DL1AA/MM", "W1AW/QRP", "W1AW/6"]
  ranking = worldwide().rank([on_20m("DL1AA")], announced.map(on_20m))
  expect ranking.score.total == 6
  expect ranking.prospects.map(it => {
    "{announced[it.index]} {it.verdict.name} {it.gain.points} {it.gain.multipliers} {it.gain.value}"
  })
    == [
      "DL1AA/EA8 counts 3 2 18",
      "W1AW/6 counts 0 2 6",
      "DL1AA/P repeat 0 0 0",
      "DL1AA/MM unknown_region 0 0 0",
      "W1AW/QRP own_call 0 0 0",
    ]
}

// Returns the verdict on each contact, given those before it.
fn verdicts(compiled: Contest, log: [Contact]) -> List<Verdict> {
  List.filled_by(log.size, at => compiled.rank(log[..at], [log[at]]).prospects[0].verdict)
}

test "the same parts in any order are one station" {
  log = ["DL1AA/EA8", "EA8/DL1AA/P", "DL1AA", "DL1AA/QRP", "W1XX/6", "W6XX"].map(on_20m)
  expect verdicts(worldwide(), log) == [:counts, :repeat, :counts, :repeat, :counts, :counts]
  expect worldwide().score(log) == Score { contacts: 4, points: 6, multipliers: 6, total: 36 }
}

test "a call sign that's listed as written keeps its tags" {
  log = ["DL1AA", "DL1AA/P", "DL1AA/MM", "RAEM", "RAEM/P"].map(on_20m)
  expect verdicts(with_listings(), log) == [:counts, :counts, :counts, :counts, :repeat]
  expect with_listings().score(log) == Score { contacts: 4, points: 12, multipliers: 3, total: 36 }
}

test "a listed station's other spellings are repeats of it" {
  (first, again) =
    each(("DL1AA/MM", "MM/DL1AA"), ("DL1AA/MM", "DL1AA/MM/P"), ("DL1AA", "DL1AA/P/QRP"))
  expect verdicts(with_listings(), [on_20m(first), on_20m(again)]) == [:counts, :repeat]
}

test "every spelling of my own call sign is my own" {
  compiled = worldwide(own_call: each("DL1ME/EA8", "ea8/dl1me/p"))
  log = ["EA8/DL1ME", "DL1ME/QRP/EA8", "DL1ME"].map(on_20m)
  expect verdicts(compiled, log) == [:own_call, :own_call, :counts]
}

fn with_spratly(more: Str = "", own_call: Str = "W1AW") -> Contest {
  regions = """
    West Malaysia: 28: 54: AS: 0: 0: 0: 9M2: 9M2;
    Spratly Islands: 26: 50: AS: 0: 0: 0: 1S: 9M0,=9M2/PG5M;
    """

  worldwide(more, own_call, "{prefix_file}{regions}")
}

test "a full listing holds with its two parts swapped" {
  compiled = with_spratly()
  expect place_in(compiled, each("PG5M/9M2", "pg5m/9m2/p")) == "Spratly Islands AS 26 50"

  log = ["9M2AA", "PG5M/9M2", "9M2/PG5M"].map(on_20m)
  expect verdicts(compiled, log) == [:counts, :counts, :repeat]
  expect compiled.score(log) == Score { contacts: 2, points: 6, multipliers: 4, total: 24 }
}

test "a full listing holds for my own call sign with its two parts swapped" {
  expect with_spratly(own_call: "PG5M/9M2").score([on_20m("9M0AA")]).points == 0
}

test "an exchange is remembered for a listed station's other order" {
  checked = with_spratly("exchange cq-zone").check(contacts("20 9M2/PG5M 27, 40 PG5M/9M2"))
  line = checked.lines[1]
  expect describe(line) == "counts 18 27 remembered"
  expect (line.gain.points, line.gain.multipliers, checked.score.total) == (3, 2, 24)
}

fn region_with_both_orders(call: Str) -> Text {
  file = prefix_file
    .replace("DL,DM;", "DL,DM,=DL1AA/M,=EA8/K1AA,=DL1AA/MM,=W1/G3AA/P;")
    .replace("EC,ED;", "EC,ED,=K1AA/EA8;")

  worldwide(prefixes: file).locate(call)?.region else "nowhere"
}

test region_with_both_orders {
  "EA8/K1AA"   => "Germany"
  "EA8/K1AA/P" => "Germany"
  "K1AA/EA8"   => "Spain"
  "K1AA/EA8/P" => "Spain"

  // A part with no digit isn't swapped, and nor is a listing that has a tag.
  "M/DL1AA"    => "England"
  "MM/DL1AA"   => "Scotland"
  "G3AA/W1/P"  => "United States"
}

test "a listing admits an unusual call sign in either order" {
  file = prefix_file.replace("EC,ED;", "EC,ED,=EA8/DL1;")
  compiled = worldwide(prefixes: file)
  expect compiled.locate("DL1/EA8")?.region == "Spain"
  expect verdicts(compiled, ["DL1/EA8/P", "EA8/DL1", "DL1/EA8/MM"].map(on_20m))
    == [:counts, :repeat, :bad_call]
}

fn place_without_starred(call: Str) -> Text {
  file = prefix_file
    .replace("IW9;", "IW9,=IT9A/K1AA(33),=IT9/G3AA(33);")
    .replace("DL,DM;", "DL,DM,=G3AA/IT9;")

  place_in(worldwide("ignore starred regions", prefixes: file), call)
}

test place_without_starred {
  // The country is the one that the listed order gives.
  "IT9A/K1AA" => "Italy EU 33 28"
  "K1AA/IT9A" => "Italy EU 33 28"

  // An ignored region's listing still counts as one, so each order keeps its own place.
  "IT9/G3AA"  => "Italy EU 33 28"
  "G3AA/IT9"  => "Germany EU 14 28"
}
