const sample: [u8] = embed "../samples/prefixes.dat"

fn describe(file: [u8], call: Str) -> Text {
  atlas = read(file)
  place = atlas.locate(call) else return "nowhere"
  "{atlas.regions[place.region].name} {place.continent.code} {place.cq_zone} {place.itu_zone}"
}

test "entries take their region's place unless they override it" {
  expect describe(sample, "W1AW") == "United States NA 5 8"
  expect describe(sample, "W6AA") == "United States NA 3 6"
  expect describe(sample, "VO2AA") == "Canada NA 2 9"
  expect describe(sample, "VK6AA") == "Australia OC 29 58"
  expect describe(sample, "KH6AA") == "Hawaii OC 31 61"
  expect describe(sample, "KH6XYZ") == "United States NA 3 6"
  expect describe(sample, "K1XYZ") == "Hawaii OC 31 61"
  expect describe(sample, "Q1AA") == "nowhere"
}

const italy = "Italy: 15: 28: EU: 0: 0: 0: I:"
const sicily = "Sicily: 15: 28: EU: 0: 0: 0: *IT9:"
const malta = "Malta: 15: 28: EU: 0: 0: 0: 9H:"

test "a region's entries may be in either case, on its heading's line or a later one" {
  file = "{italy}{each(" ", "\n", "\r\n\r\n")}i, ig9\{af}(33)[37] ;\r\n"
  expect describe(file, "I1AA") == "Italy EU 15 28"
  expect describe(file, "IG9A") == "Italy AF 33 37"
}

test "a starred region keeps a call that its country lists too" {
  file = each("{italy} =I1A;\n{sicily} =I1A;", "{sicily} =I1A;\n{italy} =I1A;")
  expect describe(file, "I1A") == "Sicily EU 15 28"
}

test "an entry may be repeated, and may be both a prefix and a full call" {
  file = "{italy} I1A,I1A;\n{malta} =I1A;"
  expect describe(file, "I1A") == "Malta EU 15 28"
  expect describe(file, "I1AB") == "Italy EU 15 28"
}

test "a starred region may take a prefix from one country and the same full call from another" {
  file = "{sicily} I1A,=I1A;\n{italy} I1A;\n{malta} =I1A;"
  expect describe(file, each("I1A", "I1AB")) == "Sicily EU 15 28"
}

fn complaint(file: Str) -> Text {
  _ = read(file) catch e { return "{e.line}: {e.message}" }
  "accepted"
}

test complaint {
  "# Nothing\n"                     => "0: there are no regions"
  "I,IK;"                           => "1: expected a region's heading"
  "Italy: 15: 28: EU: I:"           => "1: a region's heading needs eight fields"
  "Italy: 41: 28: EU: 0: 0: 0: I:;" => "1: '41' isn't a CQ zone"
  "Italy: 15: 0: EU: 0: 0: 0: I:;"  => "1: '0' isn't an ITU zone"
  "Italy: 15: 28: XX: 0: 0: 0: I:;" => "1: 'XX' isn't a continent"
  "Italy: 15: 28: EU: 0: 0: 0: *:;" => "1: '*' isn't a prefix"
  "{italy}\n I,"                    => "1: this region's list doesn't end with a semicolon"
  "{italy}\n I,\n{malta} 9H;"       => "1: this region's list doesn't end with a semicolon"
  "{italy} I;\n{italy} IK;"         => "2: two regions have the main prefix 'I'"
  "{italy}\n I K;"                  => "2: 'I K' isn't a prefix or a call sign"
  "{italy}\n =(15);"                => "2: '=(15)' isn't a prefix or a call sign"
  "{italy}\n I(15;"                 => "2: can't read the zones or continent of 'I(15'"
  "{italy}\n I(15)K;"               => "2: can't read the zones or continent of 'I(15)K'"
  "{italy}\n I[91];"                => "2: can't read the zones or continent of 'I[91]'"
  "{italy} I;\n{malta} I;"          => "2: 'I' is already listed in another place"
  "{italy} =I1A,=I1A(33);"          => "1: '=I1A' is already listed in another place"
}

test "a starred region doesn't hide that two countries list the same call" {
  file = each(
    "{sicily} =I1A;\n{italy} =I1A;\n{malta} =I1A;",
    "{italy} =I1A;\n{sicily} =I1A;\n{malta} =I1A;",
    "{italy} =I1A;\n\n{malta} =I1A;\n{sicily} =I1A;",
  )

  expect complaint(file) == "3: '=I1A' is already listed in another place"
}
