import ./cty

const prefix_file: [u8] = embed "../samples/prefixes.dat"
const germany = Place { region: 7, continent: :europe, cq_zone: 14, itu_zone: 28 }

fn compile(text: Str) -> Rules { read(text, cty.read(prefix_file), germany) }

// The lines under test come first, so that their numbers start at 1.
fn with_basics(lines: Str) -> Text {
  "{lines}\nband 40m 7000 7300\nband 20m 14000 14350\nmodes cw phone\nlimit 1 per band\npoints 1"
}

test "case, spacing, comments and the order of lines make no difference" {
  rules =
    compile("LIMIT 2 per Band and Mode\r\n\n points\t4 # Each.\nModes CW\nband 60M 5351.5 5366.5")
  expect rules == Rules {
    bands: [Band { name: "60m", low_hertz: 5_351_500, high_hertz: 5_366_500 }],
    modes: [:cw],
    limit: 2,
    limit_scope: Scope { is_per_band: true, is_per_mode: true },
    points: [PointsRule { points: 4, conditions: [] }],
    multipliers: [],
  }
}

fn test_of(condition: Str) -> Test {
  compile(with_basics("points 2 if {condition}")).points[0].conditions[0].test
}

test "a condition compiles to the values that it names" {
  expect test_of("band 20m 40m") == :on_band(Set.of([1, 0]))
  expect test_of("mode phone") == :in_mode(Set.of([:phone]))
  expect test_of("mode phone cw") == :in_mode(Set.of([:phone, :cw]))
  expect test_of("region K GM/s") == :in_area(:region, Set.of([1, 5]))
  expect test_of("continent AF SA") == :in_area(:continent, Set.of([0, 6]))
  expect test_of("cq-zone 1 40") == :in_area(:cq_zone, Set.of([1, 40]))
  expect test_of("itu-zone 90") == :in_area(:itu_zone, Set.of([90]))
  expect test_of("same region") == :same_area(:region, 7)
  expect test_of("same continent") == :same_area(:continent, 3)
  expect test_of("same cq-zone") == :same_area(:cq_zone, 14)
  expect test_of("same itu-zone") == :same_area(:itu_zone, 28)
}

test "a condition names a region by the whole of its main prefix" {
  codes = ["3D2", "3D2/c", "3D2/r", "VP8/o", "VP8/s", "VP8"]
  file = codes.map(code => "Land: 32: 56: OC: 0: 0: 0: {code}:;").join("\n")
  at = each(0..codes.size)
  rules = read(with_basics("points 2 if region {codes[at]}"), cty.read(file), germany)
  expect rules.points[0].conditions == [Condition { test: :in_area(:region, Set.of([at])) }]
}

test "a multiplier has an area, a scope and conditions" {
  rules = compile(with_basics("multiplier itu-zone per mode if not band 40m and mode cw"))
  expect rules.multipliers == [
    MultiplierRule {
      area: :itu_zone,
      scope: Scope { is_per_band: false, is_per_mode: true },
      conditions: [
        Condition { test: :on_band(Set.of([0])), is_negated: true },
        Condition { test: :in_mode(Set.of([:cw])) },
      ],
    },
  ]
}

test "every condition of a line is kept" {
  rules =
    compile(with_basics("points 2 if band 20m and not mode cw and cq-zone 3 and not same region"))
  expect rules.points[0].conditions == [
    Condition { test: :on_band(Set.of([1])) },
    Condition { test: :in_mode(Set.of([:cw])), is_negated: true },
    Condition { test: :in_area(:cq_zone, Set.of([3])) },
    Condition { test: :same_area(:region, 7), is_negated: true },
  ]
}

test "starred regions are ignored wherever the file says so, unless that's in a comment" {
  expect ignores_starred_regions(
    with_basics(each("", "\nmodes cw\n") + "Ignore Starred Regions # WAE")
  )
  expect not ignores_starred_regions(with_basics(each("", "# ignore starred regions")))
}

fn complaint(text: Str) -> Text {
  _ = compile(text) catch e { return "{e.line}: {e.message}" }
  "accepted"
}

test complaint {
  ""                     => "0: there's no band line"
  "band a 1 2"           => "0: there's no modes line"
  "band a 1 2\nmodes cw" => "0: there's no limit line"
  "band a 1 2\nmodes cw\nlimit 1 per contest" => "0: there's no points line"
}

fn line_complaint(lines: Str) -> Text { complaint(with_basics(lines)) }

const no_condition = "1: expected a condition, such as 'same region' or 'band 80m 40m'"

test line_complaint {
  "bonus 5"                           => "1: 'bonus' isn't a kind of rule"
  "band 80m 3500"                     => "1: expected: band NAME LOW-KHZ HIGH-KHZ"
  "band 80m 0 4000"                   => "1: '0' isn't a frequency in kHz"
  "band 80m -1 4000"                  => "1: '-1' isn't a frequency in kHz"
  "band 80m 3500 4000.0001"           => "1: '4000.0001' isn't a frequency in kHz"
  "band 80m 4000 3500"                => "1: this band ends before it begins"
  "band 40m 1 2"                      => "2: there's already a band named '40m'"
  "band 41m 7300 7400"                => "2: this band overlaps '41m'"
  "ignore regions"                    => "1: expected: ignore starred regions"
  "modes"                             => "1: expected: modes MODE..."
  "modes ssb"                         => "1: 'ssb' isn't cw, phone or digital"
  "limit 1"                           => "1: expected: limit COUNT per SCOPE"
  "limit 0 per band"                  => "1: '0' isn't a count of 1 or more"
  "limit 1 per day"                   => "1: expected: per contest, per band, per mode, or per band and mode"
  "limit 1 per mode"                  => "5: there's already a limit"
  "points 1 2"                        => "1: expected: points NUMBER [if CONDITIONS]"
  "points -1"                         => "1: '-1' isn't a number of points"
  "points 9223372036854775808"        => "1: '9223372036854775808' isn't a number of points"
  "points 2"                          => "6: this never applies, since an earlier points line has no condition"
  "multiplier region"                 => "1: expected: multiplier AREA per SCOPE [if CONDITIONS]"
  "multiplier state per band"         => "1: 'state' isn't region, continent, cq-zone, itu-zone or a list"
  "points 2 if"                       => no_condition
  "points 2 if not"                   => no_condition
  "points 2 if region"                => no_condition
  "points 2 if mode cw and"           => no_condition
  "points 2 if same region continent" => no_condition
  "points 2 if band 6m"               => "1: '6m' isn't one of the bands"
  "points 2 if mode digital"          => "1: 'digital' isn't one of the modes"
  "points 2 if region W"              => "1: 'w' isn't a region's main prefix"
  "points 2 if continent XX"          => "1: 'xx' isn't a continent"
  "points 2 if cq-zone 41"            => "1: '41' isn't a CQ zone"
  "points 2 if itu-zone 0"            => "1: '0' isn't an ITU zone"
  "exchange"                          => "1: expected: exchange KIND [if CONDITIONS]"
  "exchange cq-zone itu-zone"         => "1: expected: exchange KIND [if CONDITIONS]"
  "exchange region"                   => "1: 'region' isn't cq-zone, itu-zone or a list"
  "exchange cq-zone if"               => no_condition
  "exchange cq-zone\nexchange itu-zone if band 20m" => "2: this never applies, since an earlier exchange line has no condition"
}

fn factor_complaint(lines: Str) -> Text { line_complaint("factor {lines}") }

test factor_complaint {
  ""              => "1: expected: factor NUMBER"
  "2 3"           => "1: expected: factor NUMBER"
  "2 if band 20m" => "1: expected: factor NUMBER"
  "2 # Low power" => "accepted"
  "1\nfactor 1"   => "2: there's already a factor"
}

test "a factor that's out of range or written in another way is refused" {
  out_of_range = "0 0.99 100.01 100.1 101 18446744073709551618 -2"
  misspelled = "+2 2. .5 . 1.505 1.500 1,5 1.5.0 1..5 1.-5 1.+5 1e1 1.e1 1_0 2x \u{ff13}"
  for number in "{out_of_range} {misspelled}".words() {
    expect factor_complaint(number)
      == "1: '{number}' isn't a factor from 1 to 100, such as 2, 1.5 or 1.25"
  }
}

fn hundredths_in(number: Str) -> Int? { parse_factor(number)?.units }

test "every factor is read exactly, however it's written" {
  for units in 100..=10_000 {
    whole = units / 100
    text = "{whole}.{(units % 100).zero_pad(2)}"
    expect hundredths_in(text) == units
    expect hundredths_in("0000000000000000000000{text}") == units
    if units % 10 == 0 { expect hundredths_in("{whole}.{units % 100 / 10}") == units }
    if units % 100 == 0 { expect hundredths_in("{whole}") == units }
  }
}

fn list_complaint(line: Str) -> Text {
  line_complaint("{line}\nlist state MA NL=NF\nlist county ESX\nexchange state if region K")
}

test list_complaint {
  "list state"                                  => "1: expected: list NAME VALUE..."
  "list"                                        => "1: expected: list NAME VALUE..."
  "list state nf"                               => "2: 'nf' is already in this list"
  "list island A=a"                             => "1: 'a' is already in this list"
  "list Band A B"                               => "1: 'band' is a word of the rules language"
  "list us-state A"                             => "1: 'us-state' isn't letters and digits"
  "list state A,B"                              => "1: 'a,b' isn't letters and digits, with = between spellings"
  "list state A="                               => "1: 'a=' isn't letters and digits, with = between spellings"
  "list state A = B"                            => "1: '=' isn't letters and digits, with = between spellings"
  "list state ESX OR IF AND NOT 3 03"           => "accepted"
  "points 2 if not state nf"                    => "accepted"
  "points 2 if state MA ZZ"                     => "1: 'zz' isn't in that list"
  "points 2 if state ESX"                       => "1: 'esx' isn't in that list"
  "points 2 if same state"                      => "1: 'same' can't be used with a list"
  "exchange cq-zone if band 20m and not state MA" => "1: an exchange line's conditions can't name a list"
  "multiplier county per band"                  => "1: no exchange line names 'county'"
  "multiplier state per band if not county ESX" => "1: no exchange line names 'county'"
  "points 2 if county ESX"                      => "1: no exchange line names 'county'"
}

test "no word of the rules language can name a list" {
  every_kind_of_line = """
    band modes cw phone digital
    limit per band and mode
    points if not same region and continent and cq-zone and itu-zone
    multiplier per contest
    ignore starred regions
    list exchange factor
    """

  for word in every_kind_of_line.words() {
    expect line_complaint("list {word} A") == "1: '{word}' is a word of the rules language"
  }
}

test "two bands are accepted just when no hertz is in both" {
  a = each(1..=4)
  b = each(a..=4)
  c = each(1..=4)
  d = each(c..=4)
  is_shared = [1, 2, 3, 4].any(hertz => a <= hertz <= b and c <= hertz <= d)
  expect line_complaint("band x 0.00{a} 0.00{b}\nband y 0.00{c} 0.00{d}")
    == if is_shared { "2: this band overlaps 'x'" } else { "accepted" }
}
