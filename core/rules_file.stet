// Compiles a rules file, whose language README.md describes.

import ./cty { Atlas }
import ./entry { Mode, Scope }
import ./exchange { Kind, Values }
import ./mistake { Mistake, quoted }
import ./place { Division, Place, parse_continent, parse_cq_zone, parse_itu_zone }
import ./rules { Band, Condition, ExchangeRule, MultiplierRule, PointsRule, Rules, Test, are_apart }
import ./scoring { Factor, Limit }
import ./text_file

// The prefix file is compiled before the rules that name its regions, and needs to know this.
pub fn ignores_starred_regions(text: [u8]) -> Bool {
  split_lines(text).any(line => line.ignores_starred_regions())
}

// `home` is where the operator is, which is what `same` compares a station with.
pub fn read(text: [u8], atlas: Atlas, home: Place) -> Rules fails Mistake {
  claim if succeeds { are_apart(result.bands) }
  claim if succeeds { is_factor_of(split_lines(text), result.factor) }

  lines = split_lines(text)
  Declarations { bands, modes, lists } = read_declarations(lines)
  Draft { repeats, points, multipliers, exchanges, factor } =
    read_rules(lines, Names { bands, modes, lists, atlas, home })

  (limit, limit_scope) = repeats else fail missing("limit")
  if points.is_empty() { fail missing("points") }
  Rules {
    bands,
    modes,
    limit,
    limit_scope,
    points,
    multipliers,
    exchanges,
    values: lists.values,
    factor: factor else 1,
  }
}

// What the first pass finds, so that a rule can name a band, a mode or a list from anywhere in the
// file.
data Declarations { bands: List<Band> = [], modes: List<Mode> = [], lists: Lists = Lists {} }

fn read_declarations(lines: [Line]) -> Declarations fails Mistake {
  claim if succeeds { are_apart(result.bands) }

  var declared = Declarations {}
  for line in lines {
    match line.keyword {
      "band" => declared.add_band(line)
      "modes" => declared.modes.extend(line.modes())
      "list" => line.add_values(edit declared.lists)
      "exchange" if line.words.first() is some(kind) => declared.lists.sent.add(lower(kind))
      else => {}
    }
  }

  if declared.bands.is_empty() { fail missing("band") }
  if declared.modes.is_empty() { fail missing("modes") }
  declared
}

fn Declarations.add_band(edit self, line: Line) fails Mistake {
  claim if are_apart(old @bands) { are_apart(@bands) }

  band = line.band()
  for other in @bands {
    if other.name == band.name {
      fail line.mistake("there's already a band named {quoted(band.name)}")
    }

    if other.low_hertz <= band.high_hertz and band.low_hertz <= other.high_hertz {
      fail line.mistake("this band overlaps {quoted(other.name)}")
    }
  }

  @bands.push(band)
}

// The rules that the second pass has read so far. Each new line is checked against them.
data Draft {
  repeats: (Limit, Scope)? = none,
  points: List<PointsRule> = [],
  multipliers: List<MultiplierRule> = [],
  exchanges: List<ExchangeRule> = [],
  factor: Factor? = none,
}

fn read_rules(lines: [Line], names: Names) -> Draft fails Mistake {
  claim if succeeds { is_factor_of(lines, result.factor else 1) }

  var draft = Draft {}
  for at, line in lines {
    invariant (draft.factor is none) == lines[..at].all(each => each.keyword != "factor")
    invariant is_factor_of(lines[..at], draft.factor else 1)

    match line.keyword {
      "band" | "modes" | "list" => {}
      "ignore" if line.ignores_starred_regions() => {}
      "ignore" => fail line.mistake("expected: ignore starred regions")
      "limit" => draft.set_limit(line)
      "points" => draft.add_points(line, names)
      "multiplier" => draft.multipliers.push(line.multiplier(names))
      "exchange" => draft.add_exchange(line, names)
      "factor" => draft.set_factor(line)
      else => fail line.not_a("a kind of rule", line.keyword)
    }
  }

  draft
}

fn Draft.set_limit(edit self, line: Line) fails Mistake {
  if @repeats is not none { fail line.mistake("there's already a limit") }
  @repeats = line.limit()
}

fn Draft.add_points(edit self, line: Line, names: Names) fails Mistake {
  if @points.last() is some(last) and last.conditions.is_empty() { fail line.never_reached() }
  @points.push(line.points(names))
}

fn Draft.add_exchange(edit self, line: Line, names: Names) fails Mistake {
  if @exchanges.last() is some(last) and last.conditions.is_empty() { fail line.never_reached() }
  @exchanges.push(line.exchange(names))
}

fn Draft.set_factor(edit self, line: Line) fails Mistake {
  if @factor is not none { fail line.mistake("there's already a factor") }
  @factor = line.factor()
}

fn Line.never_reached(self) -> Mistake {
  @mistake("this never applies, since an earlier {@keyword} line has no condition")
}

fn missing(keyword: Str) -> Mistake { Mistake { line: 0, message: "there's no {keyword} line" } }

// A line without its comment. `keyword` is its first word, in lower case. The other `words` keep
// their case, since that's all that tells OR, for Oregon, from the English word.
pub data Line { number: Int, keyword: Text, words: List<[u8]> }

// `numbers` goes by each list's name, and `sent` has the kinds that exchange lines name.
data Lists { numbers: Map<Text, Size> = Map(), values: Values = Values(), sent: Set<Text> = Set() }

// The words of the rules language, which can't be a list's name.
const reserved_words: List<Text> = [
  "and", "band", "contest", "continent", "cq-zone", "cw", "digital", "exchange", "factor", "if",
  "ignore", "itu-zone", "limit", "list", "mode", "modes", "multiplier", "not", "per", "phone",
  "points", "region", "regions", "same", "starred",
]

// What a condition can refer to.
data Names { bands: [Band], modes: [Mode], lists: read Lists, atlas: read Atlas, home: Place }

pub fn split_lines(text: [u8]) -> List<Line> {
  var lines = List<Line>()
  for index, line in text_file.lines(text) {
    var words = line.cut('#').0.words()
    keyword = words.next() else continue
    lines.push(Line { number: index + 1, keyword: lower(keyword), words: words.list() })
  }

  lines
}

fn lower(word: [u8]) -> Text { word.utf8_lossy().lower_ascii() }
fn all_lower(words: [[u8]]) -> List<Text> { words.map(word => lower(word)) }

fn Line.ignores_starred_regions(self) -> Bool {
  @keyword == "ignore" and all_lower(@words) is ["starred", "regions"]
}

fn Line.band(self) -> Band fails Mistake {
  [name, low, high] = all_lower(@words) else fail @mistake("expected: band NAME LOW-KHZ HIGH-KHZ")
  band = Band { name, low_hertz: @hertz(low), high_hertz: @hertz(high) }
  if band.low_hertz > band.high_hertz { fail @mistake("this band ends before it begins") }
  band
}

type Kilohertz = Decimal(3)

fn Line.hertz(self, word: Str) -> Int fails Mistake {
  if Kilohertz.read(word) is some(frequency) and frequency.units > 0 { return frequency.units }
  fail @not_a("a frequency in kHz", word)
}

fn Line.modes(self) -> List<Mode> fails Mistake {
  if @words.is_empty() { fail @mistake("expected: modes MODE...") }
  all_lower(@words).map(word => Mode.from_name(word) else fail @not_a("cw, phone or digital", word))
}

fn Line.add_values(self, edit lists: Lists) fails Mistake {
  words = all_lower(@words)
  [name, _, ..] = words else fail @mistake("expected: list NAME VALUE...")
  if reserved_words.has(name) {
    fail @mistake("{quoted(name)} is a word of the rules language")
  }

  if not is_letters_and_digits(name) { fail @not_a("letters and digits", name) }

  list = lists.numbers.get_or_insert(name, lists.numbers.size)
  for word in words[1..] {
    spellings = word.split('=').list()
    if not spellings.all(text => is_letters_and_digits(text)) {
      fail @not_a("letters and digits, with = between spellings", word)
    }

    lists.values.add(list, spellings[0], spellings) catch twice {
      fail @mistake("{quoted(twice.text)} is already in this list")
    }
  }
}

fn is_letters_and_digits(word: [u8]) -> Bool {
  not word.is_empty() and word.all(c => c.is_letter() or c.is_digit())
}

fn Line.limit(self) -> (Limit, Scope) fails Mistake {
  words = all_lower(@words)
  [count, "per", ..] = words else fail @mistake("expected: limit COUNT per SCOPE")
  if count.parse_digits(10) is some(limit) and limit >= 1 { return (limit, @scope(words[2..])) }
  fail @not_a("a count of 1 or more", count)
}

fn Line.points(self, names: Names) -> PointsRule fails Mistake {
  (words, after_if) = @cut_at_if()
  [number] = words else fail @mistake("expected: points NUMBER [if CONDITIONS]")
  points = number.parse_digits(10) else fail @not_a("a number of points", number)
  PointsRule { points, conditions: @conditions(after_if, names) }
}

fn Line.multiplier(self, names: Names) -> MultiplierRule fails Mistake {
  (words, after_if) = @cut_at_if()
  [division, "per", ..] =
    words else fail @mistake("expected: multiplier AREA per SCOPE [if CONDITIONS]")

  MultiplierRule {
    division: @division(division, names.lists),
    scope: @scope(words[2..]),
    conditions: @conditions(after_if, names),
  }
}

fn Line.exchange(self, names: Names) -> ExchangeRule fails Mistake {
  (words, after_if) = @cut_at_if()
  [word] = words else fail @mistake("expected: exchange KIND [if CONDITIONS]")
  kind: Kind = match word {
    "cq-zone" => :cq_zone
    "itu-zone" => :itu_zone
    else =>
      :list(names.lists.numbers.get(word) else fail @not_a("cq-zone, itu-zone or a list", word))
  }

  conditions = @conditions(after_if, names)
  if conditions.any(condition => condition.test is :in_area(:list(_), _)) {
    fail @mistake("an exchange line's conditions can't name a list")
  }

  ExchangeRule { kind, conditions }
}

fn Line.factor(self) -> Factor fails Mistake {
  [number] = @words else fail @mistake("expected: factor NUMBER")
  parse_factor(number)
    else fail @not_a("a factor from 1 to 100, such as 2, 1.5 or 1.25", lower(number))
}

// Decimal's `read` won't do, since it also accepts +2, 2., 1.500 and 1e1.
fn parse_factor(word: [u8]) -> Factor? {
  claim result?.units == hundredths_written(word)

  (before_point, after_point) = word.cut('.')
  whole = try before_point.parse_digits_max(10, 100)
  hundredths = match after_point {
    none => 0
    some(digits) if digits.size == 1 => 10 * try digits.parse_digits(10)
    some(digits) if digits.size == 2 => try digits.parse_digits(10)
    some(_) => return none
  }

  units = 100 * whole + hundredths
  if 100 <= units <= 10_000 { Factor.units(units) } else { none }
}

fn Line.scope(self, words: [Text]) -> Scope fails Mistake {
  match words {
    ["contest"] => Scope { is_per_band: false, is_per_mode: false }
    ["band"] => Scope { is_per_band: true, is_per_mode: false }
    ["mode"] => Scope { is_per_band: false, is_per_mode: true }
    ["band", "and", "mode"] => Scope { is_per_band: true, is_per_mode: true }
    else => fail @mistake("expected: per contest, per band, per mode, or per band and mode")
  }
}

fn Line.division(self, word: Str, lists: Lists) -> Division fails Mistake {
  match word {
    "region" => :region
    "continent" => :continent
    "cq-zone" => :cq_zone
    "itu-zone" => :itu_zone
    else => {
      list = lists.numbers.get(word)
        else fail @not_a("region, continent, cq-zone, itu-zone or a list", word)
      if not lists.sent.has(word) { fail @mistake("no exchange line names {quoted(word)}") }
      :list(list)
    }
  }
}

// Returns the words before `if` in lower case, and those after it as they're written, if it's
// there.
fn Line.cut_at_if(self) -> (List<Text>, [[u8]]?) {
  at = @words.find_where(word => word.equals_no_case_ascii("if"))
    else return (all_lower(@words), none)
  (all_lower(@words[..at]), @words[at + 1..])
}

fn Line.conditions(self, after_if: [[u8]]?, names: Names) -> List<Condition> fails Mistake {
  words = after_if else return []
  var conditions = List<Condition>()
  for written in words.split_where(word => word.equals_no_case_ascii("and")) {
    condition = @condition(written, names)
    if condition.contradicts_any(conditions) { fail @contradiction(lower(written[0])) }
    conditions.push(condition)
  }

  conditions
}

fn Line.contradiction(self, kind: Str) -> Mistake {
  @mistake(
    "this never applies, since two conditions on {quoted(kind)} have no value in common: "
      + "alternatives go in one condition"
  )
}

fn Line.condition(self, written: [[u8]], names: Names) -> Condition fails Mistake {
  is_negated = written.first() is some(word) and word.equals_no_case_ascii("not")
  Condition { test: @test(if is_negated { written[1..] } else { written }, names), is_negated }
}

fn Line.test(self, written: [[u8]], names: Names) -> Test fails Mistake {
  match all_lower(written) {
    ["same", word] => {
      division = @division(word, names.lists)
      home = names.home.area(division) else fail @mistake("'same' can't be used with a list")
      :same_area(division, home)
    }
    ["band", _, ..] => :on_band(Set.of(@values(written[1..]).map(word => @band_named(word, names))))
    ["mode", _, ..] => :in_mode(Set.of(@values(written[1..]).map(word => @mode_named(word, names))))
    [kind, _, ..] if kind != "same" => {
      division = @division(kind, names.lists)
      :in_area(
        division,
        Set.of(@values(written[1..]).map(word => @area_named(division, word, names))),
      )
    }
    else => fail @mistake("expected a condition, such as 'same region' or 'band 80m 40m'")
  }
}

// Returns a condition's values in lower case. `state CT or MA` is refused, since it would otherwise
// take in Oregon.
fn Line.values(self, written: [[u8]]) -> List<Text> fails Mistake {
  if written.first_where(word => is_english(word)) is some(word) {
    fail @mistake(
      "{quoted(word)} can't go here: only spaces go between values, "
        + "and a value with this spelling must be in capitals"
    )
  }

  all_lower(written)
}

fn is_english(word: [u8]) -> Bool {
  ["OR", "IN", "IS"].any(value => word.equals_no_case_ascii(value) and word != value)
}

fn Line.band_named(self, word: Str, names: Names) -> Size fails Mistake {
  names.bands.find_where(band => band.name == word) else fail @not_a("one of the bands", word)
}

fn Line.mode_named(self, word: Str, names: Names) -> Mode fails Mistake {
  names.modes.first_where(mode => mode.name == word) else fail @not_a("one of the modes", word)
}

fn Line.area_named(self, division: Division, word: Str, names: Names) -> Int fails Mistake {
  match division {
    :region => @region_named(word, names.atlas)
    :continent => Int(parse_continent(word) else fail @not_a("a continent", word))
    :cq_zone => parse_cq_zone(word) else fail @not_a("a CQ zone", word)
    :itu_zone => parse_itu_zone(word) else fail @not_a("an ITU zone", word)
    :list(list) =>
      names.lists.values.parse(word, :list(list))?.area else fail @not_a("in that list", word)
  }
}

fn Line.region_named(self, word: Str, atlas: Atlas) -> Size fails Mistake {
  region = atlas.find_region(word) else fail @not_a("a region's main prefix", word)
  if atlas.ignores_starred and atlas.regions[region].is_starred {
    fail @mistake("{quoted(word)} is a starred region, and these rules ignore those")
  }

  region
}

fn Line.mistake(self, message: Str) -> Mistake { Mistake { line: @number, message } }

fn Line.not_a(self, wanted: Str, word: Str) -> Mistake { mistake.not_a(wanted, word, @number) }

// The terms that the claims use.

// With no factor line, the factor is 1.
pub spec fn is_factor_of(lines: [Line], factor: Factor) -> Bool {
  (factor == 1 or any line in lines { line.keyword == "factor" }) and every line in lines {
    if line.keyword == "factor" {
      line.words.size == 1 and hundredths_written(line.words[0]) == factor.units
    }
  }
}

// A number from 1 to 100, as digits, perhaps followed by a point and one or two more digits.
spec fn hundredths_written(word: [u8]) -> Int? {
  require word.size <= Size.max_items()

  point = word.find('.') else word.size
  whole = try word[..point].parse_digits(10)
  fraction = match word.size - point {
    0 => 0
    2 => 10 * try word[point + 1..].parse_digits(10)
    3 => try word[point + 1..].parse_digits(10)
    else => return none
  }

  if 100 <= 100 * whole + fraction <= 100 * 100 { 100 * whole + fraction } else { none }
}
