// Splits a rules file into lines, and reads each kind of line.

part of rules_file

// A line without its comment. `keyword` is its first word, in lower case. The other `words` keep
// their case, since that's all that tells OR, for Oregon, from the English word.
pub data Line { number: Int, keyword: Text, words: List<[u8]> }

pub fn split_lines(text: [u8]) -> List<Line> {
  var lines = List<Line>()
  for index, line in text_file.lines(text) {
    var words = line.cut('#').0.words()
    keyword = words.next() else continue
    lines.push(Line { number: index + 1, keyword: lower(keyword), words: words.list() })
  }

  lines
}

fn lower(word: [u8]) -> Text { word.utf8_lossy().lower_ascii() }
fn all_lower(words: [[u8]]) -> List<Text> { words.map(word => lower(word)) }

fn Line.ignores_starred_regions(self) -> Bool {
  @keyword == "ignore" and all_lower(@words) is ["starred", "regions"]
}

fn Line.band(self) -> Band fails Mistake {
  [name, low, high] = all_lower(@words) else fail @mistake("expected: band NAME LOW-KHZ HIGH-KHZ")
  band = Band { name, low_hertz: @hertz(low), high_hertz: @hertz(high) }
  if band.low_hertz > band.high_hertz { fail @mistake("this band ends before it begins") }
  band
}

type Kilohertz = Decimal(3)

fn Line.hertz(self, word: Str) -> Int fails Mistake {
  if Kilohertz.read(word) is some(frequency) and frequency.units > 0 { return frequency.units }
  fail @not_a("a frequency in kHz", word)
}

fn Line.modes(self) -> List<Mode> fails Mistake {
  if @words.is_empty() { fail @mistake("expected: modes MODE...") }
  all_lower(@words).map(word => Mode.from_name(word) else fail @not_a("cw, phone or digital", word))
}

// The words of the rules language, which can't be a list's name.
const reserved_words: List<Text> = [
  "and", "band", "contest", "continent", "cq-zone", "cw", "digital", "exchange", "factor", "if",
  "ignore", "itu-zone", "limit", "list", "mode", "modes", "multiplier", "not", "per", "phone",
  "points", "region", "regions", "same", "starred",
]

fn Line.add_values(self, edit lists: Lists) fails Mistake {
  words = all_lower(@words)
  [name, _, ..] = words else fail @mistake("expected: list NAME VALUE...")
  if reserved_words.has(name) {
    fail @mistake("{quoted(name)} is a word of the rules language")
  }

  if not is_letters_and_digits(name) { fail @not_a("letters and digits", name) }

  list = lists.numbers.get_or_insert(name, lists.numbers.size)
  for word in words[1..] {
    spellings = word.split('=').list()
    if not spellings.all(text => is_letters_and_digits(text)) {
      fail @not_a("letters and digits, with = between spellings", word)
    }

    lists.values.add(list, spellings[0], spellings) catch twice {
      fail @mistake("{quoted(twice.text)} is already in this list")
    }
  }
}

fn is_letters_and_digits(word: [u8]) -> Bool {
  not word.is_empty() and word.all(c => c.is_letter() or c.is_digit())
}

fn Line.limit(self) -> (Limit, Scope) fails Mistake {
  words = all_lower(@words)
  [count, "per", ..] = words else fail @mistake("expected: limit COUNT per SCOPE")
  if count.parse_digits(10) is some(limit) and limit >= 1 { return (limit, @scope(words[2..])) }
  fail @not_a("a count of 1 or more", count)
}

fn Line.points(self, names: Names) -> PointsRule fails Mistake {
  (words, after_if) = @cut_at_if()
  [number] = words else fail @mistake("expected: points NUMBER [if CONDITIONS]")
  points = number.parse_digits(10) else fail @not_a("a number of points", number)
  PointsRule { points, conditions: @conditions(after_if, names) }
}

fn Line.multiplier(self, names: Names) -> MultiplierRule fails Mistake {
  (words, after_if) = @cut_at_if()
  [area, "per", ..] =
    words else fail @mistake("expected: multiplier AREA per SCOPE [if CONDITIONS]")

  MultiplierRule {
    area: @area(area, names.lists),
    scope: @scope(words[2..]),
    conditions: @conditions(after_if, names),
  }
}

fn Line.exchange(self, names: Names) -> ExchangeRule fails Mistake {
  (words, after_if) = @cut_at_if()
  [word] = words else fail @mistake("expected: exchange KIND [if CONDITIONS]")
  kind: Kind = match word {
    "cq-zone" => :cq_zone
    "itu-zone" => :itu_zone
    else =>
      :list(names.lists.numbers.get(word) else fail @not_a("cq-zone, itu-zone or a list", word))
  }

  conditions = @conditions(after_if, names)
  if conditions.any(condition => condition.test is :in_area(:list(_), _)) {
    fail @mistake("an exchange line's conditions can't name a list")
  }

  ExchangeRule { kind, conditions }
}

fn Line.factor(self) -> Factor fails Mistake {
  [number] = @words else fail @mistake("expected: factor NUMBER")
  parse_factor(number)
    else fail @not_a("a factor from 1 to 100, such as 2, 1.5 or 1.25", lower(number))
}

// Decimal's `read` won't do, since it also accepts +2, 2., 1.500 and 1e1.
fn parse_factor(word: [u8]) -> Factor? {
  claim result?.units == hundredths_written(word)

  (before_point, after_point) = word.cut('.')
  whole = try before_point.parse_digits_max(10, 100)
  hundredths = match after_point {
    none => 0
    some(digits) if digits.size == 1 => 10 * try digits.parse_digits(10)
    some(digits) if digits.size == 2 => try digits.parse_digits(10)
    some(_) => return none
  }

  units = 100 * whole + hundredths
  if 100 <= units <= 10_000 { Factor.units(units) } else { none }
}

fn Line.scope(self, words: [Text]) -> Scope fails Mistake {
  match words {
    ["contest"] => Scope { is_per_band: false, is_per_mode: false }
    ["band"] => Scope { is_per_band: true, is_per_mode: false }
    ["mode"] => Scope { is_per_band: false, is_per_mode: true }
    ["band", "and", "mode"] => Scope { is_per_band: true, is_per_mode: true }
    else => fail @mistake("expected: per contest, per band, per mode, or per band and mode")
  }
}

fn Line.area(self, word: Str, lists: Lists) -> Area fails Mistake {
  match word {
    "region" => :region
    "continent" => :continent
    "cq-zone" => :cq_zone
    "itu-zone" => :itu_zone
    else => {
      list = lists.numbers.get(word)
        else fail @not_a("region, continent, cq-zone, itu-zone or a list", word)
      if not lists.sent.has(word) { fail @mistake("no exchange line names {quoted(word)}") }
      :list(list)
    }
  }
}

// Returns the words before `if` in lower case, and those after it as they're written, if it's
// there.
fn Line.cut_at_if(self) -> (List<Text>, [[u8]]?) {
  at = @words.find_where(word => word.equals_no_case_ascii("if"))
    else return (all_lower(@words), none)
  (all_lower(@words[..at]), @words[at + 1..])
}

fn Line.mistake(self, message: Str) -> Mistake { Mistake { line: @number, message } }

fn Line.not_a(self, wanted: Str, word: Str) -> Mistake { mistake.not_a(wanted, word, @number) }
