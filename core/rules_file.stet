// Compiles a rules file, whose language README.md describes. This file has the two passes over it
// and the checks between its lines, and the parts read a single line.

part rules_file/lines, rules_file/conditions

import ../definitions/matching { are_apart }
import ../definitions/notation { hundredths_written, is_factor_of }
import ./atlas { Atlas }
import ./entry { Mode, Scope }
import ./exchange { Kind, Values }
import ./mistake { Mistake, quoted }
import ./place { Area, Place, parse_continent, parse_cq_zone, parse_itu_zone }
import ./rules { Band, Condition, ExchangeRule, MultiplierRule, PointsRule, Rules, Test }
import ./terms { Factor, Limit }
import ./text_file

// The prefix file is compiled before the rules that name its regions, and needs to know this.
pub fn ignores_starred_regions(text: [u8]) -> Bool {
  split_lines(text).any(line => line.ignores_starred_regions())
}

// `home` is where the operator is, which is what `same` compares a station with.
pub fn read(text: [u8], atlas: Atlas, home: Place) -> Rules fails Mistake {
  claim if succeeds { are_apart(result.bands) }
  claim if succeeds { is_factor_of(split_lines(text), result.factor) }

  lines = split_lines(text)
  Declarations { bands, modes, lists } = read_declarations(lines)
  Draft { repeats, points, multipliers, exchanges, factor } =
    read_rules(lines, Names { bands, modes, lists, atlas, home })

  (limit, limit_scope) = repeats else fail missing("limit")
  if points.is_empty() { fail missing("points") }
  Rules {
    bands,
    modes,
    limit,
    limit_scope,
    points,
    multipliers,
    exchanges,
    values: lists.values,
    factor: factor else 1,
  }
}

// What the first pass finds, so that a rule can name a band, a mode or a list from anywhere in the
// file.
data Declarations { bands: List<Band> = [], modes: List<Mode> = [], lists: Lists = Lists {} }

// `numbers` goes by each list's name, and `sent` has the kinds that exchange lines name.
data Lists { numbers: Map<Text, Size> = Map(), values: Values = Values(), sent: Set<Text> = Set() }

fn read_declarations(lines: [Line]) -> Declarations fails Mistake {
  claim if succeeds { are_apart(result.bands) }

  var declared = Declarations {}
  for line in lines {
    match line.keyword {
      "band" => declared.add_band(line)
      "modes" => declared.modes.extend(line.modes())
      "list" => line.add_values(edit declared.lists)
      "exchange" if line.words.first() is some(kind) => declared.lists.sent.add(lower(kind))
      else => {}
    }
  }

  if declared.bands.is_empty() { fail missing("band") }
  if declared.modes.is_empty() { fail missing("modes") }
  declared
}

fn Declarations.add_band(edit self, line: Line) fails Mistake {
  claim if are_apart(old @bands) { are_apart(@bands) }

  band = line.band()
  for other in @bands {
    if other.name == band.name {
      fail line.mistake("there's already a band named {quoted(band.name)}")
    }

    if other.low_hertz <= band.high_hertz and band.low_hertz <= other.high_hertz {
      fail line.mistake("this band overlaps {quoted(other.name)}")
    }
  }

  @bands.push(band)
}

// What a rule can refer to.
data Names { bands: [Band], modes: [Mode], lists: read Lists, atlas: read Atlas, home: Place }

// The rules that the second pass has read so far. Each new line is checked against them.
data Draft {
  repeats: (Limit, Scope)? = none,
  points: List<PointsRule> = [],
  multipliers: List<MultiplierRule> = [],
  exchanges: List<ExchangeRule> = [],
  factor: Factor? = none,
}

fn read_rules(lines: [Line], names: Names) -> Draft fails Mistake {
  claim if succeeds { is_factor_of(lines, result.factor else 1) }

  var draft = Draft {}
  for at, line in lines {
    invariant (draft.factor is none) == lines[..at].all(each => each.keyword != "factor")

    match line.keyword {
      "band" | "modes" | "list" => {}
      "ignore" if line.ignores_starred_regions() => {}
      "ignore" => fail line.mistake("expected: ignore starred regions")
      "limit" => draft.set_limit(line)
      "points" => draft.add_points(line, names)
      "multiplier" => draft.multipliers.push(line.multiplier(names))
      "exchange" => draft.add_exchange(line, names)
      "factor" => draft.set_factor(line)
      else => fail line.not_a("a kind of rule", line.keyword)
    }
  }

  draft
}

fn Draft.set_limit(edit self, line: Line) fails Mistake {
  if @repeats is not none { fail line.mistake("there's already a limit") }
  @repeats = line.limit()
}

fn Draft.add_points(edit self, line: Line, names: Names) fails Mistake {
  if @points.last() is some(last) and last.conditions.is_empty() { fail line.never_reached() }
  @points.push(line.points(names))
}

fn Draft.add_exchange(edit self, line: Line, names: Names) fails Mistake {
  if @exchanges.last() is some(last) and last.conditions.is_empty() { fail line.never_reached() }
  @exchanges.push(line.exchange(names))
}

fn Draft.set_factor(edit self, line: Line) fails Mistake {
  if @factor is not none { fail line.mistake("there's already a factor") }
  @factor = line.factor()
}

fn Line.never_reached(self) -> Mistake {
  @mistake("this never applies, since an earlier {@keyword} line has no condition")
}

fn missing(keyword: Str) -> Mistake { Mistake { line: 0, message: "there's no {keyword} line" } }
