// A contest's compiled rules, and what they make of one contact.

import ../definitions/matching
import ./call_sign { CallSign }
import ./entry { Entry, Mode, Multiplier, Points, Scope, Station }
import ./exchange { Exchange, ExchangeStatus, Kind, Values }
import ./place { Area, Place }
import ./terms { Factor, Limit, Terms }

// Both edges are in the band.
pub data Band { name: Text, low_hertz: Int, high_hertz: Int }

// All that a rule can ask about a contact. `band` is a position in the rules' bands, and `place` is
// the prefix file's.
pub data Facts { band: Size, mode: Mode, place: Place, exchange: Exchange? = none }

// `same_area` has my own region, continent or zone. The others have the values that a rule names.
pub type Test =
  | on_band(Set<Size>)
  | in_mode(Set<Mode>)
  | in_area(Area, Set<Int>)
  | same_area(Area, Int)

pub data Condition { test: Test, is_negated: Bool = false }

// Whether this and one of the others name values of one kind, and have none in common. Conditions
// with `not` or `same` are left out.
pub fn Condition.contradicts_any(self, others: [Condition]) -> Bool {
  if @is_negated or @test is :same_area(_, _) { return false }
  others.any(other => not other.is_negated and @test.excludes(other.test))
}

fn Test.excludes(self, other: Test) -> Bool {
  match self {
    :on_band(bands) => other is :on_band(theirs) and not bands.has_any(theirs)
    :in_mode(modes) => other is :in_mode(theirs) and not modes.has_any(theirs)
    :in_area(area, values) =>
      other is :in_area(their_area, theirs) and area == their_area and not values.has_any(theirs)
    :same_area(_, _) => false
  }
}

pub data ExchangeRule { kind: Kind, conditions: List<Condition> }
pub data PointsRule { points: Points, conditions: List<Condition> }
pub data MultiplierRule { area: Area, scope: Scope, conditions: List<Condition> }

pub data Rules {
  bands: List<Band>,
  modes: List<Mode>,
  limit: Limit,
  limit_scope: Scope,
  points: List<PointsRule>,
  multipliers: List<MultiplierRule>,
  exchanges: List<ExchangeRule> = [],
  values: Values = Values(),
  factor: Factor = 1,
}

pub fn Rules.terms(self) -> Terms {
  Terms { limit: @limit, has_multipliers: not @multipliers.is_empty(), factor: @factor }
}

pub fn Rules.band_at(self, hertz: Int) -> Size? {
  @bands.find_where(band => band.low_hertz <= hertz <= band.high_hertz)
}

// Returns the kind of exchange that a station in this place should send, or none if it's ignored.
pub fn Rules.kind_due(self, band: Size, mode: Mode, place: Place) -> Kind? {
  claim result == matching.kind_for(self, Facts { band, mode, place })

  facts = Facts { band, mode, place }
  @exchanges.first_where(rule => facts.meet(rule.conditions))?.kind
}

// Returns what a contact offers, or none if no points rule matches it. The first that does wins.
pub fn Rules.entry(
  self,
  take call: CallSign,
  band: Size,
  mode: Mode,
  place: Place,
  exchange: ExchangeStatus,
) -> Entry? {
  spec known = Facts { band, mode, place, exchange: exchange.used() }
  claim result?.points == matching.points_for(self, known)
  claim if result is some(entry) { entry.exchange == exchange }

  // The repeat limit and each multiplier are kept within their own scopes.
  claim if result is some(entry) {
    entry.station == Station { call: old call, slot: @limit_scope.slot(band, mode) }
  }

  claim if result is some(entry) {
    every multiplier: Multiplier {
      entry.multipliers.has(multiplier) == matching.offers(self, known, multiplier)
    }
  }

  facts = Facts { band, mode, place, exchange: exchange.used() }
  points = (try @points.first_where(rule => facts.meet(rule.conditions))).points
  station = Station { call, slot: @limit_scope.slot(band, mode) }
  var entry = Entry(station, points, exchange)
  for at, rule in @multipliers {
    invariant entry.multipliers.size <= at

    if rule.offer(facts) is some(multiplier) { entry.offer(multiplier) }
  }

  entry
}

fn MultiplierRule.offer(self, facts: Facts) -> Multiplier? {
  if not facts.meet(@conditions) { return none }

  Multiplier {
    area: @area,
    value: try facts.value_of(@area),
    slot: @scope.slot(facts.band, facts.mode),
  }
}

fn Facts.meet(self, conditions: [Condition]) -> Bool {
  claim result == matching.all_hold(conditions, self)

  conditions.all(condition => @pass(condition.test) != condition.is_negated)
}

fn Facts.pass(self, test: Test) -> Bool {
  match test {
    :on_band(bands) => bands.has(@band)
    :in_mode(modes) => modes.has(@mode)
    :in_area(area, values) => @value_of(area) is some(value) and values.has(value)
    :same_area(area, home) => @value_of(area) == home
  }
}

// What a station sends overrides the prefix file.
fn Facts.value_of(self, area: Area) -> Int? {
  claim result == matching.value_for(self, area)

  if @exchange is some(sent) and sent.kind.area() == area { return sent.value }
  @place.value_of(area)
}
