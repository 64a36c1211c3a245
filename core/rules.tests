import ./entry { Slot }

const per_band = Scope { is_per_band: true, is_per_mode: false }
const per_mode = Scope { is_per_band: false, is_per_mode: true }

// Only CW pays on the first band, and region 7 isn't a multiplier.
const rules = Rules {
  bands: [
    Band { name: "40m", low_hertz: 7_000_000, high_hertz: 7_300_000 },
    Band { name: "20m", low_hertz: 14_000_000, high_hertz: 14_350_000 },
  ],
  modes: [:cw, :phone],
  limit: 1,
  limit_scope: per_mode,
  points: [
    PointsRule { points: 5, conditions: [Condition { test: :in_mode(Set.of([:cw])) }] },
    PointsRule { points: 1, conditions: [Condition { test: :on_band(Set.of([1])) }] },
  ],
  multipliers: [
    MultiplierRule {
      area: :region,
      scope: per_band,
      conditions: [Condition { test: :in_area(:region, Set.of([7])), is_negated: true }],
    },
  ],
}

fn entry_for(band: Size, mode: Mode, region: Size) -> Entry? {
  place = Place { region, continent: :asia, cq_zone: 25, itu_zone: 45 }
  rules.entry("JA1A".bytes, band, mode, place, :not_asked)
}

test "a band includes its edges" {
  found = [6_999_999, 7_000_000, 7_300_000, 7_300_001, 14_025_000].map(f => rules.band_at(f))
  expect found == [none, some(0), some(0), none, some(1)]
}

test "the first points rule that matches wins" {
  expect entry_for(1, :cw, 3)?.points == 5
  expect entry_for(1, :phone, 3)?.points == 1
  expect entry_for(0, :phone, 3) is none
}

test "the limit and a multiplier each have their own scope" {
  entry = entry_for(1, :cw, 3) else panic("the contact is in the contest")
  expect entry.station.slot == Slot { band: none, mode: :cw }
  expect entry.multipliers
    == [Multiplier { area: :region, value: 3, slot: Slot { band: 1, mode: none } }]
}

test "a multiplier's conditions can rule it out" {
  expect entry_for(1, :cw, 7) is some(entry) and entry.multipliers.is_empty()
}
