import ./entry { Slot }
import ./terms { Factor }

const anywhere = Slot { band: none, mode: none }

fn entry_for(call: Str, points: Points, regions: [Int]) -> Entry {
  var entry = Entry(Station { call: call.bytes, slot: anywhere }, points)
  for value in regions {
    entry.offer(Multiplier { area: :region, value, slot: anywhere })
  }

  entry
}

test "the score is the points times the multipliers, each counted once" {
  var tally = Tally(Terms { limit: 1, has_multipliers: true })
  expect tally.total() == 0
  tally.add(entry_for("K1A", 3, [1, 1]))
  tally.add(entry_for("K1B", 2, [1, 2]))
  expect (tally.points, tally.multipliers(), tally.total()) == (5, 2, 10)
}

test "a contest with no multipliers scores its points" {
  var tally = Tally(Terms { limit: 1, has_multipliers: false })
  tally.add(entry_for("K1A", 3, []))
  expect tally.total() == 3
}

test "a repeat over the limit earns neither points nor a multiplier" {
  var tally = Tally(Terms { limit: 2, has_multipliers: true })
  tally.add(entry_for("K1A", 1, [1]))
  tally.add(entry_for("K1A", 1, [2]))
  tally.add(entry_for("K1A", 1, [3]))
  expect (tally.contacts, tally.points, tally.multipliers()) == (2, 2, 2)
}

test "a score that doesn't fit is refused" {
  var tally = Tally(Terms { limit: 1, has_multipliers: true })
  tally.add(entry_for("K1A", Int.max_value(), [1]))
  expect tally.total() == Int.max_value()
  expect tally.add(entry_for("K1B", 1, [])) fails TooLarge {}
  tally.add(entry_for("K1B", 0, [2]))
  expect tally.total() fails TooLarge {}
}

test "the factor applies to the whole score, which is then rounded down" {
  var tally = Tally(Terms { limit: 1, has_multipliers: true, factor: 1.5 })
  tally.add(entry_for("K1A", 3, [1, 2, 3]))
  expect (tally.points, tally.multipliers(), tally.total()) == (3, 3, 13)

  // 18 less 13, though 3 times the factor is only 4.5.
  expect tally.gain(entry_for("K1B", 1, [])) == Gain { points: 1, multipliers: 0, value: 5 }
}

fn total_under(factor: Factor, points: Points) -> Int? {
  var tally = Tally(Terms { limit: 1, has_multipliers: false, factor })
  tally.add(entry_for("K1A", points, []))
  tally.total() catch TooLarge {} { return none }
}

// Each pair has the most points that fit under a factor, and one more.
test total_under {
  1.01, 9_132_051_521_638_391_889 => 9_223_372_036_854_775_807
  1.01, 9_132_051_521_638_391_890 => none
  1.5, 6_148_914_691_236_517_205  => 9_223_372_036_854_775_807
  1.5, 6_148_914_691_236_517_206  => none
  100, 92_233_720_368_547_758     => 9_223_372_036_854_775_800
  100, 92_233_720_368_547_759     => none
}
