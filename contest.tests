import ./tests/helpers { on_20m, on_40m, prefix_file, with_rules, worldwide, worldwide_rules }

test "a compile error says which source is wrong" {
  expect Contest.compile("\nband", prefix_file, "W1AW") fails CompileError {
    source: :rules,
    line: 2,
    ..,
  }

  expect Contest.compile(worldwide_rules, "K;", "W1AW") fails CompileError {
    source: :prefixes,
    line: 1,
    ..,
  }

  expect Contest.compile(worldwide_rules, prefix_file, each("", "Q1AA")) fails CompileError {
    source: :own_call,
    ..,
  }
}

test "the prefix file's mistakes come first, then my call sign's, and then the rules'" {
  // Line 1 is wrong too, but the modes are read before the points.
  rules = "points x\nband 20m 14000 14350\nmodes ssb\nlimit 1 per band"
  expect Contest.compile(rules, prefix_file, "W1AW") fails CompileError {
    source: :rules,
    line: 3,
    ..,
  }

  expect Contest.compile(rules, prefix_file, "Q1AA") fails CompileError { source: :own_call, .. }
  expect Contest.compile(rules, "K;", "Q1AA") fails CompileError { source: :prefixes, line: 1, .. }
}

test "a call sign is located in either case" {
  contest = worldwide()
  expect contest.locate("ea8aa") == Location {
    region: "Canary Islands",
    main_prefix: "EA8".bytes,
    continent: :africa,
    cq_zone: 33,
    itu_zone: 36,
  }

  expect contest.locate(each("Q1AA", "EA8 AA")) is none
}

test "an empty log scores nothing" {
  expect worldwide().score([]) == Score { contacts: 0, points: 0, multipliers: 0, total: 0 }
}

test "a log scores what it does by hand" {
  log = [
    on_20m("DL1AA"),  // 3 points, Germany and zone 14.
    on_20m("G3AA"),   // 3 points and England.
    on_20m("dl1aa"),  // A repeat.
    on_40m("DL1AA"),  // 3 points, and Germany and zone 14 on a new band.
    on_20m("VE3AA"),  // 2 points, Canada and zone 4.
    on_20m("K0AA"),   // No points, but the United States.
    on_20m("Q1AA"),   // Nowhere.
  ]

  expect worldwide().score(log) == Score { contacts: 5, points: 11, multipliers: 8, total: 88 }
}

test "a forbidden repeat on a new band doesn't earn that band's multiplier" {
  contest = with_rules("points 1\nmultiplier region per band", limit: "1 per contest")
  expect contest.score([on_20m("DL1AA"), on_40m("DL1AA")]).multipliers == 1
}

test "a contact that doesn't count doesn't use up the limit" {
  contest = with_rules("points 1 if band 40m", limit: "1 per contest")
  expect contest.score([on_20m("DL1AA"), on_40m("DL1AA")]).total == 1
}

test "a multiplier that two lines offer counts once" {
  contest = with_rules("""
    points 1
    multiplier region per band if continent EU
    multiplier region per band if cq-zone 14
    """)

  expect contest.score([on_20m("DL1AA")]).multipliers == 1
}

test "a contest can count a starred region as part of its country" {
  expect worldwide().locate("IT9AA")?.region == "Sicily"
  expect worldwide().locate("GM0XYZ")?.region == "Shetland Islands"

  contest = with_rules("points 1\nignore starred regions")
  expect contest.locate("IT9AA")?.region == "Italy"
  expect contest.locate("GM0XYZ")?.region == "Scotland"
}

test "a starred region that counts as part of its country stays where it is" {
  rules = """
    band 20m 14000 14350
    modes cw
    limit 1 per band
    points 1 if same continent
    points 3
    multiplier region per band
    multiplier cq-zone per band
    ignore starred regions
    """

  file = concat([prefix_file, "African Italy: 33: 37: AF: 35.67: -12.67: -1.0: *IG9: IG9,IH9;"])
  in_germany = Contest.compile(rules, file, "DL1ME")
  expect in_germany.locate("IG9A") == Location {
    region: "Italy",
    main_prefix: "I".bytes,
    continent: :africa,
    cq_zone: 33,
    itu_zone: 37,
  }

  // 1 point and 3 points, with Italy once and zones 15 and 33.
  expect in_germany.score([on_20m("I2AA"), on_20m("IG9A")]).total == 4 * 3

  // Germany is on another continent for an operator who's there, too.
  expect Contest.compile(rules, file, "IG9ME").score([on_20m("DL1AA")]).points == 3
}

test "a mistake in a starred region is reported even if starred regions are ignored" {
  rules = concat([worldwide_rules, "ignore starred regions"])
  file = concat(["African Italy: 33: 37: AF: 0: 0: 0: *IG9: IG9(41);\n", prefix_file])
  expect Contest.compile(rules, file, "W1AW") fails CompileError { source: :prefixes, line: 1, .. }
}

const bonus_for_sicily = """
  band 20m 14000 14350
  modes cw
  limit 1 per band
  points 5 if region IT9
  points 1
  """

test "a condition can name a starred region unless those are ignored" {
  expect Contest.compile(bonus_for_sicily, prefix_file, "W1AW").score([on_20m("IT9AA")]).total == 5
  expect Contest.compile(
    "{bonus_for_sicily}\nignore starred regions",
    prefix_file,
    "W1AW",
  ) fails CompileError {
    source: :rules,
    line: 4,
    message: "'it9' is a starred region, and these rules ignore those",
  }
}

test "an ignored region is refused in any condition, and its country isn't" {
  rule = each("points 2 if", "points 2 if mode cw and not", "multiplier region per band if")
  start = "ignore starred regions\n{rule} region"
  expect with_rules("{start} I GM/s\npoints 1") fails CompileError { source: :rules, line: 6, .. }
  expect with_rules("{start} I GM\npoints 1").score([on_20m("IT9AA")]).contacts == 1
}

fn ranked(contest: Contest, log: [Contact], announced: [Contact]) -> List<(Int, Int)> {
  contest.rank(log, announced).prospects.map(prospect => (prospect.index, prospect.gain.value))
}

test "stations are ranked by what they add, and ties keep their order" {
  log = [on_20m("DL1AA"), on_20m("VE3AA")]  // 5 points and 4 multipliers.
  announced = [
    on_20m("DL1AA"),  // A repeat.
    on_20m("DL2AA"),  // 8 * 4
    on_20m("JA1AA"),  // 8 * 6
    on_20m("K1AA"),   // 5 * 6
    on_20m("G3AA"),   // 8 * 5
    on_40m("DL1AA"),  // 8 * 6
  ]

  expect ranked(worldwide(), log, announced)
    == [(2, 28), (5, 28), (4, 20), (1, 12), (3, 10), (0, 0)]
}

test "each announcement is valued against the log alone" {
  expect ranked(worldwide(), [], [on_20m("JA1AA"), on_20m("JA1AA")]) == [(0, 6), (1, 6)]
}

test "with no announcements there's still a score" {
  ranking = worldwide().rank([on_20m("JA1AA")], [])
  expect ranking.score.total == 6 and ranking.prospects.is_empty()
}

fn verdict_on(call: Str, hertz: Int, mode: Mode) -> Verdict {
  contest = with_rules("points 1 if not same region")
  announced = Contact { call: call.bytes, hertz, mode }
  contest.rank([on_20m("DL1AA")], [announced]).prospects[0].verdict
}

test verdict_on {
  "DL1AA", 7_025_000, :cw       => :counts
  "DL1AA/EA8", 14_025_000, :cw  => :counts
  "DL1AA/P", 14_025_000, :cw    => :repeat
  "DL1A?", 14_025_000, :cw      => :bad_call
  "w1aw", 14_025_000, :cw       => :own_call
  "DL2AA", 10_110_000, :cw      => :out_of_band
  "DL2AA", Int.min_value(), :cw => :out_of_band
  "DL2AA", 14_074_000, :digital => :wrong_mode
  "Q1AA", 14_025_000, :cw       => :unknown_region
  "K1AA", 14_025_000, :cw       => :not_eligible
  " dl1aa", 14_250_000, :phone  => :repeat
}

test "a score that doesn't fit in 64 bits is refused" {
  contest = with_rules("points {Int.max_value()}\nmultiplier region per band")
  expect contest.score([on_20m("DL1AA")]).total == Int.max_value()
  expect contest.score([on_20m("DL1AA"), on_20m("DL2AA")]) fails TooLarge {}
  expect contest.rank([on_20m("DL1AA")], [on_20m("DL2AA")]) fails TooLarge {}
  expect contest.check([on_20m("DL1AA")]).lines[0].gain.value == Int.max_value()
  expect contest.check([on_20m("DL1AA"), on_20m("DL2AA")]) fails TooLarge {}
}
