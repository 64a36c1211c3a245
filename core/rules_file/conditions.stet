// Reads the conditions that follow a line's `if`. They're checked from left to right, and the first
// mistake is the one that's reported.

part of rules_file

fn Line.conditions(self, after_if: [[u8]]?, names: Names) -> List<Condition> fails Mistake {
  words = after_if else return []
  var conditions = List<Condition>()
  for written in words.split_where(word => word.equals_no_case_ascii("and")) {
    condition = @condition(written, names)
    if condition.contradicts_any(conditions) { fail @contradiction(lower(written[0])) }
    conditions.push(condition)
  }

  conditions
}

fn Line.contradiction(self, kind: Str) -> Mistake {
  @mistake(
    "this never applies, since two conditions on {quoted(kind)} have no value in common: "
      + "alternatives go in one condition"
  )
}

fn Line.condition(self, written: [[u8]], names: Names) -> Condition fails Mistake {
  is_negated = written.first() is some(word) and word.equals_no_case_ascii("not")
  Condition { test: @test(if is_negated { written[1..] } else { written }, names), is_negated }
}

fn Line.test(self, written: [[u8]], names: Names) -> Test fails Mistake {
  match all_lower(written) {
    ["same", word] => {
      area = @area(word, names.lists)
      home = names.home.value_of(area) else fail @mistake("'same' can't be used with a list")
      :same_area(area, home)
    }
    ["band", _, ..] => :on_band(Set.of(@values(written[1..]).map(word => @band_named(word, names))))
    ["mode", _, ..] => :in_mode(Set.of(@values(written[1..]).map(word => @mode_named(word, names))))
    [kind, _, ..] if kind != "same" => {
      area = @area(kind, names.lists)
      values = @values(written[1..]).map(word => @value_named(area, word, names))
      :in_area(area, Set.of(values))
    }
    else => fail @mistake("expected a condition, such as 'same region' or 'band 80m 40m'")
  }
}

// Returns a condition's values in lower case. `state CT or MA` is refused, since it would otherwise
// take in Oregon.
fn Line.values(self, written: [[u8]]) -> List<Text> fails Mistake {
  if written.first_where(word => is_english(word)) is some(word) {
    fail @mistake(
      "{quoted(word)} can't go here: only spaces go between values, "
        + "and a value with this spelling must be in capitals"
    )
  }

  all_lower(written)
}

fn is_english(word: [u8]) -> Bool {
  ["OR", "IN", "IS"].any(value => word.equals_no_case_ascii(value) and word != value)
}

fn Line.band_named(self, word: Str, names: Names) -> Size fails Mistake {
  names.bands.find_where(band => band.name == word) else fail @not_a("one of the bands", word)
}

fn Line.mode_named(self, word: Str, names: Names) -> Mode fails Mistake {
  names.modes.first_where(mode => mode.name == word) else fail @not_a("one of the modes", word)
}

fn Line.value_named(self, area: Area, word: Str, names: Names) -> Int fails Mistake {
  match area {
    :region => @region_named(word, names.atlas)
    :continent => Int(parse_continent(word) else fail @not_a("a continent", word))
    :cq_zone => parse_cq_zone(word) else fail @not_a("a CQ zone", word)
    :itu_zone => parse_itu_zone(word) else fail @not_a("an ITU zone", word)
    :list(list) =>
      names.lists.values.parse(word, :list(list))?.value else fail @not_a("in that list", word)
  }
}

fn Line.region_named(self, word: Str, atlas: Atlas) -> Size fails Mistake {
  region = atlas.find_region(word) else fail @not_a("a region's main prefix", word)
  if atlas.ignores_starred and atlas.regions[region].is_starred {
    fail @mistake("{quoted(word)} is a starred region, and these rules ignore those")
  }

  region
}
