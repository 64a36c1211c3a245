// Which of the compiled rules a contact matches, and what they give it, by definition. Only claims
// use this.

import ../core/entry { Multiplier }
import ../core/exchange { Kind }
import ../core/place { Area }
import ../core/rules { Band, Condition, Facts, Rules }

// No frequency is in two bands, so their order can't change a score.
pub spec fn are_apart(bands: [Band]) -> Bool {
  every j in 0..bands.size {
    every i in 0..j {
      bands[i].high_hertz < bands[j].low_hertz or bands[j].high_hertz < bands[i].low_hertz
    }
  }
}

pub spec fn kind_for(rules: Rules, facts: Facts) -> Kind? {
  rules.exchanges.first_where(rule => all_hold(rule.conditions, facts))?.kind
}

pub spec fn points_for(rules: Rules, facts: Facts) -> Int? {
  rules.points.first_where(rule => all_hold(rule.conditions, facts))?.points
}

pub spec fn offers(rules: Rules, facts: Facts, multiplier: Multiplier) -> Bool {
  any rule in rules.multipliers {
    all_hold(rule.conditions, facts)
      and multiplier.area == rule.area
      and value_for(facts, rule.area) == multiplier.value
      and multiplier.slot == rule.scope.slot(facts.band, facts.mode)
  }
}

pub spec fn all_hold(conditions: [Condition], facts: Facts) -> Bool {
  every condition in conditions {
    is_named = match condition.test {
      :on_band(bands) => any band in bands { band == facts.band }
      :in_mode(modes) => any mode in modes { mode == facts.mode }
      :in_area(area, values) => any value in values { value_for(facts, area) == value }
      :same_area(area, home) => value_for(facts, area) == home
    }

    if condition.is_negated { not is_named } else { is_named }
  }
}

// A sent zone replaces the prefix file's zone of that kind, and nothing else. A contact has a value
// from a list only if it sent one from that list.
pub spec fn value_for(facts: Facts, area: Area) -> Int? {
  match area {
    :region => facts.place.region
    :continent => Int(facts.place.continent)
    :cq_zone => sent_as(facts, :cq_zone) else facts.place.cq_zone
    :itu_zone => sent_as(facts, :itu_zone) else facts.place.itu_zone
    :list(list) => sent_as(facts, :list(list))
  }
}

spec fn sent_as(facts: Facts, kind: Kind) -> Int? {
  if facts.exchange?.kind == kind { facts.exchange?.value } else { none }
}
