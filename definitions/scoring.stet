// What a log scores, by definition. These are slow and obvious, and only claims use them.

import ../core/entry { Entry, Multiplier, Sender }
import ../core/exchange { Exchange }
import ../core/tally { Gain }
import ../core/terms { Terms }

// Whether `entry` would be a forbidden repeat if it came after `log`.
pub spec fn is_repeat(terms: Terms, log: [Entry], entry: Entry) -> Bool {
  log.count(earlier => earlier.station == entry.station) >= terms.limit
}

// How many of the log's entries aren't forbidden repeats.
pub spec fn contacts(terms: Terms, log: [Entry]) -> Int {
  claim 0 <= result <= log.size

  last = log.last() else return 0
  earlier = log[..log.size - 1]
  contacts(terms, earlier) + if is_repeat(terms, earlier, last) { 0 } else { 1 }
}

pub spec fn points(terms: Terms, log: [Entry]) -> Int {
  claim result >= 0

  last = log.last() else return 0
  earlier = log[..log.size - 1]
  points(terms, earlier) + if is_repeat(terms, earlier, last) { 0 } else { last.points }
}

pub spec fn multipliers(terms: Terms, log: [Entry]) -> [Multiplier] {
  // Each multiplier counts once within its scope.
  claim has_no_duplicates(result)

  last = log.last() else return []
  earlier = log[..log.size - 1]
  reached = multipliers(terms, earlier)
  if is_repeat(terms, earlier, last) { return reached }
  reached + last.multipliers.filter(multiplier => not reached.has(multiplier))
}

pub spec fn has_no_duplicates(multipliers: [Multiplier]) -> Bool {
  every j in 0..multipliers.size {
    every i in 0..j { multipliers[i] != multipliers[j] }
  }
}

pub spec fn total_before_factor(terms: Terms, log: [Entry]) -> Int {
  points(terms, log) * if terms.has_multipliers { multipliers(terms, log).size } else { 1 }
}

pub spec fn total(terms: Terms, log: [Entry]) -> Int {
  total_before_factor(terms, log) * terms.factor.units / 100
}

pub spec fn is_gain(terms: Terms, before: [Entry], after: [Entry], gain: Gain) -> Bool {
  gain.points == points(terms, after) - points(terms, before)
    and gain.multipliers == multipliers(terms, after).size - multipliers(terms, before).size
    and gain.value == total(terms, after) - total(terms, before)
}

pub spec fn fits_64_bits(terms: Terms, log: [Entry]) -> Bool {
  points(terms, log) <= Int.max_value() and total(terms, log) <= Int.max_value()
}

// The exchange of the sender's latest entry that isn't a forbidden repeat and has one of its kind.
pub spec fn remembered(terms: Terms, log: [Entry], sender: Sender) -> Exchange? {
  last = log.last() else return none
  earlier = log[..log.size - 1]
  sent = last.exchange.used()
  is_from_sender = last.station.call == sender.call and sent?.kind == sender.kind
  if is_from_sender and not is_repeat(terms, earlier, last) { return sent }
  remembered(terms, earlier, sender)
}
