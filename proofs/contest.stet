// Shows that the entries which the code tallies keep to definitions/rulebook.stet. These are only
// steps, which the prover checks.

part of contest

import ./score_lemmas

spec fn Contest.is_ruling_on(self, counted: [Credit], contact: Contact, ruling: Ruling) -> Bool {
  refusal = @refusal(counted, contact)
  match ruling {
    :accepted(entry) => refusal is none and @entry_of(counted, contact) == entry
    :not_eligible(status) => refusal == :not_eligible and status == @status_of(counted, contact)
    :refused(verdict) => refusal == verdict and verdict != :not_eligible
  }
}

spec fn Contest.is_entry_of(self, counted: [Credit], contact: Contact, entry: Entry) -> Bool {
  facts = @facts(contact, @exchange_of(counted, contact)) else return false
  entry.station.call == @name_of(contact)
    and entry.station.slot == @rules.limit_scope.slot(facts.band, facts.mode)
    and entry.points == matching.points_for(@rules, facts)
    and entry.exchange.used() == @exchange_of(counted, contact)
    and every multiplier: Multiplier {
      entry.multipliers.has(multiplier) == matching.offers(@rules, facts, multiplier)
    }
}

proof fn entry_is_as_defined(contest: Contest, counted: [Credit], contact: Contact) {
  spec found = contest.entry_of(counted, contact)
  claim (found is none) == (contest.refusal(counted, contact) is not none)
  claim if found is some(entry) { contest.is_entry_of(counted, contact, entry) }
}

proof fn entries_of_one_more(contest: Contest, log: [Contact], contact: Contact) {
  claim contest.entries(log + [contact]) == match contest.entry_of(contest.counted(log), contact) {
    some(entry) => contest.entries(log) + [entry]
    none => contest.entries(log)
  }
}

proof fn entries_only_grow(contest: Contest, log: [Contact], size: Int) {
  require 0 <= size <= log.size

  claim contest.entries(log[..size]).is_prefix_of(contest.entries(log))

  if size == log.size { return }
  entries_only_grow(contest, log[..log.size - 1], size)
}

proof fn the_start_of_a_log_fits(contest: Contest, log: [Contact], size: Int) {
  require 0 <= size <= log.size

  claim if contest.fits_64_bits(log) { contest.fits_64_bits(log[..size]) }

  entries_only_grow(contest, log, size)
  start = contest.entries(log[..size])
  rest = contest.entries(log)[start.size..]

  // Neither the points nor the total can fall as the log goes on.
  score_lemmas.points_only_grow(contest.rules.terms(), start, rest)
  score_lemmas.total_only_grows(contest.rules.terms(), start, rest)
}

proof fn stations_are_counted(
  contest: Contest,
  log: [Contact],
  contact: Contact,
  station: Station,
) {
  require station.call == contest.name_of(contact)
  require contest.band_of(contact) is some(band)
    and station.slot == contest.rules.limit_scope.slot(band, contact.mode)

  claim contest.entries(log).count(earlier => earlier.station == station)
    == contest.times_worked(log, contact)

  last = log.last() else return
  earlier = log[..log.size - 1]
  stations_are_counted(contest, earlier, contact, station)
  entry_is_as_defined(contest, contest.counted(earlier), last)
}

proof fn repeats_are_found(contest: Contest, log: [Contact], contact: Contact) {
  spec counted = contest.counted(log)
  claim if contest.entry_of(counted, contact) is some(entry) {
    contest.verdict(counted, contact)
      == if scoring.is_repeat(contest.rules.terms(), contest.entries(log), entry) {
        :repeat
      } else {
        :counts
      }
  }

  entry = contest.entry_of(counted, contact) else return
  stations_are_counted(contest, log, contact, entry.station)
  no_station_counts_too_often(contest, log, contact)
}

proof fn exchanges_are_remembered(contest: Contest, log: [Contact]) {
  claim every sender: Sender {
    scoring.remembered(contest.rules.terms(), contest.entries(log), sender)
      == contest.latest_exchange(contest.counted(log), sender.call, sender.kind)
  }

  last = log.last() else return
  earlier = log[..log.size - 1]
  exchanges_are_remembered(contest, earlier)
  repeats_are_found(contest, earlier, last)
}

proof fn only_a_sent_exchange_replaces_one(
  contest: Contest,
  counted: [Credit],
  contact: Contact,
  name: [u8],
  kind: Kind,
) {
  spec credit = Credit { contact, exchange: contest.exchange_of(counted, contact) }
  spec latest = contest.latest_exchange(counted + [credit], name, kind)
  claim latest == contest.latest_exchange(counted, name, kind)
    or contest.name_of(contact) == name
      and latest == contest.rules.values.parse(contact.exchange, kind)
}

proof fn exchanges_are_known(contest: Contest, log: [Contact], contact: Contact) {
  claim if contest.exchange_of(contest.counted(log), contact) is some(exchange) {
    contest.rules.values.knows(exchange)
  }

  kind = contest.kind_due(contact) else return
  no_exchange_is_made_up(contest, log, contest.name_of(contact), kind)
}

proof fn entries_score_by_the_book(contest: Contest, log: [Contact]) {
  spec terms = contest.rules.terms()
  claim scoring.contacts(terms, contest.entries(log)) == contest.counted(log).size
  claim scoring.points(terms, contest.entries(log))
    == contest.counted(log).sum(credit => contest.points_for(credit))
  claim contest.lists_each_multiplier_once(contest.counted(log), contest.reached(log))

  last = log.last() else return
  earlier = log[..log.size - 1]
  counted = contest.counted(earlier)
  entries_score_by_the_book(contest, earlier)
  repeats_are_found(contest, earlier, last)
  entry_is_as_defined(contest, counted, last)
  if contest.entry_of(counted, last) is some(entry) {
    prove contest.entries(log) == contest.entries(earlier) + [entry]
    if contest.verdict(counted, last) == :counts {
      credit = Credit { contact: last, exchange: contest.exchange_of(counted, last) }
      prove contest.counted(log) == counted + [credit]
      prove every multiplier: Multiplier {
        contest.reached(log).has(multiplier)
          == (contest.reached(earlier).has(multiplier) or contest.offers(credit, multiplier))
      }

      prove every multiplier: Multiplier {
        contest.counted(log).any(each => contest.offers(each, multiplier))
          == (counted.any(each => contest.offers(each, multiplier))
            or contest.offers(credit, multiplier))
      }
    } else {
      prove contest.counted(log) == counted
      prove contest.reached(log) == contest.reached(earlier)
    }
  } else {
    prove contest.entries(log) == contest.entries(earlier)
    prove contest.counted(log) == counted
  }
}

proof fn counts_ignore_the_factor(contest: Contest, other: Contest, log: [Contact]) {
  require contest.is_same_but_for_factor(other)

  claim other.counted(log) == contest.counted(log)
  claim scoring.points(other.rules.terms(), other.entries(log))
    == scoring.points(contest.rules.terms(), contest.entries(log))
  claim other.reached(log).size == contest.reached(log).size

  entries_score_by_the_book(contest, log)
  entries_score_by_the_book(other, log)
}

proof fn prospects_ignore_the_factor(
  contest: Contest,
  other: Contest,
  log: [Contact],
  contact: Contact,
  a: Prospect,
  b: Prospect,
) {
  require contest.is_same_but_for_factor(other), a.index == b.index
  require contest.is_prospect_of(log, contact, a), other.is_prospect_of(log, contact, b)

  claim a.is_same_but_for_value(b)

  counts_ignore_the_factor(contest, other, log)
  counts_ignore_the_factor(contest, other, log + [contact])
}
